test "spaces around a name are dropped, and its case and accents are kept" {
  space = each("", "  ", "\t", "\u{a0}", "\u{3000}")
  expect parse("{space}Zahnräder{space},{space}cafe\u{301}{space}", 2)
    == ["Zahnräder", "cafe\u{301}"]
}

test "there may be fewer names than outputs, but not more" {
  expect parse("a,b,c", each(3, 4)) == ["a", "b", "c"]
  expect parse("a,b,c", 2) fails Problem.too_many(3, 2)
}

test "an empty name is refused, wherever it is" {
  expect parse(each("", " ", ",a"), 3) fails Problem.empty(1)
  expect parse(each("a,", "a,,b", "a, ,b"), 3) fails Problem.empty(2)
}

test "a name that wiring can't hold is refused" {
  name =
    each("iron plates", "a\u{a0}b", "a\nb", "a@30", "a->b", "lab#1", "#1", "a\u{1b}", "\u{202e}a")
  expect parse("gears,{name}", 2) fails Problem.not_one_word(name)
}
