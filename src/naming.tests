import ./fraction { Fraction }
import ./mergers { MergerLimit }
import ./report
import ./samples { at_most, built }

test "spaces around a name are dropped, and its case and accents are kept" {
  space = each("", "  ", "\t", "\u{a0}", "\u{3000}")
  expect parse("{space}Zahnräder{space},{space}cafe\u{301}{space}", 2)
    == ["Zahnräder", "cafe\u{301}"]
}

test "there may be fewer names than outputs, but not more" {
  expect parse("a,b,c", each(3, 4)) == ["a", "b", "c"]
  expect parse("a,b,c", 2) fails Problem.too_many(3, 2)
}

test "an empty name is refused, wherever it is" {
  expect parse(each("", " ", ",a"), 3) fails Problem.empty(1)
  expect parse(each("a,", "a,,b", "a, ,b"), 3) fails Problem.empty(2)
}

test "a name that wiring can't hold is refused" {
  name =
    each("iron plates", "a\u{a0}b", "a\nb", "a@30", "a->b", "lab#1", "#1", "a\u{1b}", "\u{202e}a")
  expect parse("gears,{name}", 2) fails Problem.not_one_word(name)
}

fn output_names(named: Flow) -> List<Text> {
  named.network.all_of(:output).map(at => named.network.machines[at].name)
}

test "two outputs can't have the same name" {
  expect apply(built("1:0:3"), ["a", "b", "a"]) fails Problem.repeated("a")
  expect apply(built("1:0:3"), ["a", "a"]) fails Problem.repeated("a")
}

test "an output can't have another machine's name, even one that an option adds" {
  limit: MergerLimit? = each(none, at_most(2))
  plain = built("1/37", each(false, true), limit)
  for machine in plain.network.machines {
    if machine.name != "out1" {
      expect apply(plain, [machine.name]) fails Problem.repeated(machine.name)
    }
  }
}

test "a name is free if no other machine ends up with it" {
  names = parse(each("out1,out2", "out2,out1", "entrance,m1", "out3,s2", "ore,Ore", "IN,S1"), 2)
  expect output_names(apply(built("1:1"), names)) == names
}

test "a name with any character in it is refused, or else check reads it back" (other: Char) {
  plain = built("1:1:1")
  for char in List.filled_by(128, code => Char(u8(code))) + [other] {
    for list in ["{char}", "{char}a", "a{char}", "a{char}b"] {
      names = parse(list, 3) catch _ { continue }
      meant = apply(plain, names).network
      found = wiring.parse(wiring.write(meant))
      expect found.machines == meant.machines and found.belts == meant.belts
    }
  }
}

// A report without its padding, at a rate that overloads some belts.
fn words_of(solved: Flow) -> List<Text> {
  report.describe(solved, Fraction.whole(200), limit: none).text
    .lines()
    .map(line => line.words().list().join(" "))
}

type SmallParts = List<u8> where 1 <= it.size <= 5

test "naming is the same as replacing the usual names by hand" (
  others: SmallParts,
  last: u8,
  is_full: Bool,
  is_chained: Bool,
) {
  parts = others.map(part => "{part}") + ["{Int(last) + 1}"]
  plain = built(parts.join(":"), is_full, if is_chained { at_most(2) } else { none })
  names: List<Text> = ["gears", "Zahnräder", "入口", "capacity", "-", "60"]
  var by_hand = words_of(plain)
  for count in 1..=parts.size {
    by_hand = by_hand.map(line => line.replace("out{count}", names[count - 1]))
    expect words_of(apply(plain, names[..count])) == by_hand
  }
}
