import ./samples { Positive }

fn number(text: Str) -> Fraction { Fraction.parse(text) else panic("not a number") }

test "reads whole numbers, decimals and fractions, in lowest terms" {
  expect number("60").exact() == "60"
  expect number("7.50").exact() == "15/2"
  expect number(".5").exact() == "1/2"
  expect number("4/14").exact() == "2/7"
  expect number("0/9") == Fraction.whole(0)
  expect number("200000000000000000000000/6").exact() == "100000000000000000000000/3"
}

test "refuses what isn't a number of zero or more" {
  text = each("", ".", "-1", "+1", "1/0", "1/", "/2", "1/2/3", "1.2.3", "1.5/2", "1e3", " 1", "x")
  expect Fraction.parse(text) is none
}

test "a decimal is exact, or else is cut off and shown beside the fraction" {
  expect number("0").readable() == "0"
  expect number("600").readable() == "600"
  expect number("105/2").readable() == "52.5"
  expect number("1/200").readable() == "0.005"
  expect number("2/3").readable() == "2/3 (0.666...)"
  expect number("1/3000").readable() == "1/3000 (0.000...)"
}

test "arithmetic agrees with Ints" (a: u8, b: Positive, c: Positive, d: Positive) {
  (left, right) = (number("{a}/{b}"), number("{c}/{d}"))
  expect left.plus(right) == number("{Int(a) * d + Int(c) * b}/{Int(b) * d}")
  expect left.times(right) == number("{Int(a) * c}/{Int(b) * d}")
  expect left.over(right) == number("{Int(a) * d}/{Int(b) * c}")
  expect left.is_above(right) == (Int(a) * d > Int(c) * b)
  expect number(left.exact()) == left
}

test "scales by the least common denominator" {
  scaled = scale_to_whole([number("1/4"), number("5/6"), number("0"), number("2")])
  expect scaled.map(part => "{part}") == ["3", "10", "0", "24"]
}

test "a decimal that's copied is never above the number" (top: u32, bottom: Positive) {
  exact = number("{top}/{bottom}")
  shown = exact.readable()
  thousandths = Int(top) * 1000 / bottom
  if Int(top) * 1000 % bottom == 0 {
    expect number(shown) == exact and not shown.has('/')
  } else {
    expect shown == "{exact.exact()} ({thousandths / 1000}.{(thousandths % 1000).zero_pad(3)}...)"
  }
}
