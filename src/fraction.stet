// Exact fractions that are never negative. They're of any size, since each splitter in a row
// multiplies the denominator, and forty of them would overflow an Int.
import big { Nat }

// Always in lowest terms, so `==` compares values.
pub type Fraction { pub readonly top: Nat, pub readonly bottom: Nat }
  claim @bottom.value() > 0

// Whether this is the same number as top / bottom.
pub spec fn Fraction.equals(self, top: Int, bottom: Int) -> Bool {
  bottom > 0 and @top.value() * bottom == top * @bottom.value()
}

pub spec fn is_same_number(a: Fraction, b: Fraction) -> Bool {
  a.equals(b.top.value(), b.bottom.value())
}

pub spec fn is_higher(a: Fraction, b: Fraction) -> Bool {
  a.top.value() * b.bottom.value() > b.top.value() * a.bottom.value()
}

pub fn Fraction.new(top: Nat, bottom: Nat) -> Fraction {
  require not bottom.is_zero()
  claim result.equals(top.value(), bottom.value())

  common = top.gcd(bottom)
  Fraction { top: divide_exactly(top, common), bottom: divide_exactly(bottom, common) }
}

pub fn Fraction.whole(number: u64) -> Fraction {
  Fraction { top: Nat.from_u64(number), bottom: Nat.from_u64(1) }
}

pub fn Fraction.is_zero(self) -> Bool { @top.is_zero() }

pub fn Fraction.plus(self, other: Fraction) -> Fraction {
  Fraction(@top.mul(other.bottom).add(other.top.mul(@bottom)), @bottom.mul(other.bottom))
}

pub fn Fraction.times(self, other: Fraction) -> Fraction {
  claim result.equals(@top.value() * other.top.value(), @bottom.value() * other.bottom.value())

  Fraction(@top.mul(other.top), @bottom.mul(other.bottom))
}

pub fn Fraction.over(self, divisor: Fraction) -> Fraction {
  require not divisor.is_zero()

  Fraction(@top.mul(divisor.bottom), @bottom.mul(divisor.top))
}

pub fn Fraction.is_above(self, other: Fraction) -> Bool {
  claim result == is_higher(self, other)

  @top.mul(other.bottom).compare(other.top.mul(@bottom)) > 0
}

// Whether the amounts are the fractions, all multiplied by one number that's above 0.
pub spec fn is_scaled(fractions: [Fraction], amounts: [Nat]) -> Bool {
  amounts.size == fractions.size and any scale: Nat {
    scale.value() > 0
      and every at, fraction in fractions { fraction.equals(amounts[at].value(), scale.value()) }
  }
}

// Multiplies the fractions by their least common denominator.
pub fn scale_to_whole(fractions: [Fraction]) -> List<Nat> {
  claim is_scaled(fractions, result)

  var scale = Nat.from_u64(1)
  for fraction in fractions {
    scale = scale.mul(divide_exactly(fraction.bottom, scale.gcd(fraction.bottom)))
  }

  fractions.map(fraction => fraction.top.mul(divide_exactly(scale, fraction.bottom)))
}

pub fn divide_exactly(number: Nat, divisor: Nat) -> Nat {
  claim divisor.value() > 0 and result.value() * divisor.value() == number.value()

  division = number.div_rem(divisor) else panic("the divisor is zero")
  if not division.remainder.is_zero() { panic("the divisor leaves a remainder") }
  division.quotient
}

// Whether the text is this number, written as "60", "7.5" or "2/7".
pub spec fn Fraction.is_written_as(self, text: [u8]) -> Bool {
  if text.cut('/') is (top, some(bottom)) {
    return @equals(value_of_digits(top, 10), value_of_digits(bottom, 10))
  }

  (whole, after_point) = text.cut('.')
  places = after_point else []
  unit = big.power(10, places.size)
  @equals(value_of_digits(whole, 10) * unit + value_of_digits(places, 10), unit)
}

// Reads "60", "7.5" or "2/7".
pub fn Fraction.parse(text: Str) -> Fraction? {
  claim if result is some(number) { number.is_written_as(text) }

  if text.cut('/') is (top, some(below)) {
    bottom = try parse_digits(below)
    if bottom.is_zero() { return none }
    return Fraction(try parse_digits(top), bottom)
  }

  (whole, after_point) = text.cut('.')
  places = after_point else ""
  proof digits_join(whole, places)
  Fraction(try parse_digits("{whole}{places}"), Nat.from_u64(10).pow(places.size))
}

pub Fraction is Shown {
  fn text(self) -> Text { @exact() }
}

pub Fraction is FromText {
  misfit = "must be a number such as 60, 7.5 or 40/3"
  fn read(text: Str) -> Fraction? { Fraction.parse(text) }
}

fn parse_digits(text: Str) -> Nat? { Nat.parse_decimal(text, max_digits: text.size) }

// Writes "60" or "2/7".
pub fn Fraction.exact(self) -> Text {
  claim @is_written_as(result)

  if @bottom.to_u64() == 1 { "{@top}" } else { "{@top}/{@bottom}" }
}

// Writes "52.5" if three decimal places are enough, and otherwise "2/7 (0.285...)". The digits are
// cut off and never rounded up, so that a safe rate is still safe if they're copied.
pub fn Fraction.readable(self) -> Text {
  thousandths = @top.mul(Nat.from_u64(1000)).div_rem(@bottom) else panic("the bottom is zero")
  digits = "{thousandths.quotient}".pad_start(4, '0')
  decimal = "{digits[..digits.size - 3]}.{digits[digits.size - 3..]}"
  if thousandths.remainder.is_zero() { return decimal.without_trailing_zeros() }
  "{@exact()} ({decimal}...)"
}

proof fn digits_join(high: [u8], low: [u8]) {
  claim value_of_digits(high + low, 10)
    == value_of_digits(high, 10) * big.power(10, low.size) + value_of_digits(low, 10)

  if low.size > 0 { digits_join(high, low[..low.size - 1]) }
}
