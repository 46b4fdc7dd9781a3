// The shares that were asked for, as whole numbers in lowest terms.
import big { Nat }
import ./fraction { Fraction, divide_exactly, scale_to_whole }

pub type Ratio { pub readonly parts: List<Nat>, pub readonly total: Nat }
  claim @total.value() == @parts.sum(part => part.value()) and @total.value() > 0

pub table Problem | message: Str {
  unreadable      | "expected a ratio such as 2:5 or 1:2:4, or a share such as 2/7"
  above_one       | "a share can't be more than 1; for a ratio, write it with colons, as in 3:2"
  all_zero        | "at least one part of the ratio has to be more than 0"
}

// Reads "2:5" or "1:1.5:1/3". A lone number is a share, so "2/7" means 2/7 and the rest, or 2:5.
pub fn parse(text: Str) -> Ratio {
  var numbers = List<Fraction>()
  for piece in text.split(':') {
    numbers.push(Fraction.parse(piece.trim()) else fail Problem.unreadable)
  }

  if numbers is [share] {
    rest = share.bottom.checked_sub(share.top) else fail Problem.above_one
    return in_lowest_terms([share.top, rest])
  }

  in_lowest_terms(scale_to_whole(numbers))
}

fn in_lowest_terms(amounts: [Nat]) -> Ratio {
  var common = Nat.zero()
  for amount in amounts { common = common.gcd(amount) }
  if common.is_zero() { fail Problem.all_zero }

  parts = amounts.map(amount => divide_exactly(amount, common))
  var total = Nat.zero()
  for done, part in parts {
    invariant total.value() == parts[..done].sum(earlier => earlier.value())

    total = total.add(part)
  }

  if total.is_zero() { panic("dividing by the common factor left nothing") }
  Ratio { parts, total }
}

pub Ratio is Shown {
  fn text(self) -> Text { @parts.map(part => "{part}").join(":") }
}
