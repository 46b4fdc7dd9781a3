// The shares that were asked for, as whole numbers in lowest terms.
import big { Nat }
import ./fraction { Fraction, divide_exactly, is_scaled, scale_to_whole }

pub type Ratio { pub readonly parts: List<Nat>, pub readonly total: Nat }
  claim @total.value() == @parts.sum(part => part.value()) and @total.value() > 0

pub table Problem | message: Str {
  unreadable      | "expected a ratio such as 2:5 or 1:2:4, or a share such as 2/7"
  above_one       | "a share can't be more than 1; for a ratio, write it with colons, as in 3:2"
  all_zero        | "at least one part of the ratio has to be more than 0"
}

// Whether the ratio stands for the numbers that are between the text's colons.
pub spec fn Ratio.is_written_as(self, text: [u8]) -> Bool {
  any numbers: List<Fraction> {
    are_written_as(numbers, text.parts(':')) and @stands_for(numbers)
  }
}

spec fn are_written_as(numbers: [Fraction], pieces: [[u8]]) -> Bool {
  numbers.size == pieces.size
    and every at, number in numbers { number.is_written_as(pieces[at].trim()) }
}

// A lone number is the first part's share of the total, and the second part is the rest.
spec fn Ratio.stands_for(self, numbers: [Fraction]) -> Bool {
  if numbers is [share] {
    @parts.size == 2 and share.equals(@parts[0].value(), @total.value())
  } else {
    is_in_proportion(@parts, numbers)
  }
}

// Any two parts are to each other as their numbers are.
spec fn is_in_proportion(parts: [Nat], numbers: [Fraction]) -> Bool {
  parts.size == numbers.size and every a, first in numbers {
    every b, second in numbers {
      parts[a].value() * second.top.value() * first.bottom.value()
        == parts[b].value() * first.top.value() * second.bottom.value()
    }
  }
}

// Reads "2:5" or "1:1.5:1/3". A lone number is a share, so "2/7" means 2/7 and the rest, or 2:5.
pub fn parse(text: Str) -> Ratio {
  claim if succeeds { result.is_written_as(text) }

  var numbers = List<Fraction>()
  for done, piece in text.split(':').list() {
    invariant are_written_as(numbers, text.bytes.parts(':')[..done])

    numbers.push(Fraction.parse(piece.trim()) else fail Problem.unreadable)
  }

  of_numbers(numbers)
}

fn of_numbers(numbers: [Fraction]) -> Ratio {
  claim if succeeds { result.stands_for(numbers) }
  claim fails
    == if numbers is [share] {
      share.top.value() > share.bottom.value()
    } else {
      every number in numbers { number.top.value() == 0 }
    }

  if numbers is [share] {
    rest = share.bottom.checked_sub(share.top) else fail Problem.above_one
    return in_lowest_terms([share.top, rest])
  }

  amounts = scale_to_whole(numbers)
  ratio = in_lowest_terms(amounts)
  proof scaling_keeps_proportions(numbers, amounts, ratio.parts)
  ratio
}

spec fn is_divided(amounts: [Nat], factor: Nat, parts: [Nat]) -> Bool {
  factor.value() > 0
    and parts.size == amounts.size
    and every at, part in parts { part.value() * factor.value() == amounts[at].value() }
}

fn in_lowest_terms(amounts: [Nat]) -> Ratio {
  claim fails == every amount in amounts { amount.value() == 0 }
  claim if succeeds {
    any factor: Nat { is_divided(amounts, factor, result.parts) }
  }

  if amounts.all(amount => amount.is_zero()) { fail Problem.all_zero }

  var common = Nat.zero()
  for amount in amounts { common = common.gcd(amount) }
  parts = amounts.map(amount => divide_exactly(amount, common))
  var total = Nat.zero()
  for part in parts { total = total.add(part) }

  if total.is_zero() { panic("dividing by the common factor left nothing") }
  Ratio { parts, total }
}

pub Ratio is Shown {
  fn text(self) -> Text { @parts.map(part => "{part}").join(":") }
}

proof fn scaling_keeps_proportions(numbers: [Fraction], amounts: [Nat], parts: [Nat]) {
  require is_scaled(numbers, amounts), any factor: Nat { is_divided(amounts, factor, parts) }
  claim is_in_proportion(parts, numbers)

  prove is_in_proportion(amounts, numbers)
  prove every factor: Nat {
    if is_divided(amounts, factor, parts) { is_in_proportion(parts, numbers) }
  } by {
    dividing_keeps_proportions(numbers, amounts, factor, parts)
  }
}

proof fn dividing_keeps_proportions(
  numbers: [Fraction],
  amounts: [Nat],
  factor: Nat,
  parts: [Nat],
) {
  require is_in_proportion(amounts, numbers), is_divided(amounts, factor, parts)
  claim is_in_proportion(parts, numbers)

  prove every a, first in numbers {
    every b, second in numbers {
      parts[a].value() * second.top.value() * first.bottom.value()
        == parts[b].value() * first.top.value() * second.bottom.value()
    }
  } by {
    prove parts[a].value() * factor.value() * second.top.value() * first.bottom.value()
      == parts[b].value() * factor.value() * first.top.value() * second.bottom.value()
  }
}
