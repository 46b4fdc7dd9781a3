import ./fraction
import ./ratio

fn shape(text: Str) -> Text {
  tree = plan(ratio.parse(text))
  "{tree.rows} makes {tree.parts}, {tree.spare} spare"
}

test "plans the well-known splits" {
  expect shape("1:0") == "[] makes 1, 0 spare"
  expect shape("1:1:1") == "[3] makes 3, 0 spare"
  expect shape("1/5") == "[2, 3] makes 6, 1 spare"  // The orders tie, and halving goes first.
  expect shape("2:2:1:1") == "[3, 2] makes 6, 0 spare"
  expect shape("2/7") == "[2, 2, 2] makes 8, 1 spare"
  expect shape("1:1:1:1:1") == "[2, 3] makes 6, 1 spare"
}

fn has_only_twos_and_threes(number: Int) -> Bool {
  var rest = number
  for factor in [2, 3] {
    while rest % factor == 0 { rest /= factor }
  }

  rest == 1
}

test "no smaller tree has enough parts" {
  for total in 1..=1000 {
    var parts = total
    while not has_only_twos_and_threes(parts) { parts += 1 }
    expect "{plan(ratio.parse("1/{total}")).parts}" == "{parts}"
  }
}

// Deals out `belts` belts of `size` parts each, and counts the splitters that the rest need. With
// no `rows`, it tries every order.
fn splitters_needed(owed: [Int], belts: Int, size: Int, rows: [Ways]?) -> Int {
  left = belts - owed.sum(amount => amount / size)
  if left == 0 { return 0 }

  still_owed = owed.map(amount => amount % size)
  if rows is some(order) {
    ways = Int(order[0])
    return left + splitters_needed(still_owed, left * ways, size / ways, order[1..])
  }

  choices = [2, 3].filter(ways => size % ways == 0)
  counts = choices.map(ways => splitters_needed(still_owed, left * ways, size / ways, none))
  left + (counts.min() else panic("a single part was left over"))
}

test "no other order of rows needs fewer splitters" (a: u8, b: u8, c: u8, d: u8) {
  asked = ratio.parse("{a}:{b}:{c}:{Int(d) + 1}")
  tree = plan(asked)
  owed = (asked.parts + [tree.spare]).map(part => part.to_integer().to_int() else panic("too big"))
  expect splitters_needed(owed, 1, owed.sum(), tree.rows)
    == splitters_needed(owed, 1, owed.sum(), none)
}

data Order { splitters: Int, rows: List<Ways> }

// The best order from belts of this size on down, found by dividing every amount by every size.
fn best_order(owed: [Nat], size: Nat, edit known: Map<List<u64>, Order>) -> Order {
  if known.get(size.limbs) is some(order) { return order }

  var unpaid = Nat.zero(), orders = List<Order>()
  for amount in owed {
    unpaid = unpaid.add((amount.div_rem(size) else panic("no size")).remainder)
  }

  left = fraction.divide_exactly(unpaid, size).to_integer().to_int() else panic("too big")
  choices: List<Ways> = [2, 3]  // Halving goes first in a tie.
  for ways in choices {
    smaller = size.div_rem(Nat.from_u64(ways)) else panic("no ways")
    if not smaller.remainder.is_zero() { continue }
    below = best_order(owed, smaller.quotient, edit known)
    orders.push(Order { splitters: left + below.splitters, rows: [ways] + below.rows })
  }

  best = orders.min_by(order => order.splitters) else Order { splitters: 0, rows: [] }
  known[size.limbs] = best
  best
}

// A huge part is written with the digits of both numbers.
type PartOfAnySize = small(u8) | large(u64) | huge(u64, u64)
type MixedParts = List<PartOfAnySize> where 1 <= it.size <= 6

test "the rows are those that a plain search finds, for parts of any size" (
  others: MixedParts,
  last: u8,
) {
  parts: List<Text> = others.map(part => match part {
    :small(number) => "{number}"
    :large(number) => "{number}"
    :huge(high, low) => "{high}{"{low}".pad_start(20, '0')}"
  })

  asked = ratio.parse("{parts.join(":")}:{Int(last) + 1}")
  tree = plan(asked)
  var known = Map<List<u64>, Order>()
  expect tree.rows == best_order(asked.parts + [tree.spare], tree.parts, edit known).rows
}
