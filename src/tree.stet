// Chooses the shape of a splitter tree for a ratio.
//
// The tree cuts the flow into equal parts, so their number is a product of twos and threes. The
// parts that the ratio doesn't need are spare, and go back to the entrance. All the splitters in a
// row are alike. After each row, every destination takes as many whole belts as it's still owed,
// and only the other belts are split again, so a branch with one destination is never split.
import big { Nat }
import ./fraction { divide_exactly }
import ./ratio { Ratio }

pub type Ways = u64 where 2 <= it <= 3

// `parts` is the product of `rows`, and is the ratio's total plus `spare`.
pub data Tree { rows: List<Ways>, parts: Nat, spare: Nat }

type Factors { twos: Size, threes: Size }

fn Factors.product(self) -> Nat { Nat.from_u64(3).pow(@threes).shl(@twos) }

// Has as few spare parts as possible, and then orders its rows to need the fewest splitters.
pub fn plan(ratio: Ratio) -> Tree {
  factors = smallest_product_from(ratio.total)
  parts = factors.product()
  spare = parts.checked_sub(ratio.total) else panic("the tree has too few parts")
  Tree { rows: cheapest_rows(ratio.parts + [spare], factors), parts, spare }
}

fn smallest_product_from(least: Nat) -> Factors {
  var factors = Factors { twos: least.bit_length(), threes: 0 }
  var product = factors.product(), best = factors, best_product = product

  // Trade twos for threes, keeping the product just at or above `least`.
  loop {
    if product.compare(least) < 0 {
      factors.threes += 1
      product = product.mul(Nat.from_u64(3))
      continue
    }

    if product.compare(best_product) < 0 {
      best = factors
      best_product = product
    }

    if factors.twos == 0 { return best }
    factors.twos -= 1
    product = product.shr(1)
  }
}

// How many splitters a row has depends only on the size of the belts that reach it, so the best
// order is a shortest path through the grid of those sizes.
fn cheapest_rows(owed: [Nat], factors: Factors) -> List<Ways> {
  // fewest[threes][twos] is how many splitters it takes from belts of that size on down.
  var fewest = List.filled(factors.threes + 1, List.filled(factors.twos + 1, 0))
  for threes in 0..=factors.threes {
    var belt_size = Factors { twos: 0, threes }.product()
    for twos in 0..=factors.twos {
      below = best_step(fewest, Factors { twos, threes })
      fewest[threes][twos] = belts_left(owed, belt_size) + (below?.splitters else 0)
      belt_size = belt_size.shl(1)
    }
  }

  var rows = List<Ways>(), size = factors
  while best_step(fewest, size) is some(step) {
    rows.push(step.ways)
    size = step.next
  }

  rows
}

type Step { ways: Ways, next: Factors, splitters: Int }

// The cheaper way to split belts of this size. It's none for a belt that carries a single part.
fn best_step(fewest: [List<Int>], size: Factors) -> Step? {
  var best: Step? = none
  if size.twos > 0 {
    next = Factors { ..size, twos: size.twos - 1 }
    best = Step { ways: 2, next, splitters: fewest[next.threes][next.twos] }
  }

  if size.threes > 0 {
    next = Factors { ..size, threes: size.threes - 1 }
    splitters = fewest[next.threes][next.twos]
    if best is some(halving) and halving.splitters <= splitters { return best }
    best = Step { ways: 3, next, splitters }
  }

  best
}

// How many belts of this size are left once each destination has taken all that it can.
fn belts_left(owed: [Nat], belt_size: Nat) -> Int {
  var unpaid = Nat.zero()
  for amount in owed {
    unpaid = unpaid.add((amount.div_rem(belt_size) else panic("an empty belt")).remainder)
  }

  divide_exactly(unpaid, belt_size).to_integer().to_int() else panic("more belts than destinations")
}
