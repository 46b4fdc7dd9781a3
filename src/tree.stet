// Chooses the shape of a splitter tree for a ratio.
//
// The tree cuts the flow into equal parts, so their number is a product of twos and threes. The
// parts that the ratio doesn't need are spare, and loop back: to the entrance, or with --full to
// the first splitter's branches. The shape is the same either way.
//
// All the splitters in a row are alike. After each row, every destination takes as many whole belts
// as it's still owed, and only the other belts are split again, so a branch with one destination is
// never split.
import big { Nat }
import ./ratio { Ratio }

pub type Ways = u64 where 2 <= it <= 3

// `parts` is the product of `rows`, and is the ratio's total plus `spare`.
pub data Tree { rows: List<Ways>, parts: Nat, spare: Nat }

type Factors { twos: Size, threes: Size }

fn Factors.product(self) -> Nat { Nat.from_u64(3).pow(@threes).shl(@twos) }

// Has as few spare parts as possible, and then orders its rows to need the fewest splitters.
pub fn plan(ratio: Ratio) -> Tree {
  factors = smallest_product_from(ratio.total)
  parts = factors.product()
  spare = parts.checked_sub(ratio.total) else panic("the tree has too few parts")
  Tree { rows: cheapest_rows(ratio.parts + [spare], factors), parts, spare }
}

fn smallest_product_from(least: Nat) -> Factors {
  var factors = Factors { twos: least.bit_length(), threes: 0 }
  var product = factors.product(), best = factors, best_product = product

  // Trade twos for threes, keeping the product just at or above `least`.
  loop {
    if product.compare(least) < 0 {
      factors.threes += 1
      product = product.mul(Nat.from_u64(3))
      continue
    }

    if product.compare(best_product) < 0 {
      best = factors
      best_product = product
    }

    if factors.twos == 0 { return best }
    factors.twos -= 1
    product = product.shr(1)
  }
}

// How many splitters a row has depends only on the size of the belts that reach it, so the best
// order is a shortest path through the grid of those sizes.
fn cheapest_rows(owed: [Nat], factors: Factors) -> List<Ways> {
  fewest = fewest_splitters(owed, factors)
  var rows = List<Ways>(), size = factors
  while best_step(fewest, size) is some(step) {
    rows.push(step.ways)
    size = step.next
  }

  rows
}

// For each size of belt, at [threes][twos], how many splitters it takes from that size on down: one
// for each belt that's left, and the fewest for the rows below. It works up from single parts, so
// best_step only reads sizes that are done.
fn fewest_splitters(owed: [Nat], factors: Factors) -> List<List<Int>> {
  var fewest = List<List<Int>>()

  // The grid can take gigabytes, so each of its rows is given up once it has been read.
  for threes, left_by_twos in take belts_left(owed, factors) {
    fewest.push([])
    fewest[threes].reserve(left_by_twos.size)
    for twos, left in left_by_twos {
      below = best_step(fewest, Factors { twos, threes })?.splitters else 0
      fewest[threes].push(left + below)
    }
  }

  fewest
}

type Step { ways: Ways, next: Factors, splitters: Int }

// The cheaper way to split belts of this size. It's none for a belt that carries a single part.
fn best_step(fewest: [List<Int>], size: Factors) -> Step? {
  var best: Step? = none
  if size.twos > 0 {
    next = Factors { ..size, twos: size.twos - 1 }
    best = Step { ways: 2, next, splitters: fewest[next.threes][next.twos] }
  }

  if size.threes > 0 {
    next = Factors { ..size, threes: size.threes - 1 }
    splitters = fewest[next.threes][next.twos]

    // Halving wins a tie. Either would do as well, but the choice decides the printed wiring.
    if best is some(halving) and halving.splitters <= splitters { return best }
    best = Step { ways: 3, next, splitters }
  }

  best
}

// For each size of belt, at [threes][twos], how many belts are left once each destination has taken
// all that it can. Each of them needs a splitter.
//
// It works up from single parts, of which none are left. A row's belts are each taken or left, so
// those two counts give the splitters above them. What a destination takes from a row is one digit
// of what it's owed, in base 2 or 3, so an amount costs no time at the sizes that are beyond it.
fn belts_left(owed: [Nat], factors: Factors) -> List<List<Int>> {
  var grid = List<List<Int>>()

  // These count belts of 3^threes parts.
  var whole_belts_owed = copy owed, left = 0
  for _ in 0..=factors.threes {
    var by_twos: List<Int> = [left]
    by_twos.reserve(factors.twos)
    for twos, taken in count_bits(whole_belts_owed, factors.twos) {
      by_twos.push((by_twos[twos] + taken) / 2)
    }

    grid.push(by_twos)
    left = (left + divide_by_three(edit whole_belts_owed)) / 3
  }

  grid
}

// For each of the lowest `places` bits, how many of the numbers have it set.
fn count_bits(numbers: [Nat], places: Size) -> List<Int> {
  var counts = List.filled(places, 0)
  for number in numbers {
    for place in 0..min(places, number.bit_length()) {
      counts[place] += if number.has_bit(place) { 1 } else { 0 }
    }
  }

  counts
}

// Divides each number by 3, drops those that become 0, and returns the sum of the remainders.
fn divide_by_three(edit numbers: List<Nat>) -> Int {
  three = Nat.from_u64(3)
  var remainders = 0
  for edit number in numbers {
    division = number.div_rem(three) else panic("three is zero")
    remainders += Int(division.remainder.to_u64() else panic("a remainder is above 2"))
    number = division.quotient
  }

  numbers.retain(number => not number.is_zero())
  remainders
}
