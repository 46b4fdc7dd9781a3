import ./capacity { safe_rate }
import ./fraction { Fraction }
import ./model
import ./ratio
import ./samples { at_most, built }
import ./wiring

test "two sevenths loops one eighth back" {
  expect wiring.write(built("2/7").network) == """
    capacity 60
    input in -> entrance
    merge entrance -> s1
    split s1 -> s2, m2
    split s2 -> s3, out1
    split s3 -> entrance, m2
    merge m2 -> out2
    output out1
    output out2

    """
}

test "a part of zero gets an output with no belt" {
  expect wiring.write(built("0:3").network)
    == "capacity 60\ninput in -> out2\noutput out1\noutput out2\n"
}

test "the check refuses a network for another ratio" {
  expect delivers(built("2:5"), ratio.parse("2:5"))
  expect not delivers(built("2:5"), ratio.parse(each("5:2", "2:6", "2:5:0")))
}

test "the check refuses a busiest belt that carries more or less than was planned" {
  sevenths: u64 = each(6, 7, 8, 9)
  (parts, total) = (Nat.from_u64(sevenths), Nat.from_u64(7))
  expect peaks_at(built("2:5"), parts, total) == (sevenths == 8)
  expect peaks_at(built("2:5", is_full: true), parts, total) == (sevenths == 7)
}

// Goes by the printed wiring, as the user would.
fn expect_a_good_network(original: Flow, parts: [Int]) {
  flow = solve(wiring.parse(wiring.write(original.network)))
  network = flow.network
  expect network.machines == original.network.machines and network.belts == original.network.belts
  expect flow.jams().is_empty()
  for nth, part in parts {
    output = network.machines.find_where(machine => machine.name == "out{nth + 1}")
    expect flow.share_into(output else panic("no output")) == Fraction.parse("{part}/{parts.sum()}")
  }

  // Less than half of what passes the entrance has come round again.
  expect (safe_rate(flow) else panic("no safe rate")).is_above(Fraction.whole(30))

  // Every splitter and every merger has something to do.
  for at, belts in network.belts_by_source() {
    kind = network.machines[at].kind
    if kind == :split {
      expect belts.any(belt => belt.to != belts[0].to)
    } else if kind == :merge {
      expect network.belts.count(belt => belt.to == at) > 1
    }
  }
}

// Builds the ratio with each choice of options, and compares what they do with the model.
fn expect_good_networks(parts: [Int]) {
  text = parts.map(part => "{part}").join(":")
  plain = built(text)
  full = built(text, is_full: true)
  expect lines_in(full) == model.for_a_full_belt(lines_in(plain))
  expect safe_rate(full) == Fraction.whole(60)

  for is_full in [false, true] {
    unlimited = if is_full { full } else { plain }
    expect_a_good_network(unlimited, parts)
    for most in 2..=4 {
      chained = built(text, is_full, at_most(most))
      expect_a_good_network(chained, parts)
      expect lines_in(chained) == model.with_chains(lines_in(unlimited), most)
      expect chained.network.belts_taken().all(count => count <= most)
      expect safe_rate(chained) == safe_rate(unlimited)
    }
  }
}

fn lines_in(flow: Flow) -> List<model.Line> { model.lines_of(wiring.write(flow.network)) }

test "every share up to sixtieths is delivered" {
  for total in 1..=60 {
    for part in 0..=total { expect_good_networks([part, total - part]) }
  }
}

test "every small ratio of three is delivered" {
  for a in 0..10 {
    for b in 0..10 {
      for c in 1..10 { expect_good_networks([a, b, c]) }
    }
  }
}

type LargeParts = List<u32> where 1 <= it.size <= 6

test "any ratio is delivered" (others: LargeParts, last: u32) {
  expect_good_networks(others.map(part => Int(part)) + [Int(last) + 1])
}

test "a ratio can be far beyond an Int" {
  limit: MergerLimit? = each(none, at_most(2))
  flow = built("1/1000000000000000000000000000057", each(false, true), limit)
  expect flow.share_into(flow.network.all_of(:output)[0]).exact()
    == "1/1000000000000000000000000000057"
}
