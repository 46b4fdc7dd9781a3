import ./samples { Stations, network_of, reached_from }
import ./wiring

const one_third_returns = "input a -> m\nmerge m -> s\nsplit s -> b, c, m\noutput b\noutput c"

fn belt_shares(text: Str) -> List<Text> {
  flow = solve(wiring.parse(text))
  flow.network.belts.map(belt => flow.share_on(belt).exact())
}

test "a belt's load counts the goods that come round again" {
  expect belt_shares(one_third_returns) == ["1", "3/2", "1/2", "1/2", "1/2"]
  expect belt_shares("input a -> m\nmerge m -> s\nsplit s -> m, m, b\noutput b")
    == ["1", "3", "1", "1", "1"]
}

test "machines that nothing feeds carry nothing" {
  expect belt_shares("input a -> m\nmerge m -> b\noutput b\nsplit s -> m, t\nmerge t -> t")
    == ["1", "1", "0", "0", "0"]
}

test "loads stay exact far beyond an Int" {
  var text = "input a -> m\nmerge m -> s0\noutput s70\n"
  for at in 0..70 { text.add("split s{at} -> s{at + 1}, m\n") }
  expect belt_shares(text)[1] == "1180591620717411303424"  // 2 to the power 70
}

test "the check refuses loads that aren't steady" {
  network = wiring.parse(one_third_returns)
  trap_of = traps.find(network)
  expect checked(network, trap_of, [2, 3, 1, 0, 0].map(n => Nat.from_u64(u64(n)))) is not none

  wrong = each([3, 3, 1, 0, 0], [2, 3, 2, 0, 0], [2, 2, 1, 0, 0], [0, 0, 0, 0, 0])
  expect checked(network, trap_of, wrong.map(n => Nat.from_u64(u64(n)))) is none
}

test "the check refuses goods that circle in a loop that nothing feeds" {
  network = wiring.parse("input a -> b\noutput b\nmerge m -> m")
  no_traps: List<Size?> = [none, none, none]
  expect checked(network, no_traps, [1, 0, 0].map(n => Nat.from_u64(u64(n)))) is not none
  expect checked(network, no_traps, [1, 0, 5].map(n => Nat.from_u64(u64(n)))) is none
}

// Follows one unit of goods for 2^30 moves, by doubling the number of moves each round, and returns
// how much passed through each machine.
fn followed(network: Network) -> List<F64> {
  size = network.machines.size
  var moves = List.filled(size, List.filled(size, 0.0))
  for belt in network.belts {
    moves[belt.from][belt.to] += 1.0 / F64(network.belts.count(other => other.from == belt.from))
  }

  var passed = List.filled_by(size, at => if at == network.input { 1.0 } else { 0.0 })
  for _ in 0..30 {
    for at, later in moved(passed, moves) { passed[at] += later }
    moves = moves.map(row => moved(row, moves))
  }

  passed
}

fn moved(amounts: [F64], moves: [List<F64>]) -> List<F64> {
  var after = List.filled(amounts.size, 0.0)
  for from, row in moves {
    for to, part in row { after[to] += amounts[from] * part }
  }

  after
}

fn is_close(share: Fraction, passed: F64) -> Bool {
  solved = share.top.to_integer().divide_to_float(share.bottom.to_integer()) else panic("too big")
  (solved - passed).abs() <= passed * 1e-9
}

test "the loads match what following the goods finds" (stations: Stations) {
  network = network_of(stations)
  flow = solve(network)
  for at, passed in followed(network) {
    if flow.trap_of[at] is not none { continue }
    expect is_close(flow.share_into(at), passed)
  }
}

test "each jam is listed with its machines and its share of the input" {
  flow = solve(wiring.parse("""
    input a -> s
    split s -> b, m, t
    output b
    merge m -> n
    merge n -> m
    split t -> n, alone
    merge alone -> alone
    merge unfed -> unfed
    """))

  expect flow.jams().map(jam => "{jam.machines} {jam.share.exact()}") == ["[3, 4] 1/2", "[6] 1/6"]
}

test "there's a jam just when goods can get to where no output can be reached" (
  stations: Stations,
) {
  network = network_of(stations)
  is_dead_end = reached_from(network, network.input).any(at => {
    reached_from(network, at).all(next => network.machines[next].kind != :output)
  })

  flow = solve(network)
  expect flow.jams().is_empty() != is_dead_end

  var total = Fraction.whole(0)
  for jam in flow.jams() { total = total.plus(jam.share) }
  for at, machine in network.machines {
    if machine.kind == :output { total = total.plus(flow.share_into(at)) }
  }

  expect total == Fraction.whole(1)
}

test "each jam has one loop's machines, and the goods that enter it" (stations: Stations) {
  network = network_of(stations)
  reached = List.filled_by(network.machines.size, at => reached_from(network, at))
  var loops = Set<List<Int>>()
  for at in reached[network.input] {
    if network.machines[at].kind != :output and reached[at].all(next => reached[next].has(at)) {
      loops.add(reached[at].keys().sorted())
    }
  }

  jams = solve(network).jams()
  expect jams.map(jam => jam.machines.map(at => Int(at))).sorted() == loops.keys().sorted()

  passed = followed(network)
  for jam in jams {
    var entered = 0.0
    for belt in network.belts {
      if jam.machines.has(belt.to) and not jam.machines.has(belt.from) {
        entered += passed[belt.from] / F64(network.belts.count(other => other.from == belt.from))
      }
    }

    expect is_close(jam.share, entered)
  }
}
