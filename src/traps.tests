import ./samples { Stations, network_of, reached_from }
import ./wiring

fn trapped(text: Str) -> List<Bool> { find(wiring.parse(text)).map(trap => trap is not none) }

test "a loop with a way out isn't a trap" {
  expect trapped("input a -> m\nmerge m -> s\nsplit s -> m, b\noutput b").all(found => not found)
}

test "a loop that only leads to a trap isn't part of it" {
  expect trapped("input a -> m\nmerge m -> s\nsplit s -> m, t\nmerge t -> t")
    == [false, false, false, true]
}

test "a machine is trapped if its goods can always come back to it" (stations: Stations) {
  network = network_of(stations)
  trap_of = find(network)
  reached = List.filled_by(network.machines.size, at => reached_from(network, at))
  for at, machine in network.machines {
    is_trapped = machine.kind != :output and reached[at].all(next => reached[next].has(at))
    expect (trap_of[at] is not none) == is_trapped
    if is_trapped {
      for other, trap in trap_of { expect (trap == trap_of[at]) == reached[at].has(other) }
    }
  }
}

test "the check refuses a trap that's more than one loop" {
  network = wiring.parse("input a -> m\nmerge m -> t\nmerge t -> t\nmerge unfed -> unfed")
  expect has_only_loops(network, [none, none, 2, 3])

  // One with a machine that only leads to it, the same with that as its root, and two loops as one.
  wrong: List<List<Size?>> = [[none, 2, 2, 3], [none, 1, 1, 3], [none, none, 2, 2]]
  for trap_of in wrong { expect not has_only_loops(network, trap_of) }
}
