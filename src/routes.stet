// Where goods can get to along belts.
part proofs/routes

import ./network { Belt, Network }

// A proof's count has no upper limit, where an Int's has.
spec data Moves { count: Int }

// Whether goods can get from one machine to the other, along any number of belts.
pub spec fn leads_to(belts: [Belt], from: Int, to: Int) -> Bool {
  any moves: Moves { leads_within(belts, from, to, moves.count) }
}

spec fn leads_within(belts: [Belt], from: Int, to: Int, moves: Int) -> Bool {
  decreases moves

  from == to
    or moves > 0 and any belt in belts {
      belt.to == to and leads_within(belts, from, belt.from, moves - 1)
    }
}

pub type Direction = downstream | upstream

spec fn gets_to(belts: [Belt], direction: Direction, start: Int, end: Int) -> Bool {
  match direction {
    :downstream => leads_to(belts, start, end)
    :upstream => leads_to(belts, end, start)
  }
}

// Follows the belts from all the starts at once. For each machine that it gets to, it returns the
// start that it came from.
pub fn walk(network: Network, direction: Direction, starts: [Size]) -> List<Size?> {
  claim result.size == network.machines.size
  claim every at, origin in result {
    if origin is some(start) { gets_to(network.belts, direction, start, at) }
  }

  next = neighbors(network, direction)
  var origins: List<Size?> = List.filled(next.size, none)
  var waiting = starts.map(start => (start, start))

  loop {
    invariant every at, origin in origins {
      if origin is some(start) { gets_to(network.belts, direction, start, at) }
    }

    invariant every pair in waiting { gets_to(network.belts, direction, pair.0, pair.1) }

    (start, at) = waiting.pop() else return origins
    if origins[at] is not none { continue }
    origins[at] = start
    for neighbor in next[at] {
      proof walks_join(network.belts, direction, start, at, neighbor)
      waiting.push((start, neighbor))
    }
  }
}

// For each machine, those that are one belt away.
fn neighbors(network: Network, direction: Direction) -> List<List<Size>> {
  claim result.size == network.machines.size
  claim every at, near in result {
    every other in near { gets_to(network.belts, direction, at, other) }
  }

  var found = List.filled(network.machines.size, List<Size>())
  for belt in network.belts {
    proof leads_along(network.belts, belt)
    match direction {
      :downstream => found[belt.from].push(belt.to)
      :upstream => found[belt.to].push(belt.from)
    }
  }

  found
}
