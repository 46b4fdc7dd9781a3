// How routes join up, and what holds all along one.
part of routes

proof fn walks_join(belts: [Belt], direction: Direction, start: Int, via: Int, end: Int) {
  require gets_to(belts, direction, start, via), gets_to(belts, direction, via, end)
  claim gets_to(belts, direction, start, end)

  match direction {
    :downstream => routes_join(belts, start, via, end)
    :upstream => routes_join(belts, end, via, start)
  }
}

proof fn leads_along(belts: [Belt], belt: Belt) {
  require belts.has(belt)
  claim leads_to(belts, belt.from, belt.to)

  prove leads_within(belts, belt.from, belt.from, 0)

  is_a_route(belts, belt.from, belt.to, Moves { count: 1 })
}

proof fn routes_join(belts: [Belt], from: Int, via: Int, to: Int) {
  require leads_to(belts, from, via), leads_to(belts, via, to)
  claim leads_to(belts, from, to)

  prove every moves: Moves {
    if leads_within(belts, via, to, moves.count) { leads_to(belts, from, to) }
  } by {
    route_extends(belts, from, via, to, moves.count)
  }
}

proof fn route_extends(belts: [Belt], from: Int, via: Int, to: Int, moves: Int) {
  require leads_to(belts, from, via), leads_within(belts, via, to, moves)
  decreases moves
  claim leads_to(belts, from, to)

  if via != to {
    prove every belt in belts {
      if belt.to == to and leads_within(belts, via, belt.from, moves - 1) {
        leads_to(belts, from, to)
      }
    } by {
      route_extends(belts, from, via, belt.from, moves - 1)
      leads_one_further(belts, from, belt)
    }
  }
}

proof fn leads_one_further(belts: [Belt], from: Int, belt: Belt) {
  require belts.has(belt), leads_to(belts, from, belt.from)
  claim leads_to(belts, from, belt.to)

  prove every moves: Moves {
    if leads_within(belts, from, belt.from, moves.count) { leads_to(belts, from, belt.to) }
  } by {
    prove leads_within(belts, from, belt.from, max(moves.count, 0))
    is_a_route(belts, from, belt.to, Moves { count: max(moves.count, 0) + 1 })
  }
}

proof fn is_a_route(belts: [Belt], from: Int, to: Int, moves: Moves) {
  require leads_within(belts, from, to, moves.count)
  claim leads_to(belts, from, to)
}

// If a fact holds at one machine, and every belt passes it on, it holds wherever that machine
// leads.
pub proof fn spreads_along_route(belts: [Belt], from: Int, to: Int, holds: fn(Int) -> Bool) {
  require leads_to(belts, from, to), holds(from)
  require every belt in belts {
    if holds(belt.from) { holds(belt.to) }
  }

  claim holds(to)

  prove every moves: Moves {
    if leads_within(belts, from, to, moves.count) { holds(to) }
  } by {
    spreads_within(belts, from, to, moves.count, holds)
  }
}

proof fn spreads_within(belts: [Belt], from: Int, to: Int, moves: Int, holds: fn(Int) -> Bool) {
  require leads_within(belts, from, to, moves), holds(from)
  require every belt in belts {
    if holds(belt.from) { holds(belt.to) }
  }

  decreases moves
  claim holds(to)

  if from != to {
    prove every belt in belts {
      if belt.to == to and leads_within(belts, from, belt.from, moves - 1) { holds(to) }
    } by {
      spreads_within(belts, from, belt.from, moves - 1, holds)
    }
  }
}

// No belt leads out of the part of the network that a machine leads to.
pub proof fn reach_is_closed(belts: [Belt], from: Int) {
  claim leads_to(belts, from, from)
  claim every belt in belts {
    if leads_to(belts, from, belt.from) { leads_to(belts, from, belt.to) }
  }

  prove every belt in belts {
    if leads_to(belts, from, belt.from) { leads_to(belts, from, belt.to) }
  } by {
    leads_one_further(belts, from, belt)
  }
}
