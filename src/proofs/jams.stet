// When there's a jam, in terms of the wiring alone.
part of flow

// Goods that get here can never leave the network.
spec fn is_dead_end(network: Network, machine: Int) -> Bool {
  every at, other in network.machines {
    if other.kind == :output { not leads_to(network.belts, machine, at) }
  }
}

// There's a jam just when goods can get from the input to a dead end.
pub proof fn jams_are_found_exactly(flow: Flow) {
  spec network = flow.network
  claim flow.is_jammed() == any at in 0..network.machines.size {
    leads_to(network.belts, network.input, at) and is_dead_end(network, at)
  }

  prove every at, trap in flow.trap_of {
    if trap is not none and flow.received[at].value() > 0 {
      leads_to(network.belts, network.input, at) and is_dead_end(network, at)
    }
  } by {
    only_the_input_feeds_traps(flow, at)
    trap_is_a_dead_end(flow, at)
  }

  prove every at in 0..network.machines.size {
    if leads_to(network.belts, network.input, at) and is_dead_end(network, at) { flow.is_jammed() }
  } by {
    dead_end_jams(flow, at)
  }
}

proof fn trap_is_a_dead_end(flow: Flow, machine: Int) {
  require 0 <= machine < flow.trap_of.size, flow.trap_of[machine] is not none
  claim is_dead_end(flow.network, machine)

  prove every at in 0..flow.trap_of.size {
    if leads_to(flow.network.belts, machine, at) { flow.trap_of[at] is not none }
  } by {
    routes.spreads_along_route(
      flow.network.belts,
      machine,
      at,
      next => 0 <= next < flow.trap_of.size and flow.trap_of[next] is not none,
    )
  }
}

// Nothing enters the part that the input doesn't lead to, so nothing is kept there.
proof fn only_the_input_feeds_traps(flow: Flow, machine: Int) {
  require 0 <= machine < flow.trap_of.size, flow.trap_of[machine] is not none
  require flow.received[machine].value() > 0
  claim leads_to(flow.network.belts, flow.network.input, machine)

  belts = flow.network.belts
  input = flow.network.input
  routes.reach_is_closed(belts, input)

  // What that part keeps can't be more than what enters it.
  region_balances(flow, at => not leads_to(belts, input, at))
}

// With no jam, nothing is kept beyond a dead end, and nothing leaves, so nothing enters. But every
// machine that the input leads to receives goods.
proof fn dead_end_jams(flow: Flow, machine: Int) {
  require leads_to(flow.network.belts, flow.network.input, machine),
    is_dead_end(flow.network, machine)
  claim flow.is_jammed()

  if flow.is_jammed() { return }
  belts = flow.network.belts
  input = flow.network.input
  routes.reach_is_closed(belts, machine)
  region_balances(flow, at => leads_to(belts, machine, at))
  prove kept_in(flow, at => leads_to(belts, machine, at)) == 0
  prove exiting(flow, at => leads_to(belts, machine, at)) == 0
  prove entering(flow, at => leads_to(belts, machine, at)) >= 0
  prove not leads_to(belts, machine, input)
  prove entering(flow, at => leads_to(belts, machine, at)) == 0
  prove every belt in belts {
    if flow.received[belt.from].value() > 0 and not leads_to(belts, machine, belt.from) {
      flow.received[belt.to].value() > 0 and not leads_to(belts, machine, belt.to)
    }
  } by {
    goods_move_on(flow, belt)
    entering_includes(flow, at => leads_to(belts, machine, at), belt)
  }

  routes.spreads_along_route(
    belts,
    input,
    machine,
    at => 0 <= at < flow.received.size
      and flow.received[at].value() > 0
      and not leads_to(belts, machine, at),
  )
}

proof fn goods_move_on(flow: Flow, belt: Belt) {
  require not flow.is_jammed(), flow.network.belts.has(belt)
  require flow.received[belt.from].value() > 0
  claim carried(belt, flow.sent) > 0 and flow.received[belt.to].value() > 0
}

proof fn entering_includes(flow: Flow, is_inside: fn(Int) -> Bool, belt: Belt) {
  require flow.network.belts.has(belt)
  claim if is_inside(belt.to) and not is_inside(belt.from) {
    entering(flow, is_inside) >= carried(belt, flow.sent)
  }
}
