// What follows from a flow's equations.
part of flow

pub spec fn Flow.delivered(self) -> Int {
  range_list(0, @received.size).sum(at => {
    if @network.machines[at].kind == :output { @received[at].value() } else { 0 }
  })
}

spec fn Flow.stuck(self) -> Int {
  range_list(0, @received.size)
    .sum(at => if @trap_of[at] is none { 0 } else { @received[at].value() })
}

// No goods appear or vanish.
pub proof fn goods_are_conserved(flow: Flow) {
  claim flow.delivered() + flow.stuck() == flow.supply.value()

  region_balances(flow, _ => true)
}

pub proof fn outputs_add_up_without_a_jam(flow: Flow) {
  claim if not flow.is_jammed() { flow.delivered() == flow.supply.value() }

  goods_are_conserved(flow)
}

// A splitter that isn't in a trap puts a half of what it receives on each of two belts, or a third
// on each of three.
pub proof fn splitters_divide_evenly(flow: Flow, splitter: Size) {
  require splitter < flow.network.machines.size
  require flow.network.machines[splitter].kind == :split, flow.trap_of[splitter] is none

  spec ways = flow.network.belts.count(belt => belt.from == splitter)
  claim 2 <= ways <= 3 and flow.sent[splitter].value() * ways == flow.received[splitter].value()

  belts_are_alike(flow.network.belts, flow.sent, splitter)
}

proof fn belts_are_alike(belts: [Belt], sent: [Nat], machine: Size) {
  require machine < sent.size
  claim leaving(belts, sent, machine)
    == sent[machine].value() * belts.count(belt => belt.from == machine)
}

// What a region's outputs and traps keep.
spec fn kept_in(flow: Flow, is_inside: fn(Int) -> Bool) -> Int {
  range_list(0, flow.received.size).sum(at => kept_at(flow, is_inside, at))
}

spec fn kept_at(flow: Flow, is_inside: fn(Int) -> Bool, at: Int) -> Int {
  claim result >= 0

  if not 0 <= at < flow.received.size or not is_inside(at) { return 0 }
  is_end = flow.network.machines[at].kind == :output or flow.trap_of[at] is not none
  if is_end { flow.received[at].value() } else { 0 }
}

spec fn entering(flow: Flow, is_inside: fn(Int) -> Bool) -> Int {
  flow.network.belts.sum(belt => if is_inside(belt.to) and not is_inside(belt.from) {
    carried(belt, flow.sent)
  } else {
    0
  })
}

spec fn exiting(flow: Flow, is_inside: fn(Int) -> Bool) -> Int {
  flow.network.belts.sum(belt => if is_inside(belt.from) and not is_inside(belt.to) {
    carried(belt, flow.sent)
  } else {
    0
  })
}

// Goods are conserved in any region of the network. When its machines' equations are added up, the
// belts that have both ends inside it cancel.
proof fn region_balances(flow: Flow, is_inside: fn(Int) -> Bool) {
  claim kept_in(flow, is_inside) + exiting(flow, is_inside)
    == entering(flow, is_inside)
      + if is_inside(flow.network.input) { flow.supply.value() } else { 0 }

  belts = flow.network.belts
  sent = flow.sent
  count = flow.received.size
  machines = range_list(0, count)
  supplied = if is_inside(flow.network.input) { flow.supply.value() } else { 0 }
  sum_by_machine(
    belts,
    count,
    is_inside,
    belt => belt.to,
    belt => carried(belt, sent),
    at => arriving(belts, sent, at),
  )
  sum_by_machine(
    belts,
    count,
    is_inside,
    belt => belt.from,
    belt => carried(belt, sent),
    at => leaving(belts, sent, at),
  )
  sum_of_one(count, flow.network.input, supplied)
  prove machines.sum(at => if is_inside(at) { flow.received[at].value() } else { 0 })
    == machines.sum(at => if is_inside(at) { arriving(belts, sent, at) } else { 0 }) + supplied
  prove machines.sum(at => if is_inside(at) { flow.received[at].value() } else { 0 })
    == machines.sum(at => if is_inside(at) { leaving(belts, sent, at) } else { 0 })
      + kept_in(flow, is_inside)
  prove belts.sum(belt => if is_inside(belt.to) { carried(belt, sent) } else { 0 })
      + exiting(flow, is_inside)
    == belts.sum(belt => if is_inside(belt.from) { carried(belt, sent) } else { 0 })
      + entering(flow, is_inside)
}

// Adding up a region's belts machine by machine gives the same as adding them up belt by belt.
proof fn sum_by_machine(
  belts: [Belt],
  count: Int,
  is_inside: fn(Int) -> Bool,
  end_of: fn(Belt) -> Int,
  load: fn(Belt) -> Int,
  total_at: fn(Int) -> Int,
) {
  require every belt in belts { 0 <= end_of(belt) < count }
  require every at in 0..count {
    total_at(at) == belts.sum(belt => if end_of(belt) == at { load(belt) } else { 0 })
  }

  claim range_list(0, count).sum(at => if is_inside(at) { total_at(at) } else { 0 })
    == belts.sum(belt => if is_inside(end_of(belt)) { load(belt) } else { 0 })

  prove every belt in belts {
    range_list(0, count)
        .sum(at => if is_inside(at) and end_of(belt) == at { load(belt) } else { 0 })
      == if is_inside(end_of(belt)) { load(belt) } else { 0 }
  } by {
    sum_of_one(count, end_of(belt), if is_inside(end_of(belt)) { load(belt) } else { 0 })
  }

  sum_by_rows_or_columns(
    range_list(0, count),
    belts,
    (at, belt) => if is_inside(at) and end_of(belt) == at { load(belt) } else { 0 },
    at => if is_inside(at) { total_at(at) } else { 0 },
    belt => if is_inside(end_of(belt)) { load(belt) } else { 0 },
  )
}

proof fn sum_of_one(count: Int, place: Int, amount: Int) {
  claim range_list(0, count).sum(at => if place == at { amount } else { 0 })
    == if 0 <= place < count { amount } else { 0 }

  if count > 0 { sum_of_one(count - 1, place, amount) }
}
