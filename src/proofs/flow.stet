// What follows from a flow's equations.
part of flow

spec fn Flow.delivered(self) -> Int {
  range_list(0, @received.size).sum(at => {
    if @network.machines[at].kind == :output { @received[at].value() } else { 0 }
  })
}

spec fn Flow.stuck(self) -> Int {
  range_list(0, @received.size)
    .sum(at => if @trap_of[at] is none { 0 } else { @received[at].value() })
}

// No goods appear or vanish. Each belt leaves one machine and arrives at one, so when the machines'
// equations are added up, the belts cancel.
pub proof fn goods_are_conserved(flow: Flow) {
  claim flow.delivered() + flow.stuck() == flow.supply.value()

  belts = flow.network.belts
  machines = range_list(0, flow.received.size)
  belts_cancel(belts, flow.sent, flow.received.size)
  sum_of_one(flow.received.size, flow.network.input, flow.supply.value())
  prove machines.sum(at => flow.received[at].value())
    == machines.sum(at => arriving(belts, flow.sent, at)) + flow.supply.value()
  prove machines.sum(at => flow.received[at].value())
    == machines.sum(at => leaving(belts, flow.sent, at)) + flow.delivered() + flow.stuck()
}

pub proof fn outputs_add_up_without_a_jam(flow: Flow) {
  claim if not flow.is_jammed() { flow.delivered() == flow.supply.value() }

  goods_are_conserved(flow)
}

// A splitter that isn't in a trap puts a half of what it receives on each of two belts, or a third
// on each of three.
pub proof fn splitters_divide_evenly(flow: Flow, splitter: Size) {
  require splitter < flow.network.machines.size
  require flow.network.machines[splitter].kind == :split, flow.trap_of[splitter] is none

  spec ways = flow.network.belts.count(belt => belt.from == splitter)
  claim 2 <= ways <= 3 and flow.sent[splitter].value() * ways == flow.received[splitter].value()

  belts_are_alike(flow.network.belts, flow.sent, splitter)
}

proof fn belts_are_alike(belts: [Belt], sent: [Nat], machine: Size) {
  require machine < sent.size
  claim leaving(belts, sent, machine)
    == sent[machine].value() * belts.count(belt => belt.from == machine)
}

proof fn belts_cancel(belts: [Belt], sent: [Nat], count: Int) {
  require every belt in belts { belt.from < count and belt.to < count }
  claim range_list(0, count).sum(at => arriving(belts, sent, at))
    == range_list(0, count).sum(at => leaving(belts, sent, at))

  prove every belt in belts {
    range_list(0, count).sum(at => if belt.to == at { carried(belt, sent) } else { 0 })
      == carried(belt, sent)
  } by {
    sum_of_one(count, belt.to, carried(belt, sent))
  }

  prove every belt in belts {
    range_list(0, count).sum(at => if belt.from == at { carried(belt, sent) } else { 0 })
      == carried(belt, sent)
  } by {
    sum_of_one(count, belt.from, carried(belt, sent))
  }

  sum_by_rows_or_columns(
    range_list(0, count),
    belts,
    (at, belt) => if belt.to == at { carried(belt, sent) } else { 0 },
    at => arriving(belts, sent, at),
    belt => carried(belt, sent),
  )
  sum_by_rows_or_columns(
    range_list(0, count),
    belts,
    (at, belt) => if belt.from == at { carried(belt, sent) } else { 0 },
    at => leaving(belts, sent, at),
    belt => carried(belt, sent),
  )
}

proof fn sum_of_one(count: Int, place: Int, amount: Int) {
  claim range_list(0, count).sum(at => if place == at { amount } else { 0 })
    == if 0 <= place < count { amount } else { 0 }

  if count > 0 { sum_of_one(count - 1, place, amount) }
}
