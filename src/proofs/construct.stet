// What build's options do to the highest safe rate.
part of construct

pub proof fn full_is_safe_at_capacity(ratio: Ratio, capacity: Capacity, limit: MergerLimit?) {
  claim if build(ratio, capacity, true, limit) returns design
      and safe_rate(design.flow) returns rate {
    rate is some(safe) and is_same_number(safe, capacity)
  }

  if build(ratio, capacity, true, limit) returns design {
    shares_leave_no_jam(design.flow, ratio)
    peak_sets_the_safe_rate(design.flow, ratio.total.value(), ratio.total.value(), capacity)
  }
}

pub proof fn chains_keep_the_safe_rate(
  ratio: Ratio,
  capacity: Capacity,
  is_full: Bool,
  limit: MergerLimit,
) {
  claim if build(ratio, capacity, is_full, none) returns plain
      and build(ratio, capacity, is_full, limit) returns chained
      and safe_rate(plain.flow) returns plain_rate
      and safe_rate(chained.flow) returns chained_rate {
    plain_rate is some(a) and chained_rate is some(b) and is_same_number(a, b)
  }

  if build(ratio, capacity, is_full, none) returns plain
      and build(ratio, capacity, is_full, limit) returns chained {
    peak = busiest_parts(ratio, plain.tree, is_full).value()
    total = ratio.total.value()
    shares_leave_no_jam(plain.flow, ratio)
    shares_leave_no_jam(chained.flow, ratio)
    peak_sets_the_safe_rate(plain.flow, peak, total, capacity)
    peak_sets_the_safe_rate(chained.flow, peak, total, capacity)
    if safe_rate(plain.flow) returns some(a) and safe_rate(chained.flow) returns some(b) {
      only_one_rate_fills(a, b, peak, total, capacity)
    }
  }
}

// Whether rate * parts / total is the capacity.
spec fn just_fills(rate: Fraction, parts: Int, total: Int, capacity: Capacity) -> Bool {
  capacity.equals(rate.top.value() * parts, rate.bottom.value() * total)
}

proof fn peak_sets_the_safe_rate(flow: Flow, parts: Int, total: Int, capacity: Capacity) {
  require total > 0, has_peak(flow, parts, total), flow.network.has_capacity(capacity)
  claim if safe_rate(flow) returns some(safe) { just_fills(safe, parts, total, capacity) }

  if safe_rate(flow) returns some(safe) {
    prove every belt in flow.network.belts { not overloads(flow, belt, safe) }

    load = safe.top.value() * capacity.bottom.value()
    room = capacity.top.value() * safe.bottom.value()
    supply = flow.supply.value()
    prove every belt in flow.network.belts {
      sent = flow.sent[belt.from].value()
      (not fills(flow, belt, safe) or load * parts >= room * total)
        and (sent * total != parts * supply or load * parts <= room * total)
    } by {
      compare_through_share(load, room, flow.sent[belt.from].value(), supply, parts, total)
    }
  }
}

// Compares room / load with parts / total, by way of sent / supply.
proof fn compare_through_share(
  load: Int,
  room: Int,
  sent: Int,
  supply: Int,
  parts: Int,
  total: Int,
) {
  require load >= 0, supply > 0, total > 0
  claim if load * sent == room * supply and sent * total <= parts * supply {
    load * parts >= room * total
  }

  claim if load * sent <= room * supply and sent * total == parts * supply {
    load * parts <= room * total
  }
}

proof fn only_one_rate_fills(a: Fraction, b: Fraction, parts: Int, total: Int, capacity: Capacity) {
  require just_fills(a, parts, total, capacity), just_fills(b, parts, total, capacity)
  claim is_same_number(a, b)

  room = capacity.top.value() * total
  prove room > 0
  prove a.top.value() * b.bottom.value() * room == b.top.value() * a.bottom.value() * room
}

// The outputs get all of the input, so none is left to be stuck.
proof fn shares_leave_no_jam(flow: Flow, ratio: Ratio) {
  require has_shares(flow, ratio)
  claim not flow.is_jammed()

  outputs = flow.network.positions_of(:output)
  amounts = outputs.map(at => flow.received[at].value())
  sums_keep_proportion(amounts, ratio.total.value(), ratio.parts, flow.supply.value())
  prove amounts.sum() == flow.supply.value()
  prove amounts.sum() == flow.delivered()
  goods_are_conserved(flow)
}

proof fn sums_keep_proportion(amounts: [Int], total: Int, parts: [Nat], supply: Int) {
  require amounts.size == parts.size
  require every at, amount in amounts { amount * total == parts[at].value() * supply }
  claim amounts.sum() * total == parts.sum(part => part.value()) * supply

  last = amounts.size - 1
  if last >= 0 {
    sums_keep_proportion(amounts[..last], total, parts[..last], supply)
  }
}
