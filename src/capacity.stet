// What a flow asks of its belts at a given input rate, and the highest rate that they can bear.
import ./flow { Flow }
import ./fraction { Fraction, is_higher }
import ./network { Belt }

// The belt's load, which is rate * sent / supply, less its capacity. The denominators are
// multiplied out, so only the sign has a meaning.
spec fn excess(flow: Flow, belt: Belt, rate: Fraction) -> Int {
  most = if belt.capacity is some(own) { own } else { flow.network.capacity }
  sent = if belt.from < flow.sent.size { flow.sent[belt.from].value() } else { 0 }
  rate.top.value() * sent * most.bottom.value()
    - most.top.value() * flow.supply.value() * rate.bottom.value()
}

pub spec fn overloads(flow: Flow, belt: Belt, rate: Fraction) -> Bool {
  excess(flow, belt, rate) > 0
}

pub spec fn fills(flow: Flow, belt: Belt, rate: Fraction) -> Bool { excess(flow, belt, rate) == 0 }

pub type Strain = within | full | overloaded

pub fn strain(flow: Flow, belt: Belt, rate: Fraction) -> Strain {
  claim (result == :overloaded) == overloads(flow, belt, rate)
  claim (result == :full) == fills(flow, belt, rate)

  most = rate_that_fills(flow, belt) else return :within
  if rate.is_above(most) { :overloaded } else if most.is_above(rate) { :within } else { :full }
}

pub fn overloaded_belts(flow: Flow, rate: Fraction) -> List<Belt> {
  claim result == flow.network.belts.filter(belt => overloads(flow, belt, rate))

  flow.network.belts.filter(belt => strain(flow, belt, rate) == :overloaded)
}

pub fn full_belts(flow: Flow, rate: Fraction) -> List<Belt> {
  claim result == flow.network.belts.filter(belt => fills(flow, belt, rate))

  flow.network.belts.filter(belt => strain(flow, belt, rate) == :full)
}

// Returns none for a jammed network, since a jam fills up at any rate.
pub fn safe_rate(flow: Flow) -> Fraction? {
  claim (result is none) == flow.is_jammed()
  claim if result is some(safe) {
    every rate: Fraction {
      is_higher(rate, safe) == any belt in flow.network.belts { overloads(flow, belt, rate) }
    }
  }

  // There's always a belt to name as the limit.
  claim if result is some(safe) {
    any belt in flow.network.belts { fills(flow, belt, safe) }
  }

  if not flow.jams().is_empty() { return none }
  var lowest: Fraction? = none
  for done, belt in flow.network.belts {
    invariant every rate: Fraction {
      (lowest is some(safe) and is_higher(rate, safe))
        == any earlier in flow.network.belts[..done] { overloads(flow, earlier, rate) }
    }

    invariant if lowest is some(safe) {
      any earlier in flow.network.belts[..done] { fills(flow, earlier, safe) }
    }

    most = rate_that_fills(flow, belt) else continue
    lowest = if lowest is some(so_far) { lower(so_far, most) } else { most }
  }

  lowest else panic("the input's own belt carries nothing")
}

// Returns none for a belt that carries nothing.
fn rate_that_fills(flow: Flow, belt: Belt) -> Fraction? {
  claim every rate: Fraction {
    overloads(flow, belt, rate) == (result is some(most) and is_higher(rate, most))
  }

  claim every rate: Fraction {
    fills(flow, belt, rate)
      == (result is some(most) and not is_higher(rate, most) and not is_higher(most, rate))
  }

  sent = flow.sent[belt.from]
  if sent.is_zero() { return none }
  capacity = flow.network.capacity_of(belt)
  Fraction(capacity.top.mul(flow.supply), capacity.bottom.mul(sent))
}

fn lower(a: Fraction, b: Fraction) -> Fraction {
  claim every rate: Fraction {
    is_higher(rate, result) == (is_higher(rate, a) or is_higher(rate, b))
  }

  claim result == a or result == b

  if a.is_above(b) { b } else { a }
}
