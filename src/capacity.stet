// What a flow asks of its belts at a given input rate, and the highest rate that they can bear.
import ./flow { Flow }
import ./fraction { Fraction }
import ./network { Belt }

// Whether rate * sent / supply is above the belt's capacity, with the denominators multiplied out.
spec fn overloads(flow: Flow, belt: Belt, rate: Fraction) -> Bool {
  most = if belt.capacity is some(own) { own } else { flow.network.capacity }
  belt.from < flow.sent.size
    and rate.top.value() * flow.sent[belt.from].value() * most.bottom.value()
      > most.top.value() * flow.supply.value() * rate.bottom.value()
}

spec fn is_higher(rate: Fraction, other: Fraction) -> Bool {
  rate.top.value() * other.bottom.value() > other.top.value() * rate.bottom.value()
}

pub type Strain = within | full | overloaded

pub fn strain(flow: Flow, belt: Belt, rate: Fraction) -> Strain {
  claim (result == :overloaded) == overloads(flow, belt, rate)

  most = rate_that_fills(flow, belt) else return :within
  if rate.is_above(most) { :overloaded } else if rate == most { :full } else { :within }
}

// Returns none for a jammed network, since a jam fills up at any rate.
pub fn safe_rate(flow: Flow) -> Fraction? {
  claim (result is not none) == flow.jams().is_empty()
  claim if result is some(safe) {
    every rate: Fraction {
      is_higher(rate, safe) == any belt in flow.network.belts { overloads(flow, belt, rate) }
    }
  }

  if not flow.jams().is_empty() { return none }
  var lowest: Fraction? = none
  for done, belt in flow.network.belts {
    invariant every rate: Fraction {
      (lowest is some(safe) and is_higher(rate, safe))
        == any earlier in flow.network.belts[..done] { overloads(flow, earlier, rate) }
    }

    most = rate_that_fills(flow, belt) else continue
    lowest = if lowest is some(so_far) { lower(so_far, most) } else { most }
  }

  lowest else panic("the input's own belt carries nothing")
}

// Returns none for a belt that carries nothing.
fn rate_that_fills(flow: Flow, belt: Belt) -> Fraction? {
  claim every rate: Fraction {
    overloads(flow, belt, rate) == (result is some(most) and is_higher(rate, most))
  }

  sent = flow.sent[belt.from]
  if sent.is_zero() { return none }
  capacity = flow.network.capacity_of(belt)
  Fraction(capacity.top.mul(flow.supply), capacity.bottom.mul(sent))
}

fn lower(a: Fraction, b: Fraction) -> Fraction {
  claim every rate: Fraction {
    is_higher(rate, result) == (is_higher(rate, a) or is_higher(rate, b))
  }

  if a.is_above(b) { b } else { a }
}
