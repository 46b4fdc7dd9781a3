// The steady flow through a network. The only way to make one checks it against the equations.
import big { Nat }
import ./elimination
import ./fraction { Fraction, scale_to_whole }
import ./network { Belt, Network }
import ./traps

// The amounts are whole numbers, scaled together: while `supply` goods enter the network, each
// machine takes in `received` of them and puts `sent` on each of its belts. One number serves all
// of a machine's belts, so a splitter can't be uneven.
pub type Flow {
  pub readonly network: Network,
  pub readonly trap_of: List<Size?>,
  pub readonly supply: Nat,
  pub readonly sent: List<Nat>,
  pub readonly received: List<Nat>,
}
  claim traps.is_sealed(@network, @trap_of)
  claim @sent.size == @network.machines.size and @received.size == @network.machines.size
  claim @supply.value() > 0
  // A machine receives all that its belts bring, whether it's new or has come round again.
  claim every at, amount in @received {
    amount.value()
      == arriving(@network.belts, @sent, at)
        + if at == @network.input { @supply.value() } else { 0 }
  }
  // Outputs and traps keep all that they receive, and every other machine passes it all on.
  claim every at, machine in @network.machines {
    leaving(@network.belts, @sent, at)
      == if machine.kind == :output or @trap_of[at] is not none { 0 } else { @received[at].value() }
  }

spec fn carried(belt: Belt, sent: [Nat]) -> Int {
  if belt.from < sent.size { sent[belt.from].value() } else { 0 }
}

spec fn arriving(belts: [Belt], sent: [Nat], machine: Int) -> Int {
  belts.sum(belt => if belt.to == machine { carried(belt, sent) } else { 0 })
}

spec fn leaving(belts: [Belt], sent: [Nat], machine: Int) -> Int {
  belts.sum(belt => if belt.from == machine { carried(belt, sent) } else { 0 })
}

pub fn solve(network: Network) -> Flow {
  claim identical(result.network, network)

  trap_of = traps.find(network)
  is_end = List.filled_by(trap_of.size, at => keeps_goods(network, trap_of, at))
  sent = scale_to_whole(elimination.loads(network, is_end))
  checked(network, trap_of, sent) else panic("the solver's answer isn't a steady flow")
}

fn keeps_goods(network: Network, trap_of: [Size?], machine: Int) -> Bool {
  network.machines[machine].kind == :output or trap_of[machine] is not none
}

// Returns none unless these loads are steady.
fn checked(network: Network, trap_of: [Size?], sent: [Nat]) -> Flow? {
  proved require traps.is_sealed(network, trap_of)
  require sent.size == network.machines.size
  claim if result is some(flow) { identical(flow.network, network) }

  supply = sent[network.input]
  if supply.is_zero() { return none }

  var (received, passed_on) = belt_totals(network, sent)
  received[network.input] = received[network.input].add(supply)
  for at, amount in passed_on {
    due = if keeps_goods(network, trap_of, at) { Nat.zero() } else { received[at] }
    if amount.compare(due) != 0 { return none }
  }

  Flow { network, trap_of, supply, sent, received }
}

// For each machine, the total on the belts that lead to it, and the total on those that leave it.
fn belt_totals(network: Network, sent: [Nat]) -> (List<Nat>, List<Nat>) {
  require sent.size == network.machines.size
  claim result.0.size == sent.size and result.1.size == sent.size
  claim every at, total in result.0 { total.value() == arriving(network.belts, sent, at) }
  claim every at, total in result.1 { total.value() == leaving(network.belts, sent, at) }

  var into = List.filled(sent.size, Nat.zero()), out_of = List.filled(sent.size, Nat.zero())
  for done, belt in network.belts {
    invariant into.size == sent.size and out_of.size == sent.size
    invariant every at, total in into { total.value() == arriving(network.belts[..done], sent, at) }
    invariant every at, total in out_of {
      total.value() == leaving(network.belts[..done], sent, at)
    }

    into[belt.to] = into[belt.to].add(sent[belt.from])
    out_of[belt.from] = out_of[belt.from].add(sent[belt.from])
  }

  (into, out_of)
}

// A belt's load as a share of the input rate. It can be above 1 in a loop.
pub fn Flow.share_on(self, belt: Belt) -> Fraction { Fraction(@sent[belt.from], @supply) }

pub fn Flow.share_into(self, machine: Size) -> Fraction { Fraction(@received[machine], @supply) }
