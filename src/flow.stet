// The steady flow through a network. The only way to make one checks it against the equations.
part proofs/flow, proofs/jams

import big { Nat }
import ./elimination
import ./fraction { Fraction, scale_to_whole }
import ./network { Belt, Network }
import ./routes { leads_to }
import ./traps

// The amounts are whole numbers, scaled together: while `supply` goods enter the network, each
// machine takes in `received` of them and puts `sent` on each of its belts. One number serves all
// of a machine's belts, so a splitter can't be uneven.
pub type Flow {
  pub readonly network: Network,
  pub readonly trap_of: List<Size?>,
  pub readonly supply: Nat,
  pub readonly sent: List<Nat>,
  pub readonly received: List<Nat>,
}
  claim traps.is_sealed(@network, @trap_of)
  claim traps.are_loops(@network, @trap_of)
  claim @sent.size == @network.machines.size and @received.size == @network.machines.size
  claim @supply.value() > 0
  // A machine receives all that its belts bring, whether it's new or has come round again.
  claim every at, amount in @received {
    amount.value()
      == arriving(@network.belts, @sent, at)
        + if at == @network.input { @supply.value() } else { 0 }
  }
  // Outputs and traps keep all that they receive, and every other machine passes it all on.
  claim every at, machine in @network.machines {
    leaving(@network.belts, @sent, at)
      == if machine.kind == :output or @trap_of[at] is not none { 0 } else { @received[at].value() }
  }
  // The equations alone would let any amount circle in a closed loop that nothing feeds.
  claim comes_from_input(@network, @sent)

// Only the machines that the input leads to send anything.
spec fn comes_from_input(network: Network, sent: [Nat]) -> Bool {
  every at, amount in sent {
    if amount.value() > 0 { leads_to(network.belts, network.input, at) }
  }
}

spec fn carried(belt: Belt, sent: [Nat]) -> Int {
  if belt.from < sent.size { sent[belt.from].value() } else { 0 }
}

spec fn arriving(belts: [Belt], sent: [Nat], machine: Int) -> Int {
  belts.sum(belt => if belt.to == machine { carried(belt, sent) } else { 0 })
}

spec fn leaving(belts: [Belt], sent: [Nat], machine: Int) -> Int {
  belts.sum(belt => if belt.from == machine { carried(belt, sent) } else { 0 })
}

pub fn solve(take network: Network) -> Flow {
  claim identical(result.network, old network)

  trap_of = traps.find(network)
  is_end = List.filled_by(trap_of.size, at => keeps_goods(network, trap_of, at))
  sent = scale_to_whole(elimination.loads(network, is_end))
  checked(network, trap_of, sent) else panic("the solver's answer isn't a steady flow")
}

fn keeps_goods(network: Network, trap_of: [Size?], machine: Int) -> Bool {
  network.machines[machine].kind == :output or trap_of[machine] is not none
}

// Returns none unless these loads are steady.
fn checked(take network: Network, trap_of: [Size?], sent: [Nat]) -> Flow? {
  proved require traps.is_sealed(network, trap_of), traps.are_loops(network, trap_of)
  require sent.size == network.machines.size
  claim if result is some(flow) { identical(flow.network, old network) }

  supply = sent[network.input]
  if supply.is_zero() or not is_all_fed(network, sent) { return none }

  var (received, passed_on) = belt_totals(network, sent)
  received[network.input] = received[network.input].add(supply)
  for at, amount in passed_on {
    due = if keeps_goods(network, trap_of, at) { Nat.zero() } else { received[at] }
    if amount.compare(due) != 0 { return none }
  }

  Flow { network, trap_of, supply, sent, received }
}

fn is_all_fed(network: Network, sent: [Nat]) -> Bool {
  require sent.size == network.machines.size
  claim if result { comes_from_input(network, sent) }

  origins = routes.walk(network, :downstream, [network.input])
  for at, amount in sent {
    if not amount.is_zero() and origins[at] != network.input { return false }
  }

  true
}

// For each machine, the total on the belts that lead to it, and the total on those that leave it.
fn belt_totals(network: Network, sent: [Nat]) -> (List<Nat>, List<Nat>) {
  require sent.size == network.machines.size
  claim result.0.size == sent.size and result.1.size == sent.size
  claim every at, total in result.0 { total.value() == arriving(network.belts, sent, at) }
  claim every at, total in result.1 { total.value() == leaving(network.belts, sent, at) }

  var into = List.filled(sent.size, Nat.zero()), out_of = List.filled(sent.size, Nat.zero())
  for done, belt in network.belts {
    invariant every at, total in into { total.value() == arriving(network.belts[..done], sent, at) }
    invariant every at, total in out_of {
      total.value() == leaving(network.belts[..done], sent, at)
    }

    into[belt.to] = into[belt.to].add(sent[belt.from])
    out_of[belt.from] = out_of[belt.from].add(sent[belt.from])
  }

  (into, out_of)
}

pub spec fn Flow.differs_only_in_names(self, other: Flow) -> Bool {
  @network.differs_only_in_names(other.network)
    and identical(@trap_of, other.trap_of)
    and identical(@supply, other.supply)
    and identical(@sent, other.sent)
    and identical(@received, other.received)
}

pub fn Flow.rename(edit self, machine: Size, name: Str) {
  claim @differs_only_in_names(old self)

  @network.rename(machine, name)
}

// A belt's load as a share of the input rate. It can be above 1 in a loop.
pub fn Flow.share_on(self, belt: Belt) -> Fraction {
  claim result.equals(@sent[belt.from].value(), @supply.value())

  Fraction(@sent[belt.from], @supply)
}

pub fn Flow.share_into(self, machine: Size) -> Fraction {
  claim result.equals(@received[machine].value(), @supply.value())

  Fraction(@received[machine], @supply)
}

pub fn Flow.load_on(self, belt: Belt, rate: Fraction) -> Fraction {
  claim @is_at_rate(result, @sent[belt.from], rate)

  @share_on(belt).times(rate)
}

pub fn Flow.rate_into(self, machine: Size, rate: Fraction) -> Fraction {
  claim @is_at_rate(result, @received[machine], rate)

  @share_into(machine).times(rate)
}

// Whether `number` is what one of the flow's amounts comes to at this input rate.
pub spec fn Flow.is_at_rate(self, number: Fraction, amount: Nat, rate: Fraction) -> Bool {
  number.equals(amount.value() * rate.top.value(), @supply.value() * rate.bottom.value())
}

// A trap that goods reach, and the share of the input that ends in it.
pub data Jam { root: Size, machines: List<Size>, share: Fraction }

pub spec fn Flow.is_jammed(self) -> Bool {
  any at, trap in @trap_of { trap is not none and @received[at].value() > 0 }
}

pub fn Flow.jams(self) -> List<Jam> {
  claim result.is_empty() == not @is_jammed()

  // Each trap that goods reach is listed once, with all of its machines and all that it takes in.
  claim every root: Size {
    result.count(jam => jam.root == root)
      == if taken_by(self, root, @trap_of.size) > 0 { 1 } else { 0 }
  }

  claim every jam in result {
    jam.machines == range_list(0, @trap_of.size).filter(at => @trap_of[at] == jam.root)
      and jam.share.equals(taken_by(self, jam.root, @trap_of.size), @supply.value())
  }

  members = @trap_members()
  @taken_by_traps().entry_list().map(trap => {
    Jam { root: trap.key, machines: members[trap.key], share: Fraction(trap.value, @supply) }
  })
}

// What a trap's machines receive, counting just those among the network's first `count`.
spec fn taken_by(flow: Flow, root: Size, count: Int) -> Int {
  range_list(0, min(count, flow.trap_of.size))
    .sum(at => if flow.trap_of[at] == root { flow.received[at].value() } else { 0 })
}

// What each trap takes in, by its root. Those that take nothing are left out.
fn Flow.taken_by_traps(self) -> Map<Size, Nat> {
  claim (result.size > 0) == @is_jammed()
  claim every root: Size {
    result.has(root) == (taken_by(self, root, @trap_of.size) > 0)
  }

  claim every root, amount in result { amount.value() == taken_by(self, root, @trap_of.size) }

  var taken = Map<Size, Nat>()
  for at, trap in @trap_of {
    invariant (taken.size == 0)
      == every earlier in 0..at { @trap_of[earlier] is none or @received[earlier].value() == 0 }
    invariant every root: Size {
      if taken.get(root) is some(amount) {
        amount.value() > 0 and amount.value() == taken_by(self, root, at)
      } else {
        taken_by(self, root, at) == 0
      }
    }

    if trap is some(root) and not @received[at].is_zero() {
      taken[root] = (taken.get(root) else Nat.zero()).add(@received[at])
    }
  }

  taken
}

// For each root, the machines in its trap.
fn Flow.trap_members(self) -> List<List<Size>> {
  claim result.size == @trap_of.size
  claim every root, members in result {
    members == range_list(0, @trap_of.size).filter(at => @trap_of[at] == root)
  }

  var members = List.filled(@trap_of.size, List<Size>())
  for at, trap in @trap_of {
    invariant every root, found in members {
      found == range_list(0, at).filter(earlier => @trap_of[earlier] == root)
    }

    if trap is some(root) { members[root].push(at) }
  }

  members
}
