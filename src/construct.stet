// Builds the network for a ratio, and checks what it delivers. The steps that plan and wire it
// aren't proved, so the claims here rest on solving it like any other network.
part proofs/construct

import big { Nat }
import ./capacity { fills, overloads, safe_rate }
import ./chains { chain_mergers }
import ./flow { Flow, goods_are_conserved, solve }
import ./fraction { Fraction, is_same_number }
import ./full_belt
import ./mergers { MergerLimit }
import ./network { Capacity, Network }
import ./plain_tree
import ./ratio { Ratio }
import ./tree { Tree, plan }

// Where the tree's spare parts join the new goods.
pub type LoopBack = nothing | to_entrance | to_branches

pub data Design { tree: Tree, loop_back: LoopBack, flow: Flow }

// There's an output for each part of the ratio, in order, and it gets part / total of the input.
pub spec fn has_shares(flow: Flow, ratio: Ratio) -> Bool {
  outputs = flow.network.positions_of(:output)
  outputs.size == ratio.parts.size and every nth, output in outputs {
    flow.received[output].value() * ratio.total.value()
      == ratio.parts[nth].value() * flow.supply.value()
  }
}

// No belt carries more than the input does.
pub spec fn takes_a_full_belt(flow: Flow) -> Bool {
  every belt in flow.network.belts { flow.sent[belt.from].value() <= flow.supply.value() }
}

// The busiest belt carries parts / total of the input.
pub spec fn has_peak(flow: Flow, parts: Int, total: Int) -> Bool {
  peak = parts * flow.supply.value()
  flow.network.belts.all(belt => flow.sent[belt.from].value() * total <= peak)
    and flow.network.belts.any(belt => flow.sent[belt.from].value() * total == peak)
}

pub fn build(ratio: Ratio, capacity: Capacity, is_full: Bool, limit: MergerLimit?) -> Design {
  claim has_shares(result.flow, ratio)
  claim result.flow.network.has_capacity(capacity)
  claim mergers.all_fit(result.flow.network, limit)
  claim if is_full { takes_a_full_belt(result.flow) }

  // The limit has no say in how busy the busiest belt is.
  claim result.tree == plan(ratio)
  claim has_peak(
    result.flow,
    busiest_parts(ratio, result.tree, is_full).value(),
    ratio.total.value(),
  )

  tree = plan(ratio)
  loop_back = loop_back_for(not tree.spare.is_zero(), is_full)
  var draft = plain_tree.wire(ratio, tree)
  if loop_back == :to_branches { full_belt.rewire(edit draft) }
  var network = draft.finish(capacity)
  if limit is some(most) { network = chain_mergers(network, most) }

  flow = solve(network)
  if not delivers(flow, ratio) { panic("the network doesn't deliver the ratio") }
  if not peaks_at(flow, busiest_parts(ratio, tree, is_full), ratio.total) {
    panic("the busiest belt doesn't carry what was planned")
  }

  if limit is some(most) and not mergers.oversized(flow.network, most).is_empty() {
    panic("a merger still takes too many belts")
  }

  Design { tree, loop_back, flow }
}

table loop_back_for(has_spare: Bool, is_full: Bool) -> LoopBack {
  false | _     => :nothing
  true  | false => :to_entrance
  true  | true  => :to_branches
}

// How many of the tree's parts are on the busiest belt. The input brings the ratio's total, and an
// entrance adds the spare ones.
fn busiest_parts(ratio: Ratio, tree: Tree, is_full: Bool) -> Nat {
  if is_full { ratio.total } else { tree.parts }
}

fn peaks_at(flow: Flow, parts: Nat, total: Nat) -> Bool {
  claim result == has_peak(flow, parts.value(), total.value())

  peak = parts.mul(flow.supply)
  flow.network.belts.all(belt => flow.sent[belt.from].mul(total).compare(peak) <= 0)
    and flow.network.belts.any(belt => flow.sent[belt.from].mul(total).compare(peak) == 0)
}

fn delivers(flow: Flow, ratio: Ratio) -> Bool {
  claim result == has_shares(flow, ratio)

  outputs = flow.network.all_of(:output)
  if outputs.size != ratio.parts.size { return false }
  for nth, output in outputs {
    due = ratio.parts[nth].mul(flow.supply)
    if flow.received[output].mul(ratio.total).compare(due) != 0 { return false }
  }

  true
}
