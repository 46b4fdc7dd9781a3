// Wires up the network for a ratio, solves it like any other, and checks what it delivers.
part proofs/construct

import big { Nat }
import ./capacity { fills, overloads, safe_rate }
import ./chains { chain_mergers }
import ./flow { Flow, goods_are_conserved, solve }
import ./fraction { Fraction, divide_exactly }
import ./mergers { MergerLimit }
import ./network { Belt, Capacity, Kind, Machine, Network }
import ./ratio { Ratio }
import ./tree { Tree, plan }

// Where the tree's spare parts join the new goods.
pub type LoopBack = nothing | to_entrance | to_branches

pub data Design { tree: Tree, loop_back: LoopBack, flow: Flow }

// There's an output for each part of the ratio, in order, and it gets part / total of the input.
pub spec fn has_shares(flow: Flow, ratio: Ratio) -> Bool {
  outputs =
    range_list(0, flow.received.size).filter(at => flow.network.machines[at].kind == :output)
  outputs.size == ratio.parts.size and every nth, output in outputs {
    flow.received[output].value() * ratio.total.value()
      == ratio.parts[nth].value() * flow.supply.value()
  }
}

// Every belt can carry just this much.
pub spec fn has_capacity(network: Network, capacity: Capacity) -> Bool {
  network.capacity == capacity and every belt in network.belts { belt.capacity is none }
}

// No belt carries more than the input does.
pub spec fn takes_a_full_belt(flow: Flow) -> Bool {
  every belt in flow.network.belts { flow.sent[belt.from].value() <= flow.supply.value() }
}

// The busiest belt carries parts / total of the input.
pub spec fn has_peak(flow: Flow, parts: Int, total: Int) -> Bool {
  peak = parts * flow.supply.value()
  flow.network.belts.all(belt => flow.sent[belt.from].value() * total <= peak)
    and flow.network.belts.any(belt => flow.sent[belt.from].value() * total == peak)
}

pub fn build(ratio: Ratio, capacity: Capacity, is_full: Bool, limit: MergerLimit?) -> Design {
  claim has_shares(result.flow, ratio)
  claim has_capacity(result.flow.network, capacity)
  claim mergers.all_fit(result.flow.network, limit)
  claim if is_full { takes_a_full_belt(result.flow) }

  // The limit has no say in how busy the busiest belt is.
  claim result.tree == plan(ratio)
  claim has_peak(
    result.flow,
    busiest_parts(ratio, result.tree, is_full).value(),
    ratio.total.value(),
  )

  tree = plan(ratio)
  loop_back = loop_back_for(not tree.spare.is_zero(), is_full)
  var network = wire(ratio, tree, loop_back, capacity)
  if limit is some(most) { network = chain_mergers(network, most) }

  flow = solve(network)
  if not delivers(flow, ratio) { panic("the network doesn't deliver the ratio") }
  if not peaks_at(flow, busiest_parts(ratio, tree, is_full), ratio.total) {
    panic("the busiest belt doesn't carry what was planned")
  }

  if limit is some(most) and not mergers.oversized(network, most).is_empty() {
    panic("a merger still takes too many belts")
  }

  Design { tree, loop_back, flow }
}

table loop_back_for(has_spare: Bool, is_full: Bool) -> LoopBack {
  false | _     => :nothing
  true  | false => :to_entrance
  true  | true  => :to_branches
}

// How many of the tree's parts are on the busiest belt. The input brings the ratio's total, and an
// entrance adds the spare ones.
fn busiest_parts(ratio: Ratio, tree: Tree, is_full: Bool) -> Nat {
  if is_full { ratio.total } else { tree.parts }
}

fn peaks_at(flow: Flow, parts: Nat, total: Nat) -> Bool {
  claim result == has_peak(flow, parts.value(), total.value())

  peak = parts.mul(flow.supply)
  flow.network.belts.all(belt => flow.sent[belt.from].mul(total).compare(peak) <= 0)
    and flow.network.belts.any(belt => flow.sent[belt.from].mul(total).compare(peak) == 0)
}

fn delivers(flow: Flow, ratio: Ratio) -> Bool {
  claim result == has_shares(flow, ratio)

  outputs = flow.network.all_of(:output)
  if outputs.size != ratio.parts.size { return false }
  for nth, output in outputs {
    due = ratio.parts[nth].mul(flow.supply)
    if flow.received[output].mul(ratio.total).compare(due) != 0 { return false }
  }

  true
}

// A network that's being wired. A belt that leads nowhere yet is known by the machine it leaves.
// A machine's belts are printed in the order that they were connected.
type Draft { machines: List<Machine> = [], belts: List<Belt> = [] }
  claim every belt in @belts { belt.capacity is none }

fn Draft.add(edit self, kind: Kind, name: Text, sources: [Size]) -> Size {
  to = @machines.size
  @machines.push(Machine { name, kind })
  @connect(sources, to)
  to
}

fn Draft.connect(edit self, sources: [Size], to: Size) {
  for from in sources { @belts.push(Belt { from, to }) }
}

// Adds a merger only if there are several belts, and returns the belt that's left, if any.
fn Draft.gather(edit self, name: Text, sources: [Size]) -> List<Size> {
  if sources.size > 1 { [@add(:merge, name, sources)] } else { sources }
}

fn Draft.targets_of(self, machine: Size) -> List<Size> {
  @belts.filter(belt => belt.from == machine).map(belt => belt.to)
}

fn wire(ratio: Ratio, tree: Tree, loop_back: LoopBack, capacity: Capacity) -> Network {
  claim has_capacity(result, capacity)

  var draft = Draft {}
  input = draft.add(:input, "in", [])
  root = if loop_back == :to_entrance { draft.add(:merge, "entrance", [input]) } else { input }

  var dealt = grow_tree(edit draft, root, tree, loop_back, ratio.parts + [tree.spare])
  spare = dealt.pop() else panic("no belts were dealt for the spare parts")
  match loop_back {
    :nothing | :to_entrance => {
      draft.connect(spare, root)
      add_outputs(edit draft, dealt, doubled: none)
    }
    :to_branches => {
      first_splitter = draft.targets_of(root)[0]
      returned = draft.gather("back", spare)
      spread = draft.add(:split, "spread", returned)
      add_outputs(edit draft, dealt, doubled: first_splitter)
      for target in draft.targets_of(first_splitter) { draft.connect([spread], target) }
    }
  }

  Network(draft.machines, draft.belts.sorted_by(belt => belt.from), capacity) catch _ {
    panic("the tree isn't a legal network")
  }
}

// Adds the splitters a row at a time, and returns the belts that each destination is dealt.
fn grow_tree(
  edit draft: Draft,
  root: Size,
  tree: Tree,
  loop_back: LoopBack,
  take owed: List<Nat>,
) -> List<List<Size>> {
  var dealt = List.filled(owed.size, List<Size>())
  var loose: List<Size> = [root], belt_size = tree.parts, splitter_count = 0
  deal(edit loose, belt_size, edit owed, edit dealt)
  for row, ways in tree.rows {
    is_joined = loop_back == :to_branches and row == 1
    for source in replace(edit loose, []) {
      splitter_count += 1
      feeder = if is_joined { draft.add(:merge, "j{splitter_count}", [source]) } else { source }
      splitter = draft.add(:split, "s{splitter_count}", [feeder])
      loose.grow_by(Int(ways), splitter)
    }

    belt_size = divide_exactly(belt_size, Nat.from_u64(ways))
    deal(edit loose, belt_size, edit owed, edit dealt)
  }

  dealt
}

// Gives each destination as many loose belts as it's still owed in full.
fn deal(edit loose: List<Size>, belt_size: Nat, edit owed: [Nat], edit dealt: [List<Size>]) {
  var taken = 0
  for destination, edit amount in owed {
    while amount.checked_sub(belt_size) is some(rest) {
      amount = rest
      dealt[destination].push(loose[taken])
      taken += 1
    }
  }

  loose.remove_range(0, taken)
}

// Adds the outputs' mergers, and then the outputs. Each belt from the machine `doubled` is going to
// have another beside it, so it needs a merger even if it's its output's only belt.
fn add_outputs(edit draft: Draft, take dealt: List<List<Size>>, doubled: Size?) {
  var postponed = List<(Size, Size)>()
  for nth, edit sources in dealt {
    name = "m{nth + 1}"
    if sources is [source] and source == doubled {
      merger = draft.add(:merge, name, [])
      postponed.push((source, merger))
      sources = [merger]
    } else {
      sources = draft.gather(name, sources)
    }
  }

  // These keep the places that belts straight to their outputs would have, at the end of the line.
  for (source, merger) in postponed { draft.connect([source], merger) }
  for nth, sources in dealt { _ = draft.add(:output, "out{nth + 1}", sources) }
}
