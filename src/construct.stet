// Wires up the network for a ratio, solves it like any other, and checks what it delivers.
import big { Nat }
import ./chains { chain_mergers }
import ./flow { Flow, solve }
import ./fraction { divide_exactly }
import ./mergers { MergerLimit }
import ./network { Belt, Capacity, Kind, Machine, Network }
import ./ratio { Ratio }
import ./tree { Tree, plan }

pub data Design { tree: Tree, flow: Flow }

// There's an output for each part of the ratio, in order, and it gets part / total of the input.
pub spec fn has_shares(flow: Flow, ratio: Ratio) -> Bool {
  outputs =
    range_list(0, flow.received.size).filter(at => flow.network.machines[at].kind == :output)
  outputs.size == ratio.parts.size and every nth, output in outputs {
    flow.received[output].value() * ratio.total.value()
      == ratio.parts[nth].value() * flow.supply.value()
  }
}

// Every belt can carry just this much.
pub spec fn has_capacity(network: Network, capacity: Capacity) -> Bool {
  network.capacity == capacity and every belt in network.belts { belt.capacity is none }
}

pub fn build(ratio: Ratio, capacity: Capacity, limit: MergerLimit?) -> Design {
  claim has_shares(result.flow, ratio)
  claim has_capacity(result.flow.network, capacity)

  tree = plan(ratio)
  var network = wire(ratio, tree, capacity)
  if limit is some(most) { network = chain_mergers(network, most) }

  flow = solve(network)
  if not delivers(flow, ratio) { panic("the network doesn't deliver the ratio") }
  Design { tree, flow }
}

fn delivers(flow: Flow, ratio: Ratio) -> Bool {
  claim result == has_shares(flow, ratio)

  outputs = flow.network.all_of(:output)
  if outputs.size != ratio.parts.size { return false }
  for nth, output in outputs {
    due = ratio.parts[nth].mul(flow.supply)
    if flow.received[output].mul(ratio.total).compare(due) != 0 { return false }
  }

  true
}

// A network that's being wired. A belt that leads nowhere yet is known by the machine it leaves.
type Draft { machines: List<Machine> = [], belts: List<Belt> = [] }
  claim every belt in @belts { belt.capacity is none }

fn Draft.add(edit self, kind: Kind, name: Text, sources: [Size]) -> Size {
  to = @machines.size
  @machines.push(Machine { name, kind })
  @connect(sources, to)
  to
}

fn Draft.connect(edit self, sources: [Size], to: Size) {
  for from in sources { @belts.push(Belt { from, to }) }
}

fn wire(ratio: Ratio, tree: Tree, capacity: Capacity) -> Network {
  claim has_capacity(result, capacity)

  var draft = Draft {}
  input = draft.add(:input, "in", [])
  entrance = if tree.spare.is_zero() { input } else { draft.add(:merge, "entrance", [input]) }

  var dealt = grow_tree(edit draft, entrance, tree, ratio.parts + [tree.spare])
  draft.connect(dealt.pop() else panic("no belts were dealt for the spare parts"), entrance)
  for nth, edit sources in dealt {
    if sources.size > 1 { sources = [draft.add(:merge, "m{nth + 1}", sources)] }
  }

  for nth, sources in dealt { _ = draft.add(:output, "out{nth + 1}", sources) }

  Network(draft.machines, draft.belts.sorted_by(belt => belt.from), capacity) catch _ {
    panic("the tree isn't a legal network")
  }
}

// Adds the splitters a row at a time, and returns the belts that each destination is dealt.
fn grow_tree(edit draft: Draft, root: Size, tree: Tree, take owed: List<Nat>) -> List<List<Size>> {
  var dealt = List.filled(owed.size, List<Size>())
  var loose: List<Size> = [root], belt_size = tree.parts, splitter_count = 0
  deal(edit loose, belt_size, edit owed, edit dealt)
  for ways in tree.rows {
    for source in replace(edit loose, []) {
      splitter_count += 1
      splitter = draft.add(:split, "s{splitter_count}", [source])
      loose.grow_by(Int(ways), splitter)
    }

    belt_size = divide_exactly(belt_size, Nat.from_u64(ways))
    deal(edit loose, belt_size, edit owed, edit dealt)
  }

  dealt
}

// Gives each destination as many loose belts as it's still owed in full.
fn deal(edit loose: List<Size>, belt_size: Nat, edit owed: [Nat], edit dealt: [List<Size>]) {
  var taken = 0
  for destination, edit amount in owed {
    while amount.checked_sub(belt_size) is some(rest) {
      amount = rest
      dealt[destination].push(loose[taken])
      taken += 1
    }
  }

  loose.remove_range(0, taken)
}
