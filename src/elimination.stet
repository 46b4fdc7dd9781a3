// Solves the steady flow equations by removing one machine at a time, and sending what it took
// straight on to where it would have gone. This is Gaussian elimination in a form that never
// subtracts. flow.stet checks its answer.
import ./fraction { Fraction }
import ./network { Network }

// `weights[to]` is how much goes to that machine for each unit on one of this machine's belts, and
// `to_ends` is the same for all the outputs and traps together. What comes straight back to a
// machine is left out, since it would be on both sides of its equation.
type Node { weights: Map<Int, Fraction>, to_ends: Fraction, sources: Set<Int> }

// A removed machine's load is the sum of these machines' loads, each times its factor.
type Formula { machine: Int, terms: List<(Int, Fraction)> }

// For each machine, the load on each belt that leaves it, when the input rate is 1. Goods stop at
// the machines that `is_end` marks, and every other machine has to have a path to one of those.
pub fn loads(network: Network, is_end: [Bool]) -> List<Fraction> {
  var nodes = nodes_of(network, is_end)
  var waiting = Set<Int>(), cheapest = Heap<(Int, Int)>(), formulas = List<Formula>()
  for machine, node in nodes {
    if is_end[machine] or machine == network.input { continue }
    waiting.add(machine)
    cheapest.push((node.cost(), machine), (a, b) => a < b)
  }

  while cheapest.pop((a, b) => a < b) is some((cost, machine)) {
    // A machine is queued again whenever its cost may have changed, so this entry may be stale.
    if not waiting.has(machine) or cost != nodes[machine].cost() { continue }
    _ = waiting.swap_remove(machine)
    neighbors = nodes[machine].sources.keys() + nodes[machine].weights.keys()
    formulas.push(remove(edit nodes, machine))
    for neighbor in neighbors {
      cheapest.push((nodes[neighbor].cost(), neighbor), (a, b) => a < b)
    }
  }

  var found = List.filled(nodes.size, Fraction.whole(0))
  found[network.input] = Fraction.whole(1)
  for formula in reverse formulas {
    for (source, factor) in formula.terms {
      found[formula.machine] = found[formula.machine].plus(found[source].times(factor))
    }
  }

  found
}

fn nodes_of(network: Network, is_end: [Bool]) -> List<Node> {
  var nodes = List.filled(network.machines.size, Node())
  for belt in network.belts {
    if is_end[belt.from] { continue }
    if is_end[belt.to] {
      nodes[belt.from].to_ends = nodes[belt.from].to_ends.plus(Fraction.whole(1))
    } else {
      link(edit nodes, belt.from, belt.to, Fraction.whole(1))
    }
  }

  nodes
}

fn Node.new() -> Node {
  Node { weights: Map(), to_ends: Fraction.whole(0), sources: Set() }
}

// How many links it takes to bypass this machine. Removing the cheapest first keeps them few.
fn Node.cost(self) -> Int { @sources.size * @weights.size }

fn link(edit nodes: [Node], from: Int, to: Int, weight: Fraction) {
  if from == to { return }
  edit total = nodes[from].weights.get_or_insert(to, Fraction.whole(0))
  total = total.plus(weight)
  nodes[to].sources.add(from)
}

fn remove(edit nodes: [Node], machine: Int) -> Formula {
  node = replace(edit nodes[machine], Node())
  var total = node.to_ends, terms = List<(Int, Fraction)>()
  for target, weight in node.weights {
    total = total.plus(weight)
    _ = nodes[target].sources.swap_remove(machine)
  }

  for source in node.sources {
    taken = nodes[source].weights.swap_remove(machine) else panic("a source has no link")
    factor = taken.over(total)
    for target, weight in node.weights { link(edit nodes, source, target, factor.times(weight)) }
    nodes[source].to_ends = nodes[source].to_ends.plus(factor.times(node.to_ends))
    terms.push((source, factor))
  }

  Formula { machine, terms }
}
