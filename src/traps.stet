// A trap is a loop that can never release goods. It's a jam if any goods reach it.
import graph
import ./network { Network }
import ./routes { leads_to, walk }

// For each machine that's in a trap, that trap's root, which is one machine that stands for it.
pub fn find(network: Network) -> List<Size?> {
  claim result.size == network.machines.size
  claim is_sealed(network, result)
  claim are_loops(network, result)

  edges = network.belts.map(belt => (Int(belt.from), Int(belt.to)))
  links = graph.Graph.from_edges(network.machines.size, edges) else panic("too many belts")
  groups = links.strongly_connected_components()

  // A group loses its root if it has a way out.
  var roots = List.filled_by(groups.count, group => some(Size(groups.members(group)[0])))
  for at, machine in network.machines {
    invariant every earlier in 0..at {
      if network.machines[earlier].kind == :output { roots[groups.labels[earlier]] is none }
    }

    if machine.kind == :output { roots[groups.labels[at]] = none }
  }

  for done, belt in network.belts {
    invariant every at, machine in network.machines {
      if machine.kind == :output { roots[groups.labels[at]] is none }
    }

    invariant every earlier in network.belts[..done] {
      groups.labels[earlier.from] == groups.labels[earlier.to]
        or roots[groups.labels[earlier.from]] is none
    }

    if groups.labels[belt.from] != groups.labels[belt.to] { roots[groups.labels[belt.from]] = none }
  }

  trap_of = groups.labels.map(group => roots[group])
  if not has_only_loops(network, trap_of) { panic("a trap isn't a loop") }
  trap_of
}

// The library's search isn't proved, so this checks what it found.
fn has_only_loops(network: Network, trap_of: [Size?]) -> Bool {
  require trap_of.size == network.machines.size
  claim if result { are_loops(network, trap_of) }

  roots = trap_of.filter_map(root => root)
  from_root = walk(network, :downstream, roots)
  to_root = walk(network, :upstream, roots)
  for at, root in trap_of {
    if root is not none and (from_root[at] != root or to_root[at] != root) { return false }
  }

  true
}

// Goods can get from each machine in a trap to its root, and back. So a machine that only leads to
// a trap isn't part of it.
pub spec fn are_loops(network: Network, trap_of: [Size?]) -> Bool {
  every at, trap in trap_of {
    if trap is some(root) {
      leads_to(network.belts, at, root) and leads_to(network.belts, root, at)
    }
  }
}

// No trap has an output in it, or a belt that leads out of it.
pub spec fn is_sealed(network: Network, trap_of: [Size?]) -> Bool {
  trap_of.size == network.machines.size
    and every at, machine in network.machines {
      if machine.kind == :output { trap_of[at] is none }
    }
    and every belt in network.belts {
      trap_of[belt.from] is none or trap_of[belt.to] == trap_of[belt.from]
    }
}
