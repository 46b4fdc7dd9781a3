// A trap is a loop that can never release goods. It's a jam if any goods reach it.
import graph
import ./network { Network }

// For each machine that's in a trap, a number that it shares with the rest of that trap.
pub fn find(network: Network) -> List<Size?> {
  claim result.size == network.machines.size
  claim is_sealed(network, result)

  edges = network.belts.map(belt => (Int(belt.from), Int(belt.to)))
  links = graph.Graph.from_edges(network.machines.size, edges) else panic("too many belts")
  groups = links.strongly_connected_components()

  var has_way_out = List.filled(groups.count, false)
  for at, machine in network.machines {
    if machine.kind == :output { has_way_out[groups.labels[at]] = true }
  }

  for belt in network.belts {
    if groups.labels[belt.from] != groups.labels[belt.to] {
      has_way_out[groups.labels[belt.from]] = true
    }
  }

  groups.labels.map(group => if has_way_out[group] { none } else { some(Size(group)) })
}

// No trap has an output in it, or a belt that leads out of it.
pub spec fn is_sealed(network: Network, trap_of: [Size?]) -> Bool {
  trap_of.size == network.machines.size
    and every at, machine in network.machines {
      if machine.kind == :output { trap_of[at] is none }
    }
    and every belt in network.belts {
      trap_of[belt.from] is none or trap_of[belt.to] == trap_of[belt.from]
    }
}
