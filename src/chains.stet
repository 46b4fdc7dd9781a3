// Replaces each merger that takes too many belts with a chain of smaller ones, called its links.
import ./mergers { MergerLimit }
import ./network { Belt, Machine, Network, in_wiring_order }

// The network's belts have to be in the wiring's order, as a finished draft's are.
pub fn chain_mergers(take network: Network, limit: MergerLimit) -> Network {
  claim result.capacity == (old network).capacity
  claim if every belt in (old network).belts { belt.capacity is none } {
    every belt in result.belts { belt.capacity is none }
  }

  // No merger can be over a limit that's beyond an Int.
  most = limit.belts.to_integer().to_int() else return network

  // A machine that's within the limit is a chain of one link.
  var machines = List<Machine>(), belts = List<Belt>()
  var first_link = List<Size>(), last_link = List<Size>()
  for at, count in network.belts_taken() {
    machine = network.machines[at]
    first_link.push(machines.size)
    for number in 1..links_for(count, most) {
      belts.push(Belt { from: machines.size, to: machines.size + 1 })
      machines.push(Machine { name: "{machine.name}.{number}", kind: :merge })
    }

    last_link.push(machines.size)
    machines.push(machine)
  }

  // In the wiring's order, each belt goes to the first link that has room.
  var taken = List.filled(network.machines.size, 0)
  for belt in network.belts {
    taken[belt.to] += 1
    to = first_link[belt.to] + links_for(taken[belt.to], most) - 1
    belts.push(Belt { ..belt, from: last_link[belt.from], to })
  }

  Network(machines, in_wiring_order(belts), network.capacity) catch _ {
    panic("the chains don't make a legal network")
  }
}

// How many links it takes to merge this many belts. Each link after the first has room for one
// fewer, since it also takes the belt from the link before it.
fn links_for(belts: Int, most: Int) -> Int {
  if belts <= most { 1 } else { 1 + (belts - most).ceil_div(most - 1) }
}
