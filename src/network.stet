// A network of machines and the belts between them, which only exists if it could be built.
import ./fraction { Fraction }

pub type Capacity = Fraction where not it.is_zero(), "must be more than 0"

pub table Kind | fewest_out: Int | most_out: Int | most_in: Int? | rule: Str {
  input        | 1               | 1             | 0             | "an input takes no belt and feeds one"
  split        | 2               | 3             | 1             | "a splitter takes one belt and feeds two or three"
  merge        | 1               | 1             | none          | "a merger takes any number of belts and feeds one"
  output       | 0               | 0             | 1             | "an output takes one belt and feeds none"
}

pub data Machine { name: Text, kind: Kind }

// The ends are positions in the list of machines. With no capacity, it has the network's.
pub data Belt { from: Size, to: Size, capacity: Capacity? = none }

pub type Network {
  pub readonly machines: List<Machine>,
  pub readonly belts: List<Belt>,
  pub readonly input: Size,
  pub capacity: Capacity,
}
  claim @input < @machines.size
  claim every belt in @belts { belt.from < @machines.size and belt.to < @machines.size }
  // There's just one input.
  claim every at, machine in @machines { (machine.kind == :input) == (at == @input) }
  claim every at, machine in @machines { has_right_belts(machine.kind, @belts, at) }

// This states the rules apart from Kind's table, so that a slip in the table can't be proved.
pub spec fn has_right_belts(kind: Kind, belts: [Belt], machine: Int) -> Bool {
  takes = belts.count(belt => belt.to == machine)
  feeds = belts.count(belt => belt.from == machine)
  match kind {
    :input => takes == 0 and feeds == 1
    :split => takes <= 1 and 2 <= feeds <= 3
    :merge => feeds == 1
    :output => takes <= 1 and feeds == 0
  }
}

pub type Fault =
  | no_input
  | second_input(machine: Size)
  | belts_out(machine: Size, count: Int)
  | belts_in(machine: Size, count: Int)

pub fn default_capacity() -> Capacity { Fraction.whole(60) }

pub fn Network.new(
  take machines: List<Machine>,
  take belts: List<Belt>,
  take capacity: Capacity,
) -> Network {
  require belts.all(belt => belt.from < machines.size and belt.to < machines.size)
  claim succeeds
    == (machines.count(machine => machine.kind == :input) == 1
      and every at, machine in machines { has_right_belts(machine.kind, belts, at) })
  claim if succeeds {
    result.machines == machines and result.belts == belts and result.capacity == capacity
  }

  input = machines.find_where(machine => machine.kind == :input) else fail Fault.no_input
  var belts_out = List.filled(machines.size, 0), belts_in = List.filled(machines.size, 0)
  for done, belt in belts {
    invariant every at, count in belts_out { count == belts[..done].count(each => each.from == at) }
    invariant every at, count in belts_in { count == belts[..done].count(each => each.to == at) }

    belts_out[belt.from] += 1
    belts_in[belt.to] += 1
  }

  for at, machine in machines {
    kind = machine.kind
    if kind == :input and at != input { fail Fault.second_input(at) }
    if not (kind.fewest_out <= belts_out[at] <= kind.most_out) {
      fail Fault.belts_out(at, belts_out[at])
    }

    if kind.most_in is some(most) and belts_in[at] > most { fail Fault.belts_in(at, belts_in[at]) }
  }

  Network { machines, belts, input, capacity }
}

// Puts belts in the order that the printed wiring lists them, which is the order that they have
// once it's read again. The report's rows and lines follow a network's list of belts, so a built
// network needs this order for `build` and `check` to print the same report. chain_mergers also
// fills its links in this order.
pub fn in_wiring_order(take belts: List<Belt>) -> List<Belt> {
  belts.sort_by_int(belt => belt.from)
  belts
}

// For each machine, the belts that leave it.
pub fn Network.belts_by_source(self) -> List<List<Belt>> {
  claim result.size == @machines.size
  claim every at, belts in result { belts == @belts.filter(belt => belt.from == at) }

  var leaving = List.filled(@machines.size, List<Belt>())
  for belt in @belts { leaving[belt.from].push(belt) }
  leaving
}

// For each machine, how many belts lead to it.
pub fn Network.belts_taken(self) -> List<Int> {
  claim result.size == @machines.size
  claim every at, count in result { count == @belts.count(belt => belt.to == at) }

  var counts = List.filled(@machines.size, 0)
  for belt in @belts { counts[belt.to] += 1 }
  counts
}

// Every belt can carry just this much.
pub spec fn Network.has_capacity(self, capacity: Capacity) -> Bool {
  @capacity == capacity and every belt in @belts { belt.capacity is none }
}

pub spec fn Network.differs_only_in_names(self, other: Network) -> Bool {
  identical(@belts, other.belts)
    and identical(@capacity, other.capacity)
    and @input == other.input
    and @machines.size == other.machines.size
    and every at, machine in @machines { machine.kind == other.machines[at].kind }
}

pub spec fn Network.has_distinct_names(self) -> Bool {
  every at, machine in @machines {
    every earlier in 0..at { @machines[earlier].name != machine.name }
  }
}

pub fn Network.rename(edit self, machine: Size, name: Str) { @machines[machine].name = name }

pub fn Network.capacity_of(self, belt: Belt) -> Capacity { belt.capacity else @capacity }

// The positions of the machines of one kind, in order.
pub spec fn Network.positions_of(self, kind: Kind) -> List<Int> {
  range_list(0, @machines.size).filter(at => @machines[at].kind == kind)
}

pub fn Network.all_of(self, kind: Kind) -> List<Size> {
  claim result == @positions_of(kind)
  claim every nth, at in result {
    every earlier in 0..nth { result[earlier] < at }
  }

  var found = List<Size>()
  for at, machine in @machines {
    if machine.kind == kind { found.push(at) }
  }

  found
}
