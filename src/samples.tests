// Networks for the other modules' tests: built for a ratio, or of any legal shape from generated
// values.
import big { Nat }
import ./construct
import ./flow { Flow }
import ./fraction { Fraction }
import ./mergers { MergerLimit }
import ./network { Belt, Capacity, Kind, Machine, Network, default_capacity }
import ./ratio
import ./wiring

pub type Place = u8 where it < 8
pub type Positive = u8 where it > 0

// Each station begins with a merger, so that any number of belts may lead to it.
pub type Station =
  | exit
  | pass(Place, capacity_in_thirds: Positive)
  | halve(Place, Place)
  | third(Place, Place, Place)

pub type Stations = List<Station> where 1 <= it.size <= 8

pub fn network_of(stations: Stations) -> Network {
  count = stations.size
  var text = "input in -> m0\n"
  for at, station in stations {
    text.add(match station {
      :exit => "merge m{at} -> o{at}\noutput o{at}\n"
      :pass(a, thirds) => "merge m{at} -> m{a % count} @{thirds}/3\n"
      :halve(a, b) => "merge m{at} -> s{at}\nsplit s{at} -> m{a % count}, m{b % count}\n"
      :third(a, b, c) => {
        "merge m{at} -> s{at}\nsplit s{at} -> m{a % count}, m{b % count}, m{c % count}\n"
      }
    })
  }

  wiring.parse(text)
}

// A network that's made without the parser. Unlike with Stations, any belt may have a capacity of
// its own, splitters may feed one another, and the input may be anywhere in the list.
pub data Sketch {
  capacity: SketchedCapacity,
  input_at: Place,
  input: SketchedBelt,
  machines: SketchedMachines,
  names: u8,
}

pub type SketchedMachines = List<SketchedMachine> where it.size <= 7

pub type SketchedMachine =
  | output
  | merge(SketchedBelt)
  | halve(SketchedBelt, SketchedBelt)
  | third(SketchedBelt, SketchedBelt, SketchedBelt)

pub data SketchedBelt { to: Place, capacity: SketchedCapacity? }
pub type SketchedCapacity = usual | small(Positive, Positive) | huge(u64, u64)

// Legal names that look like the wiring's own words, numbers or arrows, or like one another.
const odd_names: List<Text> = [
  "capacity", "split", "a-", "-", "60", "1/2", "süd", "a", "A", "入口", "x:y", "<a",
]

pub fn sketched(sketch: Sketch) -> Network {
  // There's always a merger, for the belts that no other machine has room for.
  var plans = sketch.machines.map(machine => plan_of(machine))
  if plans.all(plan => plan.0 != :merge) { plans.push(plan_of(:merge(sketch.input))) }
  plans.insert(sketch.input_at % (plans.size + 1), (:input, [sketch.input]))

  var machines = List<Machine>(), belts = List<Belt>()
  for from, (kind, feeds) in plans {
    machines.push(Machine { name: odd_names[(from + sketch.names) % odd_names.size], kind })
    for feed in feeds {
      var to = feed.to % plans.size
      while plans[to].0 == :input or (plans[to].0 != :merge and belts.any(belt => belt.to == to)) {
        to = (to + 1) % plans.size
      }

      belts.push(Belt { from, to, capacity: feed.capacity.map(capacity => capacity_of(capacity)) })
    }
  }

  Network(machines, belts, capacity_of(sketch.capacity))
}

fn plan_of(machine: SketchedMachine) -> (Kind, List<SketchedBelt>) {
  match machine {
    :output => (:output, [])
    :merge(a) => (:merge, [a])
    :halve(a, b) => (:split, [a, b])
    :third(a, b, c) => (:split, [a, b, c])
  }
}

fn capacity_of(capacity: SketchedCapacity) -> Capacity {
  match capacity {
    :usual => Fraction.whole(60)
    :small(top, bottom) => Fraction(Nat.from_u64(top), Nat.from_u64(bottom))
    :huge(top, bottom) => Fraction(beyond_u64(top), beyond_u64(bottom))
  }
}

fn beyond_u64(number: u64) -> Nat { Nat.from_u64(number).shl(64).add(Nat.from_u64(1)) }

pub fn at_most(belts: Int) -> MergerLimit { MergerLimit.parse("{belts}") else panic("not a limit") }

pub fn built(text: Str, is_full: Bool = false, limit: MergerLimit? = none) -> Flow {
  construct.build(ratio.parse(text), default_capacity(), is_full, limit).flow
}

// The machines that goods at `start` can get to, including itself.
pub fn reached_from(network: Network, start: Int) -> Set<Int> {
  var reached = Set.of([start])
  for _ in network.machines {
    for belt in network.belts {
      if reached.has(belt.from) { reached.add(belt.to) }
    }
  }

  reached
}
