// Turns generated values into networks of any legal shape, for the other modules' tests.
import ./network { Network }
import ./wiring

pub type Place = u8 where it < 8
pub type Limit = u8 where it > 0

// Each station begins with a merger, so that any number of belts may lead to it.
pub type Station = exit | pass(Place, Limit) | halve(Place, Place) | third(Place, Place, Place)

pub type Stations = List<Station> where 1 <= it.size <= 8

pub fn network_of(stations: Stations) -> Network {
  count = stations.size
  var text = "input in -> m0\n"
  for at, station in stations {
    text.add(match station {
      :exit => "merge m{at} -> o{at}\noutput o{at}\n"
      :pass(a, limit) => "merge m{at} -> m{a % count} @{limit}/3\n"
      :halve(a, b) => "merge m{at} -> s{at}\nsplit s{at} -> m{a % count}, m{b % count}\n"
      :third(a, b, c) => {
        "merge m{at} -> s{at}\nsplit s{at} -> m{a % count}, m{b % count}, m{c % count}\n"
      }
    })
  }

  wiring.parse(text)
}

// The machines that goods at `start` can get to, including itself.
pub fn reached_from(network: Network, start: Int) -> Set<Int> {
  var reached = Set.of([start])
  for _ in network.machines {
    for belt in network.belts {
      if reached.has(belt.from) { reached.add(belt.to) }
    }
  }

  reached
}
