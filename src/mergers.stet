// A level's limit on how many belts a merger can take.
import big { Nat }
import ./network { Network }

pub type MergerLimit { pub readonly belts: Nat }
  claim @belts.value() >= 2

pub fn MergerLimit.parse(text: Str) -> MergerLimit? {
  claim if result is some(limit) { limit.belts.value() == value_of_digits(text, 10) }

  belts = try Nat.parse_decimal(text, max_digits: text.size)
  if belts.compare(Nat.from_u64(2)) < 0 { return none }
  MergerLimit { belts }
}

pub MergerLimit is Shown {
  fn text(self) -> Text { "{@belts}" }
}

pub MergerLimit is FromText {
  misfit = "must be a whole number, 2 or more"
  fn read(text: Str) -> MergerLimit? { MergerLimit.parse(text) }
}

spec fn takes_too_many(network: Network, machine: Int, limit: MergerLimit) -> Bool {
  network.machines.get(machine)?.kind == :merge
    and network.belts.count(belt => belt.to == machine) > limit.belts.value()
}

pub spec fn all_fit(network: Network, limit: MergerLimit?) -> Bool {
  if limit is some(most) {
    every at in 0..network.machines.size { not takes_too_many(network, at, most) }
  }
}

// A merger's position, and how many belts it takes.
pub data Oversized { machine: Size, belts: Int }

// The mergers that take more belts than the limit, in the wiring's order.
pub fn oversized(network: Network, limit: MergerLimit) -> List<Oversized> {
  claim result.map(merger => merger.machine)
    == range_list(0, network.machines.size).filter(at => takes_too_many(network, at, limit))
  claim every merger in result {
    merger.belts == network.belts.count(belt => belt.to == merger.machine)
  }

  claim result.is_empty() == all_fit(network, limit)

  var found = List<Oversized>()
  for machine, belts in network.belts_taken() {
    is_too_many = Nat.from_u64(u64(belts)).compare(limit.belts) > 0
    if network.machines[machine].kind == :merge and is_too_many {
      found.push(Oversized { machine, belts })
    }
  }

  found
}
