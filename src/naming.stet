// The user's names for a built network's outputs, which have to leave wiring that check can read.
part proofs/naming

import unicode
import ./capacity { overloads, safe_rate }
import ./construct { has_shares }
import ./flow { Flow }
import ./fraction { is_same_number }
import ./network { Kind, Network }
import ./ratio { Ratio }
import ./wiring

pub type Problem =
  | empty(place: Int)
  | not_one_word(name: Text)
  | too_many(names: Int, outputs: Int)
  | repeated(name: Text)

pub fn Problem.message(self) -> Text {
  match self {
    :empty(place) => "name {place} is empty"
    :not_one_word(name) => "'{name}' isn't a name: use one word, without @, > or #"
    :too_many(names, outputs) => "there are {names} names, but only {outputs} outputs"
    :repeated(name) => "two of the network's machines would be named '{name}'"
  }
}

// Whether the names are what's between the list's commas, less the spaces around them.
pub spec fn are_written_as(names: [Text], list: Str) -> Bool {
  pieces = list.split(',').list()
  names.size == pieces.size and every at, name in names { name == unicode.trim(pieces[at]) }
}

// Reads a list such as "gears, plates", for a ratio with this many outputs.
pub fn parse(list: Str, outputs: Int) -> List<Text> {
  claim if succeeds { are_written_as(result, list) and result.size <= outputs }

  var names = List<Text>()
  for done, piece in list.split(',').list() {
    name = unicode.trim(piece)
    if name.is_empty() { fail Problem.empty(done + 1) }
    if not wiring.is_one_word(name) { fail Problem.not_one_word(name) }
    names.push(name)
  }

  if names.size > outputs { fail Problem.too_many(names.size, outputs) }
  names
}

// The first outputs have these names, in order.
pub spec fn has_names(network: Network, names: [Text]) -> Bool {
  outputs = network.positions_of(:output)
  names.size <= outputs.size
    and every nth, name in names { network.machines[outputs[nth]].name == name }
}

// Gives the names to the first outputs, in order.
pub fn apply(take flow: Flow, names: [Text]) -> Flow {
  claim if succeeds { has_names(result.network, names) }
  claim if succeeds { result.differs_only_in_names(old flow) }
  claim if names.is_empty() { succeeds and identical(result, old flow) }

  // Each output still gets the share of the part in its place.
  claim every ratio: Ratio {
    if succeeds and has_shares(old flow, ratio) { has_shares(result, ratio) }
  }

  // No line of the wiring or the report could mean either of two machines.
  claim if succeeds and not names.is_empty() { result.network.has_distinct_names() }

  if names.is_empty() { return flow }

  outputs = flow.network.all_of(:output)
  for nth, name in names {
    invariant nth <= outputs.size
    invariant every earlier in 0..nth {
      flow.network.machines[outputs[earlier]].name == names[earlier]
    }

    flow.rename(outputs[nth], name)
  }

  proof kinds_keep_their_places(flow.network, (old flow).network, :output)

  // This comes last, since one output may take the name that another gives up.
  if repeated_name(flow.network) is some(name) { fail Problem.repeated(name) }
  flow
}

fn repeated_name(network: Network) -> Text? {
  claim (result is none) == network.has_distinct_names()

  var seen = Set<Text>()
  for machine in network.machines {
    if not seen.add(machine.name) { return machine.name }
  }

  none
}
