// The user's names for a built network's outputs, which have to leave wiring that check can read.
import unicode
import ./flow { Flow }
import ./network { Machine }
import ./wiring

pub type Problem =
  | empty(place: Int)
  | not_one_word(name: Text)
  | too_many(names: Int, outputs: Int)
  | repeated(name: Text)

pub fn Problem.message(self) -> Text {
  match self {
    :empty(place) => "name {place} is empty"
    :not_one_word(name) => "'{name}' isn't a name: use one word, without @, > or #"
    :too_many(names, outputs) => "there are {names} names, but only {outputs} outputs"
    :repeated(name) => "two of the network's machines would be named '{name}'"
  }
}

// Reads a list such as "gears, plates", for a ratio with this many outputs.
pub fn parse(list: Str, outputs: Int) -> List<Text> {
  var names = List<Text>()
  for done, piece in list.split(',').list() {
    name = unicode.trim(piece)
    if name.is_empty() { fail Problem.empty(done + 1) }
    if not wiring.is_one_word(name) { fail Problem.not_one_word(name) }
    names.push(name)
  }

  if names.size > outputs { fail Problem.too_many(names.size, outputs) }
  names
}

// Gives the names to the first outputs, in order.
pub fn apply(take flow: Flow, names: [Text]) -> Flow {
  if names.is_empty() { return flow }

  outputs = flow.network.all_of(:output)
  for nth, name in names { flow.rename(outputs[nth], name) }

  // This comes last, since one output may take the name that another gives up.
  if repeated_name(flow.network.machines) is some(name) { fail Problem.repeated(name) }
  flow
}

fn repeated_name(machines: [Machine]) -> Text? {
  var seen = Set<Text>()
  for machine in machines {
    if not seen.add(machine.name) { return machine.name }
  }

  none
}
