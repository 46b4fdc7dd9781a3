// The user's names for a built network's outputs, which have to leave wiring that check can read.
import unicode
import ./wiring

pub type Problem = empty(place: Int) | not_one_word(name: Text) | too_many(names: Int, outputs: Int)

pub fn Problem.message(self) -> Text {
  match self {
    :empty(place) => "name {place} is empty"
    :not_one_word(name) => "'{name}' isn't a name: use one word, without @, > or #"
    :too_many(names, outputs) => "there are {names} names, but only {outputs} outputs"
  }
}

// Reads a list such as "gears, plates", for a ratio with this many outputs.
pub fn parse(list: Str, outputs: Int) -> List<Text> {
  var names = List<Text>()
  for done, piece in list.split(',').list() {
    name = unicode.trim(piece)
    if name.is_empty() { fail Problem.empty(done + 1) }
    if not wiring.is_one_word(name) { fail Problem.not_one_word(name) }
    names.push(name)
  }

  if names.size > outputs { fail Problem.too_many(names.size, outputs) }
  names
}
