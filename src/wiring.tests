import ./samples { Sketch, sketched }

const with_capacities = """
  capacity 15/2
  input ore -> gate
  merge gate -> fork @120
  split fork -> left, right, gate
  output left
  output right

  """

// The mistake in the text, as "LINE: MESSAGE".
fn refusal(text: Str) -> Text {
  _ = parse(text) catch mistake { return "{mistake.line else 0}: {mistake.message}" }
  "accepted"
}

test "writes what it read" { expect write(parse(with_capacities)) == with_capacities }

test "any network reads back with the same machines, belts and capacities" (sketch: Sketch) {
  network = sketched(sketch)
  again = parse(write(network))
  expect again.machines == network.machines and again.input == network.input
  expect again.belts == network.belts and again.capacity == network.capacity
}

test "each of a splitter's belts keeps its own capacity, even one that's the network's" {
  text = "capacity 60\ninput a -> s @1/3\nsplit s -> m @60, m, m @7\nmerge m -> m\n"
  expect parse(text).belts.map(belt => belt.capacity.map(own => own.exact()) else "none")
    == ["1/3", "60", "none", "7", "none"]
  expect write(parse(text)) == text
}

test "spacing, comments and a byte-order mark don't matter" {
  text = "\u{feff}# A plain belt\r\n\r\n\toutput süd # the end\r\ninput  a->süd@ 2.5"
  expect write(parse(text)) == "capacity 60\noutput süd\ninput a -> süd @5/2\n"
}

test "a comment begins a line or follows a space, and may have more # in it" {
  expect refusal("#a#b\ninput a -> b\t#1\noutput b ## lab#1") == "accepted"
  expect refusal(each("capacity 60#x", "input a -> b @5#x", "output b# x"))
    == "1: a name can't have a # in it, and a comment needs a space before its #"
}

test "says which line can't be read" {
  expect refusal("\na -> b") == "2: expected a line such as 'split fork -> left, right'"
  expect refusal("fork a -> b") == "1: expected input, split, merge or output, but found 'fork'"
  expect refusal("split a -> b,") == "1: a name is missing"
  expect refusal("split a -> b c") == "1: 'b c' isn't a name: use one word, without , @ or >"
  expect refusal("capacity 1\ncapacity 2") == "2: the capacity is given twice"
  expect refusal(each("capacity 0", "capacity x", "input a -> b @0", "input a -> b @"))
    == "1: a capacity is a number above 0, such as 60, 7.5 or 40/3"
}

test "refuses a network that couldn't be built" {
  expect refusal("") == "0: the network has no input"
  expect refusal("input a -> b") == "1: no machine is named 'b'"
  expect refusal("input a -> b\noutput b\noutput b") == "3: 'b' is already on line 2"
  expect refusal("input a -> m\ninput b -> m\nmerge m -> m") == "2: there's already an input"
  expect refusal("input a -> a") == "1: 'a' takes 1 belt, but an input takes no belt and feeds one"
  expect refusal("input a -> m, m\nmerge m -> m")
    == "1: 'a' feeds 2 belts, but an input takes no belt and feeds one"
  expect refusal("input a -> b\noutput b -> c\noutput c")
    == "2: 'b' feeds 1 belt, but an output takes one belt and feeds none"
  expect refusal("input a -> m\nmerge m -> m, m")
    == "2: 'm' feeds 2 belts, but a merger takes any number of belts and feeds one"
  expect refusal("input a -> m\nmerge m")
    == "2: 'm' feeds 0 belts, but a merger takes any number of belts and feeds one"
  expect refusal("input a -> s\nsplit s -> b, b\noutput b")
    == "3: 'b' takes 2 belts, but an output takes one belt and feeds none"
}

test "a splitter takes one belt and feeds two or three" {
  rule = "but a splitter takes one belt and feeds two or three"
  around = "input a -> s\nmerge m -> b\noutput b\nsplit s ->"
  expect refusal("{around} m") == "4: 's' feeds 1 belt, {rule}"
  expect refusal("{around} m, m") == "accepted"
  expect refusal("{around} m, m, m") == "accepted"
  expect refusal("{around} m, m, m, m") == "4: 's' feeds 4 belts, {rule}"
  expect refusal("{around} m, s") == "4: 's' takes 2 belts, {rule}"
}

test "damaged text is refused, or else reads back the same" (position: u8, byte: u8) {
  var bytes = copy with_capacities.bytes
  bytes[Int(position) % bytes.size] = byte
  network = parse(bytes.utf8_lossy()) catch _ { return }
  expect write(parse(write(network))) == write(network)
}

test "a name with any character in it is refused, or else is read whole" (
  sketch: Sketch,
  other: Char,
) {
  network = sketched(sketch)
  for char in List.filled_by(128, code => Char(u8(code))) + [other] {
    for at, machine in network.machines {
      var machines = network.machines
      machines[at].name = "{machine.name}{char}1"
      expect_no_misreading(Network(machines, network.belts, network.capacity))
    }
  }
}

fn expect_no_misreading(meant: Network) {
  found = parse(write(meant)) catch _ { return }
  expect found.machines == meant.machines and found.belts == meant.belts
}

// Every way that Unicode has to end a line.
const line_endings: List<Text> = [
  "\n",
  "\r\n",
  "\r",
  "\u{b}",
  "\u{c}",
  "\u{85}",
  "\u{2028}",
  "\u{2029}",
]

test "a comment never hides a line, however its own line ends" (sketch: Sketch) {
  text = write(sketched(sketch))
  lines = text.lines()
  for ending in line_endings {
    for at in 0..lines.size {
      commented = "{lines[..at].join("\n")} # a note{ending}{lines[at..].join("\n")}"
      found = parse(commented) catch _ {
        expect not ending.ends_with("\n")
        continue
      }

      expect write(found) == text
    }
  }
}
