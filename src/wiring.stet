// Reads and writes a network as text, with a line for each machine:
//
//     capacity 60
//     input ore -> gate
//     merge gate -> fork @120  # This belt has its own capacity.
//     split fork -> left, right, gate
//     output left
//     output right
import ./fraction { Fraction }
import ./network { Belt, Capacity, Fault, Kind, Machine, Network, default_capacity }

// `line` is none for a mistake in the network as a whole.
pub data Mistake { line: Int?, message: Text }

// A machine's line, before the names that it feeds have been looked up.
type Declaration { line: Int, machine: Machine, targets: List<Target> }
type Target { name: Text, capacity: Capacity? }

pub fn parse(text: Str) -> Network {
  var declarations = List<Declaration>(), capacity: Capacity? = none
  for index, whole_line in text.trim_prefix("\u{feff}").lines() {
    line = index + 1
    content = without_comment(whole_line, line)
    match content.words().list() {
      [] => {}
      ["capacity", amount] => {
        if capacity is not none {
          fail Mistake { line, message: "the capacity is given twice" }
        }

        capacity = parse_capacity(amount, line)
      }
      else => declarations.push(parse_declaration(content, line))
    }
  }

  connect(declarations, capacity else default_capacity())
}

fn without_comment(text: Str, line: Int) -> Str {
  (content, some(comment)) = text.cut('#') else return text

  // Otherwise `lab#1, right` would be read as `lab`.
  if content.bytes.last() is some(byte) and not byte.is_space() {
    message = "a name can't have a # in it, and a comment needs a space before its #"
    fail Mistake { line, message }
  }

  // An editor may show what follows one of these as a line of its own.
  if comment.trim_end().chars.any(char => is_line_break(char)) {
    fail Mistake { line, message: "a line has to end with LF or CR LF" }
  }

  content
}

fn is_line_break(char: Char) -> Bool {
  char is '\r' | '\u{b}' | '\u{c}' | '\u{85}' | '\u{2028}' | '\u{2029}'
}

fn parse_declaration(content: Str, line: Int) -> Declaration {
  (head, tail) = content.cut_text("->")
  [word, name] = head.words().list()
    else fail Mistake { line, message: "expected a line such as 'split fork -> left, right'" }

  kind = Kind.from_name(word) else fail Mistake {
    line,
    message: "expected input, split, merge or output, but found '{word}'",
  }

  machine = Machine { name: parse_name(name, line), kind }
  var targets = List<Target>()
  if tail is some(names) {
    for target in names.split(',') { targets.push(parse_target(target, line)) }
  }

  Declaration { line, machine, targets }
}

fn parse_target(text: Str, line: Int) -> Target {
  (name, amount) = text.cut('@')
  capacity: Capacity? = if amount is some(given) {
    parse_capacity(given.trim(), line)
  } else {
    none
  }

  Target { name: parse_name(name.trim(), line), capacity }
}

fn parse_name(name: Str, line: Int) -> Text {
  if name.is_empty() { fail Mistake { line, message: "a name is missing" } }
  if not is_one_word(name) {
    fail Mistake { line, message: "'{name}' isn't a name: use one word, without , @ or >" }
  }

  name
}

// Whether a name is safe to print, and would be read whole from a line of wiring.
pub fn is_one_word(name: Str) -> Bool {
  for char in name.chars {
    if char is ',' | '@' | '>' | '#' or char.is_space() or char.is_unsafe_to_print() {
      return false
    }
  }

  true
}

fn parse_capacity(text: Str, line: Int) -> Capacity {
  if Fraction.parse(text) is some(amount) and not amount.is_zero() { return amount }
  fail Mistake { line, message: "a capacity is a number above 0, such as 60, 7.5 or 40/3" }
}

fn connect(declarations: [Declaration], capacity: Capacity) -> Network {
  var positions = Map<Text, Size>()
  for at, declaration in declarations {
    name = declaration.machine.name
    if positions.get(name) is some(first) {
      message = "'{name}' is already on line {declarations[first].line}"
      fail Mistake { line: declaration.line, message }
    }

    positions[name] = at
  }

  var belts = List<Belt>()
  for from, declaration in declarations {
    for target in declaration.targets {
      to = positions.get(target.name)
        else fail Mistake { line: declaration.line, message: "no machine is named '{target.name}'" }

      belts.push(Belt { from, to, capacity: target.capacity })
    }
  }

  machines = declarations.map(declaration => declaration.machine)
  Network(machines, belts, capacity) catch fault { fail explain(fault, declarations) }
}

fn explain(fault: Fault, declarations: [Declaration]) -> Mistake {
  match fault {
    :no_input => Mistake { line: none, message: "the network has no input" }
    :second_input(at) => Mistake {
      line: declarations[at].line,
      message: "there's already an input",
    }
    :belts_out(at, count) => wrong_belts(declarations[at], "feeds", count)
    :belts_in(at, count) => wrong_belts(declarations[at], "takes", count)
  }
}

fn wrong_belts(declaration: Declaration, verb: Str, count: Int) -> Mistake {
  machine = declaration.machine
  message = "'{machine.name}' {verb} {count.with_noun("belt", "belts")}, but {machine.kind.rule}"
  Mistake { line: declaration.line, message }
}

pub fn write(network: Network) -> Text {
  var text = "capacity {network.capacity.exact()}\n"
  for at, belts in network.belts_by_source() {
    machine = network.machines[at]
    text.add("{machine.kind.name} {machine.name}")
    for nth, belt in belts {
      text.add(if nth == 0 { " -> " } else { ", " })
      text.add(network.machines[belt.to].name)
      if belt.capacity is some(capacity) { text.add(" @{capacity.exact()}") }
    }

    text.add("\n")
  }

  text
}
