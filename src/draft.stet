// A built network while it's being wired. A machine is known by its role, which decides its name
// and where its line goes, so machines can be added in any order.
import ./network { Belt, Capacity, Machine, Network, in_wiring_order }

// The numbers count from 1.
pub type Role =
  | input
  | entrance     // joins the spare parts to the new goods
  | joiner(Int)  // with --full, joins them just before the splitter with this number
  | splitter(Int)
  | back         // with --full, gathers the spare belts
  | spread       // with --full, divides them as the first splitter does
  | merger(Int)  // gathers the belts for the output with this number
  | output(Int)

fn Role.machine(self) -> Machine {
  match self {
    :input => Machine { kind: :input, name: "in" }
    :entrance => Machine { kind: :merge, name: "entrance" }
    :joiner(number) => Machine { kind: :merge, name: "j{number}" }
    :splitter(number) => Machine { kind: :split, name: "s{number}" }
    :back => Machine { kind: :merge, name: "back" }
    :spread => Machine { kind: :split, name: "spread" }
    :merger(number) => Machine { kind: :merge, name: "m{number}" }
    :output(number) => Machine { kind: :output, name: "out{number}" }
  }
}

// The wiring's lines are sorted by this: a section, and then a place in that section.
fn Role.line_order(self) -> (Int, Int) {
  match self {
    :input => (0, 0)
    :entrance => (0, 1)
    :joiner(number) => (1, 2 * number - 1)
    :splitter(number) => (1, 2 * number)
    :back => (2, 0)
    :spread => (2, 1)
    :merger(number) => (3, number)
    :output(number) => (4, number)
  }
}

// A machine's line lists its belts in the order that they were connected.
pub type Draft { roles: List<Role>, belts: List<Connection> }
type Connection { from: Role, to: Role }

pub fn Draft.new() -> Draft { Draft { roles: [], belts: [] } }

// Adds a machine, with a belt to it from each of the sources.
pub fn Draft.add(edit self, role: Role, sources: [Role]) {
  @roles.push(role)
  @connect(sources, role)
}

pub fn Draft.connect(edit self, sources: [Role], to: Role) {
  for from in sources { @belts.push(Connection { from, to }) }
}

// Removes the belts that leave a machine.
pub fn Draft.disconnect(edit self, source: Role) { @belts.retain(belt => belt.from != source) }

// Removes a machine, and adds another that takes its belts and feeds none yet.
pub fn Draft.substitute(edit self, removed: Role, added: Role) {
  @roles.retain(role => role != removed)
  @disconnect(removed)
  @add_in_place_of(removed, added)
}

// Adds a merger that takes a machine's belts, and feeds that machine.
pub fn Draft.insert_before(edit self, target: Role, merger: Role) {
  @add_in_place_of(target, merger)
  @connect([merger], target)
}

// The belts are redirected and not connected again, so that each keeps its place in its line.
fn Draft.add_in_place_of(edit self, target: Role, added: Role) {
  @roles.push(added)
  for edit belt in @belts {
    if belt.to == target { belt.to = added }
  }
}

pub fn Draft.sources_of(self, role: Role) -> List<Role> {
  @belts.filter(belt => belt.to == role).map(belt => belt.from)
}

pub fn Draft.targets_of(self, role: Role) -> List<Role> {
  @belts.filter(belt => belt.from == role).map(belt => belt.to)
}

pub fn Draft.finish(take self, capacity: Capacity) -> Network {
  claim result.has_capacity(capacity)

  @roles.sort_by(role => role.line_order())
  positions = Positions(@roles)
  belts = @belts.map(belt => Belt { from: positions.find(belt.from), to: positions.find(belt.to) })
  Network(@roles.map(role => role.machine()), in_wiring_order(belts), capacity) catch _ {
    panic("the tree isn't a legal network")
  }
}

// Where each role is in a list of them. A Map would do, but makes a large build slower.
type Positions { by_section: List<List<Size?>> }

fn Positions.new(roles: [Role]) -> Positions {
  var by_section = List<List<Size?>>()
  for at, role in roles {
    (section, place) = role.line_order()
    by_section.grow_to(section + 1, [])
    by_section[section].grow_to(place + 1, none)
    by_section[section][place] = at
  }

  Positions { by_section }
}

fn Positions.find(self, role: Role) -> Size {
  (section, place) = role.line_order()
  @by_section[section][place] else panic("a belt's machine was never added")
}
