// Wires a planned tree as it is with no options: an entrance if any parts are spare, the splitters
// a row at a time, and then the outputs, each behind a merger if it has several belts.
import big { Nat }
import ./draft { Draft, Role }
import ./fraction { divide_exactly }
import ./ratio { Ratio }
import ./tree { Tree }

pub fn wire(ratio: Ratio, tree: Tree) -> Draft {
  has_entrance = not tree.spare.is_zero()
  var draft = Draft()
  draft.add(:input, [])
  if has_entrance { draft.add(:entrance, [:input]) }

  dealt = add_splitters(edit draft, if has_entrance { :entrance } else { :input }, ratio, tree)
  if has_entrance { draft.connect(dealt.spare.belts, :entrance) }
  add_outputs(edit draft, dealt.outputs)
  draft
}

// How many of the tree's parts a destination is still owed, and the belts that it has been dealt. A
// belt that leads nowhere yet is known by the machine that it leaves.
type Destination { owed: Nat, belts: List<Role> = [] }
type Destinations { outputs: List<Destination>, spare: Destination }

// Deals out each row's belts, and gives those that are still loose a splitter in the next row.
fn add_splitters(edit draft: Draft, root: Role, ratio: Ratio, tree: Tree) -> Destinations {
  var destinations = Destinations {
    outputs: ratio.parts.map(part => Destination { owed: part }),
    spare: Destination { owed: tree.spare },
  }

  var loose = Deque<Role>(), belt_size = tree.parts, splitter_count = 0
  loose.push_back(root)
  destinations.deal(edit loose, belt_size)
  for ways in tree.rows {
    for source in replace(edit loose, Deque()) {
      splitter_count += 1
      splitter = Role.splitter(splitter_count)
      draft.add(splitter, [source])
      for _ in 0..ways { loose.push_back(splitter) }
    }

    belt_size = divide_exactly(belt_size, Nat.from_u64(ways))
    destinations.deal(edit loose, belt_size)
  }

  destinations
}

// The outputs choose first, in order, which decides the printed wiring.
fn Destinations.deal(edit self, edit loose: Deque<Role>, belt_size: Nat) {
  for edit output in @outputs { output.take_belts(edit loose, belt_size) }
  @spare.take_belts(edit loose, belt_size)
}

// Takes as many loose belts as it's still owed in full.
fn Destination.take_belts(edit self, edit loose: Deque<Role>, belt_size: Nat) {
  while @owed.checked_sub(belt_size) is some(rest) {
    @owed = rest
    @belts.push(loose.pop_front() else panic("more is owed than the loose belts carry"))
  }
}

// The mergers are all connected first, so a splitter's line names them before any output.
fn add_outputs(edit draft: Draft, outputs: [Destination]) {
  for nth, output in outputs {
    if output.needs_merger() { draft.add(:merger(nth + 1), output.belts) }
  }

  for nth, output in outputs {
    if output.needs_merger() {
      draft.add(:output(nth + 1), [:merger(nth + 1)])
    } else {
      draft.add(:output(nth + 1), output.belts)
    }
  }
}

fn Destination.needs_merger(self) -> Bool { @belts.size > 1 }
