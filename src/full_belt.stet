// All that --full changes in a plain tree that has an entrance.
//
// The entrance's belt carries the returned goods as well as the new ones, so it's the first to
// fill. Here the returned goods get a splitter of their own, `spread`, which feeds the same
// machines as the first splitter. Each branch then gets what it did before, and no belt carries
// more than the input.
import ./draft { Draft, Role }

pub fn rewire(edit draft: Draft) {
  // The new goods go straight to the first splitter, so only the spare belts still reach the
  // entrance.
  draft.disconnect(:input)
  draft.connect([:input], :splitter(1))

  // `spread` takes the entrance's place. As a splitter, it needs several belts to be merged first.
  is_lone_belt = draft.sources_of(:entrance).size == 1
  draft.substitute(:entrance, :spread)
  if not is_lone_belt { draft.insert_before(:spread, :back) }

  for branch in draft.targets_of(:splitter(1)) {
    merger = merger_for(branch)
    if merger != branch { draft.insert_before(branch, merger) }
    draft.connect([:spread], merger)
  }
}

// The merger where a belt from the first splitter meets the one from `spread`.
fn merger_for(branch: Role) -> Role {
  match branch {
    :splitter(number) => :joiner(number)
    :output(number) | :merger(number) => :merger(number)
    else => panic("the first splitter feeds only splitters, outputs and their mergers")
  }
}
