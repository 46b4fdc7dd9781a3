// A slow model of build's options. It edits the printed wiring by name, as one would by hand.
pub data Line { kind: Text, name: Text, targets: List<Text> }

// Leaves out the first line, which has the capacity.
pub fn lines_of(wiring: Str) -> List<Line> {
  wiring.lines()[1..].map(line => {
    words = line.replace(",", "").replace("->", "").words().map(word => "{word}")
    Line { kind: words[0], name: words[1], targets: words[2..] }
  })
}

fn position(lines: [Line], name: Str) -> Int {
  lines.find_where(line => line.name == name) else panic("no machine has that name")
}

fn merger(name: Str, target: Str) -> Line { Line { kind: "merge", name, targets: [target] } }

// The belts that lead to a machine, each as its line and its place in that line.
fn belts_into(lines: [Line], name: Str) -> List<(Int, Int)> {
  var belts = List<(Int, Int)>()
  for row, line in lines {
    for place, target in line.targets {
      if target == name { belts.push((row, place)) }
    }
  }

  belts
}

fn redirect(edit lines: [Line], belts: [(Int, Int)], name: Str) {
  for (row, place) in belts { lines[row].targets[place] = name }
}

fn redirect_all(edit lines: [Line], old_name: Str, name: Str) {
  belts = belts_into(lines, old_name)
  redirect(edit lines, belts, name)
}

pub fn with_chains(original: [Line], most: Int) -> List<Line> {
  var lines = copy original
  for line in original {
    var links = List<Line>(), room = most
    while belts_into(lines, line.name).size > room {
      name = "{line.name}.{links.size + 1}"
      belts = belts_into(lines, line.name)
      redirect(edit lines, belts[..room], name)
      if links.size > 0 { links[links.size - 1].targets = [name] }
      links.push(merger(name, line.name))
      room = most - 1
    }

    for link in links { lines.insert(position(lines, line.name), link) }
  }

  lines
}

pub fn for_a_full_belt(original: [Line]) -> List<Line> {
  spare_count = belts_into(original, "entrance").size - 1
  if spare_count < 1 { return original }

  var lines = original.filter(line => line.name != "entrance")
  lines[position(lines, "in")].targets = ["s1"]
  redirect_all(edit lines, "entrance", if spare_count == 1 { "spread" } else { "back" })
  for target in original[position(original, "s1")].targets {
    if target.starts_with("m") { continue }
    name = target.replace("s", "j").replace("out", "m")
    redirect_all(edit lines, target, name)
    lines.insert(position(lines, target), merger(name, target))
  }

  if spare_count > 1 { lines.push(merger("back", "spread")) }
  lines.push(Line { ..lines[position(lines, "s1")], name: "spread" })

  // The outputs' mergers go after the other machines, in order, and the outputs go last.
  lines.sorted_by(line => (line.kind == "output", line.name.trim_prefix("m").to_int() else 0))
}
