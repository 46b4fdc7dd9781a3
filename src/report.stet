// Describes a solved network: its wiring, its loads, and whether it's safe.
import big { Nat }
import unicode
import ./capacity { Strain, full_belts, overloaded_belts, overloads, safe_rate, strain }
import ./construct { Design }
import ./flow { Flow, Jam }
import ./fraction { Fraction }
import ./mergers { MergerLimit, Oversized }
import ./network { Belt, Network }
import ./ratio { Ratio }
import ./wiring

pub data Report { text: Text, is_sound: Bool }

// A network is sound if it has no jam, no merger with too many belts, and no overloaded belt at the
// rate that was asked for.
pub spec fn is_sound(flow: Flow, asked_rate: Fraction?, limit: MergerLimit?) -> Bool {
  not flow.is_jammed()
    and mergers.all_fit(flow.network, limit)
    and if asked_rate is some(rate) {
      every belt in flow.network.belts { not overloads(flow, belt, rate) }
    }
}

// Loads are shown at the rate that was asked for, or else at the highest safe one. With neither,
// there are only shares.
pub fn describe(flow: Flow, asked_rate: Fraction?, limit: MergerLimit?) -> Report {
  claim result.is_sound == is_sound(flow, asked_rate, limit)

  safe = safe_rate(flow)
  rate = asked_rate else safe
  at_rate = if rate is some(shown) { " at an input rate of {shown.readable()}" } else { "" }
  var text = section("Wiring", wiring.write(flow.network))
  text.add(section("Belts{at_rate}", belt_table(flow, rate)))
  if flow.network.machines.any(machine => machine.kind == :output) {
    text.add(section("Outputs", output_table(flow, rate)))
  }

  var problems = flow.jams().map(jam => jam_line(flow.network, jam))
  if rate is some(shown) {
    for belt in overloaded_belts(flow, shown) { problems.push(overload_line(flow, belt, shown)) }
  }

  if limit is some(most) {
    for merger in mergers.oversized(flow.network, most) {
      problems.push(oversized_line(flow.network, merger, most))
    }
  }

  for problem in problems { text.add("{problem}\n") }
  text.add("{safe_rate_line(flow, safe)}\n")
  Report { text, is_sound: problems.is_empty() }
}

pub fn describe_design(
  ratio: Ratio,
  design: Design,
  asked_rate: Fraction?,
  limit: MergerLimit?,
) -> Report {
  claim result.is_sound == is_sound(design.flow, asked_rate, limit)

  Design { tree, loop_back, flow } = design
  splitters = flow.network.all_of(:split).size.with_noun("splitter", "splitters")
  mergers = flow.network.all_of(:merge).size.with_noun("merger", "mergers")
  spare = "{tree.spare} of its {tree.parts} equal parts"
  returned = match loop_back {
    :nothing => "Nothing loops back."
    :to_entrance => "The tree sends {spare} back to the entrance."
    :to_branches => "The tree sends {spare} back to its first branches."
  }

  report = describe(flow, asked_rate, limit)
  Report {
    ..report,
    text: "Ratio {ratio}, with {splitters} and {mergers}.\n{returned}\n\n{report.text}",
  }
}

fn section(title: Str, body: Str) -> Text {
  var text = "{title}\n"
  for line in body.lines() { text.add("  {line}\n") }
  text + "\n"
}

fn belt_table(flow: Flow, rate: Fraction?) -> Text {
  jammed = Set.of(flow.jams().flat_map(jam => jam.machines))
  var rows: List<List<Text>> = [["belt", "share of input"]]
  if rate is not none { rows[0].append(["load", "capacity"]) }
  for belt in flow.network.belts {
    cells: List<Text> = if jammed.has(belt.from) {
      ["jammed"]
    } else {
      belt_cells(flow, belt, rate)
    }

    rows.push([belt_name(flow.network, belt)] + cells)
  }

  unicode.format_table(rows, [])
}

// A belt's share, and with a rate, its load, its capacity and any remark.
fn belt_cells(flow: Flow, belt: Belt, rate: Fraction?) -> List<Text> {
  claim shows_share(result[0], flow, flow.sent[belt.from])
  claim if rate is some(shown) {
    any load: Fraction {
      flow.is_at_rate(load, flow.sent[belt.from], shown) and result[1] == load.readable()
    }
  }

  var cells: List<Text> = [flow.share_on(belt).exact()]
  if rate is some(shown) {
    cells.append([flow.load_on(belt, shown).readable(), flow.network.capacity_of(belt).readable()])
    if remark(strain(flow, belt, shown)) is some(word) { cells.push(word) }
  }

  cells
}

spec fn shows_share(cell: [u8], flow: Flow, amount: Nat) -> Bool {
  any share: Fraction {
    share.equals(amount.value(), flow.supply.value()) and share.is_written_as(cell)
  }
}

table remark(level: Strain) -> Str? {
  :within     => none
  :full       => "full"
  :overloaded => "OVERLOADED"
}

fn output_table(flow: Flow, rate: Fraction?) -> Text {
  var rows: List<List<Text>> = [["output", "share of input"]]
  if rate is not none { rows[0].push("rate") }
  for at, machine in flow.network.machines {
    if machine.kind == :output { rows.push([machine.name] + output_cells(flow, at, rate)) }
  }

  unicode.format_table(rows, [])
}

// An output's share, and with a rate, how fast goods reach it.
fn output_cells(flow: Flow, output: Size, rate: Fraction?) -> List<Text> {
  claim shows_share(result[0], flow, flow.received[output])
  claim if rate is some(shown) {
    any delivery: Fraction {
      flow.is_at_rate(delivery, flow.received[output], shown) and result[1] == delivery.readable()
    }
  }

  var cells: List<Text> = [flow.share_into(output).exact()]
  if rate is some(shown) { cells.push(flow.rate_into(output, shown).readable()) }
  cells
}

fn jam_line(network: Network, jam: Jam) -> Text {
  names = jam.machines.map(at => network.machines[at].name).join(", ")
  portion = if jam.share == Fraction.whole(1) { "all" } else { jam.share.exact() }
  "Jam: the loop through {names} takes in {portion} of the input and can never release it."
}

fn overload_line(flow: Flow, belt: Belt, rate: Fraction) -> Text {
  name = belt_name(flow.network, belt)
  load = flow.load_on(belt, rate).readable()
  capacity = flow.network.capacity_of(belt).readable()
  "Overload: {name} needs to carry {load}, but its capacity is {capacity}."
}

fn oversized_line(network: Network, merger: Oversized, limit: MergerLimit) -> Text {
  name = network.machines[merger.machine].name
  "Too many belts: {name} takes {merger.belts}, but a merger can take {limit}."
}

fn safe_rate_line(flow: Flow, safe: Fraction?) -> Text {
  rate = safe else return "No input rate is safe, because of the jam."
  full = full_belts(flow, rate).map(belt => belt_name(flow.network, belt))
  "Highest safe input rate: {rate.readable()}, limited by {full.join(", ")}."
}

fn belt_name(network: Network, belt: Belt) -> Text {
  "{network.machines[belt.from].name} -> {network.machines[belt.to].name}"
}
