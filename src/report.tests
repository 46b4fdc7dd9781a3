// These tests go by the printed report, as the user would.
import ./flow { solve }
import ./samples { Sketch, Stations, at_most, network_of, sketched }

// The cells of each row below the headings of the table whose title starts like this.
fn rows_of(report: Str, title: Str) -> List<List<Text>> {
  body = report.cut_text("\n{title}").1 else return []
  body.cut_text("\n\n").0.lines()[2..].map(line => {
    line.split_text("  ").filter(cell => not cell.is_blank()).map(cell => "{cell.trim()}")
  })
}

// Reads "52.5", or the fraction in "2/3 (0.666...)".
fn number_in(cell: Str) -> Fraction { Fraction.parse(cell.cut(' ').0) else panic("not a number") }

fn rate_of(sevenths: u16) -> Fraction { number_in("{sevenths}/7") }

test "the printed loads balance at every machine" (
  stations: Stations,
  sketch: Sketch,
  sevenths: u16,
) {
  network = each(network_of(stations), sketched(sketch))
  rate = rate_of(sevenths)
  text = describe(solve(network), rate, limit: none).text
  belts = rows_of(text, "Belts")
  outputs = rows_of(text, "Outputs")
  expect belts.size == network.belts.size
  expect outputs.map(row => row[0])
    == network.machines.filter(machine => machine.kind == :output).map(machine => machine.name)

  for machine in network.machines {
    var arriving = if machine.kind == :input { rate } else { Fraction.whole(0) }
    for row in belts {
      if row[0].ends_with(" -> {machine.name}") and row[1] != "jammed" {
        arriving = arriving.plus(number_in(row[2]))
      }
    }

    leaving = belts.filter(row => row[0].starts_with("{machine.name} -> "))
    for row in leaving {
      if row[1] == "jammed" { continue }
      expect number_in(row[2]).times(Fraction.whole(u64(leaving.size))) == arriving
      expect number_in(row[1]).times(rate) == number_in(row[2])
    }

    if outputs.first_where(row => row[0] == machine.name) is some(row) {
      expect number_in(row[2]) == arriving and number_in(row[1]).times(rate) == arriving
    }
  }
}

// The rest of each line that starts like this.
fn lines_after(report: Str, start: Str) -> List<Text> {
  report.lines().filter_map(line => line.strip_prefix(start).map(rest => "{rest}"))
}

test "the remarks and the overloads follow from the printed loads" (
  stations: Stations,
  sketch: Sketch,
  sevenths: u16,
) {
  network = each(network_of(stations), sketched(sketch))
  found = describe(solve(network), rate_of(sevenths), limit: none)
  var overloads = List<Text>()
  for at, row in rows_of(found.text, "Belts") {
    [name, _, load, capacity, ..] = row else continue
    expect number_in(capacity) == (network.belts[at].capacity else network.capacity)
    if number_in(load).is_above(number_in(capacity)) {
      expect row[4..] == ["OVERLOADED"]
      overloads.push("{name} needs to carry {load}, but its capacity is {capacity}.")
    } else {
      expect row[4..].join(" ") == if load == capacity { "full" } else { "" }
    }
  }

  expect lines_after(found.text, "Overload: ") == overloads
  expect found.is_sound == (overloads.is_empty() and lines_after(found.text, "Jam: ").is_empty())
}

test "the safe rate is limited by just the belts that it fills" (
  stations: Stations,
  sketch: Sketch,
  sevenths: u16,
) {
  flow = solve(each(network_of(stations), sketched(sketch)))
  text = describe(flow, none, limit: none).text
  [rate] = lines_after(text, "Belts at an input rate of ") else {
    expect text.ends_with("can never release it.\nNo input rate is safe, because of the jam.\n")
    return
  }

  belts = rows_of(text, "Belts")
  expect belts.all(row => not number_in(row[2]).is_above(number_in(row[3])))
  full = belts.filter(row => row[2] == row[3]).map(row => row[0])
  expect full.size > 0

  // The rate that's asked for changes the loads, but not the limit.
  last_line = "\nHighest safe input rate: {rate}, limited by {full.join(", ")}.\n"
  expect text.ends_with(last_line)
    and describe(flow, rate_of(sevenths), limit: none).text.ends_with(last_line)
}

test "belts that tie are all named as the limit" {
  network = wiring.parse("input a -> s\nsplit s -> b @30, c @31\noutput b\noutput c")
  expect describe(solve(network), none, limit: none).text
    .ends_with("rate: 60, limited by a -> s, s -> b.\n")
}

test "each jam gets a line, which leaves out the loop that only leads to it" {
  network = wiring.parse("""
    input a -> m
    merge m -> s
    split s -> m, t, u
    split t -> alone, n
    merge alone -> alone
    merge u -> n
    merge n -> fork
    split fork -> u, n
    """)

  expect lines_after(describe(solve(network), none, limit: none).text, "Jam: the loop through ")
    == [
      "alone takes in 1/4 of the input and can never release it.",
      "u, n, fork takes in 3/4 of the input and can never release it.",
    ]
}

test "a limit adds a line for each merger that's over it, and changes nothing else" (
  stations: Stations,
  sketch: Sketch,
  sevenths: u16,
) {
  flow = solve(each(network_of(stations), sketched(sketch)))
  plain = describe(flow, rate_of(sevenths), limit: none)
  belts = rows_of(plain.text, "Belts")
  for most in 2..=5 {
    var lines = plain.text.lines().map(line => "{line}\n"), is_sound = plain.is_sound
    for line in lines_after(plain.text, "  merge ") {
      name = line.cut(' ').0
      count = belts.count(row => row[0].ends_with(" -> {name}"))
      if count <= most { continue }
      complaint = "Too many belts: {name} takes {count}, but a merger can take {most}.\n"
      lines.insert(lines.size - 1, complaint)
      is_sound = false
    }

    expect describe(flow, rate_of(sevenths), at_most(most))
      == Report { text: lines.join(""), is_sound }
  }
}

test "a belt counts even if it's empty, is the merger's own or runs beside another" {
  network = wiring.parse("""
    merge z -> z
    input in -> s
    split s -> a, a
    merge a -> a
    split idle -> z, z, z
    """)

  expect describe(solve(network), none, at_most(2)).text.ends_with("""
    Jam: the loop through a takes in all of the input and can never release it.
    Too many belts: z takes 4, but a merger can take 2.
    Too many belts: a takes 3, but a merger can take 2.
    No input rate is safe, because of the jam.

    """)
}
