// These tests go by the printed report, as the user would.
import ./flow { solve }
import ./samples { Stations, network_of }

// The cells of each row below the headings of the table whose title starts like this.
fn rows_of(report: Str, title: Str) -> List<List<Text>> {
  body = report.cut_text("\n{title}").1 else return []
  body.cut_text("\n\n").0.lines()[2..].map(line => {
    line.split_text("  ").filter(cell => not cell.is_blank()).map(cell => "{cell.trim()}")
  })
}

// Reads "52.5", or the fraction in "2/3 (0.666...)".
fn number(cell: Str) -> Fraction { Fraction.parse(cell.cut(' ').0) else panic("not a number") }

fn rate_of(sevenths: u16) -> Fraction { number("{sevenths}/7") }

test "the printed loads balance at every machine" (stations: Stations, sevenths: u16) {
  network = network_of(stations)
  rate = rate_of(sevenths)
  text = describe(solve(network), rate).text
  belts = rows_of(text, "Belts")
  outputs = rows_of(text, "Outputs")
  expect belts.size == network.belts.size
  expect outputs.map(row => row[0])
    == network.machines.filter(machine => machine.kind == :output).map(machine => machine.name)

  for machine in network.machines {
    var arriving = if machine.kind == :input { rate } else { Fraction.whole(0) }
    for row in belts {
      if row[0].ends_with(" -> {machine.name}") and row[1] != "jammed" {
        arriving = arriving.plus(number(row[2]))
      }
    }

    leaving = belts.filter(row => row[0].starts_with("{machine.name} -> "))
    for row in leaving {
      if row[1] == "jammed" { continue }
      expect number(row[2]).times(Fraction.whole(u64(leaving.size))) == arriving
      expect number(row[1]).times(rate) == number(row[2])
    }

    if outputs.first_where(row => row[0] == machine.name) is some(row) {
      expect number(row[2]) == arriving and number(row[1]).times(rate) == arriving
    }
  }
}
