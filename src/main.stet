// The command line. This is the only module that reads or prints anything.
import cli
import io
import system
import ./construct
import ./flow { solve }
import ./fraction { Fraction }
import ./network { Capacity, default_capacity }
import ./ratio
import ./report { Report }
import ./wiring

// Builds networks of splitters that divide a belt in an exact ratio, and finds overloads and jams.
data Options {
  rate: Fraction?,      // show the loads at this input rate, in place of the highest safe one
  capacity: Capacity?,  // what a belt can carry, unless it has its own capacity (default: 60)
  command: Command,
}

type Command =
  // build a network for a ratio such as 2:5 or 1:2:4, or a share such as 2/7
  | build(ratio: Text, Build)
  | check(file: cli.FileOrDash)  // check the network in a file, or - for standard input

data Build {
  wiring: Bool,  // print only the wiring, which check can read
}

Build is cli.Cli { wiring as "-w --wiring" }

Options is cli.Cli {
  rate as "-r --rate RATE", capacity as "-c --capacity RATE", command as "COMMAND"
}

const jam_or_overload: u8 = 1
const bad_input: u8 = 2
const lost_output: u8 = 3

fn main() -> u8 {
  options = cli.read<Options>("conveyor") catch e { return cli.report(e) }
  match options.command {
    :build(target, how) => build(target, how, options)
    :check(file) => check(file, options)
  }
}

fn build(target: Str, how: Build, options: Options) -> u8 {
  if how.wiring and options.rate is not none {
    return complain(bad_input, "--wiring prints no loads, so it can't be used with --rate")
  }

  wanted = ratio.parse(target) catch problem { return complain(bad_input, problem.message) }
  design = construct.build(wanted, options.capacity else default_capacity())
  if how.wiring { return print(wiring.write(design.flow.network), 0) }
  print_report(report.describe_design(wanted, design, options.rate))
}

fn check(file: cli.FileOrDash, options: Options) -> u8 {
  reader = io.reader_or_stdin(file.path()) catch e { return complain(bad_input, "{e}") }
  bytes = reader.read_all() catch e { return complain(bad_input, "{e}") }
  text = bytes.utf8() else return complain(bad_input, "the network isn't UTF-8 text")
  var network = wiring.parse(text) catch mistake {
    place = if mistake.line is some(line) { "line {line}: " } else { "" }
    return complain(bad_input, "{place}{mistake.message}")
  }

  if options.capacity is some(capacity) { network.capacity = capacity }
  print_report(report.describe(solve(network), options.rate))
}

fn print_report(found: Report) -> u8 {
  print(found.text, if found.is_sound { 0 } else { jam_or_overload })
}

fn print(text: Str, exit_code: u8) -> u8 {
  io.with_stdout(add => add(text)) catch e {
    return complain(lost_output, "the output is incomplete: {e}")
  }

  exit_code
}

fn complain(exit_code: u8, message: Str) -> u8 {
  io.report(exit_code, "conveyor: {system.unquoted_line(message)}")
}
