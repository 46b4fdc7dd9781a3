// The command line. This is the only module that reads or prints anything.
import cli
import io
import system
import ./wiring

// Checks networks of conveyor belts, splitters and mergers.
data Options { command: Command }

type Command =
  | check(file: cli.FileOrDash)  // check the network in a file, or - for standard input

Options is cli.Cli { command as "COMMAND" }

const bad_input: u8 = 2
const lost_output: u8 = 3

fn main() -> u8 {
  options = cli.read<Options>("conveyor") catch e { return cli.report(e) }
  match options.command {
    :check(file) => check(file)
  }
}

fn check(file: cli.FileOrDash) -> u8 {
  reader = io.reader_or_stdin(file.path()) catch e { return complain(bad_input, "{e}") }
  bytes = reader.read_all() catch e { return complain(bad_input, "{e}") }
  text = bytes.utf8() else return complain(bad_input, "the network isn't UTF-8 text")
  network = wiring.parse(text) catch mistake {
    place = if mistake.line is some(line) { "line {line}: " } else { "" }
    return complain(bad_input, "{place}{mistake.message}")
  }

  print(wiring.write(network), 0)
}

fn print(text: Str, exit_code: u8) -> u8 {
  io.with_stdout(add => add(text)) catch e {
    return complain(lost_output, "the output is incomplete: {e}")
  }

  exit_code
}

fn complain(exit_code: u8, message: Str) -> u8 {
  io.report(exit_code, "conveyor: {system.unquoted_line(message)}")
}
