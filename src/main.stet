// The command line. This is the only module that reads or prints anything.
import cli
import io
import system
import ./construct { Design }
import ./flow { Flow, solve }
import ./fraction { Fraction }
import ./mergers { MergerLimit }
import ./naming
import ./network { Capacity, default_capacity }
import ./ratio { Ratio }
import ./report { Report }
import ./wiring

// Builds networks of splitters that divide a belt in an exact ratio, and finds overloads and jams.
data Options {
  rate: Fraction?,       // show the loads at this input rate, in place of the highest safe one
  capacity: Capacity?,   // what a belt can carry, unless it has its own capacity (default: 60)
  merger: MergerLimit?,  // the most belts that a merger can take, 2 or more (default: no limit)
  command: Command,
}

type Command =
  // build a network for a ratio such as 2:5 or 1:2:4, or a share such as 2/7
  | build(ratio: Text, Build)
  | check(file: cli.FileOrDash)  // check the network in a file, or - for standard input

// The comment beside each field is its help.
data Build {
  full: Bool,  // take a full belt, by joining returned goods after the first splitter

  // There's one list, still unparsed, for each use of --names. Only one use is allowed, but cli
  // would silently keep the last of several if this weren't a List. As it is one, cli's help says
  // that the option can be repeated, so print_help takes those words out.
  name_lists: List<Text>,  // name the outputs, in the ratio's order, as in gears,plates

  wiring: Bool,  // print only the wiring, which check can read
}

Build is cli.Cli {
  full as "-f --full", name_lists as "-n --names NAMES", wiring as "-w --wiring"
}

Options is cli.Cli {
  rate as "-r --rate RATE"
  capacity as "-c --capacity RATE"
  merger as "-m --merger N"
  command as "COMMAND"
}

// The claims give these as the bare numbers that README.md promises. If they used the constants, a
// slip in one would change its claims too, and would still be proved.
const unsound_network: u8 = 1
const bad_input: u8 = 2
const lost_output: u8 = 3

fn main() -> u8 {
  // Once there's a report, the exit code says whether there's a jam, an overload or a merger with
  // too many belts.
  claim every report.describe(flow, rate, limit) returned _ {
    result
      == if io.with_stdout failed _ {
        3
      } else if report.is_sound(flow, rate, limit) {
        0
      } else {
        1
      }
  }

  // Output that's lost never looks like a success, even if it's only the wiring.
  claim if io.with_stdout failed _ { result == 3 }

  // A report is for the rate and the merger limit that were typed.
  claim before report.describe(_, rate, limit) {
    last cli.read<Options> returned options and rate == options.rate and limit == options.merger
  }

  // A command line that's understood is carried out, and its command chooses the exit code.
  claim cli.read<Options> failed _
    or (last build returned built and result == built)
    or (last check returned checked and result == checked)

  // Each command gets what was typed.
  claim before build(target, how, given) {
    last cli.read<Options> returned options
      and given == options
      and options.command is :build(typed, flags)
      and target == typed
      and how == flags
  }

  claim before check(_, given) { last cli.read<Options> returned options and given == options }

  options = cli.read<Options>("conveyor", prints_help: false) catch e {
    return if e.reason is :help { print_help(e.help) } else { cli.report(e) }
  }

  match options.command {
    :build(target, how) => build(target, how, options)
    :check(file) => check(file, options)
  }
}

// Prints cli's help, without the words that are wrong for `name_lists`.
fn print_help(lines: [LogLine]) -> u8 {
  for line in lines { Console.print("{line}".trim_suffix(" (can be repeated)")) }
  0
}

// Whether a solved network is all that was typed: it has the capacity, its mergers are within the
// limit, it takes a full belt if it should, and its outputs have the names and the ratio's shares.
// It goes by the text of the ratio and of every --names, so it covers reading them too. The 60 is
// README.md's, and is kept apart from default_capacity for the same reason as the exit codes.
spec fn is_as_asked(flow: Flow, target: Str, how: Build, options: Options) -> Bool {
  capacity = flow.network.capacity
  is_right_capacity = if options.capacity is some(typed) {
    capacity == typed
  } else {
    capacity.equals(60, 1)
  }

  is_right_capacity
    and flow.network.has_capacity(capacity)
    and mergers.all_fit(flow.network, options.merger)
    and (not how.full or construct.takes_a_full_belt(flow))
    and every list in how.name_lists {
      any names: List<Text> {
        naming.are_written_as(names, list) and naming.has_names(flow.network, names)
      }
    }
    and any wanted: Ratio {
      wanted.is_written_as(target) and construct.has_shares(flow, wanted)
    }
}

fn build(target: Str, how: Build, options: Options) -> u8 {
  // The network that's described or written is for the ratio and the options that were typed.
  claim before report.describe(flow, _, _) { is_as_asked(flow, target, how, options) }
  claim before wiring.write(network) {
    last naming.apply returned flow
      and identical(network, flow.network)
      and is_as_asked(flow, target, how, options)
  }

  // Without a report, 0 only means that the wiring was asked for, and 1 never comes.
  claim result == 2 or report.describe called or (how.wiring and result != 1)

  // It doesn't succeed without printing.
  claim if result == 0 { io.with_stdout returned _ }

  request = read_request(target, how, options) catch refusal {
    return complain(bad_input, refusal.message)
  }

  design = design_for(request) catch problem { return complain(bad_input, about_names(problem)) }
  if how.wiring { return print(wiring.write(design.flow.network), 0) }
  print_report(report.describe_design(request.ratio, design, options.rate, options.merger))
}

// The network that build was asked for.
type Request {
  ratio: Ratio,
  capacity: Capacity,
  is_full: Bool,
  limit: MergerLimit?,
  names: List<Text>,
}

type Refusal { message: Text }

// Refuses all that can be seen to be wrong before anything is built.
fn read_request(target: Str, how: Build, options: Options) -> Request {
  // A second list could be meant to add names or to replace them.
  if how.name_lists.size > 1 {
    fail Refusal {
      message: "--names was given more than once: put all the names in one list, as in gears,plates",
    }
  }

  if how.wiring and options.rate is not none {
    fail Refusal { message: "--wiring prints no loads, so it can't be used with --rate" }
  }

  wanted = ratio.parse(target) catch problem { fail Refusal { message: problem.message } }
  var names = List<Text>()
  if how.name_lists is [list] {
    names = naming.parse(list, wanted.parts.size) catch problem {
      fail Refusal { message: about_names(problem) }
    }
  }

  capacity = options.capacity else default_capacity()
  Request { ratio: wanted, capacity, is_full: how.full, limit: options.merger, names }
}

// Fails if a name is also another machine's, which only the finished network shows.
fn design_for(request: Request) -> Design {
  var design = construct.build(request.ratio, request.capacity, request.is_full, request.limit)
  design.flow = naming.apply(take design.flow, request.names)
  design
}

fn about_names(problem: naming.Problem) -> Text { "--names: {problem.message()}" }

fn check(file: cli.FileOrDash, options: Options) -> u8 {
  // The network that's described is the one that was read, but for any --capacity.
  claim before report.describe(flow, _, _) {
    last wiring.parse returned given
      and flow.network.machines == given.machines
      and flow.network.belts == given.belts
      and flow.network.capacity == (options.capacity else given.capacity)
  }

  // No network passes without a report.
  claim result == 2 or report.describe called

  reader = io.reader_or_stdin(file.path()) catch e { return complain(bad_input, "{e}") }
  bytes = reader.read_all() catch e { return complain(bad_input, "{e}") }
  text = bytes.utf8() else return complain(bad_input, "the network isn't UTF-8 text")
  var network = wiring.parse(text) catch mistake {
    place = if mistake.line is some(line) { "line {line}: " } else { "" }
    return complain(bad_input, "{place}{mistake.message}")
  }

  if options.capacity is some(capacity) { network.capacity = capacity }
  print_report(report.describe(solve(network), options.rate, options.merger))
}

fn print_report(found: Report) -> u8 {
  print(found.text, if found.is_sound { 0 } else { unsound_network })
}

fn print(text: Str, exit_code: u8) -> u8 {
  io.with_stdout(add => add(text)) catch e {
    return complain(lost_output, "the output is incomplete: {e}")
  }

  exit_code
}

fn complain(exit_code: u8, message: Str) -> u8 {
  io.report(exit_code, "conveyor: {system.unquoted_line(message)}")
}
