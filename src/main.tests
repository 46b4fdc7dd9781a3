// Runs the real main on a simulated machine. The help and repeated options are tested here, and
// each command and each option has a file in end_to_end/.
import server/scenarios { CommandResult, run_command }

pub const halves = """
  capacity 60
  input ore -> gate
  merge gate -> fork
  split fork -> left, right, gate
  output left
  output right

  """

pub const halves_report = """
  Wiring
    capacity 60
    input ore -> gate
    merge gate -> fork
    split fork -> left, right, gate
    output left
    output right

  Belts at an input rate of 40
    belt           share of input  load  capacity
    ore -> gate    1               40    60
    gate -> fork   3/2             60    60        full
    fork -> left   1/2             20    60
    fork -> right  1/2             20    60
    fork -> gate   1/2             20    60

  Outputs
    output  share of input  rate
    left    1/2             20
    right   1/2             20

  Highest safe input rate: 40, limited by gate -> fork.

  """

pub fn with_tool(scene: fn()) {
  scenarios.run(main, autostart: false, files: [("halves", halves)], scene)
}

pub fn refused(message: Str) -> CommandResult {
  CommandResult { exit_code: 2, stderr: "conveyor: {message}\n" }
}

test "the help for build lists its options, and doesn't say that --names can be repeated"
    with scenarios {
  stdout = """
    usage: conveyor build [options] RATIO
    build a network for a ratio such as 2:5 or 1:2:4, or a share such as 2/7
      -r, --rate RATE      show the loads at this input rate, in place of the highest safe one
      -c, --capacity RATE  what a belt can carry, unless it has its own capacity (default: 60)
      -m, --merger N       the most belts that a merger can take, 2 or more (default: no limit)
      -f, --full           take a full belt, by joining returned goods after the first splitter
      -n, --names NAMES    name the outputs, in the ratio's order, as in gears,plates
      -w, --wiring         print only the wiring, which check can read
      -h, --help

    """

  with_tool(() => {
    expect run_command(each("build --help", "help build")) == CommandResult { stdout }
  })
}

test "the help for check lists just the options that it shares with build" with scenarios {
  stdout = """
    usage: conveyor check [options] FILE
    check the network in a file, or - for standard input
      -r, --rate RATE      show the loads at this input rate, in place of the highest safe one
      -c, --capacity RATE  what a belt can carry, unless it has its own capacity (default: 60)
      -m, --merger N       the most belts that a merger can take, 2 or more (default: no limit)
      -h, --help

    """

  with_tool(() => {
    expect run_command("check --help") == CommandResult { stdout }
  })
}

test "of a repeated --rate, --capacity or --merger, the last counts" with scenarios {
  command = each("build 1/19", "check -")
  option = each("--rate", "--capacity", "--merger")
  input = "input a -> s\nsplit s -> m, m, m\nmerge m -> b\noutput b"
  with_tool(() => {
    last = run_command("{command} {option} 2", input: input)
    expect last.exit_code != 2 and last != run_command("{command} {option} 3", input: input)
    expect run_command("{command} {option} 3 {option} 2", input: input) == last
  })
}

test "a repeated --full or --wiring is harmless, and --names may come between repeats"
    with scenarios {
  stdout = "capacity 45\ninput in -> s1\nsplit s1 -> gears, plates\noutput gears\noutput plates\n"
  with_tool(() => {
    expect run_command("build 1:1 -c 30 -w -n gears,plates -c 45 -w") == CommandResult { stdout }
    expect run_command("build 2/7 -f --full") == run_command("build 2/7 -f")
  })
}
