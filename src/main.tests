// These tests run the real main on a simulated machine.
import server/scenarios { CommandResult, run_command }

pub const halves = """
  capacity 60
  input ore -> gate
  merge gate -> fork
  split fork -> left, right, gate
  output left
  output right

  """

pub const halves_report = """
  Wiring
    capacity 60
    input ore -> gate
    merge gate -> fork
    split fork -> left, right, gate
    output left
    output right

  Belts at an input rate of 40
    belt           share of input  load  capacity
    ore -> gate    1               40    60
    gate -> fork   3/2             60    60        full
    fork -> left   1/2             20    60
    fork -> right  1/2             20    60
    fork -> gate   1/2             20    60

  Outputs
    output  share of input  rate
    left    1/2             20
    right   1/2             20

  Highest safe input rate: 40, limited by gate -> fork.

  """

pub fn with_tool(scene: fn()) {
  scenarios.run(main, autostart: false, files: [("halves", halves)], scene)
}

pub fn refused(message: Str) -> CommandResult {
  CommandResult { exit_code: 2, stderr: "conveyor: {message}\n" }
}

test "--names renames the outputs, and not their mergers" with scenarios {
  stdout = """
    Ratio 2:5, with 3 splitters and 2 mergers.
    The tree sends 1 of its 8 equal parts back to the entrance.

    Wiring
      capacity 60
      input in -> entrance
      merge entrance -> s1
      split s1 -> s2, m2
      split s2 -> s3, gears
      split s3 -> entrance, m2
      merge m2 -> plates
      output gears
      output plates

    Belts at an input rate of 52.5
      belt            share of input  load  capacity
      in -> entrance  1               52.5  60
      entrance -> s1  8/7             60    60        full
      s1 -> s2        4/7             30    60
      s1 -> m2        4/7             30    60
      s2 -> s3        2/7             15    60
      s2 -> gears     2/7             15    60
      s3 -> entrance  1/7             7.5   60
      s3 -> m2        1/7             7.5   60
      m2 -> plates    5/7             37.5  60

    Outputs
      output  share of input  rate
      gears   2/7             15
      plates  5/7             37.5

    Highest safe input rate: 52.5, limited by entrance -> s1.

    """

  with_tool(() => {
    expect run_command("build 2:5 --names gears,plates") == CommandResult { stdout }
  })
}

test "outputs that aren't named keep their usual names" with scenarios {
  stdout = """
    capacity 60
    input in -> s1
    split s1 -> s2, out3
    split s2 -> m2, m2, gears
    merge m2 -> out2
    output gears
    output out2
    output out3

    """

  with_tool(() => {
    expect run_command("build 1:2:3 -n gears -w") == CommandResult { stdout }
  })
}

test "--names works on a lone share, with the other options" with scenarios {
  stdout = """
    capacity 120
    input in -> s1
    split s1 -> j2, m2.1
    merge j2 -> s2
    split s2 -> s3, Science
    split s3 -> spread, m2.1
    split spread -> j2, m2
    merge m2.1 -> m2
    merge m2 -> mall
    output Science
    output mall

    """

  with_tool(() => {
    expect run_command("build 2/7 -f -m 2 -c 120 -w --names ' Science , mall '")
      == CommandResult { stdout }
  })
}

test "a part of 0 takes a name, and an overload line uses the names" with scenarios {
  stdout = """
    Ratio 1:0:2, with 1 splitter and 1 merger.
    Nothing loops back.

    Wiring
      capacity 60
      input in -> s1
      split s1 -> m3, m3, wire
      merge m3 -> Zahnräder
      output wire
      output unused
      output Zahnräder

    Belts at an input rate of 120
      belt             share of input  load  capacity
      in -> s1         1               120   60        OVERLOADED
      s1 -> m3         1/3             40    60
      s1 -> m3         1/3             40    60
      s1 -> wire       1/3             40    60
      m3 -> Zahnräder  2/3             80    60        OVERLOADED

    Outputs
      output     share of input  rate
      wire       1/3             40
      unused     0               0
      Zahnräder  2/3             80

    Overload: in -> s1 needs to carry 120, but its capacity is 60.
    Overload: m3 -> Zahnräder needs to carry 80, but its capacity is 60.
    Highest safe input rate: 60, limited by in -> s1.

    """

  with_tool(() => {
    expect run_command("build 1:0:2 --names wire,unused,Zahnräder --rate 120")
      == CommandResult { exit_code: 1, stdout }
  })
}

test "the safe rate's line uses the names" with scenarios {
  stdout = """
    Ratio 0:1, with 0 splitters and 0 mergers.
    Nothing loops back.

    Wiring
      capacity 60
      input in -> smelter
      output idle
      output smelter

    Belts at an input rate of 60
      belt           share of input  load  capacity
      in -> smelter  1               60    60        full

    Outputs
      output   share of input  rate
      idle     0               0
      smelter  1               60

    Highest safe input rate: 60, limited by in -> smelter.

    """

  with_tool(() => {
    expect run_command("build 0:3 -n idle,smelter") == CommandResult { stdout }
  })
}

test "--names says what's wrong with a list that it can't use" with scenarios {
  command = each("build", "build --wiring")
  with_tool(() => {
    expect run_command("{command} 2/7 --names gears,plates,wire")
      == refused("--names: there are 3 names, but only 2 outputs")
    expect run_command("{command} 1:2:3 -n gears,,wire") == refused("--names: name 2 is empty")
    expect run_command("{command} 1:2:3 -n ''") == refused("--names: name 1 is empty")
    expect run_command("{command} 2:5 -n 'iron plates'")
      == refused("--names: 'iron plates' isn't a name: use one word, without @, > or #")
    expect run_command("{command} 2:5 -n out2")
      == refused("--names: two of the network's machines would be named 'out2'")
    expect run_command("{command} {each("2:5", "2/7")} -f -m 2 -n m2.1")
      == refused("--names: two of the network's machines would be named 'm2.1'")
  })
}

test "check agrees with build about wiring that has names" with scenarios {
  command = "build 3:0:4:6 -f -m 2 -n out3,output,入口入口入口"
  with_tool(() => {
    checked = run_command("check -", input: run_command("{command} --wiring").stdout)
    expect checked.exit_code == 0 and checked.stdout.contains("  out3          3/13 ")
    expect run_command(command).stdout.ends_with(checked.stdout)
  })
}

test "--names is only for build" with scenarios {
  with_tool(() => {
    result = run_command("check - --names gears", input: "input a -> b\noutput b\n")
    expect result.exit_code == 2 and result.stdout == "" and result.stderr.contains("--names")
  })
}

test "a second --names is refused, even with the same list" with scenarios {
  command = each(
    "build 1:2:3 -n gears -n plates",
    "build 2:5 --names gears,plates --full --names=gears,plates",
    "build 1:2:3 -wn gears -nplates",
  )

  with_tool(() => {
    expect run_command(command) == refused(
      "--names was given more than once: put all the names in one list, as in gears,plates"
    )
  })
}

// An option as it's typed, such as -c 2, -c2, --capacity 2 or --capacity=2.
type Spelling = short | short_joined | long | long_joined
type Amount = u8 where 2 <= it <= 4

type Setting =
  | names(count: Amount)
  | capacity(Amount)
  | rate(Amount)
  | merger(Amount)
  | full
  | wiring

data Typed { setting: Setting, spelling: Spelling }
type CommandLine = List<Typed> where it.size <= 6

// The names that are typed at this place in a command line. No other place has any of them.
fn names_at(place: Int, count: Int) -> List<Text> { List.filled_by(count, nth => "n{place}_{nth}") }

fn spelled(typed: Typed, place: Int) -> Text {
  (option, value): (Str, Text?) = match typed.setting {
    :names(count) => ("names", names_at(place, count).join(","))
    :capacity(amount) => ("capacity", "{amount}")
    :rate(amount) => ("rate", "{amount}")
    :merger(amount) => ("merger", "{amount}")
    :full => ("full", none)
    :wiring => ("wiring", none)
  }

  (name, gap) = match typed.spelling {
    :short => ("-{option[..1]}", " ")
    :short_joined => ("-{option[..1]}", "")
    :long => ("--{option}", " ")
    :long_joined => ("--{option}", "=")
  }

  if value is some(text) { "{name}{gap}{text}" } else { name }
}

fn build_with(options: [Typed]) -> CommandResult {
  words = List.filled_by(options.size, place => spelled(options[place], place))
  run_command("build 1:2:3:31 {words.join(" ")}")
}

test "every name that's typed is on its output, or else the command is refused" (
  options: CommandLine,
) with scenarios {
  with_tool(() => {
    result = build_with(options)
    if result.exit_code == 2 {
      expect result.stdout == ""
      return
    }

    outputs = result.stdout.lines().filter_map(line => line.trim().strip_prefix("output "))
    for place, typed in options {
      :names(count) = typed.setting else continue
      for nth, name in names_at(place, count) { expect outputs[nth] == name }
    }
  })
}

test "the help for build lists its options, and doesn't say that --names can be repeated"
    with scenarios {
  stdout = """
    usage: conveyor build [options] RATIO
    build a network for a ratio such as 2:5 or 1:2:4, or a share such as 2/7
      -r, --rate RATE      show the loads at this input rate, in place of the highest safe one
      -c, --capacity RATE  what a belt can carry, unless it has its own capacity (default: 60)
      -m, --merger N       the most belts that a merger can take, 2 or more (default: no limit)
      -f, --full           take a full belt, by joining returned goods after the first splitter
      -n, --names NAMES    name the outputs, in the ratio's order, as in gears,plates
      -w, --wiring         print only the wiring, which check can read
      -h, --help

    """

  with_tool(() => {
    expect run_command(each("build --help", "help build")) == CommandResult { stdout }
  })
}

test "the help for check lists just the options that it shares with build" with scenarios {
  stdout = """
    usage: conveyor check [options] FILE
    check the network in a file, or - for standard input
      -r, --rate RATE      show the loads at this input rate, in place of the highest safe one
      -c, --capacity RATE  what a belt can carry, unless it has its own capacity (default: 60)
      -m, --merger N       the most belts that a merger can take, 2 or more (default: no limit)
      -h, --help

    """

  with_tool(() => {
    expect run_command("check --help") == CommandResult { stdout }
  })
}

test "of a repeated --rate, --capacity or --merger, the last counts" with scenarios {
  command = each("build 1/19", "check -")
  option = each("--rate", "--capacity", "--merger")
  input = "input a -> s\nsplit s -> m, m, m\nmerge m -> b\noutput b"
  with_tool(() => {
    last = run_command("{command} {option} 2", input: input)
    expect last.exit_code != 2 and last != run_command("{command} {option} 3", input: input)
    expect run_command("{command} {option} 3 {option} 2", input: input) == last
  })
}

test "a repeated --full or --wiring is harmless, and --names may come between repeats"
    with scenarios {
  stdout = "capacity 45\ninput in -> s1\nsplit s1 -> gears, plates\noutput gears\noutput plates\n"
  with_tool(() => {
    expect run_command("build 1:1 -c 30 -w -n gears,plates -c 45 -w") == CommandResult { stdout }
    expect run_command("build 2/7 -f --full") == run_command("build 2/7 -f")
  })
}

test "names that only look alike are two names" with scenarios {
  (first, second) = each(("\u{e9}", "e\u{301}"), ("a", "a\u{200b}"))
  stdout =
    "capacity 60\ninput in -> s1\nsplit s1 -> {first}, {second}\noutput {first}\noutput {second}\n"
  with_tool(() => {
    expect run_command("build 1:1 -w -n {first},{second}") == CommandResult { stdout }
  })
}

test "whatever is joined to -n is its value" with scenarios {
  with_tool(() => {
    expect run_command("build 1:1 -w -n=a").stdout.contains("\noutput =a\n")
  })
}

test "--names may swap the outputs' usual names, and their mergers keep theirs" with scenarios {
  stdout = """
    capacity 60
    input in -> s1
    split s1 -> j2, m1, m2
    merge j2 -> s2
    split s2 -> s3, m3, m3
    split s3 -> back, back, m3
    merge back -> spread
    split spread -> j2, m1, m2
    merge m1 -> out2
    merge m2 -> out1
    merge m3 -> out3
    output out2
    output out1
    output out3

    """

  with_tool(() => {
    expect run_command("build 9:9:7 --full -w -n out2,out1") == CommandResult { stdout }
  })
}
