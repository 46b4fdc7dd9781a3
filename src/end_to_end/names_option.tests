// --names, which only build has.
import server/scenarios { CommandResult, run_command }
import ../main { refused, with_tool }
import ./command_lines { CommandLine, build_with, names_at }

test "--names renames the outputs, and not their mergers" with scenarios {
  stdout = """
    Ratio 2:5, with 3 splitters and 2 mergers.
    The tree sends 1 of its 8 equal parts back to the entrance.

    Wiring
      capacity 60
      input in -> entrance
      merge entrance -> s1
      split s1 -> s2, m2
      split s2 -> s3, gears
      split s3 -> entrance, m2
      merge m2 -> plates
      output gears
      output plates

    Belts at an input rate of 52.5
      belt            share of input  load  capacity
      in -> entrance  1               52.5  60
      entrance -> s1  8/7             60    60        full
      s1 -> s2        4/7             30    60
      s1 -> m2        4/7             30    60
      s2 -> s3        2/7             15    60
      s2 -> gears     2/7             15    60
      s3 -> entrance  1/7             7.5   60
      s3 -> m2        1/7             7.5   60
      m2 -> plates    5/7             37.5  60

    Outputs
      output  share of input  rate
      gears   2/7             15
      plates  5/7             37.5

    Highest safe input rate: 52.5, limited by entrance -> s1.

    """

  with_tool(() => {
    expect run_command("build 2:5 --names gears,plates") == CommandResult { stdout }
  })
}

test "--names leaves the outputs that it doesn't name with their usual names" with scenarios {
  stdout = """
    capacity 60
    input in -> s1
    split s1 -> s2, out3
    split s2 -> m2, m2, gears
    merge m2 -> out2
    output gears
    output out2
    output out3

    """

  with_tool(() => {
    expect run_command("build 1:2:3 -n gears -w") == CommandResult { stdout }
  })
}

test "--names may swap the outputs' usual names, and their mergers keep theirs" with scenarios {
  stdout = """
    capacity 60
    input in -> s1
    split s1 -> j2, m1, m2
    merge j2 -> s2
    split s2 -> s3, m3, m3
    split s3 -> back, back, m3
    merge back -> spread
    split spread -> j2, m1, m2
    merge m1 -> out2
    merge m2 -> out1
    merge m3 -> out3
    output out2
    output out1
    output out3

    """

  with_tool(() => {
    expect run_command("build 9:9:7 --full -w -n out2,out1") == CommandResult { stdout }
  })
}

test "--names works on a lone share, with --full, --merger, --capacity and --wiring"
    with scenarios {
  stdout = """
    capacity 120
    input in -> s1
    split s1 -> j2, m2.1
    merge j2 -> s2
    split s2 -> s3, Science
    split s3 -> spread, m2.1
    split spread -> j2, m2
    merge m2.1 -> m2
    merge m2 -> mall
    output Science
    output mall

    """

  with_tool(() => {
    expect run_command("build 2/7 -f -m 2 -c 120 -w --names ' Science , mall '")
      == CommandResult { stdout }
  })
}

test "--names names a part of 0, and an overload line uses the names" with scenarios {
  stdout = """
    Ratio 1:0:2, with 1 splitter and 1 merger.
    Nothing loops back.

    Wiring
      capacity 60
      input in -> s1
      split s1 -> m3, m3, wire
      merge m3 -> Zahnräder
      output wire
      output unused
      output Zahnräder

    Belts at an input rate of 120
      belt             share of input  load  capacity
      in -> s1         1               120   60        OVERLOADED
      s1 -> m3         1/3             40    60
      s1 -> m3         1/3             40    60
      s1 -> wire       1/3             40    60
      m3 -> Zahnräder  2/3             80    60        OVERLOADED

    Outputs
      output     share of input  rate
      wire       1/3             40
      unused     0               0
      Zahnräder  2/3             80

    Overload: in -> s1 needs to carry 120, but its capacity is 60.
    Overload: m3 -> Zahnräder needs to carry 80, but its capacity is 60.
    Highest safe input rate: 60, limited by in -> s1.

    """

  with_tool(() => {
    expect run_command("build 1:0:2 --names wire,unused,Zahnräder --rate 120")
      == CommandResult { exit_code: 1, stdout }
  })
}

test "--names shows in the safe rate's line" with scenarios {
  stdout = """
    Ratio 0:1, with 0 splitters and 0 mergers.
    Nothing loops back.

    Wiring
      capacity 60
      input in -> smelter
      output idle
      output smelter

    Belts at an input rate of 60
      belt           share of input  load  capacity
      in -> smelter  1               60    60        full

    Outputs
      output   share of input  rate
      idle     0               0
      smelter  1               60

    Highest safe input rate: 60, limited by in -> smelter.

    """

  with_tool(() => {
    expect run_command("build 0:3 -n idle,smelter") == CommandResult { stdout }
  })
}

test "--names gives wiring that check reports on just as build does" with scenarios {
  command = "build 3:0:4:6 -f -m 2 -n out3,output,入口入口入口"
  with_tool(() => {
    checked = run_command("check -", input: run_command("{command} --wiring").stdout)
    expect checked.exit_code == 0 and checked.stdout.contains("  out3          3/13 ")
    expect run_command(command).stdout.ends_with(checked.stdout)
  })
}

test "--names takes names that only look alike as two" with scenarios {
  (first, second) = each(("\u{e9}", "e\u{301}"), ("a", "a\u{200b}"))
  stdout =
    "capacity 60\ninput in -> s1\nsplit s1 -> {first}, {second}\noutput {first}\noutput {second}\n"
  with_tool(() => {
    expect run_command("build 1:1 -w -n {first},{second}") == CommandResult { stdout }
  })
}

test "--names, as -n, takes whatever is joined to it as its value" with scenarios {
  with_tool(() => {
    expect run_command("build 1:1 -w -n=a").stdout.contains("\noutput =a\n")
  })
}

test "--names says what's wrong with a list that it can't use" with scenarios {
  command = each("build", "build --wiring")
  with_tool(() => {
    expect run_command("{command} 2/7 --names gears,plates,wire")
      == refused("--names: there are 3 names, but only 2 outputs")
    expect run_command("{command} 1:2:3 -n gears,,wire") == refused("--names: name 2 is empty")
    expect run_command("{command} 1:2:3 -n ''") == refused("--names: name 1 is empty")
    expect run_command("{command} 2:5 -n 'iron plates'")
      == refused("--names: 'iron plates' isn't a name: use one word, without @, > or #")
    expect run_command("{command} 2:5 -n out2")
      == refused("--names: two of the network's machines would be named 'out2'")
    expect run_command("{command} {each("2:5", "2/7")} -f -m 2 -n m2.1")
      == refused("--names: two of the network's machines would be named 'm2.1'")
  })
}

test "--names is refused a second time, even with the same list" with scenarios {
  command = each(
    "build 1:2:3 -n gears -n plates",
    "build 2:5 --names gears,plates --full --names=gears,plates",
    "build 1:2:3 -wn gears -nplates",
  )

  with_tool(() => {
    expect run_command(command) == refused(
      "--names was given more than once: put all the names in one list, as in gears,plates"
    )
  })
}

test "--names is only for build" with scenarios {
  with_tool(() => {
    result = run_command("check - --names gears", input: "input a -> b\noutput b\n")
    expect result.exit_code == 2 and result.stdout == "" and result.stderr.contains("--names")
  })
}

test "--names puts every typed name on its output, or else the command is refused" (
  options: CommandLine,
) with scenarios {
  with_tool(() => {
    result = build_with(options)
    if result.exit_code == 2 {
      expect result.stdout == ""
      return
    }

    outputs = result.stdout.lines().filter_map(line => line.trim().strip_prefix("output "))
    for place, typed in options {
      :names(count) = typed.option else continue
      for nth, name in names_at(place, count) { expect outputs[nth] == name }
    }
  })
}
