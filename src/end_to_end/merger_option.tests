// --merger, with both commands. full_option.tests has the chains in networks that --full gives.
import server/scenarios { CommandResult, run_command, write_file }
import ../main { with_tool }

test "check --merger names a merger with too many belts, after any overloads" with scenarios {
  level = """
    input ore -> s
    split s -> m, m, t
    split t -> m, side
    merge idle -> m
    merge m -> main @45
    output main
    output side

    """

  stdout = """
    Wiring
      capacity 60
      input ore -> s
      split s -> m, m, t
      split t -> m, side
      merge idle -> m
      merge m -> main @45
      output main
      output side

    Belts at an input rate of 60
      belt       share of input  load  capacity
      ore -> s   1               60    60        full
      s -> m     1/3             20    60
      s -> m     1/3             20    60
      s -> t     1/3             20    60
      t -> m     1/6             10    60
      t -> side  1/6             10    60
      idle -> m  0               0     60
      m -> main  5/6             50    45        OVERLOADED

    Outputs
      output  share of input  rate
      main    5/6             50
      side    1/6             10

    Overload: m -> main needs to carry 50, but its capacity is 45.
    Too many belts: m takes 4, but a merger can take 3.
    Highest safe input rate: 54, limited by m -> main.

    """

  with_tool(() => {
    write_file("level.txt", level)
    expect run_command("check level.txt --merger 3 --rate 60")
      == CommandResult { exit_code: 1, stdout }
  })
}

test "check --merger fails for too many belts alone, and not for just enough" with scenarios {
  network = "input a -> s\nsplit s -> m, m, m\nmerge m -> b\noutput b"
  with_tool(() => {
    expect run_command("check - -m 2", input: network).exit_code == 1

    plain = run_command("check -", input: network)
    expect plain.exit_code == 0
    expect run_command("check - -m 3", input: network) == plain
    expect run_command("check - -m {"9".repeat(30)}", input: network) == plain
  })
}

test "build --merger makes a chain of the entrance" with scenarios {
  stdout = """
    capacity 60
    input in -> entrance.1
    merge entrance.1 -> entrance.2
    merge entrance.2 -> entrance
    merge entrance -> s1
    split s1 -> s2, m2
    split s2 -> s3, m2
    split s3 -> s4, entrance.1
    split s4 -> entrance.2, entrance, out1
    merge m2 -> out2
    output out1
    output out2

    """

  with_tool(() => {
    expect run_command("build 1/19 -m 2 --wiring") == CommandResult { stdout }
  })
}

test "build --merger counts the mergers in its chains" with scenarios {
  with_tool(() => {
    result = run_command("build 1/19 -m 2")
    expect result.exit_code == 0
    expect result.stdout.starts_with("Ratio 1:18, with 4 splitters and 4 mergers.\n")
  })
}

test "build --merger changes nothing if no merger is over the limit" with scenarios {
  limit = each("8", "9223372036854775807", "9223372036854775808", "18446744073709551618")
  with_tool(() => {
    expect run_command("build 1/1000 -m {limit}") == run_command("build 1/1000")
  })
}

test "--merger has to be a whole number, 2 or more" with scenarios {
  command = each("build 2/7 --merger", "check halves -m")
  with_tool(() => {
    result = run_command("{command} {each("1", "0", "-3", "2.5", "3.0", "6/2", "+3", "x", "")}")
    expect result.exit_code == 2 and result.stdout == ""
    expect result.stderr.lines()[0].contains("--merger")
  })
}
