// --capacity, with both commands.
import server/scenarios { CommandResult, run_command, write_file }
import ../main { with_tool }

test "check --capacity replaces the network's, but not a belt's own" with scenarios {
  with_tool(() => {
    expect run_command("check halves -c 10").stdout.contains("safe input rate: 20/3 (6.666...),")
    expect run_command("check - -c 10", input: "input a -> b @99\noutput b").stdout
      .contains("safe input rate: 99,")
  })
}

test "check --capacity keeps a file's order and its belts' own capacities" with scenarios {
  level = """
    # Level 4
    capacity 100
    output left
    input ore -> gate   # from the mine
    merge gate -> fork @67.5
    split fork -> left, right, gate
    output right
    merge idle -> idle @1/3

    """

  stdout = """
    Wiring
      capacity 45
      output left
      input ore -> gate
      merge gate -> fork @135/2
      split fork -> left, right, gate
      output right
      merge idle -> idle @1/3

    Belts at an input rate of 45
      belt           share of input  load  capacity
      ore -> gate    1               45    45              full
      gate -> fork   3/2             67.5  67.5            full
      fork -> left   1/2             22.5  45
      fork -> right  1/2             22.5  45
      fork -> gate   1/2             22.5  45
      idle -> idle   0               0     1/3 (0.333...)

    Outputs
      output  share of input  rate
      left    1/2             22.5
      right   1/2             22.5

    Highest safe input rate: 45, limited by ore -> gate, gate -> fork.

    """

  with_tool(() => {
    write_file("level.txt", level.replace("\n", "\r\n"))
    expect run_command("check level.txt --capacity 45") == CommandResult { stdout }
  })
}

test "build --capacity sets the highest --rate that is safe" (capacity: u8) with scenarios {
  // The belt after the entrance carries 8/7 of the input.
  command = "build 2:5 --capacity {Int(capacity) * 8 + 8} --rate {Int(capacity) * 7 + 7}"
  with_tool(() => {
    expect run_command(command).exit_code == 0
    expect run_command("{command}.000000000000000000001").exit_code == 1
  })
}

test "--capacity has to be a number above 0" with scenarios {
  with_tool(() => {
    result = run_command("check halves {each("-c 0", "-c x")}")
    expect result.exit_code == 2 and result.stdout == "" and result.stderr.contains("must be")
  })
}
