// The build command. Tests of its options are in each option's file.
import server/scenarios { CommandResult, run_command }
import ../main { refused, with_tool }

const two_sevenths = """
  Ratio 2:5, with 3 splitters and 2 mergers.
  The tree sends 1 of its 8 equal parts back to the entrance.

  Wiring
    capacity 60
    input in -> entrance
    merge entrance -> s1
    split s1 -> s2, m2
    split s2 -> s3, out1
    split s3 -> entrance, m2
    merge m2 -> out2
    output out1
    output out2

  Belts at an input rate of 52.5
    belt            share of input  load  capacity
    in -> entrance  1               52.5  60
    entrance -> s1  8/7             60    60        full
    s1 -> s2        4/7             30    60
    s1 -> m2        4/7             30    60
    s2 -> s3        2/7             15    60
    s2 -> out1      2/7             15    60
    s3 -> entrance  1/7             7.5   60
    s3 -> m2        1/7             7.5   60
    m2 -> out2      5/7             37.5  60

  Outputs
    output  share of input  rate
    out1    2/7             15
    out2    5/7             37.5

  Highest safe input rate: 52.5, limited by entrance -> s1.

  """

test "build prints the wiring, the loads and the safe rate" with scenarios {
  with_tool(() => {
    expect run_command("build {each("2/7", "2:5", "1:2.5")}")
      == CommandResult { stdout: two_sevenths }
  })
}

test "build takes whole numbers, decimals and fractions in one ratio" with scenarios {
  stdout = """
    Ratio 6:9:2, with 3 splitters and 3 mergers.
    The tree sends 1 of its 18 equal parts back to the entrance.

    Wiring
      capacity 45
      input in -> entrance
      merge entrance -> s1
      split s1 -> s2, out2
      split s2 -> s3, m1, m1
      split s3 -> entrance, m3, m3
      merge m1 -> out1
      merge m3 -> out3
      output out1
      output out2
      output out3

    Belts at an input rate of 42.5
      belt            share of input  load  capacity
      in -> entrance  1               42.5  45
      entrance -> s1  18/17           45    45        full
      s1 -> s2        9/17            22.5  45
      s1 -> out2      9/17            22.5  45
      s2 -> s3        3/17            7.5   45
      s2 -> m1        3/17            7.5   45
      s2 -> m1        3/17            7.5   45
      s3 -> entrance  1/17            2.5   45
      s3 -> m3        1/17            2.5   45
      s3 -> m3        1/17            2.5   45
      m1 -> out1      6/17            15    45
      m3 -> out3      2/17            5     45

    Outputs
      output  share of input  rate
      out1    6/17            15
      out2    9/17            22.5
      out3    2/17            5

    Highest safe input rate: 42.5, limited by entrance -> s1.

    """

  with_tool(() => {
    expect run_command("build 1:1.5:1/3 -c 45") == CommandResult { stdout }
  })
}

test "build loops nothing back if the tree has no spare parts" with scenarios {
  with_tool(() => {
    result = run_command("build 1:1:1 --rate 60")
    expect result.exit_code == 0
    expect result.stdout.starts_with(
      "Ratio 1:1:1, with 1 splitter and 0 mergers.\nNothing loops back.\n"
    )
  })
}

test "build refuses a ratio of all zeros" with scenarios {
  with_tool(() => {
    expect run_command("build 0:0")
      == refused("at least one part of the ratio has to be more than 0")
  })
}
