// --full, which only build has.
import server/scenarios { CommandResult, run_command }
import ../main { with_tool }

test "--full takes a full belt" with scenarios {
  stdout = """
    Ratio 2:5, with 4 splitters and 2 mergers.
    The tree sends 1 of its 8 equal parts back to its first branches.

    Wiring
      capacity 60
      input in -> s1
      split s1 -> j2, m2
      merge j2 -> s2
      split s2 -> s3, out1
      split s3 -> spread, m2
      split spread -> j2, m2
      merge m2 -> out2
      output out1
      output out2

    Belts at an input rate of 60
      belt          share of input  load               capacity
      in -> s1      1               60                 60        full
      s1 -> j2      1/2             30                 60
      s1 -> m2      1/2             30                 60
      j2 -> s2      4/7             240/7 (34.285...)  60
      s2 -> s3      2/7             120/7 (17.142...)  60
      s2 -> out1    2/7             120/7 (17.142...)  60
      s3 -> spread  1/7             60/7 (8.571...)    60
      s3 -> m2      1/7             60/7 (8.571...)    60
      spread -> j2  1/14            30/7 (4.285...)    60
      spread -> m2  1/14            30/7 (4.285...)    60
      m2 -> out2    5/7             300/7 (42.857...)  60

    Outputs
      output  share of input  rate
      out1    2/7             120/7 (17.142...)
      out2    5/7             300/7 (42.857...)

    Highest safe input rate: 60, limited by in -> s1.

    """

  with_tool(() => {
    expect run_command("build 2/7 --full") == CommandResult { stdout }
  })
}

test "--full puts a merger before each splitter that s1 feeds" with scenarios {
  stdout = """
    capacity 60
    input in -> s1
    split s1 -> j2, j3
    merge j2 -> s2
    split s2 -> out1, out2, out3
    merge j3 -> s3
    split s3 -> spread, out4, out5
    split spread -> j2, j3
    output out1
    output out2
    output out3
    output out4
    output out5

    """

  with_tool(() => {
    expect run_command("build 1:1:1:1:1 -f -w") == CommandResult { stdout }
  })
}

test "--full changes nothing if nothing loops back" with scenarios {
  stdout = """
    Ratio 3:5, with 3 splitters and 2 mergers.
    Nothing loops back.

    Wiring
      capacity 60
      input in -> s1
      split s1 -> s2, m2
      split s2 -> s3, m1
      split s3 -> m1, m2
      merge m1 -> out1
      merge m2 -> out2
      output out1
      output out2

    Belts at an input rate of 90
      belt        share of input  load   capacity
      in -> s1    1               90     60        OVERLOADED
      s1 -> s2    1/2             45     60
      s1 -> m2    1/2             45     60
      s2 -> s3    1/4             22.5   60
      s2 -> m1    1/4             22.5   60
      s3 -> m1    1/8             11.25  60
      s3 -> m2    1/8             11.25  60
      m1 -> out1  3/8             33.75  60
      m2 -> out2  5/8             56.25  60

    Outputs
      output  share of input  rate
      out1    3/8             33.75
      out2    5/8             56.25

    Overload: in -> s1 needs to carry 90, but its capacity is 60.
    Highest safe input rate: 60, limited by in -> s1.

    """

  with_tool(() => {
    expect run_command("build 3:5 --full --rate 90") == CommandResult { exit_code: 1, stdout }
  })
}

test "--full gives an output a merger, and its belt keeps its place, even with --merger"
    with scenarios {
  stdout = """
    Ratio 9:16, with 4 splitters and 5 mergers.
    The tree sends 2 of its 27 equal parts back to its first branches.

    Wiring
      capacity 100
      input in -> s1
      split s1 -> j2, m2.1, m1
      merge j2 -> s2
      split s2 -> s3, m2.1, m2.1
      split s3 -> back, back, m2
      merge back -> spread
      split spread -> j2, m2, m1
      merge m1 -> out1
      merge m2.1 -> m2
      merge m2 -> out2
      output out1
      output out2

    Belts at an input rate of 100
      belt            share of input  load               capacity
      in -> s1        1               100                100       full
      s1 -> j2        1/3             100/3 (33.333...)  100
      s1 -> m2.1      1/3             100/3 (33.333...)  100
      s1 -> m1        1/3             100/3 (33.333...)  100
      j2 -> s2        9/25            36                 100
      s2 -> s3        3/25            12                 100
      s2 -> m2.1      3/25            12                 100
      s2 -> m2.1      3/25            12                 100
      s3 -> back      1/25            4                  100
      s3 -> back      1/25            4                  100
      s3 -> m2        1/25            4                  100
      back -> spread  2/25            8                  100
      spread -> j2    2/75            8/3 (2.666...)     100
      spread -> m2    2/75            8/3 (2.666...)     100
      spread -> m1    2/75            8/3 (2.666...)     100
      m1 -> out1      9/25            36                 100
      m2.1 -> m2      43/75           172/3 (57.333...)  100
      m2 -> out2      16/25           64                 100

    Outputs
      output  share of input  rate
      out1    9/25            36
      out2    16/25           64

    Highest safe input rate: 100, limited by in -> s1.

    """

  with_tool(() => {
    expect run_command("build 9/25 --full --merger 3 --capacity 100") == CommandResult { stdout }
  })
}

test "--full has its effect before --merger makes chains" with scenarios {
  stdout = """
    capacity 60
    input in -> s1
    split s1 -> j2, m2.1
    merge j2 -> s2
    split s2 -> s3, m2.1
    split s3 -> s4, back.1
    split s4 -> s5, back.1
    split s5 -> back.2, back, out1
    merge back.1 -> back.2
    merge back.2 -> back
    merge back -> spread
    split spread -> j2, m2
    merge m2.1 -> m2
    merge m2 -> out2
    output out1
    output out2

    """

  with_tool(() => {
    expect run_command("build 1/37 -f -m 2 -w") == CommandResult { stdout }
  })
}

test "--full is only for build" with scenarios {
  with_tool(() => {
    result = run_command("check halves --full")
    expect result.exit_code == 2 and result.stdout == "" and result.stderr.contains("--full")
  })
}
