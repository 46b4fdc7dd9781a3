// --rate, with both commands.
import server/scenarios { CommandResult, run_command }
import ../main { halves_report, with_tool }

test "check --rate overloads a loop at a rate that every belt could carry alone" with scenarios {
  with_tool(() => {
    expect run_command("check halves --rate 40") == CommandResult { stdout: halves_report }

    over = run_command("check halves --rate 40.1")
    expect over.exit_code == 1
    expect over.stdout.contains("  gate -> fork   3/2             60.15  60        OVERLOADED\n")
    expect over.stdout.ends_with("""
        right   1/2             20.05

      Overload: gate -> fork needs to carry 60.15, but its capacity is 60.
      Highest safe input rate: 40, limited by gate -> fork.

      """)
  })
}

test "check --rate fails for a jam, even at a rate that overloads nothing" with scenarios {
  with_tool(() => {
    result = run_command("check - --rate {each(0, 1)}", input: "input a -> m\nmerge m -> m")
    expect result.exit_code == 1
    expect result.stdout.ends_with("""
        m -> m  jammed

      Jam: the loop through m takes in all of the input and can never release it.
      No input rate is safe, because of the jam.

      """)
  })
}

test "build --rate reports an overload" with scenarios {
  with_tool(() => {
    result = run_command("build 2/7 --rate 60")
    expect result.exit_code == 1
    expect result.stdout.contains("Overload: entrance -> s1 needs to carry 480/7 (68.571...), but")
  })
}

test "--rate has to be a number, 0 or more" with scenarios {
  with_tool(() => {
    result = run_command("check halves {each("-r -1", "-r 1/0")}")
    expect result.exit_code == 2 and result.stdout == "" and result.stderr.contains("must be")
  })
}
