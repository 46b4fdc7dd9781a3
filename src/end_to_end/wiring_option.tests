// --wiring, which only build has.
import server/scenarios { CommandResult, run_command }
import ../main { refused, with_tool }

test "--wiring prints only the wiring, here for a share that's a decimal" with scenarios {
  stdout = """
    capacity 60
    input in -> entrance
    merge entrance -> s1
    split s1 -> s2, m2
    split s2 -> entrance, m2, out1
    merge m2 -> out2
    output out1
    output out2

    """

  with_tool(() => {
    expect run_command("build 0.2 --wiring") == CommandResult { stdout }
  })
}

test "--wiring prints a network that check reports on just as build does" with scenarios {
  with_tool(() => {
    saved = run_command("build 3:4:6 --capacity 7.5 --wiring").stdout
    checked = run_command("check -", input: saved)
    expect checked.exit_code == 0 and checked.stdout.contains("safe input rate: 195/32 (6.093...),")
    expect run_command("build 3:4:6 --capacity 7.5").stdout.ends_with(checked.stdout)
  })
}

test "--wiring is refused with --rate" with scenarios {
  with_tool(() => {
    expect run_command("build 2:5 --wiring --rate 1")
      == refused("--wiring prints no loads, so it can't be used with --rate")
  })
}
