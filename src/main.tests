// These tests run the real main on a simulated machine.
import server/scenarios { CommandResult, run_command, write_file }

const halves = """
  capacity 60
  input ore -> gate
  merge gate -> fork
  split fork -> left, right, gate
  output left
  output right

  """

fn with_tool(scene: fn()) {
  scenarios.run(main, autostart: false, files: [("halves", halves)], scene)
}

fn refused(message: Str) -> CommandResult {
  CommandResult { exit_code: 2, stderr: "conveyor: {message}\n" }
}

test "check reads a file or standard input" with scenarios {
  with_tool(() => {
    expect run_command("check halves") == CommandResult { stdout: halves }
    expect run_command("check -", input: halves) == run_command("check halves")
  })
}

test "check refuses what it can't read" with scenarios {
  with_tool(() => {
    write_file("binary", [u8(255)])
    expect run_command("check binary") == refused("the network isn't UTF-8 text")
    expect run_command("check nowhere") == refused("\"nowhere\": no such file or folder")
    expect run_command("check -", input: "") == refused("the network has no input")
    expect run_command("check -", input: "input a -> b")
      == refused("line 1: no machine is named 'b'")
  })
}
