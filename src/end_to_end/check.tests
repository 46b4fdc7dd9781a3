// The check command. Tests of its options are in each option's file.
import server/scenarios { CommandResult, run_command, write_file }
import ../flow { solve }
import ../fraction { Fraction }
import ../main { halves, halves_report, refused, with_tool }
import ../report
import ../samples { Sketch, sketched }
import ../wiring

test "check reads a file or standard input" with scenarios {
  with_tool(() => {
    expect run_command("check halves") == CommandResult { stdout: halves_report }
    expect run_command("check -", input: halves) == run_command("check halves")
  })
}

test "check refuses what it can't read" with scenarios {
  with_tool(() => {
    write_file("binary", [u8(255)])
    expect run_command("check binary") == refused("the network isn't UTF-8 text")
    expect run_command("check nowhere") == refused("\"nowhere\": no such file or folder")
    expect run_command("check -", input: "") == refused("the network has no input")
    expect run_command("check -", input: "input a -> b")
      == refused("line 1: no machine is named 'b'")
  })
}

test "check counts blank lines when it says where a mistake is" with scenarios {
  network = "input a -> s\n\nsplit s -> m, m, m, m\nmerge m -> b\noutput b\n"
  with_tool(() => {
    expect run_command("check -", input: network)
      == refused("line 3: 's' feeds 4 belts, but a splitter takes one belt and feeds two or three")
  })
}

test "check doesn't let a # in a name turn a three-way splitter into a two-way one" with scenarios {
  network = "input in -> s\nsplit s -> left, lab#1, right\noutput left\noutput lab#1\noutput right"
  with_tool(() => {
    expect run_command("check -", input: network)
      == refused("line 2: a name can't have a # in it, and a comment needs a space before its #")
  })
}

test "check doesn't let a comment that ends with a lone CR hide the next line" with scenarios {
  network = "input a -> b\noutput b # the slow belts\rcapacity 30\n"
  with_tool(() => {
    expect run_command("check - --rate 45", input: network)
      == refused("line 2: a line has to end with LF or CR LF")
  })
}

test "check gives the same report for the wiring in its report" (sketch: Sketch) with scenarios {
  var network = sketched(sketch)
  with_tool(() => {
    first = run_command("check - --capacity 50/3", input: wiring.write(network))
    printed = first.stdout.trim_prefix("Wiring\n").cut_text("\n\n").0
    expect run_command("check -", input: printed) == first

    network.capacity = Fraction.whole(50).over(Fraction.whole(3))
    expect first.stdout == report.describe(solve(network), none, limit: none).text
  })
}

test "check reports a jam, and that no rate is safe" with scenarios {
  network = "input a -> s\nsplit s -> b, m\noutput b\nmerge m -> n\nmerge n -> m"
  with_tool(() => {
    result = run_command("check -", input: network)
    expect result.exit_code == 1
    expect result.stdout.ends_with("""
      Belts
        belt    share of input
        a -> s  1
        s -> b  1/2
        s -> m  1/2
        m -> n  jammed
        n -> m  jammed

      Outputs
        output  share of input
        b       1/2

      Jam: the loop through m, n takes in 1/2 of the input and can never release it.
      No input rate is safe, because of the jam.

      """)
  })
}

test "check lists two jams, and the outputs that goods still reach" with scenarios {
  network = """
    input ore -> s
    split s -> good, a, t
    output good
    merge a -> b
    merge b -> a
    split t -> b, stuck
    merge stuck -> stuck

    """

  stdout = """
    Wiring
      capacity 60
      input ore -> s
      split s -> good, a, t
      output good
      merge a -> b
      merge b -> a
      split t -> b, stuck
      merge stuck -> stuck

    Belts
      belt            share of input
      ore -> s        1
      s -> good       1/3
      s -> a          1/3
      s -> t          1/3
      a -> b          jammed
      b -> a          jammed
      t -> b          1/6
      t -> stuck      1/6
      stuck -> stuck  jammed

    Outputs
      output  share of input
      good    1/3

    Jam: the loop through a, b takes in 1/2 of the input and can never release it.
    Jam: the loop through stuck takes in 1/6 of the input and can never release it.
    No input rate is safe, because of the jam.

    """

  with_tool(() => {
    expect run_command("check -", input: network) == CommandResult { exit_code: 1, stdout }
  })
}

test "check finds no jam in a closed loop that nothing feeds" with scenarios {
  with_tool(() => {
    result = run_command("check -", input: "input a -> b\noutput b\nmerge m -> m")
    expect result.exit_code == 0 and result.stdout.contains("  m -> m  0               0     60\n")
  })
}
