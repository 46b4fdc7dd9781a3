# conveyor

In a factory game, a splitter divides a belt evenly in two or in three, but a level may ask for a
share such as two sevenths. `conveyor` designs a network of splitters and mergers that delivers
exactly that share, by looping the spare goods back to be split again. Those goods take up room on
the belts, so it also works out how fast you can feed the network before a belt overloads. It can
check a network of your own in the same way.

To build the program and put it on your PATH, run this in the project's folder:

    stet release -o out/conveyor
    export PATH="$PWD/out:$PATH"

## Build a network

Give `build` a ratio, such as `2:5` or `1:1.5:4`, or one share, such as `2/7` or `0.35`. A lone
share has two outputs: the share, and then the rest. Any number may be whole, a decimal or a
fraction, of any size, and the arithmetic is exact.

    $ conveyor build 2/7
    Ratio 2:5, with 3 splitters and 2 mergers.
    The tree sends 1 of its 8 equal parts back to the entrance.

    Wiring
      capacity 60
      input in -> entrance
      merge entrance -> s1
      split s1 -> s2, m2
      split s2 -> s3, out1
      split s3 -> entrance, m2
      merge m2 -> out2
      output out1
      output out2

    Belts at an input rate of 52.5
      belt            share of input  load  capacity
      in -> entrance  1               52.5  60
      entrance -> s1  8/7             60    60        full
      s1 -> s2        4/7             30    60
      s1 -> m2        4/7             30    60
      s2 -> s3        2/7             15    60
      s2 -> out1      2/7             15    60
      s3 -> entrance  1/7             7.5   60
      s3 -> m2        1/7             7.5   60
      m2 -> out2      5/7             37.5  60

    Outputs
      output  share of input  rate
      out1    2/7             15
      out2    5/7             37.5

    Highest safe input rate: 52.5, limited by entrance -> s1.

Each line of the wiring is one machine, and the arrow shows where its belts go. This network can
take only 52.5, because the returned goods crowd its entrance. With `--full` they join after the
first splitter instead, through a splitter named `spread`, so the network can take a whole belt. The
next example also keeps each merger to two belts, and names the outputs.

    $ conveyor build 2/7 --full --merger 2 --names gears,plates --wiring
    capacity 60
    input in -> s1
    split s1 -> j2, m2.1
    merge j2 -> s2
    split s2 -> s3, gears
    split s3 -> spread, m2.1
    split spread -> j2, m2
    merge m2.1 -> m2
    merge m2 -> plates
    output gears
    output plates

## Check a network of your own

Write a line for each machine, in any order, and give `check` the file, or `-` for standard input.
Its report is like the one above, and ends with any problems.

    $ cat > level.txt <<'END'
    capacity 60                      # for belts with none of their own
    input ore -> gate                # there's one input, and it feeds one belt
    merge gate -> fork @75           # a merger takes any number of belts; this belt carries 75
    split fork -> left, right, gate  # a splitter takes one belt and feeds two or three
    output left                      # an output takes one belt
    output right
    END
    $ conveyor check level.txt --rate 60 | tail -n 2
    Overload: gate -> fork needs to carry 90, but its capacity is 75.
    Highest safe input rate: 50, limited by gate -> fork.

A loop that takes goods in and can never release them is a jam.

    $ printf 'input a -> s\nsplit s -> b, m\noutput b\nmerge m -> m\n' | conveyor check - | tail -n 2
    Jam: the loop through m takes in 1/2 of the input and can never release it.
    No input rate is safe, because of the jam.

Goods don't back up. A splitter divides evenly even if one of its belts is overloaded or leads to a
jam, so a load is what that belt would have to carry.

## Options and exit codes

| Option | Command | What it does |
|-|-|-|
| `-r`, `--rate RATE` | both | Shows the loads at this input rate, in place of the highest safe one. |
| `-c`, `--capacity RATE` | both | Sets what a belt without an `@` can carry, in place of 60 or a file's `capacity` line. |
| `-m`, `--merger N` | both | Limits a merger to N belts, 2 or more. `build` makes a larger one into a chain, such as `m2.1` and `m2` above, and `check` reports it. |
| `-f`, `--full` | `build` | Makes a network that can take a full belt. |
| `-n`, `--names NAMES` | `build` | Names the outputs, in the ratio's order. Any that are left over keep their usual names. |
| `-w`, `--wiring` | `build` | Prints only the wiring, which `check` can read. It's refused with `--rate`. |

A name has to be one word without `@`, `>` or `#`, and can't be another machine's. Names are the
same only if their characters are, so two that look alike, such as two spellings of `é`, are both
accepted.

A second `--names` is refused, so put all the names in one list. If you repeat any other option, the
last one counts.

The program exits with 0 if all is well, 1 for a jam, an overload or a merger with too many belts, 2
for input that it can't use, and 3 if its output couldn't be written. If a pipe's reader stops
early, as `head` does, it ends quietly with 141.

## Speed

A ratio with 10,000 outputs, or with two 1,000-digit parts, takes about a second. These are slow:
- A part of 5,000 digits takes over 10 seconds, and one of 10,000 takes about a minute.
- A hundred parts of 1,000 digits take over 10 seconds. Fractions can make every part long, since
  what counts is the ratio in whole numbers.
- A long part makes the report's tables very wide. They can take gigabytes, which `--wiring` avoids.
- In `check`, 600 splitters whose loops all cross take about 15 seconds, and 1,000 take minutes.

## What is proved, and what is only tested

The builder and the solver aren't proved to be right. Instead, their answer is checked on every run,
and the program stops if it's wrong. It's **proved** that any answer that gets through keeps these
rules:
- Each output of a built network gets exactly its share of the ratio, with any options, and each
  name is on the output for the part in its place.
- A belt's load counts the goods that come round again, and every splitter divides evenly in two or
  three, unless it's in a loop with no way out.
- The outputs add up to the input, apart from any goods that end in a jam.
- A jam is found just when goods can get from the input to a machine that leads to no output.
- Without a jam, no belt is overloaded at the highest safe rate, and at any higher rate one is.
- With `--full`, no belt carries more than the input does, so the safe rate is a belt's capacity.
- With `--merger N`, no built merger takes more than N belts, and `check` finds just those that do.
- Once a report is written, the exit code is 1 just when there's a jam, an overload at the rate that
  you gave or a merger with too many belts. It's 3 if writing fails.

The proofs are about the numbers that are worked out. These things are **only tested**:
- A valid command gets an answer, and isn't refused or stopped by that check.
- The options, the file and its wiring are read as you meant them, and bad numbers and names are
  refused.
- The printed wiring, tables, decimals and messages say what was worked out.
- Adding `--merger` or `--names` to a command leaves the safe rate alone, and `--names` changes
  nothing but names. The proofs of this cover only the step that builds or names the network.
- The tree has the fewest spare parts and the best order for its rows, and its machines have the
  names and the order that NOTES.md gives.
- Large ratios take seconds, and a closed pipe ends the program with 141.

## Work on the program

Start at src/main.stet. src/construct.stet runs the steps that build a network, and src/flow.stet
solves one. Each command and each option has a file of tests in src/end_to_end/, and NOTES.md has
the detailed rules. A change has to pass both of these:

    stet prove --thorough
    stet test --thorough --scripts
