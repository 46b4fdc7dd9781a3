# conveyor

Builds a network of even two-way and three-way splitters that divides a belt in an exact ratio, or
checks a network of your own. It prints the wiring, each belt's load and the highest safe input
rate, all in exact arithmetic.

Build it with `stet release -o out/conveyor`, and put out/ on your PATH.

## Build a network for a ratio

    $ conveyor build 2/7
    Ratio 2:5, with 3 splitters and 2 mergers.
    The tree sends 1 of its 8 equal parts back to the entrance.

    Wiring
      capacity 60
      input in -> entrance
      merge entrance -> s1
      split s1 -> s2, m2
      split s2 -> s3, out1
      split s3 -> entrance, m2
      merge m2 -> out2
      output out1
      output out2

    Belts at an input rate of 52.5
      belt            share of input  load  capacity
      in -> entrance  1               52.5  60
      entrance -> s1  8/7             60    60        full
      s1 -> s2        4/7             30    60
      s1 -> m2        4/7             30    60
      s2 -> s3        2/7             15    60
      s2 -> out1      2/7             15    60
      s3 -> entrance  1/7             7.5   60
      s3 -> m2        1/7             7.5   60
      m2 -> out2      5/7             37.5  60

    Outputs
      output  share of input  rate
      out1    2/7             15
      out2    5/7             37.5

    Highest safe input rate: 52.5, limited by entrance -> s1.

Give a ratio, such as `2:5` or `1:1.5:4`, or one share, such as `2/7` or `0.35`, which is set
against the rest. Any number may be whole, a decimal or a fraction, of any size.

## Check a network of your own

Write a line for each machine, in any order. This is `halves.txt`:

    capacity 60                      # for belts with none of their own
    input ore -> gate                # there's one input, and it feeds one belt
    merge gate -> fork @75           # a merger takes any number of belts; this belt carries 75
    split fork -> left, right, gate  # a splitter takes one belt and feeds two or three
    output left                      # an output takes one belt
    output right

The report is like the one above, and ends with any jams and overloads:

    $ conveyor check halves.txt --rate 60 | tail -n 2
    Overload: gate -> fork needs to carry 90, but its capacity is 75.
    Highest safe input rate: 50, limited by gate -> fork.

    $ printf 'input a -> s\nsplit s -> b, m\noutput b\nmerge m -> m\n' | conveyor check - | tail -n 2
    Jam: the loop through m takes in 1/2 of the input and can never release it.
    No input rate is safe, because of the jam.

| Option | Meaning |
|-|-|
| `-r`, `--rate RATE` | Show the loads at this input rate, in place of the highest safe one. |
| `-c`, `--capacity RATE` | What a belt can carry, unless it has an `@`. It replaces a file's `capacity` line. The default is 60. |
| `-w`, `--wiring` | With `build`, print only the wiring, to save, edit and `check`. |

It exits with 0 if all is well, 1 for a jam or an overload, 2 for input that it can't use, and 3 if
its output couldn't be written.

A ratio with 10,000 outputs, or with 1,000 digits, takes a second or two. Networks whose loops all
cross are the slow case: 300 splitters wired at random take a second, and 1,000 take over a minute.

## What's sure

**Checked on every run.** It's proved that no answer gets past these checks. One that failed would
stop the program.
- The loads are steady. Each machine receives all that its belts bring, recirculated goods included,
  and passes it all on evenly, unless it's an output or is in a loop with no way out.
- A built network has an output for each part of the ratio, and each gets exactly its share.

**Proved,** of loads that pass the check:
- The outputs and the goods stuck in jams add up to the input. If no jam is found, the outputs alone do.
- A jam is found only when goods enter machines from which no belt leads to an output.
- There's a safe rate unless there's a jam. No belt is over its capacity at or below that rate, and
  at any higher rate one is.
- A belt is found to be overloaded just when its load is above its capacity.

**Only tested:**
- That the solver and the builder always find an answer that passes the checks.
- Reading ratios and wiring, and that a splitter takes one belt and feeds two or three.
- Turning the results into text, including the loads in the tables, and each jam's machines and share.
- That the tree has the fewest spare parts, and the best order for its rows of splitters.
