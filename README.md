# conveyor

Builds a network of even two-way and three-way splitters that divides a belt in an exact ratio, or
checks a network of your own. It prints the wiring, each belt's load and the highest safe input
rate, all in exact arithmetic.

Build it with `stet release -o out/conveyor`, and put out/ on your PATH.

## Build a network for a ratio

    $ conveyor build 2/7
    Ratio 2:5, with 3 splitters and 2 mergers.
    The tree sends 1 of its 8 equal parts back to the entrance.

    Wiring
      capacity 60
      input in -> entrance
      merge entrance -> s1
      split s1 -> s2, m2
      split s2 -> s3, out1
      split s3 -> entrance, m2
      merge m2 -> out2
      output out1
      output out2

    Belts at an input rate of 52.5
      belt            share of input  load  capacity
      in -> entrance  1               52.5  60
      entrance -> s1  8/7             60    60        full
      s1 -> s2        4/7             30    60
      s1 -> m2        4/7             30    60
      s2 -> s3        2/7             15    60
      s2 -> out1      2/7             15    60
      s3 -> entrance  1/7             7.5   60
      s3 -> m2        1/7             7.5   60
      m2 -> out2      5/7             37.5  60

    Outputs
      output  share of input  rate
      out1    2/7             15
      out2    5/7             37.5

    Highest safe input rate: 52.5, limited by entrance -> s1.

Give a ratio, such as `2:5` or `1:1.5:4`, or one share, such as `2/7` or `0.35`, which is set
against the rest. Any number may be whole, a decimal or a fraction, of any size.

### For a full belt, and small mergers

Returned goods crowd the entrance, which is why that network can take only 52.5. With `--full` they
join after the first splitter, through a splitter of their own, `spread`. Then no belt carries more
than the input does, and the highest safe rate is a belt's whole capacity. If nothing loops back,
`--full` changes nothing.

With `--merger N`, a merger that would take more than N belts becomes a chain, such as `m2.1` and
`m2` here. The shares and the safe rate stay the same.

    $ conveyor build 2/7 --full --merger 2 --wiring
    capacity 60
    input in -> s1
    split s1 -> j2, m2.1
    merge j2 -> s2
    split s2 -> s3, out1
    split s3 -> spread, m2.1
    split spread -> j2, m2
    merge m2.1 -> m2
    merge m2 -> out2
    output out1
    output out2

### Name the outputs

`--names` takes names with commas between them, in the ratio's order. A part of 0 takes a name like
any other, and a lone share has two outputs: the share, and then the rest. If you give fewer names
than there are outputs, the others keep their usual names. So do all the mergers.

    $ conveyor build 1:2:3 --names gears,plates --wiring
    capacity 60
    input in -> s1
    split s1 -> s2, out3
    split s2 -> m2, m2, gears
    merge m2 -> plates
    output gears
    output plates
    output out3

Spaces around a name are dropped, and its case and accents are kept. So that `check` can read the
wiring, a name has to be one word without `@`, `>` or `#`, and can't be that of another machine in
the network, such as `in`, `m2` or `out3` here. A list that breaks those rules is refused, and so is
one with an empty name or with more names than outputs.

Two names are the same only if their characters are, so two that look alike may both be accepted.
`é` as one character and as `e` with a separate accent are two names, and a zero-width space is a
character like any other.

## Check a network of your own

Write a line for each machine, in any order. This is `halves.txt`:

    capacity 60                      # for belts with none of their own
    input ore -> gate                # there's one input, and it feeds one belt
    merge gate -> fork @75           # a merger takes any number of belts; this belt carries 75
    split fork -> left, right, gate  # a splitter takes one belt and feeds two or three
    output left                      # an output takes one belt
    output right

The report is like the one above, and ends with any jams and overloads:

    $ conveyor check halves.txt --rate 60 | tail -n 2
    Overload: gate -> fork needs to carry 90, but its capacity is 75.
    Highest safe input rate: 50, limited by gate -> fork.

    $ printf 'input a -> s\nsplit s -> b, m\noutput b\nmerge m -> m\n' | conveyor check - | tail -n 2
    Jam: the loop through m takes in 1/2 of the input and can never release it.
    No input rate is safe, because of the jam.

With `--merger N`, `check` leaves your network as it is, and names each merger that takes more than N
belts. Every belt counts, even one that carries nothing or comes from the merger itself.

    $ conveyor build 1/19 --wiring | conveyor check - --merger 3 | tail -n 2
    Too many belts: entrance takes 4, but a merger can take 3.
    Highest safe input rate: 47.5, limited by entrance -> s1.

Goods don't back up. A splitter divides evenly even if one of its belts is overloaded or leads to a
jam, so a load is what that belt would have to carry.

| Option | Meaning |
|-|-|
| `-r`, `--rate RATE` | Show the loads at this input rate, in place of the highest safe one. |
| `-c`, `--capacity RATE` | What a belt can carry, unless it has an `@`. It replaces a file's `capacity` line. The default is 60. |
| `-m`, `--merger N` | The most belts that a merger can take: a whole number, 2 or more. Without it there's no limit. |
| `-f`, `--full` | With `build`, make a network that can take a full belt. |
| `-n`, `--names NAMES` | With `build`, name the outputs in the ratio's order, as in `gears,plates`. |
| `-w`, `--wiring` | With `build`, print only the wiring, to save, edit and `check`. It prints no loads, so it's refused with `--rate`. |

Giving `--names` more than once is refused, even with the same list, so put all the names in one. If
you repeat `--rate`, `--capacity` or `--merger`, the last counts, and a repeated `--full` or
`--wiring` is harmless.

It exits with 0 if all is well, 1 for a jam, an overload or a merger with too many belts, 2 for input
that it can't use, and 3 if its output couldn't be written. If a pipe's reader stops early, as `head`
does, it ends quietly with 141 instead.

A ratio with 10,000 outputs, or one of two 1,000-digit numbers, takes about a second. The wiring for
10,000 small parts and a 1,000-digit one takes no longer. `--merger 2` can double the time. These
are the slow cases:
- **A part with thousands of digits.** The wiring takes 10 seconds for 5,000 digits, and a minute for
  10,000.
- **Many long parts,** since each needs a splitter or so for each of its digits. The wiring for 100
  parts of 1,000 digits takes 12 seconds. What counts is the ratio in whole numbers, so fractions
  can make every part long. `1/1:1/2:1/3` and so on to `1/1000` takes 20 seconds, and 9,999 ones with
  one over a 300-digit number take a minute, for two million lines.
- **The whole report, if a part is long,** since every row of a table is as wide as the widest. For 1
  to 9,999 and a 1,000-digit part, it's 600 MB and takes 7 seconds. For a 5,000-digit part, or for
  those 100 parts, it takes 40 seconds and gigabytes of memory.
- **Networks whose loops all cross.** 300 splitters wired at random take a second, 600 take 15
  seconds, and 1,000 take two minutes.

## What's sure

The proofs are about the numbers that are worked out. Reading wiring and printing the report are only
tested, as the last list says.

**Checked on every run.** It's proved that if one of these didn't hold, the program would stop
without an answer.
- The loads are steady. Each machine receives all that its belts bring, recirculated goods included,
  and passes it all on evenly, unless it's an output or is in a loop with no way out.
- A belt carries nothing unless the input leads to it.
- A built network has an output for each part of the ratio, and each gets exactly its share, with
  any options.
- With `--merger N`, no built merger takes more than N belts.
- A built network's busiest belt carries just the input and any goods that return to the entrance.
  With `--full`, no belt carries more than the input does.
- A jam is one loop: goods can get from each of its machines to every other.

**Proved,** of what you give it:
- If a ratio is accepted, its parts are in the proportions of the numbers that you typed, whether
  they're whole, decimals or fractions. A lone share is the first part's share of the total. Once
  the numbers are read, they're refused only if they're all 0, or are a lone share above 1.
- Every network has just one input, which takes no belt and feeds one. A splitter takes at most one
  belt and feeds two or three, a merger feeds one, and an output takes at most one and feeds none.
  Once its lines are read and its names are looked up, any network like that is accepted.
- Every belt of a built network has the capacity that you gave, or else 60. `check` reports on the
  network that it read, with only the change that `--capacity` asks for.
- If `--names` is accepted, each name goes to the output that gets the share of the part in its
  place.

**Proved,** of loads that pass the checks:
- The outputs and the goods stuck in jams add up to the input. If no jam is found, the outputs alone do.
- A splitter puts exactly a half or a third of what it receives on each of its belts, unless it's in
  a loop with no way out.
- A jam is found just when goods can get from the input to a machine that leads to no output. Each
  is found once, with all of its machines and the share of the input that enters it. No belt leads
  out of it.
- There's a safe rate unless there's a jam. No belt is over its capacity at or below that rate, at
  least one is full at that rate, and at any higher rate one is overloaded.
- With `--full`, the safe rate is a belt's whole capacity.
- With `--merger N`, `check` finds just the mergers that take more than N belts, in the wiring's
  order, each with its number of belts.
- A belt is found to be overloaded just when its load is above its capacity, and full just when the
  two are equal.
- The shares, loads and rates that are worked out for the tables agree with the checked loads, and a
  share is written exactly.
- Once a report is written, the exit code is 1 if there's a jam, a merger with too many belts or an
  overload at the rate that you gave, and otherwise 0. It's 3 if writing the report or the wiring
  fails.

**Proved of one step.** These hold of the step that builds a network, or of the one that names its
outputs. It's only tested that the rest of the command keeps them true, and doesn't, say, build
another network when you add the option.
- `--merger` doesn't change the safe rate.
- `--names` changes no belt, no load, no count of machines and no safe rate, and leaves no two
  machines with the same name.

**Only tested:**
- That the solver, the builder and the search for loops always find an answer that passes the checks.
- That a valid command isn't refused with 2, and that a closed pipe ends it with 141.
- Reading the command line's options, and that `check` opens the file that you named. On random
  command lines, every name that's typed is on its output, or else the command is refused.
- Which text counts as a number, and that ratios and fractions are in lowest terms.
- Reading and writing wiring. Random networks, with odd names, comments and belts that have their
  own capacities, are read as they were meant or else refused.
- Writing a load, a rate or a capacity as a decimal, and putting the report together: the tables'
  rows, with their names and their `full` and `OVERLOADED` marks, the rate that they're shown at, and
  the lines on jams, overloads, mergers and the safe rate. Tests read the reports of random networks
  back, and check that the printed numbers agree.
- That the tree has the fewest spare parts, and the best order for its rows of splitters.
- That 10,000 small parts and a huge one are wired in seconds.
- The names and the order of the machines and belts that `--full` and `--merger` add. They're compared
  with a slow model that edits the printed wiring.
- Which lists `--names` refuses, that `check` can read the names that it accepts, and that the other
  machines keep their names. Named reports are compared with plain ones whose names were replaced.
