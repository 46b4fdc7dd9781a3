# Notes

## Rules that must always hold
1. A network that's built for me delivers exactly the shares that I asked for, with any options.
2. No goods appear or vanish: the outputs add up to the input, unless I'm told of a jam.
3. Every splitter divides one belt evenly, in two or in three.
4. A belt's load counts the goods that come round again, as well as the new ones.
5. At the highest safe rate no belt is overloaded, and at any higher rate one is.
6. I'm told of a jam when a loop takes goods in and can never release them, and only then.
7. The wiring that's printed is the network that was solved, and I can enter it again.
8. With `--full`, no belt carries more than the input does, so the highest safe rate is a belt's
   whole capacity.
9. With `--merger N`, no built merger takes more than N belts, and the safe rate is the same as
   without it. `check` names exactly the mergers that take more.
10. Every name that I give is on the output that gets the share of the part in its place, or else
    the command is refused. Names change no load, no count of machines and no safe rate.

## Other rules

### The tree
- Its number of equal parts is the smallest product of twos and threes that's at least the ratio's
  total, so the safe rate is always more than half a belt's capacity. That comes before having fewer
  splitters: 3:5 gets three splitters and no loop, though two and a loop would do.
- All the splitters in a row are alike. The rows are ordered to need the fewest, and halving goes
  first in a tie. A network that mixes them, or that isn't a tree, can sometimes do with fewer.
- A branch with one destination isn't split, and all the belts for one output meet in one merger,
  or in one chain of them.
- A part of 0 gets an output with no belt. A ratio of all zeros, or a lone share above 1, is refused.

### `--full` and `--merger`
- `--full` changes nothing if nothing loops back.
- With `--full`, `spread` feeds the same machines as `s1`, in the same order. A lone spare belt feeds
  it with no `back`. An output that `s1` fed directly gains a merger.
- A `j` line comes just before its splitter's. After the tree's last splitter come `back`, `spread`
  and then the outputs' mergers, in the outputs' order.
- A chain takes its belts in the wiring's order: N for its first merger, and up to N - 1 more for
  each later one. Its lines are together, and it's made after `--full` has had its effect.
- A belt that either option redirects keeps its place in its line.
- `--merger` takes digits alone, of any size. So `3.0`, `6/2` and `+3` are refused.
- Every belt counts toward a merger's limit, even one that carries nothing or comes from the merger
  itself.

### Names
- A machine's name, in a file as in `--names`, is one word without `,`, `@`, `>` or `#`. Its case and
  accents are kept and matter, so `ore,Ore` is two names. A zero-width space is a character like any
  other.
- A part of 0 takes a name like any other, and an output's merger keeps its usual name.
- No name is reserved, since only those of the finished network have to differ. `out2,out1` is
  allowed, and so is `entrance` if nothing loops back.
- `--names` drops any kind of space around a name, such as a tab or a no-break space. It refuses more
  names than outputs, and an empty name, which includes an empty list or a comma at either end.
- Whatever is joined to `-n` is its value, so `-n=a` gives the name `=a`.

### Reading a network
- A comment's `#` begins a line or follows a space or a tab. One that touches the word before it, as
  in `lab#1`, is refused.
- Lines end with LF or CR LF. A comment with any other line break inside it is refused.
- A machine that nothing feeds is allowed, carries 0 and gets no warning. A closed loop of them isn't
  a jam.

### The report
- A belt that's exactly at its capacity is full, and isn't overloaded.
- A jam lists only the closed loop, and not the machines that lead to it.
- "Too many belts" lines are in the wiring's order, after any jams and overloads.
- A rate that needs more than three decimal places is shown as a fraction, beside a decimal that's
  cut off and never rounded up. So a safe rate is still safe if its decimal is copied.
