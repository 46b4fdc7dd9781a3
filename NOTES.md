# Notes

## Open questions
SPEC.md is a short brief. These are the choices made where it's silent.
- **How much can a belt carry?** 60, in whatever unit the game uses, unless the network or the
  command line says otherwise.
- **How many belts can a merger take?** Any number. If the game's mergers take only two or three,
  chain them: no belt in the chain carries more than the last one does.
- **Can a network have several inputs?** No. The brief speaks of one entrance and one input rate.
- **Fewest splitters, or highest rate?** The tree with the fewest spare parts is chosen, since they
  use up capacity. So 3:5 gets three splitters and no loop, though two and a loop would do.
- **Should a machine that nothing feeds get a warning?** It's allowed, carries 0, and isn't remarked
  on. A closed loop of them isn't a jam. So a belt that's left out by mistake goes unreported, as
  when `split s -> a, lab #1, c` loses `c` to a comment. But a part of 0 needs an output like that.
- **Do goods back up in the game?** That isn't modeled: loads are what the belts would have to carry.
  If a blocked splitter spills into its other belts, the shares shown beside a jam or an overload
  aren't what a player would see. A splitter between a jam and an output is shown as giving it 1/2.
- **How large can a tangled network be?** A few hundred splitters is assumed, if their loops all
  cross. README.md has the times. More would need another solver.

## Rules that must always hold
1. A network that's built for me delivers exactly the shares that I asked for.
2. No goods appear or vanish: the outputs add up to the input, unless I'm told of a jam.
3. Every splitter divides one belt evenly, in two or in three.
4. A belt's load counts the goods that come round again, as well as the new ones.
5. At the highest safe rate no belt is overloaded, and at any higher rate one is.
6. I'm told of a jam when a loop takes goods in and can never release them, and only then.
7. The wiring that's printed is the network that was solved, and I can enter it again.

## Other rules
- The tree's number of equal parts is the smallest product of twos and threes that's at least the
  ratio's total, so the safe rate is always more than half a belt's capacity.
- All the splitters in a row of the tree are alike, and the rows are ordered to need the fewest. A
  network that mixes them, or that isn't a tree, can sometimes do with fewer.
- A branch with one destination isn't split, and all the belts for one output meet in one merger.
- A part of 0 gets an output with no belt. A ratio of all zeros, or a lone share above 1, is refused.
- A belt that's exactly at its capacity is full, and isn't overloaded.
- A jam lists only the closed loop, and not the machines that lead to it.
- A rate that needs more than three decimal places is shown as a fraction, beside a decimal that's
  cut off and never rounded up. So a safe rate is still safe if its decimal is copied.
- A machine's name is one word without `,`, `@`, `>` or `#`, and its case matters.
- A comment's `#` begins a line or follows a space or a tab. One that touches the word before it, as
  in `lab#1`, is refused.
- Lines end with LF or CR LF. A comment with any other line break inside it is refused.
