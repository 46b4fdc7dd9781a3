# Notes

## Open questions
SPEC.md is a short brief. These are the choices made where it's silent.
- **How much can a belt carry?** 60, in whatever unit the game uses, unless the network or the
  command line says otherwise.
- **How many belts can a merger take?** Any number. If the game's mergers take only two or three,
  chain them: no belt in the chain carries more than the last one does.
- **Can a network have several inputs?** No. The brief speaks of one entrance and one input rate.
- **Fewest splitters, or highest rate?** The tree with the fewest spare parts is chosen, since they
  use up capacity. So 3:5 gets three splitters and no loop, though two and a loop would do.

## Rules that must always hold
1. A network that's built for me delivers exactly the shares that I asked for.
2. No goods appear or vanish: the outputs add up to the input, unless I'm told of a jam.
3. Every splitter divides one belt evenly, in two or in three.
4. A belt's load counts the goods that come round again, as well as the new ones.
5. At the highest safe rate no belt is overloaded, and at any higher rate one is.
6. I'm told of a jam when a loop takes goods in and can never release them, and only then.
7. The wiring that's printed is the network that was solved, and I can enter it again.
