# Reviews

## 2027-01-09, after `--names` (4cec99b)

**No bug found.**

### What I tried
- The 16 given cases, and 8,000 random ones against an exact solver of my own, which compared every
  table cell, closing line and exit code. 3,000 were ratios with any mix of the options, built with
  and without names and piped back into `check`. 5,000 were networks with jams, unfed machines and
  belts with their own capacities.
- Names that look like keywords, numbers or other machines, swapped names, accents, wide characters,
  emoji, odd spaces, control characters and bytes that aren't UTF-8.
- Malformed numbers and lines, a network given twice, a file cut short at every byte, a link, a
  folder, a whole report as input, and closed standard input and output.
- Large input: 60,001 outputs, 10,000 named outputs, two 1,000-digit parts, 3,000 splitters in a row
  or a ring, and 65,536 jams. None took over 6 s.
- The gaps that the owner has already settled, which are as README.md and NOTES.md say: unfed
  machines get no warning, goods don't back up, and a tangle of 1,000 splitters takes 70 s.

### For the owner to decide
1. **Should a second `--names` be refused?** `build 1:2:3 -n gears -n plates` exits 0 with no warning.
   `gears` is dropped, and `plates` gets the first part's 1/6, where someone who names the outputs
   one at a time meant 1/3. The last one counts, as with the other options, but neither the help nor
   README.md says so.
2. **Should a name be allowed to have a space in it?** `build 2:5 -n "gears,iron plates"` is refused
   with exit 2 and a clear message. That's deliberate, so that `check` can read the wiring, but the
   ticket doesn't ask for it, and many goods have names of two words.
3. **Should names that look the same be refused?** `build 1:1 -n é,é` is accepted if one `é` is U+00E9
   and the other is `e` and U+0301, and the two outputs can't be told apart in the report. A name
   that's only a zero-width space is accepted too, and shows as a blank. It would take pasted text to
   do this, and the shares are right.

### What's called proved
In a scratch copy, I made `--names` and `--merger` each turn on `--full`, and made `check --merger`
read standard input in place of its file. All 125 claims were still proved. The program has neither
slip, but README.md called it proved that naming changes no load or safe rate, and that `--merger`
keeps the safe rate. Those are proved of the naming step and the builder, and not of the whole
command. The next commit has README.md say so, and list the choice of file as only tested.
