# Reviews

## 2027-01-09, after `--names` (4cec99b)

**No bug found.**

### What I tried
- The 16 given cases, and 8,000 random ones against an exact solver of my own, which compared every
  table cell, closing line and exit code. 3,000 were ratios with any mix of the options, built with
  and without names and piped back into `check`. 5,000 were networks with jams, unfed machines and
  belts with their own capacities.
- Names that look like keywords, numbers or other machines, swapped names, accents, wide characters,
  emoji, odd spaces, control characters and bytes that aren't UTF-8.
- Malformed numbers and lines, a network given twice, a file cut short at every byte, a link, a
  folder, a whole report as input, and closed standard input and output.
- Large input: 60,001 outputs, 10,000 named outputs, two 1,000-digit parts, 3,000 splitters in a row
  or a ring, and 65,536 jams. None took over 6 s.
- The gaps that the owner has already settled, which are as README.md and NOTES.md say: unfed
  machines get no warning, goods don't back up, and a tangle of 1,000 splitters takes 70 s.

### For the owner to decide
1. **Should a second `--names` be refused?** `build 1:2:3 -n gears -n plates` exits 0 with no warning.
   `gears` is dropped, and `plates` gets the first part's 1/6, where someone who names the outputs
   one at a time meant 1/3. The last one counts, as with the other options, but neither the help nor
   README.md says so.
2. **Should a name be allowed to have a space in it?** `build 2:5 -n "gears,iron plates"` is refused
   with exit 2 and a clear message. That's deliberate, so that `check` can read the wiring, but the
   ticket doesn't ask for it, and many goods have names of two words.
3. **Should names that look the same be refused?** `build 1:1 -n é,é` is accepted if one `é` is U+00E9
   and the other is `e` and U+0301, and the two outputs can't be told apart in the report. A name
   that's only a zero-width space is accepted too, and shows as a blank. It would take pasted text to
   do this, and the shares are right.

### What's called proved
In a scratch copy, I made `--names` and `--merger` each turn on `--full`, and made `check --merger`
read standard input in place of its file. All 125 claims were still proved. The program has neither
slip, but README.md called it proved that naming changes no load or safe rate, and that `--merger`
keeps the safe rate. Those are proved of the naming step and the builder, and not of the whole
command. The next commit has README.md say so, and list the choice of file as only tested.

## 2027-01-09, a second look at the same code (42d0ea5)

**No bug found.** The three questions above are still open.

### What I tried
I looked where the review above didn't.
- The builder's rules in NOTES.md, judged from the printed wiring of 3,695 ratios, with and without
  `--full` and `--merger`. Each had the fewest spare parts, and as few splitters as the best of all
  the orders of its rows. No splitter or merger was idle, and the first two lines were right. The
  safe rate and its decimal passed as `--rate`, and a rate 10^-40 higher was an overload.
- About 80 command lines: options before the command, joined, misspelled or with no value, two files,
  and numbers such as `1,000`, `1e3` and `33 1/3`. README.md's six examples print what it shows.
- Files from other editors (a byte order mark, CR alone, UTF-16, Latin-1, tabs, no-break spaces), and
  misplaced `@`, `->` and comments. Each was read as meant, or refused with 2.
- Input that comes a byte at a time, from a late FIFO or from a terminal, a slow reader, an output
  file that hits its size limit part way, and a signal during a long run.
- Built networks inside one another, 1,000 in a tree and 300 in a row. Every share was exact.
- Large networks with a pattern: balancers of 256 lanes with loops, a ladder of 3,000 splitters, and
  100,000 belts back to one merger. None took over 2 s. A 50 by 50 grid with a loop at each splitter
  took 74 s, like the known tangles.
- Ratios that are large in two ways at once, which led to the question below.

### For the owner to decide
4. **Does it matter that many outputs and one huge part take minutes together?** This ratio, of 9,999
   ones and a part of 1,000 digits, takes four minutes:

       conveyor build "$(python3 -c "print('1:' * 9999 + '7' * 1000)")" --wiring

   `check` solves and reports on the same wiring in 1.5 s. With 300 digits the build takes 15 s, and
   with 100 it takes 2 s. README.md gives a few seconds for each size alone, and names only crossing
   loops as slow. I don't count it as a bug, since no level would ask for such a ratio.

### Good to know
- `-n=a,b` names the first output `=a`, and `-name=a,b` names it `ame=a`, since whatever follows `-n`
  is its value. The report shows the odd name, and `--names=a,b` works.
- `--wiring` with `--rate` is refused with a clear message, though no page says so.
