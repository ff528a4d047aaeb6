# Notes

## Open questions
- **Should the recipe spell out which choices are the same?** It says only that "a choice may be in
  either case". That's taken to cover i, ı, I and İ, and ß and ss, so its words are as they were.
  Someone who writes a program from the recipe alone might not think of those.
- **Should a control character in a rotating text be refused?** The next start prints it as U+FFFD,
  which sorts later. Given that start, the rotation skips that value, and may come round to the one
  that rule 12 passed over. Such cells are still accepted, since no ticket has ruled them out.

## Rules that must always hold
1. Sorting the keys as plain text calls the workers in exactly the order that the rules define,
   even with negative numbers and names of different lengths.
2. No two workers are ever tied. Rules that don't end with a unique field are refused, and so is
   a roster that repeats a unique value.
3. Everyone on the roster is called once, and nobody's turn depends on where their row is.
4. The rule that's named as deciding between two workers is the first that separates them, and it
   agrees with their keys.
5. Following the printed recipe by hand gives the printed key.
6. A value that can't be read exactly is refused, and never rounded, guessed or taken as missing.
7. Nobody gets two jobs, a job that they don't fit, or work while skipped, and no job gets more than
   its count.
8. No other way of handing out the jobs fills more places.
9. Nobody waits who could work by moving others between jobs, or by replacing someone later in the
   order.
10. A worker who can have a job that they asked for never loses it to someone later in the order.
    They can have it if they fit it, those ahead have left a place in it, and taking that leaves
    places for the rest who were taken.
11. Asking never changes who works. With no `prefer` line, each worker who's taken gets the earliest
    job in the file that they can have.
12. Tomorrow never starts at the rotation's first value that got work, while someone in it with
    another value waits.
13. Each row of an accepted roster becomes one worker, with its own values.

## Other rules that a user would notice
- The unique field has to be the very last rule, with no `when`. Rules that have one only earlier,
  or only under conditions, are refused even where no tie could happen.
- A conditional rule is refused until an earlier rule separates those who meet its condition from
  those who don't. Skipping it could put three workers in a circle.
- A cell that has a line break, and begins with a comma or a line break, is refused even in a row
  that's otherwise blank. There, LF and CR are line breaks, and Unicode's others are spaces.
- A heading can't have a line break if the roster has no workers, since it may have taken them in.
- There's one start, which the dispatcher gives on each run, and nothing is saved. Every rule that's
  `rotating from --start` gets it, and any other start has to be written in the rules.
- A text is compared as a whole, by its UTF-8 bytes once it's normalized, and not by surname or by
  any language's alphabet. So Li comes before Li Na, and that before Lin.
- Normalizing also respells some letters and signs, so Strauß is Strauss, and an en dash is a
  hyphen. The recipe lists them all, if any field is a text.
- Values that read alike aren't unique: 7 and 007, or José and JOSE.
- Only an empty cell is missing. A missing value meets none of `<`, `<=`, `>` and `>=`, but does
  meet `is not 5`. Its place doesn't change with `descending` or `rotating`.
- `is not A or B` means neither.
- Nobody has to hold the starting number. A descending rotation runs down from it.
- `--start` is refused if no rule uses it, and has no default, so a stale one is never used.
- Keywords match in either case, but only in ASCII letters. In a name, case is Unicode's full case
  folding, so ﬁ is fi and ς is σ, and a dot above an i never counts.
- Headings that aren't declared fields may repeat.
- Blank rows are ignored. So is any Unicode space around a cell, or beside its quotes.
- In a rules file or a jobs file, lines end with LF or CR LF, and any other line break inside one is
  refused. So is a `#` that touches the word before it, since it might or might not begin a comment.
- A line that has only spaces before its `#` is a comment, whatever follows. After a `#`, a tab or
  any other Unicode space counts as a space.
- The recipe has to be able to print the rules. So a control character or a direction mark is
  refused in a field's name, in a choice, and in a rule's text once that's normalized.
- One bad row refuses the whole roster, and only the first mistake is reported.
- The keyed roster keeps undeclared columns, but replaces one named `dispatch_key`. If that's a
  declared field, the roster is refused. The CSV has each cell as it was written, less any spaces
  outside its quotes, even one that a spreadsheet would run as a formula.
- `call` goes down the order, and takes a worker if they and all who are already taken can have
  places at once. Then each in turn gets the first job that they asked for and can have, or else the
  earliest in the file that they can have.
- The next start is the value of whoever comes first, by the first `--start` rule alone, among those
  in its rotation who wait. Those with its first value that got work are passed over, unless nobody
  else in it waits. It stays as it was if none of them waits, or none of them gets a job.
- The next start is printed as it's written, except that a line break is printed as a space, which
  reads as the same value, and any other control character but a tab as U+FFFD.
- A job's count is digits alone, so `+2`, `2.0` and `1,000` are refused. A direction mark in a job's
  name counts as a control character. Spaces just inside its quotes are dropped.
- `call` reads the rules, then the roster, then the jobs, and reports only the first mistake.
- A file that has `prefer` lines and no `need` is refused at the first of them, for naming no job.
