# Notes

## Rules that must always hold
1. Sorting the keys as plain text calls the workers in exactly the order that the rules define,
   even with negative numbers and names of different lengths.
2. No two workers are ever tied. Rules that don't end with a unique field are refused, and so is
   a roster that repeats a unique value.
3. Each row of an accepted roster becomes one worker, who has that row's values and is called once.
   Nobody's turn depends on where their row is.
4. The rule that's named as deciding between two workers is the first that separates them, and it
   agrees with their keys.
5. Following the printed recipe by hand gives the printed key.
6. A value that can't be read exactly is refused, and never rounded, guessed or taken as missing.
7. Nobody gets two jobs, a job that they don't fit, or work while skipped, and no job gets more than
   its count.
8. No other way of handing out the jobs fills more places, and nobody waits who could work by moving
   others between jobs, or by replacing someone later in the order.
9. Asking for a job never changes who works. A worker who *can have* a job that they asked for, as
   README.md defines it, never loses it to someone later in the order. With no `prefer` line, each
   worker who's taken gets the earliest job in the file that they can have.
10. Tomorrow never starts at the rotation's first value that got work, while someone in it with
    another value waits.

## Other rules that a user would notice

### Values and names
- A text is compared as a whole, by its UTF-8 bytes once it's normalized, and not by surname or by
  any language's alphabet. So Li comes before Li Na, and that before Lin. Normalizing also respells
  some letters and signs, so Strauß is Strauss, and an en dash is a hyphen. The recipe lists them
  all, if any field is a text.
- Values that read alike aren't unique: 7 and 007, or José and JOSE.
- `is not A or B` means neither, and a missing value meets it.
- A missing value's place doesn't change with `descending` or `rotating`.
- In a name, case is Unicode's full case folding, so ﬁ is fi and ς is σ, and a dot above an i never
  counts.

### The start
- There's one `--start`, which every rule that's `rotating from --start` gets. It's refused if no
  rule uses it, and has no default, so a stale one is never used.
- Nobody has to hold the starting number. A descending rotation runs down from it.
- In the next start, a tab is kept, and a line break is printed as a space, which reads as the same
  value.

### Rules files and jobs files
- Keywords match in either case, but only in ASCII letters.
- Lines end with LF or CR LF, and any other line break inside one is refused.
- A `#` that touches the word before it is refused, since it might or might not begin a comment.
  Any Unicode space counts as a space after a `#`, or before one that begins its line.
- Spaces just inside the quotes of a name or a value are dropped.
- A control character is refused in a field's name, in a choice, and in a rule's text once that's
  normalized, since the recipe has to print them. There and in a job's name, a direction mark counts
  as one.
- A job's count is digits alone, so `+2`, `2.0` and `1,000` are refused.
- A file that has `prefer` lines and no `need` is refused at the first of them, for naming no job.

### The roster
- Headings that aren't declared fields may repeat.
- Any Unicode space counts as a space around a cell, or beside its quotes.
- The check for stray quotes covers a row that's otherwise blank. In it, LF and CR are line breaks,
  and Unicode's others are spaces. If the roster has no workers, it also refuses a header whose text
  goes on to a second line, since that may have taken them in.
- The keyed roster keeps undeclared columns, but if `dispatch_key` is a declared field, the roster
  is refused. The CSV has each cell as it was written, less any spaces outside its quotes, even one
  that a spreadsheet would run as a formula.

### Refusals
- One mistake refuses a whole file, and only the first that's found is reported. The rules are read
  first, then the roster, and then the jobs.
