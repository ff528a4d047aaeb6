# Notes

## Open questions
- **Must the unique field be the very last rule?** Taken as yes, and with no `when`. Rules that
  have one only earlier, or only under conditions, are refused even where no tie could happen.
- **What does a conditional rule say about two workers, when only one meets the condition?**
  Skipping the rule can put three workers in a circle, and favoring either invents a rule. So
  such rules are refused, until an earlier rule separates the two kinds of worker.
- **May a cell have line breaks?** Taken as yes, unless two of the row's lines each have as many
  commas as a whole row. That's refused, since it's how two stray quotes, such as ditto marks, hide
  a worker. Refusing every line break would be simpler, but would turn away more real notes.
- **Who advances the rotating number?** The dispatcher, who gives it on each run. Nothing is saved.
- **Does each class need its own rotating number?** Taken as no. Every rule that's
  `rotating from --start` gets the same one, and any other has to be written in the rules.

## Rules that must always hold
1. Sorting the keys as plain text calls the workers in exactly the order that the rules define,
   even with negative numbers and names of different lengths.
2. No two workers are ever tied. Rules that don't end with a unique field are refused, and so is
   a roster that repeats a unique value.
3. Everyone on the roster is called once, and nobody's turn depends on where their row is.
4. The rule that's named as deciding between two workers is the first that separates them, and it
   agrees with their keys.
5. Following the printed recipe by hand gives the printed key.
6. A value that can't be read exactly is refused, and never rounded, guessed or taken as missing.

## Other rules that a user would notice
- A text is compared as a whole, by its UTF-8 bytes once it's normalized, and not by surname or by
  any language's alphabet. So Li comes before Li Na, and that before Lin.
- Normalizing also respells some letters and signs, so Strauß is Strauss, and an en dash is a hyphen.
  The recipe lists them all, if any field is a text.
- Values that read alike aren't unique: 7 and 007, or José and JOSE.
- Only an empty cell is missing. A missing value meets none of `<`, `<=`, `>` and `>=`, but does
  meet `is not 5`. Its place doesn't change with `descending` or `rotating`.
- `is not A or B` means neither.
- Nobody has to hold the starting number. A descending rotation runs down from it.
- `--start` is refused if no rule uses it, and has no default, so a stale one is never used.
- Keywords, fields, choices and column headings match in either case. Spaces around a cell, and
  blank rows, are ignored.
- In a rules file, lines end with LF or CR LF, and any other line break inside one is refused. So is
  a `#` that touches the word before it, since it might or might not begin a comment.
- The recipe has to be able to print the rules. So a control character or a direction mark is
  refused in a field's name, in a choice, and in a rule's text once that's normalized.
- One bad row refuses the whole roster, and only the first mistake is reported.
- The keyed roster keeps undeclared columns, but replaces one named `dispatch_key`. If that's a
  declared field, the roster is refused. The CSV has each cell as it was written, even one that a
  spreadsheet would run as a formula.
