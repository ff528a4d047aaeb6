# Reviews

## 2027-01-08, after `prefer` lines were added (e3da37d)

**No bug found.**

### What was tried
- 10,000 generated days, each with its own rules, up to 25 workers, and `need`, `skip` and `prefer`
  lines in any order. A separate model gave the same whole `call`, the same order for `roster --csv`,
  and the same deciding rule for `why`.
- Odd files: lone CRs, a byte-order mark, UTF-16, control characters, ditto marks, a roster that's
  empty, doubled or cut short, a link, a full disk, and the keyed roster piped back in.
- Odd lines: broken `prefer` lines, jobs named like keywords or in other alphabets, and negative or
  odd starts.
- 20,000 workers, 100 jobs, 3,000 places and 300 `prefer` lines took 0.1 to 2.5 s, or 4.6 s with 200
  names in every line. With 20,000 places they took up to 12 s. 3,000 jobs took 0.7 s and 480 MB.

### For the owner to decide
Each of these follows the tickets, README.md or NOTES.md, but could hurt someone. Worst first.

1. **The rotation can stand still, so that the same people work every day.** Casuals rotate by card.
   400 fits only the crane, which a class A worker takes, and 401 and 402 fit only the one lasher's
   place. With `--start 400`, 401 works and the next start is 400 again, so 402 never works while the
   jobs stay the same. A shared value does it too: rotate by gang from 1, with three workers in gang
   1 and two places, and the next start is always 1.
2. **A `#` in a job's name silently drops its conditions.** In `need 1 crane #2 if skills has crane`,
   all from the `#` on is a comment. So a worker with no skills `gets crane`, ahead of one who has
   the skill, with exit code 0. `"crane #2"` in quotes is read as meant.
3. **Ditto marks can still hide a worker, if one of their rows is also short of a comma.** Under
   `card,name,gang,note`, the lines `7,Ada,"` and `8,Bob,",x` are accepted as one worker, and Bob is
   never called. With the missing comma put back, the roster is refused.
4. **A mistyped card in `skip if` or `prefer` gets no warning,** since a line may match nobody. The
   absent worker is then given a job.
5. **A worker who asked for a job can see someone later get it** (the open question in NOTES.md).
   With one lasher and one crane, 7 fits both and asks for the crane, and 8 fits only the crane. 7
   `gets lasher`, and the output doesn't say why.
6. **`roster --csv` passes cells on as they are,** including `=1+1`, which a spreadsheet would run,
   and escape codes, which a terminal would obey.

## 2027-01-08, a second look at the same code (e8e35ca)

**Three small bugs found.** None of them gives a wrong order of calls.

### What was tried
- Case: every letter that has two cases, as a choice and as a text, and words from a dozen languages
  as headings, job names and `prefer` names.
- Rosters: spaces around quotes, line breaks in cells and headings, odd line endings, and two
  rosters in one file.
- The command line: pipes as files, files in the wrong order, names that aren't UTF-8, and ids and
  starts that look like options. Each day's next start was given to the next day, for a whole round.
- 30,000 random edits of the example files, through all four commands. None crashed or hung, and
  each refusal was one line with no output.
- Sizes: with 20,000 workers, 17,000 `skip` lines took 2 s, 2,000 cards in each of 100 `need` lines
  4.4 s, and 100 Cyrillic skills each 5.4 s. `roster --csv` took 1.2 s for a million workers.

### Bugs, worst first
Unless it says otherwise, each uses the rules `field card: unique number` and `by card`.

1. **"In either case" fails for some letters, so a repeated job is filled twice with no warning.**
   They include Turkish ı and I, Akan ɔ and Ɔ, and Hausa ɗ and Ɗ, among more than 700 pairs.
   - **Input:** `call`, with cards 1 to 4, and the jobs `need 2 ɔkwan` and `need 2 Ɔkwan`. It's the
     same with `Kayıkçı` and `KAYIKÇI`.
   - **Right answer:** exit code 1 at line 2, as for `crane` and `CRANE`. README.md says that a name
     can't "repeat another in either case".
   - **What it did:** it gave all four workers a job, with exit code 0.
   - It also refuses good files, though README.md and NOTES.md say that these match in either case.
     `prefer Ɔkwan if card is 1` under `need 2 ɔkwan` gets "no job in this file is named Ɔkwan".
     The cell `YARDIMCI` is refused for `one of yardımcı`, and that heading isn't found for a field
     named `yardımcı`. A `text` field does take each of these pairs as the same.
2. **A space around a quoted cell refuses the whole roster.** That hits anyone who types a space
   after each comma, as soon as a list of skills needs quotes.
   - **Input:** `roster`, with the lines `card,skills` and `7, "crane, lasher"`.
   - **Right answer:** one worker, as without the space. NOTES.md says that spaces around a cell are
     ignored, and they are around a cell with no quotes.
   - **What it did:** exit code 1, "an unquoted cell contains a quote". With the space after the
     closing quote, it's "there's text after a cell's closing quote".
3. **A roster with no workers is refused if a heading has a line break.**
   - **Input:** `roster`, with just the lines `card,"full` and `name"`.
   - **Right answer:** an empty list, as for `card,full name`. NOTES.md allows a line break unless
     two of the row's lines each have a whole row's commas, and here only one does. The same header
     is accepted once a worker is added.
   - **What it did:** exit code 1, "a quote runs on into what looks like another row".

### For the owner to decide
These add to the six above. Worst first.

1. **Ditto marks can hide a worker even when no comma was left out,** if the row also has a cell of
   two lines. Under `card,address,gang`, the lines `7,"12 Dock St`, `Oakland","` and `8,3 Pier Rd,"`
   are accepted as one worker, and 8 is never called. With the address on one line, it's refused.
2. **A repeated header becomes a worker, if every field is a text.** Join two rosters that each begin
   with `card,name`, and the call has `2. name (card card) gets general`, while a real worker gets
   nothing.
3. **A stray sign after a text becomes part of it.** `skip if gang is night;` skips nobody, with no
   warning, and the night gang is given work.
4. **A control character in a rotating text costs that worker their turn.** With the id `q`, U+0001,
   `r`, the next start is printed with U+FFFD, which sorts later. Given that start, the next day
   begins with the worker after them.
5. **The check for ditto marks refuses some good rosters.** Under `card,name,note`, a quoted note with
   the lines `Tickets:` and `crane, lasher, winch` stops the whole call.
6. **One long cell pads every line of the table.** With 20,000 workers and one note of 32,000
   characters, in a column that the rules don't use, `roster` printed 640 MB.
