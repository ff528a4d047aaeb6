# Reviews

## 2027-01-08, after `prefer` lines were added (e3da37d)

**No bug found.**

### What was tried
- 10,000 generated days, each with its own rules, up to 25 workers, and `need`, `skip` and `prefer`
  lines in any order. A separate model gave the same whole `call`, the same order for `roster --csv`,
  and the same deciding rule for `why`.
- Odd files: lone CRs, a byte-order mark, UTF-16, control characters, ditto marks, a roster that's
  empty, doubled or cut short, a link, a full disk, and the keyed roster piped back in.
- Odd lines: broken `prefer` lines, jobs named like keywords or in other alphabets, and negative or
  odd starts.
- 20,000 workers, 100 jobs, 3,000 places and 300 `prefer` lines took 0.1 to 2.5 s, or 4.6 s with 200
  names in every line. With 20,000 places they took up to 12 s. 3,000 jobs took 0.7 s and 480 MB.

### For the owner to decide
Each of these follows the tickets, README.md or NOTES.md, but could hurt someone. Worst first.

1. **The rotation can stand still, so that the same people work every day.** Casuals rotate by card.
   400 fits only the crane, which a class A worker takes, and 401 and 402 fit only the one lasher's
   place. With `--start 400`, 401 works and the next start is 400 again, so 402 never works while the
   jobs stay the same. A shared value does it too: rotate by gang from 1, with three workers in gang
   1 and two places, and the next start is always 1.
2. **A `#` in a job's name silently drops its conditions.** In `need 1 crane #2 if skills has crane`,
   all from the `#` on is a comment. So a worker with no skills `gets crane`, ahead of one who has
   the skill, with exit code 0. `"crane #2"` in quotes is read as meant.
3. **Ditto marks can still hide a worker, if one of their rows is also short of a comma.** Under
   `card,name,gang,note`, the lines `7,Ada,"` and `8,Bob,",x` are accepted as one worker, and Bob is
   never called. With the missing comma put back, the roster is refused.
4. **A mistyped card in `skip if` or `prefer` gets no warning,** since a line may match nobody. The
   absent worker is then given a job.
5. **A worker who asked for a job can see someone later get it** (the open question in NOTES.md).
   With one lasher and one crane, 7 fits both and asks for the crane, and 8 fits only the crane. 7
   `gets lasher`, and the output doesn't say why.
6. **`roster --csv` passes cells on as they are,** including `=1+1`, which a spreadsheet would run,
   and escape codes, which a terminal would obey.
