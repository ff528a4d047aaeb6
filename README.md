# dispatch

Compiles a hiring hall's rules about who goes first into one text key for each worker. Sort the keys
as plain text, in any list, and you have the order of calls.

    stet build -o tmp/dispatch
    tmp/dispatch recipe examples/hall.rules --start 400
    tmp/dispatch roster examples/hall.rules examples/roster.csv --start 400
    tmp/dispatch why    examples/hall.rules examples/roster.csv --start 400 7 31
    tmp/dispatch call   examples/hall.rules examples/roster.csv examples/today.jobs --start 400

- `recipe` prints how to build a key by hand ([sample](examples/recipe.txt)).
- `roster` prints the workers in order, with their keys. With `--csv` it prints CSV, key first.
- `why` prints the rule that decides between two workers ([sample](examples/why.txt)). Name them by
  the unique field that the rules end with.
- `call` hands out the day's jobs in that order ([sample](examples/call.txt)).

It exits with 1 if it refuses the rules, the roster, the jobs or a value, with 2 for a wrong command
line or a file that it can't read, and with 3 if output was lost.

A key looks like `K-501.001-498.199-208.205.001-501.058`, with one part for each rule. Keys differ
only in groups of three digits, so a list may ignore case or punctuation, or sort digits as numbers.
It does have to compare the whole key.

## Rules

A rules file declares the roster's columns, and then gives the rules, one on each line. Each rule
breaks the ties that those above it leave. [examples/hall.rules](examples/hall.rules) is a longer
one.

    field card: unique number
    field class: one of A, B, casual
    field hours: optional number with 2 decimals
    field skills: any of crane, lasher, "top handler"

    by class
    when class is not casual: by hours, missing last   # fewest hours first
    when class is A: first if skills has crane
    by card rotating from --start

| A field is | and holds |
|-|-|
| `number`, `number with 2 decimals` | up to 18 digits, decimals included, with a sign if needed |
| `date` | a date such as 2027-01-31 |
| `text` | any text. Case, accents and extra spaces don't count |
| `one of A, B` | one choice. They rank as they're listed |
| `any of crane, lasher` | any number of choices, separated by `;` or `,`. It's only for conditions |

Put `optional` before the kind if a cell may be empty, or `unique` if everyone has their own value.

| A rule | orders workers |
|-|-|
| `by FIELD` | from the lowest value up. Any of the next three may follow, in this order |
| … `descending` | from the highest down |
| … `rotating from VALUE` | from that value on, and then wraps around. `from --start` takes it from the command line |
| … `missing first`, `missing last` | with empty cells at that end. An optional field needs one |
| `first if CONDITION`, `last if CONDITION` | by whether they meet it |
| `when CONDITION and CONDITION: RULE` | by that rule, if both workers meet every condition |

Conditions are `class is A or B`, `class is not casual`, `hours is missing`, `skills has crane`,
`skills lacks crane`, and `hours < 40` with `<`, `<=`, `>` or `>=`. Put straight double quotes
around a name or a value that has spaces or signs in it, and around a value that's spelled
`missing`, `not` or `--start`.

A line that begins with `#` is a comment. After anything else on its line, a comment needs a space
or the line's end after its `#`. So `crane #2` is refused, and that name is written `"crane #2"`.
**Careful: `crane # 2` begins a comment,** which takes the rest of the line, and any conditions in
it.

Rules are refused unless:
- **The last one is `by` a unique field,** with no `when`. Otherwise two workers could be left tied.
- **An earlier rule settles each `when` condition.** `when skills has crane: by name` doesn't say
  where the other workers go, so `first if skills has crane` or `last if …` has to come before it.
  A `by` rule settles any condition on its field. If the earlier rule has a `when` of its own, the
  later one has to repeat it.

Headings, fields, choices and job names are the same if they differ only in case, or in how an
accent is stored. The letters i, ı, I and İ count as one, and ß as ss. Accents count, so `grua`
isn't `grúa`.

## The roster

The roster is a comma-separated UTF-8 file, whose first row that isn't blank names the columns.
Spaces around a cell are ignored, and so are those beside its quotes, as in `7, "crane, lasher"`.

A quoted cell or heading may have line breaks. But two stray quotes, such as ditto marks, would join
their rows into one and hide a worker. So a roster is refused if a cell with a line break begins
with a comma or a line break, spaces aside, or if two of a row's lines each have a whole row's
commas. **A stray quote can't always be recognized.** One that has text after it, as in `"Big Joe`,
can still hide the workers down to a later one, as in `6 ft 2"`, if their lines are short of commas
or are split by another cell's line break.

## Jobs

A jobs file has lines like these, in any order, and at least one `need`.

    need 2 crane if skills has crane and class is A
    need 10 "Pier 4 general"
    skip if card is 12 or 44
    prefer crane if card is 7 or 31

`need` gives a count of places, from 0 to 1000000, a job's name and any conditions. A name can't
have a control character, or be the same as another. `skip if` leaves out everyone who meets
all of its conditions. `prefer` has everyone who meets all of its conditions ask for a job. It needs
at least one condition, and the name of a `need` above or below it. Conditions, quotes, names
and comments are as in a rules file, and use its fields, but no rule has to settle them.

- **Who works.** A worker who isn't skipped *fits* a job if they meet its conditions and its count
  is above 0. Going down the order of calls, a worker is taken if they and everyone already taken
  can all have places that they fit. Whoever fits a job but gets none *waits*.
- **Which job.** A worker *can have* a job if they fit it, it has a place left at their turn, and
  taking that still leaves places for the rest who were taken. Each in turn gets the first job that
  they asked for and can have, in the order of the `prefer` lines. If there's none, they get the
  earliest in the file that they can have, even one that somebody later asked for. So asking never
  changes who works.
- **The output** has each turn, down to the last worker who gets a job, and then the jobs that have
  places left. The exit code is 0 even if some do.
- **Tomorrow's start** is the last line, if a rule is `rotating from --start`. If several are, it
  goes by the first. The rotation is everyone who meets that rule's `when` and has a value in its
  field. Of those who wait, the start is the cell of whoever comes first by that rule alone, or in a
  tie, has the earlier turn. But those who wait with the rotation's first value that got work are
  passed over, unless nobody else in it waits, so that a large gang doesn't keep the start. If
  nobody in the rotation gets a job, or none of them waits, it's today's start again. Nothing is
  saved, so give it as `--start` tomorrow.

20,000 workers, 100 jobs and 3,000 places take about a second, or up to three with 500 `prefer`
lines.

## What's proved

**The order,** for all rules once they've been parsed. [src/order.stet](src/order.stet) defines it,
with no mention of keys.
- One key sorts before another, byte by byte, exactly when the rules put that worker first.
- A worker meets a condition exactly when their value is in the stated relation to it: `<`, `<=`,
  `>`, `>=`, `is`, `is not`, `has` or `lacks`. A missing value meets none of the first four.
- Accepted rules never tie two workers who differ in the final unique field, and never put workers
  in a circle. They look only at declared fields.
- The call list has each worker once, with their own key, in the rules' order. Moving the rows
  around changes nobody's turn.
- `why` finds a deciding rule for any two workers on the roster. It's the first that separates the
  two who were named, and the one whom it favors has the lower key.

**Values.**
- A number that's accepted has exactly the value that was written. Digits, with at most a sign and a
  point, are refused only if they need more decimals than the field has, or more than 18 digits.
- Every real day written as YYYY-MM-DD is accepted as a date, and nothing else is. An earlier day
  ranks lower.
- Every listed choice is accepted, and no other is. Choices rank as they're listed.

**A roster that's accepted.**
- Each of the file's rows below the header, unless it's blank, becomes one worker. Rows are counted
  as CSV does, so a line break between quotes doesn't begin one. Before that, spaces beside quotes
  are dropped. That step keeps every quote and all that's inside them. It drops only blank
  characters, and no line's end.
- That worker's values are those in the row, under the fields' headings. A value is missing only
  if its field is optional and its cell is empty, apart from spaces.
- No unique field repeats a value.
- The text for `roster --csv` has one line for each call, in order, with the key and the row that it
  was made from, less any old `dispatch_key` column. Every declared field keeps its column. The
  table has the same cells before it's laid out.

**The day's jobs,** for any jobs file once it's been parsed, and up to the point of printing. The
claims are on `fill` in [src/hiring.stet](src/hiring.stet), and in
[src/rotation.stet](src/rotation.stet).
- Everyone has one turn, in the order of calls. Nobody gets two jobs, a job that they don't fit, or
  work while skipped, and no job gets more than its count.
- No other way of handing out the jobs fills more places.
- Nobody waits who could work by moving others between jobs, or by replacing someone later.
- A worker who *can have* a job that they asked for, as [Jobs](#jobs) defines it, gets that job or
  one that they asked for in an earlier line. Fitting it isn't enough: the job can still go to
  someone later, to leave places for the rest who were taken.
- Any other worker who's taken gets the earliest job in the file that they can have. With no
  `prefer` line, that's everyone who's taken.
- If two workers fit each other's jobs, a swap wouldn't give the earlier one a job that they try
  sooner.
- A worker with no job has the true reason: the first `skip` that they meet, that they fit no job,
  or that they wait.
- Tomorrow's start comes from the waiting worker whom [Jobs](#jobs) describes, unless nobody in the
  rotation works or nobody in it waits, when it stays. That worker never has the rotation's first
  value that got work, while someone in it with another value waits. Finding the rotating rule, and
  finding and printing that worker's cell, are only tested. This doesn't promise everyone work in
  turn: the start doesn't move on while a worker who's ahead of all who work keeps waiting, and the
  order within a gang doesn't rotate.

## What's only tested

- **Turning the words of a rules file into rules,** such as that `not` or `descending` is noticed.
  [src/model.tests](src/model.tests) compares what's printed with a plain model, for each kind of
  rule and condition on each kind of field, and for generated lists of rules.
- **Reading a jobs file:** its counts, names and conditions, and which job a `prefer` line names.
- **Printing the call:** the names, where the list stops, the unfilled counts and the next start.
  [src/day_model.tests](src/day_model.tests) compares the whole output with a plain model, which
  tries every way of handing out the jobs.
- **What counts as the same:** a text's plain form, and which spellings of a name match. The proofs
  take those as given. [src/spelling.tests](src/spelling.tests) tries letters of every alphabet
  in each place where names are compared.
- **That a valid roster is accepted,** and that a `when` is taken as settled wherever this page says
  that it is.
- **That spaces beside a cell's quotes change nothing,** and that other text there is refused.
- **That ditto marks don't hide a worker,** by joining two lines of the roster into one row. Other
  stray quotes still can, as [The roster](#the-roster) says.
- **That the printed recipe gives the printed keys.** A [clerk](src/clerk.tests) builds them from
  just the recipe and the cells, and follows its words on texts for every Unicode character.
- **The rest of the output:** the table's layout, the words of `why` and of refusals, the command
  line, reading files and printing.
- **Sorts that aren't byte by byte:** `sort -f`, `-d` and `-V`. No spreadsheet has been tried.

The program isn't proved to finish, or never to crash. A few indexes, sums and lookups are checked
as it runs, and would stop it with code 101.
