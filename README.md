# dispatch

At a hiring hall, the dispatcher calls workers in an order that the hall's rules decide, such as by
class, then by fewest hours, and then from a card number that rotates from day to day. This program
works out that order from the rules and the roster, and hands out the morning's jobs in it. It can
also show which rule puts one worker before another.

It does so by turning the rules into one text key for each worker. If you sort the keys as plain
text, in any list, you have the order of calls.

## Run a morning's call

You need three files, and there's a sample of each in the examples folder.
- The **rules** say who goes first, and seldom change. See [hall.rules](examples/hall.rules).
- The **roster** is a CSV file with a row for each worker. See [roster.csv](examples/roster.csv).
- The **jobs** say what's needed today, and who's away. This is [today.jobs](examples/today.jobs):

```
# Day shift
need 4 "Pier 4 general"
need 2 crane if skills has crane and class is A
need 3 "top handler" if skills has "top handler"
need 1 lasher if skills has lasher

skip if card is 12 or 44  # away today
```

In the project's top folder, build the program once, and then run the call. In these rules the
casual workers rotate by card, and `--start 400` says that today they begin at card 400.

```
stet build -o tmp/dispatch
tmp/dispatch call examples/hall.rules examples/roster.csv examples/today.jobs --start 400
```

The call prints this:

```
1. Joe Bianchi (card 90) gets top handler
2. Ray Dunn (card 63) gets Pier 4 general
3. Émile Roy (card 7) gets crane
4. Marta Kowalski (card 31) gets crane
5. Li (card 58) gets Pier 4 general
6. Lin (card 12) is skipped by line 7
7. Dee Walker (card 44) is skipped by line 7
8. Noor Haddad (card 219) gets Pier 4 general
9. Ada Okafor (card 204) gets top handler
10. Kim Park (card 400) gets Pier 4 general
11. Tui Faleolo (card 1001) gets lasher
Unfilled: 1 top handler
Next start: 377
```

Each numbered line is one worker's turn. Lin and Dee are skipped by line 7 of the jobs file, and one
top handler's place is left because nobody else has that skill. The program saves nothing, so write
down the last line, and run tomorrow's call with `--start 377`.

Read [Limits](#limits) before you rely on it for a real hall.

## The other commands

```
tmp/dispatch roster examples/hall.rules examples/roster.csv --start 400
tmp/dispatch why    examples/hall.rules examples/roster.csv --start 400 7 31
tmp/dispatch recipe examples/hall.rules --start 400
```

- `roster` prints the workers in order, with their keys in a column named `dispatch_key`, which
  replaces any old one. With `--csv` it prints CSV, with the key first.
- `why` prints the rule that decides between two workers, as in [this sample](examples/why.txt).
  Name them by the unique field that the rules end with, which here is the card.
- `recipe` prints how to build a key by hand, as in [this sample](examples/recipe.txt).

A key looks like `K-501.001-498.199-208.205.001-501.058`, with one part for each rule. Keys differ
only in groups of three digits, so a list may ignore case or punctuation, or sort digits as numbers.
It does have to compare the whole key.

Every command exits with 1 if it refuses the rules, the roster, the jobs or a value. It exits with 2
for a wrong command line or a file that it can't read, and with 3 if output was lost.

## Rules

A rules file declares the roster's columns, and then gives the rules, one on each line. Each rule
breaks the ties that those above it leave. [examples/hall.rules](examples/hall.rules) is a longer
one.

    field card: unique number
    field class: one of A, B, casual
    field hours: optional number with 2 decimals
    field skills: any of crane, lasher, "top handler"

    by class
    when class is not casual: by hours, missing last   # fewest hours first
    when class is A: first if skills has crane
    by card rotating from --start

| A field is | and holds |
|-|-|
| `number`, `number with 2 decimals` | up to 18 digits, decimals included, with a sign if needed |
| `date` | a date such as 2027-01-31 |
| `text` | any text. Case, accents and extra spaces don't count |
| `one of A, B` | one choice. They rank as they're listed |
| `any of crane, lasher` | any number of choices, separated by `;` or `,`. It's only for conditions |

Put `optional` before the kind if a cell may be empty, or `unique` if everyone has their own value.

| A rule | orders workers |
|-|-|
| `by FIELD` | from the lowest value up. Any of the next three may follow, in this order |
| … `descending` | from the highest down |
| … `rotating from VALUE` | from that value on, and then wraps around. `from --start` takes it from the command line |
| … `missing first`, `missing last` | with empty cells at that end. An optional field needs one |
| `first if CONDITION`, `last if CONDITION` | by whether they meet it |
| `when CONDITION and CONDITION: RULE` | by that rule, if both workers meet every condition |

Conditions are `class is A or B`, `class is not casual`, `hours is missing`, `skills has crane`,
`skills lacks crane`, and `hours < 40` with `<`, `<=`, `>` or `>=`. Put straight double quotes
around a name or a value that has spaces or signs in it, and around a value that's spelled
`missing`, `not` or `--start`.

A line that begins with `#` is a comment. After anything else on its line, a comment needs a space
or the line's end after its `#`. So `crane #2` is refused, and that name is written `"crane #2"`.
**Careful: `crane # 2` begins a comment,** which takes the rest of the line, and any conditions in
it.

Rules are refused unless:
- **The last one is `by` a unique field,** with no `when`. Otherwise two workers could be left tied.
  It isn't enough to have such a rule earlier, or only under conditions.
- **An earlier rule settles each `when` condition.** `when skills has crane: by name` doesn't say
  where the other workers go, so `first if skills has crane` or `last if …` has to come before it.
  A `by` rule settles any condition on its field. If the earlier rule has a `when` of its own, the
  later one has to repeat it.

Headings, fields, choices and job names are the same if they differ only in case, or in how an
accent is stored. The letters i, ı, I and İ count as one, and ß as ss. Accents count, so `grua`
isn't `grúa`.

## The roster

The roster is a comma-separated UTF-8 file, whose first row that isn't blank names the columns.
Blank rows are ignored. So are spaces around a cell, and those beside its quotes, as in
`7, "crane, lasher"`.

A quoted cell or heading may have line breaks. But two stray quotes, such as ditto marks, would join
their rows into one and hide a worker. So a roster is refused if a cell with a line break begins
with a comma or a line break, spaces aside, or if two of a row's lines each have a whole row's
commas. That doesn't catch every stray quote, as [Limits](#limits) explains.

## Jobs

A jobs file has lines like these, in any order, and at least one `need`.

    need 2 crane if skills has crane and class is A
    need 10 "Pier 4 general"
    skip if card is 12 or 44
    prefer crane if card is 7 or 31

`need` gives a count of places, from 0 to 1000000, a job's name and any conditions. A name can't
have a control character, or be the same as another. `skip if` leaves out everyone who meets
all of its conditions. `prefer` has everyone who meets all of its conditions ask for a job. It needs
at least one condition, and the name of a `need` above or below it. Conditions, quotes, names
and comments are as in a rules file, and use its fields, but no rule has to settle them.

- **Who works.** A worker who isn't skipped *fits* a job if they meet its conditions and its count
  is above 0. Going down the order of calls, a worker is taken if they and everyone already taken
  can all have places that they fit. Whoever fits a job but gets none *waits*.
- **Which job.** A worker *can have* a job if they fit it, it has a place left at their turn, and
  taking that still leaves places for the rest who were taken. Each in turn gets the first job that
  they asked for and can have, in the order of the `prefer` lines. If there's none, they get the
  earliest in the file that they can have, even one that somebody later asked for. So asking never
  changes who works.
- **The output** has each turn, down to the last worker who gets a job, and then the jobs that have
  places left. The exit code is 0 even if some do.
- **Tomorrow's start** is the last line, if a rule is `rotating from --start`. If several are, it
  goes by the first. The rotation is everyone who meets that rule's `when` and has a value in its
  field. Of those who wait, the start is the cell of whoever comes first by that rule alone, or in a
  tie, has the earlier turn. But those who wait with the rotation's first value that got work are
  passed over, unless nobody else in it waits, so that a large gang doesn't keep the start. If
  nobody in the rotation gets a job, or none of them waits, it's today's start again. Nothing is
  saved, so give it as `--start` tomorrow.

A call with 20,000 workers, 100 jobs and 3,000 places takes about a second, or up to three with 500
`prefer` lines.

## Limits

The program gives no warning in any of these cases.
- **A `skip` or `prefer` line may match nobody,** as it does if a card is mistyped. A worker who's
  away could then be given a job.
- **A stray quote can't always be recognized.** One that has text after it, as in `"Big Joe`, can
  still hide the workers down to a later one, as in `6 ft 2"`, if their lines are short of commas or
  are split by another cell's line break.
- **A repeated header becomes a worker if every field is a text.** So if you join two rosters,
  remove the second one's header.
- **A control character in a rotating text is printed as U+FFFD in the next start.** Starting from
  that skips the value, and may return to the one that has just worked.
- **The rotation doesn't promise everyone work in turn.** The start doesn't move on while a worker
  who's ahead of all who work keeps waiting, and the order within a gang doesn't rotate.

## What's proved

A statement is *proved* if the compiler has checked that it's true for every possible input. The
proofs cover the runs that finish. The program isn't proved to finish, or never to crash: it makes a
few checks on itself as it runs, and would stop with exit code 101 if one failed.

### The order of calls
These hold for any rules, once the rules file has been read.
- One key sorts before another, byte by byte, exactly when the rules put that worker first.
- A worker meets a condition exactly when their value is in the stated relation to it: `<`, `<=`,
  `>`, `>=`, `is`, `is not`, `has` or `lacks`. A missing value meets none of the first four.
- Accepted rules never tie two workers who differ in the final unique field, and never put workers
  in a circle. They look only at declared fields.
- The order of calls has each worker once, with their own key, in the rules' order. Moving the
  roster's rows around changes nobody's turn.
- `why` finds a deciding rule for any two workers on the roster. It's the first that separates the
  two who were named, and the one whom it favors has the lower key.

### Values
- A number that's accepted has exactly the value that was written. Digits, with at most a sign and a
  point, are refused only if they need more decimals than the field has, or more than 18 digits.
- Every real day written as YYYY-MM-DD is accepted as a date, and nothing else is. An earlier day
  ranks lower.
- Every listed choice is accepted, and no other is. Choices rank as they're listed.

### A roster that's accepted
- Each of the file's rows below the header, unless it's blank, becomes one worker. Rows are counted
  as CSV does, so a line break between quotes doesn't begin one.
- Dropping the spaces beside quotes, which comes first, keeps every quote and all that's inside
  them. It drops only blank characters, and no line's end.
- A worker's values are those in their row, under the fields' headings. A value is missing only if
  its field is optional and its cell is empty, apart from spaces.
- No unique field repeats a value.
- The text for `roster --csv` lists the workers in the order of calls, each with their key and their
  own row, less any old `dispatch_key` column. Every declared field keeps its column. Without
  `--csv`, the table has the same cells before it's laid out.

### The day's jobs
These hold for any jobs file once it has been read, and up to the point of printing.
- Everyone has one turn, in the order of calls. Nobody gets two jobs, a job that they don't fit, or
  work while skipped, and no job gets more than its count.
- No other way of handing out the jobs fills more places.
- Nobody waits who could work by moving others between jobs, or by replacing someone later.
- A worker who *can have* a job that they asked for, as [Jobs](#jobs) defines it, gets that job or
  one that they asked for in an earlier line. Fitting it isn't enough: the job can still go to
  someone later, to leave places for the rest who were taken.
- Any other worker who's taken gets the earliest job in the file that they can have. With no
  `prefer` line, that's everyone who's taken.
- If two workers fit each other's jobs, a swap wouldn't give the earlier one a job that they'd try
  sooner. A worker tries the jobs that they asked for, and then the rest in the file's order.
- A worker with no job is given the true reason: the first `skip` that they meet, that they fit no
  job, or that they wait.
- Tomorrow's start comes from the waiting worker whom [Jobs](#jobs) describes, unless nobody in the
  rotation works or nobody in it waits, when it stays. That worker never has the rotation's first
  value that got work, while someone in it with another value waits. Finding the rotating rule, and
  finding and printing that worker's cell, are only tested.

## What's only tested

These have been tried on many inputs, but aren't proved for all of them.
- **The words of a rules file become the right rules,** so that `not` or `descending` is noticed,
  for example. The output is compared with that of a slow, simple version of the program, for each
  kind of rule and condition on each kind of field, and for generated lists of rules.
- **A jobs file is read rightly,** with its counts, names and conditions, and the job that each
  `prefer` line names.
- **The call is printed rightly,** with its names, where the list stops, the unfilled counts and the
  next start. The whole output is compared with that of a slow version, which tries every way of
  handing out the jobs.
- **The right spellings count as the same,** both in texts and in names. The proofs take that as
  given. Letters of every alphabet are tried in each place where names are compared.
- **A valid roster is accepted,** and a `when` is taken as settled wherever this page says that it
  is.
- **Spaces beside a cell's quotes change nothing,** and other text there is refused.
- **Ditto marks don't hide a worker** by joining two lines of the roster into one row. Other stray
  quotes still can, as [Limits](#limits) says.
- **Following the printed recipe gives the printed keys.** A test builds them as a clerk would, from
  just the recipe and the cells, and follows its words on texts for every Unicode character.
- **The rest of what you see is right.** That covers the table's layout, the words of `why` and of
  refusals, the command line, reading files and printing.
- **The keys sort in the same order when they aren't compared byte by byte.** That has been tried
  with `sort -f`, `sort -d` and `sort -V`. No spreadsheet has been tried.

To check all of this yourself, run `stet prove --thorough` and `stet test --thorough --scripts`.
