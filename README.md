# dispatch

Compiles a hiring hall's rules about who goes first into one text key for each worker. Sort the keys
as plain text, in any list, and you have the order of calls.

    stet build -o tmp/dispatch
    tmp/dispatch recipe examples/hall.rules --start 400
    tmp/dispatch roster examples/hall.rules examples/roster.csv --start 400
    tmp/dispatch why    examples/hall.rules examples/roster.csv --start 400 7 31

- `recipe` prints how to build a key by hand ([sample](examples/recipe.txt)).
- `roster` prints the workers in order, with their keys. With `--csv` it prints CSV, key first.
- `why` prints the rule that decides between two workers ([sample](examples/why.txt)). Name them by
  the unique field that the rules end with.

It exits with 1 if it refuses the rules, the roster or a value, with 2 for a wrong command line or a
file that it can't read, and with 3 if output was lost.

A key looks like `K-501.001-498.199-208.205.001-501.058`, with one part for each rule. Keys differ
only in groups of three digits, so a list may ignore case or punctuation, or sort digits as numbers.
It does have to compare the whole key.

## Rules

A rules file declares the roster's columns, and then gives the rules, one on each line. Each rule
breaks the ties that those above it leave. [examples/hall.rules](examples/hall.rules) is a longer one.

    field card: unique number
    field class: one of A, B, casual
    field hours: optional number with 2 decimals
    field skills: any of crane, lasher, "top handler"

    by class
    when class is not casual: by hours, missing last   # fewest hours first
    when class is A: first if skills has crane
    by card rotating from --start

| A field is | and holds |
|-|-|
| `number`, `number with 2 decimals` | up to 18 digits, decimals included, with a sign if needed |
| `date` | a date such as 2027-01-31 |
| `text` | any text. Case, accents and extra spaces don't count |
| `one of A, B` | one choice. They rank as they're listed |
| `any of crane, lasher` | any number of choices, separated by `;` or `,`. It's only for conditions |

Put `optional` before the kind if a cell may be empty, or `unique` if everyone has their own value.

| A rule | orders workers |
|-|-|
| `by FIELD` | from the lowest value up. Any of the next three may follow, in this order |
| … `descending` | from the highest down |
| … `rotating from VALUE` | from that value on, and then wraps around. `from --start` takes it from the command line |
| … `missing first`, `missing last` | with empty cells at that end. An optional field needs one |
| `first if CONDITION`, `last if CONDITION` | by whether they meet it |
| `when CONDITION and CONDITION: RULE` | by that rule, if both workers meet every condition |

Conditions are `class is A or B`, `class is not casual`, `hours is missing`, `skills has crane`,
`skills lacks crane`, and `hours < 40` with `<`, `<=`, `>` or `>=`. Put straight double quotes around a
name or a value that has spaces or signs in it, and around a value that's spelled `missing`, `not`
or `--start`.

Rules are refused unless:
- **The last one is `by` a unique field,** with no `when`. Otherwise two workers could be left tied.
- **An earlier rule settles each `when` condition.** `when skills has crane: by name` doesn't say
  where the other workers go, so `first if skills has crane` or `last if …` has to come before it.
  A `by` rule settles any condition on its field. If the earlier rule has a `when` of its own, the
  later one has to repeat it.

The roster is a comma-separated UTF-8 file, whose first row that isn't blank names the columns.

## What's proved

**The order,** for all rules once they've been parsed. [src/order.stet](src/order.stet) defines it,
with no mention of keys.
- One key sorts before another, byte by byte, exactly when the rules put that worker first.
- A worker meets a condition exactly when their value is in the stated relation to it: `<`, `<=`,
  `>`, `>=`, `is`, `is not`, `has` or `lacks`. A missing value meets none of the first four.
- Accepted rules never tie two workers who differ in the final unique field, and never put workers
  in a circle. They look only at declared fields.
- The call list has each worker once, with their own key, in the rules' order. Moving the rows
  around changes nobody's turn.
- `why` finds a deciding rule for any two workers on the roster. It's the first that separates the
  two who were named, and the one whom it favors has the lower key.

**Values.**
- A number that's accepted has exactly the value that was written. One that's digits, with at most
  a sign and a point, is refused only if it would need more decimals or more than 18 digits.
- A date is accepted just if it's a real day written as YYYY-MM-DD, and an earlier day ranks lower.
- A choice is accepted just if it's listed, and ranks where it's listed.

**A roster that's accepted.**
- Each of the file's rows below the header, unless it's blank, becomes one worker. Rows are counted
  as CSV does, so a line break between quotes doesn't begin one.
- That worker's values are those in the row, under the fields' headings. A value is missing only
  if its field is optional and its cell is empty, apart from spaces.
- No unique field repeats a value.
- The text for `roster --csv` has one line for each call, in order, with the key and the row that it
  was made from, less any old `dispatch_key` column. Every declared field keeps its column. The
  table has the same cells before it's laid out.

## What's only tested

- **Turning the words of a rules file into rules,** such as that `not` or `descending` is noticed.
  [src/model.tests](src/model.tests) compares what's printed with a plain model, for each kind of
  rule and condition on each kind of field, and for generated lists of rules.
- **What counts as the same:** a text's plain form, and whether a heading or a choice matches in
  another case. The proofs take those as given.
- **That a valid roster is accepted,** and that a `when` is taken as settled wherever this page says
  that it is.
- **That stray quotes don't hide a worker,** by joining two lines of the roster into one row.
- **That the printed recipe gives the printed keys.** A [clerk](src/clerk.tests) builds them from
  just the recipe and the cells, and follows its words on texts for every Unicode character.
- **The rest of the output:** the table's layout, the words of `why` and of refusals, the command
  line, reading files and printing.
- **Sorts that aren't byte by byte:** `sort -f`, `-d` and `-V`. No spreadsheet has been tried.

The program isn't proved never to crash. A few indexes and sums are checked as it runs, and would
stop it with code 101.
