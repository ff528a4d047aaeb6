# dispatch

Compiles a hiring hall's rules about who goes first into one text key for each worker. Sort the keys
as plain text, in any list, and you have the order of calls.

    stet build -o tmp/dispatch
    tmp/dispatch recipe examples/hall.rules --start 400
    tmp/dispatch roster examples/hall.rules examples/roster.csv --start 400
    tmp/dispatch why    examples/hall.rules examples/roster.csv --start 400 7 31

- `recipe` prints how to build a key by hand ([sample](examples/recipe.txt)).
- `roster` prints the workers in order, with their keys. With `--csv` it prints CSV, key first.
- `why` prints the rule that decides between two workers ([sample](examples/why.txt)). Name them by
  the unique field that the rules end with.

It exits with 1 if it refuses the rules, the roster or a value, with 2 for a wrong command line or a
file that it can't read, and with 3 if output was lost.

A key looks like `K-501.001-498.199-208.205.001-501.058`, with one part for each rule. Keys differ
only in groups of three digits, so a list may ignore case or punctuation, or sort digits as numbers.
It does have to compare the whole key.

## Rules

A rules file declares the roster's columns, and then gives the rules, one on each line. Each rule
breaks the ties that those above it leave. [examples/hall.rules](examples/hall.rules) is a longer one.

    field card: unique number
    field class: one of A, B, casual
    field hours: optional number with 2 decimals
    field skills: any of crane, lasher, "top handler"

    by class
    when class is not casual: by hours, missing last   # fewest hours first
    when class is A: first if skills has crane
    by card rotating from --start

| A field is | and holds |
|-|-|
| `number`, `number with 2 decimals` | up to 18 digits, decimals included, with a sign if needed |
| `date` | a date such as 2027-01-31 |
| `text` | any text. Case, accents and extra spaces don't count |
| `one of A, B` | one choice. They rank as they're listed |
| `any of crane, lasher` | any number of choices, separated by `;` or `,`. It's only for conditions |

Put `optional` before the kind if a cell may be empty, or `unique` if everyone has their own value.

| A rule | orders workers |
|-|-|
| `by FIELD` | from the lowest value up. Any of the next three may follow, in this order |
| … `descending` | from the highest down |
| … `rotating from VALUE` | from that value on, and then wraps around. `from --start` takes it from the command line |
| … `missing first`, `missing last` | with empty cells at that end. An optional field needs one |
| `first if CONDITION`, `last if CONDITION` | by whether they meet it |
| `when CONDITION and CONDITION: RULE` | by that rule, if both workers meet every condition |

Conditions are `class is A or B`, `class is not casual`, `hours is missing`, `skills has crane`,
`skills lacks crane`, and `hours < 40` with `<`, `<=`, `>` or `>=`. Quote a name or a value that has
spaces or signs in it.

Rules are refused unless:
- **The last one is `by` a unique field,** with no `when`. Otherwise two workers could be left tied.
- **An earlier rule settles each `when` condition.** `when skills has crane: by name` doesn't say
  where the other workers go, so `first if skills has crane` or `last if …` has to come before it.
  A `by` rule settles any condition on its field. If the earlier rule has a `when` of its own, the
  later one has to repeat it.

The roster is a comma-separated UTF-8 file, whose first row names the columns.

## What's proved

These hold for all rules and workers, once they've been read. [src/order.stet](src/order.stet)
defines the order, with no mention of keys.
- One key sorts before another, byte by byte, exactly when the rules put that worker first.
- Accepted rules never tie two workers who differ in the final unique field, and never put workers
  in a circle. No roster that repeats a value of that field is accepted.
- The call list has each worker once, with their own key, in the rules' order.
- The deciding rule that's found for `why` is the first that separates the two, and it favors the
  one who's found to go first.

These are only tested: reading rules, values and rosters; whether a worker meets a condition;
printing the results; that the printed recipe gives the same keys; and sorts that aren't byte by
byte (`sort -f`, `-d` and `-V`).
