// The whole of what `roster`, `why` and `recipe` answer, for a hall that's small enough to check by
// hand.
import server/scenarios { run_command }
import ./commands { printed, refused, with_files }

const rules = """
  field card: unique number
  field class: one of A, casual
  field hours: optional number with 1 decimal
  by class
  when class is A: by hours descending, missing first
  by card rotating from --start
  """

const rows = """
  card,name,class,hours
  7,Li,A,-2.5
  12,Lin,A,
  31,Ada,A,100
  3,Sam,casual,4
  10,Kim,casual,
  """

test "the keyed roster" with scenarios {
  expected = """
    turn  card  name  class   hours  dispatch_key
       1  12    Lin   A              K-501.001-000-001.501.012
       2  31    Ada   A       100    K-501.001-497.998.999-001.501.031
       3  7     Li    A       -2.5   K-501.001-501.025-002.501.007
       4  10    Kim   casual         K-501.002-000-001.501.010
       5  3     Sam   casual  4      K-501.002-000-002.501.003
    """
  with_files(rules, rows, () => {
    expect run_command("roster rules roster --start 10") == printed([expected])
  })
}

test "the deciding rule" with scenarios {
  expected = """
    Kim (card 10) goes before Sam (card 3).
    Rule 3, on line 6, decides: by card rotating from 10

       rule                                                 card 10  card 3  outcome
    1  by class                                             casual   casual  tied
    2  when class is A: by hours descending, missing first                   doesn't apply
    3  by card rotating from 10                             10       3       decides

             part 3       whole key
    card 10  001.501.010  K-501.002-000-001.501.010
    card 3   002.501.003  K-501.002-000-002.501.003
    """
  with_files(rules, rows, () => {
    expect run_command("why rules roster --start 10 3 010") == printed([expected])
  })
}

test "the recipe" with scenarios {
  expected = """
    A key is the letter K, and then a dash and a part for each rule.
    A part is made of three-digit groups, with dots between them.
    Before you begin, drop any spaces around each cell.

    Columns
      card is a number.
      class is one of these choices, from lowest to highest: A, casual.
      hours is a number.

    Rule 1: by class
      Write 501.001 for A, 501.002 for casual.

    Rule 2: when class is A: by hours descending, missing first
      Go on only if class is A. Otherwise the part is just 000.
      If hours is missing, the part is just 000.
      Write hours times 10 as a NUMBER, FLIPPED.

    Rule 3: by card rotating from 10
      Begin with 001 if card >= 10, and otherwise with 002.
      Write card as a NUMBER.

    IF       Only an empty cell is missing, and it meets none of <, <=, > and >=.
             Whoever doesn't meet "is A or B" meets "is not A or B".
             A choice may be in either case, and spaces around it don't count.
             An earlier date is lower.
    NUMBER   Split its digits into groups of three from the right, and pad the first with
             zeros. Before them, write 500 plus the count of groups. Zero has no groups.
             A negative number is the positive one, FLIPPED.
             So 0 is 500, 1250 is 502.001.250,
             and -1250 is 497.998.749.
    FLIPPED  Take each of the value's groups from 999.
    """
  with_files(rules, rows, () => {
    expect run_command("recipe rules --start 10") == printed([expected])
  })
}

test "the keyed CSV drops an old key, a blank row and the spaces beside quotes" with scenarios {
  names = "Name,Dispatch_Key,note\nLin,K-1,\n,,\nLÍ,K-2, \"days, only\" \nLi  Na,K-3,x\n"
  with_files("field name: unique text\nby name\n", names, () => {
    expect run_command("roster rules roster --csv") == printed([
      "dispatch_key,Name,note",
      `K-208.205.001,LÍ,"days, only"`,
      "K-208.205.132.210.197.001,Li  Na,x",
      "K-208.205.210.001,Lin,",
    ])
  })
}

test "rules that don't define one order are refused" with scenarios {
  (rest, message) = each(
    (
      "field hours: number\nby hours\n",
      "rules: the rules must end with a unique field, so that no two workers are left tied. "
        + "Add `by card` as the last rule, with no `when`",
    ),
    (
      "field skills: any of crane, lasher\nwhen skills has crane: by card descending\nby card\n",
      "rules:3: of two workers who are still tied here, only one might meet this condition. "
        + "Say who goes first in an earlier rule, such as `first if skills has crane`",
    ),
  )
  with_files("field card: unique number\n{rest}", rows, () => {
    expect run_command("recipe rules") == refused(message)
  })
}

test "a repeated card, or hours that would need rounding, refuse the roster" with scenarios {
  (more_rows, message) = each(
    ("\n007,Pat,casual,\n", "card must be unique, but 7 is on line 2 too"),
    (
      "44,Dee,A,32.50\n45,Joe,A,32.55\n",
      `hours must be a number with up to 1 decimal (18 digits in all), not "32.55"`,
    ),
  )
  with_files(rules, "{rows}\n{more_rows}", () => {
    expect run_command("roster rules roster --start 10") == refused("roster:8: {message}")
  })
}
