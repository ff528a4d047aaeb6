# Notes

## Open questions
- **Must the unique field be the very last rule?** Taken as yes, and with no `when`. Rules that
  have one only earlier, or only under conditions, are refused even where no tie could happen.
- **What does a conditional rule say about two workers, when only one meets the condition?**
  Skipping the rule can put three workers in a circle, and favoring either invents a rule. So
  such rules are refused, until an earlier rule separates the two kinds of worker.
- **Who advances the rotating number?** The dispatcher, who gives it on each run. Nothing is saved.

## Rules that must always hold
1. Sorting the keys as plain text calls the workers in exactly the order that the rules define,
   even with negative numbers and names of different lengths.
2. No two workers are ever tied. Rules that don't end with a unique field are refused, and so is
   a roster that repeats a unique value.
3. Everyone on the roster is called once, and nobody's turn depends on where their row is.
4. The rule that's named as deciding between two workers is the first that separates them, and it
   agrees with their keys.
5. Following the printed recipe by hand gives the printed key.
6. A value that can't be read exactly is refused, and never rounded, guessed or taken as missing.
