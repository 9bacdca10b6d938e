# Notes

## Open questions
None.

## Rules that must always hold
1. If I'm told that my loop stops, it does: from any whole numbers, whichever branches it takes.
2. My loop is said to stop only when its certificate checks exactly for every branch, or for every
   ordered pair of branches.
3. If I'm told that my loop is endless, I get whole numbers that really return to themselves.
4. A search that finds nothing gives "unknown", and never counts as proof of either answer.
5. The checker accepts every certificate that I'm given, as printed, without help from the solver.
6. No number is ever rounded off or overflows, however large it is.
7. The loop that's judged is the loop that I wrote. What can't be read exactly is refused.
8. No pair of branches counts as impossible on the solver's word. The checker verifies a
   contradiction for it, from the loop itself. It may work one out, so long as it multiplies that
   out and uses none of the solver.
9. A certificate that was once accepted still is, unless rule 10 refuses its loop.
10. A loop file gets no verdict if it has `==` in a chain, `--` or a number with a leading 0 outside
    its comments, or a control character other than a tab or a line break in one.
11. Any other loop that once got `stops` or `endless` still does, at the same effort.

## Other rules
- A repeating state may be one that the surrounding program never reaches.
- Parentheses may be nested about 1,000 deep. A deeper file is refused.
- A name is made of ASCII letters, digits and `_`, and doesn't start with a digit. It can't be
  `variables`, `while`, `when`, `and`, `or`, `true` or `skip`.
- A comment ends at LF or CR LF. One that goes on past another kind of line break (a lone CR, VT,
  FF, U+0085, U+2028 or U+2029) is refused, since it could hide a branch that an editor shows.
  A certificate's comment may hold any other control character.
- A loop's `--`, leading 0 or control character is reported ahead of any other mistake in it, except
  for a comment that goes on past a line break.
- A loop needs at least one variable and one branch.
- A `stops` certificate with shared scores lists every branch once, in the loop's order. A cycle
  lists every variable in the order declared.
- A certificate by pairs that leaves some out is rejected for the first of them, before any equation
  is checked. If it ends with `other pairs never run`, that's the first one whose conditions, each
  rounded by itself, some fractions meet. One that repeats a pair, or has two out of order, doesn't
  follow the format.
- Only comments and blank space may follow `other pairs never run`. A certificate with shared scores,
  or a cycle, that has the line doesn't follow the format.
- `--short` leaves out every pair that never runs, and prints that line only if there was one. It
  spends the same budget as without, even for writing out every pair, so that no verdict changes.
- A branch's or a pair's equations come in the order that `prove` prints: each `let`, each drop from
  `drop1` on, and then the score.
- A certificate whose text doesn't follow the format is `rejected`, with code 4. Code 2 is for a
  file that can't be read, or isn't UTF-8.
- One score is preferred to a list, but a list isn't always the shortest possible.
- Above 8 variables, `prove` searches for scores another way, so declaring one more variable can
  change which certificate is printed.
- `prove` tries pairs last, after shared scores and cycles, and with a budget of their own.
- If that budget runs out, `unknown` still has its "No score was found" line, which may then name
  branches that more effort would clear. If the budget only falls short of writing out every pair,
  it names the branches that share no score.
- Where a pair's conditions have corners that aren't whole, the search may use up any budget without
  ruling a certificate out. The report then suggests `--effort` all the same.
- A certificate by pairs begins with any scores that some branches share, and may have more scores
  than it needs.
