# Notes

## Rules that must always hold
1. If I'm told that my loop stops, it does: from any whole numbers, whichever branches it takes.
2. My loop is said to stop only when its certificate checks exactly for every branch, or for every
   ordered pair of branches. A pair counts as impossible only when the checker has multiplied out a
   contradiction for it, from the loop itself. The checker may work one out.
3. If I'm told that my loop is endless, I get whole numbers that really return to themselves.
4. A search that finds nothing gives "unknown", and never counts as proof of either answer.
5. The checker uses none of the solver, and accepts every certificate that I'm given, as printed.
6. No number is ever rounded off or overflows, however large it is.
7. The loop that's judged is the loop that I wrote. What can't be read exactly is refused, and so is
   what could mislead: `==` in a chain, `--` or a number with a leading 0 outside the comments, or a
   control character other than a tab or a line break in one.
8. The quicker search for scores never costs me a verdict. I get any `stops` or `endless` that the
   plain search leads to, at the same effort.

## Other rules

### Reading files
- A loop needs at least one variable and one branch.
- A name is made of ASCII letters, digits and `_`, and doesn't start with a digit. It can't be
  `variables`, `while`, `when`, `and`, `or`, `true` or `skip`.
- Parentheses may be nested about 1,000 deep. A deeper file is refused.
- In a loop or a certificate, a comment that goes on past a lone CR, VT, FF, U+0085, U+2028 or U+2029
  is refused, since it could hide a line that an editor shows.
- Such a comment is reported ahead of any other mistake in its file. Next comes a loop's first `--`,
  leading 0 or control character, and then the rest.

### Checking a certificate
- A certificate whose text doesn't follow the format is `rejected`, with code 4. It gets code 2 only
  if its file can't be read, or isn't UTF-8.
- A certificate with shared scores lists every branch once, in the loop's order. A cycle lists every
  variable in the order declared.
- A branch's or a pair's equations come in the order that `prove` prints: each `let`, each drop from
  `drop1` on, and then the score.
- A certificate by pairs that leaves some out is rejected for the first of them, before any equation
  is checked. If it ends with `other pairs never run`, that's the first one whose conditions, each
  rounded by itself, some fractions meet.

### Searching
- `prove` tries shared scores, then cycles, and then pairs, which have a budget of their own.
- One score is preferred to a list, but a list isn't always the shortest possible. A certificate by
  pairs begins with any scores that some branches share, and may have more scores than it needs.
- The two searches for scores may choose differently, so declaring a ninth variable can change which
  certificate is printed.
- A repeating state may be one that the surrounding program never reaches.
- The budget for pairs pays for writing out every pair, even with `--short`. If it falls short only
  of that, the "No score was found" line names the branches that share no score.
- Where a pair's conditions have corners that aren't whole, the search may use up any budget without
  ruling a certificate out. The report then suggests `--effort` all the same.
