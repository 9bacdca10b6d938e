# Notes

## Open questions
SPEC.md leaves these open. Each says what the program does today.

- **Which branch runs when several guards hold?** Any of them may. So "stops" covers every choice,
  and "endless" means that some choice goes on forever. For if/else, write guards that don't overlap.
- **Where does a loop start?** Anywhere. "Stops" covers all whole-number starting values, and a
  repeating state may be one that the surrounding program never reaches.
- **Is a loop that runs forever without repeating endless?** No. SPEC.md allows that verdict only
  for values that return to themselves, so counting up forever is "unknown".
- **Must every short cycle be found?** No. One whose guards leave only a sliver may be "unknown", as
  in `when 940*x + 1101*y >= 6 and 804*x + 943*y <= 8 and x + y <= 6: skip`, where `--effort 10`
  finds it. Always finding them would take a complete integer solver, with no budget.
- **May a comment hold control characters?** Yes, but for the line breaks listed below. So a
  backspace, a terminal escape or a right-to-left mark can make a comment look like a branch on some
  screens. Refusing those would suit loops from untrusted authors, and refuse some honest comments.

## Rules that must always hold
1. If I'm told that my loop stops, it does: from any whole numbers, whichever branches it takes.
2. My loop is said to stop only when its certificate checks exactly for every branch.
3. If I'm told that my loop is endless, I get whole numbers that really return to themselves.
4. A search that finds nothing gives "unknown", and never counts as proof of either answer.
5. The checker accepts every certificate that I'm given, as printed, without help from the solver.
6. No number is ever rounded off or overflows, however large it is.
7. The loop that's judged is the loop that I wrote. What can't be read exactly is refused.

## Other rules
- Parentheses may be nested about 1,000 deep. A deeper file is refused.
- A name is made of ASCII letters, digits and `_`, and doesn't start with a digit. It can't be
  `variables`, `while`, `when`, `and`, `or`, `true` or `skip`.
- A comment ends at LF or CR LF. One that goes on past another kind of line break (a lone CR, VT,
  FF, U+0085, U+2028 or U+2029) is refused, since it could hide a branch that an editor shows.
- A loop needs at least one variable and one branch.
- A `stops` certificate lists every branch once, in the loop's order. A cycle lists every variable
  in the order declared.
- A branch's equations come in the order that `prove` prints: each `let`, each drop from `drop1` on,
  and then the score.
- A certificate whose text doesn't follow the format is `rejected`, with code 4. Code 2 is for a
  file that can't be read, or isn't UTF-8.
- One score is preferred to a list, but a list isn't always the shortest possible.
