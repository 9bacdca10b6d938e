# loopstop

loopstop is a command that proves that a loop over whole numbers stops. You describe the loop with
linear conditions and updates, and it uses Farkas' lemma to solve for a *score*, which is a quantity
that falls on every pass and can't fall forever. Where one score won't do, it tries an ordered list
of them, and then a list for each branch.

It gives one of three answers: that the loop stops, that some values repeat forever, or that it
doesn't know. The first two come with a *certificate*, which a separate checker verifies, and which
you can also verify by hand.

## Proving and checking a loop

The file examples/nested.loop holds this loop:

    # Two nested loops, as one. The inner counter starts again, so this takes a list of two scores.
    variables i, j, n
    while i < n
    when j < i:  j' = j + 1
    when j >= i: i' = i + 1, j' = 0

From the project's folder, build the program and ask it for a proof:

    stet build -o tmp/loopstop
    tmp/loopstop prove examples/nested.loop

It prints this certificate:

    stops

    score1 = n - i
    score2 = i - j

    branch 1 lowers score2
      # c1 = n - i - 1 >= 0
      # c2 = i - j - 1 >= 0
      drop1 = 0
      drop2 = 1
      score2 = c2 + 1

    branch 2 lowers score1
      # c1 = n - i - 1 >= 0
      # c2 = j - i >= 0
      drop1 = 1
      score1 = c1 + 1

In words, branch 2 lowers `n - i`, and branch 1 leaves that alone and lowers `i - j`. Neither score
is below 0 when it's lowered, so the loop has to stop. To check the certificate, save it and give it
to `check` along with the loop:

    tmp/loopstop prove examples/nested.loop > tmp/nested.proof
    tmp/loopstop check examples/nested.loop tmp/nested.proof

That prints:

    stops: the certificate checks exactly for every branch

`prove` has two options. `--effort N` makes it search N times as hard, and `--short` shortens a
certificate by pairs. A file named `-` is standard input. To make a build that you can ship, run
`stet release -o out/loopstop`, which also proves the claims and runs the tests.

Both commands exit with the same codes:

| Code | Verdict | Meaning |
|-|-|-|
| 0 | `stops` | The loop stops from all whole-number values, whichever branches it takes. |
| 1 | `endless` | Some values return to themselves, by some choice of branches. |
| 2 | | A file, the loop or the command line can't be read. |
| 3 | `unknown` | `prove` found neither. That shows nothing about the loop. |
| 4 | `rejected` | `check` found the certificate wrong. That shows nothing about the loop. |

`--help` also exits with 0. Any other code gives no verdict: 101 is a panic or lost output, 102 is
running out of memory, and 141 is a closed pipe.

## Writing a loop

A loop begins with `variables` and their names. Each `when` after that is a branch, with a guard
before its colon and updates after it. A pass takes any one branch whose guard holds, and the loop
stops when none does. The `while` line is optional, and adds its conditions to every guard.

- A guard is `true`, or comparisons joined by `and`. They use `<`, `<=`, `=`, `>=` and `>`, and may
  be chained, as in `0 <= i < n`. Outside a chain, `==` means `=`. For "or" and "not equal", write a
  branch for each case.
- A branch's updates happen at once, so `x' = y, y' = x` is a swap. Other variables keep their
  values, and `skip` changes nothing.
- Expressions are linear. They have whole numbers of any size, `+`, `-`, `*` and parentheses.
- `#` starts a comment, and line breaks mean nothing else. A comment's line ends with LF or CR LF.
  The same goes for certificates.

Both commands refuse a loop that has one of these outside its comments, since C reads it otherwise:

| Refused | Write instead |
|-|-|
| `==` in a chain, as in `x > 0 == y > 0` | `=` if you mean a chain, or comparisons joined by `and` |
| Two minus signs that touch, as in `--x` | `x - 1` to count down, or else `-(-x)` or `x - -1` |
| A number with a leading 0, as in `010` | `8` or `10`, whichever you mean |

They also refuse a loop whose comment has a control character (U+0000 to U+001F, or U+007F to
U+009F) other than a tab or a line break, since a terminal could then show a branch that isn't read.
None of these refusals applies to a certificate.

## Reading a certificate

### Shared scores

The certificate above lists the scores, and then has an entry for each branch.

`c1`, `c2` and so on are the guard's conditions in order, each rewritten as an expression that's at
least 0. An `=` makes two. The comments show them, but the checker takes them from the loop. `drop2`
is `score2` before the pass, minus `score2` after it.

Each equation holds for all values of the variables, which you can confirm by multiplying it out.
Its right side never subtracts a condition, so the left side is at least the constant. Together they
show that each branch lowers its score by at least 1, from at least 0, and raises no earlier score.

- A left side may be multiplied, and then the bound is rounded up. So `2*drop1 = c1 + 1` shows that
  `drop1` is at least 1/2, and hence at least 1.
- `let c3 = y - 1` adds a condition, and the equation after it shows that it's at least 0.
  examples/halves.loop needs one.
- `branch 3 never runs` is followed by a contradiction, such as `0 = c1 + c2 + 2`.

### A cycle

An endless loop's certificate gives values that return to themselves, and the branch that each pass
takes. For examples/overshoot.loop, it is:

    endless

    start x = 1
    branch 1 gives x = -2
    branch 2 gives x = 1

### A certificate by pairs

In a loop with a flag or a program counter, the branches often can't share their scores. Nor can
those of examples/inward.loop:

    variables x
    when x > 0: x' = x - 1
    when x < 0: x' = x + 1

So `prove` prints a second form of certificate. `check` takes either form, but not a mixture.

    stops

    branch 1 has score1 = x
    branch 2 has score1 = -x

    branch 1 then 1 lowers score1
      # c1 = x - 1 >= 0
      # c2 = x - 2 >= 0
      drop1 = 1
      score1 = c1 + 1

    branch 1 then 2 never runs
      # c1 = x - 1 >= 0
      # c2 = -x >= 0
      0 = c1 + c2 + 1

    branch 2 then 1 never runs
      # c1 = -x - 1 >= 0
      # c2 = x >= 0
      0 = c1 + c2 + 1

    branch 2 then 2 lowers score1
      # c1 = -x - 1 >= 0
      # c2 = -x - 2 >= 0
      drop1 = 1
      score1 = c1 + 1

Each branch has its own scores, and all have equally many, possibly none. Then comes every ordered
pair of branches, once, in that order. `branch A then B` is a pass by A after which B can run, and
speaks of the values before that pass.

- Its conditions are A's, and then B's with A's updates put in. Both include the `while` line's.
- `score1` is A's score. `drop1` is A's score before the pass, minus B's score after it.
- Equations and `let` work as above, and `never runs` shows that B can't follow A.

Measure each state of a run by the scores of the branch that's taken from it. Every pass but the
last lowers one of them, from at least 0, and raises no earlier one. So the run has to end.

### A short certificate

In a long program, nearly every pair never runs. `prove FILE --short` leaves out all those entries.
For examples/inward.loop, it drops `branch 1 then 2` and `branch 2 then 1`, and ends with this line:

    other pairs never run

The line is printed only if a pair was left out. `--short` changes nothing else in any report, and
never a verdict or an exit code. It can be given with `--effort`.

`check` needs no option for this. The pairs that are listed come in order, once each. They may be
all of the pairs or none, and may include `never runs` entries. Only comments and blank space may
follow the line, and only a certificate by pairs may have it.

The checker doesn't take the line on trust. For each pair that's left out, it rounds each condition
by itself, eliminates variables until it has a contradiction, and multiplies that out like any
other. It does so without the solver (src/contradictions.stet). If there's no such contradiction,
the answer is `rejected: the certificate doesn't cover branch A then B`. So a pair that takes further
`let` lines to rule out has to be listed.

## When the answer is unknown

Some loops stop but have no list of linear scores, such as examples/thrown.loop. Some have scores
that hold only for whole numbers, in a way that rounding each condition by itself doesn't show.
Others run forever without repeating.

The "No score was found" line names the part that's in doubt: the branches that lie on a circle of
pairs that were neither ruled out nor given a falling score.

The search by pairs rounds each condition by itself, and finds a certificate wherever one exists
without further `let` lines, unless its budget runs out. Then the report says so, and may name more
branches. `--effort` multiplies that budget.

The search for a cycle is also bounded. It solves for short cycles, and runs the loop from sample
values to find long ones. `prove FILE --effort 10` gives it ten times the budget. That counts work
and not time, so the verdict is the same on every machine. Even a short cycle can be missed, if its
guards leave only a sliver, such as a long, thin triangle. "Cycles of up to 9 passes" in the report
means that the search ruled out all of those, and gave up on none. That has no certificate.

## Costs and limits

Loops like the examples take well under a second. A larger one's cost depends on what makes it large.

### More effort

Each unit of `--effort` can take about 14 MB of memory. `when x > 0: x' = x + 1` takes 14 MB by
default, 140 MB at `--effort 10` and 1.3 GB at 100. In a loop with hundreds of branches, the search
by pairs can take about 400 MB for each unit.

### Many branches

A loop of 5,000 simple branches takes a few seconds, and loops of 50 dense branches in 20 variables
have taken from under 1 second to 13. If every branch needs a score of its own in the list, the
certificate grows with the square of their number, and the time at least as fast. For 1,600 branches
in 3 variables, that's about 18 MB and 18 seconds.

A full certificate by pairs also grows with the square of the number of branches. The default budget
goes about as far as a chain of 600 program points, and spending all of it has taken up to 5 seconds.

| Chain | Cost to prove | Certificate | With `--short` |
|-|-|-:|-:|
| 100 program points | under a second | 1 MB | 25 KB |
| 600 program points | a few seconds and 400 MB of memory | 45 MB | 160 KB |

With `--short`, those chains take no longer to prove or to check. But the budget goes no further,
and `check` still visits every pair. Where guards are long, working out the contradictions is slower
than reading them. It takes 2 seconds in place of 0.5 for 100 points that each add to the counter
under 30 `while` conditions.

### Many variables

Above 8 variables, `prove` uses a quicker search for scores in place of the plain one. These loops,
which test/wide.sh writes out, take about as long with their branches in any order.

| Loop | Verdict | Seconds | Tested limit |
|-|-|-:|-:|
| Tokens move down a line of 60 counters, each bounded in the `while` line | `stops` | 0.5 | 10 |
| The same, with a last branch that makes a ring | `endless` | 1 | 10 |
| A line of 100 | `stops` | 2 | 60 |
| An odometer of 40 digits | `stops` | 1 | 10 |
| A counter of 64 bits | `stops` | 5 | 60 |
| 500 separate counters | `stops` | 1.5 | 10 |

Their time grows with about the cube of their size, so a line of 200 takes 16 seconds. A ring of 100
gets `unknown` by default, and `endless` at `--effort 3`. Memory grows with the number of variables
times the number of conditions in all the branches, to about 550 MB for 1,000 separate counters.

Before it says `unknown`, `prove` also runs the plain search if that could give another verdict,
which can take minutes. It does so where a guard may have corners that aren't whole, as
`x + y > 0 and x >= y` has, or where the budget only fell short of writing out a certificate by pairs.

### Accepted limits

- One dense branch in 8 variables can take over 30 seconds to get `unknown`.
- Checking a short certificate for 5,000 branches can take 40 seconds.
- The search for a cycle goes by the order of the branches, so reordering them can turn `endless`
  into `unknown`.

## What's proved, and what's tested

### Proved

These hold for numbers of any size, in every run that doesn't panic.

- The loop that's judged is the one that you wrote. All of its text follows the format, and each
  branch runs just when the text says, and gives the values that it says. src/grammar.stet defines
  what the text means, and is the part to read and trust.
- A loop gets no verdict if it has `==` in a chain, `--` or a leading 0, or if a comment has a control
  character other than a tab or a line break.
- If the checker accepts a `stops` certificate, the loop stops, from any whole numbers and whichever
  branches it takes (src/termination.stet). With shared scores, every pass lowers a score from at
  least 0, and raises no earlier one. By pairs, so does every pass that another can follow, whatever
  the certificate calls impossible or leaves out (src/checker.stet).
- If it accepts an `endless` certificate, the values follow one another by real passes and end where
  they began, so the loop can go on forever.
- Neither command gives `stops` or `endless` without such a certificate for your loop. Standard
  output is just the report, and the exit code is that verdict's (src/main.stet).
- The loop's reader gets every byte read from the file that you name, but for a byte-order mark. So
  does the certificate's reader in `check`, whose report begins with its verdict.

These rules are about a certificate as the program read it, and reading one is only tested. A slip
there, or in checking a cycle's branch numbers, could let a miswritten certificate pass. It couldn't
make the verdict false.

### Checked on every run

- `prove` writes its certificate, reads that text back, and has the checker judge it. It's proved
  that `prove` gives no verdict but `unknown` without that.
- A pair that a short certificate leaves out really never runs. The checker works out a
  contradiction for it, and verifies that like any other.

The searches behind those two aren't trusted. If one proposed something wrong, the program would
panic and print no verdict.

### Only tested

**Reading loops and the command line**
- A valid loop isn't refused. The tests write generated loops in every form and layout that the
  format has, and compare what's read with a plain model (src/models.tests).
- A comment can't hide a branch behind a lone CR, or another line break that NOTES.md lists.
- The command line is read rightly, only files that can't be read are refused, and messages have the
  right wording.

**Reading and printing certificates**
- A certificate is read as it's written, and each pass of a cycle takes the branch that it names.
- The checker accepts right certificates, including those written by hand.
- A certificate by pairs is rejected if it's out of order, or mixed with the other form.
- `other pairs never run` is rejected anywhere but at the end of a certificate by pairs, and no pair
  may be left out without it.
- A printed certificate means what this page says. The tests check each one as a person would,
  without the program's reader or checker (src/audits.tests), for generated loops in up to five
  variables, with numbers far beyond 64 bits. test/run.sh tries numbers of 10,000 digits.
- `--short` leaves out just the pairs that never run, and changes no verdict. That needs the checker
  to rule out every pair that the solver does, and the tests compare the two on generated conditions
  (src/contradictions.tests).

**Finding an answer**
- The searches end and find what they should, and prefer one score to a list. The tests plant
  scores, lists and short cycles in generated loops (src/planted.tests), and allow a cycle to be
  missed only in a thin triangle. They also compare with brute force: every small score, every
  cycle in a box, and the simplex's and the whole-number solver's answers.
- The search by pairs finds what it should, names only the branches in doubt, and says when its
  budget ran out. The tests plant scores at each point of generated programs, and compare with every
  small score.
- The quicker search for scores loses no verdict that the plain one leads to
  (test/kept_verdicts.sh and src/solver.tests).
- `unknown` doesn't count a length of cycle that the search gave up on.

**Speed**
- Loops with 2,000 simple branches in various orders, a guard of 2,000 conditions, or a chain of 100
  to 3,000 program points get a verdict in good time (test/scale.sh).
- So do the loops in the table under "Many variables", and generated ones of those kinds
  (test/wide.sh).
