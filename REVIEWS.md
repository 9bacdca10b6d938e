# Reviews

## 2027-01-08, at f751cb6
One bug, which is about time. No wrong verdict and no panic was seen.

### Bug: a loop of 60 plain counters takes minutes, and one of 100 had no answer after 9
Tokens move down a line of counters, none of which may be negative, as in a Petri net. This prints
the loop, which is under 4 KB:

    n = 60
    print("variables", ", ".join(f"x{i}" for i in range(n)))
    print("while", " and ".join(f"x{i} >= 0" for i in range(n)))
    for i in range(n - 1):
        print(f"when x{i} > 0: x{i}' = x{i} - 1, x{i+1}' = x{i+1} + 1")

**The right answer** is `stops`, in seconds. One score does it, `59*x0 + 58*x1 + ... + x58`, and
`check` verifies that in 0.02 s. Without the `while` line, which only restricts the loop, `prove`
says `stops` in 0.4 s, and in 2 s for n = 100. README.md says that 5,000 simple branches take a few
seconds, and warns of nothing like this.

**What `prove` did:** it printed that certificate after 131 s, on an idle machine. For n = 100 it had
printed nothing when it was stopped at 570 s. With four runs at once, n = 40 took 25 s and n = 50 took
78 s.

An endless loop of this kind is as slow. Add `when x59 > 0: x59' = x59 - 1, x0' = x0 + 1`, to make a
ring. One token then goes round in 60 passes. With four runs at once, `endless` took 295 s, against
1.7 s without the `while` line.

### For the owner to decide
- A comment may hold a terminal's control codes, as NOTES.md says. So `cat` can show a branch that
  isn't read. `printf "variables x\nwhen x > 0: x' = x - 1 # note\033Ewhen x > 0: skip\n"` gets `stops`,
  though ESC E starts a new line in a terminal, and the loop shown there is endless. Other line
  breaks in a comment are refused for just that reason.
- One dense branch can take half a minute to get `unknown`. Of 401 random loops with one or two
  branches and 3 to 8 variables, 11 took 16 to 39 s with four runs at once. One with 8 variables and no
  number beyond 3 took 30 s alone. README.md's worst figure is 13 s, for 50 branches in 20 variables.
- `check` has no limit on the work that a short certificate asks for. `stops other pairs never run`
  took 29 s for the 5,000 branches `when p = 0: p' = 1`, `when p = 2: p' = 1` and so on.
- Cycles are missed as README.md says, and the answer is an honest `unknown`. A counter that wraps at
  100,000 needs more effort, and so does the thin triangle in src/main.tests. `--effort 10` finds both.

### What was tried
- 16,498 random loops in up to 4 variables and 6 branches, with program counters, numbers up to 10^20
  and names such as `c1`, `let` and `other`. Each certificate went through `check`. Its scores were
  also run on a box of states, by a script that shares nothing with the program. No `unknown` hid a
  cycle of up to 4 passes from that box.
- For the 1,116 that stopped by pairs, `--short` printed just what the ticket says, and `check` took it.
  With one live pair removed, `check` rejected it.
- Certificates that were cut short, doubled, given CR LF or meant for another loop. Swapped files, a
  folder, full and closed output, bad options, bad UTF-8, NUL, and odd but allowed expressions.
- About 90 larger loops: nests 40 deep, programs of 100 points, long `while` lines, dense updates in up
  to 30 variables, and chains, swaps and rotations of up to 300.

## 2027-01-08, a second review, at 264c7db
One more bug about time. No wrong verdict and no panic was seen.

### Bug: a loop that needs a long list of scores takes minutes
An odometer adds 1 to a number of n digits, with a branch for each length of carry. Unlike the loop
above, it has no `while` line, and it gets a score for each branch. This prints it, in 18 KB:

    n = 40
    print("variables", ", ".join(f"x{i}" for i in range(n)))
    for i in range(n):
        guard = [f"x{j} = 9" for j in range(i)] + [f"x{i} < 9"]
        update = [f"x{j}' = 0" for j in range(i)] + [f"x{i}' = x{i} + 1"]
        print("when", " and ".join(guard) + ":", ", ".join(update))

**The right answer** is `stops`, in seconds. The scores are `8 - x39`, `8 - x38` and so on, and
`check` verifies them in under 0.1 s. README.md says that if every branch gets its own score, the time
grows with the square of their number, to about 18 s for 1,600.

**What `prove` did:** it printed that certificate after 419 s, on an idle machine. For n = 32 it took
100 s. With the branches in reverse order, those took 58 s and 21 s.

- A 64-bit counter, whose guards are `x{j} = 1` and `x{i} = 0`, had printed nothing and had taken
  2.3 GB when it was stopped at 480 s, with up to four runs at once.
- 500 separate counters, each with just `when x{i} > 0: x{i}' = x{i} - 1`, took 126 s on an idle
  machine. `check` took 0.2 s.

### For the owner to decide
- `--effort` costs memory, and neither README.md nor `--help` says so. `when x > 0: x' = x + 1` took
  140 MB at `--effort 10`, 1.3 GB at 100 and 3.9 GB at 300. At that rate 1,000 would take 13 GB, and
  the option allows 1,000,000,000.
- `--x` is read as `-(-x)`, without a warning. So `when x > 0: x' = --x`, copied from C, gets `endless`.
  Likewise `010` is ten, and `x > 0 == y > 0` is a chain that never holds, so its loop gets `stops`.
- Writing the same loop another way can turn `endless` into `unknown`. That happened to 7 of the loops
  that were rewritten below. README.md says that cycles can be missed, but not that the wording matters.

### What was tried
- About 7,300 random loops, each also written in two other ways: shuffled, with a repeated condition
  and an unused variable, and with a change of variables. None gained or lost `stops`, and `unknown`
  named the same branches unless a budget ran out.
- 64,800 edits of real certificates in every form, with words, numbers, lines and entries changed,
  moved, repeated or dropped. `check` gave the same exit code as a reader and checker written apart
  from the program, which accepted 11,892 of them.
- 2,189 endless loops at `--effort` 2, 5 and 20. More effort never lost a cycle.
- 600 generated programs of nested counting loops and `if`s, with a program counter, a third of them
  with 32-bit bounds on the other variables. Each got `stops` within 10 s.
- 1,689 random loops in up to 6 variables, with coefficients up to 10^9. The slowest took 17 s.
- About 110 larger loops, such as sorting, gcd, Petri nets, state tables, random-number generators,
  1,000 unused variables, and guards of 2,000 conditions with cycles or pairs.
- Links, including broken and circular ones, odd file names, a loop given twice, closed input, and
  the program piped into itself.
