# Reviews

## 2027-01-08, at f751cb6
One bug, which is about time. No wrong verdict and no panic was seen.

### Bug: a loop of 60 plain counters takes minutes, and one of 100 had no answer after 9
Tokens move down a line of counters, none of which may be negative, as in a Petri net. This prints
the loop, which is under 4 KB:

    n = 60
    print("variables", ", ".join(f"x{i}" for i in range(n)))
    print("while", " and ".join(f"x{i} >= 0" for i in range(n)))
    for i in range(n - 1):
        print(f"when x{i} > 0: x{i}' = x{i} - 1, x{i+1}' = x{i+1} + 1")

**The right answer** is `stops`, in seconds. One score does it, `59*x0 + 58*x1 + ... + x58`, and
`check` verifies that in 0.02 s. Without the `while` line, which only restricts the loop, `prove`
says `stops` in 0.4 s, and in 2 s for n = 100. README.md says that 5,000 simple branches take a few
seconds, and warns of nothing like this.

**What `prove` did:** it printed that certificate after 131 s, on an idle machine. For n = 100 it had
printed nothing when it was stopped at 570 s. With four runs at once, n = 40 took 25 s and n = 50 took
78 s.

An endless loop of this kind is as slow. Add `when x59 > 0: x59' = x59 - 1, x0' = x0 + 1`, to make a
ring. One token then goes round in 60 passes. With four runs at once, `endless` took 295 s, against
1.7 s without the `while` line.

### For the owner to decide
- A comment may hold a terminal's control codes, as NOTES.md says. So `cat` can show a branch that
  isn't read. `printf "variables x\nwhen x > 0: x' = x - 1 # note\033Ewhen x > 0: skip\n"` gets `stops`,
  though ESC E starts a new line in a terminal, and the loop shown there is endless. Other line
  breaks in a comment are refused for just that reason.
- One dense branch can take half a minute to get `unknown`. Of 401 random loops with one or two
  branches and 3 to 8 variables, 11 took 16 to 39 s with four runs at once. One with 8 variables and no
  number beyond 3 took 30 s alone. README.md's worst figure is 13 s, for 50 branches in 20 variables.
- `check` has no limit on the work that a short certificate asks for. `stops other pairs never run`
  took 29 s for the 5,000 branches `when p = 0: p' = 1`, `when p = 2: p' = 1` and so on.
- Cycles are missed as README.md says, and the answer is an honest `unknown`. A counter that wraps at
  100,000 needs more effort, and so does the thin triangle in src/main.tests. `--effort 10` finds both.

### What was tried
- 16,498 random loops in up to 4 variables and 6 branches, with program counters, numbers up to 10^20
  and names such as `c1`, `let` and `other`. Each certificate went through `check`. Its scores were
  also run on a box of states, by a script that shares nothing with the program. No `unknown` hid a
  cycle of up to 4 passes from that box.
- For the 1,116 that stopped by pairs, `--short` printed just what the ticket says, and `check` took it.
  With one live pair removed, `check` rejected it.
- Certificates that were cut short, doubled, given CR LF or meant for another loop. Swapped files, a
  folder, full and closed output, bad options, bad UTF-8, NUL, and odd but allowed expressions.
- About 90 larger loops: nests 40 deep, programs of 100 points, long `while` lines, dense updates in up
  to 30 variables, and chains, swaps and rotations of up to 300.
