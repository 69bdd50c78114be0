# Reviews

## 2027-01-09, after `--width`
One small bug, in an exit code and its message. No wrong arithmetic, cycle, capacity or panic was found.

### What was tried
- 4,000 random formulas and 4,000 random programs against a separate evaluator, encoder and machine, at
  widths 1, 2, 3, 5 and none, at the capacity needed and at one less. The bytes, cycles, totals and faults
  all matched, and each `computes:` formula gave its program's answer or faulted with it.
- The ends of 64 bits, leading minus signs, odd spellings of options, CR, CR LF, a byte-order mark, NUL,
  control codes and bytes that aren't UTF-8.
- A million terms, parentheses or minus signs, two million instructions at width 1, and 200,000 lines.
  None took over 2 s.
- Closed or unreadable input, closed or full output, the command piped into itself, and a real terminal
  with cut lines, erasing and Ctrl-D inside a line.

### Bug
1. **A mistyped option is taken for a formula, and exits with 1 (minor).**
   - Input: `echo '1 + 2' | tmp/main --widht=2`. So too `--progam`, `-W2` or `-v`, when no formula is
     given as an argument.
   - Right answer: exit code 2 and a message about the option. README.md gives 2 for a wrong option, and
     1 for a formula with no answer. None of these can be a valid formula, since a name has to be defined
     before it's used.
   - What it did: printed `queue-machine: column 3: widht isn't defined`, and exited with 1.

### Known gaps, for the owner to decide
NOTES.md names each of these, so they aren't counted as bugs. Each was tried, and could hurt a user.
1. **A terminal's cut line can still get a wrong answer, with no warning.** Paste `1+1+…+1` with 3,000
   ones, press Backspace 96 times, and then Enter. That should leave 2,952 ones, but the command prints
   `answer: 2000` and exits with 0. With 94 backspaces, the line is refused.
2. **A refusal can take gigabytes.** Write `1*1+2*2+…+n*n` twice, joined by `+`, and pipe it in. With
   n = 8,000 it's refused after 3 s and 1.2 GB. With n = 16,000, a file of 340 KB, that's 12 s and 4.6 GB.
   Each doubling takes four times the memory, so a file of 1 MB would exhaust most machines.
3. **A width can turn an answer into a refusal.** `x = 7 - 3; x * (x + 1)` gives 20 with `-c 2`, but is
   refused with `-c 2 -w 1`, where it needs 3. The ticket says that a width only changes the cycles. This
   is the open question in NOTES.md.
