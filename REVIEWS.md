# Reviews

## 2027-01-09, after `--width`
One small bug, in an exit code and its message. No wrong arithmetic, cycle, capacity or panic was found.

### What was tried
- 4,000 random formulas and 4,000 random programs against a separate evaluator, encoder and machine, at
  widths 1, 2, 3, 5 and none, at the capacity needed and at one less. The bytes, cycles, totals and faults
  all matched, and each `computes:` formula gave its program's answer or faulted with it.
- The ends of 64 bits, leading minus signs, odd spellings of options, CR, CR LF, a byte-order mark, NUL,
  control codes and bytes that aren't UTF-8.
- A million terms, parentheses or minus signs, two million instructions at width 1, and 200,000 lines.
  None took over 2 s.
- Closed or unreadable input, closed or full output, the command piped into itself, and a real terminal
  with cut lines, erasing and Ctrl-D inside a line.

### Bug
1. **A mistyped option is taken for a formula, and exits with 1 (minor).**
   - Input: `echo '1 + 2' | tmp/main --widht=2`. So too `--progam`, `-W2` or `-v`, when no formula is
     given as an argument.
   - Right answer: exit code 2 and a message about the option. README.md gives 2 for a wrong option, and
     1 for a formula with no answer. None of these can be a valid formula, since a name has to be defined
     before it's used.
   - What it did: printed `queue-machine: column 3: widht isn't defined`, and exited with 1.

### Known gaps, for the owner to decide
NOTES.md names each of these, so they aren't counted as bugs. Each was tried, and could hurt a user.
1. **A terminal's cut line can still get a wrong answer, with no warning.** Paste `1+1+…+1` with 3,000
   ones, press Backspace 96 times, and then Enter. That should leave 2,952 ones, but the command prints
   `answer: 2000` and exits with 0. With 94 backspaces, the line is refused.
2. **A refusal can take gigabytes.** Write `1*1+2*2+…+n*n` twice, joined by `+`, and pipe it in. With
   n = 8,000 it's refused after 3 s and 1.2 GB. With n = 16,000, a file of 340 KB, that's 12 s and 4.6 GB.
   Each doubling takes four times the memory, so a file of 1 MB would exhaust most machines.
3. **A width can turn an answer into a refusal.** `x = 7 - 3; x * (x + 1)` gives 20 with `-c 2`, but is
   refused with `-c 2 -w 1`, where it needs 3. The ticket says that a width only changes the cycles. This
   is the open question in NOTES.md.

## 2027-01-09, a second look at the same code
No new bug. The mistyped option above still exits with 1.

### What was tried
- What README.md calls only tested, against a separate reader, on 60,000 random formulas. The 25,000
  unreadable ones gave the right column and reason. The rest had just the loads and operations that
  NOTES.md's rules on names and repeats call for.
- All 274,514 programs of up to seven instructions, from seven kinds, that start with a load. Each got the
  right `computes:` line or none, with its spaces, parentheses and order of names.
- Input that comes a byte at a time, input and output that stall for two minutes, non-blocking pipes,
  another program waiting on each answer, and a full or closed standard error. No answer was lost.
- Signals in the middle of a line, a terminal that hangs up, and a socket that's reset. No half line was
  run. At a terminal: Ctrl-U after a cut, an arrow key, and 3,000 lines pasted at once.
- Formulas of 100,000 steps in other shapes (Fibonacci, Horner's rule, a chain of names for one value),
  numbers and names of 5 MB, and a session of a million lines. None took over about 2 s. Addresses past
  `ffff` and levels past 99,999 are right.
- Joined, repeated and empty options, `--`, and formulas in other notations, such as `2**3` and `1,000`.

### For the owner to decide
None of these breaks a rule as it's written, but each could hurt a user.
1. **Ordinary data reaches the refusal that takes gigabytes** (gap 2 above), with nothing written twice
   on purpose. Pipe in a sum of 40,000 products of random numbers from 1 to 100, as in `18*73+98*9+…`.
   That's 234 KB, and it's refused after 5 s and 4.1 GB. Half as many products take 1 GB.
2. **A repeat can get a simple formula refused.** `1*1+2*2+…+30*30` needs a capacity of 4. But
   `1*1+2*2+…+15*15` written twice, joined by `+`, has as many terms and needs 18, so it's refused by
   default. So was a sum of 100 random products of single digits, which needed 25. NOTES.md allows this,
   since a repeated operation is computed once, but the message gives a student no hint of why.
3. **A terminal's cut line isn't caught if it comes through a pipe.** Run `tee log | tmp/main`, and paste
   `1+1+…+1` with 3,000 ones. It prints `answer: 2048` and exits with 0. The command can't see the
   terminal there, but README.md doesn't warn of it.
4. **Lines that end in CR alone are run as one formula.** `printf '10-2\r-3*4\r' | tmp/main` prints
   `answer: -4` and exits with 0, where the same lines with LF give 8 and -12. Such files are rare, and
   one is refused unless its lines also make a formula when they're joined.
