# Notes

## Open questions
None.

## Rules that must always hold
1. The answer is the one that I'd get by working the formula out directly. `7 - 3` is never `3 - 7`.
2. If my formula divides by zero or outgrows 64 bits, I'm told so, and never given a wrong number.
3. Neighboring instructions issue together when their operands are already queued, up to any width that
   I chose, and never if one needs another's result.
4. The queue never overflows. A formula or a program that wouldn't fit is refused before it runs, and
   the capacity that I'm told it needs is enough, with none to spare, at the width that I chose.
5. What I'm shown is what ran: the bytes, the code size, the queue after each cycle and its greatest
   length.
6. Rules 3 to 5 hold for a program that I write myself, as they do for the compiler's.
7. The formula that I'm shown for my program has its own operations, with operands in order. Entered as
   a formula with enough capacity, it gives my program's answer, or faults if my program does.
8. No text that I enter crashes the command.
9. No cycle issues more instructions than my width. One issues fewer only if the program has ended or the
   next instruction lacks an operand.
10. Choosing a width never gives me a different answer.
11. My piped lines get the same output whether they end in LF, CR LF or CR.
12. A refusal tells me the exact capacity, in memory that grows only in step with my formula, at any width.
13. A mistyped option never runs as a formula, and no valid formula is refused as a mistyped option.

## Other rules
- A refusal's time can grow with the square of the formula's length, as can the program and the memory
  of a formula that fits.
- A name has ASCII letters, digits and underscores, and doesn't start with a digit. It's defined once,
  before it's used, and only lasts for its own formula.
- A name stands for its definition, so one that the answer doesn't use isn't computed, and can't fault.
- A named value or a repeated operation is computed once and copied. A plain number is loaded each time.
- An operation is only a repeat if it has the same operands in the same order. A name for a number is an
  operand of its own, so `x = 5; (x + 1) * (5 + 1)` works out 5 + 1 twice.
- Nothing is simplified, and no operands are swapped to save room. The capacity that's needed is the
  generated program's, and another program for the same formula might need less.
- `-5` is one load. `-(5)`, `- 5` and `-x` use `neg`.
- A remainder has the sign of its left operand.
- Without `--width`, any number of instructions may issue in a cycle. Each takes one cycle.
- A width is written as a capacity is: it fits in 64 bits, `-w2` needs its space, and if it's given
  twice the last one counts.
- An unknown option is reported ahead of anything else on the command line, even `--help` or a bad value,
  and even where an option's value should be.
- A known option with a number joined to it (`-w2`, `-w-1`) or one dash too few (`-width`) gets advice on
  how to write it. With anything else joined to its letter (`-widht`, `-ph`), it's an unknown option.
- A refusal comes with no listing. A fault comes after the listing and the cycles that were completed.
  If several operations would fault, the first in the program is reported, which may not be the leftmost.
- On standard input, blank lines are skipped, and a line with no answer doesn't stop the later ones.
- The answers to lines that end in CR alone wait for the next LF or the end of the input, and have no
  prompts between them. Inside a formula that's an argument, a CR is a blank.
- A terminal's 4,000 bytes are counted from the last LF, since a CR that it passes on doesn't empty its
  buffer. Each line that ends past them is refused, however short it is.
- Except at a terminal, only memory limits the size of a formula or a program.

For a student's own program:
- Instructions are in lower case, with a space or a tab before any number. A number may have a `+` or
  leading zeros, and `copy` takes any from 0 to 2^63 - 1. LF, CR LF and CR each break a line.
- The first bad instruction is refused by its number, counting from 1 and leaving out empty items. A
  program with no instructions is refused too, so a line of just commas isn't skipped as blank.
- The capacity that it needs counts every cycle until it ends or lacks an operand, even those after an
  arithmetic fault.
- An arithmetic fault is reported in place of a later missing operand, or of values left at the end.
- Its formula is shown exactly if it never lacks an operand and leaves one value, even if its arithmetic
  will fault. Just the values that it copies get names, in the order that it makes them.
- A program of 100,000 instructions with a short queue takes seconds at most, however deeply its
  formula nests or often it copies.
