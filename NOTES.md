# Notes

## Rules that must always hold
1. The answer is the one that I'd get by working the formula out directly, whatever width I choose.
   `7 - 3` is never `3 - 7`.
2. If my formula divides by zero or outgrows 64 bits, I'm told so, and never given a wrong number.
3. In a formula's program or in my own, neighboring instructions issue together, but never if one needs
   another's result, and never more of them than my width. A cycle issues fewer only if the program has
   ended or the next instruction lacks an operand.
4. The queue never overflows. A formula or a program that wouldn't fit is refused before it runs, and
   the capacity that I'm told it needs is enough, with none to spare, at the width that I chose. At any
   width, the memory that a refusal takes grows only in step with my formula.
5. What I'm shown for a formula or a program is what ran: the bytes, the code size, the queue after each
   cycle and its greatest length.
6. The formula that I'm shown for my program has its own operations, with operands in order. Entered as
   a formula with enough capacity, it gives my program's answer, or faults if my program does.
7. No text that I enter crashes the command.
8. My piped lines get the same output whether they end in LF, CR LF or CR.
9. A mistyped option never runs as a formula, and no valid formula is refused as a mistyped option.

## Other rules

### Formulas
- A name has ASCII letters, digits and underscores, and doesn't start with a digit. It's defined once,
  before it's used, and only lasts for its own formula.
- An operation is only a repeat if it has the same operands in the same order. A name for a number is an
  operand of its own, so `x = 5; (x + 1) * (5 + 1)` works out 5 + 1 twice.
- Nothing is simplified, and no operands are swapped to save room, so another program for the same
  formula might need less capacity.
- `-5` is one load. `-(5)`, `- 5` and `-x` use `neg`.
- A remainder has the sign of its left operand.
- If several operations would fault, the first in the program is reported, which may not be the leftmost.
- Inside a formula that's an argument, a CR is a blank.

### A student's own program
- Instructions are in lower case, with a space or a tab before any number. A number may have a `+` or
  leading zeros, and `copy` takes any up to 2^63 - 1. LF, CR LF and CR each break a line.
- A bad instruction is refused by its number, counting from 1 and leaving out empty items.
- A line of just commas is refused as a program with no instructions, and isn't skipped as blank.
- The capacity that it needs counts no cycle past a missing operand.
- In its formula, just the values that it copies get names, in the order that it makes them.

### Options
- A capacity or a width fits in 64 bits. If it's given twice, the last one counts.
- An unknown option is reported ahead of anything else on the command line, even `--help` or a bad value,
  and even where an option's value should be.
- A known option with a number joined to it (`-w2`, `-w-1`) or one dash too few (`-width`) is refused with
  advice on how to write it. With anything else joined to its letter (`-widht`, `-ph`), it's unknown.

### Standard input
- The answers to lines that end in CR alone wait for the next LF or the end of the input, and have no
  prompts between them.
- A terminal's 4,000 bytes are counted from the last LF, since a CR that it passes on doesn't empty its
  buffer. Each line that ends past them is refused, however short it is.

### Size and speed
- Except at a terminal, only memory limits the size of a formula or a program.
- A refusal's time can grow with the square of the formula's length, as can the program and the memory
  of a formula that fits.
- A program of 100,000 instructions with a short queue takes seconds at most, however deeply its
  formula nests or often it copies.
