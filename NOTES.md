# Notes

## Open questions
- **May `copy` reach past the front of the queue?** SPEC.md doesn't define it. If `copy` and `rotate`
  saw only the front, no value could ever overtake another, and formulas whose shared values cross
  couldn't be arranged. So `copy k` appends the value k places behind the front, like Forth's PICK.
  Values still leave only at the front.
- **How large are the integers and the queue?** SPEC.md doesn't say. Integers are signed and have 64
  bits. The queue holds 16 values unless the user asks for another capacity.
- **Should a huge formula be refused without its exact capacity?** SPEC.md asks for the capacity, so
  the whole program is generated first, with a `rotate` for each waiting value in each level. Summing
  the squared deviations of 1,000 named values takes 25 MB to refuse, and of 20,000 takes 8 GB. Running
  out of memory ends the session. Saying "needs at least N" would be cheap.
- **Should a terminal take a formula of any length?** It takes 4,000 bytes, since Linux drops what
  comes after 4,095. A line that was cut and then erased back to 4,000 can't be told from a whole one.
  A line editor of the program's own would lift the limit.

## Rules that must always hold
1. The answer is the one that I'd get by working the formula out directly. `7 - 3` is never `3 - 7`.
2. If my formula divides by zero or outgrows 64 bits, I'm told so, and never given a wrong number.
3. Neighboring instructions issue together when their operands are already queued, and never if one
   needs another's result.
4. The queue never overflows. A formula that wouldn't fit is refused before it runs, and the capacity
   that I'm told it needs is enough, with none to spare.
5. What I'm shown is what ran: the bytes, the code size, the queue after each cycle and its greatest
   length.

## Other rules
- A name has ASCII letters, digits and underscores, and doesn't start with a digit. It's defined once,
  before it's used, and only lasts for its own formula.
- A name stands for its definition, so one that the answer doesn't use isn't computed, and can't fault.
- A named value or a repeated operation is computed once and copied. A plain number is loaded each time.
- An operation is only a repeat if it has the same operands in the same order. A name for a number is an
  operand of its own, so `x = 5; (x + 1) * (5 + 1)` works out 5 + 1 twice.
- Nothing is simplified, and no operands are swapped to save room. The capacity that's needed is the
  generated program's, and another program for the same formula might need less.
- `-5` is one load. `-(5)`, `- 5` and `-x` use `neg`.
- A remainder has the sign of its left operand.
- Any number of instructions may issue in a cycle, and each takes one cycle.
- A refused formula gets no listing. A fault comes after the listing and the cycles that were completed.
  If several operations would fault, the first in the program is reported, which may not be the leftmost.
- On standard input, blank lines are skipped, and a formula with no answer doesn't stop the later ones.
- Except at a terminal, only memory limits a formula's size.
