# Notes

## Open questions
- **May `copy` reach past the front of the queue?** SPEC.md doesn't define it. If `copy` and `rotate`
  saw only the front, no value could ever overtake another, and formulas whose shared values cross
  couldn't be arranged. So `copy k` appends the value k places behind the front, like Forth's PICK.
  Values still leave only at the front.
- **How large are the integers and the queue?** SPEC.md doesn't say. Integers are signed and have 64
  bits. The queue holds 16 values unless the user asks for another capacity.

## Rules that must always hold
1. The answer is the one that I'd get by working the formula out directly. `7 - 3` is never `3 - 7`.
2. If my formula divides by zero or outgrows 64 bits, I'm told so, and never given a wrong number.
3. Neighboring instructions issue together when their operands are already queued, and never if one
   needs another's result.
4. The queue never overflows. A formula that wouldn't fit is refused before it runs, and the capacity
   that I'm told it needs is enough, with none to spare.
5. What I'm shown is what ran: the bytes, the code size, the queue after each cycle and its greatest
   length.
