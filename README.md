# The Queue Machine

An emulator for a processor that takes operands from the front of a queue and appends results at the
back. It arranges an integer formula in levels, encodes the program, runs it, and shows the queue
after each cycle, front first. It also runs a program of your own, and says what that computes.

Build it with `stet build`, and give it a formula:

```
$ tmp/main 'x = 7 - 3; x * (x + 1)'
level  address  instruction   bytes
    1  0000     load 7        01 07
       0002     load 3        01 03
    2  0004     sub           11
       0005     load 1        01 01
    3  0007     copy 0        02 00
       0009     add           10
    4  000a     mul           12

cycle 1  load 7, load 3
  queue  [7, 3]
cycle 2  sub, load 1
  queue  [4, 1]
cycle 3  copy 0, add
  queue  [4, 5]
cycle 4  mul
  queue  [20]

answer: 20
code size: 11 bytes, 7 instructions
cycles: 4
greatest queue length: 2 of 16
```

The queue holds 16 values, unless you choose another capacity:

```
$ tmp/main --capacity 3 '(1 + 2) * (3 + 4)'
queue-machine: this formula needs a queue capacity of 4, but --capacity is 3
```

A refusal's memory grows only in step with the formula's length, however long its program would be.

With no formula, `tmp/main` reads one from each line of standard input, until Ctrl-D. A line ends in LF,
CR LF or CR. It exits with 1 if any formula had no answer, with 2 for a wrong option or input that can't
be read, and with 101 if any output was lost, as on a full disk.

An argument that starts with one or two dashes and then an ASCII letter is always taken as an option,
unless it comes after `--`. If it isn't a known one, it's named and nothing is run. `-5`, `--5` and `-(1)`
are formulas.

A terminal silently cuts very long lines short, so one of over 4,000 bytes is refused there. Put such a
formula in a file, and run `tmp/main < FILE`. A cut line isn't caught if it comes through another
program, as in `tee log | tmp/main`, or if it's erased back to 4,000 bytes. What's left of it is then run
as if it were whole, and may give a wrong answer.

## Formulas
A formula has signed 64-bit integers, `+ - * / %`, minus signs and parentheses, with the usual
precedence. It may start with definitions, such as `a = 7; b = 3;`. Division rounds toward zero.
Dividing by zero or outgrowing 64 bits is a fault, which stops the machine.

## The machine
| Instruction | Bytes | Takes from the front | Appends at the back |
|-|-|-|-|
| `load n` | `01` n | nothing | n |
| `copy k` | `02` k | nothing | the value k places behind the front |
| `rotate` | `03` | a | a |
| `neg` | `04` | a | -a |
| `add` `sub` `mul` `div` `rem` | `10` to `14` | a, then b | a + b, a - b, a * b, a / b, a % b |

Bytes and addresses are in hex. n and k are in signed LEB128, which takes one byte from -64 to 63.

A stack machine walks a formula's tree one branch at a time. This one reads it one level at a time,
deepest first, so each level's results are queued in the order that the next level wants them. A value
that's used twice is copied, and one that's needed later rotates to the back in each level between.

A repeated operation is computed once, and waits in the queue until its last use. So repeats can raise
the capacity that's needed. `1*1+2*2+3*3+4*4+5*5+6*6` needs 4, but `1*1+2*2+3*3+1*1+2*2+3*3` needs 5,
since its first three products wait for their second use. A sum of 15 squares that's written twice needs
18, and is refused by default.

A cycle issues instructions in order, and stops before the first whose operands weren't all queued
when the cycle began. So it may reach into the next level. Its instructions all take their operands
before any of them appends its result.

## A narrower machine
A cycle issues any number of instructions, unless you give `-w N` or `--width N`. Then it issues at most
N, which has to be at least 1. That works for formulas and for your own programs, and on standard input
it applies to every line. Here is one formula without it:

```
$ tmp/main '(7 - 3) * (2 + 1)'
level  address  instruction   bytes
    1  0000     load 7        01 07
       0002     load 3        01 03
       0004     load 2        01 02
       0006     load 1        01 01
    2  0008     sub           11
       0009     add           10
    3  000a     mul           12

cycle 1  load 7, load 3, load 2, load 1
  queue  [7, 3, 2, 1]
cycle 2  sub, add
  queue  [4, 3]
cycle 3  mul
  queue  [12]

answer: 12
code size: 11 bytes, 7 instructions
cycles: 3
greatest queue length: 4 of 16
```

And here it is with it. `load 1` is held back, so it starts cycle 2, where `sub` joins it from the next
level:

```
$ tmp/main --width 3 '(7 - 3) * (2 + 1)'
level  address  instruction   bytes
    1  0000     load 7        01 07
       0002     load 3        01 03
       0004     load 2        01 02
       0006     load 1        01 01
    2  0008     sub           11
       0009     add           10
    3  000a     mul           12

cycle 1  load 7, load 3, load 2
  queue  [7, 3, 2]
cycle 2  load 1, sub
  queue  [2, 1, 4]
cycle 3  add
  queue  [4, 3]
cycle 4  mul
  queue  [12]

answer: 12
code size: 11 bytes, 7 instructions
cycles: 4 at width 3
greatest queue length: 3 of 16
```

The listing, any `computes:` line, the answer and the code size are the same at any width. But the
cycles end in other places, so the greatest queue length can fall, as it does here, or rise. The capacity
that's needed goes with it, so a formula that only just fits may be refused at another width.

## Your own programs
With `-p` or `--program`, the argument is a program in place of a formula. With no argument, each line
of standard input is one, under the same rules as formulas.

Here is `(7 - 3) * (2 + 1)` in the order that a stack machine would want. The 4 that `sub` leaves is
still at the front when `add` comes, so the program computes something else:

```
$ tmp/main -p 'load 7, load 3, sub, load 2, load 1, add, mul'
address  instruction   bytes
0000     load 7        01 07
0002     load 3        01 03
0004     sub           11
0005     load 2        01 02
0007     load 1        01 01
0009     add           10
000a     mul           12

computes: 1 * ((7 - 3) + 2)

cycle 1  load 7, load 3
  queue  [7, 3]
cycle 2  sub, load 2, load 1
  queue  [4, 2, 1]
cycle 3  add
  queue  [1, 6]
cycle 4  mul
  queue  [6]

answer: 6
code size: 11 bytes, 7 instructions
cycles: 4
greatest queue length: 3 of 16
```

The right program loads all four numbers first, and then works a level at a time:

```
$ tmp/main -p 'load 7, load 3, load 2, load 1, sub, add, mul'
address  instruction   bytes
0000     load 7        01 07
0002     load 3        01 03
0004     load 2        01 02
0006     load 1        01 01
0008     sub           11
0009     add           10
000a     mul           12

computes: (7 - 3) * (2 + 1)

cycle 1  load 7, load 3, load 2, load 1
  queue  [7, 3, 2, 1]
cycle 2  sub, add
  queue  [4, 3]
cycle 3  mul
  queue  [12]

answer: 12
code size: 11 bytes, 7 instructions
cycles: 3
greatest queue length: 4 of 16
```

Spell instructions as the listing does, with commas or line breaks between them. Extra spaces, tabs and
empty items are ignored. `load` takes a signed 64-bit decimal, and `copy` one that's at least 0.
Anything else is refused before the run, and so is a program that wouldn't fit in the queue.

A program runs exactly as it's written. Besides faulting in its arithmetic, it can stop because a
cycle's first instruction lacks an operand, or end with several values. Each of these exits with 1.

It gets a `computes:` line if it never lacks an operand and leaves one value, even if its arithmetic
will fault. A value that it copies gets a name, so `load 5, copy 0, mul` computes `t1 = 5; t1 * t1`.
Rotations don't show, and nothing is simplified. You can enter that formula to see the compiler's
program for it, which may need a different capacity.

## What's proved
Each rule holds for any text, at any capacity, and at any width or none.

For a formula:
- **Reading.** It's accepted exactly if it fits the grammar in src/grammar.stet, and gets that grammar's
  precedence and grouping.
- **The answer** is the one that you'd get by working the formula out directly. The program does the
  formula's own operations, with operands in order, even for `+` and `*`. If it fits in the queue, it
  faults exactly if direct evaluation would. A definition that the answer doesn't use is never evaluated.
- **Levels.** Each level takes exactly the row of values that the one before it left. Each value that the
  answer needs is computed once, except that a plain number is loaded for each use. The other
  instructions are copies and rotations.
- **A refusal** comes before the program's rotations are written out. Until then they're only counted. If
  the formula was read as n values, there are at most 2n + 1 other instructions, and as many levels.

For your own program:
- **Reading.** The instructions that run are those that you wrote, in order. The text is only unreadable
  if it has no instructions, or has an item that isn't one. The first such item is the one that's refused.
- **The answer,** or the number of values left, is the one that you'd get by running the instructions one
  at a time.
- **What it computes** is shown exactly if the program fits, never lacks an operand and leaves one value.
  That formula has the program's own operations, with operands in order. Its value is the program's
  answer, and it has none if the program faults.

For both:
- **Cycles.** Instructions issue together only if none needs another's result, and never more of them
  than the width. The next one waits only if it lacks an operand, or the cycle is full.
- **Faults.** A fault is that of the first instruction to go wrong, with the right cycle and reason.
- **Capacity.** No cycle leaves more values than the capacity. A run is refused for lack of room exactly
  if it would overflow, counting even the cycles after an arithmetic fault. The capacity that it needs
  is exact, and is the greatest length that's reported with an answer.
- **A width** never changes an answer, but it can change whether there's room to run.
- **The output** is the listing, any `computes:` line, every completed cycle in order, and then the
  totals if there's an answer. Each describes the program that ran, in exactly the layout that
  src/proofs/output.stet gives. The names and bytes are those in the table above, and the bytes decode
  to that program.
- **Finishing.** Reading, compiling, loading and writing a `computes:` line always end, and a run has no
  more cycles than instructions. None of them panics, unless memory runs out.
- **Standard input.** What's run is one whole line of what was just read, with no CR or LF in it, and
  never one that arrives from a terminal with 4,095 bytes or more. That doesn't catch every cut line: one
  that's erased back to 4,000 bytes before you press Enter is run as if it were whole.
- **Options.** An argument that's picked out as an unknown option is never a valid formula or program.
- **Lost output.** If the system reports that standard output couldn't be written, as on a full disk, the
  exit code is 101. A closed pipe just ends the command.

These are only tested:
- Reading the options, that no unknown one is missed, and passing them and the argument on to the run.
- The prompts, the echo and the number of each line, the other exit codes, and that lines are run once
  each, in order, with only blank ones skipped.
- Every error message, with the capacity or the position that it gives, and the reason why a text
  couldn't be read.
- Which parts of a formula count as the same value. An operation that's repeated on the same values is
  proved to be computed once, but not that each use of a name or a number is seen to be the same value.
- How many levels, copies and rotations a formula gets, and how long a run takes.
- The memory that a refusal takes in all, which is measured on the built program.
- The spaces and parentheses in a `computes:` line, which values get names there, and in what order.
- The hex digits in a listing, which the standard library writes.

The tests compare the parser with a separate reader, on every short text from a small alphabet and on
long generated ones. They compare the command's whole output with a separate evaluator and machine, for
generated formulas and programs, with and without a width, and run both with over 100,000 operations
through the built program. They also try it on a real terminal and a full disk.
