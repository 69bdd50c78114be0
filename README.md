# The Queue Machine

An emulator for a processor that takes operands from the front of a queue and appends results at the
back. It arranges an integer formula in levels, encodes the program, runs it, and shows the queue
after each cycle, front first. It also runs a program of your own, and says what that computes.

Build it with `stet build`, and give it a formula:

```
$ tmp/main 'x = 7 - 3; x * (x + 1)'
level  address  instruction   bytes
    1  0000     load 7        01 07
       0002     load 3        01 03
    2  0004     sub           11
       0005     load 1        01 01
    3  0007     copy 0        02 00
       0009     add           10
    4  000a     mul           12

cycle 1  load 7, load 3
  queue  [7, 3]
cycle 2  sub, load 1
  queue  [4, 1]
cycle 3  copy 0, add
  queue  [4, 5]
cycle 4  mul
  queue  [20]

answer: 20
code size: 11 bytes, 7 instructions
cycles: 4
greatest queue length: 2 of 16
```

The queue holds 16 values, unless you choose another capacity:

```
$ tmp/main --capacity 3 '(1 + 2) * (3 + 4)'
queue-machine: this formula needs a queue capacity of 4, but --capacity is 3
```

With no formula, `tmp/main` reads one from each line of standard input, until Ctrl-D. It exits with 1
if any formula had no answer, with 2 for a wrong option or input that can't be read, and with 101 if
any output was lost, as on a full disk.

A terminal silently cuts very long lines short, so one of over 4,000 bytes is refused there. Put such a
formula in a file, and run `tmp/main < FILE`.

## Formulas
A formula has signed 64-bit integers, `+ - * / %`, minus signs and parentheses, with the usual
precedence. It may start with definitions, such as `a = 7; b = 3;`. Division rounds toward zero.
Dividing by zero or outgrowing 64 bits is a fault, which stops the machine.

## The machine
| Instruction | Bytes | Takes from the front | Appends at the back |
|-|-|-|-|
| `load n` | `01` n | nothing | n |
| `copy k` | `02` k | nothing | the value k places behind the front |
| `rotate` | `03` | a | a |
| `neg` | `04` | a | -a |
| `add` `sub` `mul` `div` `rem` | `10` to `14` | a, then b | a + b, a - b, a * b, a / b, a % b |

Bytes and addresses are in hex. n and k are in signed LEB128, which takes one byte from -64 to 63.

A stack machine walks a formula's tree one branch at a time. This one reads it one level at a time,
deepest first, so each level's results are queued in the order that the next level wants them. A value
that's used twice is copied, and one that's needed later rotates to the back in each level between.

A cycle issues instructions in order, and stops before the first whose operands weren't all queued
when the cycle began. So it may reach into the next level. Its instructions all take their operands
before any of them appends its result.

## A narrower machine
A cycle issues any number of instructions, unless you give `-w N` or `--width N`. Then it issues at most
N, which has to be at least 1. That works for formulas and for your own programs, and on standard input
it applies to every line. Here is one formula without it:

```
$ tmp/main '(7 - 3) * (2 + 1)'
level  address  instruction   bytes
    1  0000     load 7        01 07
       0002     load 3        01 03
       0004     load 2        01 02
       0006     load 1        01 01
    2  0008     sub           11
       0009     add           10
    3  000a     mul           12

cycle 1  load 7, load 3, load 2, load 1
  queue  [7, 3, 2, 1]
cycle 2  sub, add
  queue  [4, 3]
cycle 3  mul
  queue  [12]

answer: 12
code size: 11 bytes, 7 instructions
cycles: 3
greatest queue length: 4 of 16
```

And here it is with it. `load 1` is held back, so it starts cycle 2, where `sub` joins it from the next
level:

```
$ tmp/main --width 3 '(7 - 3) * (2 + 1)'
level  address  instruction   bytes
    1  0000     load 7        01 07
       0002     load 3        01 03
       0004     load 2        01 02
       0006     load 1        01 01
    2  0008     sub           11
       0009     add           10
    3  000a     mul           12

cycle 1  load 7, load 3, load 2
  queue  [7, 3, 2]
cycle 2  load 1, sub
  queue  [2, 1, 4]
cycle 3  add
  queue  [4, 3]
cycle 4  mul
  queue  [12]

answer: 12
code size: 11 bytes, 7 instructions
cycles: 4 at width 3
greatest queue length: 3 of 16
```

The listing, any `computes:` line, the answer and the code size are the same at any width. But the
cycles end in other places, so the greatest queue length can fall, as it does here, or rise. The capacity
that's needed goes with it, so a formula that only just fits may be refused at another width.

## Your own programs
With `-p` or `--program`, the argument is a program in place of a formula. With no argument, each line
of standard input is one, under the same rules as formulas.

Here is `(7 - 3) * (2 + 1)` in the order that a stack machine would want. The 4 that `sub` leaves is
still at the front when `add` comes, so the program computes something else:

```
$ tmp/main -p 'load 7, load 3, sub, load 2, load 1, add, mul'
address  instruction   bytes
0000     load 7        01 07
0002     load 3        01 03
0004     sub           11
0005     load 2        01 02
0007     load 1        01 01
0009     add           10
000a     mul           12

computes: 1 * ((7 - 3) + 2)

cycle 1  load 7, load 3
  queue  [7, 3]
cycle 2  sub, load 2, load 1
  queue  [4, 2, 1]
cycle 3  add
  queue  [1, 6]
cycle 4  mul
  queue  [6]

answer: 6
code size: 11 bytes, 7 instructions
cycles: 4
greatest queue length: 3 of 16
```

The right program loads all four numbers first, and then works a level at a time:

```
$ tmp/main -p 'load 7, load 3, load 2, load 1, sub, add, mul'
address  instruction   bytes
0000     load 7        01 07
0002     load 3        01 03
0004     load 2        01 02
0006     load 1        01 01
0008     sub           11
0009     add           10
000a     mul           12

computes: (7 - 3) * (2 + 1)

cycle 1  load 7, load 3, load 2, load 1
  queue  [7, 3, 2, 1]
cycle 2  sub, add
  queue  [4, 3]
cycle 3  mul
  queue  [12]

answer: 12
code size: 11 bytes, 7 instructions
cycles: 3
greatest queue length: 4 of 16
```

Spell instructions as the listing does, with commas or line breaks between them. Extra spaces, tabs and
empty items are ignored. `load` takes a signed 64-bit decimal, and `copy` one that's at least 0.
Anything else is refused before the run, and so is a program that wouldn't fit in the queue.

A program runs exactly as it's written. Besides faulting in its arithmetic, it can stop because a
cycle's first instruction lacks an operand, or end with several values. Each of these exits with 1.

It gets a `computes:` line if it never lacks an operand and leaves one value, even if its arithmetic
will fault. A value that it copies gets a name, so `load 5, copy 0, mul` computes `t1 = 5; t1 * t1`.
Rotations don't show, and nothing is simplified. You can enter that formula to see the compiler's
program for it, which may need a different capacity.

## What's proved
These hold for any text that's run as a formula, at any capacity and any width or none.
- **Reading.** A text is read exactly if it fits the grammar in src/grammar.stet, with that grammar's
  precedence and grouping.
- **The answer** equals direct evaluation of the text, so a width never changes it. The program does the
  formula's own operations, with operands in order, even for `+` and `*`. The machine faults only if
  direct evaluation would, and otherwise answers or refuses for lack of room. A fault is that of the
  first instruction to go wrong, with the right cycle and reason. A definition that the answer doesn't
  use is never evaluated.
- **Levels.** Each level takes exactly the row of values that the one before it left. The program has
  one instruction for each distinct operation and named number that the answer needs, and a load for
  each use of a plain number. The rest are copies and rotations.
- **Cycles.** Instructions issue together only if none needs another's result, and never more of them
  than the width. The next one waits only if it lacks an operand, or the cycle is full.
- **Capacity.** No cycle leaves more values than the capacity. A formula is refused exactly if its
  program would overflow at that width, with the least capacity that would run it there. That's also
  the greatest length that's reported with an answer.
- **The output** is the listing, then every completed cycle in order, then the totals if there's an
  answer. Each has exactly the text in src/proofs/emulator.stet, for the program that ran, with the
  names and bytes in the table above. Decoding those bytes gives back that program.
- **Finishing.** Reading, compiling and loading always end, a run has no more cycles than
  instructions, and none of them panics.
- **Input and output.** A session runs only the line that it has just read, at the capacity and the width
  that it was given, and never one of 4,095 bytes or more from a terminal. If the system reports that
  output was lost, the exit code is 101.

These hold for any text that's run as a program, at any capacity and any width or none.
- **Reading.** The instructions that run are those that the text spells, in order. A text is only
  unreadable if it has no instructions, or for the first item that isn't one.
- **The run.** The rules above on cycles, capacity, output and finishing hold, and so do those on input
  and output. The answer, the first fault or the number of values left is the one that you'd get by
  running the instructions one at a time.
- **What it computes.** A formula is shown, between the listing and the cycles, exactly if the program
  fits, never lacks an operand and leaves one value. Read by the grammar, it has the program's own
  operations, with operands in order. Its value is the program's answer, and it has none if the program
  faults. Writing it always ends, and never panics.

The proofs stop at these points:
- Options, prompts and the other exit codes are only tested. So is that a session skips no line but
  a blank one.
- They end at the reason for a refusal or a fault. The message that words it, with the capacity or the
  position that it gives, is only tested. So are the hex digits that the standard library writes.
- They count the operations in the parsed formula, where a repeated one is proved to appear once. That
  each use of a name refers to the same load or operation, and not to an equal one, is only tested.
- They don't limit the number of levels, copies or rotations. Those are only tested, on examples.
- A shown formula's spaces and parentheses, which values get names, and the order of those names are
  only tested. So is the time that a long program takes.
- They don't cover running out of memory.

The tests compare the parser with a separate reader, on every short text from a small alphabet and on
long generated ones. They compare the command's whole output with a separate evaluator and machine, for
generated formulas and programs, with and without a width, and run both with over 100,000 operations
through the built program. They also try it on a real terminal and a full disk.
