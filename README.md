# The Queue Machine

This is an emulator for students who know stack machines and want to meet a stranger kind. Its processor
takes operands from the front of a queue and appends results at the back. You give it an integer formula,
and it shows the program for that formula and the queue after each cycle. You can also write a program
yourself, and find out what it computes.

## Running a formula
Build the command with `stet build`, and then give it a formula in quotes:

```
$ tmp/main '(7 - 3) * (2 + 1)'
level  address  instruction   bytes
    1  0000     load 7        01 07
       0002     load 3        01 03
       0004     load 2        01 02
       0006     load 1        01 01
    2  0008     sub           11
       0009     add           10
    3  000a     mul           12

cycle 1  load 7, load 3, load 2, load 1
  queue  [7, 3, 2, 1]
cycle 2  sub, add
  queue  [4, 3]
cycle 3  mul
  queue  [12]

answer: 12
code size: 11 bytes, 7 instructions
cycles: 3
greatest queue length: 4 of 16
```

First comes the listing, which has each instruction with its address and its bytes, both in hex. Then
come the cycles, each with the instructions that it issued and the queue that it left, front first. The
totals come last.

A formula has signed 64-bit integers, `+ - * / %`, minus signs and parentheses, with the usual
precedence. Division rounds toward zero. A formula may start with definitions, as
`x = 7 - 3; x * (x + 1)` does, and any that the answer doesn't use are never computed.

Dividing by zero or outgrowing 64 bits is a fault. It stops the machine, so you get the listing and the
cycles that were completed, and then a message in place of the totals.

## How the machine works
| Instruction | Bytes | Takes from the front | Appends at the back |
|-|-|-|-|
| `load n` | `01` n | nothing | n |
| `copy k` | `02` k | nothing | the value k places behind the front |
| `rotate` | `03` | a | a |
| `neg` | `04` | a | -a |
| `add` `sub` `mul` `div` `rem` | `10` to `14` | a, then b | a + b, a - b, a * b, a / b, a % b |

The numbers n and k are stored in signed LEB128, which takes one byte from -64 to 63.

A stack machine walks a formula's tree one branch at a time. This one reads it one level at a time,
deepest first, so each level's results are queued in the order that the next level wants them.

A named value or a repeated operation is computed once and copied, while an unnamed number is loaded
each time. A value that's needed later rotates to the back in each level between, as `x` does here:

```
$ tmp/main 'x = 5; (x + 1) * 2 - x' | grep -A 1 '^cycle '
cycle 1  load 5
  queue  [5]
cycle 2  copy 0, load 1, rotate
  queue  [5, 1, 5]
cycle 3  add, load 2, rotate
  queue  [6, 2, 5]
cycle 4  mul, rotate
  queue  [12, 5]
cycle 5  sub
  queue  [7]
```

A cycle issues instructions in order, and stops before the first whose operands weren't all queued
when the cycle began. So it may reach into the next level. Its instructions all take their operands
before any of them appends its result, and all finish within that cycle.

## The queue's capacity
The queue holds 16 values, unless you choose another capacity with `-c N` or `--capacity N`. If a
formula's program wouldn't fit, you get no listing, and are told what it needs:

```
$ tmp/main --capacity 3 '(1 + 2) * (3 + 4)'
queue-machine: this formula needs a queue capacity of 4, but --capacity is 3
```

A repeated operation waits in the queue until its last use, so repeats can raise the capacity that's
needed. `1*1+2*2+3*3+4*4+5*5+6*6` needs 4, but `1*1+2*2+3*3+1*1+2*2+3*3` needs 5, since its first three
products wait for their second use. A sum of 15 squares that's written twice needs 18, and is refused by
default.

## A narrower machine
A cycle may issue any number of instructions, unless you give `-w N` or `--width N`. Then it issues at
most N, which has to be at least 1. Here is the first formula again, with its listing left out. `load 1`
is held back, so it starts cycle 2, where `sub` joins it from the next level:

```
$ tmp/main --width 3 '(7 - 3) * (2 + 1)' | tail -n 13
cycle 1  load 7, load 3, load 2
  queue  [7, 3, 2]
cycle 2  load 1, sub
  queue  [2, 1, 4]
cycle 3  add
  queue  [4, 3]
cycle 4  mul
  queue  [12]

answer: 12
code size: 11 bytes, 7 instructions
cycles: 4 at width 3
greatest queue length: 3 of 16
```

A width changes only where the cycles end. That can lower the greatest queue length, as it does here, or
raise it, so a formula that only just fits may be refused at another width.

## Your own programs
With `-p` or `--program`, the argument is a program in place of a formula. It runs exactly as it's
written, at the capacity and the width that you choose, and a `computes:` line shows its formula.

Here is `(7 - 3) * (2 + 1)` in the order that a stack machine would want. The 4 that `sub` leaves is
still at the front when `add` comes, so the program computes something else:

```
$ tmp/main -p 'load 7, load 3, sub, load 2, load 1, add, mul'
address  instruction   bytes
0000     load 7        01 07
0002     load 3        01 03
0004     sub           11
0005     load 2        01 02
0007     load 1        01 01
0009     add           10
000a     mul           12

computes: 1 * ((7 - 3) + 2)

cycle 1  load 7, load 3
  queue  [7, 3]
cycle 2  sub, load 2, load 1
  queue  [4, 2, 1]
cycle 3  add
  queue  [1, 6]
cycle 4  mul
  queue  [6]

answer: 6
code size: 11 bytes, 7 instructions
cycles: 4
greatest queue length: 3 of 16
```

The right program loads all four numbers first, and then works a level at a time:

```
$ tmp/main -p 'load 7, load 3, load 2, load 1, sub, add, mul' | grep computes
computes: (7 - 3) * (2 + 1)
```

Spell instructions as the listing does, with commas or line breaks between them. Extra spaces, tabs and
empty items are ignored. `load` takes a signed 64-bit decimal, and `copy` takes one that's at least 0.
Anything else is refused before the run, with no listing.

To run a file that has one instruction on each line, pass its text as the argument, with
`-p "$(cat FILE)"`:

```
$ printf 'load 5\ncopy 0\nmul\n' > tmp/square.txt
$ tmp/main -p "$(cat tmp/square.txt)" | grep -e computes -e answer
computes: t1 = 5; t1 * t1
answer: 25
```

In a `computes:` line, a value that's copied gets a name, rotations don't show, and nothing is
simplified. You can enter that formula to see the compiler's program for it, which may need a different
capacity.

Besides faulting in its arithmetic, your program can stop because a cycle's first instruction lacks an
operand, or it can end with several values. A program that does either has no formula to show.

## Many formulas at once
With no argument, the command runs each line of standard input as a formula of its own, or with `-p` as a
whole program. At a terminal, it prompts you until you press Ctrl-D. A line ends in LF, CR LF or CR.
Blank lines are skipped, and a line with no answer doesn't stop the later ones.

```
$ printf '7 - 3\n2 * 21\n' > tmp/formulas.txt
$ tmp/main < tmp/formulas.txt | grep -e formula -e answer
formula: 7 - 3
answer: 4
formula: 2 * 21
answer: 42
```

**A terminal silently cuts very long lines short,** so a line of over 4,000 bytes is refused there. Put
such a formula in a file, and run it as above. A cut line isn't caught if it comes through another
program, as in `tee log | tmp/main`, or if it's erased back to 4,000 bytes. What's left of it is then run
as if it were whole, and may give a wrong answer.

## Options and exit codes
`tmp/main --help` lists the options. An argument that starts with one or two dashes and then an ASCII
letter is always taken as an option, unless it comes after `--`. If it isn't a known one, it's named and
nothing is run. `-5`, `--5` and `-(1)` are formulas.

The command exits with 1 if any formula or program had no answer, with 2 for a wrong option or input that
can't be read, and with 101 if any output was lost, as on a full disk. A closed pipe just ends it.

## What's proved
Each of these rules is proved for any text, at any capacity, and at any width or none.

### For a formula
- **Reading.** A formula is accepted exactly if it fits the grammar in src/grammar.stet, and it gets that
  grammar's precedence and grouping.
- **The answer** is the one that you'd get by working the formula out directly. The program does the
  formula's own operations, with operands in order, even for `+` and `*`. If it fits in the queue, it
  faults exactly if direct evaluation would.
- **Levels.** Each level takes exactly the row of values that the one before it left. Each value that the
  answer needs is computed once, except that an unnamed number is loaded for each use. The other
  instructions are copies and rotations.
- **A refusal** comes before the program's rotations are written out. Until then they're only counted. If
  the formula was read as n values, there are at most 2n + 1 other instructions, and as many levels.

### For your own program
- **Reading.** The instructions that run are those that you wrote, in order. The text is only unreadable
  if it has no instructions, or has an item that isn't one. The first such item is the one that's refused.
- **The answer,** or the number of values left, is the one that you'd get by running the instructions one
  at a time.
- **What it computes** is shown exactly if the program fits, never lacks an operand and leaves one value,
  even if its arithmetic will fault. That formula has the program's own operations, with operands in
  order. Its value is the program's answer, and it has none if the program faults.

### For both
- **Cycles.** Instructions issue together only if none needs another's result, and never more of them
  than the width. The next one waits only if it lacks an operand, or the cycle is full.
- **Faults.** A fault is that of the first instruction to go wrong, with the right cycle and reason. It's
  reported in place of any values that would have been left.
- **Capacity.** No cycle leaves more values than the capacity. A run is refused for lack of room exactly
  if it would overflow, counting even the cycles after an arithmetic fault. The capacity that it needs
  is exact, and is the greatest length that's reported with an answer.
- **The output** is the listing, any `computes:` line, every completed cycle in order, and then the
  totals if there's an answer. Each describes the program that ran, in exactly the layout that
  src/proofs/output.stet gives. The names and bytes are those in the table above, and the bytes decode
  to that program.
- **Finishing.** Reading, compiling, loading and writing a `computes:` line always end, and a run has no
  more cycles than instructions. None of them panics, unless memory runs out.
- **Standard input.** What's run is one whole line of what was just read, with no CR or LF in it, and
  never one that arrives from a terminal with 4,095 bytes or more. That leaves the cut lines that are
  warned of above.
- **Options.** An argument that's picked out as an unknown option is never a valid formula or program.
- **Lost output.** If the system reports that standard output couldn't be written, the exit code is 101.

## What's only tested
- Tests check that the options are read, that no unknown one is missed, and that they and the argument
  reach the run.
- They check that the lines of standard input are run once each, in order, with only blank ones skipped.
  They also check the prompts, the echo and the number of each line.
- They check the other exit codes, and every error message with the capacity, position or reason that it
  gives.
- It's proved that an operation which is repeated on the same values is computed once. It's only tested
  that each use of a name or a number is seen to be the same value.
- It's only tested how many levels, copies and rotations a formula gets, and how long a run takes.
- A refusal's total memory is measured on the built program, to see that it grows only in step with the
  formula's length, however long its program would be.
- In a `computes:` line, the spaces, the parentheses and the choice and order of names are only tested.
  So are the hex digits in a listing, which the standard library writes.

The tests compare the parser with a separate reader, on every short text from a small alphabet and on
long generated ones. They compare the command's whole output with a separate evaluator and machine, for
generated formulas and programs, with and without a width, and run both with over 100,000 operations
through the built program. They also try it on a real terminal and a full disk, and run each `$` example
on this page.

`stet prove --thorough` checks the proofs, and `stet test --thorough --scripts` runs the tests.
