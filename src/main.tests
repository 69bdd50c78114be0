// These tests give the command one formula or program, as its argument.
import server/scenarios { CommandResult, run_command }
import ./command { no_answer, with_tool }

// ## Reading the argument

test "a mistake in a formula is reported with its position" with scenarios {
  with_tool(() => {
    expect run_command("'1 + y'") == no_answer("column 5: y isn't defined")
    expect run_command("'x = 1;\ny'") == no_answer("line 2: column 1: y isn't defined")
    expect run_command("'x = 1;\nx + y'") == no_answer("line 2: column 5: y isn't defined")
  })
}

test "a bad instruction or an empty program is refused before the run" with scenarios {
  with_tool(() => {
    expect run_command("-p 'load 7,, load 3, copy -1, swap'")
      == no_answer("instruction 3: copy takes one integer that's at least 0 and fits in 64 bits")
    expect run_command("-p '{each("", " , ")}'") == no_answer("the program has no instructions")
  })
}

test "in an argument, CR is a blank in a formula and a break in a program" with scenarios {
  with_tool(() => {
    expect run_command("'10-2\r-3*4'") == run_command("10-2-3*4")
    result = run_command("-p 'load 7\rload 3\rsub'")
    expect result == run_command("-p 'load 7, load 3, sub'") and result.exit_code == 0
  })
}

// ## A formula's output

test "the output has the code, the queue after each cycle and the totals" with scenarios {
  expected = """
    level  address  instruction   bytes
        1  0000     load 100      01 e4 00
           0003     load 3        01 03
        2  0005     copy 0        02 00
           0007     copy 1        02 01
           0009     rotate        03
           000a     rotate        03
        3  000b     add           10
           000c     sub           11
        4  000d     mul           12

    cycle 1  load 100, load 3
      queue  [100, 3]
    cycle 2  copy 0, copy 1, rotate, rotate
      queue  [100, 3, 100, 3]
    cycle 3  add, sub
      queue  [103, 97]
    cycle 4  mul
      queue  [9991]

    answer: 9991
    code size: 14 bytes, 9 instructions
    cycles: 4
    greatest queue length: 4 of 16

    """
  with_tool(() => {
    expect run_command("'a = 100; b = 3; (a + b) * (a - b)'") == CommandResult { stdout: expected }
  })
}

test "a value that's needed later rotates through each level between" with scenarios {
  stdout = """
    level  address  instruction   bytes
        1  0000     load 5        01 05
        2  0002     copy 0        02 00
           0004     load 1        01 01
           0006     rotate        03
        3  0007     add           10
           0008     load 2        01 02
           000a     rotate        03
        4  000b     mul           12
           000c     rotate        03
        5  000d     sub           11

    cycle 1  load 5
      queue  [5]
    cycle 2  copy 0, load 1, rotate
      queue  [5, 1, 5]
    cycle 3  add, load 2, rotate
      queue  [6, 2, 5]
    cycle 4  mul, rotate
      queue  [12, 5]
    cycle 5  sub
      queue  [7]

    answer: 7
    code size: 14 bytes, 10 instructions
    cycles: 5
    greatest queue length: 3 of 16

    """
  with_tool(() => {
    expect run_command("'x = 5; (x + 1) * 2 - x'") == CommandResult { stdout }
  })
}

test "at width 1, each instruction has a cycle of its own" with scenarios {
  stdout = """
    level  address  instruction   bytes
        1  0000     load 7        01 07
           0002     load 3        01 03
           0004     load 2        01 02
           0006     load 1        01 01
        2  0008     sub           11
           0009     add           10
        3  000a     mul           12

    cycle 1  load 7
      queue  [7]
    cycle 2  load 3
      queue  [7, 3]
    cycle 3  load 2
      queue  [7, 3, 2]
    cycle 4  load 1
      queue  [7, 3, 2, 1]
    cycle 5  sub
      queue  [2, 1, 4]
    cycle 6  add
      queue  [4, 3]
    cycle 7  mul
      queue  [12]

    answer: 12
    code size: 11 bytes, 7 instructions
    cycles: 7 at width 1
    greatest queue length: 4 of 16

    """
  with_tool(() => {
    expect run_command("--width 1 '(7 - 3) * (2 + 1)'") == CommandResult { stdout }
  })
}

test "at width 2, a wide level takes several cycles" with scenarios {
  stdout = """
    level  address  instruction   bytes
        1  0000     load 1        01 01
           0002     load 2        01 02
           0004     load 3        01 03
           0006     load 4        01 04
           0008     load 5        01 05
           000a     load 6        01 06
           000c     load 7        01 07
           000e     load 8        01 08
        2  0010     add           10
           0011     add           10
           0012     add           10
           0013     add           10
        3  0014     mul           12
           0015     mul           12
        4  0016     sub           11

    cycle 1  load 1, load 2
      queue  [1, 2]
    cycle 2  load 3, load 4
      queue  [1, 2, 3, 4]
    cycle 3  load 5, load 6
      queue  [1, 2, 3, 4, 5, 6]
    cycle 4  load 7, load 8
      queue  [1, 2, 3, 4, 5, 6, 7, 8]
    cycle 5  add, add
      queue  [5, 6, 7, 8, 3, 7]
    cycle 6  add, add
      queue  [3, 7, 11, 15]
    cycle 7  mul, mul
      queue  [21, 165]
    cycle 8  sub
      queue  [-144]

    answer: -144
    code size: 23 bytes, 15 instructions
    cycles: 8 at width 2
    greatest queue length: 8 of 16

    """
  with_tool(() => {
    expect run_command("-w 2 '(1 + 2) * (3 + 4) - (5 + 6) * (7 + 8)'") == CommandResult { stdout }
  })
}

test "the totals give a width that held nothing back" with scenarios {
  stdout = """
    level  address  instruction   bytes
        1  0000     load 7        01 07
           0002     load 3        01 03
           0004     load 2        01 02
           0006     load 1        01 01
        2  0008     sub           11
           0009     add           10
        3  000a     mul           12

    cycle 1  load 7, load 3, load 2, load 1
      queue  [7, 3, 2, 1]
    cycle 2  sub, add
      queue  [4, 3]
    cycle 3  mul
      queue  [12]

    answer: 12
    code size: 11 bytes, 7 instructions
    cycles: 3 at width 100
    greatest queue length: 4 of 8

    """
  with_tool(() => {
    expect run_command("-w 100 -c 8 '(7 - 3) * (2 + 1)'") == CommandResult { stdout }
  })
}

// ## A program's output

test "a program in stack order is shown what it really computes" with scenarios {
  stdout = """
    address  instruction   bytes
    0000     load 7        01 07
    0002     load 3        01 03
    0004     sub           11
    0005     load 2        01 02
    0007     load 1        01 01
    0009     add           10
    000a     mul           12

    computes: 1 * ((7 - 3) + 2)

    cycle 1  load 7, load 3
      queue  [7, 3]
    cycle 2  sub, load 2, load 1
      queue  [4, 2, 1]
    cycle 3  add
      queue  [1, 6]
    cycle 4  mul
      queue  [6]

    answer: 6
    code size: 11 bytes, 7 instructions
    cycles: 4
    greatest queue length: 3 of 16

    """
  with_tool(() => {
    expect run_command("--program 'load 7, load 3, sub, load 2, load 1, add, mul'")
      == CommandResult { stdout }
  })
}

test "a program's copied values are named in its formula" with scenarios {
  program =
    "load 7\nload  -3\n\nsub, load 100,\ncopy 1, copy 0,\trotate, neg, copy 1, mul, add, sub, add"
  stdout = """
    address  instruction   bytes
    0000     load 7        01 07
    0002     load -3       01 7d
    0004     sub           11
    0005     load 100      01 e4 00
    0008     copy 1        02 01
    000a     copy 0        02 00
    000c     rotate        03
    000d     neg           04
    000e     copy 1        02 01
    0010     mul           12
    0011     add           10
    0012     sub           11
    0013     add           10

    computes: t1 = 7 - -3; t2 = 100; (t1 + -(t2)) + (t1 - (t2 * t1))

    cycle 1  load 7, load -3
      queue  [7, -3]
    cycle 2  sub, load 100
      queue  [10, 100]
    cycle 3  copy 1, copy 0, rotate, neg
      queue  [100, 10, 10, -100]
    cycle 4  copy 1, mul, add
      queue  [10, 1000, -90]
    cycle 5  sub
      queue  [-90, -990]
    cycle 6  add
      queue  [-1080]

    answer: -1080
    code size: 20 bytes, 13 instructions
    cycles: 6
    greatest queue length: 4 of 16

    """
  with_tool(() => {
    expect run_command("-p '{program}'") == CommandResult { stdout }
  })
}

test "a program's held-back instruction is joined by the next" with scenarios {
  stdout = """
    address  instruction   bytes
    0000     load 9        01 09
    0002     load 5        01 05
    0004     load 2        01 02
    0006     rotate        03
    0007     sub           11
    0008     div           13

    computes: 9 / (5 - 2)

    cycle 1  load 9, load 5
      queue  [9, 5]
    cycle 2  load 2, rotate
      queue  [5, 2, 9]
    cycle 3  sub
      queue  [9, 3]
    cycle 4  div
      queue  [3]

    answer: 3
    code size: 9 bytes, 6 instructions
    cycles: 4 at width 2
    greatest queue length: 3 of 16

    """
  with_tool(() => {
    expect run_command("-p -w 2 'load 9, load 5, load 2, rotate, sub, div'")
      == CommandResult { stdout }
  })
}

// ## Refusals for lack of room

test "a formula that would overflow is refused with a capacity that works" with scenarios {
  with_tool(() => {
    expect run_command("-c 3 '(1 + 2) * (3 + 4)'")
      == no_answer("this formula needs a queue capacity of 4, but --capacity is 3")
    expect run_command("--capacity 4 '(1 + 2) * (3 + 4)'").stdout.ends_with("length: 4 of 4\n")
  })
}

test "repeats wait in the queue, and so raise the capacity that's needed" with scenarios {
  squares = List.filled_by(30, i => "{i + 1}*{i + 1}")
  half = squares[..15].join("+")
  with_tool(() => {
    expect run_command("'1*1+2*2+3*3+4*4+5*5+6*6'").stdout.ends_with("length: 4 of 16\n")
    expect run_command("'1*1+2*2+3*3+1*1+2*2+3*3'").stdout.ends_with("length: 5 of 16\n")
    expect run_command("'{squares.join("+")}'").stdout.ends_with("length: 4 of 16\n")
    expect run_command("'{half}+{half}'")
      == no_answer("this formula needs a queue capacity of 18, but --capacity is 16")
  })
}

test "a formula that only fits on the wider machine is refused with what it needs" with scenarios {
  formula = "'x = 7 - 3; x * (x + 1)'"
  with_tool(() => {
    expect run_command("-c 2 {formula}").stdout.ends_with("length: 2 of 2\n")
    expect run_command("-c 2 -w 1 {formula}")
      == no_answer("this formula needs a queue capacity of 3, but --capacity is 2")
    expect run_command("-c 3 -w 1 {formula}").stdout.ends_with("length: 3 of 3\n")
  })
}

test "a formula that only fits on the narrower machine runs there" with scenarios {
  formula = "'(1 + 2) * (3 + 4)'"
  stdout = """
    level  address  instruction   bytes
        1  0000     load 1        01 01
           0002     load 2        01 02
           0004     load 3        01 03
           0006     load 4        01 04
        2  0008     add           10
           0009     add           10
        3  000a     mul           12

    cycle 1  load 1, load 2, load 3
      queue  [1, 2, 3]
    cycle 2  load 4, add
      queue  [3, 4, 3]
    cycle 3  add
      queue  [3, 7]
    cycle 4  mul
      queue  [21]

    answer: 21
    code size: 11 bytes, 7 instructions
    cycles: 4 at width 3
    greatest queue length: 3 of 3

    """
  with_tool(() => {
    expect run_command("-c 3 {formula}")
      == no_answer("this formula needs a queue capacity of 4, but --capacity is 3")
    expect run_command("-c 3 -w 3 {formula}") == CommandResult { stdout }
  })
}

test "a program's need is counted past a division by zero, up to a missing operand" with scenarios {
  program = "load 1, load 0, div, load 2, load 3, load 4, copy 9, load 5, load 6"
  with_tool(() => {
    expect run_command("--program --capacity 3 '{program}'")
      == no_answer("this program needs a queue capacity of 4, but --capacity is 3")
    expect run_command("--program --capacity 4 '{program}'").stderr
      == "queue-machine: div faulted in cycle 2: division by zero\n"
  })
}

// ## Runs that end with no answer

test "a fault stops the output after the last whole cycle" with scenarios {
  with_tool(() => {
    result = run_command("'1 / (2 - 2)'")
    expect result.exit_code == 1 and result.stdout.ends_with("cycle 2  sub\n  queue  [1, 0]\n")
    expect result.stderr == "queue-machine: div faulted in cycle 3: division by zero\n"
    expect run_command("'9223372036854775807 + 1'").stderr
      == "queue-machine: add faulted in cycle 2: a result doesn't fit in 64 bits\n"
  })
}

test "a long instruction pushes its bytes along, and a quotient can overflow" with scenarios {
  stdout = """
    level  address  instruction   bytes
        1  0000     load -9223372036854775808  01 80 80 80 80 80 80 80 80 80 7f
           000b     load -1       01 7f
        2  000d     div           13

    cycle 1  load -9223372036854775808, load -1
      queue  [-9223372036854775808, -1]

    """
  with_tool(() => {
    expect run_command("'-9223372036854775808 / -1'")
      == no_answer("div faulted in cycle 2: a result doesn't fit in 64 bits", stdout)
  })
}

test "a fault comes after the cycles of the narrower run" with scenarios {
  stdout = """
    level  address  instruction   bytes
        1  0000     load 7        01 07
           0002     load 3        01 03
           0004     load 2        01 02
           0006     load 0        01 00
        2  0008     sub           11
           0009     div           13
        3  000a     mul           12

    cycle 1  load 7
      queue  [7]
    cycle 2  load 3
      queue  [7, 3]
    cycle 3  load 2
      queue  [7, 3, 2]
    cycle 4  load 0
      queue  [7, 3, 2, 0]
    cycle 5  sub
      queue  [2, 0, 4]

    """
  with_tool(() => {
    expect run_command("-w 1 '(7 - 3) * (2 / 0)'")
      == no_answer("div faulted in cycle 6: division by zero", stdout)
  })
}

test "a program's formula is shown even if its arithmetic faults" with scenarios {
  stdout = """
    address  instruction   bytes
    0000     load 1        01 01
    0002     load 0        01 00
    0004     div           13
    0005     neg           04

    computes: -(1 / 0)

    cycle 1  load 1, load 0
      queue  [1, 0]

    """
  with_tool(() => {
    expect run_command("-p 'load 1, load 0, div, neg'")
      == no_answer("div faulted in cycle 2: division by zero", stdout)
  })
}

test "a missing operand stops a program after the last whole cycle" with scenarios {
  stdout = """
    address  instruction   bytes
    0000     load 7        01 07
    0002     load 3        01 03
    0004     add           10
    0005     sub           11
    0006     load 1        01 01

    cycle 1  load 7, load 3
      queue  [7, 3]
    cycle 2  add
      queue  [10]

    """
  with_tool(() => {
    expect run_command("-p 'load 7, load 3, add, sub, load 1'")
      == no_answer("sub faulted in cycle 3: too few values in the queue", stdout)
  })
}

test "the farthest copy is listed, and then lacks its operand" with scenarios {
  with_tool(() => {
    result = run_command("-p 'load 1, copy 9223372036854775807'")
    expect result.stdout.contains("copy 9223372036854775807  02 ff ff ff ff ff ff ff ff ff 00\n")
    expect result.exit_code == 1
      and result.stderr
        == "queue-machine: copy 9223372036854775807 faulted in cycle 2: too few values in the queue\n"
  })
}

test "a program that leaves several values gets all its cycles, but no totals" with scenarios {
  stdout = """
    address  instruction   bytes
    0000     load 5        01 05
    0002     copy 0        02 00

    cycle 1  load 5
      queue  [5]
    cycle 2  copy 0
      queue  [5, 5]

    """
  with_tool(() => {
    expect run_command("-p 'load 5, copy 0'")
      == no_answer("the program leaves 2 values, but an answer needs exactly 1", stdout)
  })
}
