// These tests run the real main on a simulated machine.
import server/scenarios { CommandResult, run_command }
import ./command { no_answer, with_tool }

test "the output has the code, the queue after each cycle and the totals" with scenarios {
  expected = """
    level  address  instruction   bytes
        1  0000     load 100      01 e4 00
           0003     load 3        01 03
        2  0005     copy 0        02 00
           0007     copy 1        02 01
           0009     rotate        03
           000a     rotate        03
        3  000b     add           10
           000c     sub           11
        4  000d     mul           12

    cycle 1  load 100, load 3
      queue  [100, 3]
    cycle 2  copy 0, copy 1, rotate, rotate
      queue  [100, 3, 100, 3]
    cycle 3  add, sub
      queue  [103, 97]
    cycle 4  mul
      queue  [9991]

    answer: 9991
    code size: 14 bytes, 9 instructions
    cycles: 4
    greatest queue length: 4 of 16

    """
  with_tool(() => {
    expect run_command("'a = 100; b = 3; (a + b) * (a - b)'") == CommandResult { stdout: expected }
  })
}

test "a value that's needed later rotates through each level between" with scenarios {
  stdout = """
    level  address  instruction   bytes
        1  0000     load 5        01 05
        2  0002     copy 0        02 00
           0004     load 1        01 01
           0006     rotate        03
        3  0007     add           10
           0008     load 2        01 02
           000a     rotate        03
        4  000b     mul           12
           000c     rotate        03
        5  000d     sub           11

    cycle 1  load 5
      queue  [5]
    cycle 2  copy 0, load 1, rotate
      queue  [5, 1, 5]
    cycle 3  add, load 2, rotate
      queue  [6, 2, 5]
    cycle 4  mul, rotate
      queue  [12, 5]
    cycle 5  sub
      queue  [7]

    answer: 7
    code size: 14 bytes, 10 instructions
    cycles: 5
    greatest queue length: 3 of 16

    """
  with_tool(() => {
    expect run_command("'x = 5; (x + 1) * 2 - x'") == CommandResult { stdout }
  })
}

test "a formula that would overflow is refused with a capacity that works" with scenarios {
  with_tool(() => {
    expect run_command("-c 3 '(1 + 2) * (3 + 4)'")
      == no_answer("this formula needs a queue capacity of 4, but --capacity is 3")
    expect run_command("--capacity 4 '(1 + 2) * (3 + 4)'").stdout.ends_with("length: 4 of 4\n")
  })
}

test "repeats wait in the queue, and so raise the capacity that's needed" with scenarios {
  squares = List.filled_by(30, i => "{i + 1}*{i + 1}")
  half = squares[..15].join("+")
  with_tool(() => {
    expect run_command("'1*1+2*2+3*3+4*4+5*5+6*6'").stdout.ends_with("length: 4 of 16\n")
    expect run_command("'1*1+2*2+3*3+1*1+2*2+3*3'").stdout.ends_with("length: 5 of 16\n")
    expect run_command("'{squares.join("+")}'").stdout.ends_with("length: 4 of 16\n")
    expect run_command("'{half}+{half}'")
      == no_answer("this formula needs a queue capacity of 18, but --capacity is 16")
  })
}

test "a fault stops the output after the last whole cycle" with scenarios {
  with_tool(() => {
    result = run_command("'1 / (2 - 2)'")
    expect result.exit_code == 1 and result.stdout.ends_with("cycle 2  sub\n  queue  [1, 0]\n")
    expect result.stderr == "queue-machine: div faulted in cycle 3: division by zero\n"
    expect run_command("'9223372036854775807 + 1'").stderr
      == "queue-machine: add faulted in cycle 2: a result doesn't fit in 64 bits\n"
  })
}

test "a long instruction pushes its bytes along, and a quotient can overflow" with scenarios {
  stdout = """
    level  address  instruction   bytes
        1  0000     load -9223372036854775808  01 80 80 80 80 80 80 80 80 80 7f
           000b     load -1       01 7f
        2  000d     div           13

    cycle 1  load -9223372036854775808, load -1
      queue  [-9223372036854775808, -1]

    """
  with_tool(() => {
    expect run_command("'-9223372036854775808 / -1'")
      == no_answer("div faulted in cycle 2: a result doesn't fit in 64 bits", stdout)
  })
}

test "a mistake in a formula is reported with its position" with scenarios {
  with_tool(() => {
    expect run_command("'1 + y'") == no_answer("column 5: y isn't defined")
    expect run_command("'x = 1;\ny'") == no_answer("line 2: column 1: y isn't defined")
    expect run_command("'x = 1;\nx + y'") == no_answer("line 2: column 5: y isn't defined")
  })
}

test "a formula may start with a minus sign" with scenarios {
  with_tool(() => {
    expect run_command("'-(2 + 3)'").stdout.contains("answer: -5\n")
  })
}

test "a capacity is any positive integer" with scenarios {
  with_tool(() => {
    for capacity in ["0", "-1", "x"] { expect run_command("-c {capacity} 1").exit_code == 2 }
    for capacity in [1, Int.max_value()] { expect run_command("-c {capacity} 1").exit_code == 0 }
  })
}

test "each line of standard input is a formula of its own" with scenarios {
  with_tool(() => {
    first = run_command("'x = 2; x * x'").stdout
    last = run_command("7-3").stdout
    expect run_command("", input: "x = 2;\tx * x\r\n \nx\n7-3") == CommandResult {
      exit_code: 1,
      stdout: "formula: x = 2; x * x\n{first}\nformula: x\n\nformula: 7-3\n{last}\n",
      stderr: "queue-machine: line 3: column 1: x isn't defined\n",
    }

    expect run_command("", input: "7-3\n").exit_code == 0
    expect run_command("", input: "") == CommandResult {}
  })
}

test "the capacity applies to each line, and a refusal or a fault stops only its own"
    with scenarios {
  with_tool(() => {
    faulted = run_command("-c 2 1/0").stdout
    answered = run_command("-c 2 7-3").stdout
    expect run_command("-c 2", input: "1*2+3*4\n1/0\n7-3\n") == CommandResult {
      exit_code: 1,
      stdout: "formula: 1*2+3*4\n\nformula: 1/0\n{faulted}\nformula: 7-3\n{answered}\n",
      stderr: """
        queue-machine: line 1: this formula needs a queue capacity of 4, but --capacity is 2
        queue-machine: line 2: div faulted in cycle 2: division by zero

        """,
    }
  })
}

test "a refused line gets just its echo, and an unused definition can't fault" with scenarios {
  stdout = """
    formula: 1*2+3*4

    formula: bad = 1 / 0; -7 % 2
    level  address  instruction   bytes
        1  0000     load -7       01 79
           0002     load 2        01 02
        2  0004     rem           14

    cycle 1  load -7, load 2
      queue  [-7, 2]
    cycle 2  rem
      queue  [-1]

    answer: -1
    code size: 5 bytes, 3 instructions
    cycles: 2
    greatest queue length: 2 of 2


    """
  with_tool(() => {
    expect run_command("-c 2", input: "1*2+3*4\n \nbad = 1 / 0;\t-7 % 2\n")
      == no_answer("line 1: this formula needs a queue capacity of 4, but --capacity is 2", stdout)
  })
}

test "a line that isn't text is refused, and can't control the terminal" with scenarios {
  with_tool(() => {
    result = run_command("", input: ['1', 0xff, 0x1b])
    expect result.exit_code == 1 and not result.stdout.bytes.has(0x1b)
  })
}

test "a terminal is prompted again after each formula, with no echo" with scenarios {
  with_tool(() => {
    answered = run_command("7-3").stdout
    expect run_command("", input: "7-3\n\n7-3\n", has_terminal: true).stdout
      == "formula: {answered}\nformula: formula: {answered}\nformula: \n"
  })
}

// ## A student's own program

test "a program in stack order is shown what it really computes" with scenarios {
  stdout = """
    address  instruction   bytes
    0000     load 7        01 07
    0002     load 3        01 03
    0004     sub           11
    0005     load 2        01 02
    0007     load 1        01 01
    0009     add           10
    000a     mul           12

    computes: 1 * ((7 - 3) + 2)

    cycle 1  load 7, load 3
      queue  [7, 3]
    cycle 2  sub, load 2, load 1
      queue  [4, 2, 1]
    cycle 3  add
      queue  [1, 6]
    cycle 4  mul
      queue  [6]

    answer: 6
    code size: 11 bytes, 7 instructions
    cycles: 4
    greatest queue length: 3 of 16

    """
  with_tool(() => {
    expect run_command("--program 'load 7, load 3, sub, load 2, load 1, add, mul'")
      == CommandResult { stdout }
  })
}

test "a program's copied values are named in its formula" with scenarios {
  program =
    "load 7\nload  -3\n\nsub, load 100,\ncopy 1, copy 0,\trotate, neg, copy 1, mul, add, sub, add"
  stdout = """
    address  instruction   bytes
    0000     load 7        01 07
    0002     load -3       01 7d
    0004     sub           11
    0005     load 100      01 e4 00
    0008     copy 1        02 01
    000a     copy 0        02 00
    000c     rotate        03
    000d     neg           04
    000e     copy 1        02 01
    0010     mul           12
    0011     add           10
    0012     sub           11
    0013     add           10

    computes: t1 = 7 - -3; t2 = 100; (t1 + -(t2)) + (t1 - (t2 * t1))

    cycle 1  load 7, load -3
      queue  [7, -3]
    cycle 2  sub, load 100
      queue  [10, 100]
    cycle 3  copy 1, copy 0, rotate, neg
      queue  [100, 10, 10, -100]
    cycle 4  copy 1, mul, add
      queue  [10, 1000, -90]
    cycle 5  sub
      queue  [-90, -990]
    cycle 6  add
      queue  [-1080]

    answer: -1080
    code size: 20 bytes, 13 instructions
    cycles: 6
    greatest queue length: 4 of 16

    """
  with_tool(() => {
    expect run_command("-p '{program}'") == CommandResult { stdout }
  })
}

test "a program's formula is shown even if its arithmetic faults" with scenarios {
  stdout = """
    address  instruction   bytes
    0000     load 1        01 01
    0002     load 0        01 00
    0004     div           13
    0005     neg           04

    computes: -(1 / 0)

    cycle 1  load 1, load 0
      queue  [1, 0]

    """
  with_tool(() => {
    expect run_command("-p 'load 1, load 0, div, neg'")
      == no_answer("div faulted in cycle 2: division by zero", stdout)
  })
}

test "a missing operand stops a program after the last whole cycle" with scenarios {
  stdout = """
    address  instruction   bytes
    0000     load 7        01 07
    0002     load 3        01 03
    0004     add           10
    0005     sub           11
    0006     load 1        01 01

    cycle 1  load 7, load 3
      queue  [7, 3]
    cycle 2  add
      queue  [10]

    """
  with_tool(() => {
    expect run_command("-p 'load 7, load 3, add, sub, load 1'")
      == no_answer("sub faulted in cycle 3: too few values in the queue", stdout)
  })
}

test "a program that leaves several values gets all its cycles, but no totals" with scenarios {
  stdout = """
    address  instruction   bytes
    0000     load 5        01 05
    0002     copy 0        02 00

    cycle 1  load 5
      queue  [5]
    cycle 2  copy 0
      queue  [5, 5]

    """
  with_tool(() => {
    expect run_command("-p 'load 5, copy 0'")
      == no_answer("the program leaves 2 values, but an answer needs exactly 1", stdout)
  })
}

test "a program's need is counted past a division by zero, up to a missing operand" with scenarios {
  program = "load 1, load 0, div, load 2, load 3, load 4, copy 9, load 5, load 6"
  with_tool(() => {
    expect run_command("--program --capacity 3 '{program}'")
      == no_answer("this program needs a queue capacity of 4, but --capacity is 3")
    expect run_command("--program --capacity 4 '{program}'").stderr
      == "queue-machine: div faulted in cycle 2: division by zero\n"
  })
}

test "a bad instruction or an empty program is refused before the run" with scenarios {
  with_tool(() => {
    expect run_command("-p 'load 7,, load 3, copy -1, swap'")
      == no_answer("instruction 3: copy takes one integer that's at least 0 and fits in 64 bits")
    expect run_command("-p '{each("", " , ")}'") == no_answer("the program has no instructions")
  })
}

test "the farthest copy is listed, and then lacks its operand" with scenarios {
  with_tool(() => {
    result = run_command("-p 'load 1, copy 9223372036854775807'")
    expect result.stdout.contains("copy 9223372036854775807  02 ff ff ff ff ff ff ff ff ff 00\n")
    expect result.exit_code == 1
      and result.stderr
        == "queue-machine: copy 9223372036854775807 faulted in cycle 2: too few values in the queue\n"
  })
}

test "a session echoes each program, and carries on past one that fails" with scenarios {
  input = "load 5, copy 0, mul\n\nadd\nload 7, load 3, load 2, load 1, sub, add, mul\n"
  stdout = """
    program: load 5, copy 0, mul
    address  instruction   bytes
    0000     load 5        01 05
    0002     copy 0        02 00
    0004     mul           12

    computes: t1 = 5; t1 * t1

    cycle 1  load 5
      queue  [5]
    cycle 2  copy 0
      queue  [5, 5]
    cycle 3  mul
      queue  [25]

    answer: 25
    code size: 5 bytes, 3 instructions
    cycles: 3
    greatest queue length: 2 of 16

    program: add
    address  instruction   bytes
    0000     add           10


    program: load 7, load 3, load 2, load 1, sub, add, mul
    address  instruction   bytes
    0000     load 7        01 07
    0002     load 3        01 03
    0004     load 2        01 02
    0006     load 1        01 01
    0008     sub           11
    0009     add           10
    000a     mul           12

    computes: (7 - 3) * (2 + 1)

    cycle 1  load 7, load 3, load 2, load 1
      queue  [7, 3, 2, 1]
    cycle 2  sub, add
      queue  [4, 3]
    cycle 3  mul
      queue  [12]

    answer: 12
    code size: 11 bytes, 7 instructions
    cycles: 3
    greatest queue length: 4 of 16


    """
  with_tool(() => {
    expect run_command("--program", input: input)
      == no_answer("line 3: add faulted in cycle 1: too few values in the queue", stdout)
  })
}

test "each line of standard input is a program of its own, at the given capacity" with scenarios {
  with_tool(() => {
    last = run_command("-p -c 1 'load 5, neg'").stdout
    expect last.ends_with(
      "answer: -5\ncode size: 3 bytes, 2 instructions\ncycles: 2\ngreatest queue length: 1 of 1\n"
    )
    expect run_command("-p -c 1", input: "7-3\n \n,\nload 1,load 2\nload 5,\tneg\r\n")
      == CommandResult {
        exit_code: 1,
        stdout: "program: 7-3\n\nprogram: ,\n\nprogram: load 1,load 2\n\n"
          + "program: load 5, neg\n{last}\n",
        stderr: """
          queue-machine: line 1: instruction 1: expected load, copy, rotate, neg, add, sub, mul, div or rem
          queue-machine: line 3: the program has no instructions
          queue-machine: line 4: this program needs a queue capacity of 2, but --capacity is 1

          """,
      }
  })
}

test "a terminal is prompted for programs, and keeps its limit on a line" with scenarios {
  with_tool(() => {
    answered = run_command("-p 'load 5'").stdout
    input = "{"load 5".pad_end(4000)}\n{"load 5".pad_end(4001)}\n"
    result = run_command("-p", input: input, has_terminal: true)
    expect result.exit_code == 1 and result.stdout.starts_with("program: {answered}\nprogram: ")
    expect (result.stdout + result.stderr).contains("line 2: a terminal may cut a line this long")
    expect result.stdout.count("answer") == 1
  })
}

test "the help describes programs" with scenarios {
  with_tool(() => {
    expect run_command("--help").stdout.contains("-p, --program")
  })
}

// ## A narrower machine

test "at width 1, each instruction has a cycle of its own" with scenarios {
  stdout = """
    level  address  instruction   bytes
        1  0000     load 7        01 07
           0002     load 3        01 03
           0004     load 2        01 02
           0006     load 1        01 01
        2  0008     sub           11
           0009     add           10
        3  000a     mul           12

    cycle 1  load 7
      queue  [7]
    cycle 2  load 3
      queue  [7, 3]
    cycle 3  load 2
      queue  [7, 3, 2]
    cycle 4  load 1
      queue  [7, 3, 2, 1]
    cycle 5  sub
      queue  [2, 1, 4]
    cycle 6  add
      queue  [4, 3]
    cycle 7  mul
      queue  [12]

    answer: 12
    code size: 11 bytes, 7 instructions
    cycles: 7 at width 1
    greatest queue length: 4 of 16

    """
  with_tool(() => {
    expect run_command("--width 1 '(7 - 3) * (2 + 1)'") == CommandResult { stdout }
  })
}

test "at width 2, a wide level takes several cycles" with scenarios {
  stdout = """
    level  address  instruction   bytes
        1  0000     load 1        01 01
           0002     load 2        01 02
           0004     load 3        01 03
           0006     load 4        01 04
           0008     load 5        01 05
           000a     load 6        01 06
           000c     load 7        01 07
           000e     load 8        01 08
        2  0010     add           10
           0011     add           10
           0012     add           10
           0013     add           10
        3  0014     mul           12
           0015     mul           12
        4  0016     sub           11

    cycle 1  load 1, load 2
      queue  [1, 2]
    cycle 2  load 3, load 4
      queue  [1, 2, 3, 4]
    cycle 3  load 5, load 6
      queue  [1, 2, 3, 4, 5, 6]
    cycle 4  load 7, load 8
      queue  [1, 2, 3, 4, 5, 6, 7, 8]
    cycle 5  add, add
      queue  [5, 6, 7, 8, 3, 7]
    cycle 6  add, add
      queue  [3, 7, 11, 15]
    cycle 7  mul, mul
      queue  [21, 165]
    cycle 8  sub
      queue  [-144]

    answer: -144
    code size: 23 bytes, 15 instructions
    cycles: 8 at width 2
    greatest queue length: 8 of 16

    """
  with_tool(() => {
    expect run_command("-w 2 '(1 + 2) * (3 + 4) - (5 + 6) * (7 + 8)'") == CommandResult { stdout }
  })
}

test "the totals give a width that held nothing back" with scenarios {
  stdout = """
    level  address  instruction   bytes
        1  0000     load 7        01 07
           0002     load 3        01 03
           0004     load 2        01 02
           0006     load 1        01 01
        2  0008     sub           11
           0009     add           10
        3  000a     mul           12

    cycle 1  load 7, load 3, load 2, load 1
      queue  [7, 3, 2, 1]
    cycle 2  sub, add
      queue  [4, 3]
    cycle 3  mul
      queue  [12]

    answer: 12
    code size: 11 bytes, 7 instructions
    cycles: 3 at width 100
    greatest queue length: 4 of 8

    """
  with_tool(() => {
    expect run_command("-w 100 -c 8 '(7 - 3) * (2 + 1)'") == CommandResult { stdout }
  })
}

test "a fault comes after the cycles of the narrower run" with scenarios {
  stdout = """
    level  address  instruction   bytes
        1  0000     load 7        01 07
           0002     load 3        01 03
           0004     load 2        01 02
           0006     load 0        01 00
        2  0008     sub           11
           0009     div           13
        3  000a     mul           12

    cycle 1  load 7
      queue  [7]
    cycle 2  load 3
      queue  [7, 3]
    cycle 3  load 2
      queue  [7, 3, 2]
    cycle 4  load 0
      queue  [7, 3, 2, 0]
    cycle 5  sub
      queue  [2, 0, 4]

    """
  with_tool(() => {
    expect run_command("-w 1 '(7 - 3) * (2 / 0)'")
      == no_answer("div faulted in cycle 6: division by zero", stdout)
  })
}

test "a program's held-back instruction is joined by the next" with scenarios {
  stdout = """
    address  instruction   bytes
    0000     load 9        01 09
    0002     load 5        01 05
    0004     load 2        01 02
    0006     rotate        03
    0007     sub           11
    0008     div           13

    computes: 9 / (5 - 2)

    cycle 1  load 9, load 5
      queue  [9, 5]
    cycle 2  load 2, rotate
      queue  [5, 2, 9]
    cycle 3  sub
      queue  [9, 3]
    cycle 4  div
      queue  [3]

    answer: 3
    code size: 9 bytes, 6 instructions
    cycles: 4 at width 2
    greatest queue length: 3 of 16

    """
  with_tool(() => {
    expect run_command("-p -w 2 'load 9, load 5, load 2, rotate, sub, div'")
      == CommandResult { stdout }
  })
}

test "the width applies to each program of a session" with scenarios {
  input = "load 1, load 2, add, sub\nload 5, copy 0, mul\n"
  stdout = """
    program: load 1, load 2, add, sub
    address  instruction   bytes
    0000     load 1        01 01
    0002     load 2        01 02
    0004     add           10
    0005     sub           11

    cycle 1  load 1
      queue  [1]
    cycle 2  load 2
      queue  [1, 2]
    cycle 3  add
      queue  [3]

    program: load 5, copy 0, mul
    address  instruction   bytes
    0000     load 5        01 05
    0002     copy 0        02 00
    0004     mul           12

    computes: t1 = 5; t1 * t1

    cycle 1  load 5
      queue  [5]
    cycle 2  copy 0
      queue  [5, 5]
    cycle 3  mul
      queue  [25]

    answer: 25
    code size: 5 bytes, 3 instructions
    cycles: 3 at width 1
    greatest queue length: 2 of 16


    """
  with_tool(() => {
    expect run_command("--program --width 1", input: input)
      == no_answer("line 1: sub faulted in cycle 4: too few values in the queue", stdout)
  })
}

test "the width applies to each formula of a session" with scenarios {
  with_tool(() => {
    answered = run_command("-w 1 7-3").stdout
    expect answered.contains("\ncycles: 3 at width 1\n")
    expect run_command("-w 1", input: "7-3\n7-3\n")
      == CommandResult { stdout: "formula: 7-3\n{answered}\n".repeat(2) }
  })
}

test "a formula that only fits on the wider machine is refused with what it needs" with scenarios {
  formula = "'x = 7 - 3; x * (x + 1)'"
  with_tool(() => {
    expect run_command("-c 2 {formula}").stdout.ends_with("length: 2 of 2\n")
    expect run_command("-c 2 -w 1 {formula}")
      == no_answer("this formula needs a queue capacity of 3, but --capacity is 2")
    expect run_command("-c 3 -w 1 {formula}").stdout.ends_with("length: 3 of 3\n")
  })
}

test "a formula that only fits on the narrower machine runs there" with scenarios {
  formula = "'(1 + 2) * (3 + 4)'"
  stdout = """
    level  address  instruction   bytes
        1  0000     load 1        01 01
           0002     load 2        01 02
           0004     load 3        01 03
           0006     load 4        01 04
        2  0008     add           10
           0009     add           10
        3  000a     mul           12

    cycle 1  load 1, load 2, load 3
      queue  [1, 2, 3]
    cycle 2  load 4, add
      queue  [3, 4, 3]
    cycle 3  add
      queue  [3, 7]
    cycle 4  mul
      queue  [21]

    answer: 21
    code size: 11 bytes, 7 instructions
    cycles: 4 at width 3
    greatest queue length: 3 of 3

    """
  with_tool(() => {
    expect run_command("-c 3 {formula}")
      == no_answer("this formula needs a queue capacity of 4, but --capacity is 3")
    expect run_command("-c 3 -w 3 {formula}") == CommandResult { stdout }
  })
}

test "a width is any positive integer" with scenarios {
  with_tool(() => {
    for option in ["--width", "-w"] {
      for width in ["0", "-1", "x", "1.5", "''", "9223372036854775808", ""] {
        result = run_command("{option} {width} '7 - 3'")
        expect result.exit_code == 2 and result.stdout == "" and result.stderr.contains("--width")
      }

      for width in [2, Int.max_value()] {
        expect run_command("{option} {width} '7 - 3'").stdout
          .contains("cycles: 2 at width {width}\n")
      }
    }
  })
}

test "the help describes the width" with scenarios {
  with_tool(() => {
    expect run_command("--help").stdout.contains("-w, --width N")
  })
}

// ## Line endings

test "lines that end in CR alone get an answer each" with scenarios {
  with_tool(() => {
    first = run_command("10-2").stdout
    second = run_command("'-3*4'").stdout
    expect first.contains("\nanswer: 8\n") and second.contains("\nanswer: -12\n")
    expect run_command("", input: "10-2\r-3*4\r")
      == CommandResult { stdout: "formula: 10-2\n{first}\nformula: -3*4\n{second}\n" }
  })
}

test "CR LF counts as one line ending, and CR alone as another" with scenarios {
  with_tool(() => {
    shown = ["1+1", "7/0", "2*3"].map(line => "formula: {line}\n{run_command(line).stdout}\n")
    expect run_command("", input: "1+1\r\n\r7/0\r2*3\n")
      == no_answer("line 3: div faulted in cycle 2: division by zero", stdout: shown.join(""))
  })
}

test "CR alone ends a program on standard input" with scenarios {
  with_tool(() => {
    shown = ["load 5, neg", "load 2, load 3, mul"].map(
      line => "program: {line}\n{run_command("-p '{line}'").stdout}\n"
    )
    expect run_command("-p", input: "load 5, neg\rload 2, load 3, mul")
      == CommandResult { stdout: shown.join("") }
  })
}

test "in an argument, CR is a blank in a formula and a break in a program" with scenarios {
  with_tool(() => {
    expect run_command("'10-2\r-3*4'") == run_command("10-2-3*4")
    result = run_command("-p 'load 7\rload 3\rsub'")
    expect result == run_command("-p 'load 7, load 3, sub'") and result.exit_code == 0
  })
}

table Ending | text: Str {
  lf         | "\n"
  cr_lf      | "\r\n"
  cr         | "\r"
}

// Many of these still make a formula or a program if they're joined.
table Line   | formula: Str | program: Str {
  empty      | ""           | ""
  blank      | " \t"        | " \t"
  answered   | "10-2"       | "load 5, neg"
  negative   | "-3*4"       | "load -3"
  faulting   | "7/0"        | "load 7, load 0, div"
  unfinished | "1+"         | "neg"
}

type Session = List<(Line, Ending)> where it.size <= 8

// What a session should print, worked out by giving each of its lines as an argument.
fn run_one_by_one(notation: runner.Notation, options: Str, lines: [Str]) -> CommandResult {
  var whole = CommandResult {}
  for at, line in lines {
    if line.is_blank() { continue }
    alone = run_command("{options} '{line}'")
    whole.exit_code = max(whole.exit_code, alone.exit_code)
    whole.stdout += "{notation.name}: {line}\n{alone.stdout}\n"
    whole.stderr += alone.stderr.replace("queue-machine: ", "queue-machine: line {at + 1}: ")
  }

  whole
}

test "each piped line is run by itself, under its own number, however it ends" (
  notation: runner.Notation,
  session: Session,
  has_last_ending: Bool,
) with scenarios {
  var lines = List<Str>(), input = ""
  for at, (kind, ending) in session {
    line = if notation is :program { kind.program } else { kind.formula }
    lines.push(line)
    input += line
    if at == session.size - 1 and not has_last_ending { break }

    // An LF right after a CR would be part of that ending.
    input += if input.ends_with("\r") and ending is :lf { "\r\n" } else { ending.text }
  }

  options = if notation is :program { "-p" } else { "" }
  with_tool(() => {
    expect run_command(options, input: input) == run_one_by_one(notation, options, lines)
  })
}

// ## Mistyped options

fn unknown(option: Str) -> CommandResult {
  CommandResult { exit_code: 2, stderr: "queue-machine: unknown option {option} (see --help)\n" }
}

test "a mistyped option is named, and nothing is run" with scenarios {
  with_tool(() => {
    for option in [
      "--widht=2", "--progam", "--version", "-W2", "-x + 1", "-widht", "-p=1", "--help=1",
    ] {
      expect run_command("'{option}'", input: "1 + 2\n") == unknown(option)
    }

    expect run_command("--widht 2 1+2") == unknown("--widht")
    expect run_command("1+2 --capcity 3") == unknown("--capcity")
    expect run_command("--help -widht") == unknown("-widht")
  })
}

test "dashes with no letter after them start a formula, and so does anything after --"
    with scenarios {
  with_tool(() => {
    for (arguments, answer) in [("-5", -5), ("--5", 5), ("'-(1)'", -1), ("-- --5", 5)] {
      expect run_command(arguments).stdout.contains("\nanswer: {answer}\n")
    }

    expect run_command("-- '-x + 1'") == no_answer("column 2: x isn't defined")
    expect run_command("'- x'") == no_answer("column 3: x isn't defined")
    expect run_command("---x") == no_answer("column 4: x isn't defined")
    expect run_command("-_x") == no_answer("column 2: _x isn't defined")
    expect run_command("-é") == no_answer("column 2: expected a number, a name or (")
  })
}

test "a known option that's wrongly written gets advice of its own" with scenarios {
  joined = "could be that option or an operand. "
    + "Put a space before the option's value, or -- before the operand"
  cases: List<(Text, Text)> = [
    ("-w2", "an argument that starts with -w {joined}"),
    ("-c2", "an argument that starts with -c {joined}"),
    ("-w-1", "an argument that starts with -w {joined}"),
    ("-pw2", "an argument that starts with -pw {joined}"),
    ("-width", "--width needs two dashes (or write each letter as a separate option)"),
    ("--width", "--width needs a value after it: N"),
    ("--width=x", "--width has to be an integer"),
    ("-w x", "--width has to be an integer"),
    ("--program=1", "--program doesn't take a value"),
  ]
  with_tool(() => {
    for (arguments, message) in cases {
      expect run_command("1+2 {arguments}")
        == CommandResult { exit_code: 2, stderr: "queue-machine: {message} (see --help)\n" }
    }

    expect run_command("-w2 1+2") == run_command("1+2 -w2")
  })
}

const letters = "pcwhabdefgijklmnoqrstuvxyzABCDEFGHIJKLMNOPQRSTUVWXYZ"
const tails: List<Text> = ["", "2", "=2", "idht", "idht=2", " + 1", "-b", "h", "é\"\\"]

// All that those can spell which is a known option, even if it's wrongly written.
const known_spellings: List<Text> = ["-p", "-c", "-w", "-h", "-c2", "-w2", "-c=2", "-w=2"]

// What else may be on the command line, right or wrong.
const other_arguments: List<Text> = [
  "1+2", "-5", "--5", "-p", "-c 3", "-pw 2", "--width=2", "-w 0", "-w", "-w2", "--help", "--",
]

type Argument = dashed(has_two_dashes: Bool, letter: u8, tail: u8) | other(u8)
type Arguments = List<Argument> where it.size <= 5

test "the first unknown option before any -- is named as it was typed, wherever it stands" (
  arguments: Arguments,
) with scenarios {
  var words = List<Text>(), unknowns = List<Text>()
  for argument in arguments {
    match argument {
      :other(at) => words.push(other_arguments[at % other_arguments.size])
      :dashed(has_two_dashes, letter, tail) => {
        dashes = if has_two_dashes { "--" } else { "-" }
        typed = "{dashes}{Char(letters[letter % letters.size])}{tails[tail % tails.size]}"
        if not words.has("--") and not known_spellings.has(typed) { unknowns.push(typed) }
        words.push("'{typed}'")
      }
    }
  }

  with_tool(() => {
    result = run_command(words.join(" "), input: "1 + 2\n")
    if unknowns.first() is some(first) {
      expect result == unknown(first)
    } else {
      expect not result.stderr.contains("unknown option")
    }
  })
}
