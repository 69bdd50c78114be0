import server/scenarios { CommandResult, run_command }
import ./command { no_answer, with_tool }

// ## Each line by itself

test "each line of standard input is a formula of its own" with scenarios {
  with_tool(() => {
    first = run_command("'x = 2; x * x'").stdout
    last = run_command("7-3").stdout
    expect run_command("", input: "x = 2;\tx * x\r\n \nx\n7-3") == CommandResult {
      exit_code: 1,
      stdout: "formula: x = 2; x * x\n{first}\nformula: x\n\nformula: 7-3\n{last}\n",
      stderr: "queue-machine: line 3: column 1: x isn't defined\n",
    }

    expect run_command("", input: "7-3\n").exit_code == 0
    expect run_command("", input: "") == CommandResult {}
  })
}

test "each line of standard input is a program of its own, at the given capacity" with scenarios {
  with_tool(() => {
    last = run_command("-p -c 1 'load 5, neg'").stdout
    expect last.ends_with(
      "answer: -5\ncode size: 3 bytes, 2 instructions\ncycles: 2\ngreatest queue length: 1 of 1\n"
    )
    expect run_command("-p -c 1", input: "7-3\n \n,\nload 1,load 2\nload 5,\tneg\r\n")
      == CommandResult {
        exit_code: 1,
        stdout: "program: 7-3\n\nprogram: ,\n\nprogram: load 1,load 2\n\n"
          + "program: load 5, neg\n{last}\n",
        stderr: """
          queue-machine: line 1: instruction 1: expected load, copy, rotate, neg, add, sub, mul, div or rem
          queue-machine: line 3: the program has no instructions
          queue-machine: line 4: this program needs a queue capacity of 2, but --capacity is 1

          """,
      }
  })
}

test "a session echoes each program, and carries on past one that fails" with scenarios {
  input = "load 5, copy 0, mul\n\nadd\nload 7, load 3, load 2, load 1, sub, add, mul\n"
  stdout = """
    program: load 5, copy 0, mul
    address  instruction   bytes
    0000     load 5        01 05
    0002     copy 0        02 00
    0004     mul           12

    computes: t1 = 5; t1 * t1

    cycle 1  load 5
      queue  [5]
    cycle 2  copy 0
      queue  [5, 5]
    cycle 3  mul
      queue  [25]

    answer: 25
    code size: 5 bytes, 3 instructions
    cycles: 3
    greatest queue length: 2 of 16

    program: add
    address  instruction   bytes
    0000     add           10


    program: load 7, load 3, load 2, load 1, sub, add, mul
    address  instruction   bytes
    0000     load 7        01 07
    0002     load 3        01 03
    0004     load 2        01 02
    0006     load 1        01 01
    0008     sub           11
    0009     add           10
    000a     mul           12

    computes: (7 - 3) * (2 + 1)

    cycle 1  load 7, load 3, load 2, load 1
      queue  [7, 3, 2, 1]
    cycle 2  sub, add
      queue  [4, 3]
    cycle 3  mul
      queue  [12]

    answer: 12
    code size: 11 bytes, 7 instructions
    cycles: 3
    greatest queue length: 4 of 16


    """
  with_tool(() => {
    expect run_command("--program", input: input)
      == no_answer("line 3: add faulted in cycle 1: too few values in the queue", stdout)
  })
}

test "a line that isn't text is refused, and can't control the terminal" with scenarios {
  with_tool(() => {
    result = run_command("", input: ['1', 0xff, 0x1b])
    expect result.exit_code == 1 and not result.stdout.bytes.has(0x1b)
  })
}

// ## The capacity and the width

test "the capacity applies to each line, and a refusal or a fault stops only its own"
    with scenarios {
  with_tool(() => {
    faulted = run_command("-c 2 1/0").stdout
    answered = run_command("-c 2 7-3").stdout
    expect run_command("-c 2", input: "1*2+3*4\n1/0\n7-3\n") == CommandResult {
      exit_code: 1,
      stdout: "formula: 1*2+3*4\n\nformula: 1/0\n{faulted}\nformula: 7-3\n{answered}\n",
      stderr: """
        queue-machine: line 1: this formula needs a queue capacity of 4, but --capacity is 2
        queue-machine: line 2: div faulted in cycle 2: division by zero

        """,
    }
  })
}

test "a refused line gets just its echo, and an unused definition can't fault" with scenarios {
  stdout = """
    formula: 1*2+3*4

    formula: bad = 1 / 0; -7 % 2
    level  address  instruction   bytes
        1  0000     load -7       01 79
           0002     load 2        01 02
        2  0004     rem           14

    cycle 1  load -7, load 2
      queue  [-7, 2]
    cycle 2  rem
      queue  [-1]

    answer: -1
    code size: 5 bytes, 3 instructions
    cycles: 2
    greatest queue length: 2 of 2


    """
  with_tool(() => {
    expect run_command("-c 2", input: "1*2+3*4\n \nbad = 1 / 0;\t-7 % 2\n")
      == no_answer("line 1: this formula needs a queue capacity of 4, but --capacity is 2", stdout)
  })
}

test "the width applies to each formula of a session" with scenarios {
  with_tool(() => {
    answered = run_command("-w 1 7-3").stdout
    expect answered.contains("\ncycles: 3 at width 1\n")
    expect run_command("-w 1", input: "7-3\n7-3\n")
      == CommandResult { stdout: "formula: 7-3\n{answered}\n".repeat(2) }
  })
}

test "the width applies to each program of a session" with scenarios {
  input = "load 1, load 2, add, sub\nload 5, copy 0, mul\n"
  stdout = """
    program: load 1, load 2, add, sub
    address  instruction   bytes
    0000     load 1        01 01
    0002     load 2        01 02
    0004     add           10
    0005     sub           11

    cycle 1  load 1
      queue  [1]
    cycle 2  load 2
      queue  [1, 2]
    cycle 3  add
      queue  [3]

    program: load 5, copy 0, mul
    address  instruction   bytes
    0000     load 5        01 05
    0002     copy 0        02 00
    0004     mul           12

    computes: t1 = 5; t1 * t1

    cycle 1  load 5
      queue  [5]
    cycle 2  copy 0
      queue  [5, 5]
    cycle 3  mul
      queue  [25]

    answer: 25
    code size: 5 bytes, 3 instructions
    cycles: 3 at width 1
    greatest queue length: 2 of 16


    """
  with_tool(() => {
    expect run_command("--program --width 1", input: input)
      == no_answer("line 1: sub faulted in cycle 4: too few values in the queue", stdout)
  })
}

// ## A terminal

test "a terminal is prompted again after each formula, with no echo" with scenarios {
  with_tool(() => {
    answered = run_command("7-3").stdout
    expect run_command("", input: "7-3\n\n7-3\n", has_terminal: true).stdout
      == "formula: {answered}\nformula: formula: {answered}\nformula: \n"
  })
}

test "a terminal is prompted for programs, and keeps its limit on a line" with scenarios {
  with_tool(() => {
    answered = run_command("-p 'load 5'").stdout
    input = "{"load 5".pad_end(4000)}\n{"load 5".pad_end(4001)}\n"
    result = run_command("-p", input: input, has_terminal: true)
    expect result.exit_code == 1 and result.stdout.starts_with("program: {answered}\nprogram: ")
    expect (result.stdout + result.stderr).contains("line 2: a terminal may cut a line this long")
    expect result.stdout.count("answer") == 1
  })
}

// ## Line endings

test "lines that end in CR alone get an answer each" with scenarios {
  with_tool(() => {
    first = run_command("10-2").stdout
    second = run_command("'-3*4'").stdout
    expect first.contains("\nanswer: 8\n") and second.contains("\nanswer: -12\n")
    expect run_command("", input: "10-2\r-3*4\r")
      == CommandResult { stdout: "formula: 10-2\n{first}\nformula: -3*4\n{second}\n" }
  })
}

test "CR LF counts as one line ending, and CR alone as another" with scenarios {
  with_tool(() => {
    shown = ["1+1", "7/0", "2*3"].map(line => "formula: {line}\n{run_command(line).stdout}\n")
    expect run_command("", input: "1+1\r\n\r7/0\r2*3\n")
      == no_answer("line 3: div faulted in cycle 2: division by zero", stdout: shown.join(""))
  })
}

test "CR alone ends a program on standard input" with scenarios {
  with_tool(() => {
    shown = ["load 5, neg", "load 2, load 3, mul"].map(
      line => "program: {line}\n{run_command("-p '{line}'").stdout}\n"
    )
    expect run_command("-p", input: "load 5, neg\rload 2, load 3, mul")
      == CommandResult { stdout: shown.join("") }
  })
}

table Ending | text: Str {
  lf         | "\n"
  cr_lf      | "\r\n"
  cr         | "\r"
}

// Many of these still make a formula or a program if they're joined.
table Line   | formula: Str | program: Str {
  empty      | ""           | ""
  blank      | " \t"        | " \t"
  answered   | "10-2"       | "load 5, neg"
  negative   | "-3*4"       | "load -3"
  faulting   | "7/0"        | "load 7, load 0, div"
  unfinished | "1+"         | "neg"
}

type Lines = List<(Line, Ending)> where it.size <= 8

// What a session should print, worked out by giving each of its lines as an argument.
fn run_one_by_one(notation: Notation, options: Str, lines: [Str]) -> CommandResult {
  var whole = CommandResult {}
  for at, line in lines {
    if line.is_blank() { continue }
    alone = run_command("{options} '{line}'")
    whole.exit_code = max(whole.exit_code, alone.exit_code)
    whole.stdout += "{notation.name}: {line}\n{alone.stdout}\n"
    whole.stderr += alone.stderr.replace("queue-machine: ", "queue-machine: line {at + 1}: ")
  }

  whole
}

test "each piped line is run by itself, under its own number, however it ends" (
  notation: Notation,
  written: Lines,
  has_last_ending: Bool,
) with scenarios {
  var lines = List<Str>(), input = ""
  for at, (kind, ending) in written {
    line = if notation is :program { kind.program } else { kind.formula }
    lines.push(line)
    input += line
    if at == written.size - 1 and not has_last_ending { break }

    // An LF right after a CR would be part of that ending.
    input += if input.ends_with("\r") and ending is :lf { "\r\n" } else { ending.text }
  }

  options = if notation is :program { "-p" } else { "" }
  with_tool(() => {
    expect run_command(options, input: input) == run_one_by_one(notation, options, lines)
  })
}
