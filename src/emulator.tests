// Compares what the command prints with a plain model that calls none of the program's code. The
// model evaluates a generated formula directly, and runs the printed bytes on a machine of its own.
import server/scenarios { CommandResult, run_command }
import ./main as command

// ## Direct evaluation

// A formula's text, and its value unless it faults.
data Term { text: Text, value: Int? }

table Symbol | text: Str | opcode: u8 {
  plus       | "+"       | 0x10
  minus      | "-"       | 0x11
  times      | "*"       | 0x12
  over       | "/"       | 0x13
  modulo     | "%"       | 0x14
}

fn calculate(symbol: Symbol, left: Int?, right: Int?) -> Int? {
  a = i128(try left)
  b = i128(try right)
  if b == 0 and symbol is :over | :modulo { return none }
  Int.of(match symbol {
    :plus => a + b
    :minus => a - b
    :times => a * b
    :over => a / b
    :modulo => a % b
  })
}

fn combine(symbol: Symbol, left: Term, right: Term) -> Term {
  Term {
    text: "({left.text} {symbol.text} {right.text})",
    value: calculate(symbol, left.value, right.value),
  }
}

type Operand = number(Int) | earlier(u8) | negated(u8)
data Step { symbol: Symbol, left: Operand, right: Operand, is_named: Bool }

fn term_for(operand: Operand, terms: [Term]) -> Term {
  match operand {
    :number(number) => Term { text: "{number}", value: number }
    :earlier(index) => terms[index % terms.size]
    :negated(index) => {
      term = terms[index % terms.size]
      Term { text: "-{term.text}", value: calculate(:minus, 0, term.value) }
    }
  }
}

// Each step builds on earlier terms, by name or by repeating their text, and the formula is the
// difference of them all. Most long ones would fault, so `may_fault` can leave out the parts that
// do.
fn formula_from(steps: [Step], may_fault: Bool) -> Term {
  var definitions = "a = 7; b = -3; "
  var terms: List<Term> = [Term { text: "a", value: 7 }, Term { text: "b", value: -3 }]
  var whole = terms[0]
  for at, step in steps {
    var term = combine(step.symbol, term_for(step.left, terms), term_for(step.right, terms))
    if step.is_named or term.text.size > 60 {
      definitions += "t{at} = {term.text}; "
      term.text = "t{at}"
    }

    longer = if at % 2 == 0 { combine(:minus, whole, term) } else { combine(:minus, term, whole) }
    if may_fault or longer.value is not none {
      whole = longer
      terms.push(term)
    }
  }

  Term { text: definitions + whole.text, value: whole.value }
}

// ## A plain machine

// A queued value, with the cycle that produced it.
data Slot { value: Int, cycle: Int }

fn take_number(edit code: Deque<u8>) -> Int {
  var number = i128(0), weight = i128(1)
  loop {
    byte = code.pop_front() else panic("the code ends inside a number")
    number += weight * (byte % 128)
    weight *= 128
    if byte < 128 {
      return Int(if byte >= 64 { number - weight } else { number })
    }
  }
}

// Runs one instruction at a time, and starts a new cycle whenever one reads a result of the current
// cycle. Returns the queue after each cycle, up to any fault.
fn plain_queues(bytes: [u8]) -> List<List<Int>> {
  var code = Deque.of(copy bytes), queue = List<Slot>(), queues = List<List<Int>>()
  while code.pop_front() is some(opcode) {
    number = if opcode <= 2 { take_number(edit code) } else { 0 }
    operands: List<Slot> = match opcode {
      1 => []
      2 => [queue[number]]
      3 | 4 => [queue[0]]
      else => [queue[0], queue[1]]
    }

    if operands.any(slot => slot.cycle == queues.size) {
      queues.push(queue.map(slot => slot.value))
    }

    result: Int? = match opcode {
      1 => number
      2 | 3 => operands[0].value
      4 => calculate(:minus, 0, operands[0].value)
      else => {
        symbol =
          Symbol.all.first_where(known => known.opcode == opcode) else panic("no such opcode")
        calculate(symbol, operands[0].value, operands[1].value)
      }
    }

    value = result else return queues
    if opcode > 2 { queue.remove_range(0, operands.size) }
    queue.push(Slot { value, cycle: queues.size })
  }

  queues + [queue.map(slot => slot.value)]
}

// ## The comparison

fn listed_bytes(output: Str) -> List<u8> {
  var bytes = List<u8>()
  for line in output.cut_text("\n\n").0.lines()[1..] {
    expect line[7..11].parse_digits(16) == bytes.size
    last_column = line.split_text("  ").last() else panic("a row has columns")
    for word in last_column.words() { bytes.push(u8(word.parse_digits(16) else panic("not hex"))) }
  }

  bytes
}

fn check_against_model(formula: Term) {
  result = run_command("-c 1000000 '{formula.text}'")
  bytes = listed_bytes(result.stdout)
  queues = plain_queues(bytes)
  expect result.stdout.lines().filter_map(line => line.trim().strip_prefix("queue  ")).join("\n")
    == queues.map(queue => "{queue}").join("\n")

  answer = formula.value else {
    expect result.exit_code == 1 and result.stderr.contains(" faulted in cycle {queues.size + 1}: ")
    expect not result.stdout.contains("answer")
    return
  }

  greatest = queues.map(queue => queue.size).max() else panic("a program has a cycle")
  expect result.exit_code == 0
  expect result.stdout.contains("\nanswer: {answer}\ncode size: {bytes.size.with_commas()} bytes,")
  expect result.stdout.ends_with(
    "cycles: {queues.size}\ngreatest queue length: {greatest} of 1000000\n"
  )
  expect run_command("-c {greatest} '{formula.text}'").exit_code == 0
  if greatest > 1 {
    message = "this formula needs a queue capacity of {greatest}, but --capacity is {greatest - 1}"
    expect run_command("-c {greatest - 1} '{formula.text}'")
      == CommandResult { exit_code: 1, stderr: "queue-machine: {message}\n" }
  }
}

test "the answer, the cycles and the capacity match the model" (steps: List<Step>, may_fault: Bool)
    with scenarios {
  scenarios.run(
    command.main,
    autostart: false,
    () => check_against_model(formula_from(steps, may_fault)),
  )
}

// Generated formulas are too narrow for a copy whose place takes two bytes.
test "a hundred values that are used in two opposite orders match the model" with scenarios {
  terms = List.filled_by(100, i => Term { text: "v{i}", value: i * i })
  var row = terms + terms.reversed()
  while row.size > 1 {
    row = row.chunks(2)
      .map(pair => if pair.size == 2 { combine(:minus, pair[0], pair[1]) } else { pair[0] })
  }

  definitions = List.filled_by(100, i => "v{i} = {i * i}; ").join("")
  formula = Term { text: definitions + row[0].text, value: row[0].value }
  scenarios.run(command.main, autostart: false, () => check_against_model(formula))
}
