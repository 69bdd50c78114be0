// Compares what the command prints with a model that calls none of the program's code. The
// model evaluates a generated formula directly, runs the listed bytes on a machine of its own, and
// works out from those bytes all that should have been printed. It does the same for a student's
// generated program.
import server/scenarios { CommandResult, run_command }
import ./command { no_answer, with_tool }

// ## Direct evaluation

// A formula's text, and its value unless it faults. `rank` is that of its outermost operator.
data Term { text: Text, value: Int?, rank: Int = operand_rank }

// A higher rank binds more tightly.
const operand_rank = 3

table Symbol | text: Str | opcode: u8 | mnemonic: Str | rank: Int {
  plus       | "+"       | 0x10       | "add"         | 1
  minus      | "-"       | 0x11       | "sub"         | 1
  times      | "*"       | 0x12       | "mul"         | 2
  over       | "/"       | 0x13       | "div"         | 2
  modulo     | "%"       | 0x14       | "rem"         | 2
}

fn calculate(symbol: Symbol, left: Int?, right: Int?) -> Int? {
  a = i128(try left)
  b = i128(try right)
  if b == 0 and symbol is :over | :modulo { return none }
  Int.of(match symbol {
    :plus => a + b
    :minus => a - b
    :times => a * b
    :over => a / b
    :modulo => a % b
  })
}

// The term's text, with parentheses only if it binds less tightly than its place asks.
fn Term.text_at(self, rank: Int) -> Text {
  if @rank < rank { "({@text})" } else { @text }
}

fn combine(symbol: Symbol, left: Term, right: Term) -> Term {
  Term {
    text: "{left.text_at(symbol.rank)} {symbol.text} {right.text_at(symbol.rank + 1)}",
    value: calculate(symbol, left.value, right.value),
    rank: symbol.rank,
  }
}

type Operand = number(Int) | earlier(u8) | negated(u8)
data Step { symbol: Symbol, left: Operand, right: Operand, is_named: Bool }

fn term_for(operand: Operand, terms: [Term]) -> Term {
  match operand {
    :number(number) => Term { text: "{number}", value: number }
    :earlier(index) => terms[index % terms.size]
    :negated(index) => {
      term = terms[index % terms.size]
      Term { text: "-{term.text_at(operand_rank)}", value: calculate(:minus, 0, term.value) }
    }
  }
}

// Each step builds on earlier terms, by name or by repeating their text, and the formula is the
// difference of them all. Most long ones would fault, so `may_fault` can leave out the parts that
// do.
fn formula_from(steps: [Step], may_fault: Bool) -> Term {
  var definitions = "a = 7; b = -3; "
  var terms: List<Term> = [Term { text: "a", value: 7 }, Term { text: "b", value: -3 }]
  var whole = terms[0]
  for at, step in steps {
    var term = combine(step.symbol, term_for(step.left, terms), term_for(step.right, terms))
    if step.is_named or term.text.size > 60 {
      definitions += "t{at} = {term.text}; "
      term = Term { ..term, text: "t{at}", rank: operand_rank }
    }

    longer = if at % 2 == 0 { combine(:minus, whole, term) } else { combine(:minus, term, whole) }
    if may_fault or longer.value is not none {
      whole = longer
      terms.push(term)
    }
  }

  Term { text: definitions + whole.text, value: whole.value }
}

// ## A model of the machine

type Action = load(Int) | copy(Int) | rotate | neg | combine(Symbol)

// An instruction, as README.md's table gives it.
data Decoded { bytes: List<u8>, action: Action }

fn Action.text(self) -> Text {
  match self {
    :load(number) => "load {number}"
    :copy(place) => "copy {place}"
    :rotate => "rotate"
    :neg => "neg"
    :combine(symbol) => symbol.mnemonic
  }
}

fn Action.takes(self) -> Int {
  match self {
    :load(_) | :copy(_) => 0
    :rotate | :neg => 1
    :combine(_) => 2
  }
}

// The values that it reads, or none if the queue lacks one.
fn Action.operands<T: Copy>(self, queue: [T]) -> List<T>? {
  if self is :copy(place) { return [try queue.get(place)] }
  if queue.size < @takes() { none } else { queue[..@takes()] }
}

table Opcode | byte: u8 {
  load       | 0x01
  copy       | 0x02
  rotate     | 0x03
  neg        | 0x04
}

fn decode_first(code: [u8]) -> Decoded {
  if Symbol.all.first_where(symbol => symbol.opcode == code[0]) is some(symbol) {
    return Decoded { bytes: code[..1], action: :combine(symbol) }
  }

  opcode = Opcode.all.first_where(known => known.byte == code[0]) else panic("no such opcode")
  match opcode {
    :rotate => Decoded { bytes: code[..1], action: :rotate }
    :neg => Decoded { bytes: code[..1], action: :neg }
    :load | :copy => {
      (number, size) = decode_number(code[1..])
      action: Action = if opcode is :load { :load(number) } else { :copy(number) }
      Decoded { bytes: code[..1 + size], action }
    }
  }
}

// Returns the signed LEB128 number at the start of the code, and how many bytes it takes.
fn decode_number(code: [u8]) -> (Int, Int) {
  last = code.find_where(byte => byte < 128) else panic("the code ends inside a number")
  var number = i128(if code[last] >= 64 { -1 } else { 0 })
  for byte in reverse code[..last + 1] { number = number * 128 + byte % 128 }
  (Int(number), last + 1)
}

fn decode_all(code: [u8]) -> List<Decoded> {
  var program = List<Decoded>(), address = 0
  while address < code.size {
    instruction = decode_first(code[address..])
    address += instruction.bytes.size
    program.push(instruction)
  }

  program
}

// A queued value, with the cycle that produced it.
data Slot { value: Int, cycle: Int }

data ModelCycle { issued: List<Text>, queue: List<Int> }

// The cycles that were completed, and the message for any fault that came after them.
data ModelRun { cycles: List<ModelCycle>, fault: Text? = none }

// Runs one instruction at a time, and starts a new cycle whenever one reads a result of the current
// cycle, or that cycle is as wide as the machine.
fn run_model(program: [Action], width: Int?) -> ModelRun {
  var queue = List<Slot>(), issued = List<Text>(), cycles = List<ModelCycle>()
  for action in program {
    operands = action.operands(queue) else {
      if not issued.is_empty() { cycles.push(cycle_of(issued, queue)) }
      return faulted(cycles, action, "too few values in the queue")
    }

    if operands.any(slot => slot.cycle == cycles.size) or width == issued.size {
      cycles.push(cycle_of(issued, queue))
      issued = []
    }

    result: Int? = match action {
      :load(number) => number
      :copy(_) | :rotate => operands[0].value
      :neg => calculate(:minus, 0, operands[0].value)
      :combine(symbol) => calculate(symbol, operands[0].value, operands[1].value)
    }

    value = result else {
      // Nothing overflows with an operand of zero on the right.
      by_zero = operands[operands.size - 1].value == 0
      reason = if by_zero { "division by zero" } else { "a result doesn't fit in 64 bits" }
      return faulted(cycles, action, reason)
    }

    queue.remove_range(0, action.takes())
    queue.push(Slot { value, cycle: cycles.size })
    issued.push(action.text())
  }

  ModelRun { cycles: cycles + [cycle_of(issued, queue)] }
}

fn cycle_of(issued: [Text], queue: [Slot]) -> ModelCycle {
  ModelCycle { issued, queue: queue.map(slot => slot.value) }
}

fn faulted(cycles: [ModelCycle], action: Action, reason: Str) -> ModelRun {
  ModelRun { cycles, fault: "{action.text()} faulted in cycle {cycles.size + 1}: {reason}" }
}

fn actions_of(program: [Decoded]) -> List<Action> { program.map(instruction => instruction.action) }

// ## What should be printed

// The last level leaves the answer, and each other leaves just the row that the next one takes.
fn levels_of(program: [Decoded]) -> List<[Decoded]> {
  var levels = List<[Decoded]>(), end = program.size, size = 1
  while size > 0 {
    level = program[end - size..end]
    levels.push(level)
    end -= size
    size = level.sum(instruction => instruction.action.takes())
  }

  expect end == 0
  levels.reversed()
}

fn expected_row(instruction: Decoded, address: Int) -> Text {
  var row = "{address.hex(4).pad_end(7)}  {instruction.action.text().pad_end(12)} "
  for byte in instruction.bytes { row += " {byte.hex(2)}" }
  row + "\n"
}

fn expected_listing(program: [Decoded]) -> Text {
  var listing = "level  address  instruction   bytes\n", address = 0
  for at, level in levels_of(program) {
    var label = "{at + 1}"
    for instruction in level {
      listing += "{label.pad_start(5)}  {expected_row(instruction, address)}"
      address += instruction.bytes.size
      label = ""
    }
  }

  listing
}

fn expected_cycles(cycles: [ModelCycle]) -> Text {
  var lines = ""
  for at, cycle in cycles {
    number = "{at + 1}"
    lines += "cycle {number}  {cycle.issued.join(", ")}\n"
    lines += "{" ".repeat(number.size)} queue  [{cycle.queue.map(value => "{value}").join(", ")}]\n"
  }

  lines
}

// The greatest length of the queue, when ones and products stand in so that no arithmetic faults.
fn expected_need(program: [Action], width: Int?) -> Int {
  harmless = program.map(action => match action {
    :load(_) => Action.load(1)
    :combine(_) => Action.combine(:times)
    :copy(_) | :rotate | :neg => action
  })

  run_model(harmless, width).cycles.map(cycle => cycle.queue.size).max() else 0
}

// ## What a program computes

// The positions of the instructions whose values are copied, or none if an operand is missing.
fn copied_makers(program: [Action]) -> Set<Int>? {
  var queue = List<Int>(), copied = Set<Int>()
  for at, action in program {
    operands = try action.operands(queue)
    maker = if action is :copy(_) | :rotate { operands[0] } else { at }
    if action is :copy(_) { copied.add(maker) }
    queue.remove_range(0, action.takes())
    queue.push(maker)
  }

  copied
}

data Written { text: Text, is_binary: Bool = false }

fn Written.as_operand(self) -> Text {
  if @is_binary { "({@text})" } else { @text }
}

// Runs the program on a queue of texts.
fn expected_formula(program: [Action]) -> Text? {
  copied = try copied_makers(program)
  var queue = List<Written>(), definitions = List<Text>()
  for at, action in program {
    var value = match action {
      :load(number) => Written { text: "{number}" }
      :copy(place) => queue[place]
      :rotate => queue[0]
      :neg => Written { text: "-({queue[0].text})" }
      :combine(symbol) => Written {
        text: "{queue[0].as_operand()} {symbol.text} {queue[1].as_operand()}",
        is_binary: true,
      }
    }

    if copied.has(at) {
      name = "t{definitions.size + 1}"
      definitions.push("{name} = {value.text}; ")
      value = Written { text: name }
    }

    queue.remove_range(0, action.takes())
    queue.push(value)
  }

  if queue.size == 1 { definitions.join("") + queue[0].text } else { none }
}

// ## The whole output

// A program, with all that should be printed above its cycles. `noun` is what a refusal calls it.
data Expected { noun: Text, heading: Text, program: List<Decoded> }

fn expected_of_formula(program: [Decoded]) -> Expected {
  Expected { noun: "formula", heading: expected_listing(program), program }
}

fn expected_of_program(program: [Decoded]) -> Expected {
  var heading = "address  instruction   bytes\n", address = 0
  for instruction in program {
    heading += expected_row(instruction, address)
    address += instruction.bytes.size
  }

  if expected_formula(actions_of(program)) is some(formula) { heading += "\ncomputes: {formula}\n" }
  Expected { noun: "program", heading, program }
}

fn Expected.result_at(self, capacity: Int, width: Int?) -> CommandResult {
  actions = actions_of(@program)
  need = expected_need(actions, width)
  if need > capacity {
    return no_answer("this {@noun} needs a queue capacity of {need}, but --capacity is {capacity}")
  }

  run = run_model(actions, width)
  trace = "{@heading}\n{expected_cycles(run.cycles)}"
  if run.fault is some(message) { return no_answer(message, trace) }
  left = run.cycles[run.cycles.size - 1].queue
  if left.size != 1 {
    return no_answer("the program leaves {left.size} values, but an answer needs exactly 1", trace)
  }

  code_size = @program.sum(instruction => instruction.bytes.size)
  at_width: Text = if width is some(most) { " at width {most}" } else { "" }
  stdout = """
    {trace}
    answer: {left[0]}
    code size: {code_size.with_commas()} bytes, {actions.size.with_noun("instruction")}
    cycles: {run.cycles.size}{at_width}
    greatest queue length: {need} of {capacity}

    """
  CommandResult { stdout }
}

// ## The comparison

// A generated Int would seldom be narrow enough to hold anything back.
type NarrowWidth = Int where 1 <= it <= 8

const ample_capacity = 1_000_000

fn run_at(capacity: Int, width: Int?, arguments: Str) -> CommandResult {
  width_option: Text = if width is some(most) { "-w {most}" } else { "" }
  run_command("-c {capacity} {width_option} {arguments}")
}

fn listed_program(result: CommandResult) -> List<Decoded> {
  var code = List<u8>()
  for line in result.stdout.cut_text("\n\n").0.lines()[1..] {
    last_column = line.split_text("  ").last() else panic("a row has columns")
    for word in last_column.words() { code.push(u8(word.parse_digits(16) else panic("not hex"))) }
  }

  decode_all(code)
}

fn line_starting(start: Str, result: CommandResult) -> Text? {
  try result.stdout.lines().first_where(line => line.starts_with(start))
}

// Tries the capacity that's needed, and one less.
fn check_tight_fit(arguments: Str, width: Int?, expected: Expected) {
  need = expected_need(actions_of(expected.program), width)
  for capacity in [need - 1, need].filter(capacity => capacity >= 1) {
    expect run_at(capacity, width, arguments) == expected.result_at(capacity, width)
  }
}

// Returns what the command gave with ample room.
fn check_formula(formula: Term, width: Int? = none) -> ignorable CommandResult {
  arguments = "'{formula.text}'"
  result = run_at(ample_capacity, width, arguments)
  expected = expected_of_formula(listed_program(result))
  expect result == expected.result_at(ample_capacity, width)
  check_tight_fit(arguments, width, expected)

  // The listed program gives the formula's value, and only faults if it has none.
  run = run_model(actions_of(expected.program), width)
  if formula.value is some(answer) {
    expect run.fault is none and run.cycles.last()?.queue == [answer]
  } else {
    expect run.fault is not none
  }

  result
}

// Returns what the command gave with ample room.
fn check_program(written: [Text], width: Int? = none) -> ignorable CommandResult {
  arguments = "-p '{written.join(", ")}'"
  result = run_at(ample_capacity, width, arguments)
  expected = expected_of_program(listed_program(result))
  actions = actions_of(expected.program)
  expect actions.map(action => action.text()) == written
  expect result == expected.result_at(ample_capacity, width)
  check_tight_fit(arguments, width, expected)

  // Entered as a formula, what it computes gives the same answer, or faults too.
  if expected_formula(actions) is some(formula) {
    entered = run_at(ample_capacity, none, "'{formula}'")
    expect line_starting("answer: ", entered) == line_starting("answer: ", result)
    expect entered.stderr.contains("faulted") == result.stderr.contains("faulted")
  }

  result
}

// This compares the command with itself, so it can't share a mistake with the model.
fn check_same_but_for_cycles(wide: CommandResult, narrow: CommandResult) {
  // Above the first cycle are the listing and any `computes:` line.
  expect narrow.stdout.cut_text("cycle 1  ").0 == wide.stdout.cut_text("cycle 1  ").0
  expect line_starting("answer: ", narrow) == line_starting("answer: ", wide)
  expect line_starting("code size: ", narrow) == line_starting("code size: ", wide)
  expect narrow.exit_code == wide.exit_code
}

// ## Formulas

test "a formula's whole output matches the model, and a width changes only its cycles" (
  steps: List<Step>,
  may_fault: Bool,
  width: NarrowWidth,
) with scenarios {
  formula = formula_from(steps, may_fault)
  with_tool(() => check_same_but_for_cycles(check_formula(formula), check_formula(formula, width)))
}

test "each operator is shown by its own name and byte, even as it faults" with scenarios {
  left = each(7, Int.min_value(), Int.max_value())
  right = each(3, 0, -1)
  formula = combine(
    each(Symbol.all),
    Term { text: "{left}", value: left },
    Term { text: "{right}", value: right },
  )
  with_tool(() => check_formula(formula))
}

test "of two faults in a cycle, the first is reported" with scenarios {
  faults = [
    Term { text: "1 / 0", value: none },
    Term { text: "1 % 0", value: none },
    Term { text: "-(-9223372036854775808)", value: none },
  ]
  formula = Term { text: "{each(faults).text} + {each(faults).text}", value: none }
  with_tool(() => check_formula(formula))
}

test "a fault in the middle of a cycle names its own instruction" with scenarios {
  formula = Term { text: "(1 + 2) * (3 % 0) - (4 - 5) * (6 / 7)", value: none }
  with_tool(() => check_formula(formula))
}

test "levels and cycles past the hundredth match the model" with scenarios {
  formula = Term { text: "0" + " - 1".repeat(120), value: -120 }
  with_tool(() => check_formula(formula))
}

// Generated formulas are too narrow for a copy whose place takes two bytes.
test "a hundred values that are used in two opposite orders match the model" with scenarios {
  terms = List.filled_by(100, i => Term { text: "v{i}", value: i * i })
  var row = terms + terms.reversed()
  while row.size > 1 {
    row = row.chunks(2)
      .map(pair => if pair.size == 2 { combine(:minus, pair[0], pair[1]) } else { pair[0] })
  }

  definitions = List.filled_by(100, i => "v{i} = {i * i}; ").join("")
  formula = Term { text: definitions + row[0].text, value: row[0].value }
  with_tool(() => check_formula(formula))
}

// ## A student's own program

type Move = load(Int) | load_small(i8) | copy(u8) | rotate | neg | combine(Symbol)

// Most generated programs would soon lack an operand, so one with `has_operands` leaves out the
// moves that do. One with `leaves_one` ends by subtracting all that's left.
fn program_from(moves: [Move], has_operands: Bool, leaves_one: Bool) -> List<Text> {
  var program: List<Text> = ["load 7"], queued = 1
  for move in moves {
    action: Action = match move {
      :load(number) => :load(number)
      :load_small(number) => :load(number)
      :copy(place) => :copy(Int(place) % if has_operands { queued } else { 4 })
      :rotate => :rotate
      :neg => :neg
      :combine(symbol) => :combine(symbol)
    }

    if has_operands and action.takes() > queued { continue }
    program.push(action.text())
    queued += 1 - action.takes()
  }

  if leaves_one {
    for _ in 1..queued { program.push("sub") }
  }

  program
}

test "a program's whole output matches the model, and a width changes only its cycles" (
  moves: List<Move>,
  has_operands: Bool,
  leaves_one: Bool,
  width: NarrowWidth,
) with scenarios {
  written = program_from(moves, has_operands, leaves_one)
  with_tool(() => check_same_but_for_cycles(check_program(written), check_program(written, width)))
}

const choices: List<Text> = ["load 0", "copy 0", "copy 1", "rotate", "neg", "div"]

// How a short program starts, and the width that it's run at.
const openings: List<(List<Text>, Int?)> = [
  (["load -9223372036854775808"], none),
  (["neg"], none),
  (["load 7", "load 3"], 1),
  (["load 7", "load 3"], 2),
]

test "every short program matches the model" with scenarios {
  (opening, width) = each(openings)
  written = opening + [each(choices), each(choices), each(choices)]
  with_tool(() => check_program(written, width))
}

test "a program with a hundred names matches the model" with scenarios {
  var written: List<Text> = ["load 1"]
  for _ in 0..100 { written += ["copy 0", "mul", "neg"] }
  with_tool(() => check_program(written))
}
