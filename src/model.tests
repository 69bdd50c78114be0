// A model of the command, which calls none of the program's code. It evaluates a formula directly,
// runs a listing's bytes on a machine of its own, and works out from those bytes all that should
// have been printed.
import server/scenarios { CommandResult }
import ./command { no_answer }

// ## Direct evaluation

// A formula's text, and its value unless it faults. `rank` is that of its outermost operator.
pub data Term { text: Text, value: Int?, rank: Int = operand_rank }

// A higher rank binds more tightly.
pub const operand_rank = 3

pub table Symbol | text: Str | opcode: u8 | mnemonic: Str | rank: Int {
  plus           | "+"       | 0x10       | "add"         | 1
  minus          | "-"       | 0x11       | "sub"         | 1
  times          | "*"       | 0x12       | "mul"         | 2
  over           | "/"       | 0x13       | "div"         | 2
  modulo         | "%"       | 0x14       | "rem"         | 2
}

pub fn calculate(symbol: Symbol, left: Int?, right: Int?) -> Int? {
  a = i128(try left)
  b = i128(try right)
  if b == 0 and symbol is :over | :modulo { return none }
  Int.of(match symbol {
    :plus => a + b
    :minus => a - b
    :times => a * b
    :over => a / b
    :modulo => a % b
  })
}

// The term's text, with parentheses only if it binds less tightly than its place asks.
pub fn Term.text_at(self, rank: Int) -> Text {
  if @rank < rank { "({@text})" } else { @text }
}

pub fn combine(symbol: Symbol, left: Term, right: Term) -> Term {
  Term {
    text: "{left.text_at(symbol.rank)} {symbol.text} {right.text_at(symbol.rank + 1)}",
    value: calculate(symbol, left.value, right.value),
    rank: symbol.rank,
  }
}

// ## A model of the machine

pub type Action = load(Int) | copy(Int) | rotate | neg | combine(Symbol)

// An instruction, as README.md's table gives it.
pub data Decoded { bytes: List<u8>, action: Action }

pub fn Action.text(self) -> Text {
  match self {
    :load(number) => "load {number}"
    :copy(place) => "copy {place}"
    :rotate => "rotate"
    :neg => "neg"
    :combine(symbol) => symbol.mnemonic
  }
}

pub fn Action.takes(self) -> Int {
  match self {
    :load(_) | :copy(_) => 0
    :rotate | :neg => 1
    :combine(_) => 2
  }
}

// The values that it reads, or none if the queue lacks one.
fn Action.operands<T: Copy>(self, queue: [T]) -> List<T>? {
  if self is :copy(place) { return [try queue.get(place)] }
  if queue.size < @takes() { none } else { queue[..@takes()] }
}

table Opcode | byte: u8 {
  load       | 0x01
  copy       | 0x02
  rotate     | 0x03
  neg        | 0x04
}

fn decode_first(code: [u8]) -> Decoded {
  if Symbol.all.first_where(symbol => symbol.opcode == code[0]) is some(symbol) {
    return Decoded { bytes: code[..1], action: :combine(symbol) }
  }

  opcode = Opcode.all.first_where(known => known.byte == code[0]) else panic("no such opcode")
  match opcode {
    :rotate => Decoded { bytes: code[..1], action: :rotate }
    :neg => Decoded { bytes: code[..1], action: :neg }
    :load | :copy => {
      (number, size) = decode_number(code[1..])
      action: Action = if opcode is :load { :load(number) } else { :copy(number) }
      Decoded { bytes: code[..1 + size], action }
    }
  }
}

// Returns the signed LEB128 number at the start of the code, and how many bytes it takes.
fn decode_number(code: [u8]) -> (Int, Int) {
  last = code.find_where(byte => byte < 128) else panic("the code ends inside a number")
  var number = i128(if code[last] >= 64 { -1 } else { 0 })
  for byte in reverse code[..last + 1] { number = number * 128 + byte % 128 }
  (Int(number), last + 1)
}

pub fn decode_all(code: [u8]) -> List<Decoded> {
  var program = List<Decoded>(), address = 0
  while address < code.size {
    instruction = decode_first(code[address..])
    address += instruction.bytes.size
    program.push(instruction)
  }

  program
}

// A queued value, with the cycle that produced it.
data Slot { value: Int, cycle: Int }

pub data ModelCycle { issued: List<Text>, queue: List<Int> }

// The cycles that were completed, and the message for any fault that came after them.
pub data ModelRun { cycles: List<ModelCycle>, fault: Text? = none }

// Runs one instruction at a time, and starts a new cycle whenever one reads a result of the current
// cycle, or that cycle is as wide as the machine.
pub fn run_model(program: [Action], width: Int?) -> ModelRun {
  var queue = List<Slot>(), issued = List<Text>(), cycles = List<ModelCycle>()
  for action in program {
    operands = action.operands(queue) else {
      if not issued.is_empty() { cycles.push(cycle_of(issued, queue)) }
      return faulted(cycles, action, "too few values in the queue")
    }

    if operands.any(slot => slot.cycle == cycles.size) or width == issued.size {
      cycles.push(cycle_of(issued, queue))
      issued = []
    }

    result: Int? = match action {
      :load(number) => number
      :copy(_) | :rotate => operands[0].value
      :neg => calculate(:minus, 0, operands[0].value)
      :combine(symbol) => calculate(symbol, operands[0].value, operands[1].value)
    }

    value = result else {
      // Nothing overflows with an operand of zero on the right.
      by_zero = operands[operands.size - 1].value == 0
      reason = if by_zero { "division by zero" } else { "a result doesn't fit in 64 bits" }
      return faulted(cycles, action, reason)
    }

    queue.remove_range(0, action.takes())
    queue.push(Slot { value, cycle: cycles.size })
    issued.push(action.text())
  }

  ModelRun { cycles: cycles + [cycle_of(issued, queue)] }
}

fn cycle_of(issued: [Text], queue: [Slot]) -> ModelCycle {
  ModelCycle { issued, queue: queue.map(slot => slot.value) }
}

fn faulted(cycles: [ModelCycle], action: Action, reason: Str) -> ModelRun {
  ModelRun { cycles, fault: "{action.text()} faulted in cycle {cycles.size + 1}: {reason}" }
}

pub fn actions_of(program: [Decoded]) -> List<Action> {
  program.map(instruction => instruction.action)
}

// ## The listing and the cycles

// The last level leaves the answer, and each other leaves just the row that the next one takes.
fn levels_of(program: [Decoded]) -> List<[Decoded]> {
  var levels = List<[Decoded]>(), end = program.size, size = 1
  while size > 0 {
    level = program[end - size..end]
    levels.push(level)
    end -= size
    size = level.sum(instruction => instruction.action.takes())
  }

  expect end == 0
  levels.reversed()
}

fn expected_row(instruction: Decoded, address: Int) -> Text {
  var row = "{address.hex(4).pad_end(7)}  {instruction.action.text().pad_end(12)} "
  for byte in instruction.bytes { row += " {byte.hex(2)}" }
  row + "\n"
}

fn expected_listing(program: [Decoded]) -> Text {
  var listing = "level  address  instruction   bytes\n", address = 0
  for at, level in levels_of(program) {
    var label = "{at + 1}"
    for instruction in level {
      listing += "{label.pad_start(5)}  {expected_row(instruction, address)}"
      address += instruction.bytes.size
      label = ""
    }
  }

  listing
}

fn expected_cycles(cycles: [ModelCycle]) -> Text {
  var lines = ""
  for at, cycle in cycles {
    number = "{at + 1}"
    lines += "cycle {number}  {cycle.issued.join(", ")}\n"
    lines += "{" ".repeat(number.size)} queue  [{cycle.queue.map(value => "{value}").join(", ")}]\n"
  }

  lines
}

// The greatest length of the queue, when ones and products stand in so that no arithmetic faults.
pub fn expected_need(program: [Action], width: Int?) -> Int {
  harmless = program.map(action => match action {
    :load(_) => Action.load(1)
    :combine(_) => Action.combine(:times)
    :copy(_) | :rotate | :neg => action
  })

  run_model(harmless, width).cycles.map(cycle => cycle.queue.size).max() else 0
}

// ## What a program computes

// The positions of the instructions whose values are copied, or none if an operand is missing.
fn copied_makers(program: [Action]) -> Set<Int>? {
  var queue = List<Int>(), copied = Set<Int>()
  for at, action in program {
    operands = try action.operands(queue)
    maker = if action is :copy(_) | :rotate { operands[0] } else { at }
    if action is :copy(_) { copied.add(maker) }
    queue.remove_range(0, action.takes())
    queue.push(maker)
  }

  copied
}

data Written { text: Text, is_binary: Bool = false }

fn Written.as_operand(self) -> Text {
  if @is_binary { "({@text})" } else { @text }
}

// Runs the program on a queue of texts.
pub fn expected_formula(program: [Action]) -> Text? {
  copied = try copied_makers(program)
  var queue = List<Written>(), definitions = List<Text>()
  for at, action in program {
    var value = match action {
      :load(number) => Written { text: "{number}" }
      :copy(place) => queue[place]
      :rotate => queue[0]
      :neg => Written { text: "-({queue[0].text})" }
      :combine(symbol) => Written {
        text: "{queue[0].as_operand()} {symbol.text} {queue[1].as_operand()}",
        is_binary: true,
      }
    }

    if copied.has(at) {
      name = "t{definitions.size + 1}"
      definitions.push("{name} = {value.text}; ")
      value = Written { text: name }
    }

    queue.remove_range(0, action.takes())
    queue.push(value)
  }

  if queue.size == 1 { definitions.join("") + queue[0].text } else { none }
}

// ## The whole output

// A program, with all that should be printed above its cycles. `noun` is what a refusal calls it.
pub data Expected { noun: Text, heading: Text, program: List<Decoded> }

pub fn expected_of_formula(program: [Decoded]) -> Expected {
  Expected { noun: "formula", heading: expected_listing(program), program }
}

pub fn expected_of_program(program: [Decoded]) -> Expected {
  var heading = "address  instruction   bytes\n", address = 0
  for instruction in program {
    heading += expected_row(instruction, address)
    address += instruction.bytes.size
  }

  if expected_formula(actions_of(program)) is some(formula) { heading += "\ncomputes: {formula}\n" }
  Expected { noun: "program", heading, program }
}

pub fn Expected.result_at(self, capacity: Int, width: Int?) -> CommandResult {
  actions = actions_of(@program)
  need = expected_need(actions, width)
  if need > capacity {
    return no_answer("this {@noun} needs a queue capacity of {need}, but --capacity is {capacity}")
  }

  run = run_model(actions, width)
  trace = "{@heading}\n{expected_cycles(run.cycles)}"
  if run.fault is some(message) { return no_answer(message, trace) }
  left = run.cycles[run.cycles.size - 1].queue
  if left.size != 1 {
    return no_answer("the program leaves {left.size} values, but an answer needs exactly 1", trace)
  }

  code_size = @program.sum(instruction => instruction.bytes.size)
  at_width: Text = if width is some(most) { " at width {most}" } else { "" }
  stdout = """
    {trace}
    answer: {left[0]}
    code size: {code_size.with_commas()} bytes, {actions.size.with_noun("instruction")}
    cycles: {run.cycles.size}{at_width}
    greatest queue length: {need} of {capacity}

    """
  CommandResult { stdout }
}
