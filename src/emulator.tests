// Compares what the command prints with the model, for formulas and for students' programs.
import server/scenarios { CommandResult, run_command }
import ./command { with_tool }
import ./model {
  Action, Decoded, Expected, Symbol, Term, actions_of, calculate, combine, decode_all,
  expected_formula, expected_need, expected_of_formula, expected_of_program, operand_rank,
  run_model,
}

// ## The comparison

// A generated Int would seldom be narrow enough to hold anything back.
type NarrowWidth = Int where 1 <= it <= 8

const ample_capacity = 1_000_000

fn run_at(capacity: Int, width: Int?, arguments: Str) -> CommandResult {
  width_option: Text = if width is some(most) { "-w {most}" } else { "" }
  run_command("-c {capacity} {width_option} {arguments}")
}

fn listed_program(result: CommandResult) -> List<Decoded> {
  var code = List<u8>()
  for line in result.stdout.cut_text("\n\n").0.lines()[1..] {
    last_column = line.split_text("  ").last() else panic("a row has columns")
    for word in last_column.words() { code.push(u8(word.parse_digits(16) else panic("not hex"))) }
  }

  decode_all(code)
}

fn line_starting(start: Str, result: CommandResult) -> Text? {
  try result.stdout.lines().first_where(line => line.starts_with(start))
}

// Tries the capacity that's needed, and one less.
fn check_tight_fit(arguments: Str, width: Int?, expected: Expected) {
  need = expected_need(actions_of(expected.program), width)
  for capacity in [need - 1, need].filter(capacity => capacity >= 1) {
    expect run_at(capacity, width, arguments) == expected.result_at(capacity, width)
  }
}

// Returns what the command gave with ample room.
fn check_formula(formula: Term, width: Int? = none) -> ignorable CommandResult {
  arguments = "'{formula.text}'"
  result = run_at(ample_capacity, width, arguments)
  expected = expected_of_formula(listed_program(result))
  expect result == expected.result_at(ample_capacity, width)
  check_tight_fit(arguments, width, expected)

  // The listed program gives the formula's value, and only faults if it has none.
  run = run_model(actions_of(expected.program), width)
  if formula.value is some(answer) {
    expect run.fault is none and run.cycles.last()?.queue == [answer]
  } else {
    expect run.fault is not none
  }

  result
}

// Returns what the command gave with ample room.
fn check_program(written: [Text], width: Int? = none) -> ignorable CommandResult {
  arguments = "-p '{written.join(", ")}'"
  result = run_at(ample_capacity, width, arguments)
  expected = expected_of_program(listed_program(result))
  actions = actions_of(expected.program)
  expect actions.map(action => action.text()) == written
  expect result == expected.result_at(ample_capacity, width)
  check_tight_fit(arguments, width, expected)

  // Entered as a formula, what it computes gives the same answer, or faults too.
  if expected_formula(actions) is some(formula) {
    entered = run_at(ample_capacity, none, "'{formula}'")
    expect line_starting("answer: ", entered) == line_starting("answer: ", result)
    expect entered.stderr.contains("faulted") == result.stderr.contains("faulted")
  }

  result
}

// This compares the command with itself, so it can't share a mistake with the model.
fn check_same_but_for_cycles(wide: CommandResult, narrow: CommandResult) {
  // Above the first cycle are the listing and any `computes:` line.
  expect narrow.stdout.cut_text("cycle 1  ").0 == wide.stdout.cut_text("cycle 1  ").0
  expect line_starting("answer: ", narrow) == line_starting("answer: ", wide)
  expect line_starting("code size: ", narrow) == line_starting("code size: ", wide)
  expect narrow.exit_code == wide.exit_code
}

// ## Formulas

type Operand = number(Int) | earlier(u8) | negated(u8)
data Step { symbol: Symbol, left: Operand, right: Operand, is_named: Bool }

fn term_for(operand: Operand, terms: [Term]) -> Term {
  match operand {
    :number(number) => Term { text: "{number}", value: number }
    :earlier(index) => terms[index % terms.size]
    :negated(index) => {
      term = terms[index % terms.size]
      Term { text: "-{term.text_at(operand_rank)}", value: calculate(:minus, 0, term.value) }
    }
  }
}

// Each step builds on earlier terms, by name or by repeating their text, and the formula is the
// difference of them all. Most long ones would fault, so `may_fault` can leave out the parts that
// do.
fn formula_from(steps: [Step], may_fault: Bool) -> Term {
  var definitions = "a = 7; b = -3; "
  var terms: List<Term> = [Term { text: "a", value: 7 }, Term { text: "b", value: -3 }]
  var whole = terms[0]
  for at, step in steps {
    var term = combine(step.symbol, term_for(step.left, terms), term_for(step.right, terms))
    if step.is_named or term.text.size > 60 {
      definitions += "t{at} = {term.text}; "
      term = Term { ..term, text: "t{at}", rank: operand_rank }
    }

    longer = if at % 2 == 0 { combine(:minus, whole, term) } else { combine(:minus, term, whole) }
    if may_fault or longer.value is not none {
      whole = longer
      terms.push(term)
    }
  }

  Term { text: definitions + whole.text, value: whole.value }
}

test "a formula's whole output matches the model, and a width changes only its cycles" (
  steps: List<Step>,
  may_fault: Bool,
  width: NarrowWidth,
) with scenarios {
  formula = formula_from(steps, may_fault)
  with_tool(() => check_same_but_for_cycles(check_formula(formula), check_formula(formula, width)))
}

test "each operator is shown by its own name and byte, even as it faults" with scenarios {
  left = each(7, Int.min_value(), Int.max_value())
  right = each(3, 0, -1)
  formula = combine(
    each(Symbol.all),
    Term { text: "{left}", value: left },
    Term { text: "{right}", value: right },
  )
  with_tool(() => check_formula(formula))
}

test "of two faults in a cycle, the first is reported" with scenarios {
  faults = [
    Term { text: "1 / 0", value: none },
    Term { text: "1 % 0", value: none },
    Term { text: "-(-9223372036854775808)", value: none },
  ]
  formula = Term { text: "{each(faults).text} + {each(faults).text}", value: none }
  with_tool(() => check_formula(formula))
}

test "a fault in the middle of a cycle names its own instruction" with scenarios {
  formula = Term { text: "(1 + 2) * (3 % 0) - (4 - 5) * (6 / 7)", value: none }
  with_tool(() => check_formula(formula))
}

test "levels and cycles past the hundredth match the model" with scenarios {
  formula = Term { text: "0" + " - 1".repeat(120), value: -120 }
  with_tool(() => check_formula(formula))
}

// Generated formulas are too narrow for a copy whose place takes two bytes.
test "a hundred values that are used in two opposite orders match the model" with scenarios {
  terms = List.filled_by(100, i => Term { text: "v{i}", value: i * i })
  var row = terms + terms.reversed()
  while row.size > 1 {
    row = row.chunks(2)
      .map(pair => if pair.size == 2 { combine(:minus, pair[0], pair[1]) } else { pair[0] })
  }

  definitions = List.filled_by(100, i => "v{i} = {i * i}; ").join("")
  formula = Term { text: definitions + row[0].text, value: row[0].value }
  with_tool(() => check_formula(formula))
}

// ## A student's own program

type Move = load(Int) | load_small(i8) | copy(u8) | rotate | neg | combine(Symbol)

// Most generated programs would soon lack an operand, so one with `has_operands` leaves out the
// moves that do. One with `leaves_one` ends by subtracting all that's left.
fn program_from(moves: [Move], has_operands: Bool, leaves_one: Bool) -> List<Text> {
  var program: List<Text> = ["load 7"], queued = 1
  for move in moves {
    action: Action = match move {
      :load(number) => :load(number)
      :load_small(number) => :load(number)
      :copy(place) => :copy(Int(place) % if has_operands { queued } else { 4 })
      :rotate => :rotate
      :neg => :neg
      :combine(symbol) => :combine(symbol)
    }

    if has_operands and action.takes() > queued { continue }
    program.push(action.text())
    queued += 1 - action.takes()
  }

  if leaves_one {
    for _ in 1..queued { program.push("sub") }
  }

  program
}

test "a program's whole output matches the model, and a width changes only its cycles" (
  moves: List<Move>,
  has_operands: Bool,
  leaves_one: Bool,
  width: NarrowWidth,
) with scenarios {
  written = program_from(moves, has_operands, leaves_one)
  with_tool(() => check_same_but_for_cycles(check_program(written), check_program(written, width)))
}

const choices: List<Text> = ["load 0", "copy 0", "copy 1", "rotate", "neg", "div"]

// How a short program starts, and the width that it's run at.
const openings: List<(List<Text>, Int?)> = [
  (["load -9223372036854775808"], none),
  (["neg"], none),
  (["load 7", "load 3"], 1),
  (["load 7", "load 3"], 2),
]

test "every short program matches the model" with scenarios {
  (opening, width) = each(openings)
  written = opening + [each(choices), each(choices), each(choices)]
  with_tool(() => check_program(written, width))
}

test "a program with a hundred names matches the model" with scenarios {
  var written: List<Text> = ["load 1"]
  for _ in 0..100 { written += ["copy 0", "mul", "neg"] }
  with_tool(() => check_program(written))
}
