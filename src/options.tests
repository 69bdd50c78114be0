import server/scenarios { CommandResult, run_command }
import ./command { no_answer, with_tool }

// ## Known options

test "a capacity is any positive integer" with scenarios {
  with_tool(() => {
    for capacity in ["0", "-1", "x"] { expect run_command("-c {capacity} 1").exit_code == 2 }
    for capacity in [1, Int.max_value()] { expect run_command("-c {capacity} 1").exit_code == 0 }
  })
}

test "a width is any positive integer" with scenarios {
  with_tool(() => {
    for option in ["--width", "-w"] {
      for width in ["0", "-1", "x", "1.5", "''", "9223372036854775808", ""] {
        result = run_command("{option} {width} '7 - 3'")
        expect result.exit_code == 2 and result.stdout == "" and result.stderr.contains("--width")
      }

      for width in [2, Int.max_value()] {
        expect run_command("{option} {width} '7 - 3'").stdout
          .contains("cycles: 2 at width {width}\n")
      }
    }
  })
}

test "a known option that's wrongly written gets advice of its own" with scenarios {
  joined = "could be that option or an operand. "
    + "Put a space before the option's value, or -- before the operand"
  cases: List<(Text, Text)> = [
    ("-w2", "an argument that starts with -w {joined}"),
    ("-c2", "an argument that starts with -c {joined}"),
    ("-w-1", "an argument that starts with -w {joined}"),
    ("-pw2", "an argument that starts with -pw {joined}"),
    ("-width", "--width needs two dashes (or write each letter as a separate option)"),
    ("--width", "--width needs a value after it: N"),
    ("--width=x", "--width has to be an integer"),
    ("-w x", "--width has to be an integer"),
    ("--program=1", "--program doesn't take a value"),
  ]
  with_tool(() => {
    for (arguments, message) in cases {
      expect run_command("1+2 {arguments}")
        == CommandResult { exit_code: 2, stderr: "queue-machine: {message} (see --help)\n" }
    }

    expect run_command("-w2 1+2") == run_command("1+2 -w2")
  })
}

test "the help describes programs" with scenarios {
  with_tool(() => {
    expect run_command("--help").stdout.contains("-p, --program")
  })
}

test "the help describes the width" with scenarios {
  with_tool(() => {
    expect run_command("--help").stdout.contains("-w, --width N")
  })
}

// ## Formulas that start with a dash

test "a formula may start with a minus sign" with scenarios {
  with_tool(() => {
    expect run_command("'-(2 + 3)'").stdout.contains("answer: -5\n")
  })
}

test "dashes with no letter after them start a formula, and so does anything after --"
    with scenarios {
  with_tool(() => {
    for (arguments, answer) in [("-5", -5), ("--5", 5), ("'-(1)'", -1), ("-- --5", 5)] {
      expect run_command(arguments).stdout.contains("\nanswer: {answer}\n")
    }

    expect run_command("-- '-x + 1'") == no_answer("column 2: x isn't defined")
    expect run_command("'- x'") == no_answer("column 3: x isn't defined")
    expect run_command("---x") == no_answer("column 4: x isn't defined")
    expect run_command("-_x") == no_answer("column 2: _x isn't defined")
    expect run_command("-é") == no_answer("column 2: expected a number, a name or (")
  })
}

// ## Unknown options

fn unknown(option: Str) -> CommandResult {
  CommandResult { exit_code: 2, stderr: "queue-machine: unknown option {option} (see --help)\n" }
}

test "a mistyped option is named, and nothing is run" with scenarios {
  with_tool(() => {
    for option in [
      "--widht=2", "--progam", "--version", "-W2", "-x + 1", "-widht", "-p=1", "--help=1",
    ] {
      expect run_command("'{option}'", input: "1 + 2\n") == unknown(option)
    }

    expect run_command("--widht 2 1+2") == unknown("--widht")
    expect run_command("1+2 --capcity 3") == unknown("--capcity")
    expect run_command("--help -widht") == unknown("-widht")
  })
}

const letters = "pcwhabdefgijklmnoqrstuvxyzABCDEFGHIJKLMNOPQRSTUVWXYZ"
const tails: List<Text> = ["", "2", "=2", "idht", "idht=2", " + 1", "-b", "h", "é\"\\"]

// All that those can spell which is a known option, even if it's wrongly written.
const known_spellings: List<Text> = ["-p", "-c", "-w", "-h", "-c2", "-w2", "-c=2", "-w=2"]

// What else may be on the command line, right or wrong.
const other_arguments: List<Text> = [
  "1+2", "-5", "--5", "-p", "-c 3", "-pw 2", "--width=2", "-w 0", "-w", "-w2", "--help", "--",
]

type Argument = dashed(has_two_dashes: Bool, letter: u8, tail: u8) | other(u8)
type Arguments = List<Argument> where it.size <= 5

test "the first unknown option before any -- is named as it was typed, wherever it stands" (
  arguments: Arguments,
) with scenarios {
  var words = List<Text>(), unknowns = List<Text>()
  for argument in arguments {
    match argument {
      :other(at) => words.push(other_arguments[at % other_arguments.size])
      :dashed(has_two_dashes, letter, tail) => {
        dashes = if has_two_dashes { "--" } else { "-" }
        typed = "{dashes}{Char(letters[letter % letters.size])}{tails[tail % tails.size]}"
        if not words.has("--") and not known_spellings.has(typed) { unknowns.push(typed) }
        words.push("'{typed}'")
      }
    }
  }

  with_tool(() => {
    result = run_command(words.join(" "), input: "1 + 2\n")
    if unknowns.first() is some(first) {
      expect result == unknown(first)
    } else {
      expect not result.stderr.contains("unknown option")
    }
  })
}
