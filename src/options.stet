// The command line. The comments on Options are the text of `--help`.
import cli
import ./assembler
import ./grammar
import ./issue { Width }
import ./machine { Capacity, Dimensions }
import ./runner { Notation }

const command_name = "queue-machine"

// Runs an integer formula on a queue machine, and shows the queue after each cycle, front first.
// With no FORMULA, it reads one from each line of standard input.
// A program has load N, copy K, rotate, neg, add, sub, mul, div and rem, with commas between.
pub data Options {
  text: cli.AnyText?,       // uses + - * / % ( ) and names, as in 'x = 7 - 3; x * (x + 1)'
  program: Bool,            // run your own program in place of a formula, as in 'load 7, neg'
  capacity: Capacity = 16,  // how many values the queue holds
  width: Width?,            // the most instructions that a cycle may issue (no limit by default)
}

Options is cli.Cli {
  text as "FORMULA",
  program as "-p --program",
  capacity as "-c --capacity N",
  width as "-w --width N"
}

pub fn read_options() -> Options fails cli.Error { cli.read<Options>(command_name) }

pub fn Options.notation(self) -> Notation {
  if @program { :program } else { :formula }
}

pub fn Options.dimensions(self) -> Dimensions { Dimensions { capacity: @capacity, width: @width } }

// ## Unknown options

// A formula may start with a dash, so `cli.read` would take an unknown option for one.
pub fn first_unknown_option() -> Text? {
  // No valid formula or program is ever refused as an option.
  claim if result is some(typed) { grammar.meaning_of(typed) is none }
  claim if result is some(typed) { assembler.assemble(typed) fails _ }

  for argument in Env.args() {
    if argument == "--" { break }
    if starts_like_option(argument) and is_unknown(argument) { return copy Str(argument) }
  }

  none
}

fn starts_like_option(argument: [u8]) -> Bool {
  claim if result { grammar.meaning_of(argument) is none }
  claim if result { assembler.assemble(argument) fails _ }

  match argument {
    ['-', '-', first, ..] | ['-', first, ..] => first.is_letter()
    else => false
  }
}

// Tries the argument by itself against Options, so that there's no second list of them. A known
// option that's wrongly written, such as `-w2` or `-width`, is left for `cli.read` to advise on.
fn is_unknown(argument: Str) -> Bool {
  alone = cli.parse<Options>(command_name, [argument]) catch e {
    return match e.reason {
      :unknown_option => true

      // It starts with an option's letter, as both `-w2` and `-widht` do.
      :ambiguous => not starts_like_value(argument.trim_prefix(e.name))

      // The option was recognized, but it asks for help, lacks its value or is wrongly written.
      else => false
    }
  }

  // Whatever `cli.parse` doesn't recognize, it takes for the formula.
  alone.text is not none
}

// Each option's value is a number, which may have been joined on with an `=` or have a sign.
fn starts_like_value(text: Str) -> Bool {
  text.trim_chars(ascii_set("=+-")).get(0) is some('0'..='9')
}
