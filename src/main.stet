// The command: reads a sheet of wishes, and prints the tuning that they ask for, or how to set it
// by ear or from a meter.
import cli
import io
import system
import ./circle
import ./intervals
import ./meaning { is_impossible }
import ./meter
import ./scale
import ./sheet
import ./steps
import ./tuning

// Solves a twelve-note tuning from the wishes in FILE, or on standard input. For example:
//
//     pure C-E          # a pure major third, 5/4
//     pure C-Bb=7/4     # seconds, sevenths and tritones need a ratio
//     equal C-G-D-A-E   # four fifths that share the error equally
//     pitch A 415       # the note that's tuned first, by default A 440
data Options {
  file: cli.FileOrDash?,
  beats: Bool,  // print the tuner's order of work, with beat rates, in place of the report
  meter: Bool,  // print the offsets for an electronic tuner, in place of the report
} where not (beats and meter), "--meter and --beats can't be given together"

Options is cli.Cli { file as "FILE" }

const cannot_hold: u8 = 1
const bad_input: u8 = 2
const lost_output: u8 = 3

fn answer(plan: sheet.Sheet, options: Options) -> (u8, Text) {
  claim result.0 == if is_impossible(plan.wishes) { 1 } else { 0 }

  if circle.find(plan.wishes) is some(found) { return (cannot_hold, found.report()) }

  solved = tuning.solve(plan.wishes) catch _ { panic("wishes with no circle can all hold") }
  if options.beats { return (0, steps.report(solved, plan.reference)) }
  if options.meter { return (0, meter.report(solved, plan.reference)) }

  (0, "{scale.report(solved, plan.reference)}\n{intervals.report(solved)}")
}

fn complain(exit_code: u8, message: Str) -> u8 {
  io.report(exit_code, "temper: {system.unquoted_line(message)}")
}

// Prints the output, and returns the code to exit with.
fn finish(exit_code: u8, output: Str) -> u8 {
  io.with_stdout(print => print(output)) catch e {
    return complain(lost_output, "the output is incomplete: {e}")
  }

  exit_code
}

fn main() -> u8 {
  // Output that's lost exits with 3. Console doesn't tell of a loss, so nothing is printed by it.
  claim if io.with_stdout failed _ { result == 3 }
  claim Console.print never called, Console.line never called
  claim never uses Stdout except [io.with_stdout, Console.line]

  options = cli.read<Options>("temper", prints_help: false) catch e {
    if e.reason is not :help { return cli.report(e) }
    return finish(0, e.help.map(line => "{line}\n").join(""))
  }

  bytes = io.reader_or_stdin(options.file?.path()).read_all() catch e {
    return complain(bad_input, "{e}")
  }

  plan = sheet.parse(bytes) catch mistake { return complain(bad_input, mistake.message()) }

  (exit_code, output) = answer(plan, options)
  finish(exit_code, output)
}
