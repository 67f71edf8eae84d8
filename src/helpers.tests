// What the tests of several modules share: solving a sheet, and reading back what's printed.
import ./keyboard { Note, note_name }
import ./model
import ./reference { Reference, concert_pitch }
import ./sheet
import ./tuning { Tuning }

pub fn solve_sheet(text: Str) -> (Tuning, Reference) {
  plan = sheet.parse(text)
  (tuning.solve(plan.wishes), plan.reference)
}

pub fn tuning_of(text: Str) -> Tuning { solve_sheet(text).0 }

// Solves a sheet, and returns what a function such as `steps.report` makes of it.
pub fn run_on<R: Owned>(function: fn(Tuning, Reference) -> R, text: Str) -> R {
  (solved, reference) = solve_sheet(text)
  function(solved, reference)
}

// Writes generated lines as a sheet that can be solved, by leaving out those that clash.
pub fn solvable_sheet(lines: [model.Line], reference: Reference) -> Text {
  model.sheet_text(model.without_clashes(lines))
    + "pitch {note_name(reference.note)} {reference.hertz}\n"
}

// One sheet, as the program and the model solve it.
pub data Solutions {
  kept: List<model.Line>,  // the sheet's lines
  solved: Tuning,
  reference: Reference,
  expected: model.System,
}

pub fn both_solutions(lines: [model.Line], pitch: Reference = concert_pitch) -> Solutions {
  kept = model.without_clashes(lines)
  (solved, reference) = solve_sheet(solvable_sheet(kept, pitch))
  expected = model.solve(model.items(kept)) else panic("the clashes were left out")
  Solutions { kept, solved, reference, expected }
}

pub fn read_number(word: Str) -> F64 { word.to_float() else panic("'{word}' isn't a number") }

pub fn read_note(name: Str) -> Note {
  keyboard.parse_note(name) else panic("'{name}' isn't a note")
}

pub fn warnings_in(output: Str) -> List<Text> {
  output.lines().filter(line => line.contains("Warning")).map(line => "{line}")
}

// Leaves out the block of warnings, for a test of the figures. src/warnings.tests checks the block.
pub fn without_warnings(output: Str) -> Text {
  warnings = warnings_in(output)
  if warnings.is_empty() { output } else { output.replace("\n{warnings.join("\n")}\n", "") }
}
