// What the report and the tuner's sheet both say after their notes.
import ./distances { is_fixed }
import ./keyboard { Note, note_name }
import ./reference { Reference }
import ./tuning { Tuning }
import ./warnings

// The line of free notes and the warnings, if there are any, each after a blank line.
pub fn after_notes(solved: Tuning, reference: Reference) -> Text {
  free_notes(solved, reference.note) + warnings.block(solved, reference)
}

fn free_notes(solved: Tuning, reference_note: Note) -> Text {
  var names = List<Text>()
  for note in 0..12 {
    if not is_fixed(solved, reference_note, note) { names.push(note_name(note)) }
  }

  if names.is_empty() { return "" }
  "\nFree, since the wishes don't tie them to {note_name(reference_note)}: {names.join(" ")}\n"
}
