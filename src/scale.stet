// The table of the twelve notes.
import unicode
import ./distances { distance, frequency, is_fixed, is_tied }
import ./keyboard { Note, middle_c, note_name }
import ./meaning { is_distance }
import ./ratio { Ratio }
import ./reference { Reference }
import ./remarks
import ./tuning { Tuning }

// What the table says of a note.
type Row =
  | fixed(form: Ratio, hertz: F64)  // the form is measured from the table's origin
  | tied(lower: Note, form: Ratio)  // free, but at a fixed distance from a lower free note
  | free

pub fn report(solved: Tuning, reference: Reference) -> Text {
  var rows: List<List<Text>> = [["Note", "Exact form", "Cents", "Hz"]]
  for note in 0..12 {
    rows.push([note_name(note)] + row_of(solved, reference, note).cells())
  }

  origin = origin_of(solved, reference)
  var text = "{note_name(reference.note)} is {reference.hertz} Hz. "
    + "Exact forms and cents are from {note_name(origin)}.\n\n"
  text += unicode.format_table(rows, [:left, :left, :right, :right])
  text + remarks.after_notes(solved, reference)
}

fn Row.cells(self) -> List<Text> {
  match self {
    :fixed(form, hertz) => ["{form}", form.cents().to_fixed(2), hertz.to_fixed(2)]
    :tied(lower, form) => ["free, at {note_name(lower)} * {form}"]
    :free => ["free"]
  }
}

// Tunings are usually written from C, but that's no use if C is free.
fn origin_of(solved: Tuning, reference: Reference) -> Note {
  claim result == if is_tied(reference.note, middle_c, solved) { middle_c } else { reference.note }

  if is_fixed(solved, reference.note, middle_c) { middle_c } else { reference.note }
}

// Rule 4: a note gets a pitch just if the wishes force it, and then it's the one that they force.
fn row_of(solved: Tuning, reference: Reference, note: Note) -> Row {
  claim (result is :fixed(_, _)) == is_tied(reference.note, note, solved)
  claim match result {
    :fixed(form, _) => is_distance(form, origin_of(solved, reference), note, solved.granted)
    :tied(lower, form) => lower < note
      and is_distance(form, lower, note, solved.granted)
      and every other in 0..lower { not is_tied(other, note, solved) }
    :free => every other in 0..note { not is_tied(other, note, solved) }
  }

  if frequency(solved, reference, note) is some(hertz) {
    origin = origin_of(solved, reference)
    form = distance(solved, origin, note) else panic("both notes are tied to the reference")
    return :fixed(form, hertz)
  }

  for lower in 0..note {
    if distance(solved, lower, note) is some(form) { return :tied(lower, form) }
  }

  :free
}
