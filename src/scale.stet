// The table of the twelve notes.
import unicode
import ./keyboard { Interval, Note, middle_c, note_name }
import ./meaning { is_free }
import ./ratio { Ratio }
import ./sheet { Reference }
import ./tuning { Tuning }

pub fn report(solved: Tuning, reference: Reference) -> Text {
  // Tunings are usually written from C, but that's no use if C is free.
  origin = if distance(solved, reference.note, middle_c) is none {
    reference.note
  } else {
    middle_c
  }

  var rows: List<List<Text>> = [["Note", "Exact form", "Cents", "Hz"]], free = List<Text>()
  for note in 0..12 {
    if frequency(solved, reference, note) is some(hertz) {
      form = distance(solved, origin, note) else panic("both notes are tied to the reference")
      rows.push([note_name(note), "{form}", form.cents().to_fixed(2), hertz.to_fixed(2)])
    } else {
      rows.push([note_name(note), free_form(solved, note)])
      free.push(note_name(note))
    }
  }

  anchor = note_name(reference.note)
  var text =
    "{anchor} is {reference.hertz} Hz. Exact forms and cents are from {note_name(origin)}.\n\n"
  text += unicode.format_table(rows, [:left, :left, :right, :right])
  if not free.is_empty() {
    text += "\nFree, since the wishes don't tie them to {anchor}: {free.join(" ")}\n"
  }

  text + order_warnings(solved)
}

// Returns a note's approximate frequency in the octave from middle C upward.
fn frequency(solved: Tuning, reference: Reference, note: Note) -> F64? {
  claim (result is none) == is_free(between(reference.note, note), solved.granted)

  from_reference = try distance(solved, reference.note, note)
  reference.hertz * F64(2).pow(from_reference.cents() / 1200.0)
}

// Returns the ratio of one note's pitch to another's in the same octave, which may be below 1.
fn distance(solved: Tuning, from: Note, to: Note) -> Ratio? {
  claim (result is none) == is_free(between(from, to), solved.granted)

  size = try solved.size(between(from, to))
  if from <= to { size } else { size.inverse() }
}

fn between(a: Note, b: Note) -> Interval { Interval { from: min(a, b), to: max(a, b) } }

// A free note may still be at a fixed distance from a lower one, which is free too.
fn free_form(solved: Tuning, note: Note) -> Text {
  for lower in 0..note {
    if distance(solved, lower, note) is some(size) { return "free, at {note_name(lower)} * {size}" }
  }

  "free"
}

// Wishes that can all hold may still push a note as far as its neighbor, or past it.
fn order_warnings(solved: Tuning) -> Text {
  var text = ""
  for note in 0..12 {
    for semitones in 1..12 {
      step = Interval.above(note, semitones)
      size = solved.size(step) else continue
      if size.is_one() or size.is_below_one() {
        text += "Warning: {note_name(step.to)} isn't higher than the {note_name(note)} to its left.\n"
      }

      break
    }
  }

  if text.is_empty() { "" } else { "\n{text}" }
}
