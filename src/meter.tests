import ./sheet

// A note's row, with an offset in its exact form.
fn exact_row(text: Str, name: Str) -> Text {
  plan = sheet.parse(text)
  note = keyboard.parse_note(name) else panic("'{name}' isn't a note")
  match row_of(tuning.solve(plan.wishes), plan.reference.note, note) {
    :offset(ratio) => "{ratio}"
    :no_offset => "no offset"
    :free => "free"
  }
}

test "an offset is from A in the same octave, whichever note's pitch is given" {
  wishes = "pure D-A-E-B\n{each("", "pitch A 415", "pitch D 300", "pitch B 500")}"
  expect exact_row(wishes, "A") == "1"
  expect exact_row(wishes, "D") == "2^(19/12) * 3^-1"
  expect exact_row(wishes, "E") == "2^(-19/12) * 3"
  expect exact_row(wishes, "B") == "2^(-19/6) * 3^2"
}

test "equal temperament is off by exactly nothing" {
  name = keyboard.note_name(each(0..12))
  expect exact_row("equal C-G-D-A-E-B-F#-C#-G#-D#-A#-F-C", name) == "1"
}

test "a free note has no offset, even at a fixed distance from a free A" {
  expect exact_row("pure A-E C-G", each("C", "G", "F")) == "free"
  expect exact_row("pure A-E C-G\npitch C 256", each("A", "E", "F")) == "free"
}

test "if A is free, a fixed note has no offset, but isn't called free" {
  expect exact_row("pure A-E C-G\npitch C 256", each("C", "G")) == "no offset"
}
