test "a note's name reads back as that note" {
  note = each(0..12)
  expect parse_note(note_name(note)) == note
}

test "a key's other names are the same note" {
  (other, usual) = each(("Ab", "G#"), ("D♯", "Eb"), ("B♭", "Bb"), ("B#", "C"), ("Cb", "B"))
  expect parse_note(other) is some(note) and note_name(note) == usual
}

expect parse_note(each("", "H", "c", "#", "C##", "C4", "♭", "Cé")) is none

test "an interval goes upward, into the next octave if it has to" {
  fifth = Interval.above(7, 7)
  expect "{fifth}" == "G-D" and fifth.semitones() == 7 and fifth.octaves_crossed() == 1
  expect Interval { from: 2, to: 7 }.semitones() == 5
}

expect circle_of_fifths().map(note_name).join(" ") == "Eb Bb F C G D A E B F# C# G#"
