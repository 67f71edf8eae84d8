// The twelve keys of an octave, and the intervals between them.

// A key, counted in semitones above C. It stands for that key in every octave, so no tuning can
// give an octave any ratio but 2/1. Keys with two names, such as G# and Ab, are one note.
pub type Note = Int where 0 <= it < 12

pub const middle_c: Note = 0

const names: List<Text> = ["C", "C#", "D", "Eb", "E", "F", "F#", "G", "G#", "A", "Bb", "B"]

pub fn note_name(note: Note) -> Text { names[note] }

// Reads a capital letter, which may be followed by one sharp or flat.
pub fn parse_note(text: Str) -> Note? {
  letter = try text.get(0)
  natural = try names.find_where(name => name.bytes == [letter])
  accidental = match text[1..] {
    "" => 0
    "#" | "♯" => 1
    "b" | "♭" => -1
    else => return none
  }

  (natural + accidental).floor_mod(12)
}

// The step up from one key to the nearest `to` above it. If the two are the same, it's a unison.
pub data Interval { from: Note, to: Note }

pub Interval is Shown {
  fn text(self) -> Text { "{note_name(@from)}-{note_name(@to)}" }
}

pub fn Interval.above(from: Note, semitones: Note) -> Interval {
  Interval { from, to: (from + semitones) % 12 }
}

pub fn Interval.semitones(self) -> Note { (@to - @from).floor_mod(12) }

// Returns 1 if the interval reaches past B into the next octave, and otherwise 0.
pub fn Interval.octaves_crossed(self) -> Int {
  claim 12 * result + @to == @from + @semitones()

  if @to < @from { 1 } else { 0 }
}

// The twelve notes in the order that tuners lay out their fifths, from Eb round to G#.
pub fn circle_of_fifths() -> List<Note> { List.filled_by(12, step => (3 + 7 * step) % 12) }
