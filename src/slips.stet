// Warnings about what a sheet says, but she may not have meant. It's still solved as written.
import ./keyboard { Note, note_name }
import ./sheet { Reference, concert_pitch }
import ./wishes { Wish }

// A pitch that's half an octave or more from its key's usual one may belong to another octave.
pub fn pitch_warning(reference: Reference) -> Text {
  Reference { note, hertz } = reference
  if usual_hertz(note - 6) < hertz < usual_hertz(note + 6) { return "" }

  "Warning: {note_name(note)} at {hertz} Hz is far from its usual {usual_hertz(note).to_fixed(2)} Hz "
    + "in the octave from middle C.\n"
}

// The equal-tempered frequency of the key that's this many semitones above middle C. It's exact for
// every A, and so for Eb's two limits, which are the only ones that a pitch can be exactly on.
fn usual_hertz(key: Int) -> F64 {
  concert_pitch.hertz * F64(2).pow(F64(key - concert_pitch.note) / 12.0)
}

// An `equal` line that mixes, say, fifths with fourths may have had some fifths written downward.
pub fn mix_warnings(list: [Wish]) -> Text {
  var text = ""
  for mix in mixes(list) {
    (first, second) = (list[mix.first], list[mix.second])
    text += "Warning: line {first.line} mixes {first.name()} with {second.name()}. Intervals go up, "
      + "so narrowing {second.name()} widens {second.names.1}-{second.names.0}.\n"
  }

  text
}

// The positions of two wishes on one `equal` line, such as a fifth and a fourth, whose semitones
// differ and make an octave.
data Mix { first: Size, second: Size }

// Returns the earliest mix of each line that has one, in the sheet's order.
fn mixes(list: [Wish]) -> List<Mix> {
  var found = List<Mix>(), mixed_lines = Set<Int>()
  var earliest = Map<(Int, Note), Size>()  // where each line first has each number of semitones
  for at, wish in list {
    semitones = wish.aim.interval.semitones()
    turned = (12 - semitones) % 12
    if wish.kind != :equal or turned == semitones or mixed_lines.has(wish.line) { continue }

    if earliest.get((wish.line, turned)) is some(first) {
      found.push(Mix { first, second: at })
      mixed_lines.add(wish.line)
    } else if not earliest.has((wish.line, semitones)) {
      earliest[(wish.line, semitones)] = at
    }
  }

  found
}
