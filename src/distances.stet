// Which notes a tuning ties together, how far apart they are, and so what frequencies they have.
import ./keyboard { Interval, Note }
import ./meaning { is_distance, is_free }
import ./ratio { Ratio }
import ./reference { Reference }
import ./tuning { Tuning }

// Neither note can be moved without the other.
pub spec fn is_tied(from: Note, to: Note, solved: Tuning) -> Bool {
  not is_free(Interval { from, to }, solved.granted)
}

// Whether the wishes fix a note's distance from the reference. If they don't, the note is free.
pub fn is_fixed(solved: Tuning, reference_note: Note, note: Note) -> Bool {
  claim result == is_tied(reference_note, note, solved)

  solved.size(Interval { from: reference_note, to: note }) is not none
}

// Returns the ratio of one note's pitch to another's in the same octave, which may be below 1.
pub fn distance(solved: Tuning, from: Note, to: Note) -> Ratio? {
  claim (result is not none) == is_tied(from, to, solved)
  claim if result is some(ratio) { is_distance(ratio, from, to, solved.granted) }
  claim if from == to { result is some(ratio) and ratio.is_one() }

  proof tuning.is_possible(solved)
  size = try solved.size(Interval { from: min(from, to), to: max(from, to) })
  if from <= to { size } else { size.inverse() }
}

// Returns a note's approximate frequency in the octave from middle C upward.
pub fn frequency(solved: Tuning, reference: Reference, note: Note) -> F64? {
  claim (result is not none) == is_tied(reference.note, note, solved)

  from_reference = try distance(solved, reference.note, note)
  reference.hertz * F64(2).pow(from_reference.cents() / 1200.0)
}
