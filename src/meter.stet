// The settings for an electronic tuner.
import unicode
import ./distances { distance, frequency, is_fixed, is_tied }
import ./keyboard { Note, note_name }
import ./meaning { Candidate }
import ./primes { Product, combine }
import ./ratio { Ratio }
import ./reference { Reference }
import ./tuning { Tuning }
import ./warnings
import ./wishes { Wish }

const key_of_a: Note = 9  // A meter is always calibrated to A.

// What the list says of a note.
type Row =
  | offset(Ratio)  // its pitch, divided by that of its key in equal temperament from A
  | no_offset      // it's fixed, but A is free
  | free

pub fn report(solved: Tuning, reference: Reference) -> Text {
  var rows = List<List<Text>>()
  for note in 0..12 {
    rows.push([note_name(note), row_of(solved, reference.note, note).cell()])
  }

  list = unicode.format_table(rows, [:left, :right])
  "{heading(solved, reference)}\n\n{list}{warnings.block(solved, reference)}"
}

fn heading(solved: Tuning, reference: Reference) -> Text {
  if frequency(solved, reference, key_of_a) is some(hertz) {
    "Set the meter to A = {hertz.to_fixed(2)} Hz. Offsets are in cents from equal temperament."
  } else {
    "The meter can't be set. A is free, since the wishes don't tie it to {note_name(reference.note)}."
  }
}

fn Row.cell(self) -> Text {
  match self {
    :offset(ratio) => with_sign(ratio.cents())
    :no_offset => "no offset"
    :free => "free"
  }
}

fn with_sign(cents: F64) -> Text {
  size = cents.abs().to_fixed(2)
  if size == "0.00" { size } else if cents > 0.0 { "+{size}" } else { "-{size}" }
}

// Rule 9: this takes just the reference's note, so the offsets never see its frequency.
fn row_of(solved: Tuning, reference_note: Note, note: Note) -> Row {
  // Rule 4: there's an offset just if the wishes fix both the note and A.
  claim (result is :free) == not is_tied(reference_note, note, solved)
  claim (result is :offset(_))
    == (is_tied(reference_note, note, solved) and is_tied(reference_note, 9, solved))

  // Rule 9, before any rounding.
  claim if result is :offset(ratio) { gives_pitch(ratio, note, solved.granted) }
  claim if note == 9 and result is :offset(ratio) { ratio.is_one() }

  if not is_fixed(solved, reference_note, note) { return :free }

  from_a = distance(solved, key_of_a, note) else return :no_offset
  :offset(from_a.times(equal_semitones(key_of_a - note)))
}

// In every tuning that grants the wishes, a note's pitch is A's, moved to its key by twelfths of an
// octave, and then by this offset. The exponents are given times twelve, and times both roots.
spec fn gives_pitch(offset: Ratio, note: Note, list: [Wish]) -> Bool {
  every tuning: Candidate {
    if tuning.grants(list) {
      equal_steps = if tuning.prime == 2 { (note - 9) * tuning.root } else { 0 }
      12 * offset.root * tuning.powers[note]
        == offset.root * (12 * tuning.powers[9] + equal_steps)
          + 12 * tuning.root * offset.product.power(tuning.prime)
    }
  }
}

fn equal_semitones(count: Int) -> Ratio {
  Ratio { product: combine(Product.octave(), count, Product.one(), 0), root: 12 }
}
