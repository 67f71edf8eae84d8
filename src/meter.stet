// The settings for an electronic tuner.
import ./keyboard { Note }
import ./primes { Product, combine }
import ./ratio { Ratio }
import ./scale
import ./tuning { Tuning }

const key_of_a: Note = 9  // A meter is always calibrated to A.

// What the list says of a note.
type Row =
  | offset(Ratio)  // its pitch, divided by that of its key in equal temperament from A
  | no_offset      // it's fixed, but A is free
  | free

// `anchor` is the note whose pitch is given. Rule 11: the offsets never see its frequency.
fn row_of(solved: Tuning, anchor: Note, note: Note) -> Row {
  if scale.distance(solved, anchor, note) is none { return :free }

  from_a = scale.distance(solved, key_of_a, note) else return :no_offset
  :offset(from_a.times(equal_semitones(key_of_a - note)))
}

fn equal_semitones(count: Int) -> Ratio {
  Ratio { product: combine(Product.octave(), count, Product.one(), 0), root: 12 }
}
