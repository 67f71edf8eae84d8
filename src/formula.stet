// Products of primes and of the pitches of notes that are still unknown, each to a whole power.
import ./keyboard { Note }
import ./meaning { Candidate }
import ./primes { Product }

pub data Formula { notes: [Int; 12], known: Product }

// Something that a formula raises to a power.
pub type Base = note(Note) | prime(Int)

pub spec fn Formula.power(self, base: Base) -> Int {
  match base {
    :note(note) => @notes[note]
    :prime(prime) => @known.power(prime)
  }
}

// What the formula comes to in a tuning, as the exponent of the tuning's prime times its root.
pub spec fn Formula.value(self, tuning: Candidate) -> Int {
  opaque
  @value_of_notes(tuning, 12) + @known.power(tuning.prime) * tuning.root
}

spec fn Formula.value_of_notes(self, tuning: Candidate, count: Int) -> Int {
  require 0 <= count <= 12

  if count == 0 { return 0 }
  @value_of_notes(tuning, count - 1) + @notes[count - 1] * tuning.powers[count - 1]
}

pub fn Formula.of_note(note: Note) -> Formula {
  claim every base: Base {
    result.power(base) == if base == :note(note) { 1 } else { 0 }
  }

  claim every tuning: Candidate { result.value(tuning) == tuning.powers[note] }

  var notes = [0; 12]
  notes[note] = 1
  Formula { notes, known: Product.one() }
}

pub fn Formula.of_product(product: Product) -> Formula {
  claim every base: Base {
    result.power(base) == if base is :prime(prime) { product.power(prime) } else { 0 }
  }

  claim every tuning: Candidate {
    result.value(tuning) == product.power(tuning.prime) * tuning.root
  }

  Formula { notes: [0; 12], known: product }
}

// Returns a note whose pitch the formula depends on, or none if it's a known ratio.
pub fn Formula.unknown_note(self) -> Note? {
  claim if result is some(note) {
    @notes[note] != 0
  } else {
    every n in 0..12 { @notes[n] == 0 }
  }

  claim if result is none {
    every tuning: Candidate { @value(tuning) == @known.power(tuning.prime) * tuning.root }
  }

  for note in 0..12 {
    if @notes[note] != 0 { return note }
  }

  none
}

// Returns a^a_times * b^b_times.
pub fn combine(a: Formula, a_times: Int, b: Formula, b_times: Int) -> Formula {
  claim every base: Base {
    result.power(base) == a_times * a.power(base) + b_times * b.power(base)
  }

  claim every tuning: Candidate {
    result.value(tuning) == a_times * a.value(tuning) + b_times * b.value(tuning)
  } by {
    value_is_linear(tuning, result, 1, a, a_times, b, b_times)
  }

  var notes = [0; 12]
  for note in 0..12 {
    notes[note] = a_times * a.notes[note] + b_times * b.notes[note]
  }

  Formula { notes, known: primes.combine(a.known, a_times, b.known, b_times) }
}

// Takes a root that's known to come out whole.
pub fn Formula.whole_root(self, degree: Int) -> Formula {
  require degree > 0, every note in 0..12 { @notes[note] % degree == 0 }
  claim every base: Base { degree * result.power(base) == @power(base) }
  claim every tuning: Candidate { degree * result.value(tuning) == @value(tuning) } by {
    value_is_linear(tuning, result, degree, self, 1, self, 0)
  }

  var notes = [0; 12]
  for note in 0..12 { notes[note] = @notes[note] / degree }
  Formula { notes, known: @known.whole_root(degree) }
}

// If x^i = y^j * z^k holds power by power, it holds for their values in any tuning.
proof fn value_is_linear(
  tuning: Candidate,
  x: Formula,
  i: Int,
  y: Formula,
  j: Int,
  z: Formula,
  k: Int,
) {
  require every note in 0..12 { i * x.notes[note] == j * y.notes[note] + k * z.notes[note] }
  require i * x.known.power(tuning.prime)
    == j * y.known.power(tuning.prime) + k * z.known.power(tuning.prime)
  claim i * x.value(tuning) == j * y.value(tuning) + k * z.value(tuning)

  notes_are_linear(tuning, x, i, y, j, z, k, 12)
}

proof fn notes_are_linear(
  tuning: Candidate,
  x: Formula,
  i: Int,
  y: Formula,
  j: Int,
  z: Formula,
  k: Int,
  count: Int,
) {
  require 0 <= count <= 12
  require every note in 0..12 { i * x.notes[note] == j * y.notes[note] + k * z.notes[note] }
  claim i * x.value_of_notes(tuning, count)
    == j * y.value_of_notes(tuning, count) + k * z.value_of_notes(tuning, count)

  if count > 0 { notes_are_linear(tuning, x, i, y, j, z, k, count - 1) }
}
