// A formula for each of the twelve notes, in terms of the notes that are still unknown.
import ./formula { Base, Formula, combine }
import ./keyboard { Interval, Note }
import ./meaning { Candidate }
import ./primes { Product }
import ./ratio { Root }
import ./wishes { Aim }

// A note's pitch is the `root`th root of its formula, and so are the sizes and errors below.
pub data Pitches { formulas: List<Formula>, root: Root } where formulas.size == 12

// The formulas are true of this tuning.
pub spec fn Pitches.describe(self, tuning: Candidate) -> Bool {
  every note in 0..12 { @formulas[note].value(tuning) == @root * tuning.powers[note] }
}

// The powers of one base in all twelve formulas. For a prime, that's its part in the tuning that
// has every unknown at 1. For an unknown, it's how the notes move when that one does.
pub spec fn Pitches.column(self, base: Base) -> Candidate {
  powers = @formulas.map(each_formula => each_formula.power(base))
  match base {
    :prime(prime) => Candidate { prime, root: @root, powers }
    :note(_) => Candidate { prime: 0, root: 0, powers }
  }
}

pub fn Pitches.unknown() -> Pitches {
  claim every tuning: Candidate { result.describe(tuning) }

  var formulas = List<Formula>()
  for note in 0..12 { formulas.push(Formula.of_note(note)) }
  Pitches { formulas, root: 1 }
}

pub fn Pitches.size(self, interval: Interval) -> Formula {
  claim every base: Base { result.power(base) == @column(base).size(interval) }
  claim every tuning: Candidate {
    if @describe(tuning) { result.value(tuning) == @root * tuning.size(interval) }
  }

  step = combine(@formulas[interval.to], 1, @formulas[interval.from], -1)
  combine(step, 1, Formula.of_product(Product.octave()), @root * interval.octaves_crossed())
}

pub fn Pitches.error(self, aim: Aim) -> Formula {
  claim every base: Base { result.power(base) == @column(base).error(aim) }
  claim every tuning: Candidate {
    if @describe(tuning) { result.value(tuning) == @root * tuning.error(aim) }
  }

  combine(@size(aim.interval), 1, Formula.of_product(aim.pure), 0 - @root)
}

// Solves `gap = 1` for the unknown `note`, and puts the answer into every formula.
//
// This is a step of Bareiss's fraction-free elimination. If `gap` is an error or a quotient of two,
// the root by which it divides comes out whole, and the new root and the notes' powers are minors
// of the wishes' matrix. That has rank 11 at most and rows no longer than the square root of 8, so
// they stay below 100,000 however many wishes there are.
pub fn Pitches.eliminate(self, note: Note, gap: Formula) -> Pitches {
  require gap.notes[note] != 0
  claim every tuning: Candidate {
    if @describe(tuning) and gap.value(tuning) == 0 { result.describe(tuning) }
  }

  claim every base: Base, aim: Aim { is_eliminated(self, result, note, gap, base, aim) } by {
    errors_follow_formulas(self, result, note, gap, base, aim)
  }

  claim result.root == gap.notes[note].abs()

  root = gap.notes[note].abs()
  sign = gap.notes[note].sign()
  var formulas = List<Formula>()
  for at, before in @formulas {
    invariant formulas.size == at
    invariant every done in 0..at {
      every base: Base {
        @root * formulas[done].power(base)
          == root * @formulas[done].power(base)
            - sign * @formulas[done].notes[note] * gap.power(base)
      }
    }

    invariant every done in 0..at {
      every tuning: Candidate {
        if @describe(tuning) and gap.value(tuning) == 0 {
          formulas[done].value(tuning) == root * tuning.powers[done]
        }
      }
    }

    formulas.push(combine(before, root, gap, 0 - sign * before.notes[note]).whole_root(@root))
  }

  Pitches { formulas, root }
}

// How an error's power of one base changes when `note` is eliminated.
pub spec fn is_eliminated(
  before: Pitches,
  after: Pitches,
  note: Note,
  gap: Formula,
  base: Base,
  aim: Aim,
) -> Bool {
  before.root * after.column(base).error(aim)
    == after.root * before.column(base).error(aim)
      - gap.notes[note].sign() * before.column(:note(note)).error(aim) * gap.power(base)
}

proof fn errors_follow_formulas(
  before: Pitches,
  after: Pitches,
  note: Note,
  gap: Formula,
  base: Base,
  aim: Aim,
) {
  require every other in 0..12 {
    before.root * after.formulas[other].power(base)
      == after.root * before.formulas[other].power(base)
        - gap.notes[note].sign() * before.formulas[other].notes[note] * gap.power(base)
  }

  claim is_eliminated(before, after, note, gap, base, aim)
}
