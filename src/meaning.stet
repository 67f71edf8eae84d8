// What it means for a tuning to grant wishes. The solver's claims are stated in these words, which
// use nothing of the solver's.
//
// Two products of primes are equal just if each prime has the same exponent in both. So a tuning
// grants a wish just if it does so for each prime, and the claims look at one prime at a time.
import ./keyboard { Interval, Note }
import ./ratio { Ratio }
import ./wishes { Aim, Wish }

// One prime's part in any tuning at all: its exponent in a note's pitch is `powers[note] / root`.
//
// With a root of 0, octaves and pure ratios drop out below. `powers` is then a way to move the
// notes, which "grants" wishes if it can be added to any tuning without breaking them.
pub spec data Candidate { prime: Int, root: Int, powers: List<Int> }
  where powers.size == 12 and Int.min_value() <= prime <= Int.max_value()

// The exponent of the prime in an interval's ratio, times the root.
pub spec fn Candidate.size(self, interval: Interval) -> Int {
  octave = if interval.to < interval.from and @prime == 2 { @root } else { 0 }
  @powers[interval.to] - @powers[interval.from] + octave
}

pub spec fn Candidate.error(self, aim: Aim) -> Int {
  @size(aim.interval) - @root * aim.pure.power(@prime)
}

// A ratio has this exponent of the tuning's prime, which is given times the root, as above.
pub spec fn Candidate.agrees(self, ratio: Ratio, exponent: Int) -> Bool {
  ratio.product.power(@prime) * @root == ratio.root * exponent
}

pub spec fn Candidate.grants(self, list: [Wish]) -> Bool {
  every wish in list {
    match wish.kind {
      :pure => @error(wish.aim) == 0
      :equal => every other in list {
        if other.kind == :equal and other.line == wish.line {
          @error(other.aim) == @error(wish.aim)
        }
      }
    }
  }
}

// In every tuning that grants the wishes, one note's pitch is this ratio times another's, where
// both are in the octave from C upward.
pub spec fn is_distance(ratio: Ratio, from: Note, to: Note, list: [Wish]) -> Bool {
  every tuning: Candidate {
    if tuning.grants(list) {
      tuning.agrees(ratio, tuning.powers[to] - tuning.powers[from])
    }
  }
}

// In every tuning that grants the wishes, an interval's ratio is this one times its pure one.
pub spec fn is_error(ratio: Ratio, aim: Aim, list: [Wish]) -> Bool {
  every tuning: Candidate {
    if tuning.grants(list) { tuning.agrees(ratio, tuning.error(aim)) }
  }
}

// The interval has no error in any tuning that grants the wishes.
pub spec fn is_pure(aim: Aim, list: [Wish]) -> Bool {
  every tuning: Candidate {
    if tuning.grants(list) { tuning.error(aim) == 0 }
  }
}

pub spec fn is_one(ratio: Ratio) -> Bool {
  every prime: Int { ratio.product.power(prime) == 0 }
}

// In every tuning that grants the others, this ratio is how much too wide the wish's interval is:
// for a `pure` wish its error, and for an `equal` one its error divided by that of any other on its
// line.
pub spec fn is_miss(ratio: Ratio, wish: Wish, others: [Wish]) -> Bool {
  opaque
  match wish.kind {
    :pure => every tuning: Candidate {
      if tuning.grants(others) { tuning.agrees(ratio, tuning.error(wish.aim)) }
    }
    :equal => others.any(other => other.shares_error_with(wish))
      and every other in others, tuning: Candidate {
        if other.shares_error_with(wish) and tuning.grants(others) {
          tuning.agrees(ratio, tuning.error(wish.aim) - tuning.error(other.aim))
        }
      }
  }
}

// No tuning grants all of these wishes, because some prime's exponents can't be made to fit.
pub spec fn is_impossible(list: [Wish]) -> Bool {
  any prime: Int {
    every tuning: Candidate {
      if tuning.prime == prime and tuning.root > 0 { not tuning.grants(list) }
    }
  }
}

// The notes can be moved in a way that changes this interval and keeps all of these wishes.
pub spec fn is_free(interval: Interval, list: [Wish]) -> Bool {
  any move: Candidate {
    move.root == 0 and move.grants(list) and move.size(interval) != 0
  }
}

// Asking for more never makes wishes possible.
pub proof fn stays_impossible(fewer: [Wish], more: [Wish]) {
  require every wish in fewer { more.has(wish) }
  claim if is_impossible(fewer) { is_impossible(more) }

  prove every tuning: Candidate {
    if tuning.grants(more) { tuning.grants(fewer) }
  }
}
