// Solves wishes for the twelve notes.
part proofs/tuning

import ./formula { Base, Formula, combine }
import ./keyboard { Interval, Note }
import ./meaning { Candidate, is_error, is_free, is_impossible, is_miss }
import ./pitches { Pitches }
import ./ratio { Ratio }
import ./wishes { Aim, Wish }

pub type Tuning {
  pub readonly granted: List<Wish>,
  pitches: Pitches,
  partners: Map<Int, Size>,  // for each line, where one of its `equal` wishes is in `granted`
}
  // The wishes hold, whatever the unknown notes are given.
  claim every base: Base { @pitches.column(base).grants(@granted) }
  // Nothing is assumed beyond the wishes: the formulas fit every tuning that grants them.
  claim every tuning: Candidate {
    if tuning.grants(@granted) { @pitches.describe(tuning) }
  }
  claim every line, at in @partners {
    at < @granted.size and @granted[at].kind == :equal and @granted[at].line == line
  }
  claim every wish in @granted {
    if wish.kind == :equal { @partners.has(wish.line) }
  }

// The wishes before position `at` can hold, but they leave that one too wide by `miss`.
pub data Clash { at: Size, miss: Ratio }

pub fn solve(list: [Wish]) -> Tuning {
  claim if succeeds { result.granted == list and not is_impossible(list) }
  claim if fails Clash { at, .. } {
    at < list.size and is_impossible(list[..at + 1]) and not is_impossible(list[..at])
  }

  claim if fails Clash { at, miss } { is_miss(miss, list[at], list[..at]) and not miss.is_one() }

  var tuning = Tuning { granted: [], pitches: Pitches.unknown(), partners: Map() }
  for at, wish in list {
    proof is_possible(tuning)
    if tuning.grant(wish) is some(miss) { fail Clash { at, miss } }
  }

  proof is_possible(tuning)
  tuning
}

// Adds a wish. If it can't hold beside the others, this returns how much it misses by.
fn Tuning.grant(edit self, wish: Wish) -> Ratio? {
  claim if result is none {
    @granted == old @granted + [wish]
  } else {
    is_impossible(old @granted + [wish])
  }

  claim if result is some(miss) { is_miss(miss, wish, old @granted) and not miss.is_one() }

  // The first `equal` wish of a line is its own partner, and so asks for nothing.
  partner = if @partners.get(wish.line) is some(at) { @granted[at] } else { wish }
  gap = gap_of(@pitches, wish, partner)
  prove every tuning: Candidate {
    tuning.grants(@granted + [wish])
      == (tuning.grants(@granted) and gap_in(tuning, wish, partner) == 0)
  } by {
    grants_one_more(tuning, @granted, wish, partner)
  }

  if gap.unknown_note() is some(note) {
    narrowed = @pitches.eliminate(note, gap)
    prove every base: Base { narrowed.column(base).grants(@granted + [wish]) } by {
      keeps_wishes(@pitches, narrowed, note, gap, base, @granted)
      closes_gap(@pitches, narrowed, note, gap, base, wish, partner)
    }

    @pitches = narrowed
  } else if not gap.known.is_one() {
    miss = Ratio { product: gap.known, root: @pitches.root }
    prove any prime: Int { gap_in(@pitches.column(:prime(prime)), wish, partner) != 0 }
    proof gap_is_miss(miss, wish, partner, @granted)
    return miss
  }

  if wish.kind == :equal { @partners[wish.line] = @granted.size }
  @granted.push(wish)
  none
}

// Returns what has to be 1 for a wish to hold.
fn gap_of(known: Pitches, wish: Wish, partner: Wish) -> Formula {
  claim every base: Base {
    result.power(base) == gap_in(known.column(base), wish, partner)
  }

  claim every tuning: Candidate {
    if known.describe(tuning) {
      result.value(tuning) == known.root * gap_in(tuning, wish, partner)
    }
  }

  match wish.kind {
    :pure => known.error(wish.aim)
    :equal => combine(known.error(wish.aim), 1, known.error(partner.aim), -1)
  }
}

// Returns an interval's exact ratio, or none if the wishes leave it free.
pub fn Tuning.size(self, interval: Interval) -> Ratio? {
  claim (result is none) == is_free(interval, @granted)
  claim if result is some(size) {
    every tuning: Candidate {
      if tuning.grants(@granted) {
        size.product.power(tuning.prime) * tuning.root == size.root * tuning.size(interval)
      }
    }
  }

  @settled(@pitches.size(interval))
}

// Returns an interval's ratio divided by its pure one, or none if the wishes leave it free.
pub fn Tuning.error(self, aim: Aim) -> Ratio? {
  claim (result is none) == is_free(aim.interval, @granted)
  claim if result is some(error) { is_error(error, aim, @granted) }

  @settled(@pitches.error(aim))
}

// Rule 3: whether the wishes make an interval exactly pure. This looks at exponents alone.
pub fn Tuning.is_pure(self, aim: Aim) -> Bool {
  claim result == meaning.is_pure(aim, @granted)

  proof error_by_columns(self, aim)
  @error(aim) is some(error) and error.is_one()
}

fn Tuning.settled(self, size: Formula) -> Ratio? {
  claim if result is none {
    any note in 0..12 { size.power(:note(note)) != 0 }
  }

  if size.unknown_note() is not none { return none }
  Ratio { product: size.known, root: @pitches.root }
}

// Some tuning grants the wishes, so what's claimed of all such tunings isn't empty.
pub proof fn is_possible(tuning: Tuning) {
  claim not is_impossible(tuning.granted)

  prove every prime: Int { tuning.pitches.column(:prime(prime)).grants(tuning.granted) }
}

// Rule 1, as the report sees it: a pure wish has no error, and partners have the same one.
pub proof fn wishes_hold(tuning: Tuning, wish: Wish, other: Wish) {
  require tuning.granted.has(wish), tuning.granted.has(other)
  claim if wish.kind == :pure { tuning.error(wish.aim) is some(error) and error.is_one() }
  claim if wish.kind == :equal and other.kind == :equal and wish.line == other.line {
    if tuning.error(wish.aim) is some(error) {
      tuning.error(other.aim) is some(same) and error.equals(same)
    }
  }

  error_by_columns(tuning, wish.aim)
  error_by_columns(tuning, other.aim)
  if wish.shares_error_with(other) {
    prove every base: Base {
      tuning.pitches.column(base).error(wish.aim) == tuning.pitches.column(base).error(other.aim)
    }
  }
}

// Rule 2: an interval and its inversion make exactly an octave.
pub proof fn octaves_are_pure(tuning: Tuning, low: Note, high: Note) {
  require low != high
  claim if tuning.size(Interval { from: low, to: high }) is some(up) {
    tuning.size(Interval { from: high, to: low }) is some(rest)
      and rest.root == up.root
      and every prime: Int {
        up.product.power(prime) + rest.product.power(prime) == if prime == 2 { up.root } else { 0 }
      }
  }

  size_by_columns(tuning, Interval { from: low, to: high })
}

// Rule 2: if the wishes fix all twelve fifths, the ratios that `size` returns for them multiply to
// exactly seven octaves.
pub proof fn solved_fifths_make_seven_octaves(tuning: Tuning, fifths: [Ratio]) {
  require fifths.size == 12
  require every from in 0..12 { tuning.size(Interval.above(from, 7)) == fifths[from] }
  claim every fifth in fifths { fifth.root == fifths[0].root }
  claim every prime: Int {
    fifths.sum(fifth => fifth.product.power(prime))
      == if prime == 2 { 7 * fifths[0].root } else { 0 }
  } by {
    spec column = tuning.pitches.column(:prime(prime))
    prove every from in 0..12 {
      fifths[from].product.power(prime) == column.size(Interval.above(from, 7))
    }

    fifths_make_seven_octaves(column)
  }

  prove every from in 0..12 {
    fifths[from].root == tuning.pitches.root and every prime: Int {
      fifths[from].product.power(prime)
        == tuning.pitches.column(:prime(prime)).size(Interval.above(from, 7))
    }
  } by {
    size_by_columns(tuning, Interval.above(from, 7))
  }
}

// Rule 2 for any tuning at all, and so for whatever the free fifths are later given.
pub proof fn fifths_make_seven_octaves(tuning: Candidate) {
  claim range_list(0, 12).sum(from => tuning.size(Interval.above(from, 7)))
    == if tuning.prime == 2 { 7 * tuning.root } else { 0 }
}
