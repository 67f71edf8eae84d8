// The lemmas behind the solver's claims.
part of tuning

spec fn gap_in(tuning: Candidate, wish: Wish, partner: Wish) -> Int {
  match wish.kind {
    :pure => tuning.error(wish.aim)
    :equal => tuning.error(wish.aim) - tuning.error(partner.aim)
  }
}

// An `equal` wish needs comparing with only one other of its line, since those agree already.
proof fn grants_one_more(tuning: Candidate, list: [Wish], wish: Wish, partner: Wish) {
  require if wish.kind == :equal {
    if list.any(other => other.shares_error_with(wish)) {
      list.has(partner) and partner.shares_error_with(wish)
    } else {
      partner == wish
    }
  }

  claim tuning.grants(list + [wish]) == (tuning.grants(list) and gap_in(tuning, wish, partner) == 0)
}

proof fn gap_is_miss(miss: Ratio, wish: Wish, partner: Wish, list: [Wish]) {
  require if wish.kind == :equal { list.has(partner) and partner.shares_error_with(wish) }
  require every tuning: Candidate {
    if tuning.grants(list) { tuning.agrees(miss, gap_in(tuning, wish, partner)) }
  }

  claim is_miss(miss, wish, list)
}

proof fn keeps_wishes(
  before: Pitches,
  after: Pitches,
  note: Note,
  gap: Formula,
  base: Base,
  list: [Wish],
) {
  require every aim: Aim { pitches.is_eliminated(before, after, note, gap, base, aim) }
  require before.column(base).grants(list), before.column(:note(note)).grants(list)
  claim after.column(base).grants(list)
}

proof fn closes_gap(
  before: Pitches,
  after: Pitches,
  note: Note,
  gap: Formula,
  base: Base,
  wish: Wish,
  partner: Wish,
) {
  require pitches.is_eliminated(before, after, note, gap, base, wish.aim)
  require pitches.is_eliminated(before, after, note, gap, base, partner.aim)
  require gap.power(base) == gap_in(before.column(base), wish, partner)
  require gap.notes[note] == gap_in(before.column(:note(note)), wish, partner)
  require after.root == gap.notes[note].abs()
  claim gap_in(after.column(base), wish, partner) == 0
}

proof fn size_by_columns(tuning: Tuning, interval: Interval) {
  claim if tuning.size(interval) is some(size) {
    size.root == tuning.pitches.root
      and every note in 0..12 { tuning.pitches.column(:note(note)).size(interval) == 0 }
      and every prime: Int {
        size.product.power(prime) == tuning.pitches.column(:prime(prime)).size(interval)
      }
  } else {
    any note in 0..12 { tuning.pitches.column(:note(note)).size(interval) != 0 }
  }
}

proof fn error_by_columns(tuning: Tuning, aim: Aim) {
  claim if tuning.error(aim) is some(error) {
    error.root == tuning.pitches.root
      and every note in 0..12 { tuning.pitches.column(:note(note)).error(aim) == 0 }
      and every prime: Int {
        error.product.power(prime) == tuning.pitches.column(:prime(prime)).error(aim)
      }
  } else {
    any note in 0..12 { tuning.pitches.column(:note(note)).error(aim) != 0 }
  }

  error = tuning.pitches.error(aim)
  prove every prime: Int { error.power(:prime(prime)) == error.known.power(prime) }
}
