// How far the fifths and thirds are from pure, and where the leftover error goes.
part proofs/intervals

import unicode
import ./amounts
import ./fraction { PureRatio }
import ./keyboard { Interval, Note, circle_of_fifths, note_name }
import ./meaning { Candidate, is_error, is_free, is_impossible, is_one, is_pure }
import ./primes { Product }
import ./ratio { Ratio }
import ./tuning { Tuning }
import ./wishes { Aim, Wish }

table Family  | title: Str    | semitones: Note {
  fifth       | "Fifth"       | 7
  major_third | "Major third" | 4
  minor_third | "Minor third" | 3
}

fn Family.ratio(self) -> PureRatio {
  wishes.usual_ratio(@semitones) else panic("these have usual ratios")
}

fn Family.pure(self) -> Product { fraction.in_primes(@ratio()) }

fn Family.aim(self, from: Note) -> Aim { Aim(Interval.above(from, @semitones), @ratio()) }

// All twelve, in the order of the circle of fifths.
fn Family.aims(self) -> List<Aim> {
  claim result.size == 12
  claim every step, aim in result {
    aim.interval == Interval.above((3 + 7 * step) % 12, @semitones) and aim.pure == @pure()
  }

  var aims = List<Aim>()
  for from in circle_of_fifths() { aims.push(@aim(from)) }
  aims
}

pub fn report(solved: Tuning) -> Text {
  sections = [error_table(solved), leftover(solved), shared_errors(solved), worst(solved)]
  sections.filter(section => not section.is_empty()).join("\n")
}

fn error_table(solved: Tuning) -> Text {
  var rows: List<List<Text>> = [["From"] + Family.all.map(family => "{family.title}")]
  for from in circle_of_fifths() {
    rows.push([note_name(from)] + Family.all.map(family => cell(solved, family.aim(from))))
  }

  "Cents from pure, where + is wide and - is narrow:\n\n"
    + unicode.format_table(rows, [:left, :right, :right, :right])
}

fn cell(solved: Tuning, aim: Aim) -> Text {
  claim (result == "pure") == is_pure(aim, solved.granted)
  claim (result == "free") == is_free(aim.interval, solved.granted)

  if solved.is_pure(aim) { return "pure" }
  if solved.error(aim) is some(error) { amounts.brief(error) } else { "free" }
}

// Intervals that have exactly the same error.
data Group { error: Ratio, members: List<Aim> }

// A heading, with the intervals that it's about on a line below it.
fn listing(heading: Str, members: [Aim]) -> Text {
  "  {heading}:\n    {members.map(aim => "{aim.interval}").join(" ")}\n"
}

// A family's twelve intervals. The groups are in order from the worst to the best.
data Survey { groups: List<Group>, free: List<Aim> }

fn survey(solved: Tuning, family: Family) -> Survey {
  claim result.free == free_among(family.aims(), solved)
  claim every aim in family.aims() {
    is_free(aim.interval, solved.granted) or any group in result.groups { group.members.has(aim) }
  }

  claim every group in result.groups, aim in group.members { family.aims().has(aim) }

  // Rule 3: an interval is listed under its own exact error, and so under "pure" just if it is.
  claim every group in result.groups { group.is_true_of(solved) }

  aims = family.aims()
  var groups = List<Group>(), free = List<Aim>()
  for done, aim in aims {
    invariant free == free_among(aims[..done], solved)
    invariant every earlier in aims[..done] {
      is_free(earlier.interval, solved.granted)
        or any group in groups { group.members.has(earlier) }
    }

    error = solved.error(aim) else {
      free.push(aim)
      continue
    }

    proof tuning.is_possible(solved)
    proof pure_means_no_error(solved, error, aim)
    if groups.find_where(group => group.error.equals(error)) is some(at) {
      proof equal_errors_are_alike(groups[at].error, error, aim, solved.granted)
      groups[at].members.push(aim)
    } else {
      groups.push(Group { error, members: [aim] })
    }
  }

  groups.sort_with((a, b) => a.error.is_further_from_one(b.error))
  Survey { groups, free }
}

spec fn Group.is_true_of(self, solved: Tuning) -> Bool {
  @members.size > 0 and every aim in @members {
    is_error(@error, aim, solved.granted) and is_one(@error) == is_pure(aim, solved.granted)
  }
}

// The errors of all twelve fifths together: seven octaves, divided by twelve pure fifths.
fn total_error() -> Ratio {
  Ratio { product: primes.combine(Product.octave(), 7, Family.fifth.pure(), -12) }
}

// What the fifths that are fixed leave for the free ones.
fn remainder(solved: Tuning) -> Ratio {
  // Rule 2: however the free fifths are tuned, their errors come to exactly this.
  claim every tuning: Candidate {
    if tuning.grants(solved.granted) {
      tuning.agrees(result, total_of(tuning, free_among(Family.fifth.aims(), solved)))
    }
  }

  fifths = Family.fifth.aims()
  var rest = total_error()
  prove every tuning: Candidate { tuning.agrees(rest, total_of(tuning, fifths)) } by {
    chain_of_fifths(tuning, fifths, Family.fifth.pure(), 12)
  }

  for at, aim in fifths {
    invariant every tuning: Candidate {
      if tuning.grants(solved.granted) {
        tuning.agrees(rest, left_after(tuning, fifths, at, solved))
      }
    }

    // This step keeps the proof quick.
    prove every tuning: Candidate {
      left_after(tuning, fifths, at + 1, solved)
        == left_after(tuning, fifths, at, solved)
          - if is_free(aim.interval, solved.granted) { 0 } else { tuning.error(aim) }
    }

    error = solved.error(aim) else continue
    undone = error.inverse()
    less = rest.times(undone)
    prove every tuning: Candidate {
      if tuning.grants(solved.granted) {
        tuning.agrees(less, left_after(tuning, fifths, at, solved) - tuning.error(aim))
      }
    } by {
      spec left = left_after(tuning, fifths, at, solved)
      product_agrees(tuning, rest, left, undone, 0 - tuning.error(aim), less)
    }

    rest = less
  }

  rest
}

spec fn free_among(aims: [Aim], solved: Tuning) -> List<Aim> {
  aims.filter(aim => is_free(aim.interval, solved.granted))
}

// The errors of these intervals together, in a tuning.
spec fn total_of(tuning: Candidate, aims: [Aim]) -> Int { aims.sum(aim => tuning.error(aim)) }

fn leftover(solved: Tuning) -> Text {
  fifths = survey(solved, :fifth)
  var text = "Twelve fifths make exactly seven octaves, so together they're\n"
    + "{amounts.describe(total_error())}. Each one's part of that:\n"
  for group in fifths.groups {
    text += listing(amounts.describe(group.error), group.members)
  }

  if not fifths.free.is_empty() {
    text += listing("free, but together {amounts.describe(remainder(solved))}", fifths.free)
  }

  text
}

// What an `equal` line came to. The error is none if it's free.
data Share { line: Int, error: Ratio? }

fn shares(solved: Tuning) -> List<Share> {
  claim every wish in solved.granted {
    if wish.kind == :equal {
      any share in result { share.line == wish.line }
    }
  }

  // Rule 1: it's the error of every interval on the line, measured from the ratio that she gave it.
  claim every share in result { share.is_true_of(solved.granted) }

  var found = List<Share>()
  for wish in solved.granted {
    if wish.kind != :equal or found.last()?.line == wish.line { continue }
    found.push(Share { line: wish.line, error: solved.error(wish.aim) })
  }

  found
}

spec fn Share.is_true_of(self, list: [Wish]) -> Bool {
  every wish in list {
    if wish.kind == :equal and wish.line == @line {
      if @error is some(error) {
        is_error(error, wish.aim, list)
      } else {
        is_free(wish.aim.interval, list)
      }
    }
  }
}

fn shared_errors(solved: Tuning) -> Text {
  var text = ""
  for share in shares(solved) {
    outcome = if share.error is some(error) { "each {amounts.describe(error)}" } else { "free" }
    text += "  line {share.line}: {outcome}\n"
  }

  if text.is_empty() { "" } else { "The errors that you asked to share:\n{text}" }
}

// Takes groups that are in order from the worst to the best, and returns the first with its ties.
fn worst_of(groups: [Group]) -> List<Group> {
  claim result.is_empty() == every group in groups { is_one(group.error) }
  claim every group in result { groups.has(group) and not is_one(group.error) }
  claim if groups.first_where(group => not is_one(group.error)) is some(top) {
    (every group in result { group.error.is_as_far_from_one(top.error) })
      and every group in groups {
        if group.error.is_as_far_from_one(top.error) { result.has(group) }
      }
  }

  top = groups.first_where(group => not group.error.is_one()) else return []

  // An interval that's as wide as another is narrow is just as bad.
  groups.filter(group => group.error.is_as_far_from_one(top.error))
}

fn worst(solved: Tuning) -> Text {
  var text = "", has_free = false
  for family in Family.all {
    found = survey(solved, family)
    if not found.free.is_empty() { has_free = true }
    for group in worst_of(found.groups) {
      text += listing("{family.title}, {amounts.describe(group.error)}", group.members)
    }
  }

  heading = if has_free {
    "The worst intervals, of those that aren't free:"
  } else {
    "The worst intervals:"
  }

  "{heading}\n{if text.is_empty() { "  none\n" } else { text }}"
}
