// The tuner's order of work.
import ./distances { frequency, is_fixed, is_tied }
import ./keyboard { Note, note_name }
import ./pairs { Beats, Pair }
import ./reference { Reference }
import ./remarks
import ./tuning { Tuning }

// Sets a note by a pair, or by its frequency if it has none. The pairs all lead to that note.
data Step { note: Note, by_ear: Pair?, checks: List<Pair> }

spec fn Step.listens_to(self, pair: Pair) -> Bool { @by_ear == pair or @checks.has(pair) }

pub fn report(solved: Tuning, reference: Reference) -> Text {
  var text = "Notes are in the octave from middle C. Beats are per second.\n\n"
  for step in steps_for(solved, reference) {
    name = note_name(step.note)
    if step.by_ear is some(pair) {
      text += "Set {name} from {note_name(pair.from)}, {pair.ratio}: {instruction(pair)}\n"
    } else {
      hertz = frequency(solved, reference, step.note) else panic("no free note is set")
      text += "Set {name} to {hertz.to_fixed(2)} Hz\n"
    }

    for check in step.checks {
      text += "  check with {note_name(check.from)}, {check.ratio}: {describe(check.beats)}\n"
    }
  }

  text + remarks.after_notes(solved, reference)
}

// The tuner starts with the pair beatless. Raising its right note widens it, as does lowering its
// left one.
fn instruction(pair: Pair) -> Text {
  claim (result == "pure") == (pair.beats is :pure)

  :counted(_, is_wide) = pair.beats else return describe(pair.beats)
  move = if is_wide == (pair.to > pair.from) { "raise" } else { "lower" }
  "{move} to {describe(pair.beats)}"
}

fn describe(beats: Beats) -> Text {
  claim (result == "pure") == (beats is :pure)

  match beats {
    :pure => "pure"
    :slight => "under 0.01 beats"
    :counted(rate, is_wide) =>
      "{rate / 100}.{(rate % 100).zero_pad(2)} beats ({if is_wide { "wide" } else { "narrow" }})"
  }
}

fn steps_for(solved: Tuning, reference: Reference) -> List<Step> {
  // Rule 8: the notes that aren't free are set once each, beginning with the reference.
  claim result.size > 0 and result[0].note == reference.note
  claim every note in 0..12 {
    result.count(step => step.note == note)
      == if is_tied(reference.note, note, solved) { 1 } else { 0 }
  }

  // Rules 3 and 8: a step and its checks use only notes that are set, and tell the truth on purity.
  claim is_workable(result)
  claim every step in result, pair: Pair {
    if step.listens_to(pair) { pair.is_true_of(solved, reference) }
  }

  var fixed = List<Note>()
  for note in 0..12 {
    if is_fixed(solved, reference.note, note) { fixed.push(note) }
  }

  order(reference.note, fixed, pairs.usable(solved, reference))
}

// Each pair is between its step's note and one that an earlier step set.
spec fn is_workable(steps: [Step]) -> Bool {
  every at, step in steps {
    every pair: Pair {
      if step.listens_to(pair) {
        pair.to == step.note and any earlier in 0..at { steps[earlier].note == pair.from }
      }
    }
  }
}

// Takes the notes that aren't free, from left to right, and their usable pairs.
fn order(first: Note, notes: [Note], usable: [Pair]) -> List<Step> {
  proved require notes.has(first), every pair in usable { notes.has(pair.to) }
  claim result.size > 0 and result[0].note == first
  claim every note in 0..12 {
    result.count(step => step.note == note) == if notes.has(note) { 1 } else { 0 }
  }

  claim is_workable(result)
  claim every step in result, pair: Pair {
    if step.listens_to(pair) { usable.has(pair) }
  }

  var steps: List<Step> = [Step { note: first, by_ear: none, checks: [] }]
  var done: List<Note> = [first]
  while notes.first_where(note => not done.has(note)) is some(leftmost) {
    invariant steps.size == done.size and steps.size > 0 and steps[0].note == first
    invariant every at, note in done { steps[at].note == note and notes.has(note) }
    invariant every note in 0..12 {
      steps.count(step => step.note == note) == if done.has(note) { 1 } else { 0 }
    }

    step = next_step(done, leftmost, usable)
    done.push(step.note)
    steps.push(step)
  }

  steps
}

// `done` has the notes that are set, from the earliest on.
fn next_step(done: [Note], leftmost: Note, usable: [Pair]) -> Step {
  claim if result.by_ear is none { result.note == leftmost }
  claim every pair: Pair {
    if result.listens_to(pair) {
      usable.has(pair) and done.has(pair.from) and pair.to == result.note and not done.has(pair.to)
    }
  }

  open = usable.filter(pair => done.has(pair.from) and not done.has(pair.to))
  best = open.min_by(pair => rank(pair, done))
    else return Step { note: leftmost, by_ear: none, checks: [] }

  checks = open.filter(pair => pair.to == best.to and pair.from != best.from)
  Step { note: best.to, by_ear: best, checks: checks.sorted_by(pair => turn_of(pair.from, done)) }
}

// The pair with the lowest rank is taken first.
fn rank(pair: Pair, done: [Note]) -> (Int, Int, Int, Int) {
  (speed(pair.beats), pair.ratio.numerator, turn_of(pair.from, done), pair.to)
}

fn speed(beats: Beats) -> Int {
  match beats {
    :pure => -1
    :slight => 0
    :counted(rate, _) => rate
  }
}

fn turn_of(note: Note, done: [Note]) -> Int { done.find(note) else panic("the note is set") }
