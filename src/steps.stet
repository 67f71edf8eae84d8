// The tuner's order of work.
import ./keyboard { Note }
import ./pairs { Beats, Pair }

// Sets a note by a pair, or by its frequency if it has none. The pairs all lead to that note.
data Step { note: Note, by_ear: Pair?, checks: List<Pair> }

// Takes the notes that aren't free, from left to right, and their usable pairs.
fn order(first: Note, notes: [Note], usable: [Pair]) -> List<Step> {
  var steps: List<Step> = [Step { note: first, by_ear: none, checks: [] }]
  var done: List<Note> = [first]
  while notes.first_where(note => not done.has(note)) is some(leftmost) {
    step = next_step(done, leftmost, usable)
    done.push(step.note)
    steps.push(step)
  }

  steps
}

// `done` has the notes that are set, from the earliest on.
fn next_step(done: [Note], leftmost: Note, usable: [Pair]) -> Step {
  open = usable.filter(pair => done.has(pair.from) and not done.has(pair.to))
  best = open.min_by(pair => rank(pair, done))
    else return Step { note: leftmost, by_ear: none, checks: [] }

  checks = open.filter(pair => pair.to == best.to and pair.from != best.from)
  Step { note: best.to, by_ear: best, checks: checks.sorted_by(pair => turn_of(pair.from, done)) }
}

// The pair with the lowest rank is taken first.
fn rank(pair: Pair, done: [Note]) -> (Int, Int, Int, Int) {
  (speed(pair.beats), Int(pair.ratio.numerator), turn_of(pair.from, done), pair.to)
}

fn speed(beats: Beats) -> Int {
  match beats {
    :pure => -1
    :slight => 0
    :counted(rate, _) => rate
  }
}

fn turn_of(note: Note, done: [Note]) -> Int { done.find(note) else panic("the note is set") }
