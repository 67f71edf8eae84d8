import ./pairs { Harmonic, Harmonics }

fn pair(from: Note, to: Note, beats: Beats, numerator: Harmonic = 3) -> Pair {
  Pair { from, to, ratio: Harmonics { numerator, denominator: 2 }, beats }
}

// The order in which notes 0 to 3 are set, beginning with 3.
fn notes_in_order(usable: [Pair]) -> List<Note> {
  order(3, [0, 1, 2, 3], usable).map(step => step.note)
}

test "a pure pair comes first, and then the slowest in either direction" {
  expect notes_in_order([pair(3, 0, :counted(1, true)), pair(3, 1, :slight), pair(3, 2, :pure, 7)])
    == [3, 2, 1, 0]
  expect notes_in_order([pair(3, 0, :counted(9, false)), pair(3, 1, :counted(8, true), 7)])
    == [3, 1, 0, 2]
}

test "ties go to the smallest n, then the earliest note, and then the leftmost new one" {
  beats = each(Beats.pure, Beats.slight, Beats.counted(5, true))
  start = pair(3, 2, :pure, 1)
  expect notes_in_order([start, pair(3, 0, beats, 5), pair(2, 1, beats)]) == [3, 2, 1, 0]
  expect notes_in_order([start, pair(2, 0, beats), pair(3, 1, beats)]) == [3, 2, 1, 0]
  expect notes_in_order([pair(3, 2, beats), pair(3, 1, beats)]) == [3, 1, 2, 0]
}

test "if no pair reaches a note, the leftmost is set by frequency, and the steps go on" {
  steps = order(3, [0, 1, 2, 3], [pair(2, 0, :pure), pair(0, 2, :pure)])
  expect steps.map(step => (step.note, step.by_ear?.from else -1))
    == [(3, -1), (0, -1), (2, 0), (1, -1)]
}

test "a step's other pairs are its checks, in the order in which their notes were set" {
  to_last = [pair(1, 0, :counted(7, true)), pair(2, 0, :slight), pair(3, 0, :counted(9, true))]
  steps = order(3, [0, 1, 2, 3], [pair(3, 1, :pure), pair(1, 2, :pure)] + to_last)
  expect steps[3] == Step { note: 0, by_ear: to_last[1], checks: [to_last[2], to_last[0]] }
}
