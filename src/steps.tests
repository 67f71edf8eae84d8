import ./fraction { Fraction }
import ./helpers {
  Solutions, both_solutions, read_note, read_number, run_on, solvable_sheet, without_warnings,
}
import ./model
import ./reference { Hertz }
import ./samples { meantone_at_415, werckmeister }
import ./scale
import ./steps_model

fn pair(from: Note, to: Note, beats: Beats, numerator: Int = 3) -> Pair {
  Pair { from, to, ratio: Fraction { numerator, denominator: 2 }, beats }
}

// The order in which notes 0 to 3 are set, beginning with 3.
fn notes_in_order(usable: [Pair]) -> List<Note> {
  order(3, [0, 1, 2, 3], usable).map(step => step.note)
}

test "a pure pair comes first, and then the slowest in either direction" {
  expect notes_in_order([pair(3, 0, :counted(1, true)), pair(3, 1, :slight), pair(3, 2, :pure, 7)])
    == [3, 2, 1, 0]
  expect notes_in_order([pair(3, 0, :counted(9, false)), pair(3, 1, :counted(8, true), 7)])
    == [3, 1, 0, 2]
}

test "ties go to the smallest n, then the earliest note, and then the leftmost new one" {
  beats = each(Beats.pure, Beats.slight, Beats.counted(5, true))
  start = pair(3, 2, :pure, 1)
  expect notes_in_order([start, pair(3, 0, beats, 5), pair(2, 1, beats)]) == [3, 2, 1, 0]
  expect notes_in_order([start, pair(2, 0, beats), pair(3, 1, beats)]) == [3, 2, 1, 0]
  expect notes_in_order([pair(3, 2, beats), pair(3, 1, beats)]) == [3, 1, 2, 0]
}

test "if no pair reaches a note, the leftmost is set by frequency, and the steps go on" {
  steps = order(3, [0, 1, 2, 3], [pair(2, 0, :pure), pair(0, 2, :pure)])
  expect steps.map(step => (step.note, step.by_ear?.from else -1))
    == [(3, -1), (0, -1), (2, 0), (1, -1)]
}

test "a step's other pairs are its checks, in the order in which their notes were set" {
  to_last = [pair(1, 0, :counted(7, true)), pair(2, 0, :slight), pair(3, 0, :counted(9, true))]
  steps = order(3, [0, 1, 2, 3], [pair(3, 1, :pure), pair(1, 2, :pure)] + to_last)
  expect steps[3] == Step { note: 0, by_ear: to_last[1], checks: [to_last[2], to_last[0]] }
}

test "Werckmeister III is set by its pure pairs, and then by the slowest" {
  expect run_on(report, werckmeister) == """
    Notes are in the octave from middle C. Beats are per second.

    Set A to 440.00 Hz
    Set E from A, 4/3: pure
    Set B from E, 3/2: pure
    Set C from A, 5/3: lower to 2.98 beats (wide)
      check with E, 5/4: 2.98 beats (wide)
    Set F from C, 4/3: pure
      check with A, 5/4: 3.97 beats (wide)
    Set Bb from F, 4/3: pure
    Set Eb from Bb, 3/2: pure
    Set G# from Eb, 4/3: pure
    Set C# from G#, 3/2: pure
    Set F# from C#, 4/3: pure
      check with B, 4/3: 5.02 beats (wide)
    Set G from C, 3/2: lower to 2.67 beats (narrow)
      check with E, 6/5: 11.15 beats (narrow)
      check with B, 5/4: 11.15 beats (wide)
    Set D from A, 3/2: raise to 2.99 beats (narrow)
      check with F, 6/5: 9.94 beats (narrow)
      check with F#, 5/4: 8.33 beats (wide)
      check with G, 4/3: 4.00 beats (wide)

    """
}

test "meantone is set by its pure thirds and slowest fifths" {
  expect run_on(report, meantone_at_415) == """
    Notes are in the octave from middle C. Beats are per second.

    Set A to 415.00 Hz
    Set F from A, 5/4: pure
    Set C# from A, 8/5: pure
    Set G# from C#, 3/2: lower to 2.41 beats (narrow)
    Set E from G#, 5/4: pure
      check with A, 4/3: 3.86 beats (wide)
      check with C#, 6/5: 4.83 beats (narrow)
    Set C from E, 5/4: pure
      check with A, 5/3: 3.86 beats (wide)
      check with F, 4/3: 3.09 beats (wide)
    Set G from C, 3/2: lower to 2.31 beats (narrow)
      check with E, 6/5: 5.77 beats (narrow)
    Set Eb from G, 5/4: pure
      check with C, 6/5: 4.62 beats (narrow)
    Set B from G, 5/4: pure
      check with G#, 6/5: 7.22 beats (narrow)
      check with E, 3/2: 2.89 beats (narrow)
    Set D from A, 3/2: raise to 2.58 beats (narrow)
      check with F, 6/5: 5.16 beats (narrow)
      check with G, 4/3: 3.45 beats (wide)
      check with B, 5/3: 4.32 beats (wide)
    Set F# from D, 5/4: pure
      check with A, 6/5: 6.45 beats (narrow)
      check with C#, 4/3: 3.23 beats (wide)
      check with B, 4/3: 4.32 beats (wide)
    Set Bb from D, 8/5: pure
      check with F, 4/3: 4.13 beats (wide)
      check with G, 6/5: 6.91 beats (narrow)
      check with Eb, 3/2: 2.76 beats (narrow)

    """
}

test "a pair is counted against a wish that can be heard, or else the usual ratio" {
  expect run_on(report, "pure A-G=7/4 A-C=7/6 F-A=81/64\npure A-E F#-A=14/12 Eb-Bb") == """
    Notes are in the octave from middle C. Beats are per second.

    Set A to 440.00 Hz
    Set E from A, 4/3: pure
    Set F# from A, 7/6: pure
    Set G from A, 8/7: pure
    Set C from G, 3/2: pure
    Set F to 347.65 Hz

    Free, since the wishes don't tie them to A: C# D Eb G# Bb B

    """
}

test "a note that's fixed only through a free one is set by frequency" {
  expect without_warnings(run_on(report, samples.fifth_and_fourth)) == """
    Notes are in the octave from middle C. Beats are per second.

    Set A to 415.00 Hz
    Set F# to 350.16 Hz
    Set B from F#, 4/3: pure

    Free, since the wishes don't tie them to A: C C# D Eb E F G G# Bb

    """
}

test "a pair that's all but pure has no direction, and isn't called pure" {
  expect run_on(report, "pure C-G=3000000001/2000000000 C-E\npitch C 256") == """
    Notes are in the octave from middle C. Beats are per second.

    Set C to 256.00 Hz
    Set E from C, 5/4: pure
    Set G from C, 3/2: under 0.01 beats
      check with E, 6/5: under 0.01 beats

    Free, since the wishes don't tie them to C: C# D Eb F F# G# A Bb B

    """
}

test "12.00 beats can be counted, and 12.01 can't" {
  expect run_on(report, "pure E-A=440/327 D-A=132000/89201") == """
    Notes are in the octave from middle C. Beats are per second.

    Set A to 440.00 Hz
    Set E from A, 4/3: lower to 12.00 beats (wide)
    Set D to 297.34 Hz

    Free, since the wishes don't tie them to A: C C# Eb F F# G G# Bb B

    """
}

test "the free notes follow the steps" {
  expect without_warnings(run_on(report, samples.crossed_thirds)) == """
    Notes are in the octave from middle C. Beats are per second.

    Set A to 440.00 Hz
    Set G from A, 8/7: pure
    Set E from G, 6/5: raise to 11.00 beats (narrow)
    Set C to 268.89 Hz
    Set C# to 264.00 Hz
    Set Eb to 302.50 Hz

    Free, since the wishes don't tie them to A: D F F# G# Bb B

    """
}

test "a C fork's pitch is solved as it stands" {
  expect without_warnings(run_on(report, samples.c_fork)) == """
    Notes are in the octave from middle C. Beats are per second.

    Set C to 523.30 Hz
    Set F from C, 4/3: pure
    Set Bb from F, 4/3: pure
    Set Eb from Bb, 3/2: pure
    Set G# from Eb, 4/3: pure
    Set C# from G#, 3/2: pure
    Set F# from C#, 4/3: pure
    Set G from C, 3/2: lower to 5.31 beats (narrow)
    Set E from C, 5/4: raise to 5.92 beats (wide)
    Set B from E, 3/2: pure
      check with F#, 4/3: 9.98 beats (wide)
    Set A from E, 4/3: pure
      check with C, 5/3: 5.92 beats (wide)
      check with F, 5/4: 7.89 beats (wide)
    Set D from A, 3/2: raise to 5.93 beats (narrow)
      check with G, 4/3: 7.94 beats (wide)

    """
}

// At the lowest pitch hardly any pair is too fast, and at the highest most are.
table Pitch | hertz: Hertz {
  low       | 20.0
  middle    | 256.0
  concert   | 440.0
  high      | 2000.0
}

test "the steps are those of the model" (
  lines: [model.Line; 12],
  reference_note: Note,
  pitch: Pitch,
) {
  Solutions { kept, solved, reference, expected } =
    both_solutions(lines, Reference { note: reference_note, hertz: pitch.hertz })
  text = report(solved, reference)
  printed = text.split_text("\n\n")[1].lines().map(line => {
    if line.ends_with(" Hz") { line.words().list()[..3].join(" ") } else { "{line}" }
  })

  expect printed == steps_model.lines(model.items(kept), expected, reference_note, pitch.hertz)
}

// Does as a sheet says, and returns each note's frequency, with how far off the sheet's rounding
// could leave it.
fn follow(text: Str) -> Map<Note, (F64, F64)> {
  var organ = Map<Note, (F64, F64)>()
  for line in text.lines() {
    words = line.words().map(word => word.trim_suffix(","))
    if line.starts_with("  check") { expect organ.has(read_note(words[2])) }
    if not line.starts_with("Set") { continue }

    note = read_note(words[1])
    expect not organ.has(note)
    if words[2] == "to" {
      organ[note] = (read_number(words[3]), 0.0051)
      continue
    }

    from = read_note(words[3])
    (hertz, slack) = organ.get(from) else panic("{line}: that note isn't set")
    terms = words[4].trim_suffix(":").split('/').map(term => read_number(term))
    (theirs, mine) = if from < note { (terms[0], terms[1]) } else { (terms[1], terms[0]) }
    (beats, rounding) = match words[5] {
      "pure" => (0.0, 0.0)
      "under" => (0.0, 0.01)
      "raise" => (read_number(words[7]), 0.0051)
      "lower" => (-read_number(words[7]), 0.0051)
      else => panic("{line}: that's no instruction")
    }

    organ[note] = ((theirs * hertz + beats) / mine, (theirs * slack + rounding) / mine)
  }

  organ
}

// Rule 8.
test "following the steps gives the tuning in the report" (
  lines: [model.Line; 10],
  reference_note: Note,
  pitch: Pitch,
) {
  wishes = solvable_sheet(lines, Reference { note: reference_note, hertz: pitch.hertz })
  (text, table_text) = (run_on(report, wishes), run_on(scale.report, wishes))
  organ = follow(text)
  for note in 0..12 {
    cells = table_text.lines()[3 + note].words().list()
    if organ.get(note) is some((hertz, slack)) {
      shown = cells[cells.size - 1]
      expect (hertz - read_number(shown)).abs() <= slack + 0.0051
      if text.contains("Set {cells[0]} to") {
        expect text.contains("Set {cells[0]} to {shown} Hz\n")
      }
    } else {
      expect cells[1].starts_with("free")
    }
  }

  expect text.split_text("\n\n")[2..] == table_text.split_text("\n\n")[2..]
}
