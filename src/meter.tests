import ./helpers {
  Solutions, both_solutions, read_note, read_number, run_on, solvable_sheet, solve_sheet,
  without_warnings,
}
import ./model
import ./samples { equal_temperament, meantone_at_415, werckmeister }
import ./scale

// A note's row, with an offset in its exact form.
fn exact_row(text: Str, name: Str) -> Text {
  (solved, reference) = solve_sheet(text)
  match row_of(solved, reference.note, read_note(name)) {
    :offset(ratio) => "{ratio}"
    :no_offset => "no offset"
    :free => "free"
  }
}

test "an offset is from A in the same octave, whichever note's pitch is given" {
  wishes = "pure D-A-E-B\n{each("", "pitch A 415", "pitch D 300", "pitch B 500")}"
  expect exact_row(wishes, "A") == "1"
  expect exact_row(wishes, "D") == "2^(19/12) * 3^-1"
  expect exact_row(wishes, "E") == "2^(-19/12) * 3"
  expect exact_row(wishes, "B") == "2^(-19/6) * 3^2"
}

test "equal temperament is off by exactly nothing" {
  name = keyboard.note_name(each(0..12))
  expect exact_row(equal_temperament, name) == "1"
}

test "a free note has no offset, even at a fixed distance from a free A" {
  expect exact_row("pure A-E C-G", each("C", "G", "F")) == "free"
  expect exact_row("pure A-E C-G\npitch C 256", each("A", "E", "F")) == "free"
}

test "if A is free, a fixed note has no offset, but isn't called free" {
  expect exact_row("pure A-E C-G\npitch C 256", each("C", "G")) == "no offset"
}

test "Werckmeister III" {
  expect run_on(report, werckmeister) == """
    Set the meter to A = 440.00 Hz. Offsets are in cents from equal temperament.

    C   +11.73
    C#   +1.96
    D    +3.91
    Eb   +5.87
    E    +1.96
    F    +9.78
    F#    0.00
    G    +7.82
    G#   +3.91
    A     0.00
    Bb   +7.82
    B    +3.91

    """
}

test "meantone at A 415" {
  expect run_on(report, meantone_at_415) == """
    Set the meter to A = 415.00 Hz. Offsets are in cents from equal temperament.

    C   +10.26
    C#  -13.69
    D    +3.42
    Eb  +20.53
    E    -3.42
    F   +13.69
    F#  -10.26
    G    +6.84
    G#  -17.11
    A     0.00
    Bb  +17.11
    B    -6.84

    """
}

test "equal temperament from C has no signs, and narrower lines" {
  expect run_on(report, "{equal_temperament}pitch C 261.63") == """
    Set the meter to A = 440.01 Hz. Offsets are in cents from equal temperament.

    C   0.00
    C#  0.00
    D   0.00
    Eb  0.00
    E   0.00
    F   0.00
    F#  0.00
    G   0.00
    G#  0.00
    A   0.00
    Bb  0.00
    B   0.00

    """
}

test "Vallotti is measured from A, however it's written and whichever note's pitch is given" {
  in_fifths = "equal F-C-G-D-A-E-B\npure B-F#-C#-G#-Eb-Bb-F\npitch C 256"
  in_fourths_with_comments = """
    #
    equal B-E-A-D-G-C-F #Vallotti
    pure F-Bb-Eb B-F#-C#-G# #
    pure G#-Eb #-----
    pitch A 311.13 #

    """

  (wishes, hertz) = each((in_fifths, "429.08"), (in_fourths_with_comments, "311.13"))
  expect run_on(report, wishes) == """
    Set the meter to A = {hertz} Hz. Offsets are in cents from equal temperament.

    C   +5.87
    C#   0.00
    D   +1.96
    Eb  +3.91
    E   -1.96
    F   +7.82
    F#  -1.96
    G   +3.91
    G#  +1.96
    A    0.00
    Bb  +5.87
    B   -3.91

    """
}

test "a large offset stays with its key" {
  (wishes, hertz) = each((samples.narrow_fifths, "440.00"), (samples.every_warning, "581.49"))
  expect without_warnings(run_on(report, wishes)) == """
    Set the meter to A = {hertz} Hz. Offsets are in cents from equal temperament.

    C    +58.65
    C#   -78.21
    D    +19.55
    Eb  +117.31
    E    -19.55
    F    +78.21
    F#   -58.65
    G    +39.10
    G#   -97.76
    A      0.00
    Bb   +97.76
    B    -39.10

    """
}

test "free notes are marked, and get no number" {
  expect run_on(report, "pure F-A-E C-G") == """
    Set the meter to A = 440.00 Hz. Offsets are in cents from equal temperament.

    C     free
    C#    free
    D     free
    Eb    free
    E    +1.96
    F   +13.69
    F#    free
    G     free
    G#    free
    A     0.00
    Bb    free
    B     free

    """
}

test "if A is free, the meter can't be set" {
  expect without_warnings(run_on(report, samples.crossed_with_free_a)) == """
    The meter can't be set. A is free, since the wishes don't tie it to C.

    C   no offset
    C#       free
    D   no offset
    Eb       free
    E        free
    F   no offset
    F#       free
    G        free
    G#       free
    A        free
    Bb       free
    B   no offset

    """
}

test "if A is free, notes that are tied to the reference have no offset" {
  expect without_warnings(run_on(report, samples.c_fork_with_free_a)) == """
    The meter can't be set. A is free, since the wishes don't tie it to C.

    C   no offset
    C#       free
    D        free
    Eb       free
    E        free
    F   no offset
    F#       free
    G   no offset
    G#       free
    A        free
    Bb       free
    B        free

    """
}

test "fifths that are written downward are solved as fourths" {
  expect without_warnings(run_on(report, samples.downward_fifths)) == """
    Set the meter to A = 440.00 Hz. Offsets are in cents from equal temperament.

    C   +10.26
    C#  -13.69
    D    +3.42
    Eb  -11.73
    E    -3.42
    F    +2.93
    F#  -10.26
    G    +6.84
    G#  -17.11
    A     0.00
    Bb   -4.40
    B    -6.84

    """
}

test "equal lines whose errors are free give no offsets" {
  expect without_warnings(run_on(report, samples.third_and_sixth)) == """
    Set the meter to A = 440.00 Hz. Offsets are in cents from equal temperament.

    C   +15.64
    C#    free
    D     free
    Eb    free
    E     free
    F     free
    F#    free
    G     free
    G#    free
    A     0.00
    Bb    free
    B     free

    """
}

test "an offset has a sign just if it doesn't round to zero" {
  expect [0.0, -0.0, 0.0049, -0.0049].all(cents => with_sign(cents) == "0.00")
  expect with_sign(0.0051) == "+0.01" and with_sign(-0.0051) == "-0.01"

  // This fifth is about 0.002 cents narrower than an equal one, so D is sharp and E is flat.
  text = run_on(report, "pure D-A-E=442/295")
  expect text.contains("\nD   0.00\n") and text.contains("\nE   0.00\n")
}

// What the list shows after each note's name, from C to B.
fn cells_of(text: Str) -> List<Text> { text.lines()[2..14].map(line => "{line[2..].trim()}") }

// Pure fifths come last, and fix some or all of the notes that the lines leave free.
fn with_fifths(lines: [model.Line], count: Int) -> List<model.Line> {
  lines + List.filled_by(count, at => model.Line.pure(model.Named { from: at, step: :fifth }))
}

test "each line is as in the model" (
  lines: [model.Line; 6],
  reference_note: Note,
  fifths: model.Key,
) {
  Solutions { solved, reference, expected, .. } =
    both_solutions(with_fifths(lines, fifths + 1), Reference { note: reference_note, hertz: 400.0 })
  text = report(solved, reference)
  expect text.starts_with("The meter can't be set.") == (expected.cents(reference_note, 9) is none)

  for note, cell in cells_of(text) {
    if expected.cents(reference_note, note) is none {
      expect cell == "free"
    } else if expected.cents(9, note) is some(up_from_a) {
      offset = up_from_a - 100.0 * F64((note + 3) % 12)
      expect (read_number(cell) - offset).abs() < 0.0051
    } else {
      expect cell == "no offset"
    }
  }
}

// Rule 9.
test "a meter that's set as shown gives the tuning in the report" (
  lines: [model.Line; 6],
  reference: Reference,
) {
  wishes = solvable_sheet(with_fifths(lines, 12), reference)
  (text, table_text) = (run_on(report, wishes), run_on(scale.report, wishes))
  shown = table_text.lines()[3..15].map(row => "{row.cut_last(' ').1 else ""}")
  expect text.starts_with("Set the meter to A = {shown[9]} Hz.")
  expect without_warnings(text).lines().size == 14

  for note, cell in cells_of(text) {
    // A's frequency, the offset and the report's figure may each be off by half a hundredth.
    cents = 100.0 * F64(note - 9) + read_number(cell)
    lowest = (read_number(shown[9]) - 0.0051) * F64(2).pow((cents - 0.0051) / 1200.0)
    highest = (read_number(shown[9]) + 0.0051) * F64(2).pow((cents + 0.0051) / 1200.0)
    expect lowest - 0.0051 <= read_number(shown[note]) <= highest + 0.0051
  }
}

// Rule 9.
test "the frequency on the pitch line changes no offset" (
  lines: [model.Line; 6],
  fifths: model.Key,
  reference: Reference,
) {
  wishes = with_fifths(lines, fifths + 1)
  text = run_on(report, solvable_sheet(wishes, reference))
  at_360 = run_on(report, solvable_sheet(wishes, Reference { ..reference, hertz: 360.0 }))
  expect without_warnings(text).lines()[1..] == without_warnings(at_360).lines()[1..]
}
