import ./helpers { Solutions, both_solutions, read_number, run_on }
import ./model
import ./samples { werckmeister }

// The cents are the published ones.
test "Werckmeister III" {
  expect run_on(report, werckmeister) == """
    A is 440 Hz. Exact forms and cents are from C.

    Note  Exact form         Cents      Hz
    C     1                   0.00  263.40
    C#    2^8 * 3^-5         90.22  277.50
    D     2^(13/2) * 3^-4   192.18  294.33
    Eb    2^5 * 3^-3        294.13  312.18
    E     2^(33/4) * 3^-5   390.22  330.00
    F     2^2 * 3^-1        498.04  351.21
    F#    2^10 * 3^-6       588.27  369.99
    G     2^(15/4) * 3^-2   696.09  393.77
    G#    2^7 * 3^-4        792.18  416.24
    A     2^(41/4) * 3^-6   888.27  440.00
    Bb    2^4 * 3^-2        996.09  468.27
    B     2^(29/4) * 3^-4  1092.18  495.00

    """
}

test "if C is free, notes are measured from the one whose pitch is given" {
  expect run_on(report, "pure C-G D-A-E\npitch D 300") == """
    D is 300 Hz. Exact forms and cents are from D.

    Note  Exact form              Cents      Hz
    C     free
    C#    free
    D     1                        0.00  300.00
    Eb    free
    E     2^-3 * 3^2             203.91  337.50
    F     free
    F#    free
    G     free, at C * 2^-1 * 3
    G#    free
    A     2^-1 * 3               701.96  450.00
    Bb    free
    B     free

    Free, since the wishes don't tie them to D: C C# Eb F F# G G# Bb B

    """
}

expect run_on(report, "pitch C 261.625").starts_with("C is 261.625 Hz. ")
expect run_on(report, "pure D-A").contains("\nD     2 * 3^-1    -701.96  293.33\n")

test "a free note is shown from the lowest note that it's tied to" {
  expect run_on(report, "pure Eb-Bb").contains("\nBb    free, at Eb * 2^-1 * 3\n")
  expect run_on(report, "pure Eb-G-Bb").contains("\nBb    free, at Eb * 2^-1 * 3\n")
  expect run_on(report, "pure Bb-B=16/15").contains("\nB     free, at Bb * 2^4 * 3^-1 * 5^-1\n")
}

test "each row is free or has a frequency, as in the model" (
  lines: [model.Line; 5],
  reference_note: Note,
) {
  Solutions { solved, reference, expected, .. } =
    both_solutions(lines, Reference { note: reference_note, hertz: 400.0 })
  rows = report(solved, reference).lines()
  for note in 0..12 {
    row = rows[3 + note]
    cells = row.words().list()
    expect cells[0] == note_name(note)
    if expected.cents(reference_note, note) is some(cents) {
      hertz = (if note < reference_note { 200.0 } else { 400.0 }) * F64(2).pow(cents / 1200.0)
      expect cells.last()?.to_float() is some(shown) and (shown - hertz).abs() < 0.0051
    } else {
      expect cells[1].starts_with("free") and not row.contains(".")
    }
  }
}

// The model's distance from one note to another in the same octave, which may be negative.
fn cents_between(expected: model.System, from: Note, to: Note) -> F64? {
  (try expected.cents(from, to)) - if to < from { 1200.0 } else { 0.0 }
}

// Reads an exact form, such as 2^-1 * 5^(3/4), and returns its size in cents.
fn cents_of_form(form: Str) -> F64 {
  var octaves = 0.0
  for factor in form.split_text(" * ") {
    (prime, power) = factor.cut('^')
    (above, below) = (power else "1").trim_prefix("(").trim_suffix(")").cut('/')
    octaves += read_number(prime).log2() * read_number(above) / read_number(below else "1")
  }

  1200.0 * octaves
}

test "each exact form reads back as the model's distance" (
  lines: [model.Line; 7],
  reference_note: Note,
) {
  Solutions { solved, reference, expected, .. } =
    both_solutions(lines, Reference { note: reference_note, hertz: 400.0 })
  rows = report(solved, reference).lines()
  origin = if expected.cents(reference_note, 0) is none { reference_note } else { 0 }
  expect rows[0].ends_with(" are from {note_name(origin)}.")

  for note in 0..12 {
    cells = rows[3 + note].split_text("  ").map(cell => cell.trim()).filter(cell => cell != "")
    if cents_between(expected, origin, note) is some(cents) {
      expect (cents_of_form(cells[1]) - cents).abs() < 0.00001
      expect cells[2].to_float() is some(shown) and (shown - cents).abs() < 0.0051
      continue
    }

    var lowest = 0
    while expected.cents(lowest, note) is none { lowest += 1 }
    if lowest == note {
      expect cells[1..] == ["free"]
    } else {
      expect cells[1].strip_prefix("free, at {note_name(lowest)} * ") is some(form)
        and expected.cents(lowest, note) is some(cents)
        and (cents_of_form(form) - cents).abs() < 0.00001
    }
  }
}
