import ./helpers { Solutions, both_solutions, read_number, run_on }
import ./model
import ./samples { werckmeister }

// The cents are the published ones.
test "Werckmeister III" {
  expect run_on(report, werckmeister) == """
    A is 440 Hz. Exact forms and cents are from C.

    Note  Exact form         Cents      Hz
    C     1                   0.00  263.40
    C#    2^8 * 3^-5         90.22  277.50
    D     2^(13/2) * 3^-4   192.18  294.33
    Eb    2^5 * 3^-3        294.13  312.18
    E     2^(33/4) * 3^-5   390.22  330.00
    F     2^2 * 3^-1        498.04  351.21
    F#    2^10 * 3^-6       588.27  369.99
    G     2^(15/4) * 3^-2   696.09  393.77
    G#    2^7 * 3^-4        792.18  416.24
    A     2^(41/4) * 3^-6   888.27  440.00
    Bb    2^4 * 3^-2        996.09  468.27
    B     2^(29/4) * 3^-4  1092.18  495.00

    """
}

test "if C is free, notes are measured from the one whose pitch is given" {
  expect run_on(report, "pure C-G D-A-E\npitch D 300") == """
    D is 300 Hz. Exact forms and cents are from D.

    Note  Exact form              Cents      Hz
    C     free
    C#    free
    D     1                        0.00  300.00
    Eb    free
    E     2^-3 * 3^2             203.91  337.50
    F     free
    F#    free
    G     free, at C * 2^-1 * 3
    G#    free
    A     2^-1 * 3               701.96  450.00
    Bb    free
    B     free

    Free, since the wishes don't tie them to D: C C# Eb F F# G G# Bb B

    """
}

expect run_on(report, "pitch C 261.625").starts_with("C is 261.625 Hz. ")
expect run_on(report, "pure D-A").contains("\nD     2 * 3^-1    -701.96  293.33\n")

test "notes that meet or cross are pointed out" {
  // The first three steps make exactly an octave, and the second three make a little less.
  expect run_on(report, "pure Eb-F#-A=7/6 A-E=72/49")
    .ends_with("E isn't higher than the Eb to its left.\n")
  expect run_on(report, "pure B-D-F=7/6 F-C=22/15")
    .ends_with("C isn't higher than the B to its left.\n")
  expect not run_on(report, "pure C-E C-Eb").contains("Warning")
}

test "notes that cross over a free key are pointed out" {
  // Five very narrow steps leave E below D, and Eb is free.
  expect run_on(report, "pure D-F-G#-B=22/19 B-C#=12/11 C#-E=22/19")
    .ends_with("\n\nWarning: E isn't higher than the D to its left.\n")

  // The same, a sixth higher, where the free key is the next octave's C.
  expect run_on(report, "pure B-D-F-G#=22/19 G#-Bb=12/11 Bb-C#=22/19")
    .ends_with("\n\nWarning: C# isn't higher than the B to its left.\n")

  // Here there are three free keys between the two. The shared error is 97 cents narrow.
  expect run_on(report, "pure F#-G#=12/11\nequal F#-G#=15/13 C-F=13/10 F-B=11/8 B-E=13/10")
    .ends_with("\n\nWarning: E isn't higher than the C to its left.\n")
}

test "a note is only compared with the nearest one that it's tied to" {
  // Both D and Eb end up below C#.
  warnings = run_on(report, "pure C#-E-G-Bb=22/19 Bb-C-D=12/11 C-Eb=22/19").split_text("Warning: ")
  expect warnings[1..] == ["D isn't higher than the C# to its left.\n"]
}

// Each pair of thirds differs by about 1e-16 cents, which is lost in a float's rounding. A sheet's
// other three steps make exactly an octave, so <Eb> and <E> are those notes' distances from C.
test "notes are warned of just if they cross, however slightly" {
  (lower, higher, template) = each(
    (
      "3134699929/2531969374",
      "3033892627/2450544993",
      "pure C-E=<E> C-D=8/7 D-F#=<Eb> F#-Bb=9/7 Bb-Eb=49/36",
    ),
    (
      "2680968641/2225437259",
      "2203925280/1829449759",
      "pure C-Eb=<Eb> C-G=72/49 G-Bb=<E> Bb-C#-E=7/6",
    ),
  )

  crossed = template.replace("<Eb>", higher).replace("<E>", lower)
  in_order = template.replace("<Eb>", lower).replace("<E>", higher)
  expect run_on(report, crossed).contains("E isn't higher than the Eb")
  expect not run_on(report, in_order).contains("Warning")
}

test "a free note is shown from the lowest note that it's tied to" {
  expect run_on(report, "pure Eb-Bb").contains("\nBb    free, at Eb * 2^-1 * 3\n")
  expect run_on(report, "pure Eb-G-Bb").contains("\nBb    free, at Eb * 2^-1 * 3\n")
  expect run_on(report, "pure Bb-B=16/15").contains("\nB     free, at Bb * 2^4 * 3^-1 * 5^-1\n")
}

test "each row is free or has a frequency, as in the model" (
  lines: [model.Line; 5],
  reference_note: Note,
) {
  Solutions { solved, reference, expected, .. } =
    both_solutions(lines, Reference { note: reference_note, hertz: 400.0 })
  rows = report(solved, reference).lines()
  for note in 0..12 {
    row = rows[3 + note]
    cells = row.words().list()
    expect cells[0] == note_name(note)
    if expected.cents(reference_note, note) is some(cents) {
      hertz = (if note < reference_note { 200.0 } else { 400.0 }) * F64(2).pow(cents / 1200.0)
      expect cells.last()?.to_float() is some(shown) and (shown - hertz).abs() < 0.0051
    } else {
      expect cells[1].starts_with("free") and not row.contains(".")
    }
  }
}

// The model's distance from one note to another in the same octave, which may be negative.
fn cents_between(expected: model.System, from: Note, to: Note) -> F64? {
  (try expected.cents(from, to)) - if to < from { 1200.0 } else { 0.0 }
}

// Reads an exact form, such as 2^-1 * 5^(3/4), and returns its size in cents.
fn cents_of_form(form: Str) -> F64 {
  var octaves = 0.0
  for factor in form.split_text(" * ") {
    (prime, power) = factor.cut('^')
    (above, below) = (power else "1").trim_prefix("(").trim_suffix(")").cut('/')
    octaves += read_number(prime).log2() * read_number(above) / read_number(below else "1")
  }

  1200.0 * octaves
}

test "each exact form reads back as the model's distance" (
  lines: [model.Line; 7],
  reference_note: Note,
) {
  Solutions { solved, reference, expected, .. } =
    both_solutions(lines, Reference { note: reference_note, hertz: 400.0 })
  rows = report(solved, reference).lines()
  origin = if expected.cents(reference_note, 0) is none { reference_note } else { 0 }
  expect rows[0].ends_with(" are from {note_name(origin)}.")

  for note in 0..12 {
    cells = rows[3 + note].split_text("  ").map(cell => cell.trim()).filter(cell => cell != "")
    if cents_between(expected, origin, note) is some(cents) {
      expect (cents_of_form(cells[1]) - cents).abs() < 0.00001
      expect cells[2].to_float() is some(shown) and (shown - cents).abs() < 0.0051
      continue
    }

    var lowest = 0
    while expected.cents(lowest, note) is none { lowest += 1 }
    if lowest == note {
      expect cells[1..] == ["free"]
    } else {
      expect cells[1].strip_prefix("free, at {note_name(lowest)} * ") is some(form)
        and expected.cents(lowest, note) is some(cents)
        and (cents_of_form(form) - cents).abs() < 0.00001
    }
  }
}

test "there's a warning just if two notes are out of order, and it's true" (
  lines: [model.Line; 10],
) {
  Solutions { solved, reference, expected, .. } = both_solutions(lines)
  var true_warnings = List<Text>()
  for left in 0..12 {
    for right in 0..12 {
      if left != right and expected.cents(left, right) is some(cents) and cents < 0.000001 {
        true_warnings.push(
          "Warning: {note_name(right)} isn't higher than the {note_name(left)} to its left."
        )
      }
    }
  }

  rows = report(solved, reference).lines()
  warnings = rows.filter(row => row.starts_with("Warning") and not row.contains(" mixes "))
  expect warnings.is_empty() == true_warnings.is_empty()
  expect warnings.all(warning => true_warnings.has(warning))
}
