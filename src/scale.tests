import ./model

fn report_of(text: Str) -> Text {
  plan = sheet.parse(text)
  report(tuning.solve(plan.wishes), plan.reference)
}

// The cents are the published ones.
test "Werckmeister III" {
  expect report_of("equal C-G-D-A B-F#\npure A-E-B F#-C#-G#-Eb-Bb-F-C") == """
    A is 440 Hz. Exact forms and cents are from C.

    Note  Exact form         Cents      Hz
    C     1                   0.00  263.40
    C#    2^8 * 3^-5         90.22  277.50
    D     2^(13/2) * 3^-4   192.18  294.33
    Eb    2^5 * 3^-3        294.13  312.18
    E     2^(33/4) * 3^-5   390.22  330.00
    F     2^2 * 3^-1        498.04  351.21
    F#    2^10 * 3^-6       588.27  369.99
    G     2^(15/4) * 3^-2   696.09  393.77
    G#    2^7 * 3^-4        792.18  416.24
    A     2^(41/4) * 3^-6   888.27  440.00
    Bb    2^4 * 3^-2        996.09  468.27
    B     2^(29/4) * 3^-4  1092.18  495.00

    """
}

test "if C is free, notes are measured from the one whose pitch is given" {
  expect report_of("pure C-G D-A-E\npitch D 300") == """
    D is 300 Hz. Exact forms and cents are from D.

    Note  Exact form              Cents      Hz
    C     free
    C#    free
    D     1                        0.00  300.00
    Eb    free
    E     2^-3 * 3^2             203.91  337.50
    F     free
    F#    free
    G     free, at C * 2^-1 * 3
    G#    free
    A     2^-1 * 3               701.96  450.00
    Bb    free
    B     free

    Free, since the wishes don't tie them to D: C C# Eb F F# G G# Bb B

    """
}

expect report_of("pure D-A").contains("\nD     2 * 3^-1    -701.96  293.33\n")

test "notes that meet or cross are pointed out" {
  expect report_of("pure C-E=6/5 C-Eb").ends_with("E isn't higher than the Eb to its left.\n")
  expect report_of("pure G-B=4/3 G-C=13/10").ends_with("C isn't higher than the B to its left.\n")
  expect not report_of("pure C-E C-Eb").contains("Warning")
}

test "each row is free or has a frequency, as in the model" (lines: [model.Line; 5], anchor: Note) {
  expected = model.solve(model.items(lines)) else return
  rows = report_of("{model.sheet_text(lines)}pitch {note_name(anchor)} 400").lines()
  for note in 0..12 {
    row = rows[3 + note]
    cells = row.words().list()
    expect cells[0] == note_name(note)
    if expected.cents(anchor, note) is some(cents) {
      hertz = (if note < anchor { 200.0 } else { 400.0 }) * F64(2).pow(cents / 1200.0)
      expect cells.last()?.to_float() is some(shown) and (shown - hertz).abs() < 0.0051
    } else {
      expect cells[1].starts_with("free") and not row.contains(".")
    }
  }
}
