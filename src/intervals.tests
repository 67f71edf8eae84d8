import ./helpers { Solutions, both_solutions, tuning_of }
import ./model
import ./samples { meantone, werckmeister }

test "quarter-comma meantone leaves the error to its wolf" {
  expect report(tuning_of(meantone)) == """
    Cents from pure, where + is wide and - is narrow:

    From   Fifth  Major third  Minor third
    Eb     -5.38         pure       -46.44
    Bb     -5.38         pure       -46.44
    F      -5.38         pure       -46.44
    C      -5.38         pure        -5.38
    G      -5.38         pure        -5.38
    D      -5.38         pure        -5.38
    A      -5.38         pure        -5.38
    E      -5.38         pure        -5.38
    B      -5.38       +41.06        -5.38
    F#     -5.38       +41.06        -5.38
    C#     -5.38       +41.06        -5.38
    G#    +35.68       +41.06        -5.38

    Twelve fifths make exactly seven octaves, so together they're
    23.46 cents narrow (the Pythagorean comma). Each one's part of that:
      35.68 cents wide (a factor of 2^8 * 3^-1 * 5^(-11/4)):
        G#-Eb
      5.38 cents narrow (1/4 of the syntonic comma):
        Eb-Bb Bb-F F-C C-G G-D D-A A-E E-B B-F# F#-C# C#-G#

    The errors that you asked to share:
      line 1: each 5.38 cents narrow (1/4 of the syntonic comma)

    The worst intervals:
      Fifth, 35.68 cents wide (a factor of 2^8 * 3^-1 * 5^(-11/4)):
        G#-Eb
      Major third, 41.06 cents wide (the diesis):
        B-Eb F#-Bb C#-F G#-C
      Minor third, 46.44 cents narrow (a factor of 2^-6 * 3^-1 * 5^(13/4)):
        Eb-F# Bb-C# F-G#

    """
}

test "fifths with the same error are listed together, and the pure ones last" {
  expect leftover(tuning_of(werckmeister)).lines()[2..] == [
    "  5.87 cents narrow (1/4 of the Pythagorean comma):",
    "    C-G G-D D-A B-F#",
    "  pure:",
    "    Eb-Bb Bb-F F-C A-E E-B F#-C# C#-G# G#-Eb",
  ]
}

test "free fifths are told what they have to share" {
  expect leftover(tuning_of("equal C-G-D-A-E\npure C-E E-B-F#")).ends_with(
    "  free, but together 1.95 cents narrow (the schisma):\n    Eb-Bb Bb-F F-C F#-C# C#-G# G#-Eb\n"
  )
}

test "a shared error may be wide, or free" {
  expect shared_errors(tuning_of("equal C-E-G#-C\npure D-A\nequal A-E-B")).lines()[1..]
    == ["  line 1: each 13.69 cents wide (1/3 of the diesis)", "  line 3: free"]
}

test "a fifth that's off by under a millionth of a cent isn't pure" {
  solved = tuning_of("pure C-G=3000000001/2000000000 G-D")
  expect cell(solved, Family.fifth.aim(0)) == "<0.01"
  expect cell(solved, Family.fifth.aim(7)) == "pure"
  expect worst(solved).contains("Fifth, under 0.01 cents off")
}

test "a fifth that's almost pure isn't listed with the pure ones, and is the worst" {
  solved =
    tuning_of(each("pure C-G G-D=3000000001/2000000000", "pure G-D=3000000001/2000000000 C-G"))
  almost = "under 0.01 cents off (a factor of 2^-9 * 3^-1 * 5^-9 * 7589 * 395309):\n    G-D\n"
  expect leftover(solved).contains("  {almost}  pure:\n    C-G\n")
  expect worst(solved) == "The worst intervals, of those that aren't free:\n  Fifth, {almost}"
}

test "an interval that's almost as bad as the worst isn't listed" {
  almost = each("400001/270000", "4000000001/2700000000", "242999/160000", "2429999999/1600000000")
  expect worst(tuning_of("pure C-G=40/27 A-E={almost}")).lines()[1..]
    == ["  Fifth, 21.51 cents narrow (the syntonic comma):", "    C-G"]
}

// These two differ by about 1e-16 cents, which is lost in a float's rounding.
test "the worst interval is the one that's exactly the furthest from pure" {
  (wide, wider) = ("3132866691/2067760436", "2953312337/1949250641")
  expect worst(tuning_of("pure C-G={wide} D-A={wider}")).lines()[2..] == ["    D-A"]
  expect worst(tuning_of("pure C-G={wider} D-A={wide}")).lines()[2..] == ["    C-G"]
}

test "a shared error is measured from the ratio that she wrote, and the table from the usual one" {
  solved = tuning_of("equal C-E-G#-C=81/64")
  expect shared_errors(solved).lines()[1..]
    == ["  line 1: each 7.82 cents narrow (1/3 of the Pythagorean comma)"]
  expect cell(solved, Family.major_third.aim(0)) == "+13.69"
}

test "a wide and a narrow interval can tie for the worst" {
  expect worst(tuning_of("pure C-G=40/27 A-E=243/160"))
    .contains("21.51 cents narrow (the syntonic comma):\n    C-G\n")
  expect worst(tuning_of("pure C-G=40/27 A-E=243/160"))
    .contains("21.51 cents wide (the syntonic comma):\n    A-E\n")
}

expect worst(tuning_of("pure C-G")) == "The worst intervals, of those that aren't free:\n  none\n"

test "the cells, the worst intervals and the remainder are the model's" (lines: [model.Line; 14]) {
  Solutions { solved, expected, .. } = both_solutions(lines)
  for (family, step) in [
    (Family.fifth, model.Step.fifth),
    (Family.major_third, model.Step.major_third),
    (Family.minor_third, model.Step.minor_third),
  ] {
    found = survey(solved, family)
    var largest = 0.0, total = 0.0
    for from in 0..12 {
      shown = cell(solved, family.aim(from))
      error = expected.error(model.Named { from, step }) else {
        expect shown == "free"
        continue
      }

      expect match shown {
        "pure" => error.abs() < 0.000001
        "<0.01" => 0.000001 < error.abs() < 0.01
        else => shown.to_float() is some(cents) and (cents - error).abs() < 0.0051
      }

      largest = max(largest, error.abs())
      total += error
    }

    if found.groups.first() is some(top) {
      expect (top.error.cents().abs() - largest).abs() < 0.00001
    }

    if family == :fifth {
      expect (total + remainder(solved).cents() + 23.46001).abs() < 0.0001
      if found.free.is_empty() { expect remainder(solved).is_one() }
    }
  }
}

// Whether words such as "5.38 cents narrow (…)" are true of an error of this many cents.
fn says(words: Str, cents: F64) -> Bool {
  if cents.abs() < 0.000001 { return words == "pure" }
  if cents.abs() < 0.01 { return words.starts_with("under 0.01 cents off (") }

  [size, "cents", direction, ..] = words.words().list() else return false
  direction == (if cents > 0.0 { "wide" } else { "narrow" })
    and size.to_float() is some(shown)
    and (shown - cents.abs()).abs() < 0.0051
}

// Returns the headings under which a section of the report lists an interval.
fn headings_of(section: Str, named: model.Named) -> List<Text> {
  name = "{note_name(named.from)}-{note_name(named.to())}"
  lines = section.lines()
  var headings = List<Text>()
  for at in 1..lines.size {
    for word in lines[at].words() {
      if word == name { headings.push(lines[at - 1].trim().trim_suffix(":")) }
    }
  }

  headings
}

test "each fifth is listed once, under its own part of the comma" (lines: [model.Line; 10]) {
  Solutions { solved, expected, .. } = both_solutions(lines)
  fifths = List.filled_by(12, from => model.Named { from, step: :fifth })
  var left = 8400.0 - 12.0 * 1200.0 * F64(1.5).log2()
  for fifth in fifths { left -= expected.error(fifth) else 0.0 }

  section = leftover(solved)
  for fifth in fifths {
    headings = headings_of(section, fifth)
    expect headings.size == 1
    if expected.error(fifth) is some(cents) {
      expect says(headings[0], cents)
    } else {
      expect headings[0].strip_prefix("free, but together ") is some(words) and says(words, left)
    }
  }
}

test "just the intervals with the largest error are listed as the worst" (lines: [model.Line; 10]) {
  Solutions { solved, expected, .. } = both_solutions(lines)
  section = worst(solved)
  var has_free = false
  for (title, step) in [
    ("Fifth, ", model.Step.fifth),
    ("Major third, ", model.Step.major_third),
    ("Minor third, ", model.Step.minor_third),
  ] {
    family = List.filled_by(12, from => model.Named { from, step })
    var largest = 0.0
    for named in family {
      largest = max(largest, (expected.error(named) else 0.0).abs())
    }

    for named in family {
      error = expected.error(named)
      if error is none { has_free = true }
      headings = headings_of(section, named)
      if error is some(cents) and largest > 0.000001 and cents.abs() > largest - 0.000001 {
        expect headings.size == 1
        expect headings[0].strip_prefix(title) is some(words) and says(words, cents)
      } else {
        expect headings.is_empty()
      }
    }
  }

  expect section.contains("of those that aren't free") == has_free
}

test "each equal line is told the error of every interval on it" (lines: [model.Line; 10]) {
  Solutions { kept, solved, expected, .. } = both_solutions(lines)
  rows = shared_errors(solved).lines().filter(row => row.starts_with("  line "))
  expect rows.size == kept.count(line => not line.is_pure())

  for item in model.items(kept) {
    if item.is_pure { continue }
    start = "  line {item.line}: "
    outcome = (rows.first_where(row => row.starts_with(start)) else "").trim_prefix(start)
    if expected.error(item.named) is some(cents) {
      expect outcome.strip_prefix("each ") is some(words) and says(words, cents)
    } else {
      expect outcome == "free"
    }
  }
}
