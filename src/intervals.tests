import ./model
import ./sheet

fn solved_from(text: Str) -> Tuning { tuning.solve(sheet.parse(text).wishes) }

test "quarter-comma meantone leaves the error to its wolf" {
  expect report(solved_from("equal Eb-Bb-F-C-G-D-A-E-B-F#-C#-G#\npure C-E")) == """
    Cents from pure, where + is wide and - is narrow:

    From   Fifth  Major third  Minor third
    Eb     -5.38         pure       -46.44
    Bb     -5.38         pure       -46.44
    F      -5.38         pure       -46.44
    C      -5.38         pure        -5.38
    G      -5.38         pure        -5.38
    D      -5.38         pure        -5.38
    A      -5.38         pure        -5.38
    E      -5.38         pure        -5.38
    B      -5.38       +41.06        -5.38
    F#     -5.38       +41.06        -5.38
    C#     -5.38       +41.06        -5.38
    G#    +35.68       +41.06        -5.38

    Twelve fifths make exactly seven octaves, so together they're
    23.46 cents narrow (the Pythagorean comma). Each one's part of that:
      35.68 cents wide (a factor of 2^8 * 3^-1 * 5^(-11/4)):
        G#-Eb
      5.38 cents narrow (1/4 of the syntonic comma):
        Eb-Bb Bb-F F-C C-G G-D D-A A-E E-B B-F# F#-C# C#-G#

    The errors that you asked to share:
      line 1: each 5.38 cents narrow (1/4 of the syntonic comma)

    The worst intervals:
      Fifth, 35.68 cents wide (a factor of 2^8 * 3^-1 * 5^(-11/4)):
        G#-Eb
      Major third, 41.06 cents wide (the diesis):
        B-Eb F#-Bb C#-F G#-C
      Minor third, 46.44 cents narrow (a factor of 2^-6 * 3^-1 * 5^(13/4)):
        Eb-F# Bb-C# F-G#

    """
}

test "free fifths are told what they have to share" {
  expect leftover(solved_from("equal C-G-D-A-E\npure C-E E-B-F#")).ends_with(
    "  free, but together 1.95 cents narrow (the schisma):\n    Eb-Bb Bb-F F-C F#-C# C#-G# G#-Eb\n"
  )
}

test "a shared error may be wide, or free" {
  expect shared_errors(solved_from("equal C-E-G#-C\npure D-A\nequal A-E-B")).lines()[1..]
    == ["  line 1: each 13.69 cents wide (1/3 of the diesis)", "  line 3: free"]
}

test "a fifth that's off by under a millionth of a cent isn't pure" {
  solved = solved_from("pure C-G=3000000001/2000000000 G-D")
  expect cell(solved, Family.fifth.aim(0)) == "<0.01"
  expect cell(solved, Family.fifth.aim(7)) == "pure"
  expect worst(solved).contains("Fifth, under 0.01 cents off")
}

test "a wide and a narrow interval can tie for the worst" {
  expect worst(solved_from("pure C-G=40/27 A-E=243/160"))
    .contains("21.51 cents narrow (the syntonic comma):\n    C-G\n")
  expect worst(solved_from("pure C-G=40/27 A-E=243/160"))
    .contains("21.51 cents wide (the syntonic comma):\n    A-E\n")
}

expect worst(solved_from("pure C-G")) == "The worst intervals, of those that aren't free:\n  none\n"

test "the cells, the worst intervals and the remainder are the model's" (lines: [model.Line; 14]) {
  kept = model.without_clashes(lines)
  expected = model.solve(model.items(kept)) else panic("the clashes were left out")
  solved = solved_from(model.sheet_text(kept))
  for (family, step) in [
    (Family.fifth, model.Step.fifth),
    (Family.major_third, model.Step.major_third),
    (Family.minor_third, model.Step.minor_third),
  ] {
    found = survey(solved, family)
    var largest = 0.0, total = 0.0
    for from in 0..12 {
      shown = cell(solved, family.aim(from))
      error = expected.error(model.Named { from, step }) else {
        expect shown == "free"
        continue
      }

      expect match shown {
        "pure" => error.abs() < 0.000001
        "<0.01" => 0.000001 < error.abs() < 0.01
        else => shown.to_float() is some(cents) and (cents - error).abs() < 0.0051
      }

      largest = max(largest, error.abs())
      total += error
    }

    if found.groups.first() is some(top) {
      expect (top.error.cents().abs() - largest).abs() < 0.00001
    }

    if family == :fifth {
      expect (total + found.remainder().cents() + 23.46001).abs() < 0.0001
      if found.free.is_empty() { expect found.remainder().is_one() }
    }
  }
}
