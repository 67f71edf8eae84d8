import ./helpers { tuning_of }
import ./model
import ./samples { equal_temperament, meantone }
import ./sheet

// The exact form of each note above C, or "free".
fn forms(tuning: Tuning) -> List<Text> {
  List.filled_by(12, note => {
    if tuning.size(Interval { from: 0, to: note }) is some(size) { "{size}" } else { "free" }
  })
}

test "twelve equal fifths are equal temperament" {
  expect forms(tuning_of(equal_temperament)).join(" ")
    == "1 2^(1/12) 2^(1/6) 2^(1/4) 2^(1/3) 2^(5/12) 2^(1/2) 2^(7/12) 2^(2/3) 2^(3/4) 2^(5/6) "
      + "2^(11/12)"
}

test "eleven equal fifths and a pure third are quarter-comma meantone" {
  found = forms(tuning_of(meantone))
  expect found[7] == "5^(1/4)" and found[2] == "2^-1 * 5^(1/2)" and found[8] == "2^-4 * 5^2"
}

test "notes that aren't tied to C are free, though the step between two of them needn't be" {
  tuning = tuning_of("pure C-G D-F#")
  expect forms(tuning).count(form => form == "free") == 10
  expect tuning.size(Interval { from: 2, to: 6 }) is some(third) and "{third}" == "2^-2 * 5"
}

expect forms(tuning_of("")).count(form => form == "free") == 11
expect forms(tuning_of("equal C-G-D"))[7] == "free"
expect forms(tuning_of("equal C-G G-C"))[7] == "2^-1 * 3"
expect forms(tuning_of("pure C-G C-G G-C\nequal C-G C-G"))[7] == "2^-1 * 3"

test "a pure third can't span four pure fifths" {
  expect tuning_of("pure C-G-D-A-E\npure C-E F-C") fails Clash { at: 4, .. }
}

test "wishes that miss by under a millionth of a cent still clash" {
  expect tuning_of("pure C-G C-G=3000000001/2000000000") fails Clash { at: 1, .. }
}

fn expect_same_as_model(lines: [model.Line]) -> Bool {
  list = sheet.parse(model.sheet_text(lines)).wishes
  expected = model.solve(model.items(lines)) else {
    expect solve(list) fails Clash { .. }
    return false
  }

  tuning = solve(list)
  for from in 0..12 {
    for to in 0..12 {
      size = tuning.size(Interval { from, to })
      if expected.cents(from, to) is some(cents) {
        expect size is some(exact) and (exact.cents() - cents).abs() < 0.00001
      } else {
        expect size is none
      }
    }
  }

  true
}

// Lines that clash are left out, so that the sheet grows until every note is fixed.
test "the solver agrees with the model as a sheet grows" (lines: [model.Line; 14]) {
  var kept = List<model.Line>()
  for line in lines {
    kept.push(line)
    if not expect_same_as_model(kept) { kept.truncate(kept.size - 1) }
  }
}
