import ./helpers { read_note, run_on }
import ./samples { meantone_at_415 }
import ./sheet

fn ratio_of(left: Str, right: Str, text: Str) -> Text {
  found =
    harmonics_of(read_note(left), read_note(right), sheet.parse(text).wishes) else return "none"
  "{found}"
}

test "without a wish, only thirds, fourths, fifths and sixths have a ratio" {
  expect ["C#", "D", "Eb", "E", "F", "F#", "G", "G#", "A", "Bb", "B"]
      .map(right => ratio_of("C", right, ""))
      .join(" ")
    == "none none 6/5 5/4 4/3 none 3/2 8/5 5/3 none none"
}

test "a wish gives its ratio to its own two keys, in lowest terms" {
  expect ratio_of("F#", "A", "pure Gb-A=14/12") == "7/6"
  expect ratio_of("C", "D", "equal C-D=10/9 G-A=9/8") == "10/9"
  expect ratio_of("C", "Eb", "pure F#-A=7/6") == "6/5"
}

test "a wish that goes up past B is turned over" {
  expect ratio_of("D", "G", "pure G-D") == "4/3"
  expect ratio_of("G", "A", "pure A-G=7/4") == "8/7"
  expect ratio_of("C", "F#", "pure F#-C=7/5") == "10/7"
  expect ratio_of("D", "G", "pure G-D=4294967295/2863311530") == "4/3"
}

test "the limit of 10 is on the ratio after it's turned over" {
  expect ratio_of("F#", "A", "pure A-F#=12/7") == "7/6"
  expect ratio_of("C", "A", "pure A-C=7/6") == "5/3"
  expect ratio_of("C", "Bb", "pure Bb-C=9/8") == "none"
  expect ratio_of("C", "F#", "pure C-F#=11/8") == "none"
  expect ratio_of("C", "E", "pure C-E=81/64") == "5/4"
}

test "the first wish that can be heard gives the ratio" {
  expect ratio_of("C", "E", "equal C-E=9/7 D-A\npure C-E") == "9/7"
  expect ratio_of("C", "E", "equal E-C D-A\npure C-E=9/7") == "5/4"
  expect ratio_of("C", "E", "equal C-E=81/64 D-A\npure C-E=9/7") == "9/7"
}

fn beats_of(from: Str, to: Str, text: Str) -> Beats? {
  run_on(usable, text)
    .first_where(pair => pair.from == read_note(from) and pair.to == read_note(to))?.beats
}

test "a pair beats at the difference of its harmonics, in either order" {
  expect beats_of("C", "G", meantone_at_415) == :counted(231, false)
  expect beats_of("G", "C", meantone_at_415) == :counted(231, false)
  expect beats_of("C", "F", meantone_at_415) == :counted(309, true)
  expect beats_of("E", "C", meantone_at_415) == :pure
  expect beats_of("Eb", "G#", meantone_at_415) is none
}

test "free notes make no pair, even if they're tied to each other" {
  expect run_on(usable, "pure C-G D-A").map(pair => (pair.from, pair.to)) == [(2, 9), (9, 2)]
}

test "a pair is pure only at the ratio that it's counted against" {
  expect beats_of("C", "E", "pure C-E=81/64\npitch C 128") == :counted(800, true)
  expect beats_of("C", "E", "pure C-E=9/7\npitch C 128") == :pure

  // This third misses 5/4 by six parts in 10^18, which no float can tell.
  almost = "pure C-D=4000000010/3600000000 D-E=3599999991/3200000000\npitch C 256"
  expect beats_of("C", "E", almost) == :slight
}

// A fifth above this C that beats at exactly so many millionths, wide if they're positive.
fn fifth_beating(hertz: Int, millionths: Int) -> Beats? {
  fifth = lowest_terms(3_000_000 * hertz + millionths, 2_000_000 * hertz)
  beats_of("C", "G", "pure C-G={fifth}\npitch C {hertz}")
}

test "a rate on a boundary goes up, and one just short of it doesn't" {
  (hertz, sign) = (each(220, 256, 263, 415, 440, 1000), each(1, -1))
  expect fifth_beating(hertz, sign * 9_999) == :slight
  expect fifth_beating(hertz, sign * 10_000) == :counted(1, sign > 0)
  expect fifth_beating(hertz, sign * 4_124_999) == :counted(412, sign > 0)
  expect fifth_beating(hertz, sign * 4_125_000) == :counted(413, sign > 0)
  expect fifth_beating(hertz, sign * 12_004_999) == :counted(1200, sign > 0)
  expect fifth_beating(hertz, sign * 12_005_000) is none
}
