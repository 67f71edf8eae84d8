import ./sheet

fn note(name: Str) -> Note {
  keyboard.parse_note(name) else panic("'{name}' isn't a note")
}

fn ratio_of(left: Str, right: Str, text: Str) -> Text {
  found = harmonics_of(note(left), note(right), sheet.parse(text).wishes) else return "none"
  "{found}"
}

test "without a wish, only thirds, fourths, fifths and sixths have a ratio" {
  expect ["C#", "D", "Eb", "E", "F", "F#", "G", "G#", "A", "Bb", "B"]
      .map(right => ratio_of("C", right, ""))
      .join(" ")
    == "none none 6/5 5/4 4/3 none 3/2 8/5 5/3 none none"
}

test "a wish gives its ratio to its own two keys, in lowest terms" {
  expect ratio_of("F#", "A", "pure Gb-A=14/12") == "7/6"
  expect ratio_of("C", "D", "equal C-D=10/9 G-A=9/8") == "10/9"
  expect ratio_of("C", "Eb", "pure F#-A=7/6") == "6/5"
}

test "a wish that goes up past B is turned over" {
  expect ratio_of("D", "G", "pure G-D") == "4/3"
  expect ratio_of("G", "A", "pure A-G=7/4") == "8/7"
  expect ratio_of("C", "F#", "pure F#-C=7/5") == "10/7"
  expect ratio_of("D", "G", "pure G-D=4294967295/2863311530") == "4/3"
}

test "the limit of 10 is on the ratio after it's turned over" {
  expect ratio_of("F#", "A", "pure A-F#=12/7") == "7/6"
  expect ratio_of("C", "A", "pure A-C=7/6") == "5/3"
  expect ratio_of("C", "Bb", "pure Bb-C=9/8") == "none"
  expect ratio_of("C", "F#", "pure C-F#=11/8") == "none"
  expect ratio_of("C", "E", "pure C-E=81/64") == "5/4"
}

test "the first wish that can be heard gives the ratio" {
  expect ratio_of("C", "E", "equal C-E=9/7 D-A\npure C-E") == "9/7"
  expect ratio_of("C", "E", "equal E-C D-A\npure C-E=9/7") == "5/4"
  expect ratio_of("C", "E", "equal C-E=81/64 D-A\npure C-E=9/7") == "9/7"
}
