import ./model
import ./sheet

fn warnings_for(text: Str) -> Text { warnings(sheet.parse(text).wishes) }

expect warnings_for("equal C-G-D-A-E-B-F#-C#-G# C-F-Bb-Eb\npure C-E")
  == "Warning: line 1 mixes C-G with C-F. Intervals go up, so narrowing C-F widens F-C.\n"

test "a mix is shown in her own spelling, without ratios" {
  expect warnings_for("\nequal A#-E#=40/27 D♭-Gb=27/20")
    == "Warning: line 2 mixes A#-E# with D♭-Gb. Intervals go up, so narrowing D♭-Gb widens Gb-D♭.\n"
}

// The first sentence of each warning.
fn mixes_in(text: Str) -> Text {
  warnings_for(text).lines().map(line => line.trim_prefix("Warning: ").cut('.').0).join(", ")
}

test mixes_in {
  ""                                       => ""
  "pure C-G C-F"                           => ""
  "equal C-G-D\nequal C-F-Bb\npure G-C"    => ""
  "equal A-Eb=7/5 F#-C=10/7"               => ""
  "equal C-E-G C-G"                        => ""
  "equal C-G-C"                            => "line 1 mixes C-G with G-C"
  "equal C-B=15/8 E-F=16/15"               => "line 1 mixes C-B with E-F"
  "equal C-E D-A C-G C-F C-Ab"             => "line 1 mixes D-A with C-F"
  "equal C-F C-G\npure C-E\nequal C-A E-G" => "line 1 mixes C-F with C-G, line 3 mixes C-A with E-G"
}

fn name_of(named: model.Named) -> Text { named.word().cut('=').0 }

test "the mixes are those found by trying every pair" (lines: [[model.Named; 5]; 3]) {
  var text = "", expected = List<Text>()
  for index, line in lines {
    text += "equal {line.map(named => named.word()).join(" ")}\n"
    var pairs = List<Text>()
    for at, second in line {
      for first in line[..at] {
        if first.step.semitones + second.step.semitones == 12 {
          pairs.push("line {index + 1} mixes {name_of(first)} with {name_of(second)}")
        }
      }
    }

    expected.extend(pairs.first_items(1))
  }

  expect mixes_in(text) == expected.join(", ")
}
