import ./model
import ./sheet

fn warning_at(pitch: Str) -> Text { pitch_warning(sheet.parse("pitch {pitch}").reference) }

test warning_at {
  "C 523.3"             => "Warning: C at 523.3 Hz is far from its usual 261.63 Hz in the octave from middle C.\n"
  "D# 440.00"           => "Warning: Eb at 440 Hz is far from its usual 311.13 Hz in the octave from middle C.\n"
  "Eb 220"              => "Warning: Eb at 220 Hz is far from its usual 311.13 Hz in the octave from middle C.\n"
  "Cb 20"               => "Warning: B at 20 Hz is far from its usual 493.88 Hz in the octave from middle C.\n"
  "A 20000"             => "Warning: A at 20000 Hz is far from its usual 440.00 Hz in the octave from middle C.\n"
  "Eb 439.999999999999" => ""
  "Eb 220.000000000001" => ""
  "A 311.13"            => ""
}

// The published frequencies of equal temperament, from middle C up.
const published = [
  261.625565, 277.182631, 293.664768, 311.126984, 329.627557, 349.228231,
  369.994423, 391.995436, 415.304698, 440.0, 466.163762, 493.883301,
]

test "each key's warning begins half an octave from its unrounded frequency" {
  note = each(0..12)
  (usual, half_octave) = (published[note], F64(2).sqrt())
  (limit, outward) = each((usual * half_octave, 0.00001), (usual / half_octave, -0.00001))
  expect warning_at("{note_name(note)} {limit - outward}") == ""
  expect warning_at("{note_name(note)} {limit + outward}").contains("usual {usual.to_fixed(2)} Hz")
}

fn warnings_for(text: Str) -> Text { mix_warnings(sheet.parse(text).wishes) }

expect warnings_for("equal C-G-D-A-E-B-F#-C#-G# C-F-Bb-Eb\npure C-E")
  == "Warning: line 1 mixes C-G with C-F. Intervals go up, so narrowing C-F widens F-C.\n"

test "a mix is shown in her own spelling, without ratios" {
  expect warnings_for("\nequal A#-E#=40/27 D♭-Gb=27/20")
    == "Warning: line 2 mixes A#-E# with D♭-Gb. Intervals go up, so narrowing D♭-Gb widens Gb-D♭.\n"
}

// The first sentence of each warning.
fn mixes_in(text: Str) -> Text {
  warnings_for(text).lines().map(line => line.trim_prefix("Warning: ").cut('.').0).join(", ")
}

test mixes_in {
  ""                                       => ""
  "pure C-G C-F"                           => ""
  "equal C-G-D\nequal C-F-Bb\npure G-C"    => ""
  "equal A-Eb=7/5 F#-C=10/7"               => ""
  "equal C-E-G C-G"                        => ""
  "equal C-G-C"                            => "line 1 mixes C-G with G-C"
  "equal C-B=15/8 E-F=16/15"               => "line 1 mixes C-B with E-F"
  "equal C-E D-A C-G C-F C-Ab"             => "line 1 mixes D-A with C-F"
  "equal C-F C-G\npure C-E\nequal C-A E-G" => "line 1 mixes C-F with C-G, line 3 mixes C-A with E-G"
}

fn name_of(named: model.Named) -> Text { named.word().cut('=').0 }

test "the mixes are those found by trying every pair" (lines: [[model.Named; 5]; 3]) {
  var text = "", expected = List<Text>()
  for index, line in lines {
    text += "equal {line.map(named => named.word()).join(" ")}\n"
    var pairs = List<Text>()
    for at, second in line {
      for first in line[..at] {
        if first.step.semitones + second.step.semitones == 12 {
          pairs.push("line {index + 1} mixes {name_of(first)} with {name_of(second)}")
        }
      }
    }

    expected.extend(pairs.first_items(1))
  }

  expect mixes_in(text) == expected.join(", ")
}
