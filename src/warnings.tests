import server/scenarios { run_command }
import ./helpers {
  Solutions, both_solutions, run_on, solvable_sheet, tuning_of, warnings_in, without_warnings,
}
import ./main
import ./model
import ./samples
import ./sheet

// The pitch.

fn warning_at(pitch: Str) -> Text { pitch_warning(sheet.parse("pitch {pitch}").reference) }

test warning_at {
  "C 523.3"             => "Warning: C at 523.3 Hz is far from its usual 261.63 Hz in the octave from middle C.\n"
  "D# 440.00"           => "Warning: Eb at 440 Hz is far from its usual 311.13 Hz in the octave from middle C.\n"
  "Eb 220"              => "Warning: Eb at 220 Hz is far from its usual 311.13 Hz in the octave from middle C.\n"
  "Cb 20"               => "Warning: B at 20 Hz is far from its usual 493.88 Hz in the octave from middle C.\n"
  "A 20000"             => "Warning: A at 20000 Hz is far from its usual 440.00 Hz in the octave from middle C.\n"
  "Eb 439.999999999999" => ""
  "Eb 220.000000000001" => ""
  "A 311.13"            => ""
}

// The published frequencies of equal temperament, from middle C up.
const published = [
  261.625565, 277.182631, 293.664768, 311.126984, 329.627557, 349.228231,
  369.994423, 391.995436, 415.304698, 440.0, 466.163762, 493.883301,
]

test "each key's warning begins half an octave from its unrounded frequency" {
  note = each(0..12)
  (usual, half_octave) = (published[note], F64(2).sqrt())
  (limit, outward) = each((usual * half_octave, 0.00001), (usual / half_octave, -0.00001))
  expect warning_at("{note_name(note)} {limit - outward}") == ""
  expect warning_at("{note_name(note)} {limit + outward}").contains("usual {usual.to_fixed(2)} Hz")
}

// An `equal` line that mixes an interval with its inversion.

fn warnings_for(text: Str) -> Text { mix_warnings(sheet.parse(text).wishes) }

test "a mix is shown in her own spelling, without ratios" {
  expect warnings_for("\nequal A#-E#=40/27 D♭-Gb=27/20")
    == "Warning: line 2 mixes A#-E# with D♭-Gb. Intervals go up, so narrowing D♭-Gb widens Gb-D♭.\n"
}

// The first sentence of each warning.
fn mixes_in(text: Str) -> Text {
  warnings_for(text).lines().map(line => line.trim_prefix("Warning: ").cut('.').0).join(", ")
}

test mixes_in {
  ""                                       => ""
  "pure C-G C-F"                           => ""
  "equal C-G-D\nequal C-F-Bb\npure G-C"    => ""
  "equal A-Eb=7/5 F#-C=10/7"               => ""
  "equal C-E-G C-G"                        => ""
  "equal C-G-C"                            => "line 1 mixes C-G with G-C"
  "equal C-B=15/8 E-F=16/15"               => "line 1 mixes C-B with E-F"
  "equal C-E D-A C-G C-F C-Ab"             => "line 1 mixes D-A with C-F"
  "equal C-F C-G\npure C-E\nequal C-A E-G" => "line 1 mixes C-F with C-G, line 3 mixes C-A with E-G"
}

fn name_of(named: model.Named) -> Text { named.word().cut('=').0 }

test "the mixes are those found by trying every pair" (lines: [[model.Named; 5]; 3]) {
  var text = "", expected = List<Text>()
  for index, line in lines {
    text += "equal {line.map(named => named.word()).join(" ")}\n"
    var pairs = List<Text>()
    for at, second in line {
      for first in line[..at] {
        if first.step.semitones + second.step.semitones == 12 {
          pairs.push("line {index + 1} mixes {name_of(first)} with {name_of(second)}")
        }
      }
    }

    expected.extend(pairs.first_items(1))
  }

  expect mixes_in(text) == expected.join(", ")
}

// Notes that meet or cross.

// Every warning that a sheet gets, of any kind, without the word that begins it.
fn warned_of(text: Str) -> List<Text> {
  warnings_in(run_on(block, text)).map(line => "{line.trim_prefix("Warning: ")}")
}

test "notes that meet or cross are pointed out" {
  // The first three steps make exactly an octave, and the second three make a little less.
  expect warned_of("pure Eb-F#-A=7/6 A-E=72/49") == ["E isn't higher than the Eb to its left."]
  expect warned_of("pure B-D-F=7/6 F-C=22/15") == ["C isn't higher than the B to its left."]
  expect warned_of("pure C-E C-Eb") == []
}

test "notes that cross over a free key are pointed out" {
  // Five very narrow steps leave E below D, and Eb is free.
  expect warned_of("pure D-F-G#-B=22/19 B-C#=12/11 C#-E=22/19")
    == ["E isn't higher than the D to its left."]

  // The same, a sixth higher, where the free key is the next octave's C.
  expect warned_of("pure B-D-F-G#=22/19 G#-Bb=12/11 Bb-C#=22/19")
    == ["C# isn't higher than the B to its left."]

  // Here there are three free keys between the two. The shared error is 97 cents narrow.
  expect warned_of("pure F#-G#=12/11\nequal F#-G#=15/13 C-F=13/10 F-B=11/8 B-E=13/10")
    == ["E isn't higher than the C to its left."]
}

test "a note is only compared with the nearest one that it's tied to" {
  // Both D and Eb end up below C#.
  expect warned_of("pure C#-E-G-Bb=22/19 Bb-C-D=12/11 C-Eb=22/19")
    == ["D isn't higher than the C# to its left."]
}

// Each pair of thirds differs by about 1e-16 cents, which is lost in a float's rounding. A sheet's
// other three steps make exactly an octave, so <Eb> and <E> are those notes' distances from C.
test "notes are warned of just if they cross, however slightly" {
  (lower, higher, template) = each(
    (
      "3134699929/2531969374",
      "3033892627/2450544993",
      "pure C-E=<E> C-D=8/7 D-F#=<Eb> F#-Bb=9/7 Bb-Eb=49/36",
    ),
    (
      "2680968641/2225437259",
      "2203925280/1829449759",
      "pure C-Eb=<Eb> C-G=72/49 G-Bb=<E> Bb-C#-E=7/6",
    ),
  )

  crossed = template.replace("<Eb>", higher).replace("<E>", lower)
  in_order = template.replace("<Eb>", lower).replace("<E>", higher)
  expect warned_of(crossed) == ["E isn't higher than the Eb to its left."]
  expect warned_of(in_order) == []
}

test "crossed notes are warned of just if the model has some, and only those are named" (
  lines: [model.Line; 10],
) {
  Solutions { solved, expected, .. } = both_solutions(lines)
  var true_warnings = List<Text>()
  for left in 0..12 {
    for right in 0..12 {
      if left != right and expected.cents(left, right) is some(cents) and cents < 0.000001 {
        true_warnings.push(
          "Warning: {note_name(right)} isn't higher than the {note_name(left)} to its left."
        )
      }
    }
  }

  warnings = order_warnings(solved).lines()
  expect warnings.is_empty() == true_warnings.is_empty()
  expect warnings.all(warning => true_warnings.has(warning))
}

// The block of warnings, in the command's answers.

// Rule 10. The report has just these warnings after its notes, and --beats and --meter end with
// them.
fn expect_warnings(text: Str, expected: [Text]) {
  paragraph = if expected.is_empty() { "" } else { "\n{expected.join("\n")}\n" }
  scenarios.run(main.main, autostart: false, () => {
    for option in ["", "--beats", "--meter"] {
      result = run_command(option, input: text)
      expect result.exit_code == 0 and result.stderr == ""
      expect warnings_in(result.stdout) == expected

      (notes, _) = result.stdout.cut_text("\nCents from pure")
      expect notes == without_warnings(notes) + paragraph
    }
  })
}

test "a pitch from another octave, or one that's cut short, is warned of" with scenarios {
  (text, start) = each(
    (samples.c_fork, "C at 523.3 Hz is far from its usual 261.63 Hz"),
    (samples.c_fork_with_free_a, "C at 523.3 Hz is far from its usual 261.63 Hz"),
    ("{samples.werckmeister}pitch A 44", "A at 44 Hz is far from its usual 440.00 Hz"),
  )

  expect_warnings(text, ["Warning: {start} in the octave from middle C."])
}

test "fifths that are written downward are warned of" with scenarios {
  expect_warnings(samples.downward_fifths, [
    "Warning: line 1 mixes C-G with C-F. Intervals go up, so narrowing C-F widens F-C.",
  ])

  expect_warnings(samples.fifth_and_fourth, [
    "Warning: line 1 mixes A-E with B-E. Intervals go up, so narrowing B-E widens E-B.",
  ])
}

test "a third beside a sixth is warned of even if they're free, and two tritones aren't"
    with scenarios {
  expect_warnings(samples.third_and_sixth, [
    "Warning: line 1 mixes A-C# with C-Ab. Intervals go up, so narrowing C-Ab widens Ab-C.",
  ])
}

test "crossed notes are warned of beside free ones, even if A is one" with scenarios {
  expect_warnings(samples.crossed_thirds, ["Warning: C# isn't higher than the C to its left."])
  expect_warnings(samples.crossed_with_free_a, ["Warning: C isn't higher than the B to its left."])
}

test "the pitch is warned of first, then the equal lines, and then crossed notes" with scenarios {
  crossed: List<Text> = [
    "Warning: C# isn't higher than the C to its left.",
    "Warning: E isn't higher than the Eb to its left.",
    "Warning: F# isn't higher than the F to its left.",
    "Warning: G# isn't higher than the G to its left.",
    "Warning: B isn't higher than the Bb to its left.",
  ]

  before_them: List<Text> = [
    "Warning: Eb at 440 Hz is far from its usual 311.13 Hz in the octave from middle C.",
    "Warning: line 2 mixes A#-F with E-A. Intervals go up, so narrowing E-A widens A-E.",
    "Warning: line 5 mixes E-A with C-G. Intervals go up, so narrowing C-G widens G-C.",
  ]

  expect_warnings(samples.narrow_fifths, crossed)
  expect_warnings(samples.every_warning, before_them + crossed)
}

test "the report, --beats and --meter have the same block of warnings" (
  lines: [model.Line; 8],
  reference: Reference,
) with scenarios {
  text = solvable_sheet(lines, reference)
  solved = tuning_of(text)

  // Only the first of these is given the pitch, so its frequency can change no other.
  expected = pitch_warning(reference) + mix_warnings(solved.granted) + order_warnings(solved)
  expect_warnings(text, expected.lines().map(line => "{line}"))
}

test "a circle or a refused sheet gets no warning" with scenarios {
  scenarios.run(main.main, autostart: false, () => {
    (last_line, exit_code) = each(("pure C-E-G#-C", 1), ("pure C-H", 2))
    input = "pitch C 523.3\nequal C-G C-F\n{last_line}"
    result = run_command(each("", "--beats", "--meter"), input: input)
    expect result.exit_code == exit_code
    expect not (result.stdout + result.stderr).contains("Warning")
  })
}
