// The sheets and the line ends that the tests of several modules use. Each sheet ends its last
// line, so that more can be added to it.

// Quarter-comma meantone is eleven equal fifths, narrowed until a major third is pure.
pub const eleven_fifths = "equal Eb-Bb-F-C-G-D-A-E-B-F#-C#-G#\n"
pub const meantone = "{eleven_fifths}pure C-E\n"
pub const meantone_at_415 = "{meantone}pitch A 415\n"

pub const werckmeister = "equal C-G-D-A B-F#\npure A-E-B F#-C#-G#-Eb-Bb-F-C\n"
pub const equal_temperament = "equal C-G-D-A-E-B-F#-C#-G#-D#-A#-F-C\n"

// These get warnings. src/warnings.tests checks those, and other tests check the figures.
pub const c_fork = "{werckmeister}pitch C 523.3\n"
pub const c_fork_with_free_a = "pure F-C-G A-E\npitch C 523.3\n"
pub const downward_fifths = "equal C-G-D-A-E-B-F#-C#-G# C-F-Bb-Eb\npure C-E\n"
pub const fifth_and_fourth = "equal A-E B-E\npure B-F#\npitch A 415\n"
pub const third_and_sixth = "equal A-C# F-A C-Ab\nequal A-Eb=7/5 F#-C=10/7\npure A-C\n"
pub const crossed_thirds = "pure A-C=11/9 A-E=22/15 C#-E=11/9\npure A-Eb=11/8 A-G=7/4\n"
pub const crossed_with_free_a = "pure B-D-F=7/6 F-C=22/15 A-E\npitch C 256\n"
pub const narrow_fifths = "pure Eb-Bb-F-C-G-D-A-E-B-F#-C#-G#=40/27\n"

// The lines that this adds follow from the first, so they change no offset.
pub const every_warning = narrow_fifths + """
  equal A#-F-C=40/27 E-A-D=27/20
  equal C-G-D
  equal E-C=8/5 B-G
  equal E-A=27/20 C-G=40/27
  pitch D# 440

  """

// Every way to end a line that Unicode has (its Annex 14, on mandatory breaks).
pub table LineEnd     | characters: Str {
  line_feed           | "\n"
  windows             | "\r\n"
  carriage_return     | "\r"
  vertical_tab        | "\u{b}"
  form_feed           | "\u{c}"
  next_line           | "\u{85}"
  line_separator      | "\u{2028}"
  paragraph_separator | "\u{2029}"
}
