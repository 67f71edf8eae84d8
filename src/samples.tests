// The sheets and the line ends that the tests of several modules use. Each sheet ends its last
// line, so that more can be added to it.

// Quarter-comma meantone is eleven equal fifths, narrowed until a major third is pure.
pub const eleven_fifths = "equal Eb-Bb-F-C-G-D-A-E-B-F#-C#-G#\n"
pub const meantone = "{eleven_fifths}pure C-E\n"
pub const meantone_at_415 = "{meantone}pitch A 415\n"

pub const werckmeister = "equal C-G-D-A B-F#\npure A-E-B F#-C#-G#-Eb-Bb-F-C\n"
pub const equal_temperament = "equal C-G-D-A-E-B-F#-C#-G#-D#-A#-F-C\n"

// Every way to end a line that Unicode has (its Annex 14, on mandatory breaks).
pub table LineEnd     | characters: Str {
  line_feed           | "\n"
  windows             | "\r\n"
  carriage_return     | "\r"
  vertical_tab        | "\u{b}"
  form_feed           | "\u{c}"
  next_line           | "\u{85}"
  line_separator      | "\u{2028}"
  paragraph_separator | "\u{2029}"
}
