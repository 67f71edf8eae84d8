// Cuts a sheet's bytes into lines, and a line into its words and its comment.
import unicode

// Splits at every line end that Unicode has. `lines` knows only LF and CR LF, which would let a
// comment run on over wishes that her editor shows on later lines.
pub fn split(bytes: [u8]) -> List<[u8]> {
  var lines = List<[u8]>(), start = 0, at = 0
  while at < bytes.size {
    // Trying every byte means that a broken character can't hide a line end that follows it.
    if bytes.decode_char(at) is some((char, size)) and is_line_end(char) {
      lines.push(bytes[start..at])
      at += if bytes[at..].starts_with("\r\n") { 2 } else { size }
      start = at
    } else {
      at += 1
    }
  }

  lines.push(bytes[start..])
  lines
}

fn is_line_end(char: Char) -> Bool {
  char is '\n' | '\r' | '\u{b}' | '\u{c}' | '\u{85}' | '\u{2028}' | '\u{2029}'
}

// The comment begins with its #, and may hold any bytes. It's empty if the line has none.
pub data Line { words: List<Str>, comment: [u8] }

// Returns none if what comes before the comment isn't UTF-8.
pub fn decode(content: [u8]) -> Line? {
  (body, comment) = cut_comment(without_byte_order_marks(content))
  Line { words: unicode.words(try body.utf8()), comment }
}

// A saved sheet may begin with a mark, so where sheets were joined, any line may.
fn without_byte_order_marks(content: [u8]) -> [u8] {
  var rest = content
  while rest.strip_prefix("\u{feff}") is some(after) { rest = after }
  rest
}

// A # inside a word is a sharp, so only one that begins a word starts a comment.
fn cut_comment(content: [u8]) -> ([u8], [u8]) {
  var at = 0, begins_word = true
  while content.decode_char(at) is some((char, size)) {
    if begins_word and char == '#' { return (content[..at], content[at..]) }
    begins_word = char.is_space()
    at += size
  }

  // The line has ended before any comment, or has a byte there that isn't UTF-8.
  (content, [])
}
