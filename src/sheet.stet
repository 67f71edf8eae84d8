// Reads a sheet of wishes. README.md describes the format.
import unicode
import ./keyboard { Interval, Note }
import ./nearness { is_near }
import ./primes { Product, Term }
import ./reference { Hertz, Reference, concert_pitch }
import ./wishes { Aim, Kind, Wish }

pub data Sheet { reference: Reference, wishes: List<Wish> }

pub data Mistake {
  line: Int,
  problem: Problem,
  odd_char: Char?,  // one in the line's words that may be invisible, or look like another
}

pub fn Mistake.message(self) -> Text {
  message = "line {@line}: {@problem.message()}"
  char = @odd_char else return message
  "{message} (the line has U+{Int(char).hex(4).upper_ascii()})"
}

pub type Problem =
  | not_utf8
  | unknown_word(Text)
  | not_a_note(Text)
  | not_an_interval(Text)
  | same_key(Text)
  | not_a_ratio(Text)
  | needs_ratio(Text)
  | wrong_size(Text)
  | nothing_pure
  | nothing_to_share
  | bad_pitch
  | second_pitch
  | stray_sharp(Text)

fn Problem.message(self) -> Text {
  match self {
    :not_utf8 => "the wishes aren't UTF-8 text"
    :unknown_word(word) => "a line begins with pure, equal or pitch, and not with '{word}'"
    :not_a_note(word) => "'{word}' isn't a note, such as C, F# or Bb"
    :not_an_interval(word) => "'{word}' isn't an interval, such as C-G or C-D=9/8"
    :same_key(name) => "{name} names one key twice, and octaves are always pure"
    :not_a_ratio(word) => "'{word}' isn't a ratio, such as 9/8, of whole numbers from 1 to "
      + Int(u32.max_value()).with_commas()
    :needs_ratio(name) => "{name} has several pure ratios, so say which, as in C-D=9/8"
    :wrong_size(label) =>
      "in {label}, the ratio is half a semitone or more from the step up between those keys"
    :nothing_pure => "pure needs at least one interval"
    :nothing_to_share => "equal needs at least two intervals to share the error"
    :bad_pitch => "pitch needs a note and a frequency from 20 to 20000 Hz, as in: pitch A 415"
    :second_pitch => "only one note can be given a pitch"
    :stray_sharp(word) =>
      "the # after '{word}' looks like a sharp, so remove the space before it, or the comment"
  }
}

pub fn parse(bytes: [u8]) -> Sheet {
  var reference: Reference? = none, all_wishes = List<Wish>()
  for index, content in split_lines(bytes) {
    line = index + 1
    unmarked = without_byte_order_marks(content)
    text = unmarked.utf8_lossy()
    (body, comment) = cut_comment(text)

    // Decoding changes just the bytes that aren't UTF-8, which only a comment may hold.
    if not unmarked.starts_with(body) { fail Mistake { line, problem: :not_utf8, odd_char: none } }

    words = unicode.words(body)
    [keyword, ..] = words else continue
    {
      if Kind.from_name(keyword) is some(kind) {
        all_wishes.append(parse_wishes(line, kind, words[1..]))
      } else if keyword == "pitch" {
        if reference is not none { fail Problem.second_pitch }
        reference = parse_reference(words[1..])
      } else {
        fail Problem.unknown_word(keyword)
      }

      last_word = words[words.size - 1]
      if looks_like_sharp(last_word, comment) { fail Problem.stray_sharp(last_word) }
    } catch problem {
      fail Mistake { line, problem, odd_char: first_odd_char(words) }
    }
  }

  Sheet { reference: reference else concert_pitch, wishes: all_wishes }
}

// Splits at every line end that Unicode has. `lines` knows only LF and CR LF, which would let a
// comment run on over wishes that her editor shows on later lines.
fn split_lines(bytes: [u8]) -> List<[u8]> {
  var lines = List<[u8]>(), start = 0, at = 0
  while at < bytes.size {
    // Trying every byte means that a broken character can't hide a line end that follows it.
    if bytes.decode_char(at) is some((char, size)) and is_line_end(char) {
      lines.push(bytes[start..at])
      at += if bytes[at..].starts_with("\r\n") { 2 } else { size }
      start = at
    } else {
      at += 1
    }
  }

  lines.push(bytes[start..])
  lines
}

fn is_line_end(char: Char) -> Bool {
  char is '\n' | '\r' | '\u{b}' | '\u{c}' | '\u{85}' | '\u{2028}' | '\u{2029}'
}

// A saved sheet may begin with a mark, so where sheets were joined, any line may.
fn without_byte_order_marks(content: [u8]) -> [u8] {
  var rest = content
  while rest.strip_prefix("\u{feff}") is some(after) { rest = after }
  rest
}

// Returns what comes before a line's comment, and then the comment with its #. A # inside a word is
// a sharp, so only one that begins a word starts a comment.
fn cut_comment(content: Str) -> (Str, Str) {
  var begins_word = true
  for (at, char) in unicode.char_indices(content) {
    if begins_word and char == '#' { return (content[..at], content[at..]) }
    begins_word = char.is_space()
  }

  (content, "")
}

// Whether a comment is more likely the rest of the word before it, parted from it by a space.
fn looks_like_sharp(word: Str, comment: Str) -> Bool {
  word.bytes.last() is some('A'..='G')
    and (unicode.trim(comment) == "#" or comment.starts_with("#-") or comment.starts_with("#="))
}

fn first_odd_char(words: [Str]) -> Char? {
  for word in words {
    for char in word.chars {
      if char is not ' '..='~' | '♯' | '♭' { return char }
    }
  }

  none
}

fn parse_reference(words: [Str]) -> Reference {
  [name, number] = words else fail Problem.bad_pitch
  frequency = number.to_float() else fail Problem.bad_pitch
  Reference { note: parse_note(name), hertz: Hertz.of(frequency) else fail Problem.bad_pitch }
}

fn parse_wishes(line: Int, kind: Kind, words: [Str]) -> List<Wish> {
  found = words.flat_map(word => parse_chain(line, kind, word))
  match kind {
    :pure => if found.is_empty() { fail Problem.nothing_pure }
    :equal => if found.size < 2 { fail Problem.nothing_to_share }
  }

  found
}

// Reads a word such as C-G, C-G-D-A or C-D-E=9/8, which has a wish for each step.
fn parse_chain(line: Int, kind: Kind, word: Str) -> List<Wish> {
  (chain, written_ratio) = word.cut('=')
  names = chain.split('-').list()
  if names.size < 2 or names.has("") { fail Problem.not_an_interval(word) }

  var found = List<Wish>()
  for step in 1..names.size {
    (from, to) = (names[step - 1], names[step])
    name = "{from}-{to}"
    interval = Interval { from: parse_note(from), to: parse_note(to) }
    if interval.from == interval.to { fail Problem.same_key(name) }

    (numerator, denominator) = if written_ratio is some(ratio) {
      parse_ratio(ratio) else fail Problem.not_a_ratio(ratio)
    } else {
      wishes.usual_ratio(interval.semitones()) else fail Problem.needs_ratio(name)
    }

    aim = Aim { interval, pure: Product.of(numerator, denominator) }
    wish = Wish { line, kind, aim, ratio: (numerator, denominator), names: (from, to) }
    if not is_near(numerator, denominator, interval.semitones()) {
      fail Problem.wrong_size(wish.label())
    }

    found.push(wish)
  }

  found
}

fn parse_note(name: Str) -> Note { keyboard.parse_note(name) else fail Problem.not_a_note(name) }

fn parse_ratio(text: Str) -> (Term, Term)? {
  (above, below) = text.cut('/')
  (try parse_term(above), try parse_term(try below))
}

fn parse_term(digits: Str) -> Term? { Term.of(try digits.parse_digits(10)) }
