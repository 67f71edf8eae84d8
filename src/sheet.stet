// Reads a sheet of wishes. README.md describes the format.
import unicode
import ./fraction { PureRatio, pure_ratio }
import ./keyboard { Interval, Note }
import ./lines { Line }
import ./nearness { is_near }
import ./primes { Term }
import ./reference { Hertz, Reference, concert_pitch }
import ./wishes { Aim, Kind, Spelling, Wish }

pub data Sheet { reference: Reference, wishes: List<Wish> }

pub data Mistake {
  line: Int,
  problem: Problem,
  odd_char: Char?,  // one in the line's words that may be invisible, or look like another
}

pub fn Mistake.message(self) -> Text {
  message = "line {@line}: {@problem.message()}"
  char = @odd_char else return message
  "{message} (the line has U+{Int(char).hex(4).upper_ascii()})"
}

pub type Problem =
  | not_utf8
  | unknown_word(Text)
  | not_a_note(Text)
  | not_an_interval(Text)
  | same_key(Text)
  | not_a_ratio(Text)
  | needs_ratio(Text)
  | wrong_size(Text)
  | nothing_pure
  | nothing_to_share
  | bad_pitch
  | second_pitch
  | stray_sharp(Text)

fn Problem.message(self) -> Text {
  match self {
    :not_utf8 => "the wishes aren't UTF-8 text"
    :unknown_word(word) => "a line begins with pure, equal or pitch, and not with '{word}'"
    :not_a_note(word) => "'{word}' isn't a note, such as C, F# or Bb"
    :not_an_interval(word) => "'{word}' isn't an interval, such as C-G or C-D=9/8"
    :same_key(name) => "{name} names one key twice, and octaves are always pure"
    :not_a_ratio(word) => "'{word}' isn't a ratio, such as 9/8, of whole numbers from 1 to "
      + Int(u32.max_value()).with_commas()
    :needs_ratio(name) => "{name} has several pure ratios, so say which, as in C-D=9/8"
    :wrong_size(label) =>
      "in {label}, the ratio is half a semitone or more from the step up between those keys"
    :nothing_pure => "pure needs at least one interval"
    :nothing_to_share => "equal needs at least two intervals to share the error"
    :bad_pitch => "pitch needs a note and a frequency from 20 to 20000 Hz, as in: pitch A 415"
    :second_pitch => "only one note can be given a pitch"
    :stray_sharp(word) =>
      "the # after '{word}' looks like a sharp, so remove the space before it, or the comment"
  }
}

// A sheet that has been read as far as some line.
type Draft { reference: Reference? = none, wishes: List<Wish> = [] }

// Fails with the mistake of the first line that has one.
pub fn parse(bytes: [u8]) -> Sheet {
  var draft = Draft {}
  for index, content in lines.split(bytes) { draft.add_line(index + 1, content) }
  Sheet { reference: draft.reference else concert_pitch, wishes: take draft.wishes }
}

// If a line has several mistakes, the one that's reported is the first of these:
// 1. A byte outside its comment isn't UTF-8.
// 2. Its words aren't wishes or a pitch.
// 3. Its comment looks like a sharp.
fn Draft.add_line(edit self, line: Int, content: [u8]) {
  Line { words, comment } = lines.decode(content)
    else fail Mistake { line, problem: :not_utf8, odd_char: none }

  {
    @add_words(line, words)
    refuse_stray_sharp(words, comment)
  } catch problem {
    fail Mistake { line, problem, odd_char: first_odd_char(words) }
  }
}

fn Draft.add_words(edit self, line: Int, words: [Str]) {
  [keyword, ..] = words else return
  if Kind.from_name(keyword) is some(kind) {
    @wishes.append(parse_wishes(line, kind, words[1..]))
  } else if keyword == "pitch" {
    if @reference is not none { fail Problem.second_pitch }
    @reference = parse_reference(words[1..])
  } else {
    fail Problem.unknown_word(keyword)
  }
}

fn refuse_stray_sharp(words: [Str], comment: [u8]) {
  if words.last() is some(word) and looks_like_sharp(word, comment) {
    fail Problem.stray_sharp(word)
  }
}

// Whether a comment is more likely the rest of the word before it, parted from it by a space.
fn looks_like_sharp(word: Str, comment: [u8]) -> Bool {
  if word.bytes.last() is not some('A'..='G') { return false }

  comment.starts_with("#-")
    or comment.starts_with("#=")
    or (comment.utf8() is some(text) and unicode.trim(text) == "#")
}

fn first_odd_char(words: [Str]) -> Char? {
  for word in words {
    for char in word.chars {
      if char is not ' '..='~' | '♯' | '♭' { return char }
    }
  }

  none
}

fn parse_reference(words: [Str]) -> Reference {
  [name, number] = words else fail Problem.bad_pitch
  frequency = number.to_float() else fail Problem.bad_pitch
  Reference { note: parse_note(name), hertz: Hertz.of(frequency) else fail Problem.bad_pitch }
}

fn parse_wishes(line: Int, kind: Kind, words: [Str]) -> List<Wish> {
  found = words.flat_map(word => parse_chain(line, kind, word))
  match kind {
    :pure => if found.is_empty() { fail Problem.nothing_pure }
    :equal => if found.size < 2 { fail Problem.nothing_to_share }
  }

  found
}

// Reads a word such as C-G, C-G-D-A or C-D-E=9/8, which has a wish for each step.
fn parse_chain(line: Int, kind: Kind, word: Str) -> List<Wish> {
  (chain, written_ratio) = word.cut('=')
  names = chain.split('-').list()
  if names.size < 2 or names.has("") { fail Problem.not_an_interval(word) }

  var found = List<Wish>()
  for step in 1..names.size {
    spelling = Spelling { from: names[step - 1], to: names[step] }
    interval = Interval { from: parse_note(spelling.from), to: parse_note(spelling.to) }
    if interval.from == interval.to { fail Problem.same_key("{spelling}") }

    ratio = if written_ratio is some(text) {
      parse_ratio(text) else fail Problem.not_a_ratio(text)
    } else {
      wishes.usual_ratio(interval.semitones()) else fail Problem.needs_ratio("{spelling}")
    }

    wish = Wish { line, kind, aim: Aim(interval, ratio), spelling }
    if not is_near(ratio, interval.semitones()) { fail Problem.wrong_size(wish.label()) }

    found.push(wish)
  }

  found
}

fn parse_note(name: Str) -> Note { keyboard.parse_note(name) else fail Problem.not_a_note(name) }

fn parse_ratio(text: Str) -> PureRatio? {
  (above, below) = text.cut('/')
  pure_ratio(try parse_term(above), try parse_term(try below))
}

fn parse_term(digits: Str) -> Term? { Term.of(try digits.parse_digits(10)) }
