import unicode
import ./model
import ./samples { LineEnd }

fn summary(text: [u8]) -> Text {
  parse(text).wishes.map(wish => "{wish.line} {wish.kind.name} {wish.label()}").join(", ")
}

fn problem_in(text: Str) -> Problem? {
  _ = parse(text) catch mistake { return mistake.problem }
  none
}

expect summary("") == ""
expect summary("pure C-G-D Ab-C") == "1 pure C-G=3/2, 1 pure G-D=3/2, 1 pure Ab-C=5/4"
expect summary("equal C-D-E=9/8") == "1 equal C-D=9/8, 1 equal D-E=9/8"

expect summary("pure C-Eb C-F C-Ab C-A C-Eb=7/6")
  == "1 pure C-Eb=6/5, 1 pure C-F=4/3, 1 pure C-Ab=8/5, 1 pure C-A=5/3, 1 pure C-Eb=7/6"

test "comments, blank lines, tabs and what Windows adds are skipped, but sharps aren't" {
  expect summary("\u{feff}# plan\r\n\r\n\tpure  F#-C# # not B-F#\r\n") == "3 pure F#-C#=3/2"
}

// Every space separator (Zs) that Unicode has, and the tab.
const spaces = " \u{a0}\u{1680}\u{2000}\u{2001}\u{2002}\u{2003}\u{2004}\u{2005}\u{2006}\u{2007}"
  + "\u{2008}\u{2009}\u{200a}\u{202f}\u{205f}\u{3000}\t"

// Replaces each plain space with the next of `spaces`, beginning with the one at `first`.
fn with_other_spaces(text: Str, first: u8) -> Text {
  kinds = spaces.char_list()
  var result = "", count = Int(first)
  for char in text.chars {
    result.push_char(if char == ' ' { kinds[count % kinds.size] } else { char })
    if char == ' ' { count += 1 }
  }

  result
}

type MarkCount = Int where 0 <= it <= 2

// A line as she types it, after any byte order marks. It may have wishes, a comment, both or
// neither.
data Typed { marks: MarkCount, wishes: model.Line?, comment: Text?, space: u8, end: LineEnd }

fn Typed.text(self) -> Text {
  // The indent keeps one line's CR and the next one's LF from making a single CR LF.
  var text = " "
  if @wishes is some(line) { text += model.sheet_text([line]).trim() }
  if @comment is some(comment) {
    text += " #"
    for char in comment.chars {
      if unicode.is_printable(char) { text.push_char(char) }
    }
  }

  "\u{feff}".repeat(@marks) + with_other_spaces(text, @space) + @end.characters
}

test "every wish is read, on its own line, whatever the spaces, marks, comments and line ends" (
  lines: List<Typed>,
) {
  var expected = List<Text>()
  for index, line in lines {
    written = line.wishes else continue
    for item in model.items([written]) {
      expected.push("{index + 1} {if item.is_pure { "pure" } else { "equal" }} {item.named.word()}")
    }
  }

  expect summary(lines.map(line => line.text()).join("")) == expected.join(", ")
}

test "a wish holds its keys and its ratio" {
  aim = parse("pure G-F=7/4").wishes[0].aim
  expect aim.interval == Interval { from: 7, to: 5 }
  expect aim.pure.primes() == [2, 7] and aim.pure.power(2) == -2 and aim.pure.power(7) == 1
}

table Letter | key: Int {
  c          | 0
  d          | 2
  e          | 4
  f          | 5
  g          | 7
  a          | 9
  b          | 11
}

table Accidental | sign: Str | shift: Int {
  natural        | ""        | 0
  sharp          | "#"       | 1
  flat           | "b"       | -1
  music_sharp    | "♯"       | 1
  music_flat     | "♭"       | -1
}

// The expected exponents are those of 2, 3 and 5.
test "any two notes are read as those keys, at the agreed ratio or not at all" {
  agreed: Map<Int, List<Int>> = Map.of_pairs([
    (3, [1, 1, -1]),
    (4, [-2, 0, 1]),
    (5, [2, -1, 0]),
    (7, [-1, 1, 0]),
    (8, [3, 0, -1]),
    (9, [0, -1, 1]),
  ])

  var spellings = List<(Text, Int)>()
  for letter in Letter.all {
    for accidental in Accidental.all {
      key = (letter.key + accidental.shift + 12) % 12
      spellings.push(("{letter.name.upper_ascii()}{accidental.sign}", key))
    }
  }

  for (low, from) in spellings {
    for (high, to) in spellings {
      name = "{low}-{high}"
      if agreed.get((to - from + 12) % 12) is some(exponents) {
        wish = parse("pure {name}").wishes[0]
        expect wish.aim.interval == Interval { from, to } and wish.label().starts_with("{name}=")
        expect [2, 3, 5].map(prime => wish.aim.pure.power(prime)) == exponents
        expect wish.aim.pure.primes().all(prime => prime <= 5)
      } else if from == to {
        expect problem_in("pure {name}") == :same_key(name)
      } else {
        expect problem_in("pure {name}") == :needs_ratio(name)
      }
    }
  }
}

test "a written ratio covers its whole chain, and no other word" {
  found = parse("equal C-E-G#=81/64 G#-C").wishes
  expect found.map(wish => wish.aim.pure.power(3)) == [4, 4, 0]
}

expect parse("").reference == Reference { note: 9, hertz: 440.0 }
expect parse("pitch C 261.5").reference == Reference { note: 0, hertz: 261.5 }

expect parse("pure C-G\n\nwide C-E") fails Mistake {
  line: 3,
  problem: :unknown_word("wide"),
  odd_char: none,
}

expect problem_in("pure C-H") == :not_a_note("H")
expect problem_in("pure G#-Ab") == :same_key("G#-Ab")
expect problem_in("pure # C-G") == :nothing_pure
expect problem_in("equal C-G") == :nothing_to_share
expect problem_in("pitch A 440\npitch C 256") == :second_pitch

test "an interval needs two notes" {
  word = each("C", "C-", "-G", "C--G", "=3/2", "3/2")
  expect problem_in("pure {word}") == :not_an_interval(word)
}

test "no ratio is guessed where there are rivals" {
  name = each("C-C#", "C-D", "C-F#", "C-Bb", "C-B")
  expect problem_in("pure {name}") == :needs_ratio(name)
}

test "a ratio is two whole numbers in range" {
  ratio = each("", "3", "3/0", "0/2", "-3/-2", "1.5/1", "3/2/1", "3:2", "4294967296/2863311531")
  expect problem_in("pure C-G={ratio}") == :not_a_ratio(ratio)
}

test "a ratio has to suit its keys" {
  label = each("C-G=2/3", "G-C=3/2", "C-G=8/5", "C-G=7/5", "C-C#=1/1", "C-B=2/1")
  expect problem_in("pure {label}") == :wrong_size(label)
}

test "a ratio that belongs to the next key is refused, on either kind of line" {
  label = each("C-E=6/5", "C-Ab=3/2", "C-G=19/12", "C-G=17/12", "F-C=54/35", "D-A=16/11")
  expect problem_in("pure {label}") == :wrong_size(label)
  expect problem_in("equal E-B {label}") == :wrong_size(label)
}

expect problem_in("pure C-G=37/24 C-G=67/46 C-G=4294967295/2863311530") is none

test "a chain is refused at the first step that its ratio doesn't fit" {
  expect problem_in("pure C-E-G=6/5") == :wrong_size("C-E=6/5")
  expect problem_in("pure C-E-G=5/4") == :wrong_size("E-G=5/4")
  expect problem_in("equal C-E-G#-B-D=5/4") == :wrong_size("G#-B=5/4")
}

// Each pair of fractions is within 1e-17 of the point halfway between two keys.
test "half a semitone from the keys is an exact limit" {
  (lower_key, below, above, upper_key) = each(
    ("F#", "1988376089/1365968290", "3414242315/2345505341", "G"),
    ("G", "1637755863/1061953292", "1885395899/1222527989", "G#"),
  )

  expect problem_in("pure C-{upper_key}={below}") == :wrong_size("C-{upper_key}={below}")
  expect problem_in("pure C-{lower_key}={above}") == :wrong_size("C-{lower_key}={above}")
  expect problem_in("pure C-{lower_key}={below} C-{upper_key}={above}") is none
}

type SmallTerm = Int where 1 <= it <= 50

// No fraction of such small numbers is near enough to halfway for a float to misjudge it.
test "a ratio is accepted on just the keys whose step is the nearest to it" (
  from: Note,
  denominator: SmallTerm,
) {
  for numerator in 1..=3 * denominator {
    nearest = (12.0 * (F64(numerator) / F64(denominator)).log2()).round()
    for semitones in 1..12 {
      label = "{Interval.above(from, semitones)}={numerator}/{denominator}"
      expected: Problem? = if F64(semitones) == nearest { none } else { :wrong_size(label) }
      expect problem_in("pure {label}") == expected
    }
  }
}

expect parse("pitch A 20").reference.hertz == 20.0
expect parse("pitch A 20000").reference.hertz == 20_000.0

fn message_for(text: Str) -> Text { problem_in(text)?.message() else "none" }

test message_for {
  "wide C-G"                 => "a line begins with pure, equal or pitch, and not with 'wide'"
  "pure C"                   => "'C' isn't an interval, such as C-G or C-D=9/8"
  "pure G#-Ab"               => "G#-Ab names one key twice, and octaves are always pure"
  "pure C-G=3"               => "'3' isn't a ratio, such as 9/8, of whole numbers from 1 to 4,294,967,295"
  "pure D-E"                 => "D-E has several pure ratios, so say which, as in C-D=9/8"
  "pure C-G=2/3"             => "in C-G=2/3, the ratio is half a semitone or more from the step up between those keys"
  "pure"                     => "pure needs at least one interval"
  "equal C-G"                => "equal needs at least two intervals to share the error"
  "pitch A"                  => "pitch needs a note and a frequency from 20 to 20000 Hz, as in: pitch A 415"
  "pitch A 440\npitch A 440" => "only one note can be given a pitch"
  "pure C-H\nwide"           => "'H' isn't a note, such as C, F# or Bb"
}

test "a pitch is one note and a frequency that can be heard" {
  rest = each("", "A", "A 440 Hz", "A x", "A 19.9", "A 20001", "A -440", "A nan", "A inf")
  expect problem_in("pitch {rest}") == :bad_pitch
}

fn outcome(text: [u8]) -> Text {
  plan = parse(text) catch mistake { return mistake.message() }
  "{plan.reference} {summary(text)}"
}

// Returns what a refusal says after the line's number and its problem.
fn ending_for(text: Str) -> Text {
  _ = parse(text) catch mistake {
    return mistake.message().trim_prefix("line {mistake.line}: {mistake.problem.message()}")
  }

  "accepted"
}

test ending_for {
  "pure C–G"                        => " (the line has U+2013)"
  "pitch B♭ 466\u{200b}"            => " (the line has U+200B)"
  "pure C-H é F–A"                  => " (the line has U+00E9)"
  "pure C-G \u{fffd}"               => " (the line has U+FFFD)"
  "pure C-G 🎵"                     => " (the line has U+1F3B5)"
  "pitch A 440\npitch \u{410} 440"  => " (the line has U+0410)"
  " \u{feff}pure C-G"               => " (the line has U+FEFF)"
  "pure C-G\u{feff}pure C-E"        => " (the line has U+FEFF)"
  "pure C-G\u{feff}"                => " (the line has U+FEFF)"
  "pure C-G\u{200b}# low"           => " (the line has U+200B)"
  "\u{feff}pure\tF♯-B♭\u{a0}C-H ~!" => ""
  "pure C-H # é"                    => ""
  "pure C-H\npure C–G"              => ""
  "pure C-G # – \u{0}\u{feff}"      => "accepted"
}

// This range holds every space, and the characters that are most like one.
test "only a space parts two words, and any other odd character is named" {
  ends = LineEnd.all.map(end => end.characters).join("")
  for code in 0..0x3100 {
    char = Char.of(u32(code)) else panic("there's no surrogate this low")
    if ends.contains("{char}") { continue }

    expect ending_for("pure C-G{char}F-A")
      == if spaces.contains("{char}") {
        "accepted"
      } else if 0x20 <= code < 0x7f or "♯♭".contains("{char}") {
        ""
      } else {
        " (the line has U+{code.to_radix(16, 4).upper_ascii()})"
      }
  }
}

test "the kind of space changes neither what's read nor why it's refused" (
  position: u8,
  inserted: Char,
  space: u8,
) {
  var chars = " pitch A  415 # low \npure C-E♭=7/6 \n \nequal C-G-D B-F# #\n".char_list()
  chars.insert(Int(position) % chars.size, each(inserted, ' '))
  text = chars.map(char => "{char}").join("")
  expect outcome(with_other_spaces(text, space)) == outcome(text)
}

test "a comment that looks like a sharp is refused, and the whole word before it is named" {
  comment = each("#", "# \t\u{a0}", "#-", "#-----", "#=", "#=5/4 # low")
  expect problem_in("pure F-A E-A-C  {comment}") == :stray_sharp("E-A-C")
}

test "any other comment stays a comment" {
  comment =
    each("# D-F#", "##", "# -", "# =", "#Vallotti", "#–F", "#\u{200b}", "# \u{feff}", "# C #")
  expect summary("pure A-C {comment}") == "1 pure A-C=6/5"
}

test "a # is only taken for a sharp after a note's letter" {
  line = each("", "pure A-C#", "pure F-Bb", "pure F-B♭", "pure A-C=6/5", "pitch A 415")
  expect outcome("{line} {each("#", "#-F", "#=")}") == outcome(line)
}

test problem_in {
  "pure C-D #"           => :needs_ratio("C-D")
  "pure C #-F"           => :not_an_interval("C")
  "pure C-H A-C #"       => :not_a_note("H")
  "equal A-C #-F"        => :nothing_to_share
  "pitch C # 277"        => :bad_pitch
  "pure A-C #\npure C-H" => :stray_sharp("A-C")
}

// Each line has its sharp where nothing, a ratio or more of the chain follows it. One that's
// followed by another word can't be told from a comment.
test "a space before a sharp never gives another tuning" (space: u8, end: LineEnd) {
  for letter in Letter.all {
    sharp = (letter.key + 1) % 12
    for step in model.Step.all {
      below = keyboard.note_name((sharp + 12 - step.semitones) % 12)
      above = keyboard.note_name((sharp + step.semitones) % 12)
      (name, ratio) = (letter.name.upper_ascii(), "={step.numerator}/{step.denominator}")
      for start in ["pure {name}", "pure {below}-{name}", "equal C-G {below}-{name}"] {
        for rest in ["", "  ", ratio, "-{above}", "-{above}{ratio} C-E # low"] {
          slipped = with_other_spaces("{start} #{rest}", space) + end.characters
          expect problem_in(slipped) is not none
        }
      }
    }
  }
}

// Windows-1252's é, … and no-break space, characters that are cut short, an overlong LF, a
// surrogate, and UTF-16's byte order mark.
const not_utf8: List<List<u8>> = [
  [0xe9],
  [0x85],
  [0xa0],
  [0xc2],
  [0xe2, 0x80],
  [0xef, 0xbf],
  [0xf0, 0x9f, 0x8e],
  [0xc0, 0x8a],
  [0xed, 0xa0, 0x80],
  [0xff, 0xfe],
]

test "outside a comment, a byte that isn't UTF-8 is its line's first mistake, and the whole message" {
  (before, after) = each(
    ("", ""),
    ("\u{feff}", "pure C-G"),
    ("pure C-G ", "# low"),
    ("pure C-F#", " # low"),
    ("pure C–H ", " A-C #"),
    ("pitch A 440 \u{fffd}", "\npure C-H"),
  )

  for bad in not_utf8 {
    expect outcome(concat(["pitch A 415 #", bad, "\n", before, bad, after]))
      == "line 2: the wishes aren't UTF-8 text"
  }
}

test "a mistake on an earlier line comes before a byte that isn't UTF-8" {
  first_line = each("pure C-H\n", "pure A-C #\n")
  expect outcome(concat([first_line, [0xe9]])) == outcome(first_line)
}

test "a byte that isn't UTF-8 neither ends a line nor hides its end" {
  end = each(LineEnd.all).characters
  for bad in not_utf8 {
    expect summary(concat(["#", bad, "pure C-E", bad, end, "pure C-G"])) == "2 pure C-G=3/2"
  }
}

test "a byte that isn't UTF-8 is no space, and doesn't hide a sharp" {
  for bad in not_utf8 {
    expect summary(concat(["pure A-C #", bad])) == "1 pure A-C=6/5"
    expect outcome(concat(["pure A-C #-", bad])) == outcome("pure A-C #")
  }
}

test "a damaged sheet is read or refused, without a panic" (position: u8, replacement: Char) {
  var chars = "pitch A 415 # low\npure C-E♭=7/6\nequal C-G-D B-F#\n".char_list()
  chars[Int(position) % chars.size] = replacement
  _ = problem_in(chars.map(char => "{char}").join(""))
}
