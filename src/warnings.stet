// Warnings about what a sheet says, but she may not have meant. It's still solved as written.
import ./distances { is_tied }
import ./keyboard { Interval, Note, note_name }
import ./ratio { Ratio }
import ./reference { Reference, concert_pitch }
import ./tuning { Tuning }
import ./wishes { Wish }

// All the warnings, if there are any, in one block after a blank line.
pub fn block(solved: Tuning, reference: Reference) -> Text {
  text = pitch_warning(reference) + mix_warnings(solved.granted) + order_warnings(solved)
  if text.is_empty() { "" } else { "\n{text}" }
}

// A pitch that's half an octave or more from its key's usual one may belong to another octave.
pub fn pitch_warning(reference: Reference) -> Text {
  Reference { note, hertz } = reference
  if usual_hertz(note - 6) < hertz < usual_hertz(note + 6) { return "" }

  "Warning: {note_name(note)} at {hertz} Hz is far from its usual {usual_hertz(note).to_fixed(2)} Hz "
    + "in the octave from middle C.\n"
}

// The equal-tempered frequency of the key that's this many semitones above middle C. It's exact for
// every A, and so for Eb's two limits, which are the only ones that a pitch can be exactly on.
fn usual_hertz(key: Int) -> F64 {
  concert_pitch.hertz * F64(2).pow(F64(key - concert_pitch.note) / 12.0)
}

// An `equal` line that mixes, say, fifths with fourths may have had some fifths written downward.
pub fn mix_warnings(list: [Wish]) -> Text {
  var text = ""
  for mix in mixes(list) {
    line = list[mix.first].line
    (first, second) = (list[mix.first].spelling, list[mix.second].spelling)
    text += "Warning: line {line} mixes {first} with {second}. Intervals go up, "
      + "so narrowing {second} widens {second.to}-{second.from}.\n"
  }

  text
}

// The positions of two wishes that a warning names.
data Mix { first: Size, second: Size }

// Two wishes are on one `equal` line, and their semitones differ and add up to twelve.
spec fn is_mix(first: Wish, second: Wish) -> Bool {
  (a, b) = (first.aim.interval.semitones(), second.aim.interval.semitones())
  first.shares_error_with(second) and a != b and a + b == 12
}

// No mix on this one's line ends sooner, and none that ends with it begins sooner.
spec fn Mix.is_earliest_in(self, list: [Wish]) -> Bool {
  @first < @second < list.size
    and is_mix(list[@first], list[@second])
    and (every other in 0..@first { not is_mix(list[other], list[@second]) })
    and every later in 0..@second, earlier in 0..later {
      if list[later].line == list[@second].line { not is_mix(list[earlier], list[later]) }
    }
}

// Returns the earliest mix of each line that has one, in the sheet's order.
fn mixes(list: [Wish]) -> List<Mix> {
  claim every mix in result { mix.is_earliest_in(list) }
  claim every later in 0..result.size, earlier in 0..later {
    result[earlier].second < result[later].second
      and list[result[earlier].second].line != list[result[later].second].line
  }

  claim every second in 0..list.size, first in 0..second {
    if is_mix(list[first], list[second]) {
      any mix in result { list[mix.second].line == list[second].line }
    }
  }

  // The harm: a line never narrows some fifths and widens others unnoticed, nor any other interval.
  // If one of its intervals is as large as another that's turned over, turning changed nothing.
  claim every up in list, down in list {
    turned = Interval { from: down.aim.interval.to, to: down.aim.interval.from }
    if up.shares_error_with(down) and turned.semitones() == up.aim.interval.semitones() {
      turned.semitones() == down.aim.interval.semitones()
        or any mix in result { list[mix.second].line == down.line }
    }
  }

  var found = List<Mix>(), mixed_lines = Set<Int>()
  var earliest = Map<(Int, Note), Size>()  // where each line first has each number of semitones
  for at, wish in list {
    invariant every mix in found {
      mix.second < at and mix.is_earliest_in(list) and mixed_lines.has(list[mix.second].line)
    }

    invariant every line in mixed_lines {
      any mix in found { list[mix.second].line == line }
    }

    invariant every second in 0..at, first in 0..second {
      if is_mix(list[first], list[second]) { mixed_lines.has(list[second].line) }
    }

    invariant every key, first in earliest {
      first < at
        and list[first].kind == :equal
        and key == (list[first].line, list[first].aim.interval.semitones())
    }

    invariant every done in 0..at {
      size = list[done].aim.interval.semitones()
      if list[done].kind == :equal and size % 6 != 0 and not mixed_lines.has(list[done].line) {
        earliest.get((list[done].line, size)) is some(first) and first <= done
      }
    }

    semitones = wish.aim.interval.semitones()
    turned = (12 - semitones) % 12
    if wish.kind != :equal or turned == semitones or mixed_lines.has(wish.line) { continue }

    if earliest.get((wish.line, turned)) is some(first) {
      found.push(Mix { first, second: at })
      mixed_lines.add(wish.line)
    } else if not earliest.has((wish.line, semitones)) {
      earliest[(wish.line, semitones)] = at
    }
  }

  found
}

// Wishes that can all hold may still push a note as far as its neighbor, or past it.
fn order_warnings(solved: Tuning) -> Text {
  var text = ""
  for note in 0..12 {
    (neighbor, size) = next_tied(solved, note) else continue
    if size.is_one() or size.is_below_one() {
      text += "Warning: {note_name(neighbor)} isn't higher than the {note_name(note)} to its left.\n"
    }
  }

  text
}

// Returns the nearest key to the right that's at a fixed distance from a note, and that distance.
fn next_tied(solved: Tuning, note: Note) -> (Note, Ratio)? {
  claim every semitones in 1..12 {
    if is_tied(note, (note + semitones) % 12, solved) {
      result is some((neighbor, _)) and (neighbor - note + 12) % 12 <= semitones
    }
  }

  claim if result is some((neighbor, size)) {
    neighbor != note and solved.size(Interval { from: note, to: neighbor }) == size
  }

  for semitones in 1..12 {
    step = Interval.above(note, semitones)
    if solved.size(step) is some(size) { return (step.to, size) }
  }

  none
}
