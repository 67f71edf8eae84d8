// A plain model of the tuner's sheet, written from the rules in README.md. It takes its pitches
// from the model of the solver, and tries every pair afresh at each step.
import ./keyboard { note_name }
import ./model { Item, Key, System }

type Organ { items: List<Item>, hertz: List<F64?> }

// A pair's ratio, its beats in hundredths as shown, and its rate with a sign. The hundredths are -1
// if it's pure, and 0 if it's under 0.01.
data Heard { n: Int, d: Int, hundredths: Int, rate: F64 }

const usual: List<(Int, Int, Int)> = [
  (3, 6, 5),
  (4, 5, 4),
  (5, 4, 3),
  (7, 3, 2),
  (8, 8, 5),
  (9, 5, 3),
]

fn Organ.ratio(self, left: Key, right: Key) -> (Int, Int)? {
  for item in @items {
    (from, to, step) = (item.named.from, item.named.to(), item.named.step)
    if min(from, to) != left or max(from, to) != right { continue }
    (n, d) = if from < to {
      (step.numerator, step.denominator)
    } else {
      (2 * step.denominator, step.numerator)
    }

    if n / n.gcd(d) <= 10 { return (n / n.gcd(d), d / n.gcd(d)) }
  }

  (_, n, d) = try usual.first_where(row => row.0 == right - left)
  (n, d)
}

fn Organ.hear(self, a: Key, b: Key) -> Heard? {
  (left, right) = (min(a, b), max(a, b))
  (n, d) = try @ratio(left, right)
  rate = F64(d) * (try @hertz[right]) - F64(n) * (try @hertz[left])
  billionths = (rate.abs() * 1e9).round().to_int() else panic("the model's notes stay in range")
  hundredths = if billionths == 0 {
    -1
  } else if billionths < 10_000_000 {
    0
  } else {
    (billionths + 5_000_000) / 10_000_000
  }

  if hundredths > 1200 { none } else { Heard { n, d, hundredths, rate } }
}

fn Heard.words(self) -> Text {
  if @hundredths == -1 { return "pure" }
  if @hundredths == 0 { return "under 0.01 beats" }
  "{(F64(@hundredths) / 100.0).to_fixed(2)} beats ({if @rate > 0.0 { "wide" } else { "narrow" }})"
}

// Returns the lines of the steps and their checks. A line that sets a note by frequency ends before
// its figure.
pub fn lines(items: [Item], solved: System, reference_note: Key, pitch: F64) -> List<Text> {
  hertz = List.filled_by(12, key => {
    solved.cents(reference_note, key).map(
      cents => pitch * F64(2).pow(cents / 1200.0 - if key < reference_note { 1.0 } else { 0.0 })
    )
  })

  organ = Organ { items, hertz }
  var done: List<Key> = [reference_note], out: List<Text> = ["Set {note_name(reference_note)} to"]
  loop {
    var left_over = List<Key>(), best: (Key, Key, Heard)? = none
    for key in 0..12 {
      if hertz[key] is not none and not done.has(key) { left_over.push(key) }
    }

    if left_over.is_empty() { return out }
    for from in done {
      for key in left_over {
        heard = organ.hear(from, key) else continue
        if best is some((_, _, rival))
            and (rival.hundredths, rival.n) <= (heard.hundredths, heard.n) {
          continue
        }

        best = (from, key, heard)
      }
    }

    (source, next, by) = best else {
      out.push("Set {note_name(left_over[0])} to")
      done.push(left_over[0])
      continue
    }

    source_hertz = hertz[source] else panic("it's set")
    beatless = source_hertz
      * if next > source { F64(by.n) / F64(by.d) } else { F64(by.d) / F64(by.n) }
    is_above = hertz[next] is some(goal) and goal > beatless
    move = if by.hundredths <= 0 { "" } else if is_above { "raise to " } else { "lower to " }
    out.push("Set {note_name(next)} from {note_name(source)}, {by.n}/{by.d}: {move}{by.words()}")
    for other in done {
      if other != source and organ.hear(other, next) is some(check) {
        out.push("  check with {note_name(other)}, {check.n}/{check.d}: {check.words()}")
      }
    }

    done.push(next)
  }
}
