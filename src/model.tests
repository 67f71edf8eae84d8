// A plain model of the solver for tests to compare with, and sheets to try it on. It works in
// cents, by textbook elimination, with an unknown for each note and for each line's shared error.

pub type Key = Int where 0 <= it < 12

pub table Step | semitones: Int | numerator: Int | denominator: Int {
  fifth        | 7              | 3              | 2
  fourth       | 5              | 4              | 3
  major_third  | 4              | 5              | 4
  minor_third  | 3              | 6              | 5
  tone         | 2              | 9              | 8
  seventh      | 10             | 7              | 4
  // These rivals of the usual ratios make near ties, and notes that meet or cross.
  near_fifth   | 7              | 6001           | 4000
  low_third    | 4              | 27             | 22
  high_third   | 3              | 11             | 9
  low_fourth   | 5              | 64             | 49
}

// A run of narrow steps that ends at about the pitch where it began, but on a key to the right.
// Steps that are drawn one at a time hardly ever add up to that.
pub type Squeeze = meets | crosses | just_clears | crosses_two_keys

fn Squeeze.steps(self) -> List<Step> {
  match self {
    :meets => [:seventh, :seventh, :low_fourth]
    :crosses => [:low_third, :low_third, :low_fourth]
    :just_clears => [:major_third, :low_third, :low_fourth]
    :crosses_two_keys => [:low_third, :low_third, :seventh, :low_third, :low_third]
  }
}

pub data Named { from: Key, step: Step }
pub type Line = pure(Named) | pair(Named, Named) | triple(Named, Named, Named) | run(Key, Squeeze)

// One named interval, with its line's number from 1.
pub data Item { line: Int, is_pure: Bool, named: Named }

const keys: List<Text> = ["C", "Db", "D", "D#", "E", "F", "Gb", "G", "Ab", "A", "A#", "B"]

pub fn Named.to(self) -> Key { (@from + @step.semitones) % 12 }

fn Named.pure_cents(self) -> F64 {
  1200.0 * (F64(@step.numerator) / F64(@step.denominator)).log2()
}

pub fn Named.word(self) -> Text {
  "{keys[@from]}-{keys[@to()]}={@step.numerator}/{@step.denominator}"
}

fn Line.members(self) -> List<Named> {
  match self {
    :pure(a) => [a]
    :pair(a, b) => [a, b]
    :triple(a, b, c) => [a, b, c]
    :run(start, squeeze) => {
      var run = List<Named>()
      for step in squeeze.steps() { run.push(Named { from: run.last()?.to() else start, step }) }
      run
    }
  }
}

pub fn Line.is_pure(self) -> Bool { self is :pure(_) | :run(_, _) }

pub fn sheet_text(lines: [Line]) -> Text {
  texts = lines.map(line => {
    keyword = if line.is_pure() { "pure" } else { "equal" }
    "{keyword} {line.members().map(named => named.word()).join(" ")}\n"
  })

  texts.join("")
}

pub fn items(lines: [Line]) -> List<Item> {
  var all = List<Item>()
  for index, line in lines {
    for named in line.members() {
      all.push(Item { line: index + 1, is_pure: line.is_pure(), named })
    }
  }

  all
}

const tolerance = 0.000001

// Equations in echelon form. Each row is its unknowns' coefficients, and then what they add up to.
pub type System { width: Int, rows: List<(Int, List<F64>)> }

fn System.reduce(self, take row: List<F64>) -> List<F64> {
  var rest = row
  for (column, pivot) in @rows {
    factor = rest[column] / pivot[column]
    for at in 0..=@width { rest[at] -= factor * pivot[at] }
  }

  rest
}

// The equation which says that the step up from one key to another is this many cents.
fn System.equation(self, from: Key, to: Key, cents: F64) -> List<F64> {
  var row = List.filled(@width + 1, 0.0)
  row[to] += 1.0
  row[from] -= 1.0
  row[@width] = if to < from { cents - 1200.0 } else { cents }
  row
}

// Returns none if the items can't all hold.
pub fn solve(all: [Item]) -> System? {
  var system = System { width: 13 + (all.map(item => item.line).max() else 0), rows: [] }
  for item in all {
    var row = system.equation(item.named.from, item.named.to(), item.named.pure_cents())
    if not item.is_pure { row[12 + item.line] = -1.0 }

    rest = system.reduce(row)
    column = rest.find_where(value => value.abs() > tolerance) else continue
    if column == system.width { return none }
    system.rows.push((column, rest))
  }

  system
}

// Returns none if the interval is free.
pub fn System.cents(self, from: Key, to: Key) -> F64? {
  rest = @reduce(@equation(from, to, 0.0))
  if rest[..@width].any(value => value.abs() > tolerance) { none } else { -rest[@width] }
}

// Returns how many cents wider than pure an interval is, or none if it's free.
pub fn System.error(self, named: Named) -> F64? {
  (try @cents(named.from, named.to())) - named.pure_cents()
}

// Leaves out each line that can't hold beside those before it.
pub fn without_clashes(lines: [Line]) -> List<Line> {
  var kept = List<Line>()
  for line in lines {
    if solve(items(kept + [line])) is not none { kept.push(line) }
  }

  kept
}
