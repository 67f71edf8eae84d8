import ./model
import ./sheet

fn circle_in(text: Str) -> Text {
  circle = find(sheet.parse(text).wishes) else return "none"
  "{circle.members.map(wish => "{wish.line}:{wish.aim.interval}").join(" ")} by {circle.miss}"
}

expect circle_in("") == "none"
expect circle_in("pure C-G-D-A-E-B-F#-C#-G#-Eb-Bb-F") == "none"
expect circle_in("pure C-E-G#-C") == "1:C-E 1:E-G# 1:G#-C by 2^7 * 5^-3"
expect circle_in("pure C-D=9/8 C-D=10/9") == "1:C-D 1:C-D by 2^-4 * 3^4 * 5^-1"

test "twelve pure fifths leave the last one narrow by the Pythagorean comma" {
  expect circle_in("pure C-G-D-A-E-B-F#-C#-G#-Eb-Bb-F-C").ends_with("1:Bb-F 1:F-C by 2^19 * 3^-12")
}

test "wishes that have no part in the clash are left out" {
  expect circle_in("pure F-C-G-D\nequal Eb-Bb B-F#\npure D-A-E-B\npure C-E\npure F-A")
    == "1:C-G 1:G-D 3:D-A 3:A-E 4:C-E by 2^-4 * 3^4 * 5^-1"
}

test "of two circles, the one that closes first is shown, though it's longer and starts later" {
  expect circle_in("pure C-D=9/8\npure C-E-G#-C\npure C-D=10/9")
    == "2:C-E 2:E-G# 2:G#-C by 2^7 * 5^-3"
}

test "only the intervals of an equal line that are to blame are named" {
  expect circle_in("equal C-G-D-A\npure G-D D-A=40/27")
    == "1:G-D 1:D-A 2:G-D 2:D-A by 2^-4 * 3^4 * 5^-1"
}

test "the model can't grant the circle, but can without any one member" (lines: [model.Line; 14]) {
  items = model.items(lines)

  // Each wish is named by its position, since a line may name one interval twice.
  var list = sheet.parse(model.sheet_text(lines)).wishes
  for at in 0..list.size { list[at].spelling.from = "{at}" }

  circle = find(list) else {
    expect model.solve(items) is not none
    return
  }

  positions =
    circle.members.map(wish => wish.spelling.from.to_int() else panic("a name is a position"))
  expect positions.is_sorted()
  members = positions.map(at => items[at])
  expect model.solve(members) is none
  for at in 0..members.size {
    expect model.solve(members[..at] + members[at + 1..]) is not none
  }

  // The last member's error, when the others hold, is its partner's error and the miss.
  others = model.solve(members[..members.size - 1]) else panic("the others can hold")
  last = members[members.size - 1]
  partner = members.first_where(item => item.line == last.line) else last
  wanted = if last.is_pure { 0.0 } else { others.error(partner.named) else return }
  expect others.error(last.named) is some(error)
    and (error - wanted - circle.miss.cents()).abs() < 0.00001
}

test "a circle that ends with an equal wish is measured from that wish's share" {
  circle = find(sheet.parse("pure C-G Ab-Eb=40/27\nequal C-G Ab-Eb").wishes) else panic("no circle")
  expect circle.report() == """
    These wishes form a circle, and can't all hold:

      line 1  pure   C-G=3/2
      line 1  pure   Ab-Eb=40/27
      line 2  equal  C-G=3/2
      line 2  equal  Ab-Eb=3/2

    If the others hold, Ab-Eb=3/2 on line 2 misses its share of the error.
    Compared with that, it's 21.51 cents narrow (the syntonic comma).
    Giving up any one of them breaks this circle.

    """
}
