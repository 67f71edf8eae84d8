// Finds the circle of wishes that's to blame when they can't all hold.
import unicode
import ./amounts
import ./meaning { is_impossible, is_miss, stays_impossible }
import ./ratio { Ratio }
import ./tuning { Clash }
import ./wishes { Wish }

// The wishes are in the sheet's order. If the others hold, the last one is too wide by `miss`.
pub data Circle { members: List<Wish>, miss: Ratio }

// Returns none if the wishes can all hold. If there are several circles, this finds one of those
// that close first in the sheet.
pub fn find(list: [Wish]) -> Circle? {
  claim (result is not none) == is_impossible(list)
  claim if result is some(circle) {
    is_impossible(circle.members)
      and every member in circle.members { list.has(member) }
      and every at in 0..circle.members.size { not is_impossible(circle.members.without(at)) }
  }

  claim if result is some(circle) {
    circle.members.last() is some(last)
      and is_miss(circle.miss, last, circle.members[..circle.members.size - 1])
      and not circle.miss.is_one()
  }

  // No circle closes sooner: any beginning of the sheet that can't hold has all of this one in it.
  claim if result is some(circle) {
    every end in 0..=list.size {
      if is_impossible(list[..end]) {
        every member in circle.members { list[..end].has(member) }
      }
    }
  }

  // Each round grants the members found so far, and then the suspects until one of them clashes.
  // That one is a member, and the suspects after it aren't needed.
  var members = List<Wish>(), suspects = list
  loop {
    invariant is_impossible(members + suspects) == is_impossible(list)
    invariant every wish in members + suspects { list.has(wish) }
    invariant every at in 0..members.size { not is_impossible(members.without(at) + suspects) }
    invariant suspects.size <= list.size and suspects == list[..suspects.size]
    invariant if members.is_empty() {
      suspects == list
    } else {
      every end in 0..=list.size {
        if is_impossible(list[..end]) {
          suspects.size < end and every member in members { list[..end].has(member) }
        }
      }
    }

    decreases suspects.size

    clash = try first_clash(copy members + suspects)
    if clash.at < members.size {
      proof only_the_last_member_clashes(members, suspects, clash.at)
      prove every at in 0..members.size { not is_impossible(members.without(at)) } by {
        stays_impossible(members.without(at), members.without(at) + suspects)
      }

      return Circle { members, miss: clash.miss }
    }

    culprit = clash.at - members.size
    proof every_member_is_needed(members, suspects, culprit)
    proof if members.is_empty() { shorter_sheets_can_hold(list, culprit) }
    members.insert(0, suspects[culprit])
    suspects = suspects[..culprit]
  }
}

pub fn Circle.report(self) -> Text {
  last = @members.last() else panic("a circle has members")
  rows: List<List<Text>> =
    @members.map(wish => ["  line {wish.line}", wish.kind.name, wish.label()])
  wanted = match last.kind {
    :pure => "being pure"
    :equal => "its share of the error"
  }

  "These wishes form a circle, and can't all hold:\n\n"
    + unicode.format_table(rows, [])
    + "\nIf the others hold, {last.label()} on line {last.line} misses {wanted}.\n"
    + "Compared with that, it's {amounts.describe(@miss)}.\n"
    + "Giving up any one of them breaks this circle.\n"
}

fn first_clash(list: [Wish]) -> Clash? {
  claim (result is not none) == is_impossible(list)
  claim if result is some(clash) {
    clash.at < list.size
      and is_impossible(list[..clash.at + 1])
      and not is_impossible(list[..clash.at])
      and is_miss(clash.miss, list[clash.at], list[..clash.at])
      and not clash.miss.is_one()
  }

  _ = tuning.solve(list) catch clash { return clash }
  none
}

proof fn every_member_is_needed(members: [Wish], suspects: [Wish], culprit: Int) {
  require 0 <= culprit < suspects.size
  require every at in 0..members.size { not is_impossible(members.without(at) + suspects) }
  require not is_impossible((members + suspects)[..members.size + culprit])

  spec more = [suspects[culprit]] + members
  claim every at in 0..more.size { not is_impossible(more.without(at) + suspects[..culprit]) } by {
    if at > 0 {
      // An earlier member was needed beside all of the suspects, so it's needed beside fewer.
      stays_impossible(more.without(at) + suspects[..culprit], members.without(at - 1) + suspects)
    }
  }
}

proof fn only_the_last_member_clashes(members: [Wish], suspects: [Wish], at: Int) {
  require 0 <= at < members.size, is_impossible((members + suspects)[..at + 1])
  require not is_impossible(members.without(members.size - 1) + suspects)
  claim at == members.size - 1
}

proof fn shorter_sheets_can_hold(list: [Wish], size: Int) {
  require 0 <= size <= list.size, not is_impossible(list[..size])
  claim every end in 0..=size { not is_impossible(list[..end]) }
}
