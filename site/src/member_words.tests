import ./rules/agreement { in_force }
import ./rules/service { Break, Reason }
import ./rules/timeline { stretches }

// How many days a ruling tells her that she keeps.
fn days_told(ruling: Str, away: Break) -> Int {
  if ruling.ends_with("It counts in full.") { return away.length() }
  rest = ruling.cut_text("The first ").1 else return 0
  rest.cut(' ').0.to_int() else never
}

test "the days away that are said to count are those that do" (spells: List<(Reason, u8)>) {
  var breaks = List<Break>(), last: Int = opening_day
  for (reason, length) in spells[..min(spells.size, 20)] {
    breaks.push(Break { reason, first: last + 2, last: last + 2 + length })
    last += 2 + length
  }

  service = Service(opening_day, breaks)
  var told = 0
  for at, away in service.breaks { told += days_told(break_ruling(service, at, in_force), away) }
  expect told == stretches(service, in_force).filter(it => it.credit == :kept).sum(it => it.days)
}

test "any break that runs past the cut is refused with a last day that records all the rest of it" (
  reason: Reason,
  days_before: u8,
  days_after: u16,
) {
  away = Break { reason, first: cut_day - 1 - days_before, last: cut_day + days_after }
  _ = Service(opening_day, [away]) catch found {
    days_away = List.filled_by(cut_day - away.first, it => away.first + it)
    last = days_away.first_where(day => mistake(found).contains(spell(day)))
      else panic("the message names no day that she could give")
    expect Service(opening_day, [Break { ..away, last }]).breaks[0].length() == days_away.size
    return
  }

  panic("it wasn't refused")
}
