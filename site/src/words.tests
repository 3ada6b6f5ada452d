import ./rules/agreement { in_force }
import ./rules/service { Reason }
import ./rules/timeline { stretches }

// How many days a ruling tells her that she keeps.
fn days_told(ruling: Str, away: Break) -> Int {
  if ruling.ends_with("It counts in full.") { return away.length() }
  rest = ruling.cut_text("The first ").1 else return 0
  rest.cut(' ').0.to_int() else never
}

test "the days away that are said to count are those that do" (spells: List<(Reason, u8)>) {
  var breaks = List<Break>(), last: Int = opening_day
  for (reason, length) in spells[..min(spells.size, 20)] {
    breaks.push(Break { reason, first: last + 2, last: last + 2 + length })
    last += 2 + length
  }

  service = Service(opening_day, breaks)
  var told = 0
  for at, away in service.breaks { told += days_told(break_ruling(service, at, in_force), away) }
  expect told == stretches(service, in_force).filter(it => it.credit == :kept).sum(it => it.days)
}
