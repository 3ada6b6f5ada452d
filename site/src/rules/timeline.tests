import ./calendar { opening_day }
import ./seniority { tally }
import ./service { Break, Reason }

test "the drawing agrees with the sum" (spells: List<(Reason, u8, u8)>, terms: Terms) {
  var breaks = List<Break>(), last: Int = opening_day
  for (reason, worked, away) in spells[..min(spells.size, 20)] {
    first = last + 2 + worked
    last = first + away
    breaks.push(Break { reason, first, last })
  }

  service = Service(opening_day, breaks)
  (drawn, count) = (stretches(service, terms), tally(service, terms))
  expect drawn.sum(it => it.days) == count.since_hire
  expect drawn.filter(it => it.credit != :lost).sum(it => it.days) == count.days
}
