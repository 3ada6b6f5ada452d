import ./agreement { Terms }
import ./helpers { Few, Sketch, cut, depot_of, post, sketched_post, sketched_slot, worker }
import ./jobs { Slot, layoff }

fn unranked(posts: List<Post>) -> Settlement {
  settle(depot_of(posts), posts.map(_ => List<Outcome>()))
}

fn moves(round: Settlement) -> List<(Size, Size?)> { round.turns.map(it => (it.who.from, it.to)) }

test "with no cut, or only a vacant post's, nobody has a turn" {
  vacancy = each(post(:cleaner, :days), cut(post(:cleaner, :days)))
  expect unranked([post(:welder, :days, worker(9)), vacancy]).turns.is_empty()
  expect unranked([]).turns.is_empty()
}

test "someone who's bumped goes before a junior whose post was cut" {
  round = unranked([
    cut(post(:parts_clerk, :days, worker(10))),
    cut(post(:welder, :days, worker(30))),
    post(:storekeeper, :days, worker(20)),
    post(:cleaner, :days),
  ])
  expect moves(round) == [(1, 2), (2, 3), (0, none)]
  expect round.turns.map(it => it.bumped_by()?.days else 0) == [0, 30, 0]
  expect round.totals() == Totals { cut: 2, moved: 2, laid_off: 1 }
}

test "a post that a senior member has just taken can't be taken again" {
  round = unranked([
    cut(post(:welder, :days, worker(20))),
    cut(post(:welder, :days, worker(30))),
    post(:cleaner, :days, worker(1)),
  ])
  expect moves(round) == [(1, 2), (0, none), (2, none)]
}

// A drawn post, with all that a round adds to it.
data Entry { sketch: Sketch, is_cut: Bool, lowest_pay: Few, ranking: List<(Few, Few)?> }

fn entered_post(entry: Entry, lot: Int) -> Post {
  held = sketched_post(entry.sketch, lot, lowest_pay: 1400 * entry.lowest_pay)
  Post { ..held, is_cut: entry.is_cut }
}

fn entered_ranking(entry: Entry) -> List<Outcome> {
  entry.ranking.map(row => row.map(((job, shift)) => sketched_slot(job, shift)))
}

// Articles 4 to 6 as a steward would play them: the cut posts leave the board, and those who have
// lost one stand in line. It shares no code with the rules.
data Seat { number: Size, slot: Slot, holder: Worker? }

fn standing(one: Worker) -> (Int, Int, Int) { (one.days, -one.hired, -one.lot) }

// The seats that are open to the person from `lost`, in article 5's order.
fn open_seats(seats: [Seat], lost: Seat, terms: Terms) -> List<Seat> {
  (mover, old_job) = (lost.holder else never, lost.slot.job)
  lowest = seats.filter(seat => {
    holder = seat.holder else return true
    standing(holder) < standing(mover) and seats.filter(it => it.slot == seat.slot).all(it => {
      it.holder is some(other) and standing(other) >= standing(holder)
    })
  })

  open = lowest.filter(seat => {
    job = seat.slot.job
    job.needs.all(skill => mover.skills.has(skill))
      and job.rate <= old_job.rate + terms.largest_raise
      and (job.department == old_job.department or not terms.is_own_department_only)
      and mover.limits.shifts.has(seat.slot.shift)
      and max(job.rate * 100, old_job.rate * terms.protected_pay + 99)
        >= mover.limits.lowest_pay * 100
  })

  must_fill = terms.is_vacancy_first and open.any(seat => seat.holder is none)
  open.filter(seat => seat.holder is none or not must_fill).sorted_by(seat => {
    juniority = seat.holder.map(standing) else (-1, Int(seat.slot.shift), 0)
    (-seat.slot.job.rate, seat.slot.shift != lost.slot.shift, juniority)
  })
}

fn first_pick(open: [Seat], ranking: [Outcome]) -> Seat? {
  for row in ranking {
    if row == layoff { break }
    if open.first_where(seat => seat.slot == row) is some(seat) { return seat }
  }

  open.first_where(seat => not ranking.has(seat.slot))
}

fn played_out(posts: [Post], rankings: [List<Outcome>], terms: Terms) -> List<(Size, Size?)> {
  var seats = List<Seat>(), line = List<Seat>(), played = List<(Size, Size?)>()
  for number, it in posts {
    seat = Seat { number, slot: it.slot, holder: it.holder }
    if not it.is_cut { seats.push(seat) } else if it.holder is not none { line.push(seat) }
  }

  loop {
    line.sort_by(it => standing(it.holder else never))
    lost = line.pop() else return played
    pick = first_pick(open_seats(seats, lost, terms), rankings[lost.number])
    played.push((lost.number, pick?.number))
    taken = pick else continue
    for edit seat in seats {
      if seat.number == taken.number { seat.holder = lost.holder }
    }

    if taken.holder is not none { line.push(taken) }
  }
}

test "a round is settled as a steward would play it out" (entries: List<Entry>, terms: Terms) {
  few = entries[..min(entries.size, 14)]
  (posts, rankings) =
    (List.filled_by(few.size, lot => entered_post(few[lot], lot)), few.map(entered_ranking))
  round = settle(depot_of(posts, terms), rankings)
  expect moves(round) == played_out(posts, rankings, terms)

  // Finding the reasons panics if a row that she ranked higher was open.
  for turn in round.turns { _ = turn.missed() }
}
