import ./agreement { Terms, in_force }
import ./choices { choices_for }
import ./jobs { Job, Slot }
import ./people { Member }
import ./roster { case_on_file }

test "a choice that's hidden for now isn't dropped from the ranking" {
  [a, b, c] =
    [jobs.Shift.days, :evenings, :nights].map(shift => Slot { job: :welder, shift }) else never
  expect reranked([a, b, c], [a, c], c, a) == [c, a, b]
  expect reranked([a, b, c], [b, c], c, b) == [a, c, b]

  // A ranking that was saved by hand may name an option twice.
  expect reranked([a, a, b], [a, b], a, b) == [b, a]
  expect reranked([a, layoff, b, a, c], [a, layoff, b], b, layoff) == [a, b, a, c, layoff]
}

test "a move gives the order that she saw, and changes no other two posts, open or closed" (
  ranking: List<Outcome>,
  member: Member,
  from: u8,
  to: u8,
) {
  var case = case_on_file(member)
  case.answers.ranking = ranking
  var showing = choices_for(case, in_force).map(chain => chain.outcome())
  if showing.is_empty() { return }
  (moved, onto) = (showing[from % showing.size], showing[to % showing.size])
  after = reranked(ranking, showing, moved, onto)
  is_layoff_lowered =
    showing.any(it => is_below_layoff(ranking, it) and not is_below_layoff(after, it))
  for one in ranking {
    for other in ranking {
      if one == moved or other == moved { continue }
      if is_layoff_lowered and (one == layoff or other == layoff) { continue }
      expect (place_in(ranking, one) < place_in(ranking, other))
        == (place_in(after, one) < place_in(after, other))
    }
  }

  showing.insert(to % showing.size, showing.remove(from % showing.size))
  case.answers.ranking = after
  expect choices_for(case, in_force).map(chain => chain.outcome()) == showing
}

data Drawn { is_open: Bool, is_above_layoff: Bool }

// The rule as it's worded, a row at a time. It shares no code with `reranked`.
fn moved_by_hand(ranking: [Outcome], showing: [Outcome], from: Size, to: Size) -> List<Outcome> {
  var rows = List<Outcome>() + ranking, seen = List<Outcome>() + showing
  target = rows.find(showing[to]) else never
  rows.insert(target, rows.remove(rows.find(showing[from]) else never))
  seen.insert(to, seen.remove(from))
  if (seen.find(layoff) else never) <= (showing.find(layoff) else never) { return rows }
  var at = rows.find(layoff) else never
  while at + 1 < rows.size and not showing.has(rows[at + 1]) {
    rows.swap(at, at + 1)
    at += 1
  }

  rows
}

test "every move leaves the closed posts where the rule puts them" (drawn: List<Drawn>) {
  slots = Job.all.map(job => some(Slot { job, shift: :days }))
  posts = List.filled_by(min(drawn.size, slots.size), at => (slots[at], drawn[at]))
  ranking = posts.filter(it => it.1.is_above_layoff).map(it => it.0)
    + [layoff]
    + posts.filter(it => not it.1.is_above_layoff).map(it => it.0)
  showing = ranking.filter(row => not posts.any(it => it.0 == row and not it.1.is_open))
  for from, moved in showing {
    for to, onto in showing {
      expect reranked(ranking, showing, moved, onto) == moved_by_hand(ranking, showing, from, to)
    }
  }
}

type Step = move(from: u8, to: u8) | accept(List<jobs.Shift>)

test "whatever she does, only a post that was showing when she moved a row is ever refused" (
  steps: List<Step>,
  terms: Terms,
) {
  var case = case_on_file(:dana), seen = List<Outcome>()
  for step in steps[..min(steps.size, 8)] {
    showing = choices_for(case, in_force).map(chain => chain.outcome())
    match step {
      :accept(shifts) => case.answers.limits.shifts = shifts
      :move(from, to) => if not showing.is_empty() {
        (moved, onto) = (showing[from % showing.size], showing[to % showing.size])
        case.answers.ranking = reranked(case.answers.ranking, showing, moved, onto)
        seen.extend(showing)
      }
    }

    for chain in choices_for(case, terms) {
      expect seen.has(chain.outcome()) or not is_below_layoff(case.answers.ranking, chain.outcome())
    }
  }
}
