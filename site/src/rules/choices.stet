// A member's real options, in her own order.
import ./agreement { Terms }
import ./answers { Case }
import ./chain { Chain, follow, step_aside }
import ./depot { Depot }
import ./jobs { Outcome, layoff }
import ./people { Member, staffing }
import ./rights { is_open, open_posts, prefers }
import ./roster { days_of, depot_for, is_depot_for, post_of, record_of, vacancies_are_apart }

// Article 3, on two people's own records.
spec fn is_senior(one: Member, other: Member, case: Case, terms: Terms) -> Bool {
  (-days_of(one, case, terms), record_of(one, case).service.hired, one.lot)
    < (-days_of(other, case, terms), record_of(other, case).service.hired, other.lot)
}

// Whether a move wrongs nobody, going by the roster and the records, and not by any depot.
spec fn is_fair_on_record(from: Int, to: Int, case: Case, terms: Terms) -> Bool {
  mover = staffing[from].1 else return false
  (slot, holder) = staffing[to]
  is_qualified = every skill in slot.job.needs { record_of(mover, case).skills.has(skill) }
  is_qualified and if holder is some(displaced) { is_senior(mover, displaced, case, terms) }
}

pub fn choices_for(case: Case, terms: Terms) -> List<Chain> {
  claim is_her_list(result, depot_for(case, terms), post_of(case.member), case.answers.ranking)
  claim every chain in result {
    is_depot_for(chain.depot, case, terms) and staffing[chain.path[0]].1 == case.member
  }

  // Article 4 lets her choose the layoff, so it's there whenever she has anything to choose.
  claim result.is_empty() or any chain in result { chain.path == [post_of(case.member)] }

  // No job and shift is offered twice. Her ranking and the comparison both rely on that.
  claim every later in 0..result.size {
    every earlier in 0..later { result[earlier].outcome() != result[later].outcome() }
  }

  // Nobody loses a post to someone who has fewer exact days, or who isn't qualified for it.
  claim every chain in result {
    every step in 1..chain.path.size {
      is_fair_on_record(chain.path[step - 1], chain.path[step], case, terms)
    }
  }

  (depot, cut) = (depot_for(case, terms), post_of(case.member))
  chains = ranked(depot, cut, case.answers.ranking)
  proof each_is_offered_once(chains, depot, cut, case, terms)
  chains
}

proof fn each_is_offered_once(chains: [Chain], depot: Depot, cut: Int, case: Case, terms: Terms) {
  require is_depot_for(depot, case, terms) and is_her_list(chains, depot, cut, case.answers.ranking)
  claim every later in 0..chains.size {
    every earlier in 0..later { chains[earlier].outcome() != chains[later].outcome() }
  }

  // Within a job and shift, only the vacancy or else the most junior holder's post can be open.
  vacancies_are_apart()
  prove every one in 0..depot.posts.size {
    every other in 0..depot.posts.size {
      if one != other and is_open(depot, cut, one) and is_open(depot, cut, other) {
        depot.posts[one].slot != depot.posts[other].slot
      }
    }
  }
}

// What she has ranked comes in her order. Any other post is just above the layoff.
pub spec fn height(ranking: [Outcome], outcome: Outcome) -> Int {
  if outcome == layoff or ranking.has(outcome) {
    2 * place_in(ranking, outcome)
  } else {
    2 * place_in(ranking, layoff) - 1
  }
}

// Whether she wants one choice more than another: by her ranking, or where that's silent,
// article 5.
spec fn wants_more(depot: Depot, cut: Int, ranking: [Outcome], one: Chain, other: Chain) -> Bool {
  (a, b) = (height(ranking, one.outcome()), height(ranking, other.outcome()))
  if a != b or one.is_layoff() or other.is_layoff() { return a < b }
  one.path[1] != other.path[1] and prefers(depot, cut, one.path[1], other.path[1])
}

// Whether there's one chain for each post that's open to the holder of `cut`, and one for the
// layoff unless no post is, all in her order.
pub spec fn is_her_list(chains: [Chain], depot: Depot, cut: Int, ranking: [Outcome]) -> Bool {
  are_hers = every chain in chains { identical(chain.depot, depot) and chain.path[0] == cut }
  has_every_option = every to in 0..depot.posts.size {
    if is_open(depot, cut, to) {
      any chain in chains { not chain.is_layoff() and chain.path[1] == to }
    }
  }

  has_layoff = chains.any(chain => chain.is_layoff()) == chains.any(chain => not chain.is_layoff())
  are_hers and has_every_option and has_layoff and every later in 0..chains.size {
    every earlier in 0..later {
      wants_more(depot, cut, ranking, chains[earlier], chains[later])
    }
  }
}

// A chain for each open post, with the best paid first.
pub fn open_chains(depot: Depot, cut: Size) -> List<Chain> {
  claim every chain in result {
    identical(chain.depot, depot) and chain.path[0] == cut and not chain.is_layoff()
  }

  claim result.map(chain => chain.path[1]) == open_posts(depot, cut)

  var chains = List<Chain>()
  for to in open_posts(depot, cut) { chains.push(follow(depot, cut, to)) }

  chains
}

// Her list, which is empty if there's nothing to choose.
fn ranked(depot: Depot, cut: Size, ranking: [Outcome]) -> List<Chain> {
  claim is_her_list(result, depot, cut, ranking)

  var chains = open_chains(depot, cut)
  if chains.is_empty() { return chains }
  chains.push(step_aside(depot, cut))

  // So far, it's her list as if she had ranked nothing.
  prove is_her_list(chains, depot, cut, [])

  // The sort leaves a post that ties with the layoff above it.
  spec by_pay = chains
  chains.sort_by(chain => row_of(ranking, chain.outcome()))

  // It loses no row, and leaves those that tie in order of pay.
  prove every chain in by_pay { chains.has(chain) }
  prove every later in 0..chains.size {
    every earlier in 0..later {
      (one, other) = (chains[earlier], chains[later])
      row_of(ranking, one.outcome()) < row_of(ranking, other.outcome())
        or (row_of(ranking, one.outcome()) == row_of(ranking, other.outcome())
          and wants_more(depot, cut, [], one, other))
    }
  }

  chains
}

// Sorts by her ranking. A post that she hasn't ranked ties with the layoff.
pub fn row_of(ranking: [Outcome], outcome: Outcome) -> Size {
  ranking.find(outcome) else place_in(ranking, layoff)
}

// Whether she would rather be laid off than take this.
pub fn is_below_layoff(ranking: [Outcome], outcome: Outcome) -> Bool {
  // That's never said of a post that she hasn't ranked, or until she has ranked the layoff.
  claim if result { ranking.has(outcome) and ranking.has(layoff) }

  ranking.has(outcome) and place_in(ranking, layoff) < place_in(ranking, outcome)
}

// Whether she has put her choices in order, and this post isn't among them.
pub fn is_unranked(ranking: [Outcome], outcome: Outcome) -> Bool {
  not ranking.is_empty() and outcome != layoff and not ranking.has(outcome)
}

// The rows that are marked are exactly those that come after the layoff.
pub proof fn marks_follow_the_layoff(chains: [Chain], depot: Depot, cut: Int, ranking: [Outcome]) {
  require is_her_list(chains, depot, cut, ranking)
  claim every at, chain in chains {
    is_below_layoff(ranking, chain.outcome()) == any above in 0..at { chains[above].is_layoff() }
  }
}

fn place_in(ranking: [Outcome], outcome: Outcome) -> Size {
  claim result <= ranking.size and not ranking[..result].has(outcome)
  claim result == ranking.size or ranking[result] == outcome

  ranking.find(outcome) else ranking.size
}

spec fn has_post_below_layoff(ranking: [Outcome], showing: [Outcome]) -> Bool {
  any it in showing { is_below_layoff(ranking, it) }
}

// Moves one of the rows that are showing to the place of another. A post that isn't showing is
// closed.
pub fn reranked(
  ranking: [Outcome],
  showing: [Outcome],
  moved: Outcome,
  onto: Outcome,
) -> List<Outcome> {
  require showing.has(moved) and showing.has(onto)

  // Her whole order: all that she has ranked, open or closed, with the rest just above the layoff.
  spec line = place_in(ranking, layoff)
  spec whole = ranking[..line] + showing.filter(it => not ranking.has(it)) + ranking[line..]

  claim every it: Outcome { result.has(it) == (showing.has(it) or ranking.has(it)) }
  claim every it in showing { not is_unranked(result, it) }

  // If the move puts a post above the layoff, no closed post is left directly below the layoff.
  spec raises_a_post = any it in showing {
    is_below_layoff(ranking, it) and not is_below_layoff(result, it)
  }

  claim every it in result {
    if raises_a_post and is_below_layoff(result, it) {
      any open in showing {
        is_below_layoff(result, open) and place_in(result, open) <= place_in(result, it)
      }
    }
  }

  // Once she has made the layoff last in her list, she'd take any post rather than be laid off.
  claim if has_post_below_layoff(ranking, showing) and not has_post_below_layoff(result, showing) {
    every it: Outcome { not is_below_layoff(result, it) }
  }

  // Apart from the drag, only the layoff moves: past closed posts, and if a post was raised.
  spec dropped = dragged(whole, moved, onto)
  claim raises_a_post or result == dropped
  claim result.filter(it => it != layoff) == dropped.filter(it => it != layoff)
  claim every it in showing { is_below_layoff(result, it) == is_below_layoff(dropped, it) }

  // No post that she didn't drag gains or loses on another, even if it's closed for now.
  claim result.filter(it => it != moved and it != layoff)
    == whole.filter(it => it != moved and it != layoff)

  above = place_in(ranking, layoff)
  before = ranking[..above] + showing.filter(it => not ranking.has(it)) + ranking[above..]
  prove every it: Outcome {
    ranking.has(it) == (ranking[..above].has(it) or ranking[above..].has(it))
  }

  prove every it: Outcome { before.has(it) == (showing.has(it) or ranking.has(it)) }
  after = dragged(before, moved, onto)
  prove before == whole and after == dropped
  proof leaving_out_two(before, moved, layoff)
  proof leaving_out_two(after, moved, layoff)

  // The posts that she didn't drag stay in this order through both steps.
  spec undragged = before.filter(it => it != moved and it != layoff)
  prove after.filter(it => it != moved and it != layoff) == undragged
  is_raised = showing.any(it => is_below_layoff(ranking, it) and not is_below_layoff(after, it))
  if not is_raised { return after }

  lowered = with_layoff_lowered(after, showing)
  proof leaving_out_two(lowered, moved, layoff)
  prove lowered.filter(it => it != moved and it != layoff) == undragged
  lowered
}

fn dragged(order: [Outcome], moved: Outcome, onto: Outcome) -> List<Outcome> {
  require order.has(moved) and order.has(onto)
  claim every it: Outcome { result.has(it) == order.has(it) }

  // It lands just past `onto`, whichever way it was going.
  spec step = if place_in(order, moved) < place_in(order, onto) { 1 } else { -1 }
  claim moved == onto or place_in(result, moved) == place_in(result, onto) + step

  // No other row gains or loses on any other.
  claim result.filter(it => it != moved) == order.filter(it => it != moved)

  if moved == onto { return order }
  others = order.filter(it => it != moved)
  is_downward = place_in(order, moved) < place_in(order, onto)
  inserting(others, place_in(others, onto) + if is_downward { 1 } else { 0 }, moved)
}

// Takes the layoff down past the closed posts that directly follow it.
fn with_layoff_lowered(order: [Outcome], showing: [Outcome]) -> List<Outcome> {
  require order.has(layoff)
  claim every it: Outcome { result.has(it) == order.has(it) }
  claim result.filter(it => it != layoff) == order.filter(it => it != layoff)
  claim every it in showing { is_below_layoff(result, it) == is_below_layoff(order, it) }
  claim every it in result {
    if is_below_layoff(result, it) {
      any open in showing {
        is_below_layoff(result, open) and place_in(result, open) <= place_in(result, it)
      }
    }
  }

  posts = order.filter(it => it != layoff)
  at = posts.find_where(it => showing.has(it) and is_below_layoff(order, it)) else posts.size
  prove every one in posts {
    every other in posts {
      (place_in(posts, one) < place_in(posts, other))
        == (place_in(order, one) < place_in(order, other))
    }
  } by {
    leaving_out_keeps_order(order, layoff, one, other)
  }

  prove at == posts.size or (place_in(posts, posts[at]) == at and is_below_layoff(order, posts[at]))
  prove every it in posts {
    if showing.has(it) { is_below_layoff(order, it) == (place_in(posts, it) >= at) }
  }

  inserting(posts, at, layoff)
}

fn inserting(others: [Outcome], at: Size, row: Outcome) -> List<Outcome> {
  require at <= others.size and not others.has(row)
  claim every it: Outcome { result.has(it) == (it == row or others.has(it)) }
  claim result.filter(it => it != row) == others
  claim place_in(result, row) == at
  claim every it in others {
    place_in(result, it) == place_in(others, it) + if place_in(others, it) < at { 0 } else { 1 }
  }

  proof filter_all(others[..at], it => it != row)
  proof filter_all(others[at..], it => it != row)
  others[..at] + [row] + others[at..]
}

proof fn leaving_out_keeps_order(rows: [Outcome], gone: Outcome, one: Outcome, other: Outcome) {
  require one != gone and other != gone

  spec rest = rows.filter(it => it != gone)
  claim (place_in(rest, one) < place_in(rest, other))
    == (place_in(rows, one) < place_in(rows, other))

  if rows.size > 0 { leaving_out_keeps_order(rows[1..], gone, one, other) }
}

// It makes no difference which of two rows is left out first.
proof fn leaving_out_two(rows: [Outcome], one: Outcome, other: Outcome) {
  spec rest = rows.filter(it => it != one and it != other)
  claim rows.filter(it => it != one).filter(it => it != other) == rest
  claim rows.filter(it => it != other).filter(it => it != one) == rest
}
