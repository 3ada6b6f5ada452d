// What moving one row does to a ranking. A post that isn't showing is closed.
import ./jobs { Outcome, layoff }
import ./lists { inserting, leaving_out_keeps_order, leaving_out_two, place_in }
import ./ranking { is_below_layoff }

// All that she has ranked, open or closed, with the rest just above the layoff.
spec fn whole_order(ranking: [Outcome], showing: [Outcome]) -> [Outcome] {
  line = place_in(ranking, layoff)
  ranking[..line] + showing.filter(it => not ranking.has(it)) + ranking[line..]
}

spec fn raises_a_post(before: [Outcome], after: [Outcome], showing: [Outcome]) -> Bool {
  any it in showing {
    is_below_layoff(before, it) and not is_below_layoff(after, it)
  }
}

// Whether each post below the layoff is open, or else comes after an open one that's below it.
spec fn no_closed_post_follows_layoff(order: [Outcome], showing: [Outcome]) -> Bool {
  every it in order {
    if is_below_layoff(order, it) {
      any open in showing {
        is_below_layoff(order, open) and place_in(order, open) <= place_in(order, it)
      }
    }
  }
}

// Moves one of the rows that are showing to the place of another.
pub fn reranked(
  ranking: [Outcome],
  showing: [Outcome],
  moved: Outcome,
  onto: Outcome,
) -> List<Outcome> {
  require showing.has(moved) and showing.has(onto)
  claim every it: Outcome { result.has(it) == (showing.has(it) or ranking.has(it)) }

  // Apart from the drag, only the layoff moves: past closed posts, and if a post was raised.
  spec just_dragged = dragged(whole_order(ranking, showing), moved, onto)
  claim if raises_a_post(ranking, result, showing) {
    no_closed_post_follows_layoff(result, showing)
  } else {
    result == just_dragged
  }

  claim result.filter(it => it != layoff) == just_dragged.filter(it => it != layoff)
  claim every it in showing {
    is_below_layoff(result, it) == is_below_layoff(just_dragged, it)
  }

  after = dragged(with_all_ranked(ranking, showing), moved, onto)
  is_raised = showing.any(it => is_below_layoff(ranking, it) and not is_below_layoff(after, it))
  if is_raised { with_layoff_lowered(after, showing) } else { after }
}

// Once she has made the layoff last in her list, she'd take any post rather than be laid off.
pub proof fn last_layoff_is_below_every_post(
  ranking: [Outcome],
  showing: [Outcome],
  moved: Outcome,
  onto: Outcome,
) {
  require showing.has(moved) and showing.has(onto)

  spec after = reranked(ranking, showing, moved, onto)

  claim if has_post_below_layoff(ranking, showing) and not has_post_below_layoff(after, showing) {
    every it: Outcome { not is_below_layoff(after, it) }
  }
}

spec fn has_post_below_layoff(ranking: [Outcome], showing: [Outcome]) -> Bool {
  any it in showing { is_below_layoff(ranking, it) }
}

// No post that she didn't drag gains or loses on another, even if it's closed for now.
pub proof fn undragged_posts_keep_their_order(
  ranking: [Outcome],
  showing: [Outcome],
  moved: Outcome,
  onto: Outcome,
) {
  require showing.has(moved) and showing.has(onto)

  spec before = whole_order(ranking, showing)
  spec after = reranked(ranking, showing, moved, onto)

  claim after.filter(it => it != moved and it != layoff)
    == before.filter(it => it != moved and it != layoff)

  // The drag moves just her row, and then at most the layoff moves.
  leaving_out_two(before, moved, layoff)
  leaving_out_two(dragged(with_all_ranked(ranking, showing), moved, onto), moved, layoff)
  leaving_out_two(after, moved, layoff)
}

// Ranks the posts that she hadn't, where they're showing.
fn with_all_ranked(ranking: [Outcome], showing: [Outcome]) -> List<Outcome> {
  claim result == whole_order(ranking, showing)
  claim every it: Outcome { result.has(it) == (showing.has(it) or ranking.has(it)) }

  above = place_in(ranking, layoff)
  ranking[..above] + showing.filter(it => not ranking.has(it)) + ranking[above..]
}

fn dragged(order: [Outcome], moved: Outcome, onto: Outcome) -> List<Outcome> {
  require order.has(moved) and order.has(onto)
  claim every it: Outcome { result.has(it) == order.has(it) }

  // It lands just past `onto`, whichever way it was going.
  spec step = if place_in(order, moved) < place_in(order, onto) { 1 } else { -1 }
  claim moved == onto or place_in(result, moved) == place_in(result, onto) + step

  // No other row gains or loses on any other.
  claim result.filter(it => it != moved) == order.filter(it => it != moved)

  if moved == onto { return order }
  others = order.filter(it => it != moved)
  is_downward = place_in(order, moved) < place_in(order, onto)
  inserting(others, place_in(others, onto) + if is_downward { 1 } else { 0 }, moved)
}

// Takes the layoff down past the closed posts that directly follow it.
fn with_layoff_lowered(order: [Outcome], showing: [Outcome]) -> List<Outcome> {
  require order.has(layoff)
  claim every it: Outcome { result.has(it) == order.has(it) }
  claim result.filter(it => it != layoff) == order.filter(it => it != layoff)
  claim every it in showing { is_below_layoff(result, it) == is_below_layoff(order, it) }
  claim no_closed_post_follows_layoff(result, showing)

  posts = order.filter(it => it != layoff)
  at = posts.find_where(it => showing.has(it) and is_below_layoff(order, it)) else posts.size
  prove every one in posts {
    every other in posts {
      (place_in(posts, one) < place_in(posts, other))
        == (place_in(order, one) < place_in(order, other))
    }
  } by {
    leaving_out_keeps_order(order, layoff, one, other)
  }

  prove at == posts.size or (place_in(posts, posts[at]) == at and is_below_layoff(order, posts[at]))
  prove every it in posts {
    if showing.has(it) { is_below_layoff(order, it) == (place_in(posts, it) >= at) }
  }

  inserting(posts, at, layoff)
}
