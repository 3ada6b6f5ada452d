// Settles a round of cuts, one turn after another (article 6).
import ./depot { Depot, Post }
import ./jobs { Outcome }
import ./turn { Displaced, Turn, choose }

// `depot` is as it was before the round, with the posts that go marked as cut. `posts` are as they
// stand after the turns. A member is known by the position of the post that she held in `depot`.
pub type Settlement {
  pub readonly depot: Depot,
  pub readonly turns: List<Turn>,
  pub readonly posts: List<Post>,
}

// `rankings` has one for the holder of each post, which is empty if she goes by article 5.
pub fn settle(depot: Depot, rankings: [List<Outcome>]) -> Settlement {
  require rankings.size == depot.posts.size

  var round = Settlement { depot, turns: [], posts: once_cut(depot) }
  while round.next_up() is some(from) { round.take_turn(from, rankings[from]) }

  round
}

// The cut posts all go at once.
fn once_cut(depot: Depot) -> List<Post> {
  depot.posts.map(post => if post.is_cut { Post { ..post, holder: none } } else { post })
}

// Whether the post's holder has lost it, by a cut or a bump, and hasn't had a turn.
pub fn is_waiting(depot: Depot, turns: [Turn], posts: [Post], at: Size) -> Bool {
  depot.posts[at].holder is not none
    and posts[at].holder != depot.posts[at].holder
    and not turns.any(turn => turn.who.from == at)
}

// The most senior of those who are waiting.
fn Settlement.next_up(self) -> Size? {
  var found: Size? = none
  for at in 0..@posts.size {
    if not is_waiting(@depot, @turns, @posts, at) { continue }
    if found is some(senior) and @depot.holder(senior).outranks(@depot.holder(at)) { continue }
    found = at
  }

  found
}

fn Settlement.take_turn(edit self, from: Size, ranking: [Outcome]) {
  worker = @depot.holder(from)
  turn = choose(Displaced { worker, from, ranking, posts: @posts, terms: @depot.terms })
  @posts = turn.posts_after()
  @turns.push(turn)
}

// The posts once this many turns have been taken.
pub fn Settlement.posts_after(self, turns: Size) -> read List<Post> {
  if turns < @turns.size { @turns[turns].who.posts } else { @posts }
}

pub data Totals { cut: Int, moved: Int, laid_off: Int }

pub fn Settlement.totals(self) -> Totals {
  Totals {
    cut: @depot.posts.count(post => post.is_cut),
    moved: @turns.count(turn => turn.to is not none),
    laid_off: @turns.count(turn => turn.to is none),
  }
}
