// Settles a round of cuts, one turn after another (article 6).
import ./depot { Depot, Post, Worker, fewer_below, is_above, posts_below, share_a_holder }
import ./jobs { Outcome }
import ./rights { is_fair }
import ./turn { Displaced, Turn, choose }

// `depot` is as it was before the round, with the posts that go marked as cut. `posts` are as they
// stand after the turns. A member is known by the position of the post that she held in `depot`.
pub type Settlement {
  pub readonly depot: Depot,
  pub readonly turns: List<Turn>,
  pub readonly posts: List<Post>,
}
  // Each turn is taken in the depot as it stands, under its terms, by someone who has lost a post.
  claim @posts == standing(@depot, @turns, @turns.size)
  claim every at, turn in @turns { turn.who.posts == standing(@depot, @turns, at) }
  claim every turn in @turns {
    turn.who.terms == @depot.terms
      and is_same_floor(@depot, turn.who.posts)
      and @depot.posts[turn.who.from].holder == turn.who.worker
      and has_lost(@depot, turn.who.posts, turn.who.from)
      and has_lost(@depot, @posts, turn.who.from)
  }
  // The most senior goes next: the turns go down the seniority list, and pass over nobody who has
  // lost a post. So nobody moves twice.
  claim every later in 0..@turns.size {
    every earlier in 0..later {
      @turns[earlier].who.worker.outranks(@turns[later].who.worker)
    }
  }
  claim every at in 0..@posts.size {
    if is_waiting(@depot, @turns, @posts, at) and @depot.posts[at].holder is some(worker) {
      every turn in @turns { turn.who.worker.outranks(worker) }
    }
  }
  // Nobody bumps a senior member or takes a post that they aren't qualified for, and whoever takes
  // a post keeps it.
  claim every turn in @turns {
    if turn.to is some(taken) {
      turn.who.posts[taken] == @depot.posts[taken]
        and is_fair(turn.who.worker, @depot.posts[taken])
        and @posts[taken].holder == turn.who.worker
    }
  }
  // The cut posts stay empty, no other changes hands but by a turn, and nobody holds two.
  claim is_same_floor(@depot, @posts)
  claim every at, post in @posts {
    post.is_cut or post == @depot.posts[at] or any turn in @turns { turn.to == at }
  }
  claim every a in 0..@posts.size {
    every b in 0..@posts.size { a == b or not share_a_holder(@posts[a], @posts[b]) }
  }
  // Nobody is laid off against their will while a vacancy, or a junior's post, is left that they
  // may have and would accept.
  claim every turn in @turns { turn.to is not none or turn.who.wants_none_of(@posts) }

// The posts after this many turns.
spec fn standing(depot: Depot, turns: [Turn], taken: Int) -> List<Post> {
  if taken == 0 { once_cut(depot) } else { turns[taken - 1].posts_after() }
}

// Whether these are the depot's posts, whoever holds them, and the cut ones are empty.
spec fn is_same_floor(depot: Depot, posts: [Post]) -> Bool {
  posts.size == depot.posts.size and every at, post in posts {
    post.slot == depot.posts[at].slot
      and post.is_cut == depot.posts[at].is_cut
      and (post.holder is none or not post.is_cut)
  }
}

// Whether the post's holder has lost it, by a cut or a bump.
pub spec fn has_lost(depot: Depot, posts: [Post], at: Int) -> Bool {
  depot.posts[at].holder is not none and posts[at].holder != depot.posts[at].holder
}

// `rankings` has one for the holder of each post, which is empty if she goes by article 5.
pub fn settle(depot: Depot, rankings: [List<Outcome>]) -> Settlement {
  require rankings.size == depot.posts.size
  claim terminates
  claim identical(result.depot, depot) and result.is_over()
  claim every turn in result.turns { turn.who.ranking == rankings[turn.who.from] }

  var round = Settlement { depot, turns: [], posts: once_cut(depot) }
  while round.next_up() is some(from) {
    decreases round.juniors_left()

    round.take_turn(from, rankings[from])
  }

  round
}

// Everyone who has lost a post has had a turn.
pub spec fn Settlement.is_over(self) -> Bool {
  every at in 0..@posts.size {
    if has_lost(@depot, @posts, at) {
      any turn in @turns { turn.who.from == at }
    }
  }
}

spec fn Settlement.juniors_left(self) -> Int {
  last = @turns.last() else return @depot.posts.size + 1
  posts_below(@depot.posts[last.who.from], @depot.posts)
}

// Everyone ends laid off, and then in no post, or else alone in one post that isn't cut.
pub proof fn everyone_ends_somewhere(round: Settlement, from: Size, worker: Worker) {
  require round.is_over() and from < round.depot.posts.size
  require round.depot.posts[from].holder == worker

  spec is_laid_off = any turn in round.turns { turn.who.from == from and turn.to is none }

  claim is_laid_off == every post in round.posts { post.holder != worker }
  claim every at, post in round.posts {
    if post.holder == worker {
      not round.depot.posts[at].is_cut and every other in 0..round.posts.size {
        other == at or round.posts[other].holder != worker
      }
    }
  }
}

// The cut posts all go at once.
fn once_cut(depot: Depot) -> List<Post> {
  claim is_same_floor(depot, result)
  claim every at, post in depot.posts { post.is_cut or result[at] == post }

  depot.posts.map(post => if post.is_cut { Post { ..post, holder: none } } else { post })
}

// Whether the post's holder has lost it, by a cut or a bump, and hasn't had a turn.
fn is_waiting(depot: Depot, turns: [Turn], posts: [Post], at: Size) -> Bool {
  depot.posts[at].holder is not none
    and posts[at].holder != depot.posts[at].holder
    and not turns.any(turn => turn.who.from == at)
}

// Article 6 as it's worded: whether the holder of `from` is the most senior of those who are
// waiting.
spec fn Settlement.is_next(self, from: Size) -> Bool {
  from < @posts.size
    and is_waiting(@depot, @turns, @posts, from)
    and every other in 0..@posts.size {
      if other != from and is_waiting(@depot, @turns, @posts, other) {
        is_above(@depot.posts[from], @depot.posts[other])
      }
    }
}

fn Settlement.next_up(self) -> Size? {
  claim if result is some(from) { @is_next(from) } else { @is_over() }

  var found: Size? = none
  for at in 0..@posts.size {
    invariant if found is some(senior) {
      senior < at and is_waiting(@depot, @turns, @posts, senior)
    }

    invariant every other in 0..at {
      if found != other and is_waiting(@depot, @turns, @posts, other) {
        found is some(senior) and is_above(@depot.posts[senior], @depot.posts[other])
      }
    }

    if not is_waiting(@depot, @turns, @posts, at) { continue }
    if found is some(senior) and @depot.holder(senior).outranks(@depot.holder(at)) { continue }
    found = at
  }

  found
}

fn Settlement.take_turn(edit self, from: Size, ranking: [Outcome]) {
  proved require @is_next(from)
  claim identical(@depot, old @depot) and @juniors_left() < old @juniors_left()
  claim @turns.size == (old @turns).size + 1 and @turns[..@turns.size - 1] == old @turns
  claim @turns[@turns.size - 1].who.from == from and @turns[@turns.size - 1].who.ranking == ranking

  if @turns.last() is some(last) {
    proof fewer_below(@depot.posts[last.who.from], @depot.posts[from], @depot.posts)
  }

  worker = @depot.holder(from)
  turn = choose(Displaced { worker, from, ranking, posts: @posts, terms: @depot.terms })
  @posts = turn.posts_after()
  @turns.push(turn)
}

// The posts once this many turns have been taken.
pub fn Settlement.posts_after(self, turns: Size) -> read List<Post> {
  if turns < @turns.size { @turns[turns].who.posts } else { @posts }
}

pub data Totals { cut: Int, moved: Int, laid_off: Int }

pub fn Settlement.totals(self) -> Totals {
  Totals {
    cut: @depot.posts.count(post => post.is_cut),
    moved: @turns.count(turn => turn.to is not none),
    laid_off: @turns.count(turn => turn.to is none),
  }
}
