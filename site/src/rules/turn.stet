// One member's turn in a round: what she takes from the depot as it stands (article 6).
import ./agreement { Terms }
import ./depot { Post, Worker, share_a_holder }
import ./jobs { Outcome, Slot, layoff }
import ./lists { once_each }
import ./ranking { depth, is_below_layoff, is_unranked, row_of }
import ./rights {
  Barrier, barrier_to, comes_before, is_fair, is_in_reach, is_open_to, is_true_reason, preference,
  something_is_open,
}

// A member who has lost the post at `from`, and all that she goes by. `posts` are as they stand.
pub data Displaced {
  worker: Worker,
  from: Size,
  ranking: List<Outcome>,
  posts: List<Post>,
  terms: Terms,
}

// She holds no post, and nobody holds two.
pub spec fn Displaced.is_sound(self) -> Bool {
  @from < @posts.size and every a in 0..@posts.size {
    @posts[a].holder?.lot != @worker.lot
      and every b in 0..@posts.size { a == b or not share_a_holder(@posts[a], @posts[b]) }
  }
}

pub fn Displaced.lost(self) -> Slot { @posts[@from].slot }

pub spec fn Displaced.may_take(self, at: Int) -> Bool {
  0 <= at < @posts.size and is_open_to(@worker, @lost().job, @posts[at], @posts, @terms)
}

// By her ranking, or where that's silent, by article 5.
spec fn Displaced.wants_more(self, one: Int, other: Int) -> Bool {
  (a, b) = (depth(@ranking, @posts[one].slot), depth(@ranking, @posts[other].slot))
  if a != b { a < b } else { comes_before(@posts, @lost().shift, one, other) }
}

spec fn Displaced.would_rather_go(self, at: Int) -> Bool {
  depth(@ranking, layoff) < depth(@ranking, @posts[at].slot)
}

// Whether she put the layoff above an open post in this job and shift, or else above a vacancy that
// would have had to come first.
pub spec fn Displaced.turned_down(self, slot: Slot) -> Bool {
  any at in 0..@posts.size {
    @may_take(at)
      and @would_rather_go(at)
      and (@posts[at].slot == slot or (@terms.is_vacancy_first and @posts[at].holder is none))
  }
}

// Whether each of `posts` that she may have and would accept is one that she turned down.
pub spec fn Displaced.wants_none_of(self, posts: [Post]) -> Bool {
  every post in posts {
    if is_in_reach(@worker, @lost().job, post, @terms) { @turned_down(post.slot) }
  }
}

fn Displaced.barrier(self, post: Post) -> Barrier? {
  proved require post.holder?.lot != @worker.lot

  barrier_to(@worker, @lost().job, post, @posts, @terms)
}

// `to` is the post that she takes, or none if she's laid off.
pub type Turn { pub readonly who: Displaced, pub readonly to: Size? }
  claim @who.is_sound()
  // She takes her highest row that's open, which may be the layoff.
  claim if @to is some(taken) { @who.may_take(taken) and not @who.would_rather_go(taken) }
  claim every other in 0..@who.posts.size {
    if @who.may_take(other) and @to != other {
      if @to is some(taken) { @who.wants_more(taken, other) } else { @who.would_rather_go(other) }
    }
  }
  // She never bumps a senior member, or takes a post that's cut or that she isn't qualified for.
  claim if @to is some(taken) {
    is_fair(@who.worker, @who.posts[taken]) and not @who.posts[taken].is_cut
  }
  // She isn't laid off against her will while a post is in her reach.
  claim @to is not none or @who.wants_none_of(@who.posts)

pub fn choose(take who: Displaced) -> Turn {
  proved require who.is_sound()
  claim result.who == old who

  var to: Size? = none
  for at, post in who.posts {
    invariant if to is some(best) {
      best < at and who.may_take(best) and not who.would_rather_go(best)
    }

    invariant every other in 0..at {
      if who.may_take(other) and to != other {
        if to is some(best) { who.wants_more(best, other) } else { who.would_rather_go(other) }
      }
    }

    if who.barrier(post) is not none or is_below_layoff(who.ranking, post.slot) { continue }
    if to is some(best) and who.order(best) <= who.order(at) { continue }
    to = at
  }

  prove every at in 0..who.posts.size {
    if to is none and is_in_reach(who.worker, who.lost().job, who.posts[at], who.terms) {
      who.turned_down(who.posts[at].slot)
    }
  } by {
    something_is_open(who.worker, who.lost().job, at, who.posts, who.terms)
  }

  Turn { who, to }
}

fn Displaced.order(self, at: Size) -> (Size, (Int, Bool, Int, Int, Int)) {
  (row_of(@ranking, @posts[at].slot), preference(@posts, @lost().shift, at))
}

// Whoever bumped her, or none if her post was cut.
pub fn Turn.bumped_by(self) -> Worker? { @who.posts[@who.from].holder }

// The post that she takes, as it was when she took it.
pub fn Turn.taken(self) -> Post? { @who.posts[try @to] }

pub fn Turn.outcome(self) -> Outcome { @taken()?.slot }

// Whether she's laid off with nothing open, and not by her own choice.
pub fn Turn.is_forced_out(self) -> Bool {
  claim result == every at in 0..@who.posts.size { not @who.may_take(at) }

  @who.posts.all(post => @who.barrier(post) is not none)
}

// What she's paid afterward, or none if she's laid off.
pub fn Turn.pay(self) -> Int? {
  claim result == @to.map(taken => @who.terms.pay(@who.lost().job, @who.posts[taken].slot.job))

  @who.terms.pay(@who.lost().job, (try @taken()).slot.job)
}

// The posts as they stand once she has moved.
pub fn Turn.posts_after(self) -> List<Post> {
  claim result.size == @who.posts.size and every at, post in @who.posts {
    result[at] == if @to == at { Post { ..post, holder: @who.worker } } else { post }
  }

  var posts = copy @who.posts
  if @to is some(taken) { posts[taken].holder = @who.worker }
  posts
}

pub data Missed { post: Post, barrier: Barrier }

// Each job and shift that she ranked higher than what she gets, in her order, and why it was
// closed.
pub fn Turn.missed(self) -> List<Missed> {
  claim every it in result {
    @who.posts.has(it.post)
      and is_true_reason(it.barrier, @who.worker, @who.lost().job, it.post, @who.posts, @who.terms)
  }

  claim every post in @who.posts {
    is_higher = depth(@who.ranking, post.slot) < depth(@who.ranking, @outcome())
    (@who.ranking.has(post.slot) and is_higher) == any it in result { it.post.slot == post.slot }
  }

  // "It was cut" is only said if no post in that job and shift is left.
  claim every it in result {
    if it.barrier == :cut {
      every post in @who.posts { post.slot != it.post.slot or post.is_cut }
    }
  }

  var found = List<Missed>()
  higher = once_each(@who.ranking[..row_of(@who.ranking, @outcome())])
  for done, row in higher {
    invariant every post in @who.posts {
      higher[..done].has(post.slot) == any it in found { it.post.slot == post.slot }
    }

    // A link that was made by hand can name a job and shift that the depot doesn't have.
    post = next_to_go(@who.posts, row) else continue
    barrier = @who.barrier(post) else panic("she takes her highest row that's open")
    found.push(Missed { post, barrier })
  }

  found
}

// One post for each job and shift that was open to her and that she hasn't ranked, in article 5's
// order. There are none if she has ranked nothing.
pub fn Turn.unranked(self) -> List<Post> {
  claim every post in result {
    @who.posts.has(post)
      and is_open_to(@who.worker, @who.lost().job, post, @who.posts, @who.terms)
      and not @who.ranking.is_empty()
      and not @who.ranking.has(post.slot)
  }

  claim every at, post in @who.posts {
    if @who.may_take(at) and not @who.ranking.is_empty() and not @who.ranking.has(post.slot) {
      any it in result { it.slot == post.slot }
    }
  }

  claim every later in 0..result.size {
    every earlier in 0..later {
      result[earlier].slot != result[later].slot
        and comes_before(result, @who.lost().shift, earlier, later)
    }
  }

  var found = List<Size>()
  for at, post in @who.posts {
    invariant every later in 0..found.size {
      every earlier in 0..later {
        @who.posts[found[earlier]].slot != @who.posts[found[later]].slot
      }
    }

    if not is_unranked(@who.ranking, post.slot) or @who.barrier(post) is not none { continue }

    // Two vacancies in one job and shift are both open.
    if not found.any(it => @who.posts[it].slot == post.slot) { found.push(at) }
  }

  found.sort_by(at => preference(@who.posts, @who.lost().shift, at))
  prove every later in 0..found.size {
    every earlier in 0..later {
      @who.posts[found[earlier]].slot != @who.posts[found[later]].slot
        and comes_before(@who.posts, @who.lost().shift, found[earlier], found[later])
    }
  }

  prove every at, post in @who.posts {
    if @who.may_take(at) and is_unranked(@who.ranking, post.slot) {
      any it in found { @who.posts[it].slot == post.slot }
    }
  }

  found.map(at => @who.posts[at])
}

// The post that she'd have to take in a job and shift: a vacancy, or else the most junior member's.
// It's one that's cut only if they all are.
fn next_to_go(posts: [Post], row: Outcome) -> Post? {
  posts.filter(post => post.slot == row).min_by(post => {
    (post.is_cut, post.holder.map(it => (Int(it.days), -it.hired, -it.lot)) else (-1, 0, 0))
  })
}
