// One member's turn in a round: what she takes from the depot as it stands (article 6).
import ./agreement { Terms }
import ./choices { height, is_below_layoff, row_of }
import ./depot { Post, Worker }
import ./jobs { Outcome, Slot, layoff }
import ./rights {
  Barrier, barrier_to, comes_before, is_fair, is_open_to, is_true_reason, preference,
}

// A member who has lost the post at `from`, and all that she goes by. `posts` are as they stand.
pub data Displaced {
  worker: Worker,
  from: Size,
  ranking: List<Outcome>,
  posts: List<Post>,
  terms: Terms,
}

pub spec fn Displaced.holds_no_post(self) -> Bool {
  @from < @posts.size and every post in @posts { post.holder?.lot != @worker.lot }
}

pub fn Displaced.lost(self) -> Slot { @posts[@from].slot }

pub spec fn Displaced.may_take(self, at: Int) -> Bool {
  0 <= at < @posts.size and is_open_to(@worker, @lost().job, @posts[at], @posts, @terms)
}

// By her ranking, or where that's silent, by article 5.
spec fn Displaced.wants_more(self, one: Int, other: Int) -> Bool {
  (a, b) = (height(@ranking, @posts[one].slot), height(@ranking, @posts[other].slot))
  if a != b { a < b } else { comes_before(@posts, @lost().shift, one, other) }
}

spec fn Displaced.would_rather_go(self, at: Int) -> Bool {
  height(@ranking, layoff) < height(@ranking, @posts[at].slot)
}

fn Displaced.barrier(self, post: Post) -> Barrier? {
  proved require post.holder?.lot != @worker.lot

  barrier_to(@worker, @lost().job, post, @posts, @terms)
}

// `to` is the post that she takes, or none if she's laid off.
pub type Turn { pub readonly who: Displaced, pub readonly to: Size? }
  claim @who.holds_no_post()
  // She takes her highest row that's open, which may be the layoff.
  claim if @to is some(taken) { @who.may_take(taken) and not @who.would_rather_go(taken) }
  claim every other in 0..@who.posts.size {
    if @who.may_take(other) and @to != other {
      if @to is some(taken) { @who.wants_more(taken, other) } else { @who.would_rather_go(other) }
    }
  }
  // She never bumps a senior member, or takes a post that's cut or that she isn't qualified for.
  claim if @to is some(taken) {
    is_fair(@who.worker, @who.posts[taken]) and not @who.posts[taken].is_cut
  }

pub fn choose(take who: Displaced) -> Turn {
  proved require who.holds_no_post()
  claim result.who == old who

  var to: Size? = none
  for at, post in who.posts {
    if who.barrier(post) is not none or is_below_layoff(who.ranking, post.slot) { continue }
    if to is some(best) and who.order(best) <= who.order(at) { continue }
    to = at
  }

  Turn { who, to }
}

fn Displaced.order(self, at: Size) -> (Size, (Int, Bool, Int, Int, Int)) {
  (row_of(@ranking, @posts[at].slot), preference(@posts, @lost().shift, at))
}

// Whoever bumped her, or none if her post was cut.
pub fn Turn.bumped_by(self) -> Worker? { @who.posts[@who.from].holder }

// The post that she takes, as it was when she took it.
pub fn Turn.taken(self) -> Post? { @who.posts[try @to] }

pub fn Turn.outcome(self) -> Outcome { @taken()?.slot }

// Whether she's laid off with nothing open, and not by her own choice.
pub fn Turn.is_forced_out(self) -> Bool {
  claim result == every at in 0..@who.posts.size { not @who.may_take(at) }

  @who.posts.all(post => @who.barrier(post) is not none)
}

// What she's paid afterward, or none if she's laid off.
pub fn Turn.pay(self) -> Int? {
  claim result == @to.map(taken => @who.terms.pay(@who.lost().job, @who.posts[taken].slot.job))

  @who.terms.pay(@who.lost().job, (try @taken()).slot.job)
}

// The posts as they stand once she has moved.
pub fn Turn.posts_after(self) -> List<Post> {
  claim result.size == @who.posts.size and every at, post in @who.posts {
    result[at] == if @to == at { Post { ..post, holder: @who.worker } } else { post }
  }

  var posts = copy @who.posts
  if @to is some(taken) { posts[taken].holder = @who.worker }
  posts
}

pub data Missed { post: Post, barrier: Barrier }

// Each job and shift that she ranked higher than what she gets, in her order, and why it was
// closed.
pub fn Turn.missed(self) -> List<Missed> {
  claim every it in result {
    @who.posts.has(it.post)
      and is_true_reason(it.barrier, @who.worker, @who.lost().job, it.post, @who.posts, @who.terms)
  }

  var found = List<Missed>()
  for row in @who.ranking[..row_of(@who.ranking, @outcome())] {
    // A link that was made by hand can repeat a row, or name one that the depot doesn't have.
    if found.any(it => it.post.slot == row) { continue }
    post = next_to_go(@who.posts, row) else continue
    barrier = @who.barrier(post) else panic("she takes her highest row that's open")
    found.push(Missed { post, barrier })
  }

  found
}

// The post that she'd have to take in a job and shift: a vacancy, or else the most junior member's.
// It's one that's cut only if they all are.
fn next_to_go(posts: [Post], row: Outcome) -> Post? {
  posts.filter(post => post.slot == row).min_by(post => {
    (post.is_cut, post.holder.map(it => (Int(it.days), -it.hired, -it.lot)) else (-1, 0, 0))
  })
}
