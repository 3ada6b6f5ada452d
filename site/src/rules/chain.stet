// Follows a cut through each displaced colleague (article 5).
import ./depot { Depot, Post, Worker, fewer_below, is_above, posts_below, share_a_holder }
import ./jobs { Outcome, Slot, layoff }
import ./one_cut { is_open, open_posts, prefers }
import ./rights { is_fair, is_in_reach, is_open_to, something_is_open }

// `path` begins with the post that's cut, and the holder of each post on it moves to the next.
//
// Every move is judged on the depot as it stood before the cut. That's enough, because a post that
// was taken earlier in the chain had a holder who outranks everyone displaced later.
// `earlier_moves_change_no_rights` proves it.
pub type Chain { pub readonly depot: Depot, pub readonly path: List<Size> }
  claim @path.size > 0 and every post in @path { post < @depot.posts.size }
  claim @depot.posts[@path[0]].is_cut and @depot.posts[@path[0]].holder is not none
  claim every step in 1..@path.size { is_open(@depot, @path[step - 1], @path[step]) }
  // Nobody displaces a person with greater seniority, or takes a post they aren't qualified for.
  claim descends(@depot, @path)
  claim every step in 1..@path.size {
    @depot.posts[@path[step - 1]].holder is some(mover)
      and is_fair(mover, @depot.posts[@path[step]])
  }
  // Each colleague takes the open post that article 5 puts first.
  claim every step in 2..@path.size { is_first_choice(@depot, @path[step - 1], @path[step]) }
  // A colleague is laid off only when no post is open to them.
  claim @path.size == 1
    or every to in 0..@depot.posts.size { not is_open(@depot, @path[@path.size - 1], to) }

spec fn is_first_choice(depot: Depot, from: Int, taken: Int) -> Bool {
  every other in 0..depot.posts.size {
    if other != taken and is_open(depot, from, other) { prefers(depot, from, taken, other) }
  }
}

// Whether each post on the path has a holder who outranks those of all the later ones.
spec fn descends(depot: Depot, path: [Size]) -> Bool {
  every later in 0..path.size {
    path[later] < depot.posts.size and every earlier in 0..later {
      path[earlier] < depot.posts.size
        and is_above(depot.posts[path[earlier]], depot.posts[path[later]])
    }
  }
}

// The holder of `cut` takes `choice`, and each person displaced takes the best post open to them.
pub fn follow(depot: Depot, cut: Size, choice: Size) -> Chain {
  proved require is_open(depot, cut, choice) and depot.posts[cut].is_cut
  claim terminates
  claim identical(result.depot, depot) and result.path.size >= 2
  claim result.path[0] == cut and result.path[1] == choice

  var path: List<Size> = [cut, choice], last = choice
  while depot.posts[last].holder is not none {
    invariant path.size >= 2
      and path[0] == cut
      and path[1] == choice
      and path[path.size - 1] == last
    invariant descends(depot, path)
    decreases posts_below(depot.posts[last], depot.posts)

    next = open_posts(depot, last).first() else break
    proof fewer_below(depot.posts[last], depot.posts[next], depot.posts)
    path.push(next)
    last = next
  }

  Chain { depot, path }
}

// The rules on which post goes first never close them all.
proof fn open_if_in_reach(depot: Depot, from: Int) {
  require 0 <= from < depot.posts.size

  spec lost = depot.posts[from].slot.job

  claim if depot.posts[from].holder is some(worker) {
    depot.posts.any(post => is_in_reach(worker, lost, post, depot.terms))
      == any open in 0..depot.posts.size { is_open(depot, from, open) }
  }

  if depot.posts[from].holder is some(worker) {
    if depot.posts.find_where(post => is_in_reach(worker, lost, post, depot.terms)) is some(to) {
      something_is_open(worker, lost, to, depot.posts, depot.terms)
    }
  }
}

// The holder of `cut` is laid off, and nobody moves.
pub fn step_aside(depot: Depot, cut: Size) -> Chain {
  require cut < depot.posts.size and depot.posts[cut].is_cut and depot.posts[cut].holder is not none
  claim identical(result.depot, depot) and result.path == [cut]

  Chain { depot, path: [cut] }
}

pub fn Chain.moves(self) -> Size { @path.size - 1 }

// Whether the member takes the layoff herself.
pub fn Chain.is_layoff(self) -> Bool { @moves() == 0 }

// The post at this step, as it was before the cut.
pub fn Chain.post(self, step: Size) -> Post { @depot.posts[@path[step]] }

// The job and shift that the member takes, in a chain where she moves.
pub fn Chain.slot(self) -> Slot {
  claim result == @depot.posts[@path[1]].slot

  @post(1).slot
}

// What the member chose.
pub fn Chain.outcome(self) -> Outcome {
  claim result == if @path.size == 1 { none } else { @depot.posts[@path[1]].slot }

  if @is_layoff() { layoff } else { @slot() }
}

// What she's paid, in a chain where she moves.
pub fn Chain.pay(self) -> Int { @pay_at(1) }

// What the person who makes this move is paid afterward.
pub fn Chain.pay_at(self, step: Size) -> Int {
  // Nobody gets less than the job's rate, or than the protected share of their own old rate.
  claim result >= @depot.posts[@path[step]].slot.job.rate
  claim result * 100 >= @depot.posts[@path[step - 1]].slot.job.rate * @depot.terms.protected_pay

  // Nor is anyone promised a cent more than that.
  claim result == @depot.posts[@path[step]].slot.job.rate
    or (result - 1) * 100 < @depot.posts[@path[step - 1]].slot.job.rate * @depot.terms.protected_pay

  @depot.terms.pay(@post(step - 1).slot.job, @post(step).slot.job)
}

// Returns none if the chain ends in a vacancy.
pub fn Chain.laid_off(self) -> Worker? {
  spec at_the_end = @posts_after(@moves())
  spec last = @depot.posts[@path[@path.size - 1]]

  claim result == last.holder

  // That's the one person who is left without a post.
  claim every post in @depot.posts {
    if post.holder is some(worker) {
      (result == worker) == every now in at_the_end { now.holder != worker }
    }
  }

  // Once everyone has moved, no vacancy and no junior's post is left that a laid-off colleague may
  // have and would accept.
  claim if result is some(colleague) and @path.size > 1 {
    every post in at_the_end {
      not is_in_reach(colleague, last.slot.job, post, @depot.terms)
    }
  }

  proof open_if_in_reach(@depot, @path[@path.size - 1])
  @post(@moves()).holder
}

// The posts once this many moves have been made.
pub fn Chain.posts_after(self, moves: Size) -> List<Post> {
  require moves < @path.size
  spec before = @depot.posts

  claim result.size == before.size and result[@path[0]].holder is none
  claim every at in 0..before.size {
    result[at].slot == before[at].slot and result[at].is_cut == before[at].is_cut
  }

  // Nobody holds two posts.
  claim every a in 0..before.size {
    every b in 0..before.size { a == b or not share_a_holder(result[a], result[b]) }
  }

  // Each mover is in the next post, everyone else has stayed put, and only the last person
  // displaced is without a post.
  claim every step in 1..=moves { result[@path[step]].holder == before[@path[step - 1]].holder }
  claim every at in 0..before.size { @path[..moves + 1].has(at) or result[at] == before[at] }
  claim every post in result { not share_a_holder(post, before[@path[moves]]) }

  var posts = @depot.posts
  posts[@path[0]].holder = none
  for step in 1..moves + 1 {
    invariant every done in 1..step { posts[@path[done]].holder == before[@path[done - 1]].holder }
    invariant every at in 0..before.size { @path[..step].has(at) or posts[at] == before[at] }
    invariant every at in 0..before.size { not share_a_holder(posts[at], before[@path[step - 1]]) }
    invariant every a in 0..before.size {
      every b in 0..before.size { a == b or not share_a_holder(posts[a], posts[b]) }
    }

    posts[@path[step]].holder = @post(step - 1).holder
  }

  posts
}

// Judging a move on the depot as it was gives the same answer as judging it when its turn comes,
// with the cut post gone and the earlier movers in their new posts.
pub proof fn earlier_moves_change_no_rights(chain: Chain, moves: Size, to: Size) {
  require moves < chain.path.size and to < chain.depot.posts.size

  spec now = chain.posts_after(moves)
  spec left = chain.depot.posts[chain.path[moves]]
  spec cut = chain.path[0]

  claim if left.holder is some(worker) {
    is_open(chain.depot, chain.path[moves], to)
      == is_open_to(worker, left.slot.job, now[to], now, chain.depot.terms)
  }

  // A post that has changed hands was out of this person's reach before, and still is.
  prove every at in 0..now.size {
    if at != cut and now[at] != chain.depot.posts[at] {
      is_above(now[at], left) and (at == chain.path[moves] or is_above(chain.depot.posts[at], left))
    }
  }
}
