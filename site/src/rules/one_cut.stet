// The rules of rights.stet, as a chain from one cut asks them. There the depot is judged as it
// stood before anyone moved, so whoever has lost a post is known as the holder of `from`. A round
// can't do that, and uses rights.stet directly.
import ./depot { Depot }
import ./rights { Barrier, barrier_to, comes_before, is_open_to, is_true_reason, preference }

// The one-cut form of `is_open_to`: whether `to` is open to the holder of `from`.
pub spec fn is_open(depot: Depot, from: Int, to: Int) -> Bool {
  if not (0 <= from < depot.posts.size and 0 <= to < depot.posts.size) { return false }
  worker = depot.posts[from].holder else return false
  is_open_to(worker, depot.posts[from].slot.job, depot.posts[to], depot.posts, depot.terms)
}

// The one-cut form of `barrier_to`: what stops the holder of `from` from taking `to`, if anything.
pub fn barrier(depot: Depot, from: Size, to: Size) -> Barrier? {
  claim (result is none) == is_open(depot, from, to)
  claim (result == :own_post) == (from == to)
  claim if result is some(reason) {
    lost = depot.posts[from].slot.job
    depot.posts[from].holder is some(worker)
      and is_true_reason(reason, worker, lost, depot.posts[to], depot.posts, depot.terms)
  }

  lost = depot.posts[from].slot.job
  barrier_to(depot.holder(from), lost, depot.posts[to], depot.posts, depot.terms)
}

// The one-cut form of `comes_before`: whether the holder of `from` is taken to want `one` more.
pub spec fn prefers(depot: Depot, from: Int, one: Int, other: Int) -> Bool {
  comes_before(depot.posts, depot.posts[from].slot.shift, one, other)
}

// Every post that's open to the holder of `from`, in the order that they're taken to want them.
pub fn open_posts(depot: Depot, from: Size) -> List<Size> {
  claim every to in result { is_open(depot, from, to) }
  claim every to in 0..depot.posts.size {
    if is_open(depot, from, to) { result.has(to) }
  }

  claim every at in 1..result.size {
    depot.posts[result[at - 1]].slot.job.rate >= depot.posts[result[at]].slot.job.rate
  }

  claim every later in 0..result.size {
    every earlier in 0..later { prefers(depot, from, result[earlier], result[later]) }
  }

  var found = List<Size>()
  for to in 0..depot.posts.size {
    invariant every later in 0..found.size {
      found[later] < to and every earlier in 0..later { found[earlier] < found[later] }
    }

    if barrier(depot, from, to) is none { found.push(to) }
  }

  found.sort_by(to => preference(depot.posts, depot.posts[from].slot.shift, to))
  prove every later in 0..found.size {
    every earlier in 0..later { found[earlier] != found[later] }
  }

  found
}
