// Which posts are open to someone who has lost their own (article 4).
import ./agreement { Terms }
import ./depot { Post, Worker, fewer_below, posts_below }
import ./jobs { Job, Shift, Skill }

// Why a post is closed to someone. Their own limits come last, so those are only given as the
// reason when the agreement would allow the move.
pub type Barrier =
  | own_post
  | cut
  | unqualified(Skill)
  | pays_more
  | other_department
  | senior_holder
  | not_most_junior
  | vacancy_first
  | shift_refused
  | pay_too_low

// The two rules that no clause can change.
pub spec fn is_fair(worker: Worker, post: Post) -> Bool {
  is_qualified = every skill in post.slot.job.needs { worker.skills.has(skill) }
  is_qualified and if post.holder is some(holder) { worker.outranks(holder) }
}

pub spec fn is_acceptable(worker: Worker, lost: Job, post: Post, terms: Terms) -> Bool {
  worker.limits.shifts.has(post.slot.shift)
    and terms.pay(lost, post.slot.job) >= worker.limits.lowest_pay
}

// Whether someone may have a post like this one.
spec fn is_allowed(worker: Worker, lost: Job, post: Post, terms: Terms) -> Bool {
  not post.is_cut
    and is_fair(worker, post)
    and post.slot.job.rate - lost.rate <= terms.largest_raise
    and (not terms.is_own_department_only or post.slot.job.department == lost.department)
}

pub spec fn is_in_reach(worker: Worker, lost: Job, post: Post, terms: Terms) -> Bool {
  is_allowed(worker, lost, post, terms) and is_acceptable(worker, lost, post, terms)
}

// Whether `other` has to be taken before the holder of `post` can be bumped.
pub spec fn goes_first(other: Post, post: Post, worker: Worker, lost: Job, terms: Terms) -> Bool {
  holder = post.holder else return false
  if other.is_cut { return false }
  if other.holder is some(colleague) {
    other.slot == post.slot and holder.outranks(colleague)
  } else {
    other.slot == post.slot or (terms.is_vacancy_first and is_in_reach(worker, lost, other, terms))
  }
}

// Article 4 as it's worded: whether someone who has lost a job may take one of `posts`, and would.
pub spec fn is_open_to(worker: Worker, lost: Job, post: Post, posts: [Post], terms: Terms) -> Bool {
  is_in_reach(worker, lost, post, terms)
    and every other in posts { not goes_first(other, post, worker, lost, terms) }
}

// If a post is in reach, then one in its job and shift is open, or else a vacancy that has to come
// first. Whatever goes before a post in reach is in reach too and lower down, so the search ends.
pub proof fn something_is_open(worker: Worker, lost: Job, to: Int, posts: [Post], terms: Terms) {
  require 0 <= to < posts.size and is_in_reach(worker, lost, posts[to], terms)
  claim any open in 0..posts.size {
    is_open_to(worker, lost, posts[open], posts, terms)
      and (posts[open].slot == posts[to].slot
        or (terms.is_vacancy_first and posts[open].holder is none))
  }

  decreases posts_below(posts[to], posts)

  if posts.find_where(other => goes_first(other, posts[to], worker, lost, terms)) is some(next) {
    // It's further down the seniority list.
    fewer_below(posts[to], posts[next], posts)
    something_is_open(worker, lost, next, posts, terms)
  } else {
    // Nothing goes before this post, so it's the one.
    prove is_open_to(worker, lost, posts[to], posts, terms)
  }
}

// Whether it's true to give this as the reason why someone can't take one of `posts`.
pub spec fn is_true_reason(
  reason: Barrier,
  worker: Worker,
  lost: Job,
  post: Post,
  posts: [Post],
  terms: Terms,
) -> Bool {
  job = post.slot.job

  // When the page blames her own limits, it says "The agreement allows it".
  is_up_to_her = is_allowed(worker, lost, post, terms)
    and every other in posts { not goes_first(other, post, worker, lost, terms) }

  match reason {
    :own_post => post.holder?.lot == worker.lot
    :cut => post.is_cut
    :unqualified(skill) => job.needs.has(skill) and not worker.skills.has(skill)
    :pays_more => job.rate - lost.rate > terms.largest_raise
    :other_department => terms.is_own_department_only and job.department != lost.department
    :senior_holder => post.holder is some(holder) and holder.outranks(worker)
    :not_most_junior => any other in posts {
      other.slot == post.slot and goes_first(other, post, worker, lost, terms)
    }
    :vacancy_first => terms.is_vacancy_first and post.holder is not none and any other in posts {
      other.holder is none and is_in_reach(worker, lost, other, terms)
    }
    :shift_refused => is_up_to_her and not worker.limits.shifts.has(post.slot.shift)
    :pay_too_low => is_up_to_her and terms.pay(lost, job) < worker.limits.lowest_pay
  }
}

// What stops someone who has lost a job from taking one of `posts`, if anything does.
pub fn barrier_to(worker: Worker, lost: Job, post: Post, posts: [Post], terms: Terms) -> Barrier? {
  proved require post.holder?.lot != worker.lot or post.holder == worker
  claim (result is none) == is_open_to(worker, lost, post, posts, terms)
  claim if result is some(reason) { is_true_reason(reason, worker, lost, post, posts, terms) }

  if post.holder?.lot == worker.lot { return :own_post }
  if post.is_cut { return :cut }
  if job_barrier(worker, lost, post.slot.job, terms) is some(found) { return found }
  if post.holder is some(holder) {
    if not worker.outranks(holder) { return :senior_holder }
    if is_shielded(holder, post, posts) { return :not_most_junior }
    if terms.is_vacancy_first and has_vacancy(worker, lost, posts, terms) { return :vacancy_first }
  }

  own_barrier(worker, lost, post, terms)
}

fn job_barrier(worker: Worker, lost: Job, job: Job, terms: Terms) -> Barrier? {
  if job.needs.first_where(skill => not worker.skills.has(skill)) is some(missing) {
    return :unqualified(missing)
  }

  if job.rate > lost.rate + terms.largest_raise { return :pays_more }
  if terms.is_own_department_only and job.department != lost.department { return :other_department }
  none
}

fn own_barrier(worker: Worker, lost: Job, post: Post, terms: Terms) -> Barrier? {
  if not worker.limits.shifts.has(post.slot.shift) { return :shift_refused }
  if terms.pay(lost, post.slot.job) < worker.limits.lowest_pay { return :pay_too_low }
  none
}

// A holder is safe while the same job and shift has a vacancy, or someone more junior.
fn is_shielded(holder: Worker, post: Post, posts: [Post]) -> Bool {
  posts.any(other => {
    not other.is_cut
      and other.slot == post.slot
      and (other.holder.map(it => holder.outranks(it)) else true)
  })
}

fn has_vacancy(worker: Worker, lost: Job, posts: [Post], terms: Terms) -> Bool {
  posts.any(post => {
    post.holder is none
      and not post.is_cut
      and job_barrier(worker, lost, post.slot.job, terms) is none
      and own_barrier(worker, lost, post, terms) is none
  })
}

// Article 5 as it's worded: whether someone from `own_shift` is taken to want `one` over `other`.
// It has no answer for two vacancies in one job and shift, and there the roster's order decides.
pub spec fn comes_before(posts: [Post], own_shift: Shift, one: Int, other: Int) -> Bool {
  (a, b) = (posts[one], posts[other])
  if a.slot.job.rate != b.slot.job.rate { return a.slot.job.rate > b.slot.job.rate }
  if (a.slot.shift == own_shift) != (b.slot.shift == own_shift) { return a.slot.shift == own_shift }
  is_earlier = (Int(a.slot.shift), one) < (Int(b.slot.shift), other)
  holder = a.holder else return b.holder is not none or is_earlier
  b.holder is some(colleague) and colleague.outranks(holder)
}

// Sorts posts in article 5's order.
pub fn preference(posts: [Post], own_shift: Shift, to: Size) -> (Int, Bool, Int, Int, Int) {
  post = posts[to]
  (rate, is_other_shift) = (post.slot.job.rate, post.slot.shift != own_shift)
  holder = post.holder else return (-rate, is_other_shift, -1, Int(post.slot.shift), to)
  (-rate, is_other_shift, holder.days, -holder.hired, -holder.lot)
}
