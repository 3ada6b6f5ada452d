// Small depots for the tests of the rules.
import ./agreement { Terms, in_force }
import ./depot { Depot, Limits, Post, Worker }
import ./jobs { Job, Shift, Skill, Slot }

// Someone who can do every job and would accept any, unless the test says otherwise.
pub fn worker(
  days: Int,
  lot: Int? = none,
  skills: [Skill] = Skill.all,
  limits: Limits = anything,
) -> Worker {
  Worker { name: "W{days}", lot: lot else days, hired: 0, days, skills, limits }
}

pub const anything = Limits { shifts: Shift.all }

pub fn post(job: Job, shift: Shift, holder: Worker? = none) -> Post {
  Post { slot: Slot { job, shift }, holder }
}

pub fn cut(gone: Post) -> Post { Post { ..gone, is_cut: true } }

pub fn depot_of(posts: List<Post>, terms: Terms = in_force) -> Depot {
  Depot.of(posts, terms) else panic("someone holds two posts")
}
