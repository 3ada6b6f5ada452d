// Small depots for the tests of the rules.
import ./agreement { Terms, in_force }
import ./depot { Depot, Limits, Post, Worker }
import ./jobs { Cents, Job, Shift, Skill, Slot }

// Someone who can do every job and would accept any, unless the test says otherwise.
pub fn worker(
  days: Int,
  lot: Int? = none,
  skills: [Skill] = Skill.all,
  limits: Limits = anything,
) -> Worker {
  Worker { name: "W{days}", lot: lot else days, hired: 0, days, skills, limits }
}

pub const anything = Limits { shifts: Shift.all }

pub fn post(job: Job, shift: Shift, holder: Worker? = none) -> Post {
  Post { slot: Slot { job, shift }, holder }
}

pub fn cut(gone: Post) -> Post { Post { ..gone, is_cut: true } }

pub fn depot_of(posts: List<Post>, terms: Terms = in_force) -> Depot {
  Depot.of(posts, terms) else panic("someone holds two posts")
}

// With so few values, ties and shared jobs are common.
pub type Few = Int where 0 <= it <= 2

// A drawn post, and whoever holds it.
pub data Sketch {
  job: Few,
  shift: Few,
  days: Few,
  hired: Few,
  is_vacant: Bool,
  lacks: Skill,
  refuses: Shift?,
}

pub fn sketched_slot(job: Few, shift: Few) -> Slot {
  Slot { job: [Job.welder, Job.tire_fitter, Job.cleaner][job], shift: Shift.all[shift] }
}

pub fn sketched_post(sketch: Sketch, lot: Int, lowest_pay: Cents = 0) -> Post {
  limits = Limits { shifts: Shift.all.filter(shift => shift != sketch.refuses), lowest_pay }
  skills = Skill.all.filter(skill => skill != sketch.lacks)
  holder = Worker {
    ..worker(sketch.days, lot: lot, skills: skills, limits: limits),
    hired: sketch.hired,
  }

  Post {
    slot: sketched_slot(sketch.job, sketch.shift),
    holder: if sketch.is_vacant { none } else { holder },
  }
}
