// What the page asks a member.
import json { Json }
import ./depot { Limits }
import ./jobs { Outcome, Skill }
import ./people { Member }
import ./service { Service }

// `ranking` names jobs and shifts, and not posts, since a clause can change which post in a job and
// shift is the one that's open. It's empty until the member puts her choices in order. If it
// doesn't name the layoff, as those that older pages saved don't, the layoff comes last.
pub data Answers {
  service: Service,
  skills: List<Skill>,
  limits: Limits,
  ranking: List<Outcome> = [],
}

pub Answers is Json

// The member whose post is cut, and what she has said.
pub data Case { member: Member, answers: Answers }
pub Case is Json

// Ticks or unticks one of `all`. The order is kept, so unticking and ticking again changes nothing.
pub fn ticking<T: Equal + Copy + Owned>(
  all: [T],
  ticked: [T],
  choice: T,
  is_ticked: Bool,
) -> List<T> {
  all.filter(it => if it == choice { is_ticked } else { ticked.has(it) })
}
