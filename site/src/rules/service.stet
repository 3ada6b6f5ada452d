// A member's record of service: when they were hired, and when they were away.
import json { Json }
import ./calendar { Day, cut_day, opening_day }

pub table Reason | label: Str             | is_protected: Bool {
  personal       | "Personal leave"       | false
  layoff         | "Layoff"               | false
  resigned       | "Resigned and rehired" | false
  parental       | "Parental leave"       | true
  medical        | "Medical leave"        | true
  military       | "Military leave"       | true
}

// `first` and `last` are both days away.
pub data Break { reason: Reason, first: Day, last: Day }

pub fn Break.length(self) -> Int { @last - @first + 1 }

// Two breaks for one reason need a day between them. Otherwise a long leave could be entered in
// pieces, and each piece would earn its own allowance.
fn Break.is_clear_before(self, later: Break) -> Bool {
  @last + (if @reason == later.reason { 1 } else { 0 }) < later.first
}

pub type Service { pub readonly hired: Day, pub readonly breaks: List<Break> }
  claim opening_day <= @hired < cut_day
  claim every away in @breaks { @hired < away.first <= away.last < cut_day }
  // The breaks are in order, and no day is in two of them.
  // allow(slow-guard): a working life has a handful of breaks.
  claim every later in 0..@breaks.size {
    every earlier in 0..later { @breaks[earlier].is_clear_before(@breaks[later]) }
  }

pub Service is Json

pub type Mistake =
  | hired_before_opening
  | hired_after_cut
  | ends_before_start
  | starts_before_hire(Break)
  | ends_after_cut
  | overlaps(Break, Break)
  | no_such_break

// Whether two breaks share a day, or are really one because they touch and have the same reason.
spec fn clash(a: Break, b: Break) -> Bool {
  days_between = max(a.first, b.first) - min(a.last, b.last) - 1
  days_between < 0 or (days_between == 0 and a.reason == b.reason)
}

spec fn is_sound(hired: Int, breaks: [Break]) -> Bool {
  are_in_service = every away in breaks { hired < away.first <= away.last < cut_day }
  opening_day <= hired < cut_day and are_in_service and every later in 0..breaks.size {
    every earlier in 0..later { not clash(breaks[earlier], breaks[later]) }
  }
}

// The breaks may be in any order.
pub fn Service.new(hired: Day, take breaks: List<Break>) -> Service {
  claim succeeds == is_sound(hired, old breaks)
  claim if succeeds {
    result.hired == hired and is_permutation(result.breaks, old breaks)
  }

  if hired < opening_day { fail Mistake.hired_before_opening }
  if hired >= cut_day { fail Mistake.hired_after_cut }
  breaks.sort_by(away => away.first)
  for away in breaks {
    if away.last < away.first { fail Mistake.ends_before_start }
    if away.first <= hired { fail Mistake.starts_before_hire(away) }
    if away.last >= cut_day { fail Mistake.ends_after_cut }
  }

  for at, later in breaks {
    if breaks[..at].first_where(away => not away.is_clear_before(later)) is some(earlier) {
      fail Mistake.overlaps(earlier, later)
    }
  }

  Service { hired, breaks }
}

// Parental, medical and military leave never cost a day, so the committee needn't hear of them.
pub fn Service.public_part(self) -> Service {
  Service { hired: @hired, breaks: @breaks.filter(away => not away.reason.is_protected) }
}

// The same record with one break taken out, another put in, or both.
pub fn Service.exchanging(self, removed: Break?, added: Break?) -> Service {
  // A correction never adds a break: whatever it replaces was there, and is gone.
  claim if succeeds {
    result.breaks.size + (if removed is none { 0 } else { 1 })
      == @breaks.size + (if added is none { 0 } else { 1 })
  }

  claim if succeeds {
    result.hired == @hired and every away: Break {
      result.breaks.has(away) == (away == added or (@breaks.has(away) and away != removed))
    }
  }

  var breaks = copy @breaks
  if removed is some(away) {
    _ = breaks.remove(breaks.find(away) else fail Mistake.no_such_break)
  }

  if added is some(away) { breaks.push(away) }
  Service(@hired, breaks)
}
