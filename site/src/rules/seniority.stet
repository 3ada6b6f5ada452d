// Counts seniority in exact days (articles 1 and 2).
import ./agreement { Terms }
import ./calendar { cut_day }
import ./service { Break, Service }

// `deductions` has what each break cost, in the order of the breaks.
pub data Tally { since_hire: Int, deductions: List<Int>, days: Int }

// Whether a break cancels all the service before it.
pub fn starts_over(away: Break, terms: Terms) -> Bool {
  away.reason == :resigned and away.length() > terms.return_days
}

// How many days at the start of a break still count as service.
pub fn days_kept(away: Break, terms: Terms) -> Int {
  match away.reason {
    :personal => min(away.length(), terms.personal_leave_days)
    :layoff => min(away.length(), terms.layoff_days)
    :resigned => 0
    :parental | :medical | :military => away.length()
  }
}

// The agreement's own wording, for one day. It shares nothing with the code that it checks.
spec fn forfeits(away: Break, day: Int, terms: Terms) -> Bool {
  match away.reason {
    :personal => away.first + terms.personal_leave_days <= day <= away.last
    :layoff => away.first + terms.layoff_days <= day <= away.last
    :resigned =>
      day <= away.last and (day >= away.first or away.last - away.first >= terms.return_days)
    :parental | :medical | :military => false
  }
}

// Goes through the calendar a day at a time, and counts the days that no break forfeits.
pub spec fn days_counted(from: Int, until: Int, breaks: [Break], terms: Terms) -> Int {
  claim 0 <= result <= max(0, until - from)
  decreases max(0, until - from)

  if until <= from { return 0 }
  is_lost = breaks.any(away => forfeits(away, until - 1, terms))
  days_counted(from, until - 1, breaks, terms) + if is_lost { 0 } else { 1 }
}

pub fn tally(service: Service, terms: Terms) -> Tally {
  claim result.days == days_counted(service.hired, cut_day, service.breaks, terms)

  // The sum that the member is shown adds up.
  claim result.since_hire == cut_day - service.hired
  claim result.days == result.since_hire - result.deductions.sum()
  claim result.deductions.size == service.breaks.size

  // It adds up line by line too: each break costs just the days that it newly forfeits.
  claim every done in 0..=service.breaks.size {
    result.since_hire - result.deductions[..done].sum()
      == days_counted(service.hired, cut_day, service.breaks[..done], terms)
  }

  // Nobody is left owing days, and protected leave never costs one.
  claim 0 <= result.days <= result.since_hire
  claim every at, away in service.breaks {
    if away.reason.is_protected { result.deductions[at] == 0 }
  }

  proof later_days_count(service.hired, service.hired, cut_day, service.breaks[..0], terms)
  var deductions = List<Int>()
  for at, away in service.breaks {
    invariant days_counted(service.hired, cut_day, service.breaks[..at], terms)
      == cut_day - service.hired - deductions.sum()

    proof later_days_count(service.hired, away.last + 1, cut_day, service.breaks[..at], terms)
    proof later_days_count(service.hired, away.last + 1, cut_day, service.breaks[..at + 1], terms)
    proof one_more_break(service.hired, away.last + 1, service.breaks[..at + 1], terms)

    deductions.push(
      if starts_over(away, terms) {
        away.last + 1 - service.hired - deductions.sum()
      } else {
        away.length() - days_kept(away, terms)
      }
    )
  }

  since_hire = cut_day - service.hired
  Tally { since_hire, days: since_hire - deductions.sum(), deductions }
}

// Once the breaks are over, every day counts.
proof fn later_days_count(hired: Int, back: Int, until: Int, breaks: [Break], terms: Terms) {
  require hired <= back <= until and every away in breaks { away.last < back }
  claim days_counted(hired, until, breaks, terms)
    == days_counted(hired, back, breaks, terms) + until - back
  decreases until - back

  if until > back { later_days_count(hired, back, until - 1, breaks, terms) }
}

// Says what the last of the breaks does to the count, up to any day before the return from it.
proof fn one_more_break(hired: Int, until: Int, breaks: [Break], terms: Terms) {
  require breaks.size > 0

  spec away = breaks[breaks.size - 1]
  spec earlier = breaks[..breaks.size - 1]

  require hired <= away.first and until <= away.last + 1
  require every other in earlier { other.last < away.first }

  claim days_counted(hired, until, breaks, terms)
    == if starts_over(away, terms) {
      0
    } else {
      days_counted(hired, until, earlier, terms)
        - max(0, until - away.first - days_kept(away, terms))
    }

  decreases max(0, until - hired)

  if until > hired { one_more_break(hired, until - 1, breaks, terms) }
}
