// Divides a member's service into stretches, to draw it.
import ./agreement { Terms }
import ./calendar { cut_day }
import ./seniority { days_kept, starts_over }
import ./service { Service }

pub table Credit | label: Str {
  worked         | "At work"
  kept           | "Away, and counted"
  lost           | "Not counted"
}

pub data Stretch { credit: Credit, days: Int }

// The stretches run from the hire date to the cut, with no gaps.
pub fn stretches(service: Service, terms: Terms) -> List<Stretch> {
  var found = List<Stretch>(), back: Int = service.hired
  for away in service.breaks {
    found.push(Stretch { credit: :worked, days: away.first - back })
    if starts_over(away, terms) {
      for edit earlier in found { earlier.credit = :lost }
    }

    kept = days_kept(away, terms)
    found.push(Stretch { credit: :kept, days: kept })
    found.push(Stretch { credit: :lost, days: away.length() - kept })
    back = away.last + 1
  }

  found.push(Stretch { credit: :worked, days: cut_day - back })
  found.filter(stretch => stretch.days > 0)
}
