import ./agreement { in_force }
import ./calendar { day }
import ./people { away }
import ./service { Reason }

// From March 1, 2023 to the cut there are four years, one of them with a leap day.
fn four_years(breaks: List<Break>, terms: Terms = in_force) -> Tally {
  tally(Service(day("2023-03-01"), breaks), terms)
}

expect four_years([]).days == 1461
expect tally(Service(day("2027-02-28"), []), in_force).days == 1

test "protected leave counts in full" {
  reason = each(Reason.parental, Reason.medical, Reason.military)
  expect four_years([away(reason, "2024-01-01", "2025-12-31")]).days == 1461
}

test "the 31st day of a personal leave is the first that's lost" {
  expect four_years([away(:personal, "2024-01-01", "2024-01-30")]).days == 1461
  expect four_years([away(:personal, "2024-01-01", "2024-01-31")]).days == 1460
}

test "the 91st day of a layoff is the first that's lost, in a leap year too" {
  expect four_years([away(:layoff, "2024-01-01", "2024-03-30")]).days == 1461
  expect four_years([away(:layoff, "2024-01-01", "2024-03-31")]).days == 1460
}

test "resigning starts the count over, and no day is taken off twice" {
  breaks: List<Break> = [
    away(:personal, "2024-01-01", "2024-02-09"),
    away(:resigned, "2026-01-01", "2026-12-31"),
  ]
  expect four_years(breaks) == Tally { since_hire: 1461, deductions: [10, 1392], days: 59 }
  expect four_years(breaks, Terms { return_days: 364 }).days == 59
  expect four_years(breaks, Terms { return_days: 365 }).deductions == [10, 365]
}
