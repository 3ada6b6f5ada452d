// The two counts behind a warning about service: the sheet's, and the file's.
import ./agreement { in_force }
import ./answers { Case }
import ./discrepancies { discrepancies }
import ./roster { case_on_file }
import ./seniority { Tally, tally }
import ./service { Break, Service }
import ./sheet { without_private_leave }

// `unmatched` has the breaks that the other side doesn't.
pub data Side { service: Service, count: Tally, unmatched: List<Break> }
pub data Sums { sheet: Side, file: Side }

// How many more days the sheet has than the file. It's negative if the sheet has fewer.
pub fn Sums.gain(self) -> Int { @sheet.count.days - @file.count.days }

// Returns none unless the warning is about the hire date, the breaks or the days.
pub fn sums_for(case: Case) -> Sums? {
  if discrepancies(case, in_force).all(it => it is :lacks(_)) { return none }

  // The file's private leave is left out too, or it would show as "Only on file".
  given = without_private_leave(case).answers.service
  filed = without_private_leave(case_on_file(case.member)).answers.service
  Sums { sheet: side(given, filed), file: side(filed, given) }
}

fn side(service: Service, other: Service) -> Side {
  unmatched = service.breaks.filter(away => not other.breaks.has(away))
  Side { service, count: tally(service, in_force), unmatched }
}
