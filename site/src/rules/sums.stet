// The two counts behind a warning about service: the sheet's, and the file's.
import ./agreement { in_force }
import ./answers { Case }
import ./calendar { cut_day }
import ./discrepancies { has_filed_service }
import ./links { is_private, is_public_part }
import ./people { staffing }
import ./roster { case_on_file, days_of }
import ./round { Round }
import ./seniority { Tally, days_counted, tally }
import ./service { Break, Service }

// `unmatched` has the breaks that the other sum doesn't.
pub data MarkedSum { service: Service, count: Tally, unmatched: List<Break> }
pub data Sums { sheet: MarkedSum, file: MarkedSum }

// How many more days the sheet has than the file. It's negative if the sheet has fewer.
pub fn Sums.gain(self) -> Int { @sheet.count.days - @file.count.days }

// Whether the sum has this record's hire date, and its breaks but for private leave.
spec fn MarkedSum.is_for(self, record: Service) -> Bool {
  @service.hired == record.hired
    and @service.breaks == record.breaks.filter(away => not is_private(away))
}

// Whether each line leaves the days that the calendar gives, with the breaks down to that line.
spec fn MarkedSum.adds_up(self) -> Bool {
  (hired, breaks, costs) = (@service.hired, @service.breaks, @count.deductions)
  @count.since_hire == cut_day - hired
    and costs.size == breaks.size
    and @count.days == @count.since_hire - costs.sum()
    and every done in 0..=breaks.size {
      @count.since_hire - costs[..done].sum()
        == days_counted(hired, cut_day, breaks[..done], in_force)
    }
}

spec fn MarkedSum.is_marked_against(self, other: MarkedSum) -> Bool {
  every away in @service.breaks {
    @unmatched.has(away) == not any it in other.service.breaks {
      it.reason == away.reason and it.first == away.first and it.last == away.last
    }
  }
}

// Returns none unless the warning is about the hire date, the breaks or the days.
pub fn sums_for(case: Case) -> Sums? {
  claim (result is none) == has_filed_service(case)
  claim if result is some(Sums { sheet, file }) {
    sheet.is_for(case.answers.service) and file.is_for(case_on_file(case.member).answers.service)
  }

  claim if result is some(Sums { sheet, file }) { sheet.adds_up() and file.adds_up() }
  claim if result is some(Sums { sheet, file }) {
    sheet.is_marked_against(file) and file.is_marked_against(sheet)
  }

  // Leaving out private leave changes neither count.
  claim if result is some(Sums { sheet, file }) {
    sheet.count.days == days_of(case.member, case, in_force)
      and file.count.days == days_of(case.member, case_on_file(case.member), in_force)
  }

  // The file's private leave is left out too, or it would show as "Only on file".
  given = case.answers.service.public_part()
  filed = case_on_file(case.member).answers.service.public_part()
  if given == filed { return none }
  Sums { sheet: marked_sum(given, filed), file: marked_sum(filed, given) }
}

fn marked_sum(service: Service, other: Service) -> MarkedSum {
  unmatched = service.breaks.filter(away => not other.breaks.has(away))
  MarkedSum { service, count: tally(service, in_force), unmatched }
}

// The committee is never shown one count while the round goes by another.
pub proof fn sums_end_in_the_rounds_days(round: Round, case: Case, post: Size) {
  require round.has(case) and post < staffing.size and staffing[post].1 == case.member
  claim if sums_for(case) is some(Sums { sheet, file }) {
    is_accepted = round.sheets.get(case.member)?.is_accepted == true
    round.settled(in_force).depot.posts[post].holder?.days
      == if is_accepted { sheet.count.days } else { file.count.days }
  }
}

// Her sums are those that she'd have if she had never taken private leave, as her link's are.
pub proof fn sums_hide_private_leave(case: Case, never_away: Case) {
  require is_public_part(never_away, case)
  claim sums_for(case) == sums_for(never_away)
}
