// The answers that bear on other people's rights, and that differ from the union's file.
import ./agreement { Terms, in_force }
import ./answers { Case }
import ./calendar { Day }
import ./jobs { Skill }
import ./links { is_private }
import ./lists { once_each }
import ./roster { case_on_file, days_of }
import ./seniority { tally }
import ./service { Service }

// A date or a count is the one that the file shows.
pub type Discrepancy = hired(Day) | other_breaks | days(Int) | proposed_days(Int) | lacks(Skill)

// Whether the committee is told the file's count under these terms, if hers isn't the same.
spec fn tells_count(found: [Discrepancy], case: Case, terms: Terms) -> Bool {
  filed = days_of(case.member, case_on_file(case.member), terms)
  days_of(case.member, case, terms) == filed
    or found.has(:days(filed))
    or found.has(:proposed_days(filed))
}

// Whether she gives the file's hire date and breaks, leaving private leave aside.
pub spec fn has_filed_service(case: Case) -> Bool {
  (given, filed) = (case.answers.service, case_on_file(case.member).answers.service)
  given.hired == filed.hired
    and given.breaks.filter(away => not is_private(away))
      == filed.breaks.filter(away => not is_private(away))
}

pub fn discrepancies(case: Case, proposed: Terms) -> List<Discrepancy> {
  spec filed = case_on_file(case.member)

  claim tells_count(result, case, in_force) and tells_count(result, case, proposed)
  claim result.has(:hired(filed.answers.service.hired))
    == (case.answers.service.hired != filed.answers.service.hired)
  claim every skill: Skill {
    result.has(:lacks(skill))
      == (case.answers.skills.has(skill) and not filed.answers.skills.has(skill))
  }

  // Nothing is said twice, even if a link that was made by hand repeats it.
  claim every later in 0..result.size {
    every earlier in 0..later { result[earlier] != result[later] }
  }

  claim has_filed_service(case) == every it in result { it is :lacks(_) }

  // The sheet says what every clause would do. If it has no warning, none can gain her a day.
  claim every terms: Terms {
    if result.is_empty() {
      days_of(case.member, case, terms) == days_of(case.member, filed, terms)
    }
  }

  (given, on_file) = (case.answers, case_on_file(case.member).answers)
  var found = List<Discrepancy>()
  if given.service.hired != on_file.service.hired { found.push(:hired(on_file.service.hired)) }

  // Two records can have the same count under these terms, and differ under others. A warning about
  // private leave would give it away.
  if given.service.public_part().breaks != on_file.service.public_part().breaks {
    found.push(:other_breaks)
  }

  today = counts(given.service, on_file.service, in_force)
  amended = counts(given.service, on_file.service, proposed)
  if today.sheet != today.file { found.push(:days(today.file)) }
  if amended.sheet != amended.file and amended != today { found.push(:proposed_days(amended.file)) }

  // The same hire date and breaks come to the same days, so nothing has been found yet.
  proof same_service_same_days(case, in_force)
  proof same_service_same_days(case, proposed)

  unbacked = once_each(given.skills).filter(skill => not on_file.skills.has(skill))
  found + unbacked.map(skill => Discrepancy.lacks(skill))
}

// Her days of seniority by each of the two records.
data Counts { sheet: Int, file: Int }

fn counts(sheet: Service, file: Service, terms: Terms) -> Counts {
  Counts { sheet: tally(sheet, terms).days, file: tally(file, terms).days }
}

// Private leave never costs a day, so it makes no difference which of the two records has any.
proof fn same_service_same_days(case: Case, terms: Terms) {
  spec filed = case_on_file(case.member)

  claim if has_filed_service(case) {
    days_of(case.member, case, terms) == days_of(case.member, filed, terms)
  }
}
