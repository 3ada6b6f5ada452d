import ./jobs { Skill }
import ./people { Member, away }
import ./service { Reason }

fn with_breaks(member: Member, breaks: List<Break>) -> Case {
  var case = case_on_file(member)
  case.answers.service = Service(case.answers.service.hired, breaks)
  case
}

const theos_layoff = away(:layoff, "2020-04-06", "2021-01-10")
const danas_leave = away(:personal, "2021-02-01", "2021-06-30")

test "a break is matched only by one with the same reason and the same two dates" {
  changed = each(
    Break { ..theos_layoff, reason: :personal },
    Break { ..theos_layoff, first: theos_layoff.first + 1 },
    Break { ..theos_layoff, last: theos_layoff.last - 1 },
  )
  sums = sums_for(with_breaks(:theo, [changed])) else never
  expect sums.sheet.unmatched == [changed] and sums.file.unmatched == [theos_layoff]
}

test "a break that's in both is matched, though it's on another line and costs less" {
  leave = away(:personal, "2012-01-01", "2012-02-09")
  sums =
    sums_for(with_breaks(:cal, [leave, away(:resigned, "2016-09-01", "2017-05-14")])) else never
  expect sums.sheet.count.deductions == [10, 2769] and sums.file.count.deductions == [2779]
  expect sums.sheet.unmatched == [leave] and sums.file.unmatched.is_empty() and sums.gain() == 0
}

test "the record on file has no sums, whatever qualifications are ticked" (skills: List<Skill>) {
  for member in Member.all {
    var case = case_on_file(member)
    case.answers.skills = skills
    expect sums_for(case) is none
  }
}

test "private leave is in neither sum, and brings up none by itself" {
  leave = away(each(Reason.parental, Reason.medical, Reason.military), "2023-01-01", "2023-12-31")
  expect sums_for(with_breaks(:dana, [danas_leave, leave])) is none
  sums = sums_for(with_breaks(:dana, [leave])) else never
  expect sums.sheet.service.breaks.is_empty() and sums.file.service.breaks == [danas_leave]
  expect sums.gain() == 120 and sums_for(with_breaks(:dana, [])) == sums
}
