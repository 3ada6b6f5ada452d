import test_tabs { css, open_tab }
import ../helpers {
  as_member, correct_break, correct_hire_date, having_answered, move_to, remove_danas_leave, toggle,
}
import ../rules/answers { Case, ticking }
import ../rules/jobs { Outcome, Shift, Skill }
import ../rules/people { Member }
import ../rules/service { Service }

with test_tabs

test "the roster lists everyone by seniority, with the member's own answers" {
  tab = open_tab("/?step=limits")
  tab.click("Nights")
  tab.click("Roster")
  expect tab.texts(css("tbody td:nth-child(4)")).join(" ")
    == "11,249 10,059 8,638 7,987 7,693 6,979 5,929 4,844 4,801 4,801 4,277 3,801 "
      + "3,612 3,577 3,276 2,723 2,660 2,638 2,037 1,757 1,323 1,113 511 511"
  tab.type("Search the roster", "Okafor")
  expect tab.texts(css("tbody td")) == [
    "9",
    "Dana Okafor (you)",
    "Welder, days",
    "4,801",
    "Sep 9, 2013",
    "41",
    "Diesel certificate, Welding ticket, Bus license, Forklift permit, Inventory training",
    "Any shift, at $25.00 or more",
  ]
}

const not_the_files =
  "Dana's line follows the answers given here. The union's file has 4,801 days, number 9 of 24."

test "her own count is said not to be the file's, above the list and on paper" {
  set_time_limit(2m)
  tab = open_tab("/")
  remove_danas_leave(tab)
  tab.click("Roster")
  expect tab.texts(css("tr:has(.you) td"))[..4]
    == ["8", "Dana Okafor (you)", "Welder, days", "4,921"]
  for is_printing in [false, true] {
    tab.set_printing(is_printing)
    expect tab.is_visible(not_the_files)
    expect tab.bounding_box(css(".alert")).y < tab.bounding_box(css("table")).y
  }
}

test "another shift is a difference too, but a ranking or private leave isn't" {
  set_time_limit(2m)
  tab = open_tab("/?step=roster")
  expect not tab.is_visible(not_the_files)
  tab.click("Options")
  move_to(tab, "Tire fitter, days", 1)
  for label in ["Service", "Remove the break from May 2, 2016", "Roster"] { tab.click(label) }
  expect not tab.is_visible(not_the_files)
  toggle(tab, "Nights")
  tab.click("Roster")
  expect tab.is_visible(not_the_files)
}

test "a lowest pay is a difference too, and the sentence has the reader's own name and count" {
  tab = as_member("walt")
  tab.click("Limits")
  tab.type("Lowest hourly pay", "3000")
  tab.click("Roster")
  expect tab.texts(css(".alert")) == [
    "Walt's line follows the answers given here. The union's file has 11,249 days, number 1 of 24.",
  ]
}

test "two corrections that cancel out are still pointed out, on Roster and on her sheet" {
  set_time_limit(2m)
  tab = open_tab("/")
  correct_hire_date(tab, "2013-09-08")
  correct_break(tab, "Feb 1, 2021", "Personal leave", "2021-02-01", "2021-07-01")
  tab.click("Committee")
  expect tab.texts(css(".alert")) == [
    "For the committee to check: the union's file shows a hire date of Sep 9, 2013; different breaks in service.",
  ]
  expect tab.is_visible("Both come to the same days.")
  tab.click("Roster")
  expect tab.texts(css("tr:has(.you) td"))[..4]
    == ["9", "Dana Okafor (you)", "Welder, days", "4,801"]
  expect tab.is_visible(not_the_files)
}

// The last two needn't show in her line, and nor need one that puts back what's on file.
type Change =
  | hired_earlier(u8)
  | skill(Skill, Bool)
  | shift(Shift, Bool)
  | lowest_pay(u8)
  | no_first_break
  | rank(List<Outcome>)

fn changed(member: Member, changes: [Change]) -> Case {
  var given = case_on_file(member).answers
  for change in changes {
    (hired, breaks) = (given.service.hired, copy given.service.breaks)
    match change {
      :hired_earlier(days) => given.service = Service(hired - days, breaks)
      :skill(it, is_held) => given.skills = ticking(Skill.all, given.skills, it, is_held)
      :shift(it, is_on) => given.limits.shifts = ticking(Shift.all, given.limits.shifts, it, is_on)
      :lowest_pay(dimes) => given.limits.lowest_pay = 10 * Int(dimes)
      :no_first_break => given.service = given.service.exchanging(breaks.first(), none)
      :rank(ranking) => given.ranking = ranking
    }
  }

  Case { member, answers: given }
}

test "Roster gives the file's count exactly when what it lists isn't the file's" (
  member: Member,
  first: Change,
  second: Change?,
) {
  set_time_limit(5m)
  tab = having_answered(case_on_file(member), "roster")
  (on_file, line) = (tab.texts(css("td")), tab.texts(css("tr:has(.you) td")))
  tab.close()
  hers = having_answered(changed(member, [first, second else first]), "roster")
  notice = "{member.first_name()}'s line follows the answers given here. "
    + "The union's file has {line[3]} days, number {line[0]} of 24."
  expect hers.is_visible(notice) == (hers.texts(css("td")) != on_file)
  expect hers.has_text(css("main"), "union's file") == hers.is_visible(notice)
}
