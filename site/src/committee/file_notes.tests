import test_tabs { BrowserTab, css, open_tab }
import ../helpers {
  add_break, as_member, copied_address, correct_break, correct_hire_date, having_answered,
  remove_danas_leave, times_said, toggle,
}
import ../round/helpers as round { accept_danas, dana, headlines }
import ../rules/jobs { Skill }
import ../rules/people { Member }
import ../rules/roster { case_on_file }

with test_tabs

// One sum's heading, and then its lines.
fn sum_lines(tab: BrowserTab, position: Int) -> List<Text> {
  sum = ".sums .headed:nth-child({position})"
  (labels, figures) = (tab.texts(css("{sum} dt")), tab.texts(css("{sum} dd")))
  tab.texts(css("{sum} h4")) + List.filled_by(labels.size, at => "{labels[at]}: {figures[at]}")
}

// All that's under the warning, from top to bottom.
fn shown(tab: BrowserTab) -> List<Text> {
  tab.texts(css(".basis")) + sum_lines(tab, 1) + sum_lines(tab, 2) + tab.texts(css(".difference"))
}

const basis = "Both sums are under today's agreement."

const cals_sums: List<Text> = [
  basis,
  "On the sheet",
  "Oct 5, 2009 to Feb 28, 2027: 6,356",
  "Layoff, Sep 1, 2016 to May 14, 2017 Only on the sheet: −166",
  "Days of seniority: 6,190",
  "On file",
  "Oct 5, 2009 to Feb 28, 2027: 6,356",
  "Resigned and rehired, Sep 1, 2016 to May 14, 2017 Only on file: −2,779",
  "Days of seniority: 3,577",
  "The sheet has 2,613 more days than the file.",
]

const cals_warning = "For the committee to check: the union's file shows different breaks in service; 3,577 days of seniority."

// Cal's own sheet, once he has said that his resignation was a layoff.
fn cal_laid_off() -> BrowserTab {
  tab = as_member("cal")
  correct_break(tab, "Sep 1, 2016", "Layoff", "2016-09-01", "2017-05-14")
  tab.click("Committee")
  tab
}

test "Cal's layoff is set against his resignation, on his own sheet and by his link" {
  cal = cal_laid_off()
  for tab in [cal, open_tab(copied_address(cal), browser: "steward")] {
    expect shown(tab) == cals_sums and tab.texts(css(".alert.warning")) == [cals_warning]
    for clause in ["Bridge a resignation", "Count more of a layoff"] { tab.click(clause) }
    expect shown(tab) == cals_sums
  }
}

test "a layoff with another last day is marked in both sums" {
  tab = as_member("theo")
  correct_break(tab, "Apr 6, 2020", "Layoff", "2020-04-06", "2020-10-10")
  tab.click("Committee")
  expect shown(tab) == [
    basis,
    "On the sheet",
    "Jun 3, 2019 to Feb 28, 2027: 2,828",
    "Layoff, Apr 6, 2020 to Oct 10, 2020 Only on the sheet: −98",
    "Days of seniority: 2,730",
    "On file",
    "Jun 3, 2019 to Feb 28, 2027: 2,828",
    "Layoff, Apr 6, 2020 to Jan 10, 2021 Only on file: −190",
    "Days of seniority: 2,638",
    "The sheet has 92 more days than the file.",
  ]
}

const theo_on_file: List<Text> = [
  "On file",
  "Jun 3, 2019 to Feb 28, 2027: 2,828",
  "Layoff, Apr 6, 2020 to Jan 10, 2021: −190",
  "Days of seniority: 2,638",
]

test "another hire date marks no break" {
  tab = as_member("theo")
  correct_hire_date(tab, "2019-03-04")
  tab.click("Committee")
  expect sum_lines(tab, 1) == [
    "On the sheet",
    "Mar 4, 2019 to Feb 28, 2027: 2,919",
    "Layoff, Apr 6, 2020 to Jan 10, 2021: −190",
    "Days of seniority: 2,729",
  ]
  expect sum_lines(tab, 2) == theo_on_file
  expect tab.is_visible("The sheet has 91 more days than the file.")
}

test "a resignation costs the days that an earlier break had left" {
  tab = as_member("theo")
  add_break(tab, "Resigned and rehired", "2022-03-01", "2022-03-31")
  tab.click("Committee")
  expect sum_lines(tab, 1) == [
    "On the sheet",
    "Jun 3, 2019 to Feb 28, 2027: 2,828",
    "Layoff, Apr 6, 2020 to Jan 10, 2021: −190",
    "Resigned and rehired, Mar 1, 2022 to Mar 31, 2022 Only on the sheet: −843",
    "Days of seniority: 1,795",
  ]
  expect sum_lines(tab, 2) == theo_on_file
  expect tab.is_visible("The sheet has 843 fewer days than the file.")
}

test "a leave that costs nothing has its line, and one day more costs one" {
  tab = as_member("marek")
  add_break(tab, "Personal leave", "2022-06-01", "2022-06-30")
  tab.click("Committee")
  expect shown(tab) == [
    basis,
    "On the sheet",
    "Nov 25, 2013 to Feb 28, 2027: 4,844",
    "Personal leave, Jun 1, 2022 to Jun 30, 2022 Only on the sheet: 0",
    "Days of seniority: 4,844",
    "On file",
    "Nov 25, 2013 to Feb 28, 2027: 4,844",
    "Days of seniority: 4,844",
    "Both come to the same days.",
  ]
  correct_break(tab, "Jun 1, 2022", "Personal leave", "2022-06-01", "2022-07-01")
  tab.click("Committee")
  expect sum_lines(tab, 1)[2..] == [
    "Personal leave, Jun 1, 2022 to Jul 1, 2022 Only on the sheet: −1",
    "Days of seniority: 4,843",
  ]
  expect tab.is_visible("The sheet has 1 fewer day than the file.")
}

test "a warning about a qualification has no sums, and nor has a sheet with no warning" {
  (theo, cal) = (as_member("theo"), as_member("cal"))
  for label in ["Limits", "Inventory training"] { theo.click(label) }
  for tab in [theo, cal] {
    for label in ["Committee", "Add to the round"] { tab.click(label) }
  }

  for screen in ["Committee", "Round"] {
    for tab in [theo, cal] { tab.click(screen) }
    expect theo.texts(css(".alert"))
      == ["For the committee to check: the union's file shows no inventory training."]
    expect cal.count(css(".alert")) == 0 and shown(theo).is_empty() and shown(cal).is_empty()
  }
}

const accept_cals = "Accept the corrections on Cal's sheet"

// The committee's tab, in which Cal's link is open.
fn received() -> BrowserTab { open_tab(copied_address(cal_laid_off())) }

fn open_in_round(tab: BrowserTab) {
  for label in ["Add to the round", "Round", "Tire fitter, days (Cal)"] { tab.click(label) }
}

fn days_in_turn(tab: BrowserTab) -> Text { tab.texts(css(".lost"))[0].cut(' ').0 }

test "in Round, the switch and a clause change Cal's turn, and neither changes his sums" {
  tab = received()
  open_in_round(tab)
  expect shown(tab) == cals_sums and days_in_turn(tab) == "3,577"
  tab.click(accept_cals)
  expect shown(tab) == cals_sums and days_in_turn(tab) == "6,190"
  for label in [accept_cals, "Bridge a resignation"] { tab.click(label) }
  expect shown(tab) == cals_sums and days_in_turn(tab) == "6,100"
}

test "the sums in Round follow a sheet that another tab replaces" {
  (tab, cal) = (received(), open_tab("/", browser: "cal"))
  open_in_round(tab)
  correct_break(cal, "Sep 1, 2016", "Personal leave", "2016-09-01", "2017-05-14")
  open_tab(copied_address(cal)).click("Add to the round")
  expect sum_lines(tab, 1)[2..] == [
    "Personal leave, Sep 1, 2016 to May 14, 2017 Only on the sheet: −226",
    "Days of seniority: 6,130",
  ]
  expect tab.is_visible("The sheet has 2,553 more days than the file.")
}

test "the sums print, on a sheet and in Round with the switch off or on" {
  set_time_limit(2m)
  tab = received()
  for label in ["Add to the round", "Round", accept_cals] {
    tab.click(label)
    tab.set_printing(true)
    expect shown(tab) == cals_sums and tab.is_visible("On file")
    tab.set_printing(false)
  }
}

const sheets_sum = css(".headed:first-child")
const files_sum = css(".headed:last-child")

test "the sums are side by side on a wide sheet, and one above the other on a phone" {
  set_time_limit(2m)
  tab = received()
  tab.resize(1200, 740)
  expect tab.bounding_box(sheets_sum).y == tab.bounding_box(files_sum).y
  tab.resize(360, 740)
  expect_stacked(tab)
  open_in_round(tab)
  expect_stacked(tab)
}

fn expect_stacked(tab: BrowserTab) {
  (upper, lower) = (tab.bounding_box(sheets_sum), tab.bounding_box(files_sum))
  expect shown(tab) == cals_sums and upper.y + upper.height <= lower.y
  expect [upper, lower].all(it => it.x >= 0.0 and it.x + it.width <= 360.0)
  expect [sheets_sum, files_sum, css("html")].all(it => not tab.overflows_horizontally(it))
}

// On file, Dana has a parental leave too.
test "private leave is in neither sum, on her own sheet, by her link or in Round" {
  hers = as_member("dana")
  remove_danas_leave(hers)
  add_break(
    hers,
    each("Parental leave", "Medical leave", "Military leave"),
    "2021-02-01",
    "2021-06-30",
  )
  expected: List<Text> = [
    basis,
    "On the sheet",
    "Sep 9, 2013 to Feb 28, 2027: 4,921",
    "Days of seniority: 4,921",
    "On file",
    "Sep 9, 2013 to Feb 28, 2027: 4,921",
    "Personal leave, Feb 1, 2021 to Jun 30, 2021 Only on file: −120",
    "Days of seniority: 4,801",
    "The sheet has 120 more days than the file.",
  ]
  steward = open_tab(copied_address(hers))
  expect shown(hers) == expected and shown(steward) == expected
  for label in ["Add to the round", "Round"] { steward.click(label) }
  expect shown(steward) == expected
}

const no_inventory = "On file, but not on this sheet: Inventory training."

test "a dropped qualification is named on her sheet, her link, Round and paper, and doesn't count" {
  set_time_limit(2m)
  hers = as_member("dana")
  toggle(hers, "Inventory training")
  (steward, tab) = (open_tab(copied_address(hers)), open_tab("/?step=round"))
  steward.click("Add to the round")
  for label in [dana, "Fill vacancies first"] { tab.click(label) }
  expect headlines(tab)[0] == "Dana takes Tire fitter, days, and bumps Cal."
  expect tab.count(css(".sheets input")) == 0
  for it in [hers, steward, tab] {
    expect it.is_visible(no_inventory) and it.count(css(".alert.warning, .sums")) == 0
    it.set_printing(true)
    expect it.is_visible(no_inventory)
  }
}

test "dropped qualifications are named after the warning, whether its switch is off or on" {
  hers = open_tab("/")
  for skill in ["Inventory training", "Bus license", "High-voltage license"] { toggle(hers, skill) }
  expected: List<Text> = [
    "For the committee to check: the union's file shows no high-voltage license.",
    "On file, but not on this sheet: Bus license, Inventory training.",
  ]
  for label in ["Committee", "Add to the round", "Round", accept_danas] {
    hers.click(label)
    expect hers.texts(css(".alert")) == expected and hers.count(css(".sums")) == 0
  }

  expect hers.is_checked(accept_danas)
}

test "Round has the warning, the sums, the difference, a dropped qualification and the switch" {
  set_time_limit(2m)
  tab = open_tab("/")
  remove_danas_leave(tab)
  toggle(tab, "Bus license")
  for label in ["Committee", "Add to the round", "Round"] { tab.click(label) }
  parts = [".alert.warning", ".headed h4", ".difference", ".alert:not(.warning)", "label"]
  expect tab.texts(css(parts.map(it => ".sheets {it}").join(", "))) == [
    "For the committee to check: the union's file shows different breaks in service; 4,801 days of seniority.",
    "On the sheet",
    "On file",
    "The sheet has 120 more days than the file.",
    "On file, but not on this sheet: Bus license.",
    "Accept the corrections",
  ]
}

test "each qualification on which a sheet and the file differ is named once, and no other" (
  member: Member,
  ticked: List<Skill>,
) {
  set_time_limit(5m)
  var case = case_on_file(member)
  case.answers.skills = Skill.all.filter(it => ticked.has(it))
  tab = having_answered(case, "committee")
  for label in ["Add to the round", "Round"] {
    tab.click(label)
    said = tab.texts(css(".alert")).join(" ")
    for skill in Skill.all {
      expect times_said(said, skill.label) == Int(ticked.has(skill) != member.skills.has(skill))
    }
  }

  // Only one that she has added needs the committee's acceptance.
  expect tab.count(css(".sheets input")) == Int(ticked.any(it => not member.skills.has(it)))
}
