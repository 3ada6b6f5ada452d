import test_tabs { BrowserTab, css, open_tab }
import ../helpers { add_break, as_member, copied_address, correct_break }

with test_tabs

// One sum's heading, and then its lines.
fn sum_lines(tab: BrowserTab, position: Int) -> List<Text> {
  sum = ".sums .headed:nth-child({position})"
  (labels, figures) = (tab.texts(css("{sum} dt")), tab.texts(css("{sum} dd")))
  tab.texts(css("{sum} h4")) + List.filled_by(labels.size, at => "{labels[at]}: {figures[at]}")
}

// All that's under the warning, from top to bottom.
fn shown(tab: BrowserTab) -> List<Text> {
  tab.texts(css(".basis")) + sum_lines(tab, 1) + sum_lines(tab, 2) + tab.texts(css(".difference"))
}

const basis = "Both sums are under today's agreement."

const cals_sums: List<Text> = [
  basis,
  "On the sheet",
  "Oct 5, 2009 to Feb 28, 2027: 6,356",
  "Layoff, Sep 1, 2016 to May 14, 2017 Only on the sheet: −166",
  "Days of seniority: 6,190",
  "On file",
  "Oct 5, 2009 to Feb 28, 2027: 6,356",
  "Resigned and rehired, Sep 1, 2016 to May 14, 2017 Only on file: −2,779",
  "Days of seniority: 3,577",
  "The sheet has 2,613 more days than the file.",
]

const cals_warning = "For the committee to check: the union's file shows different breaks in service; 3,577 days of seniority."

// Cal's own sheet, once he has said that his resignation was a layoff.
fn cal_laid_off() -> BrowserTab {
  tab = as_member("cal")
  correct_break(tab, "Sep 1, 2016", "Layoff", "2016-09-01", "2017-05-14")
  tab
}

test "Cal's layoff is set against his resignation, on his own sheet and by his link" {
  cal = cal_laid_off()
  for tab in [cal, open_tab(copied_address(cal), browser: "steward")] {
    expect shown(tab) == cals_sums and tab.texts(css(".alert.warning")) == [cals_warning]
    for clause in ["Bridge a resignation", "Count more of a layoff"] { tab.click(clause) }
    expect shown(tab) == cals_sums
  }
}

test "a layoff with another last day is marked in both sums" {
  tab = as_member("theo")
  correct_break(tab, "Apr 6, 2020", "Layoff", "2020-04-06", "2020-10-10")
  expect shown(tab) == [
    basis,
    "On the sheet",
    "Jun 3, 2019 to Feb 28, 2027: 2,828",
    "Layoff, Apr 6, 2020 to Oct 10, 2020 Only on the sheet: −98",
    "Days of seniority: 2,730",
    "On file",
    "Jun 3, 2019 to Feb 28, 2027: 2,828",
    "Layoff, Apr 6, 2020 to Jan 10, 2021 Only on file: −190",
    "Days of seniority: 2,638",
    "The sheet has 92 more days than the file.",
  ]
}

const theo_on_file: List<Text> = [
  "On file",
  "Jun 3, 2019 to Feb 28, 2027: 2,828",
  "Layoff, Apr 6, 2020 to Jan 10, 2021: −190",
  "Days of seniority: 2,638",
]

test "another hire date marks no break" {
  tab = as_member("theo")
  for label in ["Service", "Change your hire date"] { tab.click(label) }
  tab.type("First hired on", "2019-03-04")
  for label in ["Save", "Committee"] { tab.click(label) }
  expect sum_lines(tab, 1) == [
    "On the sheet",
    "Mar 4, 2019 to Feb 28, 2027: 2,919",
    "Layoff, Apr 6, 2020 to Jan 10, 2021: −190",
    "Days of seniority: 2,729",
  ]
  expect sum_lines(tab, 2) == theo_on_file
  expect tab.is_visible("The sheet has 91 more days than the file.")
}

test "a resignation costs the days that an earlier break had left" {
  tab = as_member("theo")
  tab.click("Service")
  add_break(tab, "Resigned and rehired", "2022-03-01", "2022-03-31")
  tab.click("Committee")
  expect sum_lines(tab, 1) == [
    "On the sheet",
    "Jun 3, 2019 to Feb 28, 2027: 2,828",
    "Layoff, Apr 6, 2020 to Jan 10, 2021: −190",
    "Resigned and rehired, Mar 1, 2022 to Mar 31, 2022 Only on the sheet: −843",
    "Days of seniority: 1,795",
  ]
  expect sum_lines(tab, 2) == theo_on_file
  expect tab.is_visible("The sheet has 843 fewer days than the file.")
}

test "a leave that costs nothing has its line, and one day more costs one" {
  tab = as_member("marek")
  tab.click("Service")
  add_break(tab, "Personal leave", "2022-06-01", "2022-06-30")
  tab.click("Committee")
  expect shown(tab) == [
    basis,
    "On the sheet",
    "Nov 25, 2013 to Feb 28, 2027: 4,844",
    "Personal leave, Jun 1, 2022 to Jun 30, 2022 Only on the sheet: 0",
    "Days of seniority: 4,844",
    "On file",
    "Nov 25, 2013 to Feb 28, 2027: 4,844",
    "Days of seniority: 4,844",
    "Both come to the same days.",
  ]
  correct_break(tab, "Jun 1, 2022", "Personal leave", "2022-06-01", "2022-07-01")
  expect sum_lines(tab, 1)[2..] == [
    "Personal leave, Jun 1, 2022 to Jul 1, 2022 Only on the sheet: −1",
    "Days of seniority: 4,843",
  ]
  expect tab.is_visible("The sheet has 1 fewer day than the file.")
}

test "a warning about a qualification has no sums, and nor has a sheet with no warning" {
  (theo, cal) = (as_member("theo"), as_member("cal"))
  for label in ["Limits", "Inventory training"] { theo.click(label) }
  for tab in [theo, cal] {
    for label in ["Committee", "Add to the round"] { tab.click(label) }
  }

  for screen in ["Committee", "Round"] {
    for tab in [theo, cal] { tab.click(screen) }
    expect theo.texts(css(".alert"))
      == ["For the committee to check: the union's file shows no inventory training."]
    expect cal.count(css(".alert")) == 0 and shown(theo).is_empty() and shown(cal).is_empty()
  }
}
