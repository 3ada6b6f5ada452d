import test_tabs { css, open_tab }

with test_tabs

test "the roster lists everyone by seniority, with the member's own answers" {
  tab = open_tab("/?step=limits")
  tab.click("Nights")
  tab.click("Roster")
  expect tab.texts(css("tbody td:nth-child(4)")).join(" ")
    == "11,249 10,059 8,638 7,987 7,693 6,979 5,929 4,844 4,801 4,801 4,277 3,801 "
      + "3,612 3,577 3,276 2,723 2,660 2,638 2,037 1,757 1,323 1,113 511 511"
  tab.type("Search the roster", "Okafor")
  expect tab.texts(css("tbody td")) == [
    "9",
    "Dana Okafor (you)",
    "Welder, days",
    "4,801",
    "Sep 9, 2013",
    "41",
    "Diesel certificate, Welding ticket, Bus license, Forklift permit, Inventory training",
    "Any shift, at $25.00 or more",
  ]
}
