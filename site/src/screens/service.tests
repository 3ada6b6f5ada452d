import test_tabs { css, open_tab }
import ../helpers { add_break, choose_member }

with test_tabs

test "Dana's days are added up line by line, and the tiebreaker is explained" {
  tab = open_tab("/?step=service")
  expect tab.texts(css(".total")) == ["4,801 days"]
  expect tab.texts(css(".sum dt")) == [
    "Sep 9, 2013 to Feb 28, 2027",
    "Parental leave, from May 2, 2016",
    "Personal leave, from Feb 1, 2021",
    "Days of seniority",
  ]
  expect tab.texts(css(".sum dd")) == ["4,921", "0", "−120", "4,801"]
  expect tab.texts(css(".breaks small"))
    == ["180 days away. It counts in full.", "150 days away. The first 30 count."]
  expect tab.is_visible("Number 9 of 24 on the seniority list")
  expect tab.texts(css(".neighbors strong")) == ["Abe", "Marek", "You", "Noor", "Priya"]
  expect tab.texts(css(".neighbors small"))[1..3]
    == ["43 days ahead of you", "tied on days, and behind you by hire date"]
}

test "the timeline shows which days count, and can be read without a mouse" {
  tab = open_tab("/?step=service")
  tab.press_in(css("summary"), "enter")
  expect tab.texts(css(".stretches li")) == [
    "At work: 966 days",
    "Away, and counted: 180 days",
    "At work: 1,556 days",
    "Away, and counted: 30 days",
    "Not counted: 120 days",
    "At work: 2,069 days",
  ]
}

test "the timeline is drawn to scale" {
  tab = open_tab("/?step=service")
  share =
    tab.bounding_box(css(".bar [data-credit=lost]")).width / tab.bounding_box(css(".bar")).width
  expect (share * 4921.0).round() == 120.0
}

test "one more day of leave drops her below Noor, and lasts through a reload" {
  tab = open_tab("/?step=service")
  tab.click("Change the break from Feb 1, 2021")
  tab.type("Last day away", "2021-07-01")
  tab.click("Save")
  tab.reload()
  expect tab.texts(css(".total")) == ["4,800 days"]
  expect tab.texts(css(".neighbors strong")) == ["Marek", "Noor", "You", "Priya", "Ines"]
}

test "resigning starts the count over" {
  tab = open_tab("/?step=service")
  add_break(tab, "Resigned and rehired", "2026-01-01", "2027-02-27")
  expect tab.texts(css(".sum dd")) == ["4,921", "0", "−120", "−4,800", "1"]
  expect tab.is_visible("1 day") and tab.is_visible("Number 24 of 24 on the seniority list")
}

test "a break that doesn't fit is explained, and isn't counted" {
  (first, last, message) = each(
    ("2022-01-01", "", "Enter both the first and the last day away."),
    ("2022-01-02", "2022-01-01", "The last day away can't be before the first."),
    ("2012-01-01", "2014-01-01", "The break from Jan 1, 2012 has to start after your hire date."),
    (
      "2026-01-01",
      "2027-03-01",
      "A break has to end before the cut, on Mar 1, 2027. If you're still away, give Feb 28, 2027 as the last day.",
    ),
    (
      "2021-06-30",
      "2021-12-01",
      "Feb 1, 2021 to Jun 30, 2021 overlaps Jun 30, 2021 to Dec 1, 2021. A day can only be in one break.",
    ),
    (
      "2021-07-01",
      "2021-12-01",
      "Feb 1, 2021 to Jun 30, 2021 runs straight into Jul 1, 2021 to Dec 1, 2021. Enter them as one break.",
    ),
  )
  tab = open_tab("/?step=service")
  add_break(tab, "Personal leave", first, last)
  expect tab.texts(css("dialog .alert")) == [message]
  tab.click("Cancel")
  expect tab.texts(css(".total")) == ["4,801 days"]
}

test "a removed break can be put back, unless another has taken its place" {
  tab = open_tab("/?step=service")
  tab.click("Remove the break from Feb 1, 2021")
  expect tab.texts(css(".total")) == ["4,921 days"]
  tab.click("Undo")
  expect tab.texts(css(".total")) == ["4,801 days"]
  tab.click("Remove the break from Feb 1, 2021")
  add_break(tab, "Medical leave", "2021-02-01", "2021-06-30")
  tab.click("Undo")
  expect tab.has_text(css(".toast"), "A day can only be in one break.")
  expect tab.texts(css(".total")) == ["4,921 days"]
}

test "a hire date counts once it's saved, and not while it's being typed" {
  tab = open_tab("/?step=service")
  tab.click("Change your hire date")
  tab.type("First hired on", "2020-01-01")
  tab.click("Save")
  expect tab.texts(css("dialog .alert"))
    == ["The break from May 2, 2016 has to start after your hire date."]
  expect tab.texts(css(".total")) == ["4,801 days"]
  tab.type("First hired on", "2013-09-01")
  tab.click("Save")
  expect tab.texts(css(".total")) == ["4,809 days"] and tab.count(css("dialog")) == 0
}

test "two tabs that each change the record keep both changes" {
  (one, other) = (open_tab("/?step=service"), open_tab("/?step=service"))
  one.click("Change the break from Feb 1, 2021")
  other.click("Change your hire date")
  other.type("First hired on", "2013-09-01")
  one.type("Reason", "Medical leave")
  other.click("Save")
  one.click("Save")
  expect one.texts(css(".total")) == ["4,929 days"] and other.texts(css(".total")) == ["4,929 days"]
}

test "a hire date outside the depot's life is explained, and isn't counted" {
  (date, message) = each(
    ("1974-12-31", "The depot only opened on Jan 1, 1975."),
    ("2027-03-01", "You have to have been hired before the cut, on Mar 1, 2027."),
    ("9999-12-31", "You have to have been hired before the cut, on Mar 1, 2027."),
  )
  tab = open_tab("/?step=service")
  tab.click("Change your hire date")
  tab.type("First hired on", date)
  tab.click("Save")
  expect tab.texts(css("dialog .alert")) == [message]
  expect tab.texts(css(".total")) == ["4,801 days"]
}

test "Undo gives a break back to the member who had it, though someone else is showing" {
  tab = open_tab("/?step=service")
  tab.click("Remove the break from Feb 1, 2021")
  tab.click("Someone else?")
  choose_member(tab, "noor")
  tab.click("Undo")
  for (member, breaks) in [("noor", 0), ("dana", 2)] {
    choose_member(tab, member)
    tab.click("Service")
    expect tab.count(css(".breaks li")) == breaks
    tab.click("Someone else?")
  }
}

test "a break that two tabs both correct isn't counted twice" {
  (one, other) = (open_tab("/?step=service"), open_tab("/?step=service"))
  for tab in [one, other] { tab.click("Change the break from Feb 1, 2021") }
  other.type("First day away", "2022-02-01")
  other.type("Last day away", "2022-06-30")
  other.click("Save")
  one.type("Last day away", "2021-07-01")
  one.click("Save")
  expect one.texts(css(".total")) == ["4,801 days"]
  expect one.texts(css("dialog .alert"))
    == ["This break has been changed or removed in another tab. Cancel, and check your record."]
}

test "a stray click outside a form keeps what's typed, and Escape still closes it" {
  (button, field) =
    each(("Add a break", "First day away"), ("Change your hire date", "First hired on"))
  tab = open_tab("/?step=service")
  tab.click(button)
  tab.type(field, "2014-01-01")
  tab.point_at(css("dialog"), -100, 10)
  tab.pointer_down()
  tab.pointer_up()
  expect tab.count(css("dialog")) == 1 and tab.value(field) == "2014-01-01"
  tab.press("escape")
  expect tab.count(css("dialog")) == 0
}

test "leave that a later resignation wipes out isn't said to count" {
  tab = open_tab("/?step=service")
  add_break(tab, "Resigned and rehired", "2019-01-01", "2019-01-10")
  expect tab.texts(css(".breaks small")) == [
    "180 days away. It's lost with the rest of your service before you resigned.",
    "10 days away. Your count starts over on your return.",
    "150 days away. The first 30 count.",
  ]
}

test "a member who's still on leave is told which last day to give" {
  tab = open_tab("/?step=service")
  add_break(tab, "Personal leave", "2027-01-04", "2027-06-30")
  expect tab.has_text(css("dialog .alert"), "Feb 28, 2027")
  expect tab.texts(css(".total")) == ["4,801 days"]
  tab.type("Last day away", "2027-02-28")
  tab.click("Save")
  expect tab.texts(css(".total")) == ["4,775 days"]
  expect tab.is_visible("Number 10 of 24 on the seniority list")
}
