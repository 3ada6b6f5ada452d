import test_tabs { css, open_tab }
import ../helpers { answers_key, choose_member }
import ../rules/jobs { Shift, Skill }

with test_tabs

test "the first screen shows Dana's longest chain" {
  tab = open_tab("/")
  expect tab.is_visible("If you choose Yard driver, days")
  tab.click("Start as Dana")
  expect tab.is_visible("Count your days") and tab.is_focused(css("h1"))
}

test "the most junior member loses a tie by lot, and has nowhere to go" {
  tab = open_tab("/")
  choose_member(tab, "ravi")
  expect tab.is_visible("If you take the layoff")
  tab.click("Start as Ravi")
  expect tab.texts(css(".total")) == ["511 days"]
  expect tab.is_visible("tied on days, and ahead of you by lot")
}

test "each member's answers are kept apart, until they're forgotten" {
  tab = open_tab("/?step=limits")
  tab.click("Nights")
  tab.click("If My Job Is Cut")
  choose_member(tab, "noor")
  tab.click("Limits")
  expect not tab.is_checked("Nights")
  tab.back()
  expect not tab.is_visible("Go back to the record on file")
  choose_member(tab, "dana")
  tab.click("Go back to the record on file")
  tab.press("escape")
  tab.click("Go back to the record on file")
  tab.click("Forget them")
  tab.click("Limits")
  expect not tab.is_checked("Nights")
}

test "an answer that's changed and changed back leaves nothing to forget" {
  tab = open_tab("/")

  // Dana has a lowest pay on file, and Walt has none.
  choose_member(tab, each("dana", "walt"))
  tab.click("Limits")
  for label in Shift.all.map(it => it.label) + Skill.all.map(it => it.label) {
    for _ in 0..2 { tab.click(label) }
  }

  for pay in ["3840", tab.value("Lowest hourly pay")] { tab.type("Lowest hourly pay", pay) }
  tab.click("Someone else?")
  expect not tab.is_visible("Go back to the record on file")
}

test "saved answers that can't be read give way to the record on file" {
  tab = open_tab("/")
  tab.store(:local, answers_key, `{"member":"nobody"}`)
  tab.reload()
  expect tab.is_visible("Start as Dana")
}

test "forgetting one member's answers keeps another's" {
  tab = open_tab("/")
  for member in ["noor", "dana"] {
    choose_member(tab, member)
    for label in ["Limits", "Nights", "Someone else?"] { tab.click(label) }
  }

  tab.click("Go back to the record on file")
  tab.click("Forget them")
  choose_member(tab, "noor")
  tab.click("Limits")
  expect tab.is_checked("Nights")
}
