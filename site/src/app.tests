import test_tabs { css, open_blank_tab, open_tab }

with test_tabs

test "the Next buttons lead through every step" {
  tab = open_tab("/")
  tab.click("Start as Dana")
  for heading in ["Say what you'd take", "Follow each option", "Take it to the committee"] {
    tab.click("Next: {heading}")
    expect tab.texts(css("h1")) == [heading]
  }

  tab.click("Agreement")
  expect tab.is_visible("The first 30 days of each personal leave count, and the rest are lost.")
}

test "every screen fits a phone" {
  tab = open_tab("/")
  tab.resize(360, 740)
  for step in Step.all {
    tab.visit("/?step={step.name}")
    if step == :committee { tab.click("Protect pay") }
    expect not tab.overflows_horizontally(css("html"))
  }
}

test "someone who asks for less motion sees the end of the chain at once" {
  tab = open_blank_tab()
  tab.set_reduced_motion(true)
  tab.visit("/")
  expect tab.texts(css(".tag[data-role=laid_off] b")) == ["Ravi"]
}

test "the count is the same in every time zone" {
  tab = open_blank_tab()
  tab.set_time_zone(each("Pacific/Kiritimati", "America/Los_Angeles"))
  tab.visit("/?step=service")
  expect tab.is_visible("Sep 9, 2013") and tab.is_visible("4,801 days")
}

test "no run of clicks and typing breaks the page" {
  set_time_limit(5m)
  open_tab("/?step={each(guide + [Step.round]).name}").run_random_steps(40)
}

test "no screen keeps anything in a tooltip, which only a mouse can open" {
  expect open_tab("/?step={each(Step.all).name}").count(css("[title]")) == 0
}

test "article 2 says that a resignation loses earlier protected leave too" {
  tab = open_tab("/?step=agreement")
  expect tab.texts(css("section:nth-of-type(2) li")).filter(it => it.contains("resigns")) == [
    "Parental, medical and military leave count in full, unless the member later resigns.",
    "A member who resigns loses the time away and all the service before it, including any parental, medical and military leave.",
  ]
}

test "article 5 says which of two like vacancies comes first" {
  expect open_tab("/?step=agreement").texts(css("section:nth-of-type(5) li")).last()
    == "Between vacancies that this doesn't tell apart, the earlier shift comes first: days, evenings, nights."
}

test "article 6 gives the turns of a round, which is linked beside Roster" {
  tab = open_tab("/?step=agreement")
  expect tab.texts(css("section:nth-of-type(6) li")).map(it => it.first_bytes(24)) == [
    "Of those who have lost a",
    "The member chooses under",
    "A member whose sheet is ",
    "Anyone else goes by the ",
  ]
  expect tab.texts(css(".reference a")) == ["Roster", "Round", "Agreement"]
}
