import json
import test_tabs { BrowserTab, css, open_blank_tab, open_tab }
import ./committee/send { Copier }
import ./rules/answers { Case }

// A browser that won't copy.
pub data Refusing {}

pub Refusing is Copier {
  fn write(self, _link: Str) -> Copier.write { :refused }
}

// Opens Dana's options, and moves the layoff up from number 8.
pub fn with_layoff_at(number: Int) -> BrowserTab {
  tab = open_tab("/?step=options")
  tab.focus("Move the layoff")
  tab.press("space")
  for _ in number..8 { tab.press("up") }
  tab.press("space")
  tab
}

// Moves a post, or "the layoff", to this number on Options.
pub fn move_to(tab: BrowserTab, row: Str, number: Int) {
  at = tab.texts(css(".ranking .title")).find_where(it => it.ends_with(row)) else never
  tab.focus("Move {row}")
  tab.press("space")
  for _ in 0..(at + 1 - number).abs() {
    tab.press(if number <= at { "up" } else { "down" })
  }

  tab.press("space")
}

// Ticks or unticks a shift or a qualification, and goes on to Options.
pub fn toggle(tab: BrowserTab, limit: Str) {
  for label in ["Limits", limit, "Options"] { tab.click(label) }
}

pub fn copied_address(tab: BrowserTab) -> Text {
  tab.click("Committee")
  tab.click("Copy a link for the committee")
  link = tab.copied() else panic("nothing was copied")
  "/?{link.cut('?').1 else ""}"
}

// A member's own browser.
pub fn as_member(name: Str) -> BrowserTab {
  tab = open_tab("/", browser: name)
  tab.type("Whose post is cut on Mar 1, 2027?", name)
  tab
}

// Opens a screen in the browser of a member who has given these answers.
pub fn having_answered(case: Case, step: Str) -> BrowserTab {
  tab = open_blank_tab()
  saved = "\{\"member\":\"{case.member.name}\",\"cases\":[{json.encode(case)}]}"
  tab.store(:local, "if-my-job-is-cut", saved)
  tab.visit("/?step={step}")
  tab
}

pub fn add_break(tab: BrowserTab, reason: Str, first: Str, last: Str) {
  tab.click("Add a break")
  tab.type("Reason", reason)
  tab.type("First day away", first)
  tab.type("Last day away", last)
  tab.click("Save")
}

pub fn remove_danas_leave(tab: BrowserTab) {
  for label in ["Service", "Remove the break from Feb 1, 2021"] { tab.click(label) }
}

pub fn correct_break(tab: BrowserTab, from: Str, reason: Str, first: Str, last: Str) {
  tab.click("Service")
  tab.click("Change the break from {from}")
  tab.type("Reason", reason)
  tab.type("First day away", first)
  tab.type("Last day away", last)
  tab.click("Save")
  tab.click("Committee")
}

pub fn correct_hire_date(tab: BrowserTab, hired: Str) {
  for label in ["Service", "Change your hire date"] { tab.click(label) }
  tab.type("First hired on", hired)
  for label in ["Save", "Committee"] { tab.click(label) }
}

pub const mark = "Would rather be laid off"

// Reads each row's number and title, and adds a star if it's marked.
pub fn rows(tab: BrowserTab, list: Str) -> List<Text> {
  (ranks, titles) = (tab.texts(css("{list} .rank")), tab.texts(css("{list} .title")))
  wholes = tab.texts(css("{list} .choice"))
  List.filled_by(ranks.size, at => {
    "{ranks[at]} {titles[at]}{if wholes[at].contains(mark) { " *" } else { "" }}"
  })
}
