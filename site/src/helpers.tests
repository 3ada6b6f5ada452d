import json
import test_tabs { BrowserTab, css, open_blank_tab, open_tab }
import ./committee/send { Copier }
import ./rules/answers { Case }

// These are written out, and not taken from the code, since browsers already hold data under them.
pub const answers_key = "if-my-job-is-cut"
pub const round_key = "if-my-job-is-cut-round"

// A browser that won't copy.
pub data Refusing {}

pub Refusing is Copier {
  fn write(self, _link: Str) -> Copier.write { :refused }
}

// Moves a post, or "the layoff", to this number on Options.
pub fn move_to(tab: BrowserTab, row: Str, number: Int) {
  at = tab.texts(css(".ranking .title")).find_where(it => it.ends_with(row)) else never
  tab.focus("Move {row}")
  tab.press("space")
  for _ in 0..(at + 1 - number).abs() {
    tab.press(if number <= at { "up" } else { "down" })
  }

  tab.press("space")
}

// Opens Dana's options, and makes one move.
pub fn having_moved(row: Str, number: Int) -> BrowserTab {
  tab = open_tab("/?step=options")
  move_to(tab, row, number)
  tab
}

// Ticks or unticks a shift or a qualification, and goes on to Options.
pub fn toggle(tab: BrowserTab, limit: Str) {
  for label in ["Limits", limit, "Options"] { tab.click(label) }
}

pub fn copied_address(tab: BrowserTab) -> Text {
  tab.click("Committee")
  tab.click("Copy a link for the committee")
  link = tab.copied() else panic("nothing was copied")
  "/?{link.cut('?').1 else ""}"
}

// Chooses whose post is cut, on the first screen.
pub fn choose_member(tab: BrowserTab, name: Str) {
  tab.type("Whose post is cut on Mar 1, 2027?", name)
}

// A member's own browser.
pub fn as_member(name: Str) -> BrowserTab {
  tab = open_tab("/", browser: name)
  choose_member(tab, name)
  tab
}

// Opens a screen in the browser of a member who has given these answers.
pub fn having_answered(case: Case, step: Str) -> BrowserTab {
  tab = open_blank_tab()
  saved = "\{\"member\":\"{case.member.name}\",\"cases\":[{json.encode(case)}]}"
  tab.store(:local, answers_key, saved)
  tab.visit("/?step={step}")
  tab
}

fn save_break(tab: BrowserTab, reason: Str, first: Str, last: Str) {
  tab.type("Reason", reason)
  tab.type("First day away", first)
  tab.type("Last day away", last)
  tab.click("Save")
}

// The next four start from any screen, and end on Service.
pub fn add_break(tab: BrowserTab, reason: Str, first: Str, last: Str) {
  for label in ["Service", "Add a break"] { tab.click(label) }
  save_break(tab, reason, first, last)
}

pub fn correct_break(tab: BrowserTab, from: Str, reason: Str, first: Str, last: Str) {
  for label in ["Service", "Change the break from {from}"] { tab.click(label) }
  save_break(tab, reason, first, last)
}

pub fn remove_danas_leave(tab: BrowserTab) {
  for label in ["Service", "Remove the break from Feb 1, 2021"] { tab.click(label) }
}

pub fn correct_hire_date(tab: BrowserTab, hired: Str) {
  for label in ["Service", "Change your hire date"] { tab.click(label) }
  tab.type("First hired on", hired)
  tab.click("Save")
}

pub const refused_mark = "Would rather be laid off"
pub const unranked_mark = "Not ranked yet"

// Ignores capitals, so that a note in a sentence counts as well as a mark.
pub fn times_said(text: Str, phrase: Str) -> Int {
  text.lower_ascii().split_text(phrase.lower_ascii()).list().size - 1
}

// A row of a ranked list. `text` is all that it says, with any note below it.
pub data ShownRow { rank: Text, title: Text, text: Text }

fn read_rows(tab: BrowserTab, list: Str) -> List<ShownRow> {
  (ranks, titles) = (tab.texts(css("{list} .rank")), tab.texts(css("{list} .title")))
  texts = tab.texts(css("{list} li:has(.choice)"))
  expect titles.size == ranks.size and texts.size == ranks.size
  List.filled_by(ranks.size, at => ShownRow { rank: ranks[at], title: titles[at], text: texts[at] })
}

// Each row's number and title, with a star if she would rather be laid off.
pub fn rows(tab: BrowserTab, list: Str) -> List<Text> {
  read_rows(tab, list).map(it => {
    "{it.rank} {it.title}{if it.text.contains(refused_mark) { " *" } else { "" }}"
  })
}

// Has a row once for each time that it says that it isn't ranked yet.
pub fn unranked_rows(tab: BrowserTab, list: Str) -> List<ShownRow> {
  read_rows(tab, list).flat_map(it => List.filled(times_said(it.text, unranked_mark), it))
}
