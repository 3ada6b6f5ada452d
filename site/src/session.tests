import test_tabs { BrowserTab, css, open_tab, role }
import ./committee/send { Copier }
import ./helpers { Refusing, answers_key, choose_member }
import ./rules/jobs { Slot }
import ./steps { Step }

with test_tabs

test "looking at someone else in another tab leaves this one's member and form alone" {
  (one, other) = (open_tab("/?step=service"), open_tab("/"))
  one.click("Add a break")
  one.type("First day away", "2023-01-01")
  choose_member(other, "noor")
  expect one.has_text(css(".kicker"), "Dana Okafor")
  expect one.value("First day away") == "2023-01-01"
  expect open_tab("/").is_visible("Start as Noor")
}

// The clicks that change each kind of answer, from any screen.
const errands: List<List<Text>> = [
  ["Limits", "Nights"],
  ["Limits", "Forklift permit"],
  ["Service", "Remove the break from Apr 6, 2020"],
  ["If My Job Is Cut", "Go back to the record on file", "Forget them"],
]

test "nothing that's done for another member in a second tab changes any screen of the first" {
  (one, other) = (open_tab("/?step={each(Step.all).name}"), open_tab("/"))
  before = one.texts(css("main"))
  choose_member(other, "theo")
  for errand in errands {
    for label in errand { other.click(label) }
    expect one.texts(css("main")) == before
  }
}

fn open_screen(step: Step) -> BrowserTab {
  tab = open_tab("/?step={step.name}")
  if step == :committee { tab.click("Copy a link for the committee") }
  tab
}

test "every screen and field follows what a second tab answers" with Copier = Refusing {} {
  set_time_limit(2m)
  (step, other) = (each(Step.all), open_tab("/"))
  choose_member(other, "theo")
  one = open_screen(step)
  for errand in errands {
    for label in errand { other.click(label) }
    fresh = open_screen(step)
    expect one.screen() == fresh.screen()
    fresh.close()
  }
}

test "no single press of a button loses an answer for good" {
  set_time_limit(2m)
  var hers = case_on_file(:dana)
  hers.answers.ranking = [Slot { job: :tire_fitter, shift: :evenings }]
  saved = json.encode(Saved { cases: [hers] })
  tab = open_tab("/?step={each(Step.welcome, :service, :limits, :options, :committee).name}")
  tab.store(:local, answers_key, saved)
  buttons = buttons_of(tab)
  expect not buttons.is_empty()

  // The story's lines come last, and change when an option is picked, so they're pressed first.
  for name in reverse buttons {
    tab.click(role(:button, name))
    if tab.stored(:local, answers_key) != saved { tab.click("Undo") }
    expect tab.stored(:local, answers_key) == saved
    tab.press("escape")
  }
}

fn buttons_of(tab: BrowserTab) -> List<Text> {
  var names = List<Text>()
  tab.focus(css("h1"))
  loop {
    tab.press("tab")
    if tab.count(css("main :focus")) == 0 { return names }
    if tab.count(css("button:focus")) == 1 { names.push(tab.name_of(css("button:focus"))) }
  }
}

test "she's told when her saved answers can't be read, until she answers again" {
  tab = open_tab("/?step=committee")
  expect tab.count(role(:alert)) == 0
  tab.store(:local, answers_key, `{"member":"nobody"}`)
  tab.reload()
  expect tab.texts(role(:alert))
    == ["The answers saved in this browser can't be read, so this is the record on file."]
  for label in ["Limits", "Nights"] { tab.click(label) }
  expect tab.count(role(:alert)) == 0
}

test "a ranking that was saved before the layoff had a row opens with the layoff last" {
  tab = open_tab("/?step=options")
  saved = [
    `{"member":"dana","cases":[{"member":"dana","answers":{"service":{"hired":15957,"breaks":[]},`,
    `"skills":["inventory"],"limits":{"shifts":["days","evenings"],"lowest_pay":2500},`,
    `"ranking":[{"job":"parts_clerk","shift":"evenings"}]}}]}`,
  ]
  tab.store(:local, answers_key, saved.join(""))
  tab.reload()
  expect tab.texts(css(".choice .title"))
    == ["Parts clerk, evenings", "Parts clerk, days", "Take the layoff"]
}
