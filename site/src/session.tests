import test_tabs { BrowserTab, css, open_tab }
import ./committee/send { Copier }
import ./helpers { Refusing }
import ./steps { Step }

with test_tabs

const who = "Whose post is cut on Mar 1, 2027?"

test "looking at someone else in another tab leaves this one's member and form alone" {
  (one, other) = (open_tab("/?step=service"), open_tab("/"))
  one.click("Add a break")
  one.type("First day away", "2023-01-01")
  other.type(who, "noor")
  expect one.has_text(css(".kicker"), "Dana Okafor")
  expect one.value("First day away") == "2023-01-01"
  expect open_tab("/").is_visible("Start as Noor")
}

// The clicks that change each kind of answer, from any screen.
const errands: List<List<Text>> = [
  ["Limits", "Nights"],
  ["Limits", "Forklift permit"],
  ["Service", "Remove the break from Apr 6, 2020"],
  ["If My Job Is Cut", "Go back to the record on file", "Forget them"],
]

test "nothing that's done for another member in a second tab changes any screen of the first" {
  (one, other) = (open_tab("/?step={each(Step.all).name}"), open_tab("/"))
  before = one.texts(css("main"))
  other.type(who, "theo")
  for errand in errands {
    for label in errand { other.click(label) }
    expect one.texts(css("main")) == before
  }
}

fn open_screen(step: Step) -> BrowserTab {
  tab = open_tab("/?step={step.name}")
  if step == :committee { tab.click("Copy a link for the committee") }
  tab
}

test "every screen and field follows what a second tab answers" with Copier = Refusing {} {
  (step, other) = (each(Step.all), open_tab("/"))
  other.type(who, "theo")
  one = open_screen(step)
  for errand in errands {
    for label in errand { other.click(label) }
    expect one.screen() == open_screen(step).screen()
  }
}
