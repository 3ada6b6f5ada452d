import test_tabs { BrowserTab, css, open_tab }
import ./steps { Step }

with test_tabs

const who = "Whose post is cut on Mar 1, 2027?"

test "looking at someone else in another tab leaves this one's member and form alone" {
  (one, other) = (open_tab("/?step=service"), open_tab("/"))
  one.click("Add a break")
  one.type("First day away", "2023-01-01")
  other.type(who, "noor")
  expect one.has_text(css(".kicker"), "Dana Okafor")
  expect one.value("First day away") == "2023-01-01"
  expect open_tab("/").is_visible("Start as Noor")
}

type Errand = choose(Member) | tick(Skill) | accept(Shift) | forget

fn run_errand(tab: BrowserTab, errand: Errand) {
  tab.click("If My Job Is Cut")
  match errand {
    :choose(member) => tab.type(who, member.name)
    :tick(skill) => for label in ["Limits", skill.label] { tab.click(label) }
    :accept(shift) => for label in ["Limits", shift.label] { tab.click(label) }
    :forget => if tab.is_visible("Go back to the record on file") {
      for label in ["Go back to the record on file", "Forget them"] { tab.click(label) }
    }
  }
}

test "nothing that's done for other members in another tab changes this one" (
  step: Step,
  first: Member,
  errands: List<Errand>,
) {
  if first == :dana { return }
  (one, other) = (open_tab("/?step={step.name}"), open_tab("/"))
  before = one.texts(css("main"))
  other.type(who, first.name)
  for errand in errands[..min(errands.size, 4)] {
    if errand != :choose(:dana) { run_errand(other, errand) }
  }

  expect one.texts(css("main")) == before
}
