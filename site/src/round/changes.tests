import json
import test_tabs { css, open_tab }
import ../helpers { round_key }
import ../rules/agreement { in_force }
import ../rules/clauses { Clause, amended, as_proposed }
import ../rules/jobs { Skill }
import ../rules/people { Member, staffing }
import ../rules/roster { case_on_file }
import ../rules/round { Round }
import ./helpers as round_helpers { cutting, dana, headlines, omar, summary }

with test_tabs

test "staying in the department changes three members' endings, and the turns" {
  tab = cutting([dana, omar])
  today = headlines(tab)
  tab.click("Stay in the department")
  expect tab.texts(css(".changes td")) == [
    "Priya",
    "Tire fitter, evenings, at $27.90",
    "Parts clerk, days, at $25.60",
    "Bea",
    "Parts clerk, evenings, at $25.60",
    "Own post: Tire fitter, evenings, at $27.90",
    "Mei",
    "Own post: Parts clerk, days, at $25.60",
    "Laid off",
  ]
  expect summary(tab) == "2 posts cut, 4 members move, 1 laid off."
  expect headlines(tab).last() == "Mei is laid off, with nothing open."
  expect tab.texts(css(".changes p")) == [
    "3 members end differently. Under today's agreement: 2 posts cut, 5 members move, 0 laid off.",
  ]
  tab.click("Stay in the department")
  expect headlines(tab) == today and tab.count(css(".changes td")) == 0
}

test "protecting pay changes only Dana's ending, and follows its figure" {
  tab = cutting([dana, omar])
  tab.click("Protect pay")
  expect tab.texts(css(".changes td"))
    == ["Dana", "Tire fitter, days, at $27.90", "Tire fitter, days, at $28.99"]
  expect tab.texts(css(".turn .pay"))[1] == "$34.10 → $28.99"
  tab.type("Figure for Protect pay", "80")
  expect tab.count(css(".changes td")) == 0
  expect tab.has_text(css(".changes p"), "Nobody ends differently.")
}

test "each clause says what it would do to the round by itself" {
  tab = cutting([dana])
  tab.click(omar)
  tab.click("Stay in the department")
  effects = tab.texts(css(".effect"))
  expect effects.size == 7
  expect [effects[1], effects[4], effects[6]]
    == ["Nobody ends differently", "1 member ends differently", "3 members end differently"]
}

// Everyone has a sheet that claims every qualification and ranks every job and shift, worst first.
// The garage's posts are cut.
fn fullest_round() -> Round {
  var round = Round()
  for at, (slot, _) in staffing { round.set_cut(at, slot.job.department == :garage) }
  for member in Member.all {
    var case = case_on_file(member)
    case.answers.skills = Skill.all
    case.answers.ranking = Set.of(staffing.map(it => some(it.0)).reversed()).into_list()
    round.add(case)
  }

  round
}

test "a round with all 24 sheets and all seven clauses is shown in full, on a phone too" {
  set_time_limit(2m)
  tab = cutting([])
  tab.resize(360, 740)
  tab.store(:local, round_key, json.encode(fullest_round()))
  for clause in Clause.all { tab.click(clause.title) }
  (today, proposed) = (
    fullest_round().settled(in_force),
    fullest_round().settled(amended(Clause.all.map(as_proposed))),
  )
  expect tab.count(css(".sheets li")) == 24 and headlines(tab).size == proposed.turns.size
  expect tab.count(css(".changes td")) == 3 * differences(today, proposed).size
  expect tab.count(css(".missed")) > 24 and not tab.overflows_horizontally(css("html"))
}

test "a clause and its figure go from Committee to Round, and a reload keeps only the cut" {
  set_time_limit(2m)
  tab = open_tab("/?step=committee")
  tab.click("Protect pay")
  tab.type("Figure for Protect pay", "100")
  for label in ["Round", dana] { tab.click(label) }
  expect tab.texts(css(".turn .pay"))[0] == "$34.10 → $34.10"
  tab.reload()
  expect tab.is_checked(dana) and Clause.all.all(it => not tab.is_checked(it.title))
  expect tab.texts(css(".turn .pay"))[0] == "$34.10 → $29.80"
  tab.click("Protect pay")
  expect tab.value("Figure for Protect pay") == "85"
}
