import test_tabs { BrowserTab, css, open_tab }
import ../helpers {
  copied_address, having_answered, having_moved, move_to, remove_danas_leave, rows, unranked_mark,
  unranked_rows,
}
import ../rules/agreement { Terms, in_force }
import ../rules/answers { Case }
import ../rules/choices { open_chains }
import ../rules/clauses { Clause, amended, as_proposed }
import ../rules/jobs { Outcome, Shift }
import ../rules/people { Member }
import ../rules/roster { case_on_file, depot_for, post_of, slot_of }

with test_tabs

fn not_ranked(tab: BrowserTab, list: Str) -> List<Text> {
  unranked_rows(tab, list).map(it => "{it.rank} {it.title}")
}

fn ranked_and_without_leave() -> BrowserTab {
  tab = having_moved("Tire fitter, evenings", 2)
  remove_danas_leave(tab)
  tab.click("Options")
  tab
}

test "a post that opens after she has ranked is marked on Options, her sheet, her link and paper" {
  set_time_limit(2m)
  hers = ranked_and_without_leave()
  expect not_ranked(hers, ".ranking") == ["8 Welder, evenings"] and hers.is_visible(unranked_mark)
  for tab in [hers, open_tab(copied_address(hers), browser: "steward")] {
    tab.click("Count more of a layoff")
    for is_printing in [false, true] {
      tab.set_printing(is_printing)
      expect not_ranked(tab, ".today") == ["8 Welder, evenings"]
      expect not_ranked(tab, ".proposed") == ["8 Welder, evenings"]
    }
  }
}

test "her next move ranks the post where it is, and unmarks it" {
  set_time_limit(2m)
  tab = ranked_and_without_leave()
  expect not_ranked(tab, ".ranking") == ["8 Welder, evenings"]
  move_to(tab, "Tire fitter, days", 2)
  expect rows(tab, ".ranking")[7] == "8 Welder, evenings" and not_ranked(tab, ".ranking").is_empty()
}

test "nothing is marked for someone who left the posts in order of pay" {
  tab = open_tab("/")
  remove_danas_leave(tab)
  tab.click("Options")
  expect rows(tab, ".ranking")[0] == "1 Welder, evenings" and not_ranked(tab, ".ranking").is_empty()
  for label in ["Committee", "Allow bumping up"] { tab.click(label) }
  expect not_ranked(tab, ".lists").is_empty()
}

test "a row that says it's new and not ranked yet has no second mark" {
  set_time_limit(2m)
  tab = ranked_and_without_leave()
  for label in ["Committee", "Allow bumping up"] { tab.click(label) }
  expect tab.texts(css(".new .title")) == ["Mechanic, evenings"]
  expect tab.texts(css(".new .note")) == ["New, and not ranked yet."]
  expect not_ranked(tab, ".proposed") == ["8 Mechanic, evenings", "9 Welder, evenings"]
  expect tab.texts(css(".proposed .unranked")) == [unranked_mark]
}

test "a post that a clause brings back below the layoff is both new and refused" {
  set_time_limit(2m)
  tab = having_moved("the layoff", 7)
  tab.click("Limits")
  tab.type("Lowest hourly pay", "2710")
  for label in ["Committee", "Protect pay"] { tab.click(label) }
  expect rows(tab, ".proposed").last() == "10 Parts clerk, evenings *"
  expect tab.texts(css(".new .note")).last() == "New."
}

// The posts that are open to her and that her ranking leaves out, in article 5's order.
fn left_out(case: Case, terms: Terms) -> List<Text> {
  ranking = case.answers.ranking
  open = open_chains(depot_for(case, terms), post_of(case.member)).map(it => it.slot())
  open.filter(it => not ranking.is_empty() and not ranking.has(it)).map(words.slot_name)
}

test "exactly the open posts that she hasn't ranked are pointed out, once, wherever she's shown" (
  member: Member,
  ranking: List<Outcome>,
  clause: Clause,
) {
  set_time_limit(5m)
  var case = case_on_file(member)
  (case.answers.ranking, case.answers.limits.shifts) = (ranking, Shift.all)
  (today, proposed) = (left_out(case, in_force), left_out(case, amended([as_proposed(clause)])))
  tab = having_answered(case, "options")
  expect unranked_rows(tab, ".ranking").map(it => it.title) == today
  for label in ["Committee", clause.title, "Add to the round"] { tab.click(label) }
  expect unranked_rows(tab, ".today").map(it => it.title) == today
  expect unranked_rows(tab, ".proposed").map(it => it.title) == proposed

  name = member.first_name()
  for label in ["Round", "{words.slot_name(slot_of(member))} ({name})"] { tab.click(label) }
  expect tab.texts(css(".turn > span")).filter(it => it.contains("ranked"))
    == proposed.map(post => "{post} was open, and {name} hasn't ranked it.")
}
