import test_tabs { BrowserTab, css, open_tab }
import ../helpers { correct_break, having_moved, remove_danas_leave, toggle }
import ./helpers as round { accept_danas, add_and_cut, headlines, summary }

with test_tabs

const welder = "Welder, evenings was open, and Dana hasn't ranked it."

// What each turn says of unranked posts.
fn unranked(tab: BrowserTab) -> List<List<Text>> {
  List.filled_by(headlines(tab).size, at => {
    tab.texts(css(".turns li:nth-child({at + 1}) .turn > span")).filter(it => it.contains("ranked"))
  })
}

test "her turn names a post that she passes over unranked, once it's open, and on paper too" {
  set_time_limit(2m)
  tab = having_moved("Tire fitter, evenings", 2)
  remove_danas_leave(tab)
  add_and_cut(tab)
  expect headlines(tab)[0] == "Dana takes Storekeeper, days, and bumps Priya."
  expect unranked(tab) == [[], [], []]
  tab.click(accept_danas)
  expect headlines(tab)[0] == "Dana takes Storekeeper, days, and bumps Priya."
  expect unranked(tab) == [[welder], [], []]
  tab.set_printing(true)
  expect tab.is_visible(welder)
}

test "her turn names each post that a clause opens, in article 5's order, even if she takes it" {
  set_time_limit(2m)
  mechanic = "Mechanic, evenings was open, and Dana hasn't ranked it."
  tab = having_moved("the layoff", 1)
  add_and_cut(tab)
  expect headlines(tab) == ["Dana chooses the layoff."] and unranked(tab) == [[]]
  tab.click("Count more personal leave")
  expect headlines(tab)[0] == "Dana takes Welder, evenings, and bumps Marek."
  expect unranked(tab) == [[welder], [], [], [], [], [], []]
  tab.click("Allow bumping up")
  expect unranked(tab)[0] == [mechanic, welder]
  tab.click("Count more personal leave")
  expect unranked(tab)[0] == [mechanic]
}

test "accepting a correction that costs her a day closes her first choice, and her turn says why" {
  set_time_limit(2m)
  tab = having_moved("Yard driver, days", 1)
  correct_break(tab, "Feb 1, 2021", "Personal leave", "2021-02-01", "2021-07-01")
  add_and_cut(tab)
  expect tab.texts(css(".lost"))[0] == "4,801 days. Lost Welder, days, in the cut."
  expect headlines(tab)[0] == "Dana takes Yard driver, days, and bumps Noor."
  tab.click(accept_danas)
  expect tab.texts(css(".lost"))[0] == "4,800 days. Lost Welder, days, in the cut."
  expect headlines(tab)[0] == "Dana takes Storekeeper, days, and bumps Priya."
  expect tab.texts(css(".missed")) == ["Yard driver, days was closed because Noor is senior."]
}

test "a member who accepts no shift is laid off with nothing open, on her sheet and in Round" {
  set_time_limit(2m)
  tab = open_tab("/")
  for shift in ["Days", "Evenings"] { toggle(tab, shift) }
  tab.click("Committee")
  expect tab.texts(css(".particulars dt, .particulars dd"))[6..] == ["Would accept", "No shift"]
  expect tab.is_visible("No post is open, so Dana would be laid off.")
  add_and_cut(tab)
  expect tab.texts(css(".sheets .limits")) == ["Would accept: No shift"]
  expect summary(tab) == "1 post cut, 0 members move, 1 laid off."
  expect headlines(tab) == ["Dana is laid off, with nothing open."]
}

test "a clause that only opens a post that she couldn't rank changes nobody's ending" {
  set_time_limit(2m)
  tab = having_moved("Parts clerk, evenings", 6)
  add_and_cut(tab)
  (clauses, effects) = (tab.texts(css(".clause strong")), tab.texts(css(".effect")))
  for clause in ["Count more personal leave", "Allow bumping up"] {
    expect effects[clauses.find(clause) else never] == "Nobody ends differently"
  }

  tab.click("Count more personal leave")
  expect tab.texts(css(".lost"))[0] == "4,921 days. Lost Welder, days, in the cut."
  expect headlines(tab)[0] == "Dana takes Storekeeper, days, and bumps Priya."
  expect unranked(tab)[0] == [welder]
}
