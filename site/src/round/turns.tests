import test_tabs { BrowserTab, css, open_tab }
import ../helpers { move_to, remove_danas_leave, with_layoff_at }
import ./helpers as round { dana, headlines }

with test_tabs

const welder = "Welder, evenings was open, and Dana hasn't ranked it."

// What each turn says of unranked posts.
fn unranked(tab: BrowserTab) -> List<List<Text>> {
  List.filled_by(headlines(tab).size, at => {
    tab.texts(css(".turns li:nth-child({at + 1}) .turn > span")).filter(it => it.contains("ranked"))
  })
}

fn add_and_cut(tab: BrowserTab) {
  for label in ["Committee", "Add to the round", "Round", dana] { tab.click(label) }
}

test "her turn names a post that she passes over unranked, once it's open, and on paper too" {
  set_time_limit(2m)
  tab = open_tab("/?step=options")
  move_to(tab, "Tire fitter, evenings", 2)
  remove_danas_leave(tab)
  add_and_cut(tab)
  expect headlines(tab)[0] == "Dana takes Storekeeper, days, and bumps Priya."
  expect unranked(tab) == [[], [], []]
  tab.click("Accept the corrections on Dana's sheet")
  expect headlines(tab)[0] == "Dana takes Storekeeper, days, and bumps Priya."
  expect unranked(tab) == [[welder], [], []]
  tab.set_printing(true)
  expect tab.is_visible(welder)
}

test "her turn names each post that a clause opens, in article 5's order, even if she takes it" {
  set_time_limit(2m)
  mechanic = "Mechanic, evenings was open, and Dana hasn't ranked it."
  tab = with_layoff_at(1)
  add_and_cut(tab)
  expect headlines(tab) == ["Dana chooses the layoff."] and unranked(tab) == [[]]
  tab.click("Count more personal leave")
  expect headlines(tab)[0] == "Dana takes Welder, evenings, and bumps Marek."
  expect unranked(tab) == [[welder], [], [], [], [], [], []]
  tab.click("Allow bumping up")
  expect unranked(tab)[0] == [mechanic, welder]
  tab.click("Count more personal leave")
  expect unranked(tab)[0] == [mechanic]
}
