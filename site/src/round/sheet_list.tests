import test_tabs { BrowserTab, css, open_tab }
import ../helpers {
  answers_key, as_member, copied_address, having_moved, remove_danas_leave, round_key,
}
import ./helpers as round { accept_danas, cutting, dana, danas_chain, headlines, omar, summary }

with test_tabs

// Opens her link in a new tab of the committee's browser, and adds it.
fn add_link(member: BrowserTab) { open_tab(copied_address(member)).click("Add to the round") }

fn first_line(tab: BrowserTab) -> Text { "{headlines(tab)[0]} {tab.texts(css(".lost"))[0][..5]}" }

test "a link that's added in another tab changes the round, until it's removed" {
  set_time_limit(2m)
  priya = as_member("priya")
  priya.click("Options")
  priya.drag("Move Parts clerk, evenings", "Move Tire fitter, days")
  tab = cutting([dana])
  add_link(priya)
  expect headlines(tab) == danas_chain[..1] + ["Priya fills Parts clerk, evenings."]
  expect tab.texts(css(".sheets h3")) == ["Priya Raman"] and tab.count(css(".sheets input")) == 0
  tab.click("Remove Priya's sheet")
  expect headlines(tab) == danas_chain and tab.count(css(".sheets h3")) == 0
}

test "Dana chooses the layoff, and is told that Omar is senior" {
  set_time_limit(2m)
  tab = having_moved("the layoff", 2)
  for label in ["Committee", "Add to the round", "See the round", dana, omar] { tab.click(label) }
  expect headlines(tab)
    == ["Omar takes Storekeeper, days, and bumps Priya.", "Dana chooses the layoff."]
      + danas_chain[1..]
  expect tab.texts(css(".missed")) == ["Storekeeper, days was closed because Omar is senior."]
  expect summary(tab) == "2 posts cut, 3 members move, 1 laid off."
}

test "Dana's leave is lost until her corrections are accepted, and again once her sheet changes" {
  (hers, tab) = (open_tab("/?step=service"), cutting([dana]))
  remove_danas_leave(hers)
  for label in ["Committee", "Add to the round"] { hers.click(label) }
  expect headlines(tab) == danas_chain and not tab.is_checked(accept_danas)
  expect first_line(tab) == "Dana takes Storekeeper, days, and bumps Priya. 4,801"
  expect tab.texts(css(".sheets .alert")) == hers.texts(css(".alert.warning"))

  tab.click(accept_danas)
  accepted: List<Text> = [
    "Dana takes Welder, evenings, and bumps Marek.",
    "Marek takes Welder, nights, and bumps Lena.",
    "Lena takes Yard driver, nights, and bumps Sam.",
    "Sam takes Yard driver, evenings, and bumps Theo.",
    "Theo takes Cleaner, evenings, and bumps Zoe.",
    "Zoe takes Cleaner, nights, and bumps Ravi.",
    "Ravi is laid off, with nothing open.",
  ]
  expect headlines(tab) == accepted and first_line(tab).ends_with("4,921")

  for label in ["Add to the round", "Limits", "Nights", "Committee"] { hers.click(label) }
  tab.reload()
  expect headlines(tab) == accepted and tab.is_checked(accept_danas)
  expect hers.texts(css(".in-round"))
    == ["The round has different answers from Dana, which these would replace."]

  hers.click("Add to the round")
  expect not tab.is_checked(accept_danas) and tab.texts(css(".sheets h3")) == ["Dana Okafor"]
  expect first_line(tab) == "Dana takes Welder, nights, and bumps Lena. 4,801"
}

test "Theo's new qualification counts only while it's accepted" {
  theo = as_member("theo")
  for label in ["Limits", "Inventory training"] { theo.click(label) }
  add_link(theo)
  tab = cutting(["Yard driver, evenings (Theo)"])
  on_file: List<Text> = [
    "Theo takes Cleaner, evenings, and bumps Zoe.",
    "Zoe takes Cleaner, nights, and bumps Ravi.",
    "Ravi is laid off, with nothing open.",
  ]
  expect headlines(tab) == on_file
  tab.click("Accept the corrections on Theo's sheet")
  expect headlines(tab) == ["Theo fills Parts clerk, evenings."]
  expect summary(tab) == "1 post cut, 1 member moves, 0 laid off."
  tab.click("Accept the corrections on Theo's sheet")
  expect headlines(tab) == on_file
}

test "the round and the reader's own answers never change each other" {
  sender = as_member("dana")
  remove_danas_leave(sender)
  (own, tab) = (open_tab("/?step=limits"), cutting([dana]))
  own.click("Forklift permit")
  expect headlines(tab) == danas_chain
  (saved, shown) = (own.stored(:local, answers_key), own.texts(css("main")))
  add_link(sender)
  tab.click(accept_danas)
  expect own.stored(:local, answers_key) == saved and own.texts(css("main")) == shown
}

test "her own sheet is saved in the round just as her link would be, without private leave" {
  own = open_tab("/?step=committee", browser: "dana")
  own.click("Add to the round")
  add_link(own)
  saved = own.stored(:local, round_key) else never
  expect saved.contains("personal") and not saved.contains("parental")
  expect cutting([]).stored(:local, round_key) == saved
}

test "sheets are listed by name, in whatever order they came" {
  for name in each(["theo", "abe"], ["abe", "theo"]) { add_link(as_member(name)) }
  expect cutting([]).texts(css(".sheets h3")) == ["Abe Coleman", "Theo Marsh"]
}

// Dana's and Theo's posts are cut. Both sheets have a warning, and hers is accepted.
fn with_two_sheets() -> BrowserTab {
  (hers, his) = (as_member("dana"), as_member("theo"))
  remove_danas_leave(hers)
  for label in ["Limits", "Inventory training"] { his.click(label) }
  for member in [hers, his] { add_link(member) }
  tab = cutting([dana, "Yard driver, evenings (Theo)"])
  tab.click(accept_danas)
  tab
}

test "Undo brings back the cuts, the sheets and their switches" {
  tab = with_two_sheets()
  before = (headlines(tab), tab.texts(css(".sheets li")))
  tab.click("Clear the round")
  expect headlines(tab).is_empty() and tab.count(css(".sheets li")) == 0
  tab.click("Undo")
  expect (headlines(tab), tab.texts(css(".sheets li"))) == before and tab.is_checked(accept_danas)
}

test "Undo keeps what other tabs have entered since, and accepts no later sheet" {
  (tab, later) = (with_two_sheets(), open_tab("/?step=limits"))
  for label in ["High-voltage license", "Committee"] { later.click(label) }
  tab.click("Clear the round")
  later.click("Add to the round")
  other = cutting([omar])
  tab.click("Undo")
  expect summary(other).starts_with("3 posts cut") and not other.is_checked(accept_danas)
  expect other.texts(css(".sheets h3")) == ["Dana Okafor", "Theo Marsh"]
  expect other.texts(css(".sheets .alert"))[0].contains("no high-voltage license")
}

test "a printout has the cuts, the turns, the sheets and whose corrections were accepted" {
  set_time_limit(2m)
  tab = with_two_sheets()
  tab.click("Protect pay")
  tab.set_printing(true)
  expect tab.texts(css(".sheets h3")) == ["Dana Okafor", "Theo Marsh"]
  expect tab.texts(css(".ruling")).map(it => Text(it.cut('.').0))
    == ["Corrections accepted", "Corrections not accepted"]
  printed = [
    "Cut on Mar 1, 2027: Welder, days (Dana); Yard driver, evenings (Theo).",
    "With the proposed clause: “A displaced member keeps at least 85% of their old rate.”",
    "Dana takes Welder, evenings, and bumps Marek.",
    "Who ends differently",
  ]
  expect printed.all(it => tab.is_visible(it))
  controls = ["The cuts", "Try a clause", "Print", "Clear the round", "Replay", accept_danas]
  expect controls.all(it => not tab.is_visible(it))
  tab.set_printing(false)
  expect controls.all(it => tab.is_visible(it))
}

test "a round with sheets and a clause fits a phone" {
  set_time_limit(2m)
  tab = with_two_sheets()
  tab.click("Stay in the department")
  tab.resize(360, 740)
  expect tab.count(css(".changes td")) > 0 and not tab.overflows_horizontally(css("html"))
}
