import test_tabs { BrowserTab, css, open_tab, role, wait }
import ../helpers { answers_key, round_key }
import ../round/helpers as round {
  cutting, dana, danas_chain, every_post, headlines, omar, summary,
}
import ../rules/people { Member }

with test_tabs

const how_to_begin = "To begin, tick each post that's cut in the list above."

test "an empty round says how to begin, and Dana's cut plays out as her first chain" {
  tab = cutting([])
  expect tab.is_visible(how_to_begin) and headlines(tab).is_empty()
  tab.click(dana)
  expect summary(tab) == "1 post cut, 3 members move, 0 laid off."
  expect headlines(tab) == danas_chain and not tab.is_visible(how_to_begin)
  expect tab.texts(css(".turn .number")) == ["1", "2", "3"]
  expect tab.texts(css(".turn .lost")) == [
    "4,801 days. Lost Welder, days, in the cut.",
    "4,277 days. Lost Storekeeper, days, when bumped by Dana.",
    "3,577 days. Lost Tire fitter, days, when bumped by Priya.",
  ]
  expect tab.texts(css(".turn .pay")) == ["$34.10 → $29.80", "$29.80 → $27.90", "$27.90 → $27.90"]
  tab.click(dana)
  expect tab.is_visible(how_to_begin) and headlines(tab).is_empty()
}

test "only Omar gets Storekeeper, days, whichever post is ticked first" {
  tab = cutting(each([dana, omar], [omar, dana]).map(it => Text(it)))
  expect summary(tab) == "2 posts cut, 5 members move, 0 laid off."
  expect headlines(tab) == [
    "Omar takes Storekeeper, days, and bumps Priya.",
    "Dana takes Tire fitter, days, and bumps Cal.",
    "Priya takes Tire fitter, evenings, and bumps Bea.",
    "Cal fills Tire fitter, nights.",
    "Bea fills Parts clerk, evenings.",
  ]
}

test "cutting the vacancy that Cal would fill ends in Ravi's layoff" {
  tab = cutting([dana, "Tire fitter, evenings (Bea)"])
  expect headlines(tab) == danas_chain + ["Bea fills Parts clerk, evenings."]
  tab.click("Tire fitter, nights (vacant)")
  expect summary(tab) == "3 posts cut, 6 members move, 1 laid off."
  expect headlines(tab)
    == danas_chain[..2] + [
      "Cal takes Yard driver, evenings, and bumps Theo.",
      "Theo takes Cleaner, evenings, and bumps Zoe.",
      "Bea fills Parts clerk, evenings.",
      "Zoe takes Cleaner, nights, and bumps Ravi.",
      "Ravi is laid off, with nothing open.",
    ]
  expect tab.texts(css(".turn .pay")).last() == "$21.50 → no pay"
}

test "cutting only a vacant post moves nobody" {
  tab = cutting(["Tire fitter, nights (vacant)"])
  expect summary(tab) == "1 post cut, 0 members move, 0 laid off."
  expect tab.is_visible("Only vacant posts are cut, so nobody has a turn.")
}

test "cutting every post lays everyone off in every tab, until it's cleared, and Dana keeps her options" {
  (options, second) = (open_tab("/?step=options"), open_tab("/?step=round"))
  hers = options.texts(css(".choice"))
  tab = cutting(every_post())
  tab.reload()
  for it in [tab, second] {
    expect summary(it) == "27 posts cut, 0 members move, 24 laid off."
    names = headlines(it).map(line => Text(line.cut(' ').0))
    expect [0, 8, 9, 22, 23].map(at => names[at]) == ["Walt", "Dana", "Noor", "Eli", "Ravi"]
  }

  tab.click("Clear the round")
  expect tab.is_visible(how_to_begin) and second.is_visible(how_to_begin)
  expect options.texts(css(".choice")) == hers
  tab.click("Undo")
  expect summary(second) == "27 posts cut, 0 members move, 24 laid off."
  options.reload()
  expect options.texts(css(".choice")) == hers and options.count(css(".choice .pay")) == 7
}

test "the committee is told when the saved round can't be read, and not about anyone's answers" {
  tab = cutting([dana])
  tab.store(:local, answers_key, "?")
  expect tab.count(role(:alert)) == 0 and headlines(tab) == danas_chain
  tab.store(:local, round_key, "?")
  tab.reload()
  expect tab.texts(role(:alert))
    == ["The round saved in this browser can't be read, so this one starts empty."]
}

fn tagged(tab: BrowserTab, as_role: Str) -> List<Text> {
  tab.texts(css(".tag[data-role={as_role}] b")).sorted()
}

test "the board plays the turns, stops at one, and starts over when the round changes" {
  tab = cutting([dana, omar])
  expect tagged(tab, "displaced") == ["Dana", "Omar"] and tab.count(css(".seat.cut")) == 2
  wait(1s)
  expect tagged(tab, "moved") == ["Omar"] and tagged(tab, "displaced") == ["Dana", "Priya"]
  wait(4s)
  expect tagged(tab, "moved") == ["Bea", "Cal", "Dana", "Omar", "Priya"]
  expect tab.count(css(".arrow")) == 5
  expect tab.has_text(css(".stage small"), "seniority. Choose a turn to stop the round there.")
  tab.click(css(".turns li:nth-child(2) button"))
  wait(5s)
  expect tagged(tab, "displaced") == ["Cal", "Priya"]
  tab.click("Replay")
  wait(5s)
  expect tagged(tab, "moved").size == 5
  tab.click(omar)
  expect tagged(tab, "moved").is_empty() and tagged(tab, "displaced") == ["Dana"]
}

test "the board has room for all 24 who are laid off, on a phone too" {
  set_time_limit(2m)
  tab = cutting(every_post())
  tab.set_reduced_motion(true)
  tab.resize(each(360, 1200), 740)
  tab.reload()
  names = tagged(tab, "laid_off")
  expect names == Member.all.map(it => it.first_name()).sorted()
  gate = tab.bounding_box(css(".gate"))
  for name in names {
    tag = tab.bounding_box(css(".tag b", text: name))
    expect gate.y <= tag.y and tag.y + tag.height <= gate.y + gate.height
  }

  expect not tab.overflows_horizontally(css("html"))
}

test "a round that has already been saved still opens" {
  tab = cutting([])
  saved = [
    `{"cuts":[8],"sheets":[["dana",{"answers":{"service":{"hired":15957,"breaks":[]},`,
    `"skills":["welding"],"limits":{"shifts":["evenings"],"lowest_pay":2500},"ranking":[]},`,
    `"is_accepted":true}]]}`,
  ]
  tab.store(:local, round_key, saved.join(""))
  tab.reload()
  expect headlines(tab)[0] == "Dana takes Welder, evenings, and bumps Marek."
}
