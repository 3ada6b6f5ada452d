import test_tabs { BrowserTab, css, open_tab, wait }
import ../helpers { as_member, having_moved, move_to, refused_mark, rows, toggle }
import ../round/helpers as round { add_and_cut, headlines }

with test_tabs

fn follow(tab: BrowserTab, title: Str) { tab.click(css(".option .title", text: title)) }

test "Dana's options are listed by pay, each with its chain" {
  tab = open_tab("/?step=options")
  expect tab.texts(css(".choice .title")) == [
    "Storekeeper, days", "Tire fitter, days", "Tire fitter, evenings", "Yard driver, days",
    "Yard driver, evenings", "Parts clerk, days", "Parts clerk, evenings", "Take the layoff",
  ]
  expect tab.texts(css(".choice .pay"))
    == ["$29.80", "$27.90", "$27.90", "$27.10", "$27.10", "$25.60", "$25.60"]
  expect tab.texts(css(".choice .trail")) == [
    "Bumps Priya → Cal", "Bumps Cal", "Bumps Bea", "Bumps Noor → Theo → Zoe → Ravi",
    "Bumps Theo → Zoe → Ravi", "Bumps Mei → Kit", "Bumps nobody", "Bumps nobody",
  ]
  expect tab.texts(css(".choice .loss"))
    == ["Ravi is laid off", "Ravi is laid off", "Kit is laid off", "Dana is laid off"]
}

test "a chain is told down to its vacancy" {
  expect open_tab("/?step=options").texts(css(".story li")) == [
    "Your post is cut. Welder, days.",
    "You bump Priya. Storekeeper, days, $34.10 → $29.80. Senior by 524 days.",
    "Priya bumps Cal. Tire fitter, days, $29.80 → $27.90. Senior by 700 days.",
    "Cal fills a vacancy. Tire fitter, nights, still $27.90.",
    "Nobody is laid off. The chain ends in a vacancy.",
  ]
}

test "a chain is told down to its layoff" {
  tab = open_tab("/?step=options")
  follow(tab, "Yard driver, days")
  expect tab.texts(css(".story li"))[1..] == [
    "You bump Noor. Yard driver, days, $34.10 → $27.10. Tied on days, and senior by hire date.",
    "Noor bumps Theo. Yard driver, evenings, still $27.10. Senior by 2,163 days.",
    "Theo bumps Zoe. Cleaner, evenings, $27.10 → $21.50. Senior by 1,315 days.",
    "Zoe bumps Ravi. Cleaner, nights, still $21.50. Senior by 812 days.",
    "Ravi is laid off. No post that Ravi would accept is open.",
  ]
  follow(tab, "Take the layoff")
  expect tab.texts(css(".story strong")) == ["Your post is cut.", "You're laid off."]
}

test "with nothing open, the layoff is all that's left" {
  tab = open_tab("/?step=limits")
  tab.type("Lowest hourly pay", "3840")
  tab.click("Next: Follow each option")
  expect tab.is_visible("No post is open to you, so you'd be laid off.")
  expect tab.is_visible("If you take the layoff") and tab.count(css(".choice")) == 0
  expect tab.texts(css(".option")) == ["Take the layoff"]
}

// Reads where a name tag is drawn, by finding the headings that it lines up with.
fn place_of(tab: BrowserTab, name: Str) -> Text {
  tag = tab.bounding_box(css(".tag b", text: name))
  row = tab.texts(css(".jobs b")).min_by(
    job => (tab.bounding_box(css(".jobs b", text: job)).y - tag.y).abs().to_int_clamped(0, 9999)
  )
  shift = tab.texts(css(".shifts span")).first_where(shift => {
    heading = tab.bounding_box(css(".shifts span", text: shift))
    heading.x <= tag.x <= heading.x + heading.width
  })

  "{row else ""} {shift else ""}"
}

test "the board plays a chain, and ends with everyone where the story puts them" {
  tab = open_tab("/?step=options")
  follow(tab, "Yard driver, days")
  expect tab.count(css(".arrow")) == 0
  wait(1s)
  expect tab.texts(css(".tag[data-role=displaced] b")) == ["Noor"] and tab.count(css(".arrow")) == 1
  wait(5s)
  expect ["You", "Noor", "Theo", "Zoe", "Ravi", "Priya"].map(name => place_of(tab, name)) == [
    "Yard driver Days",
    "Yard driver Evenings",
    "Cleaner Evenings",
    "Cleaner Nights",
    "Laid off Nights",
    "Storekeeper Days",
  ]
  expect tab.count(css(".tag")) == 24 and tab.count(css(".arrow")) == 5
}

test "a line of the story stops the play there, and Replay starts it over" {
  tab = open_tab("/?step=options")
  expect tab.has_text(css("#chain small"), "seniority. Choose a line to stop the chain there.")
  tab.click(css(".story strong", text: "Priya bumps Cal."))
  wait(10s)
  expect tab.texts(css(".tag[data-role=displaced] b")) == ["Cal"]
  tab.click("Replay")
  tab.click("Replay")
  wait(1s)
  expect tab.texts(css(".story [aria-current] strong")) == ["You bump Priya."]
}

test "picking a short chain in the middle of a long one starts it afresh" {
  tab = open_tab("/?step=options")
  follow(tab, "Yard driver, days")
  wait(4s)
  follow(tab, "Parts clerk, evenings")
  wait(10s)
  expect tab.texts(css(".story [aria-current] strong")) == ["Nobody is laid off."]
  expect tab.texts(css(".tag:not([data-role=other]) b")) == ["You"]
}

fn top_three(tab: BrowserTab) -> List<Text> { tab.texts(css(".choice .title"))[..3] }

test "dragging ranks the options, and the order is kept until she resets it" {
  tab = open_tab("/?step=options")
  tab.drag("Move Tire fitter, evenings", "Move Storekeeper, days")
  tab.reload()
  expect top_three(tab) == ["Tire fitter, evenings", "Storekeeper, days", "Tire fitter, days"]
  expect tab.texts(css(".choice .rank")) == ["1", "2", "3", "4", "5", "6", "7", "8"]
  expect tab.is_visible("If you choose Tire fitter, evenings")
  tab.click("Order by pay again")
  expect top_three(tab) == ["Storekeeper, days", "Tire fitter, days", "Tire fitter, evenings"]
}

test "the keys rank too, and a move that's given up changes nothing" {
  tab = open_tab("/?step=options")
  tab.focus("Move Storekeeper, days")
  for key in ["space", "down", "down", "escape"] { tab.press(key) }
  expect top_three(tab) == ["Storekeeper, days", "Tire fitter, days", "Tire fitter, evenings"]
  for key in ["space", "down", "space"] { tab.press(key) }
  expect top_three(tab) == ["Tire fitter, days", "Storekeeper, days", "Tire fitter, evenings"]
}

test "a post that opens after she has ranked goes just above the layoff, even if it pays best" {
  tab = open_tab("/?step=options")
  tab.drag("Move Tire fitter, evenings", "Move Storekeeper, days")
  tab.click("Limits")
  tab.click("Nights")
  tab.click("Options")
  expect tab.texts(css(".choice .title"))[7..]
    == ["Welder, nights", "Tire fitter, nights", "Yard driver, nights", "Take the layoff"]
}

test "a tie between two people hired on one day is told as going by lot" {
  tab = as_member("eli")
  tab.click("Options")
  expect tab.texts(css(".story li"))[1]
    == "You bump Ravi. Cleaner, nights, still $21.50. Tied on days, and senior by lot."
}

test "her arrow is drawn from the post that's cut down to the one she takes" {
  tab = open_tab("/?step=options")
  follow(tab, "Yard driver, days")
  wait(2s)
  arrow = tab.bounding_box(css(".arrow[data-role=you] path"))
  (cut, you) = (tab.bounding_box(css(".seat.cut")), tab.bounding_box(css(".tag[data-role=you]")))
  expect (arrow.y - (cut.y + cut.height)).abs() < 4.0 and cut.x < arrow.x < cut.x + cut.width

  // The arrow's head, which is 8 pixels high, covers the rest.
  expect 0.0 < you.y - (arrow.y + arrow.height) < 8.0
}

test "a first choice that's closed while she moves another is still first when it reopens" {
  tab = open_tab("/?step=options")
  tab.drag("Move Tire fitter, evenings", "Move Storekeeper, days")
  for label in ["Limits", "Evenings", "Options"] { tab.click(label) }
  tab.drag("Move Parts clerk, days", "Move Yard driver, days")
  for label in ["Limits", "Evenings", "Committee"] { tab.click(label) }
  expect tab.texts(css(".today .title")) == [
    "Tire fitter, evenings", "Storekeeper, days", "Tire fitter, days", "Parts clerk, days",
    "Yard driver, days", "Yard driver, evenings", "Parts clerk, evenings", "Take the layoff",
  ]
}

test "a ranking that's reset by mistake can be brought back" {
  tab = open_tab("/?step=options")
  tab.drag("Move Tire fitter, evenings", "Move Storekeeper, days")
  tab.click("Order by pay again")
  tab.click("Undo")
  expect top_three(tab) == ["Tire fitter, evenings", "Storekeeper, days", "Tire fitter, days"]
}

test "an option can be moved to the very end" {
  tab = open_tab("/?step=options")
  tab.focus("Move Storekeeper, days")
  tab.press("space")
  for _ in 0..9 { tab.press("down") }
  tab.press("space")
  expect tab.texts(css(".choice .title"))[5..]
    == ["Parts clerk, evenings", "Take the layoff", "Storekeeper, days"]
}

test "a layoff that's first is played out after a reload, and Undo brings it back there" {
  tab = open_tab("/?step=options")
  tab.drag("Move the layoff", "Move Storekeeper, days")
  tab.reload()
  expect tab.texts(css(".story li"))[1..] == ["You're laid off. Nobody else moves."]
  expect tab.texts(css(".refused")) == List<Text>.filled(7, refused_mark)
  tab.click("Order by pay again")
  expect tab.count(css(".refused")) == 0
  expect tab.texts(css(".choice .title"))[7] == "Take the layoff"
  expect tab.is_visible("If you choose Storekeeper, days")
  tab.click("Undo")
  expect top_three(tab) == ["Take the layoff", "Storekeeper, days", "Tire fitter, days"]
  expect tab.is_visible("If you take the layoff")
}

test "posts that her answers open go just above the layoff, and aren't marked as refused" {
  tab = having_moved("the layoff", 4)
  for label in ["Limits", "Nights", "Options"] { tab.click(label) }
  expect rows(tab, ".ranking") == [
    "1 Storekeeper, days", "2 Tire fitter, days", "3 Tire fitter, evenings", "4 Welder, nights",
    "5 Tire fitter, nights", "6 Yard driver, nights", "7 Take the layoff", "8 Yard driver, days *",
    "9 Yard driver, evenings *", "10 Parts clerk, days *", "11 Parts clerk, evenings *",
  ]

  // The next move ranks them where they're showing.
  before = rows(tab, ".ranking")
  tab.drag("Move Tire fitter, days", "Move Storekeeper, days")
  expect rows(tab, ".ranking") == ["1 Tire fitter, days", "2 Storekeeper, days"] + before[2..]
}

test "a post below the layoff can still be followed" {
  tab = having_moved("the layoff", 1)
  follow(tab, "Tire fitter, days")
  expect tab.texts(css(".story strong"))[1..3] == ["You bump Cal.", "Cal fills a vacancy."]
}

// She has ranked all seven posts, and the three on evenings are closed for now.
fn ranked_and_without_evenings() -> BrowserTab {
  tab = having_moved("Tire fitter, days", 1)
  toggle(tab, "Evenings")
  tab
}

const her_posts: List<Text> = [
  "1 Tire fitter, days", "2 Storekeeper, days", "3 Tire fitter, evenings", "4 Yard driver, days",
  "5 Yard driver, evenings", "6 Parts clerk, days", "7 Parts clerk, evenings",
]

test "a layoff that she puts last again is below her closed posts too, so she fills a vacancy" {
  set_time_limit(2m)
  tab = ranked_and_without_evenings()
  move_to(tab, "the layoff", 4)
  (row, number) = each(("the layoff", 5), ("Parts clerk, days", 4))
  move_to(tab, row, number)
  toggle(tab, "Evenings")
  expect rows(tab, ".ranking") == her_posts + ["8 Take the layoff"]
  add_and_cut(tab)
  tab.click("Fill vacancies first")
  expect headlines(tab) == ["Dana fills Parts clerk, evenings."]
}

test "a layoff that she moves down passes the closed posts, as far as the next open one" {
  set_time_limit(2m)
  tab = ranked_and_without_evenings()
  for number in [3, 4] { move_to(tab, "the layoff", number) }
  toggle(tab, "Evenings")
  expect rows(tab, ".ranking")
    == her_posts[..5] + ["6 Take the layoff", "7 Parts clerk, days *", "8 Parts clerk, evenings *"]
}

test "a closed post stays below the layoff through a move that takes no post past it" {
  set_time_limit(2m)
  tab = having_moved("the layoff", 7)
  toggle(tab, "Evenings")
  move_to(tab, "Tire fitter, days", 1)
  toggle(tab, "Evenings")
  expect rows(tab, ".ranking")
    == her_posts[..6] + ["7 Take the layoff", "8 Parts clerk, evenings *"]
}

test "a closed post stays above a layoff that she puts first, and she takes it once it's open" {
  set_time_limit(2m)
  tab = having_moved("Tire fitter, evenings", 1)
  toggle(tab, "Evenings")
  move_to(tab, "the layoff", 1)
  toggle(tab, "Evenings")
  expect rows(tab, ".ranking") == [
    "1 Tire fitter, evenings", "2 Take the layoff", "3 Storekeeper, days *",
    "4 Tire fitter, days *", "5 Yard driver, days *", "6 Yard driver, evenings *",
    "7 Parts clerk, days *", "8 Parts clerk, evenings *",
  ]
  add_and_cut(tab)
  expect headlines(tab)[0] == "Dana takes Tire fitter, evenings, and bumps Bea."
}

test "Undo after ordering by pay replaces a newer ranking" {
  set_time_limit(2m)
  tab = having_moved("Tire fitter, days", 1)
  tab.click("Order by pay again")
  move_to(tab, "the layoff", 1)
  expect rows(tab, ".ranking")[0] == "1 Take the layoff"
  tab.click("Undo")
  expect rows(tab, ".ranking") == her_posts + ["8 Take the layoff"]
  expect tab.count(css(".refused, .unranked")) == 0
}

test "the board that plays a chain marks her post as cut, and its seats can't be chosen" {
  tab = open_tab("/?step=options")
  expect tab.texts(css(".seat.cut")) == ["Cut"] and tab.count(css(".seat", text: "Vacant")) == 3
  tab.focus("Replay")
  tab.press("tab")
  expect tab.texts(css(":focus strong")) == ["Your post is cut."]
}
