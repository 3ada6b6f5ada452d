import test_tabs { BrowserTab, css, open_tab }
import ../helpers { as_member }

with test_tabs

fn open_names(tab: BrowserTab) -> List<Text> { tab.texts(css(".tag[data-role=open] b")) }

test "the board marks the posts that are open to Dana" {
  tab = open_tab("/?step=limits")
  expect tab.is_visible("7 posts are open to you")
  expect open_names(tab) == ["Priya", "Cal", "Bea", "Noor", "Theo", "Mei"]
  expect tab.count(css(".seat.open")) == 7
  expect tab.is_visible(
    "Green posts are open. Under each name are that person's days of seniority."
  )
}

test "each answer opens or closes posts, and is remembered" {
  tab = open_tab("/?step=limits")
  tab.click("Nights")
  expect open_names(tab) == ["Lena", "Priya", "Cal", "Bea", "Noor", "Theo", "Sam", "Mei"]
  tab.click("Forklift permit")
  expect open_names(tab) == ["Lena", "Noor", "Theo", "Sam", "Mei"]
  tab.type("Lowest hourly pay", "2710")
  expect open_names(tab) == ["Lena", "Noor", "Theo", "Sam"]
  tab.type("Lowest hourly pay", "2720")
  tab.reload()
  expect open_names(tab) == ["Lena"] and tab.is_visible("1 post is open to you")
  expect tab.texts(css(".pay")) == ["$27.20 an hour"]
  tab.click("Nights")
  expect tab.is_visible("No post is open to you")
}

test "choosing a post says why it's open or closed" {
  (post, reason) = each(
    ("Welder, days (Dana)", "This is your own post, the one that's cut."),
    (
      "Electrician, nights (vacant)",
      "You don't have the high-voltage license that it needs (article 4).",
    ),
    (
      "Mechanic, evenings (Yusuf)",
      "It pays $2.10 more than your post, which is more than a bump may gain (article 4).",
    ),
    ("Welder, evenings (Marek)", "Marek is 43 days ahead of you (article 3)."),
    (
      "Cleaner, nights (Eli)",
      "Only the most junior person in a job and shift can be bumped, and only if it has no vacancy (article 4).",
    ),
    ("Welder, nights (Lena)", "The agreement allows it, but you've ruled out nights."),
    (
      "Cleaner, days (Kit)",
      "The agreement allows it, but $21.50 is below your lowest pay of $25.00.",
    ),
    (
      "Yard driver, days (Noor)",
      "It's open: you're qualified, and Noor is tied on days, and behind you by hire date.",
    ),
    ("Parts clerk, evenings (vacant)", "It's open: you're qualified, and nobody has to move."),
  )
  tab = open_tab("/?step=limits")
  tab.click(post)
  expect tab.texts(css(".verdict")) == ["{post}. {reason}"]
}

test "the board gives each job's rate and each person's days" {
  tab = open_tab("/?step=limits")
  expect tab.texts(css(".jobs span"))
    == ["$38.40", "$36.20", "$34.10", "$29.80", "$27.90", "$27.10", "$25.60", "$21.50"]
  expect tab.texts(css(".tag[data-role=open] span"))
    == ["4,277", "3,577", "2,037", "4,801", "2,638", "1,757"]
  expect tab.is_visible("You earn $34.10 now. Below your limit, you'd take the layoff.")
}

test "the pay slider's lowest notch means any pay, as it did before she touched it" {
  tab = as_member("walt")
  tab.click("Limits")
  for pay in ["2160", "2150"] { tab.type("Lowest hourly pay", pay) }
  tab.click("Committee")
  expect tab.texts(css(".particulars dd"))[3] == "Any shift, at any pay"
}
