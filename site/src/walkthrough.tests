// The two examples in README.md, step by step.
import test_tabs { BrowserTab, css, open_tab }
import ./helpers { refused_mark, rows }
import ./round/helpers as round { dana, danas_chain, headlines, omar, summary }

with test_tabs

const clause = "Count more personal leave"

fn go_through_danas_case(tab: BrowserTab) {
  tab.click("Start as Dana")
  expect tab.texts(css(".sum dd"))[2] == "−120" and tab.is_visible("4,801 days")
  expect tab.is_visible("Number 9 of 24 on the seniority list")

  for label in ["Limits", "Welder, evenings (Marek)"] { tab.click(label) }
  expect tab.is_visible("7 posts are open to you")
  expect tab.has_text(css(".verdict"), "Marek is 43 days ahead of you (article 3).")

  tab.click("Options")
  expect rows(tab, ".ranking")[0] == "1 Storekeeper, days" and tab.texts(css(".pay"))[0] == "$29.80"
  expect tab.texts(css(".story strong"))[1..4]
    == ["You bump Priya.", "Priya bumps Cal.", "Cal fills a vacancy."]

  tab.drag("Move the layoff", "Move Tire fitter, days")
  expect rows(tab, ".ranking")[1] == "2 Take the layoff"
  expect tab.texts(css(".refused")) == List<Text>.filled(6, refused_mark)

  for label in ["Committee", clause] { tab.click(label) }
  expect tab.texts(css(".proposed .standing")) == ["4,921 days, number 8 of 24"]
  expect tab.texts(css(".new .title, .new .note"))
    == ["Welder, evenings", "New, and not ranked yet."]
  tab.click(clause)
}

fn settle_a_round(tab: BrowserTab) {
  for label in ["Add to the round", "See the round", dana] { tab.click(label) }
  expect summary(tab) == "1 post cut, 3 members move, 0 laid off." and headlines(tab) == danas_chain

  tab.click(omar)
  expect headlines(tab)[..2]
    == ["Omar takes Storekeeper, days, and bumps Priya.", "Dana chooses the layoff."]
  expect tab.texts(css(".missed")) == ["Storekeeper, days was closed because Omar is senior."]

  tab.click(clause)
  expect headlines(tab)[1] == "Dana takes Welder, evenings, and bumps Marek."
  endings = tab.texts(css(".changes td")).chunks(3).map(it => it.join(" | "))
  expect endings.has("Dana | Laid off | Welder, evenings, at $34.10")
  expect endings.has("Ravi | Own post: Cleaner, nights, at $21.50 | Laid off")
}

test "README.md's case and its round work as shown" {
  set_time_limit(2m)
  tab = open_tab("/")
  go_through_danas_case(tab)
  settle_a_round(tab)
}
