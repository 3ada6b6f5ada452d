import test_tabs { css, open_tab }

with test_tabs

const who = "Whose post is cut on Mar 1, 2027?"

test "looking at someone else in another tab leaves this one's member and form alone" {
  (one, other) = (open_tab("/?step=service"), open_tab("/"))
  one.click("Add a break")
  one.type("First day away", "2023-01-01")
  other.type(who, "noor")
  expect one.has_text(css(".kicker"), "Dana Okafor")
  expect one.value("First day away") == "2023-01-01"
  expect open_tab("/").is_visible("Start as Noor")
}
