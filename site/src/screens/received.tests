import test_tabs { BrowserTab, css, open_tab }

with test_tabs

fn copied_address(tab: BrowserTab) -> Text {
  tab.click("Committee")
  tab.click("Copy a link for the committee")
  link = tab.copied() else panic("nothing was copied")
  "/?{link.cut('?').1 else ""}"
}

test "a link shows the member's sheet in another browser, and leaves that browser's answers alone" {
  member = open_tab("/?step=limits")
  member.click("Nights")
  member.click("Options")
  member.drag("Move Storekeeper, days", "Move Welder, nights")
  steward = open_tab(copied_address(member), browser: "steward")
  expect steward.texts(css(".today .title"))[..2] == ["Storekeeper, days", "Welder, nights"]
  expect steward.texts(css(".today li")) == member.texts(css(".today li"))
  steward.click("Count more personal leave")
  expect steward.texts(css(".new .title")) == ["Welder, evenings"]
  steward.click("Limits")
  expect not steward.is_checked("Nights")
}

test "a damaged link says so, and shows nobody's sheet" {
  address = copied_address(open_tab("/"))
  tab = open_tab(each(address[..address.size - 9], "/?step=received"))
  expect tab.is_visible("This link is damaged or cut short. Ask the member to send it again.")
  expect tab.count(css(".choice")) == 0
}
