import codec
import json
import test_tabs { BrowserTab, css, open_tab }
import ../committee/send { Copier }
import ../helpers { Refusing, add_break, as_member, copied_address, having_moved, rows }
import ../rules/jobs { Shift, Skill }
import ../rules/links { pack }
import ../rules/people { Member }
import ../rules/roster { case_on_file }

with test_tabs

const refusal = "This link is damaged or cut short. Ask the member to send it again."

test "a link shows the member's sheet in another browser, and leaves that browser's answers alone" {
  member = open_tab("/?step=limits")
  member.click("Nights")
  member.click("Options")
  member.drag("Move Storekeeper, days", "Move Welder, nights")
  steward = open_tab(copied_address(member), browser: "steward")
  expect steward.texts(css(".today .title"))[..2] == ["Storekeeper, days", "Welder, nights"]
  expect steward.texts(css(".today li")) == member.texts(css(".today li"))
  steward.click("Count more personal leave")
  expect steward.texts(css(".new .title")) == ["Welder, evenings"]
  steward.click("Limits")
  expect not steward.is_checked("Nights")
}

test "a damaged link says so, and shows nobody's sheet" {
  address = copied_address(open_tab("/"))
  tab = open_tab(each(address[..address.size - 9], "/?step=received"))
  expect tab.is_visible(refusal)
  expect tab.count(css(".choice")) == 0
}

fn add_leave(tab: BrowserTab, reason: Str) {
  add_break(tab, reason, "2023-01-01", "2023-12-31")
  expect tab.is_visible("Jan 1, 2023 to Dec 31, 2023")
}

test "private leave changes neither the link that's copied nor the sheet that's printed" {
  tab = open_tab("/")
  (link, sheet) = (copied_address(tab), tab.texts(css("main")))
  add_leave(tab, each("Parental leave", "Medical leave", "Military leave"))
  expect copied_address(tab) == link
  expect tab.texts(css("main")) == sheet
}

test "a browser that won't copy shows the link, without private leave" with Copier = Refusing {} {
  tab = open_tab("/")
  add_leave(tab, "Medical leave")
  tab.click("Committee")
  tab.click("Copy a link for the committee")
  link = tab.value("This browser wouldn't copy the link, so copy it from here")
  expect link.cut('?').1 == "step=received#{pack(case_on_file(:dana))}"
}

// The claim in app.stet only says how a link ends, and what comes before the `#` reaches the host.
test "a link has nothing before its answers but the page's address" {
  tab = open_tab("/?step=committee")
  tab.click("Copy a link for the committee")
  expect tab.copied() == "https://page.test/?step=received#{pack(case_on_file(:dana))}"
}

test "the link that's shown follows an answer that's changed later" with Copier = Refusing {} {
  (tab, other) = (open_tab("/?step=committee"), open_tab("/?step=limits"))
  tab.click("Copy a link for the committee")
  other.click("Nights")
  link = tab.value("This browser wouldn't copy the link, so copy it from here")
  steward = open_tab("/?{link.cut('?').1 else ""}", browser: "steward")
  expect steward.texts(css(".particulars dd"))[3] == "Any shift, at $25.00 or more"
}

test "a link in which one letter has turned $25.00 into $35.00 shows no sheet" {
  var other = case_on_file(:dana)
  other.answers.limits.lowest_pay = 3500
  (hers, wrong) = (pack(case_on_file(:dana)), pack(other))
  var at = 0
  while hers[at] == wrong[at] { at += 1 }
  tab = open_tab("/?step=received#{wrong[..at + 1]}{hers[at + 1..]}")
  expect tab.texts(css(".alert")) == [refusal]
  expect tab.count(css(".particulars")) == 0
}

test "a link that was made before links had a checksum is refused" {
  tab = open_tab("/?step=received#{codec.base64_url(json.encode(case_on_file(:noor)))}")
  expect tab.texts(css(".alert")) == [refusal] and tab.count(css(".particulars")) == 0
}

// The page gets what follows the `#` with its percent signs decoded.
test "a character that means something in an address is refused too" {
  link = pack(case_on_file(:dana))
  (at, stray) = (each(0, link.size - 2, link.size), each("%", "#", "?", "&", "é"))
  tab = open_tab("/?step=received#{link[..at]}{stray}{link[at..]}")
  expect tab.texts(css(".alert")) == [refusal] and tab.count(css(".particulars")) == 0
}

test "a sheet that came by link says to confirm it, on paper too, and her own sheet doesn't" {
  caution = "A link doesn't show who made it, so confirm it with the member."
  member = open_tab("/")
  steward = open_tab(copied_address(member), browser: "steward")
  expect steward.texts(css(".standing")) == ["4,801 days, number 9 of 24"]
  expect steward.texts(css(".alert")) == [caution] and not member.is_visible(caution)
  steward.set_printing(true)
  expect steward.is_visible(caution)
}

test "a member who'd take the layoff first has it first on the sheet that she sends" {
  member = open_tab("/?step=options")
  member.drag("Move the layoff", "Move Storekeeper, days")
  steward = open_tab(copied_address(member), browser: "steward")
  expect steward.texts(css(".today .title"))[..2] == ["Take the layoff", "Storekeeper, days"]
}

test "the committee gets all that a member is offered, in the order that she sees" {
  set_time_limit(2m)
  member = as_member(each(Member.all).name)
  member.click("Options")
  if member.is_visible("No post is open to you, so you'd be laid off.") { return }
  offered = member.texts(css(".option"))
  expect open_tab(copied_address(member), browser: "steward").texts(css(".today li")) == offered
}

test "her list, her sheet, its printout and her link all have the layoff where she put it" {
  expected: List<Text> = [
    "1 Storekeeper, days", "2 Tire fitter, days", "3 Tire fitter, evenings", "4 Take the layoff",
    "5 Yard driver, days *", "6 Yard driver, evenings *", "7 Parts clerk, days *",
    "8 Parts clerk, evenings *",
  ]
  member = having_moved("the layoff", 4)
  member.reload()
  expect rows(member, ".ranking") == expected
  steward = open_tab(copied_address(member), browser: "steward")
  expect rows(steward, ".today") == expected and not steward.has_text(css("main"), "order of pay")
  expect rows(member, ".today") == expected
  member.set_printing(true)
  expect rows(member, ".today") == expected
}

test "a shift or a qualification that a hand-made link repeats is named once, in Round too" {
  var case = case_on_file(:dana)
  case.answers.limits.shifts = [:days, :days]
  case.answers.skills.extend([:high_voltage, :high_voltage])
  warning = "For the committee to check: the union's file shows no high-voltage license."
  tab = open_tab("/?step=received#{pack(case)}")
  expect tab.texts(css(".particulars dd"))[2..] == [
    "Diesel certificate, Welding ticket, Bus license, Forklift permit, Inventory training, High-voltage license",
    "Days, at $25.00 or more",
  ]
  expect tab.texts(css(".alert.warning")) == [warning]
  for label in ["Add to the round", "Round"] { tab.click(label) }
  expect tab.texts(css(".sheets .limits")) == ["Would accept: Days, at $25.00 or more"]
  expect tab.texts(css(".sheets .alert")) == [warning]
}

// Anyone can make a link, and put any lists in it.
test "a link reads just as it would if it gave each shift and qualification once" (
  skills: List<Skill>,
  shifts: List<Shift>,
) {
  set_time_limit(5m)
  expect read_by_link(skills, shifts)
    == read_by_link(Set.of(skills).into_list(), Set.of(shifts).into_list())
}

// All that the sheet says, and then all that Round says once it's added.
fn read_by_link(skills: [Skill], shifts: [Shift]) -> List<Text> {
  var case = case_on_file(:dana)
  (case.answers.skills, case.answers.limits.shifts) = (skills, shifts)
  tab = open_tab("/?step=received#{pack(case)}")
  tab.click("Add to the round")
  on_sheet = tab.texts(css("main"))
  tab.click("Round")
  said = on_sheet + tab.texts(css("main"))
  tab.close()
  said
}
