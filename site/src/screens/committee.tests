import test_tabs { BrowserTab, css, open_tab }
import ../helpers { as_member, correct_break, correct_hire_date, having_moved, rows }

with test_tabs

const by_pay = "Dana left these in order of pay."

test "the committee gets her particulars, and her choices in her own order" {
  tab = open_tab("/?step=options")
  tab.drag("Move Tire fitter, evenings", "Move Storekeeper, days")
  tab.click("Committee")
  expect tab.texts(css(".particulars dd")) == [
    "Dana Okafor, hired Sep 9, 2013",
    "Welder, days, at $34.10",
    "Diesel certificate, Welding ticket, Bus license, Forklift permit, Inventory training",
    "Days or Evenings, at $25.00 or more",
  ]
  expect tab.texts(css(".today .title"))[..2] == ["Tire fitter, evenings", "Storekeeper, days"]
  tab.click("Count more personal leave")
  expect tab.texts(css(".proposed .title"))[7] == "Welder, evenings"
  expect tab.texts(css(".note")) == ["New, and not ranked yet.", "Was number 8."]
}

test "counting more leave opens Marek's post, from 73 days on" {
  tab = open_tab("/?step=committee")
  tab.click("Count more personal leave")
  expect tab.texts(css(".standing")) == ["4,801 days, number 9 of 24", "4,921 days, number 8 of 24"]
  expect tab.texts(css(".new .title")) == ["Welder, evenings"]
  expect tab.texts(css(".new .trail")) == ["Bumps Marek → Lena → Sam → Theo → Zoe → Ravi"]
  expect tab.texts(css(".note"))[..2] == ["New.", "Was number 1."]
  tab.type("Figure for Count more personal leave", "72")
  expect tab.texts(css(".summary p"))
    == ["“The first 72 days of a personal leave count as service.”", "No change."]
  tab.click("Count more personal leave")
  expect tab.count(css(".proposed")) == 0
}

test "each clause says what it would do by itself" {
  expect open_tab("/?step=committee").texts(css(".effect")) == [
    "Opens 1 option",
    "Reroutes 2 chains",
    "Closes 1 option, reroutes 1 chain",
    "Opens 1 option, reroutes 2 chains",
    "Opens 2 options, raises the pay of 6 options",
    "Closes 6 options",
    "Closes 5 options",
  ]
}

test "protected pay is shown beside the old rate" {
  tab = open_tab("/?step=committee")
  tab.click("Protect pay")
  expect tab.texts(css(".proposed .pay"))[..3] == ["$29.80", "$28.99", "$28.99"]
  expect tab.texts(css(".note"))[0] == "Today it pays $27.90."
}

test "clauses combine, and a closed option says why" {
  tab = open_tab("/?step=committee")
  tab.click("Bridge a resignation")
  expect tab.texts(css(".note"))[0] == "Today it bumps Priya → Cal, and ends in a vacancy."
  expect tab.texts(css(".closed .note")) == ["Closed. Cal would be senior."]
  expect tab.texts(css("[data-tone=gain] li")) == ["Cal options 7 → 8"]
  tab.click("Stay in the department")
  expect tab.texts(css(".proposed .title")) == ["Tire fitter, evenings", "Take the layoff"]
  expect tab.texts(css(".closed .note"))[0] == "Closed. It's in another department."
}

test "the whole depot's gains and losses are listed" {
  tab = open_tab("/?step=committee")
  tab.click("Count more of a layoff")
  expect tab.texts(css(".sides h3")) == ["1 better off", "2 worse off"]
  expect tab.texts(css("[data-tone=gain] li")) == ["Theo best offer $21.50 → $27.10"]
  expect tab.texts(css("[data-tone=loss] li"))
    == ["Tomas best offer $27.10 → $21.50", "Sam best offer $27.10 → $21.50"]
}

test "filling vacancies first leaves nobody better off, but ends in fewer layoffs" {
  tab = open_tab("/?step=committee")
  tab.click("Fill vacancies first")
  expect tab.texts(css(".layoffs")) == ["11 of those cuts would end in a layoff, against 16 today."]
  expect tab.texts(css("[data-tone=gain] h3")) == ["0 better off"]
  expect tab.texts(css(".closed .note"))[0] == "Closed. A vacancy would have to come first."
}

test "with nothing open, the sheet says so" {
  tab = as_member("ravi")
  tab.click("Committee")
  tab.click("Protect pay")
  expect tab.count(css(".alert", text: "No post is open, so Ravi would be laid off.")) == 2
  expect tab.count(css(".choice")) == 0 and not tab.has_text(css("main"), "order of pay")
}

test "a printout has the sheet and the clause's wording, and no controls" {
  tab = open_tab("/?step=committee")
  tab.click("Protect pay")
  tab.set_printing(true)
  expect tab.is_visible("Dana's ranked choices")
  expect tab.is_visible("“A displaced member keeps at least 85% of their old rate.”")
  expect ["Try a clause", "Print", "If My Job Is Cut"].all(it => not tab.is_visible(it))
}

test "the sheet points out what the union's file doesn't back up" {
  tab = open_tab("/?step=committee")
  expect tab.count(css(".alert")) == 0
  correct_hire_date(tab, "2013-09-01")
  tab.click("Limits")
  tab.click("High-voltage license")
  tab.click("Committee")
  expect tab.texts(css(".alert")) == [
    "For the committee to check: the union's file shows a hire date of Sep 9, 2013; 4,801 days of seniority; no high-voltage license.",
  ]
}

test "each clause keeps a figure of its own" {
  tab = open_tab("/?step=committee")
  for clause in ["Count more personal leave", "Protect pay"] { tab.click(clause) }
  tab.type("Figure for Protect pay", "100")
  expect tab.texts(css(".summary p"))[..2] == [
    "“The first 180 days of a personal leave count as service.”",
    "“A displaced member keeps at least 100% of their old rate.”",
  ]
  expect Set.of(tab.texts(css(".proposed .pay"))) == Set.of(["$34.10"])
}

// Today a resignation wipes out all that came before it, so its first day changes no count.
test "the sheet points out days that the file doesn't back up, even if only a clause counts them" {
  tab = as_member("cal")
  tab.click("Service")
  tab.click("Change the break from Sep 1, 2016")
  tab.type("First day away", "2017-05-14")
  tab.click("Save")
  tab.click("Committee")
  expect tab.texts(css(".alert"))
    == ["For the committee to check: the union's file shows different breaks in service."]
  tab.click("Bridge a resignation")
  expect tab.texts(css(".proposed .standing")) == ["6,355 days, number 7 of 24"]
  expect tab.texts(css(".alert")) == [
    "For the committee to check: the union's file shows different breaks in service; 6,100 days of seniority under the proposed terms.",
  ]
}

test "fewer days than the file shows are pointed out too" {
  tab = open_tab("/?step=service")
  tab.click("Change the break from Feb 1, 2021")
  tab.type("Last day away", "2021-07-01")
  tab.click("Save")
  tab.click("Committee")
  expect tab.texts(css(".alert")) == [
    "For the committee to check: the union's file shows different breaks in service; 4,801 days of seniority.",
  ]
}

// Theo may now take Bea's post, which pays 80 cents more, and Bea has a vacancy to go to.
test "a clause that spares someone shows the new ending beside today's" {
  tab = open_tab("/?step=committee")
  tab.click("Allow bumping up")
  expect tab.texts(css(".changed .ending")) == ["Ends in a vacancy", "Ends in a vacancy"]
  expect tab.texts(css(".changed .note")) == [
    "Was number 4. Today it bumps Noor → Theo → Zoe → Ravi, and ends in a layoff.",
    "Was number 5. Today it bumps Theo → Zoe → Ravi, and ends in a layoff.",
  ]
}

test "a closed option stays ranked through a reordering, and a clause can bring it back" {
  tab = open_tab("/?step=options")
  tab.drag("Move Tire fitter, evenings", "Move Storekeeper, days")
  tab.click("Limits")
  tab.type("Lowest hourly pay", "2710")
  tab.click("Options")
  tab.drag("Move Tire fitter, days", "Move Tire fitter, evenings")
  tab.click("Committee")
  tab.click("Protect pay")
  expect tab.texts(css(".new .title"))
    == ["Parts clerk, days", "Parts clerk, evenings", "Cleaner, days", "Cleaner, evenings"]
  expect tab.texts(css(".new .note"))
    == ["New.", "New.", "New, and not ranked yet.", "New, and not ranked yet."]
}

test "a day's difference today doesn't hide 255 under a clause" {
  tab = as_member("cal")
  correct_break(tab, "Sep 1, 2016", "Resigned and rehired", "2017-05-13", "2017-05-13")
  tab.click("Committee")
  tab.click("Bridge a resignation")
  expect tab.texts(css(".standing"))
    == ["3,578 days, number 14 of 24", "6,355 days, number 7 of 24"]
  expect tab.texts(css(".alert")) == [
    "For the committee to check: the union's file shows different breaks in service; 3,577 days of seniority; 6,100 days of seniority under the proposed terms.",
  ]
}

// On file, it's the layoff clause that helps Theo, and the leave clause does nothing for him.
test "a break that the file doesn't back up is pointed out before any clause is switched on" {
  tab = as_member("theo")
  correct_break(tab, "Apr 6, 2020", "Personal leave", "2020-06-05", "2021-01-10")
  tab.click("Committee")
  expect tab.texts(css(".standing")) == ["2,638 days, number 18 of 24"]
  expect tab.texts(css(".effect"))[..2] == ["Opens 1 option", "No change"]
  expect tab.texts(css(".alert"))
    == ["For the committee to check: the union's file shows different breaks in service."]
}

test "a post that a clause opens goes just above the layoff, and isn't marked as refused" {
  tab = having_moved("the layoff", 4)
  for label in ["Committee", "Count more personal leave"] { tab.click(label) }
  expect rows(tab, ".proposed")[3..] == [
    "4 Welder, evenings", "5 Take the layoff", "6 Yard driver, days *", "7 Yard driver, evenings *",
    "8 Parts clerk, days *", "9 Parts clerk, evenings *",
  ]
  expect tab.texts(css(".note"))[..2] == ["New, and not ranked yet.", "Was number 4."]
  expect tab.texts(css(".summary strong")) == ["Opens 1 option."]
}

test "a vacancy that she put below the layoff still has to be filled first" {
  tab = having_moved("the layoff", 4)
  for label in ["Committee", "Fill vacancies first"] { tab.click(label) }
  expect rows(tab, ".proposed") == ["1 Take the layoff", "2 Parts clerk, evenings *"]
  expect tab.texts(css(".summary strong")) == ["Closes 6 options."]
  expect tab.texts(css(".layoffs")) == ["11 of those cuts would end in a layoff, against 16 today."]
}

test "the layoff isn't counted when a clause opens her only post" {
  tab = open_tab("/?step=limits")
  tab.type("Lowest hourly pay", "3410")
  for label in ["Committee", "Count more personal leave"] { tab.click(label) }
  expect rows(tab, ".today").is_empty()
  expect rows(tab, ".proposed") == ["1 Welder, evenings", "2 Take the layoff"]
  expect tab.texts(css(".note")) == ["New."] and tab.is_visible(by_pay)
  expect tab.texts(css(".summary strong")) == ["Opens 1 option."]
}

test "the layoff isn't counted when a clause closes her only post" {
  tab = open_tab("/?step=limits")
  tab.type("Lowest hourly pay", "2980")
  for label in ["Committee", "Stay in the department"] { tab.click(label) }
  expect rows(tab, ".today") == ["1 Storekeeper, days", "2 Take the layoff"]
  expect rows(tab, ".proposed").is_empty() and tab.texts(css("del")) == ["Storekeeper, days"]
  expect tab.texts(css(".summary strong")) == ["Closes 1 option."] and tab.is_visible(by_pay)
}

test "the sheet of a member who has moved nothing says so, and has the layoff last" {
  tab = open_tab("/?step=committee")
  expect rows(tab, ".today") == [
    "1 Storekeeper, days",
    "2 Tire fitter, days",
    "3 Tire fitter, evenings",
    "4 Yard driver, days",
    "5 Yard driver, evenings",
    "6 Parts clerk, days",
    "7 Parts clerk, evenings",
    "8 Take the layoff",
  ]
  expect tab.is_visible(by_pay)
  tab.set_printing(true)
  expect tab.is_visible(by_pay)
}

fn is_said_to_be_by_pay(tab: BrowserTab) -> Bool {
  tab.click("Committee")
  is_said = tab.is_visible(by_pay)
  tab.click("Options")
  is_said
}

// A row that's moved and then moved back leaves the order of pay, but she has made it her own.
test "the order is said to be the page's exactly while no move of hers stands" {
  set_time_limit(2m)
  tab = open_tab("/?step=options")
  row = each("Move Tire fitter, days", "Move the layoff")
  moves: List<Text> = each([], ["up"], ["up", "down"])
  for key in moves {
    tab.focus(row)
    for it in ["space", key, "space"] { tab.press(it) }
  }

  // Picking a row up and putting it straight down isn't a move.
  tab.focus(row)
  for it in ["space", "space"] { tab.press(it) }
  expect is_said_to_be_by_pay(tab) == moves.is_empty()
  if moves.is_empty() { return }
  tab.click("Order by pay again")
  expect is_said_to_be_by_pay(tab)
  tab.click("Undo")
  expect not is_said_to_be_by_pay(tab)
}
