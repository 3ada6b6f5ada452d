// Draws members' answers, and checks that every screen points out just what it should.
import test_tabs { BrowserTab, css, open_tab }
import ./helpers { having_answered, times_said, unranked_rows }
import ./rules/agreement { Terms, in_force }
import ./rules/answers { Case, ticking }
import ./rules/choices { open_chains }
import ./rules/clauses { Clause, amended, as_proposed }
import ./rules/jobs { Outcome, Shift, Skill }
import ./rules/links { pack }
import ./rules/people { Member }
import ./rules/roster { case_on_file, depot_for, post_of, slot_of }
import ./rules/service { Service }
import ./words

with test_tabs

// The posts that are open to her and that her ranking leaves out, in article 5's order.
fn left_out(case: Case, terms: Terms) -> List<Text> {
  ranking = case.answers.ranking
  open = open_chains(depot_for(case, terms), post_of(case.member)).map(it => it.slot())
  open.filter(it => not ranking.is_empty() and not ranking.has(it)).map(words.slot_name)
}

fn said_to_be_unranked(tab: BrowserTab, list: Str) -> List<Text> {
  unranked_rows(tab, list).map(it => it.title)
}

test "exactly the open posts that she hasn't ranked are pointed out, once, wherever she's shown" (
  member: Member,
  ranking: List<Outcome>,
  clause: Clause,
) {
  set_time_limit(5m)
  var case = case_on_file(member)
  (case.answers.ranking, case.answers.limits.shifts) = (ranking, Shift.all)
  (today, proposed) = (left_out(case, in_force), left_out(case, amended([as_proposed(clause)])))
  tab = having_answered(case, "options")
  expect said_to_be_unranked(tab, ".ranking") == today
  for label in ["Committee", clause.title, "Add to the round"] { tab.click(label) }
  expect said_to_be_unranked(tab, ".today") == today
  expect said_to_be_unranked(tab, ".proposed") == proposed

  name = member.first_name()
  for label in ["Round", "{words.slot_name(slot_of(member))} ({name})"] { tab.click(label) }
  expect tab.texts(css(".turn > span")).filter(it => it.contains("ranked"))
    == proposed.map(post => "{post} was open, and {name} hasn't ranked it.")
}

test "each qualification on which a sheet and the file differ is named once, and no other" (
  member: Member,
  ticked: List<Skill>,
) {
  set_time_limit(5m)
  var case = case_on_file(member)
  case.answers.skills = Skill.all.filter(it => ticked.has(it))
  tab = having_answered(case, "committee")
  for label in ["Add to the round", "Round"] {
    tab.click(label)
    said = tab.texts(css(".alert")).join(" ")
    for skill in Skill.all {
      expect times_said(said, skill.label) == Int(ticked.has(skill) != member.skills.has(skill))
    }
  }

  // Only one that she has added needs the committee's acceptance.
  expect tab.count(css(".sheets input")) == Int(ticked.any(it => not member.skills.has(it)))
}

// Anyone can make a link, and put any lists in it.
test "a link reads just as it would if it gave each shift and qualification once" (
  skills: List<Skill>,
  shifts: List<Shift>,
) {
  set_time_limit(5m)
  expect read_by_link(skills, shifts)
    == read_by_link(Set.of(skills).into_list(), Set.of(shifts).into_list())
}

// All that the sheet says, and then all that Round says once it's added.
fn read_by_link(skills: [Skill], shifts: [Shift]) -> List<Text> {
  var case = case_on_file(:dana)
  (case.answers.skills, case.answers.limits.shifts) = (skills, shifts)
  tab = open_tab("/?step=received#{pack(case)}")
  tab.click("Add to the round")
  on_sheet = tab.texts(css("main"))
  tab.click("Round")
  said = on_sheet + tab.texts(css("main"))
  tab.close()
  said
}

// The last two needn't show in her line, and nor need one that puts back what's on file.
type Change =
  | hired_earlier(u8)
  | skill(Skill, Bool)
  | shift(Shift, Bool)
  | lowest_pay(u8)
  | no_first_break
  | rank(List<Outcome>)

fn changed(member: Member, changes: [Change]) -> Case {
  var given = case_on_file(member).answers
  for change in changes {
    (hired, breaks) = (given.service.hired, copy given.service.breaks)
    match change {
      :hired_earlier(days) => given.service = Service(hired - days, breaks)
      :skill(it, is_held) => given.skills = ticking(Skill.all, given.skills, it, is_held)
      :shift(it, is_on) => given.limits.shifts = ticking(Shift.all, given.limits.shifts, it, is_on)
      :lowest_pay(dimes) => given.limits.lowest_pay = 10 * Int(dimes)
      :no_first_break => given.service = given.service.exchanging(breaks.first(), none)
      :rank(ranking) => given.ranking = ranking
    }
  }

  Case { member, answers: given }
}

test "Roster gives the file's count exactly when what it lists isn't the file's" (
  member: Member,
  first: Change,
  second: Change?,
) {
  set_time_limit(5m)
  tab = having_answered(case_on_file(member), "roster")
  (on_file, line) = (tab.texts(css("td")), tab.texts(css("tr:has(.you) td")))
  tab.close()
  hers = having_answered(changed(member, [first, second else first]), "roster")
  notice = "{member.first_name()}'s line follows the answers given here. "
    + "The union's file has {line[3]} days, number {line[0]} of 24."
  expect hers.is_visible(notice) == (hers.texts(css("td")) != on_file)
  expect hers.has_text(css("main"), "union's file") == hers.is_visible(notice)
}
