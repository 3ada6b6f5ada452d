// What the committee has entered for a round of cuts, and the depot that it makes.
import json { Json }
import ./agreement { Terms }
import ./answers { Answers, Case }
import ./depot { Depot, Post }
import ./people { Member, staffing }
import ./roster { as_worker, case_on_file }
import ./settlement { Settlement, settle }
import ./sheet { without_private_leave }

// `is_accepted` is the committee's switch, "Accept the corrections".
pub data Sheet { answers: Answers, is_accepted: Bool = false }
pub Sheet is Json

// A post is known by its position in `staffing`.
pub type Round {
  pub readonly cuts: Set<Size> = Set(),
  pub readonly sheets: Map<Member, Sheet> = Map(),
}

pub Round is Json

pub fn Round.new() -> Round { Round {} }

pub fn Round.set_cut(edit self, post: Size, is_cut: Bool) {
  if is_cut { @cuts.add(post) } else { @cuts.swap_remove(post) }
}

// Whether the round has this sheet, as its link would hold it.
pub fn Round.has(self, case: Case) -> Bool {
  @sheets.get(case.member)?.answers == without_private_leave(case).answers
}

// Adds what the sheet's link would hold, in place of any earlier one of hers.
pub fn Round.add(edit self, case: Case) {
  if @has(case) { return }
  @sheets[case.member] = Sheet { answers: without_private_leave(case).answers }
}

pub fn Round.remove(edit self, member: Member) { @sheets.swap_remove(member) }

// `seen` is the sheet that the committee was shown. If another tab has replaced it, nothing
// changes.
pub fn Round.set_accepted(edit self, seen: Case, is_accepted: Bool) {
  if edit @sheets.get(seen.member) is some(sheet) and sheet.answers == seen.answers {
    sheet.is_accepted = is_accepted
  }
}

pub fn Round.is_empty(self) -> Bool { @cuts.is_empty() and @sheets.is_empty() }

// Brings back a round that was cleared. Whatever has been entered since is later, so it stays.
pub fn Round.restore(edit self, cleared: Round) {
  @cuts.add_all(cleared.cuts)
  for member, sheet in cleared.sheets {
    if not @sheets.has(member) { @sheets[member] = sheet }
  }
}

// What the round goes by for a member.
fn Round.record(self, member: Member) -> Answers {
  filed = case_on_file(member).answers
  sheet = @sheets.get(member) else return filed
  if sheet.is_accepted { return sheet.answers }
  skills = sheet.answers.skills.filter(skill => filed.skills.has(skill))
  Answers { ..sheet.answers, service: filed.service, skills }
}

fn Round.depot(self, terms: Terms) -> Depot {
  posts = List.filled_by(staffing.size, at => {
    (slot, holder) = staffing[at]
    worker =
      holder.map(member => as_worker(member, Case { member, answers: @record(member) }, terms))
    Post { slot, holder: worker, is_cut: @cuts.has(at) }
  })

  Depot.of(posts, terms) else panic("two people drew the same lot")
}

pub fn Round.settled(self, terms: Terms) -> Settlement {
  rankings = staffing.map(((_, holder)) => holder.map(member => @record(member).ranking) else [])
  settle(@depot(terms), rankings)
}
