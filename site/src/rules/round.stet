// What the committee has entered for a round of cuts, and the depot that it makes.
import json { Json }
import ./agreement { Terms }
import ./answers { Answers, Case }
import ./depot { Depot, Worker }
import ./jobs { Outcome, Skill }
import ./links { is_public_part, without_private_leave }
import ./people { Member, staffing }
import ./roster { as_worker, case_on_file, days_of, staffed, stands_for }
import ./settlement { Settlement, settle }

// `is_accepted` is the committee's switch, "Accept the corrections".
pub data Sheet { answers: Answers, is_accepted: Bool = false }
pub Sheet is Json

// A post is known by its position in `staffing`.
pub type Round {
  pub readonly cuts: Set<Size> = Set(),
  pub readonly sheets: Map<Member, Sheet> = Map(),
}

pub Round is Json

pub fn Round.new() -> Round { Round {} }

pub fn Round.set_cut(edit self, post: Size, is_cut: Bool) {
  claim every at: Size {
    @cuts.has(at) == if at == post { is_cut } else { (old @cuts).has(at) }
  }

  claim identical(@sheets, old @sheets)

  if is_cut { @cuts.add(post) } else { @cuts.swap_remove(post) }
}

// Whether two rounds differ in nothing but one member's sheet.
spec fn Round.is_same_but_for(self, member: Member, other: Round) -> Bool {
  @cuts == other.cuts
    and every it: Member { it == member or @sheets.get(it) == other.sheets.get(it) }
}

// Whether the round has this sheet, as its link would hold it.
pub fn Round.has(self, case: Case) -> Bool {
  @sheets.get(case.member)?.answers == without_private_leave(case).answers
}

// Adds what the sheet's link would hold, in place of any earlier one of hers.
pub fn Round.add(edit self, case: Case) {
  claim @sheets.get(case.member) is some(sheet)
    and is_public_part(Case { member: case.member, answers: sheet.answers }, case)

  // The switch starts off, and goes off when different answers replace the sheet.
  claim @sheets.get(case.member) is some(sheet)
    and sheet.is_accepted
      == ((old @sheets).get(case.member) == Sheet { ..sheet, is_accepted: true })
  claim @is_same_but_for(case.member, old self)

  if @has(case) { return }
  @sheets[case.member] = Sheet { answers: without_private_leave(case).answers }
}

pub fn Round.remove(edit self, member: Member) {
  claim not @sheets.has(member) and @is_same_but_for(member, old self)

  @sheets.swap_remove(member)
}

// `seen` is the sheet that the committee was shown. If another tab has replaced it, nothing
// changes.
pub fn Round.set_accepted(edit self, seen: Case, is_accepted: Bool) {
  claim @sheets.get(seen.member)
    == if (old @sheets).get(seen.member)?.answers == seen.answers {
      Sheet { answers: seen.answers, is_accepted }
    } else {
      (old @sheets).get(seen.member)
    }

  claim @is_same_but_for(seen.member, old self)

  if edit @sheets.get(seen.member) is some(sheet) and sheet.answers == seen.answers {
    sheet.is_accepted = is_accepted
  }
}

pub fn Round.is_empty(self) -> Bool { @cuts.is_empty() and @sheets.is_empty() }

// Brings back a round that was cleared. Whatever has been entered since is later, so it stays.
pub fn Round.restore(edit self, cleared: Round) {
  claim every at: Size {
    @cuts.has(at) == ((old @cuts).has(at) or cleared.cuts.has(at))
  }

  claim every it: Member {
    @sheets.get(it)
      == if (old @sheets).has(it) { (old @sheets).get(it) } else { cleared.sheets.get(it) }
  }

  @cuts.add_all(cleared.cuts)
  for member, sheet in cleared.sheets {
    invariant every it: Member {
      @sheets.get(it)
        == if (old @sheets).has(it) or _rest.has(it) {
          (old @sheets).get(it)
        } else {
          cleared.sheets.get(it)
        }
    }

    if not @sheets.has(member) { @sheets[member] = sheet }
  }
}

// Whether this is the member as the round has to count her.
spec fn Round.counts_as(self, worker: Worker, member: Member, terms: Terms) -> Bool {
  filed = case_on_file(member)
  sheet = @sheets.get(member) else return stands_for(worker, member, filed.answers, terms)
  if sheet.is_accepted { return stands_for(worker, member, sheet.answers, terms) }

  worker.lot == member.lot
    and worker.hired == filed.answers.service.hired
    and worker.days == days_of(member, filed, terms)
    and worker.limits == sheet.answers.limits
    and every skill: Skill {
      worker.skills.has(skill)
        == (sheet.answers.skills.has(skill) and filed.answers.skills.has(skill))
    }
}

// Whether the depot has these terms, the roster's posts and people, and just these cuts.
spec fn Round.makes(self, depot: Depot, terms: Terms) -> Bool {
  depot.terms == terms and depot.posts.size == staffing.size and every at, post in depot.posts {
    post.slot == staffing[at].0
      and post.is_cut == @cuts.has(at)
      and if staffing[at].1 is some(member) {
        post.holder is some(worker) and @counts_as(worker, member, terms)
      } else {
        post.holder is none
      }
  }
}

// What the round goes by for a member.
fn Round.record(self, member: Member) -> Answers {
  filed = case_on_file(member).answers
  sheet = @sheets.get(member) else return filed
  if sheet.is_accepted { return sheet.answers }
  skills = sheet.answers.skills.filter(skill => filed.skills.has(skill))
  Answers { ..sheet.answers, service: filed.service, skills }
}

fn Round.ranking_of(self, member: Member) -> List<Outcome> {
  @sheets.get(member)?.answers.ranking else []
}

fn Round.depot(self, terms: Terms) -> Depot {
  claim @makes(result, terms)

  staffed(
    terms,
    is_cut: at => @cuts.has(at),
    worker_for: member => as_worker(member, @record(member), terms),
  )
}

pub fn Round.settled(self, terms: Terms) -> Settlement {
  claim @makes(result.depot, terms) and result.is_over()

  // A member with a sheet goes by its ranking, and anyone else has none.
  claim every turn in result.turns {
    staffing[turn.who.from].1 is some(member)
      and turn.who.ranking
        == if @sheets.get(member) is some(sheet) { sheet.answers.ranking } else { [] }
  }

  // Until the committee accepts it, nothing on a sheet gains anyone a day or a qualification.
  claim every at, post in result.depot.posts {
    if post.holder is some(worker) and staffing[at].1 is some(member) {
      filed = case_on_file(member)
      @sheets.get(member)?.is_accepted == true
        or (worker.days <= days_of(member, filed, terms)
          and every skill in worker.skills { filed.answers.skills.has(skill) })
    }
  }

  rankings = staffing.map(((_, holder)) => holder.map(member => @ranking_of(member)) else [])
  settle(@depot(terms), rankings)
}
