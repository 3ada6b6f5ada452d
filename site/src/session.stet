// Whose post is cut, and what she has answered. It's saved in the browser, and nowhere else.
import json { Json }
import storage
import ./rules/agreement { in_force }
import ./rules/answers { Answers, Case, ticking }
import ./rules/calendar { Day }
import ./rules/choices { choices_for }
import ./rules/jobs { Cents, Outcome, Shift, Skill }
import ./rules/people { Member }
import ./rules/reranking { reranked }
import ./rules/roster { case_on_file, depot_for, post_of, slot_of }
import ./rules/service { Break, Service }

// Each member's answers are kept, so that trying someone else's case loses nothing.
data Saved { member: Member = :dana, cases: List<Case> = [] }
Saved is Json

fn Saved.case_of(self, member: Member) -> Case {
  @cases.first_where(it => it.member == member) else case_on_file(member)
}

live store = storage.slot("if-my-job-is-cut", Saved {})

// Each tab has its own, and opens with the member who was chosen last in any.
pub var member = @store.value.member
pub live case = @store.value.case_of(@member)
pub live answers = @case.answers
pub live depot = depot_for(@case, in_force)
pub live post = post_of(@member)
pub live slot = slot_of(@member)
pub live choices = choices_for(@case, in_force)
pub live has_changes = @case != case_on_file(@member)
pub live is_unreadable = @store.is_unreadable

pub fn choose(who: Member) {
  @member = who
  @store.change(saved => saved.member = who)
}

pub fn forget(who: Member) {
  @store.change(saved => saved.cases.retain(it => it.member != who))
}

// Edits the newest saved answers, so that what another tab has changed is kept.
fn change<E>(who: Member, edit_answers: pure fn(edit Answers) fails E) fails E {
  @store.change(saved => {
    var changed = saved.case_of(who)
    edit_answers(edit changed.answers)
    saved.cases.retain(it => it.member != who)
    saved.cases.push(changed)
  })
}

// Fails with a `Mistake`, and changes nothing, if a break would come before the new date.
pub fn set_hire_date(hired: Day) {
  change(@member, it => it.service = Service(hired, copy it.service.breaks))
}

// Adds, corrects or removes one of a member's breaks. Fails with a `Mistake` if it doesn't fit.
pub fn change_break(who: Member, removed: Break?, added: Break?) {
  change(who, it => it.service = it.service.exchanging(removed, added))
}

pub fn set_skill(skill: Skill, is_held: Bool) {
  change(@member, it => it.skills = ticking(Skill.all, it.skills, skill, is_held))
}

pub fn set_shift(shift: Shift, is_accepted: Bool) {
  change(@member, it => it.limits.shifts = ticking(Shift.all, it.limits.shifts, shift, is_accepted))
}

pub fn set_lowest_pay(pay: Cents) { change(@member, it => it.limits.lowest_pay = pay) }

pub fn rank(showing: [Outcome], moved: Outcome, onto: Outcome) {
  change(@member, it => it.ranking = reranked(it.ranking, showing, moved, onto))
}

pub fn set_ranking(who: Member, ranking: [Outcome]) { change(who, it => it.ranking = ranking) }
