// Whose post is cut, and what she has answered. It's saved in the browser, and nowhere else.
import json { Json }
import storage
import ./rules/agreement { in_force }
import ./rules/answers { Answers, Case }
import ./rules/calendar { Day }
import ./rules/people { Member }
import ./rules/roster { case_on_file, depot_for, post_of }
import ./rules/service { Break, Service }

// Each member's answers are kept, so that trying someone else's case loses nothing.
data Saved { member: Member = :dana, cases: List<Case> = [] }
Saved is Json

fn Saved.case_of(self, member: Member) -> Case {
  @cases.first_where(it => it.member == member) else case_on_file(member)
}

fn Saved.keep(edit self, case: Case) {
  @cases.retain(it => it.member != case.member)
  @cases.push(case)
}

live store = storage.slot("if-my-job-is-cut", Saved {})

pub live member = @store.value.member
pub live case = @store.value.case_of(@member)
pub live answers = @case.answers
pub live depot = depot_for(@case, in_force)
pub live post = post_of(@member)

// Fails with a `Mistake`, and changes nothing, if a break would come before the new date.
pub fn set_hire_date(hired: Day) {
  who = @member
  @store.change(saved => {
    var changed = saved.case_of(who)
    changed.answers.service = Service(hired, changed.answers.service.breaks)
    saved.keep(changed)
  })
}

// Adds, corrects or removes one of a member's breaks. Fails with a `Mistake` if it doesn't fit.
pub fn change_break(who: Member, removed: Break?, added: Break?) {
  @store.change(saved => {
    var changed = saved.case_of(who)
    changed.answers.service = changed.answers.service.exchanging(removed, added)
    saved.keep(changed)
  })
}
