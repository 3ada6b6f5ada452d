// The round that the committee has entered. It's saved in the browser, apart from the reader's own
// answers, and every tab shares it.
import storage
import ../rules/answers { Case }
import ../rules/people { Member }
import ../rules/round { Round }

live store = storage.slot("if-my-job-is-cut-round", Round())

pub live round = @store.value
pub live is_unreadable = @store.is_unreadable

pub fn set_cut(post: Size, is_cut: Bool) { @store.change(it => it.set_cut(post, is_cut)) }
pub fn add(case: Case) { @store.change(it => it.add(case)) }
pub fn remove(member: Member) { @store.change(it => it.remove(member)) }

pub fn set_accepted(seen: Case, is_accepted: Bool) {
  @store.change(it => it.set_accepted(seen, is_accepted))
}

// Returns what was there, for Undo.
pub fn clear() -> Round { @store.change(it => replace(edit it, Round())) }

pub fn restore(cleared: Round) { @store.change(it => it.restore(cleared)) }
