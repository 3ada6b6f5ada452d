// The names and figures that any screen may use. Sentences are in the files named *_words.stet.
import ./rules/calendar { spell }
import ./rules/depot { Depot, Limits, Post }
import ./rules/jobs { Shift, Skill, Slot }
import ./rules/lists { once_each }
import ./rules/service { Break }

pub fn days(count: Int) -> Text {
  "{count.with_commas()} {if count == 1 { "day" } else { "days" }}"
}

pub fn slot_name(slot: Slot) -> Text { "{slot.job.label}, {slot.shift.name}" }

pub fn post_name(post: Post) -> Text {
  "{slot_name(post.slot)} ({post.holder?.name else "vacant"})"
}

pub fn money(cents: Int) -> Text { "${cents / 100}.{(cents % 100).zero_pad(2)}" }

pub fn qualifications(skills: [Skill]) -> Text {
  if skills.is_empty() { "None" } else { once_each(skills).map(it => it.label).join(", ") }
}

pub fn accepts(limits: Limits) -> Text {
  if limits.shifts.is_empty() { return "No shift" }
  pay = if limits.lowest_pay == 0 { "any pay" } else { "{money(limits.lowest_pay)} or more" }
  is_any_shift = Shift.all.all(shift => limits.shifts.has(shift))
  shifts = if is_any_shift {
    "Any shift"
  } else {
    once_each(limits.shifts).map(it => it.label).join(" or ")
  }

  "{shifts}, at {pay}"
}

pub fn dates(away: Break) -> Text { "{spell(away.first)} to {spell(away.last)}" }

// Where the holder of a post stands on the seniority list.
pub fn days_and_number(depot: Depot, post: Size) -> Text {
  (list, place) = depot.list_and_place(post)
  "{days(list[place].days)}, number {place + 1} of {list.size}"
}
