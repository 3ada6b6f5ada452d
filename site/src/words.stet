// Puts the rules' answers into plain words.
import ./rules/agreement { Terms }
import ./rules/calendar { cut_day, opening_day, spell }
import ./rules/depot { Worker }
import ./rules/jobs { Slot }
import ./rules/seniority { days_kept, starts_over }
import ./rules/service { Break, Mistake }

pub fn days(count: Int) -> Text {
  "{count.with_commas()} {if count == 1 { "day" } else { "days" }}"
}

pub fn slot_name(slot: Slot) -> Text { "{slot.job.label}, {slot.shift.name}" }

pub fn dates(away: Break) -> Text { "{spell(away.first)} to {spell(away.last)}" }

// How much of a break counts, and why.
pub fn break_ruling(away: Break, terms: Terms) -> Text {
  kept = days_kept(away, terms)
  ruling = if starts_over(away, terms) {
    "Your count starts over on your return."
  } else if kept == away.length() {
    "It counts in full."
  } else {
    "The first {kept} count."
  }

  "{days(away.length())} away. {ruling}"
}

pub fn mistake(found: Mistake) -> Text {
  match found {
    :hired_before_opening => "The depot only opened on {spell(opening_day)}."
    :hired_after_cut => "You have to have been hired before the cut, on {spell(cut_day)}."
    :ends_before_start => "The last day away can't be before the first."
    :starts_before_hire(away) =>
      "The break from {spell(away.first)} has to start after your hire date."
    :ends_after_cut => "A break has to end before the cut, on {spell(cut_day)}."
    :overlaps(earlier, later) if earlier.last < later.first =>
      "{dates(earlier)} runs straight into {dates(later)}. Enter them as one break."
    :overlaps(earlier, later) =>
      "{dates(earlier)} overlaps {dates(later)}. A day can only be in one break."
  }
}

// Why a colleague is senior or junior to "you".
pub fn standing(colleague: Worker, you: Worker) -> Text {
  gap = colleague.days - you.days
  if gap != 0 {
    return "{days(gap.abs())} {if gap > 0 { "ahead of" } else { "behind" }} you"
  }

  side = if colleague.outranks(you) { "ahead of" } else { "behind" }
  "tied on days, and {side} you by {if colleague.hired == you.hired { "lot" } else { "hire date" }}"
}
