// Explains a member's record and her rights to her, as "you".
import ./rules/agreement { Terms }
import ./rules/calendar { cut_day, opening_day, spell }
import ./rules/depot { Depot, Worker }
import ./rules/rights { Barrier }
import ./rules/seniority { days_kept, starts_over }
import ./rules/service { Mistake, Service }
import ./words { dates, days, money }

// How much of a break counts, and why.
pub fn break_ruling(service: Service, at: Size, terms: Terms) -> Text {
  away = service.breaks[at]
  kept = days_kept(away, terms)
  ruling = if starts_over(away, terms) {
    "Your count starts over on your return."
  } else if service.breaks[at + 1..].any(later => starts_over(later, terms)) {
    "It's lost with the rest of your service before you resigned."
  } else if kept == away.length() {
    "It counts in full."
  } else {
    "The first {kept} count."
  }

  "{days(away.length())} away. {ruling}"
}

pub fn mistake(found: Mistake) -> Text {
  match found {
    :hired_before_opening => "The depot only opened on {spell(opening_day)}."
    :hired_after_cut => "You have to have been hired before the cut, on {spell(cut_day)}."
    :ends_before_start => "The last day away can't be before the first."
    :starts_before_hire(away) =>
      "The break from {spell(away.first)} has to start after your hire date."
    :ends_after_cut => "A break has to end before the cut, on {spell(cut_day)}. If you're still away, give {spell(cut_day - 1)} as the last day."
    :overlaps(earlier, later) if earlier.last < later.first =>
      "{dates(earlier)} runs straight into {dates(later)}. Enter them as one break."
    :overlaps(earlier, later) =>
      "{dates(earlier)} overlaps {dates(later)}. A day can only be in one break."
    :no_such_break =>
      "This break has been changed or removed in another tab. Cancel, and check your record."
  }
}

// Why a colleague is senior or junior to "you".
pub fn standing(colleague: Worker, you: Worker) -> Text {
  gap = colleague.days - you.days
  if gap != 0 {
    return "{days(gap.abs())} {if gap > 0 { "ahead of" } else { "behind" }} you"
  }

  side = if colleague.outranks(you) { "ahead of" } else { "behind" }
  "tied on days, and {side} you by {if colleague.hired == you.hired { "lot" } else { "hire date" }}"
}

pub fn open_because(depot: Depot, cut: Size, post: Size) -> Text {
  holder =
    depot.posts[post].holder else return "It's open: you're qualified, and nobody has to move."
  "It's open: you're qualified, and {holder.name} is {standing(holder, depot.holder(cut))}."
}

pub fn closed_because(found: Barrier, depot: Depot, cut: Size, post: Size) -> Text {
  (you, lost, slot) = (depot.holder(cut), depot.posts[cut].slot.job, depot.posts[post].slot)
  match found {
    :own_post => "This is your own post, the one that's cut."
    :cut => "This post is cut too."
    :unqualified(skill) =>
      "You don't have the {skill.label.lower_ascii()} that it needs (article 4)."
    :pays_more => "It pays {money(slot.job.rate - lost.rate)} more than your post, which is more than a bump may gain (article 4)."
    :other_department => "It's in the {slot.job.department.name}, and you'd have to stay in the {lost.department.name}."
    :senior_holder =>
      "{depot.holder(post).name} is {standing(depot.holder(post), you)} (article 3)."
    :not_most_junior => "Only the most junior person in a job and shift can be bumped, and only if it has no vacancy (article 4)."
    :vacancy_first => "A vacancy is open to you, so you couldn't bump anyone."
    :shift_refused => "The agreement allows it, but you've ruled out {slot.shift.name}."
    :pay_too_low => "The agreement allows it, but {money(depot.terms.pay(lost, slot.job))} is below your lowest pay of {money(you.limits.lowest_pay)}."
  }
}
