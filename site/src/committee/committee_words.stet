// Tells the committee what the clauses would do, and how a sheet differs from the file.
import ../rules/calendar { spell }
import ../rules/clauses { Proposal }
import ../rules/comparison { Closed, Comparison, Shifted }
import ../rules/depot { Depot }
import ../rules/discrepancies { Discrepancy }
import ../words { days, money }

pub fn clause_text(proposal: Proposal) -> Text {
  figure = proposal.figure
  match proposal.clause {
    :personal_leave => "The first {days(figure)} of a personal leave count as service."
    :layoff => "The first {days(figure)} of a layoff count as service."
    :bridge => "Someone rehired after no more than {days(figure)} away keeps their earlier service."
    :bump_up => "A displaced member may take a post that pays up to {money(figure)} more."
    :protect_pay => "A displaced member keeps at least {figure}% of their old rate."
    :vacancy_first => "Nobody may bump while a vacancy that they would accept is open to them."
    :own_department => "A displaced member may only move within the garage, the stores or the yard."
  }
}

// Sums up a comparison in a few words.
pub fn effect_on_choices(found: Comparison) -> Text {
  counts = [
    ("opens", found.rows.count(it => it.is_new()), "option"),
    ("closes", found.closed.size, "option"),
    ("raises the pay of", found.rows.count(it => it.has_new_pay()), "option"),
    ("reroutes", found.rows.count(it => it.has_new_chain()), "chain"),
  ]
  parts = counts
    .filter(it => it.1 > 0)
    .map(((verb, count, noun)) => "{verb} {count.with_noun(noun, "{noun}s")}")
  if parts.is_empty() { return "No change" }
  sentence = parts.join(", ")
  sentence[..1].upper_ascii() + sentence[1..]
}

pub fn closed_by_clauses(closed: Closed, depot: Depot) -> Text {
  match closed.barrier {
    :senior_holder => "{depot.holder(closed.was.path[1]).name} would be senior."
    :other_department => "It's in another department."
    :vacancy_first => "A vacancy would have to come first."
    // No clause on the table can close a post for any other reason.
    else => "The new terms would close it."
  }
}

// Finishes the sentence "The union's file shows…".
pub fn on_file(found: Discrepancy) -> Text {
  match found {
    :hired(date) => "a hire date of {spell(date)}"
    :other_breaks => "different breaks in service"
    :days(count) => "{days(count)} of seniority"
    :proposed_days(count) => "{days(count)} of seniority under the proposed terms"
    :lacks(skill) => "no {skill.label.lower_ascii()}"
  }
}

// `gain` is how many more days the sheet has than the file.
pub fn difference(gain: Int) -> Text {
  if gain == 0 { return "Both come to the same days." }
  (way, noun) =
    (if gain > 0 { "more" } else { "fewer" }, if gain.abs() == 1 { "day" } else { "days" })
  "The sheet has {gain.abs().with_commas()} {way} {noun} than the file."
}

expect difference(1) == "The sheet has 1 more day than the file."
expect difference(-1000) == "The sheet has 1,000 fewer days than the file."

pub fn shift_in_prospects(shifted: Shifted) -> Text {
  (before, after) = (shifted.before, shifted.after)
  if before.best_pay == after.best_pay { return "options {before.options} → {after.options}" }
  "best offer {offer(before.best_pay)} → {offer(after.best_pay)}"
}

fn offer(pay: Int) -> Text {
  if pay == 0 { "layoff" } else { money(pay) }
}
