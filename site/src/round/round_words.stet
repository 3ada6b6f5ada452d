// Tells a round in words. They speak of each member by name.
import ../rules/calendar { cut_day, spell }
import ../rules/depot { Post }
import ../rules/endings { Ending }
import ../rules/settlement { Totals }
import ../rules/turn { Missed, Turn }
import ../words { days, money, post_name, slot_name }

pub fn summary(totals: Totals) -> Text {
  moved = totals.moved.with_noun("member moves", "members move")
  "{totals.cut.with_noun("post", "posts")} cut, {moved}, {totals.laid_off} laid off."
}

pub fn cuts(posts: [Post]) -> Text {
  "Cut on {spell(cut_day)}: {posts.filter(it => it.is_cut).map(post_name).join("; ")}."
}

pub fn headline(turn: Turn) -> Text {
  name = turn.who.worker.name
  post = turn.taken() else {
    return if turn.is_forced_out() {
      "{name} is laid off, with nothing open."
    } else {
      "{name} chooses the layoff."
    }
  }

  holder = post.holder else return "{name} fills {slot_name(post.slot)}."
  "{name} takes {slot_name(post.slot)}, and bumps {holder.name}."
}

pub fn loss(turn: Turn) -> Text {
  how = if turn.bumped_by() is some(senior) { "when bumped by {senior.name}" } else { "in the cut" }
  "{days(turn.who.worker.days)}. Lost {slot_name(turn.who.lost())}, {how}."
}

pub fn pay(turn: Turn) -> Text {
  "{money(turn.who.lost().job.rate)} → {turn.pay().map(money) else "no pay"}"
}

pub fn why_missed(missed: Missed, turn: Turn) -> Text {
  (name, slot) = (turn.who.worker.name, missed.post.slot)
  reason = match missed.barrier {
    :own_post | :cut => "it was cut"
    :unqualified(skill) => "{name} isn't counted as having the {skill.label.lower_ascii()}"
    :pays_more => "it pays more than a bump may gain"
    :other_department => "it's in another department"
    :senior_holder =>
      "{missed.post.holder?.name else panic("nobody is senior in a vacancy")} is senior"
    :not_most_junior => "only the most junior person in it can be bumped"
    :vacancy_first => "a vacancy had to come first"
    :shift_refused => "{name} has ruled out {slot.shift.name}"
    :pay_too_low =>
      "it pays less than {name}'s lowest pay of {money(turn.who.worker.limits.lowest_pay)}"
  }

  "{slot_name(slot)} was closed because {reason}."
}

pub fn not_ranked(post: Post, turn: Turn) -> Text {
  "{slot_name(post.slot)} was open, and {turn.who.worker.name} hasn't ranked it."
}

pub fn where_she_ends(found: Ending) -> Text {
  place = found.place else return "Laid off"
  "{if found.is_own_post { "Own post: " } else { "" }}{slot_name(place.slot)}, at {money(place.pay)}"
}

// Sums up what clauses do to a round.
pub fn effect_on_endings(changed: Int) -> Text {
  if changed == 0 { return "Nobody ends differently" }
  "{changed.with_noun("member ends", "members end")} differently"
}
