// Tells a chain in words, as the member would hear it.
import ./rules/chain { Chain }
import ./words { money, slot_name }

pub data Beat { headline: Text, detail: Text }

// There's a beat for the cut, one for each move, and one for the ending.
pub fn beats(chain: Chain) -> List<Beat> {
  cut = Beat { headline: "Your post is cut.", detail: "{slot_name(chain.post(0).slot)}." }
  moves = List.filled_by(chain.moves(), at => move_beat(chain, at + 1))
  [cut] + moves + [ending_beat(chain)]
}

fn move_beat(chain: Chain, step: Size) -> Beat {
  (mover, post) = (chain.depot.holder(chain.path[step - 1]), chain.post(step))
  (who, s) = if step == 1 { ("You", "") } else { (mover.name[..], "s") }
  (before, after) = (chain.post(step - 1).slot.job.rate, chain.pay_at(step))
  pay = if before == after { "still {money(after)}" } else { "{money(before)} → {money(after)}" }
  detail = "{slot_name(post.slot)}, {pay}."
  holder = post.holder else return Beat { headline: "{who} fill{s} a vacancy.", detail }
  seniority = if mover.days == holder.days {
    "Tied on days, and senior by {if mover.hired == holder.hired { "lot" } else { "hire date" }}."
  } else {
    "Senior by {words.days(mover.days - holder.days)}."
  }

  Beat { headline: "{who} bump{s} {holder.name}.", detail: "{detail} {seniority}" }
}

fn ending_beat(chain: Chain) -> Beat {
  if chain.is_layoff() {
    return Beat { headline: "You're laid off.", detail: "Nobody else moves." }
  }

  last = chain.laid_off()
    else return Beat { headline: "Nobody is laid off.", detail: "The chain ends in a vacancy." }

  Beat {
    headline: "{last.name} is laid off.",
    detail: "No post that {last.name} would accept is open.",
  }
}

// The colleagues whom a chain displaces, in order.
pub fn displaced(chain: Chain) -> List<Text> {
  chain.path[1..].filter_map(post => chain.depot.posts[post].holder.map(it => copy it.name))
}

pub fn trail(chain: Chain) -> Text {
  names = displaced(chain)
  if names.is_empty() { "Bumps nobody" } else { "Bumps {names.join(" → ")}" }
}

pub fn how_it_ends(chain: Chain) -> Text {
  if chain.laid_off() is some(last) { "{last.name} is laid off" } else { "Ends in a vacancy" }
}
