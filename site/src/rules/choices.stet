// A member's real options, in her own order.
import ./agreement { Terms }
import ./answers { Case }
import ./chain { Chain, follow }
import ./depot { Depot }
import ./jobs { Slot }
import ./people { Member, staffing }
import ./rights { is_open, open_posts, prefers }
import ./roster { days_of, depot_for, is_depot_for, post_of, record_of, vacancies_are_apart }

// Article 3, on two people's own records.
spec fn is_senior(one: Member, other: Member, case: Case, terms: Terms) -> Bool {
  (-days_of(one, case, terms), record_of(one, case).service.hired, one.lot)
    < (-days_of(other, case, terms), record_of(other, case).service.hired, other.lot)
}

// Whether a move wrongs nobody, going by the roster and the records, and not by any depot.
spec fn is_fair_on_record(from: Int, to: Int, case: Case, terms: Terms) -> Bool {
  mover = staffing[from].1 else return false
  (slot, holder) = staffing[to]
  is_qualified = every skill in slot.job.needs { record_of(mover, case).skills.has(skill) }
  is_qualified and if holder is some(displaced) { is_senior(mover, displaced, case, terms) }
}

pub fn choices_for(case: Case, terms: Terms) -> List<Chain> {
  claim is_her_list(result, depot_for(case, terms), post_of(case.member), case.answers.ranking)
  claim every chain in result {
    is_depot_for(chain.depot, case, terms) and staffing[chain.path[0]].1 == case.member
  }

  // Article 4 lets her choose the layoff, so it's there whenever she has anything to choose.
  claim result.is_empty() or any chain in result { chain.path == [post_of(case.member)] }

  // No job and shift is offered twice. Her ranking and the comparison both rely on that.
  claim every later in 0..result.size {
    every earlier in 0..later { result[earlier].slot() != result[later].slot() }
  }

  // Nobody loses a post to someone who has fewer exact days, or who isn't qualified for it.
  claim every chain in result {
    every step in 1..chain.path.size {
      is_fair_on_record(chain.path[step - 1], chain.path[step], case, terms)
    }
  }

  proof vacancies_are_apart()
  ranked(depot_for(case, terms), post_of(case.member), case.answers.ranking)
}

// Whether she wants one post more than another: by her ranking, and where that's silent, article 5.
spec fn wants_more(depot: Depot, cut: Int, ranking: [Slot], one: Int, other: Int) -> Bool {
  (a, b) = (place_in(ranking, depot.posts[one].slot), place_in(ranking, depot.posts[other].slot))
  a < b or (a == b and prefers(depot, cut, one, other))
}

// Whether there's one chain for each post that's open to the holder of `cut`, in her order.
pub spec fn is_her_list(chains: [Chain], depot: Depot, cut: Int, ranking: [Slot]) -> Bool {
  are_hers = every chain in chains {
    identical(chain.depot, depot) and chain.path.size >= 2 and chain.path[0] == cut
  }

  has_every_option = every to in 0..depot.posts.size {
    if is_open(depot, cut, to) {
      any chain in chains { chain.path[1] == to }
    }
  }

  are_hers and has_every_option and every later in 0..chains.size {
    every earlier in 0..later {
      (one, other) = (chains[earlier].path[1], chains[later].path[1])
      one != other and wants_more(depot, cut, ranking, one, other)
    }
  }
}

// A chain for each open post. Those that `ranking` leaves out come last, with the best paid first.
pub fn ranked(depot: Depot, cut: Size, ranking: [Slot]) -> List<Chain> {
  claim is_her_list(result, depot, cut, ranking)

  var chains = List<Chain>()
  for to in open_posts(depot, cut) { chains.push(follow(depot, cut, to)) }

  chains.sort_by(chain => place_in(ranking, chain.slot()))
  chains
}

fn place_in(ranking: [Slot], slot: Slot) -> Size {
  claim result <= ranking.size and not ranking[..result].has(slot)
  claim result == ranking.size or ranking[result] == slot

  ranking.find(slot) else ranking.size
}

// Moves one of the options that are showing to the place of another.
pub fn reranked(ranking: [Slot], showing: [Slot], moved: Slot, onto: Slot) -> List<Slot> {
  require showing.has(moved) and showing.has(onto)

  // Her whole order: all that she has ranked, open or closed, and then the rest as she sees them.
  spec whole = ranking + showing.filter(slot => not ranking.has(slot))

  claim every slot: Slot { result.has(slot) == (showing.has(slot) or ranking.has(slot)) }

  // It lands just past `onto`, whichever way it was going.
  spec step = if place_in(whole, moved) < place_in(whole, onto) { 1 } else { -1 }
  claim moved == onto or place_in(result, moved) == place_in(result, onto) + step

  // No other option gains or loses on any other, even if it's closed for now.
  claim result.filter(slot => slot != moved) == whole.filter(slot => slot != moved)

  order = ranking + showing.filter(slot => not ranking.has(slot))
  if moved == onto { return order }
  others = order.filter(slot => slot != moved)
  is_downward = place_in(order, moved) < place_in(order, onto)
  at = place_in(others, onto) + if is_downward { 1 } else { 0 }
  proof filter_join(others[..at] + [moved], others[at..], slot => slot != moved)
  proof filter_join(others[..at], [moved], slot => slot != moved)
  proof filter_all(others[..at], slot => slot != moved)
  proof filter_all(others[at..], slot => slot != moved)
  others[..at] + [moved] + others[at..]
}
