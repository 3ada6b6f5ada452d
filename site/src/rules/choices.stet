// A member's real options, in her own order.
import ./agreement { Terms }
import ./answers { Case }
import ./chain { Chain, follow }
import ./depot { Depot }
import ./jobs { Slot }
import ./rights { is_open, open_posts }
import ./roster { depot_for, post_of }

pub fn choices_for(case: Case, terms: Terms) -> List<Chain> {
  ranked(depot_for(case, terms), post_of(case.member), case.answers.ranking)
}

// A chain for each open post. Those that `ranking` leaves out come last, with the best paid first.
pub fn ranked(depot: Depot, cut: Size, ranking: [Slot]) -> List<Chain> {
  claim every chain in result {
    identical(chain.depot, depot) and chain.path.size >= 2 and chain.path[0] == cut
  }

  // No real option is left off the list.
  claim every to in 0..depot.posts.size {
    if is_open(depot, cut, to) {
      any chain in result { chain.path[1] == to }
    }
  }

  claim every at in 1..result.size {
    place_in(ranking, result[at - 1].slot()) <= place_in(ranking, result[at].slot())
  }

  var chains = List<Chain>()
  for to in open_posts(depot, cut) { chains.push(follow(depot, cut, to)) }

  chains.sort_by(chain => place_in(ranking, chain.slot()))
  chains
}

fn place_in(ranking: [Slot], slot: Slot) -> Size {
  claim result <= ranking.size and not ranking[..result].has(slot)
  claim result == ranking.size or ranking[result] == slot

  ranking.find(slot) else ranking.size
}

// Puts the choices that are showing in a new order. Any others that were ranked stay, after those.
pub fn reranked(ranking: [Slot], showing: [Slot]) -> List<Slot> {
  showing + ranking.filter(slot => not showing.has(slot))
}
