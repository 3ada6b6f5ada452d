// A member's real options, in her own order.
import ./agreement { Terms }
import ./answers { Case }
import ./chain { Chain, follow, step_aside }
import ./depot { Depot }
import ./jobs { Outcome, layoff }
import ./one_cut { is_open, open_posts, prefers }
import ./people { Member, staffing }
import ./ranking { depth, is_below_layoff, row_of }
import ./roster { days_of, depot_for, is_depot_for, post_of, record_of, vacancies_are_apart }

// Article 3, on two people's own records.
spec fn is_senior(one: Member, other: Member, case: Case, terms: Terms) -> Bool {
  (-days_of(one, case, terms), record_of(one, case).service.hired, one.lot)
    < (-days_of(other, case, terms), record_of(other, case).service.hired, other.lot)
}

// Whether a move wrongs nobody, going by the roster and the records, and not by any depot.
spec fn is_fair_on_record(from: Int, to: Int, case: Case, terms: Terms) -> Bool {
  mover = staffing[from].1 else return false
  (slot, holder) = staffing[to]
  is_qualified = every skill in slot.job.needs { record_of(mover, case).skills.has(skill) }
  is_qualified and if holder is some(displaced) { is_senior(mover, displaced, case, terms) }
}

pub fn choices_for(case: Case, terms: Terms) -> List<Chain> {
  claim is_her_list(result, depot_for(case, terms), post_of(case.member), case.answers.ranking)
  claim every chain in result {
    is_depot_for(chain.depot, case, terms) and staffing[chain.path[0]].1 == case.member
  }

  // Article 4 lets her choose the layoff, so it's there whenever she has anything to choose.
  claim result.is_empty() or any chain in result { chain.path == [post_of(case.member)] }

  // No job and shift is offered twice. Her ranking and the comparison both rely on that.
  claim every later in 0..result.size {
    every earlier in 0..later { result[earlier].outcome() != result[later].outcome() }
  }

  // Nobody loses a post to someone who has fewer exact days, or who isn't qualified for it.
  claim every chain in result {
    every step in 1..chain.path.size {
      is_fair_on_record(chain.path[step - 1], chain.path[step], case, terms)
    }
  }

  (depot, cut) = (depot_for(case, terms), post_of(case.member))
  chains = ranked(depot, cut, case.answers.ranking)
  proof each_is_offered_once(chains, depot, cut, case, terms)
  chains
}

proof fn each_is_offered_once(chains: [Chain], depot: Depot, cut: Int, case: Case, terms: Terms) {
  require is_depot_for(depot, case, terms) and is_her_list(chains, depot, cut, case.answers.ranking)
  claim every later in 0..chains.size {
    every earlier in 0..later { chains[earlier].outcome() != chains[later].outcome() }
  }

  // Within a job and shift, only the vacancy or else the most junior holder's post can be open.
  vacancies_are_apart()
  prove every one in 0..depot.posts.size {
    every other in 0..depot.posts.size {
      if one != other and is_open(depot, cut, one) and is_open(depot, cut, other) {
        depot.posts[one].slot != depot.posts[other].slot
      }
    }
  }
}

// Whether she wants one choice more than another: by her ranking, or where that's silent,
// article 5.
spec fn wants_more(depot: Depot, cut: Int, ranking: [Outcome], one: Chain, other: Chain) -> Bool {
  (a, b) = (depth(ranking, one.outcome()), depth(ranking, other.outcome()))
  if a != b or one.is_layoff() or other.is_layoff() { return a < b }
  one.path[1] != other.path[1] and prefers(depot, cut, one.path[1], other.path[1])
}

// Whether there's one chain for each post that's open to the holder of `cut`, and one for the
// layoff unless no post is, all in her order.
pub spec fn is_her_list(chains: [Chain], depot: Depot, cut: Int, ranking: [Outcome]) -> Bool {
  are_hers = every chain in chains { identical(chain.depot, depot) and chain.path[0] == cut }
  has_every_option = every to in 0..depot.posts.size {
    if is_open(depot, cut, to) {
      any chain in chains { not chain.is_layoff() and chain.path[1] == to }
    }
  }

  has_layoff = chains.any(chain => chain.is_layoff()) == chains.any(chain => not chain.is_layoff())
  are_hers and has_every_option and has_layoff and every later in 0..chains.size {
    every earlier in 0..later {
      wants_more(depot, cut, ranking, chains[earlier], chains[later])
    }
  }
}

// A chain for each open post, with the best paid first.
pub fn open_chains(depot: Depot, cut: Size) -> List<Chain> {
  require depot.posts[cut].is_cut
  claim every chain in result {
    identical(chain.depot, depot) and chain.path[0] == cut and not chain.is_layoff()
  }

  claim result.map(chain => chain.path[1]) == open_posts(depot, cut)

  var chains = List<Chain>()
  for to in open_posts(depot, cut) { chains.push(follow(depot, cut, to)) }

  chains
}

// Her list, which is empty if there's nothing to choose.
fn ranked(depot: Depot, cut: Size, ranking: [Outcome]) -> List<Chain> {
  require depot.posts[cut].is_cut
  claim is_her_list(result, depot, cut, ranking)

  var chains = open_chains(depot, cut)
  if chains.is_empty() { return chains }
  chains.push(step_aside(depot, cut))

  // So far, it's her list as if she had ranked nothing.
  prove is_her_list(chains, depot, cut, [])

  // The sort leaves a post that ties with the layoff above it.
  spec by_pay = chains
  chains.sort_by(chain => row_of(ranking, chain.outcome()))

  // It loses no row, and leaves those that tie in order of pay.
  prove every chain in by_pay { chains.has(chain) }
  prove every later in 0..chains.size {
    every earlier in 0..later {
      (one, other) = (chains[earlier], chains[later])
      row_of(ranking, one.outcome()) < row_of(ranking, other.outcome())
        or (row_of(ranking, one.outcome()) == row_of(ranking, other.outcome())
          and wants_more(depot, cut, [], one, other))
    }
  }

  chains
}

// The rows that are marked are exactly those that come after the layoff.
pub proof fn marks_follow_the_layoff(chains: [Chain], depot: Depot, cut: Int, ranking: [Outcome]) {
  require is_her_list(chains, depot, cut, ranking)
  claim every at, chain in chains {
    is_below_layoff(ranking, chain.outcome()) == any above in 0..at { chains[above].is_layoff() }
  }
}
