// How other terms would change a member's ranked choices, and everyone else's prospects.
import ./agreement { Terms, in_force }
import ./answers { Case }
import ./chain { Chain }
import ./choices { choices_for, ranked }
import ./depot { Depot }
import ./jobs { Slot }
import ./people { Member }
import ./rights { Barrier, barrier }
import ./roster { depot_for, is_depot_for, post_of }

pub data Ranked { rank: Int, chain: Chain }

// A choice under the new terms, with the same job and shift as it is today, if it's open today.
pub data Row { now: Ranked, was: Ranked? }
pub data Closed { was: Chain, barrier: Barrier }
pub data Comparison { rows: List<Row>, closed: List<Closed>, depot: Depot }

spec fn offers(chains: [Chain], slot: Slot) -> Bool {
  any chain in chains { chain.slot() == slot }
}

pub fn compare(case: Case, terms: Terms) -> Comparison {
  spec today = choices_for(case, in_force)
  spec proposed = choices_for(case, terms)

  // The rows are her list under the new terms, numbered from 1.
  claim is_depot_for(result.depot, case, terms) and result.rows.size == proposed.size
  claim every at, row in result.rows { row.now.rank == at + 1 and row.now.chain == proposed[at] }

  // "New" marks exactly what isn't open today. Any other row has today's rank and chain beside it.
  claim every row in result.rows { row.is_new() == not offers(today, row.now.chain.slot()) }
  claim every row in result.rows {
    if row.was is some(was) {
      today.get(was.rank - 1) == was.chain and was.chain.slot() == row.now.chain.slot()
    }
  }

  // Each of today's choices is either kept or closed, and never both.
  claim every chain in today {
    is_kept = any row in result.rows { row.was?.chain == chain }
    is_kept != any lost in result.closed { lost.was == chain }
  }

  // Nothing else is shown as closed, and each has the reason that the new terms give.
  claim every lost in result.closed {
    today.has(lost.was) and not offers(proposed, lost.was.slot())
  }

  claim every lost in result.closed {
    barrier(result.depot, lost.was.path[0], lost.was.path[1]) == lost.barrier
  }

  (before, after) = (choices_for(case, in_force), choices_for(case, terms))
  depot = depot_for(case, terms)
  rows = List.filled_by(after.size, at => {
    earlier = before.find_where(it => it.slot() == after[at].slot())
    Row { now: at_rank(after, at), was: earlier.map(it => at_rank(before, it)) }
  })

  gone = before.filter(was => not after.any(it => it.slot() == was.slot()))
  closed = gone.map(was => {
    found = barrier(depot, was.path[0], was.path[1]) else panic("an open post is always a choice")
    Closed { was, barrier: found }
  })

  prove closed.size == gone.size and every at in 0..gone.size { closed[at].was == gone[at] }
  prove every chain in before {
    offers(after, chain.slot()) == any row in rows { row.was?.chain == chain }
  }

  prove every chain in before {
    offers(after, chain.slot()) != any lost in closed { lost.was == chain }
  }

  Comparison { rows, closed, depot }
}

fn at_rank(chains: [Chain], at: Size) -> Ranked { Ranked { rank: at + 1, chain: chains[at] } }

pub fn Row.is_new(self) -> Bool { @was is none }
pub fn Row.has_new_pay(self) -> Bool { @was is some(was) and was.chain.pay() != @now.chain.pay() }
pub fn Row.has_new_chain(self) -> Bool { @was is some(was) and was.chain.path != @now.chain.path }

// What a member could do if theirs were the one post cut. With no option, the best pay is 0.
pub data Prospect { best_pay: Int, options: Int }
pub data Shifted { member: Member, before: Prospect, after: Prospect }

// Pay matters first. At the same pay, it's better to have more to choose from.
pub fn Shifted.is_gain(self) -> Bool {
  (@after.best_pay, @after.options) > (@before.best_pay, @before.options)
}

// The members whose own prospects would change.
pub fn across_the_depot(case: Case, terms: Terms) -> List<Shifted> {
  (today, proposed) = (depot_for(case, in_force), depot_for(case, terms))
  everyone = Member.all.map(member => {
    Shifted { member, before: prospect(today, member), after: prospect(proposed, member) }
  })

  everyone.filter(it => it.before != it.after)
}

// How many members' cuts would end in someone's layoff, if each took the best-paid option.
pub fn layoffs(case: Case, terms: Terms) -> Int {
  depot = depot_for(case, terms)
  Member.all.count(member => {
    ranked(depot, post_of(member), []).first().map(it => it.laid_off() is not none) else true
  })
}

fn prospect(depot: Depot, member: Member) -> Prospect {
  chains = ranked(depot, post_of(member), [])
  Prospect { best_pay: chains.map(it => it.pay()).max() else 0, options: chains.size }
}
