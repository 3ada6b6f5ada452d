// How other terms would change a member's ranked choices, and everyone else's prospects.
import ./agreement { Terms, in_force }
import ./answers { Case }
import ./chain { Chain }
import ./choices { choices_for, open_chains }
import ./depot { Depot }
import ./jobs { Outcome }
import ./one_cut { barrier }
import ./people { Member }
import ./rights { Barrier }
import ./roster { depot_for, is_depot_for, post_of }

pub data Ranked { rank: Int, chain: Chain }

// A choice under the new terms, with the same choice as it is today, if it's in today's list.
pub data Row { now: Ranked, was: Ranked? }
pub data Closed { was: Chain, barrier: Barrier }
pub data Comparison { rows: List<Row>, closed: List<Closed>, depot: Depot }

spec fn offers(chains: [Chain], outcome: Outcome) -> Bool {
  any chain in chains { chain.outcome() == outcome }
}

pub fn compare(case: Case, terms: Terms) -> Comparison {
  spec today = choices_for(case, in_force)
  spec proposed = choices_for(case, terms)

  // The rows are her list under the new terms, numbered from 1.
  claim is_depot_for(result.depot, case, terms) and result.rows.size == proposed.size
  claim every at, row in result.rows { row.now.rank == at + 1 and row.now.chain == proposed[at] }

  // "New" marks exactly the posts that aren't open today.
  claim every row in result.rows {
    row.is_new() == (not row.now.chain.is_layoff() and not offers(today, row.now.chain.outcome()))
  }

  // A row that's in today's list has today's rank and chain beside it.
  claim every row in result.rows {
    (row.was is none) == not offers(today, row.now.chain.outcome())
  }

  claim every row in result.rows {
    if row.was is some(was) {
      today.get(was.rank - 1) == was.chain and was.chain.outcome() == row.now.chain.outcome()
    }
  }

  // Each of today's posts is either kept or closed, and never both.
  claim every chain in today {
    is_kept = any row in result.rows { row.was?.chain == chain }
    chain.is_layoff() or is_kept != any lost in result.closed { lost.was == chain }
  }

  // Nothing else is shown as closed, and each has the reason that the new terms give.
  claim every lost in result.closed {
    today.has(lost.was) and not lost.was.is_layoff() and not offers(proposed, lost.was.outcome())
  }

  claim every lost in result.closed {
    barrier(result.depot, lost.was.path[0], lost.was.path[1]) == lost.barrier
  }

  (before, after) = (choices_for(case, in_force), choices_for(case, terms))
  depot = depot_for(case, terms)
  rows = List.filled_by(after.size, at => {
    earlier = before.find_where(it => it.outcome() == after[at].outcome())
    Row { now: at_rank(after, at), was: earlier.map(it => at_rank(before, it)) }
  })

  gone =
    before.filter(was => not was.is_layoff() and not after.any(it => it.outcome() == was.outcome()))
  closed = gone.map(was => {
    found = barrier(depot, was.path[0], was.path[1]) else panic("an open post is always a choice")
    Closed { was, barrier: found }
  })

  prove closed.size == gone.size and every at in 0..gone.size { closed[at].was == gone[at] }
  prove every chain in before {
    offers(after, chain.outcome()) == any row in rows { row.was?.chain == chain }
  }

  prove every chain in before {
    chain.is_layoff() or offers(after, chain.outcome()) != any lost in closed { lost.was == chain }
  }

  Comparison { rows, closed, depot }
}

fn at_rank(chains: [Chain], at: Size) -> Ranked { Ranked { rank: at + 1, chain: chains[at] } }

// The layoff is always hers to choose, so no clause opens it.
pub fn Row.is_new(self) -> Bool { @was is none and not @now.chain.is_layoff() }

pub fn Row.has_new_pay(self) -> Bool {
  @was is some(was) and not was.chain.is_layoff() and was.chain.pay() != @now.chain.pay()
}

pub fn Row.has_new_chain(self) -> Bool { @was is some(was) and was.chain.path != @now.chain.path }

// What a member could do if theirs were the one post cut. With no option, the best pay is 0.
pub data Prospect { best_pay: Int, options: Int }
pub data Shifted { member: Member, before: Prospect, after: Prospect }

// Pay matters first. At the same pay, it's better to have more to choose from.
pub fn Shifted.is_gain(self) -> Bool {
  (@after.best_pay, @after.options) > (@before.best_pay, @before.options)
}

// The members whose own prospects would change.
pub fn across_the_depot(case: Case, terms: Terms) -> List<Shifted> {
  (today, proposed) = (depot_for(case, in_force), depot_for(case, terms))
  everyone = Member.all.map(member => {
    Shifted { member, before: prospect(today, member), after: prospect(proposed, member) }
  })

  everyone.filter(it => it.before != it.after)
}

// How many members' cuts would end in someone's layoff, if each took the best-paid option.
pub fn layoffs(case: Case, terms: Terms) -> Int {
  depot = depot_for(case, terms)
  Member.all.count(member => {
    chains_if_cut(depot, member).first().map(it => it.laid_off() is not none) else true
  })
}

fn prospect(depot: Depot, member: Member) -> Prospect {
  chains = chains_if_cut(depot, member)
  Prospect { best_pay: chains.map(it => it.pay()).max() else 0, options: chains.size }
}

// The reader's own post isn't cut then, so a senior member may take it.
fn chains_if_cut(depot: Depot, member: Member) -> List<Chain> {
  cut = post_of(member)
  open_chains(depot.with_only_cut(cut), cut)
}
