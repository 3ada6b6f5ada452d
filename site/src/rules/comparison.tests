import ./chain { follow }
import ./clauses { Clause, amended, as_proposed }
import ./depot { Post }
import ./helpers { depot_of }
import ./jobs { Skill }
import ./one_cut { open_posts }
import ./roster { case_on_file }

fn for_dana(terms: Terms) -> Comparison { compare(case_on_file(:dana), terms) }

fn opened(found: Comparison) -> List<Text> {
  found.rows.filter(it => it.is_new()).map(it => it.now.chain.post(1).holder?.name else "vacancy")
}

test "the terms in force change nothing for anyone" {
  case = case_on_file(each(Member.all))
  found = compare(case, in_force)
  expect found.closed.is_empty() and found.rows.all(row => row.was == row.now)
}

// Marek is 43 days ahead, and was hired later, so 43 more days are enough.
test "Dana passes Marek when 73 days of leave count, and not at 72" {
  expect opened(for_dana(Terms { personal_leave_days: 72 })).is_empty()
  found = for_dana(Terms { personal_leave_days: 73 })
  expect opened(found) == ["Marek"]
  expect found.rows[1].was?.rank == 1 and found.rows[1].now.rank == 2
}

test "a union clause can close a post, by making its holder senior" {
  found = for_dana(Terms { return_days: 365 })
  expect found.closed.map(it => (it.was.post(1).holder?.name else "", it.barrier))
    == [("Cal", Barrier.senior_holder)]
  expect found.rows[0].has_new_chain() and not found.rows[0].has_new_pay()
}

test "counting layoffs puts Theo ahead of Sam, which helps one and hurts the other" {
  shifted = across_the_depot(case_on_file(:dana), Terms { layoff_days: 365 })
  expect shifted.filter(it => it.is_gain()).map(it => it.member) == [:theo]
  expect shifted.filter(it => not it.is_gain()).map(it => it.member) == [:tomas, :sam]
}

// These figures came from a separate program, which moved people from post to post.
test "layoffs are counted across the depot" {
  all_terms = [
    in_force,
    Terms { is_vacancy_first: true },
    Terms { largest_raise: 250 },
    Terms { is_own_department_only: true },
  ]
  expect all_terms.map(terms => layoffs(case_on_file(:dana), terms)) == [16, 11, 6, 18]
}

test "each of today's posts is either kept or closed" (member: Member, terms: Terms) {
  case = case_on_file(member)
  found = compare(case, terms)
  expect found.rows.count(it => not it.is_new() and not it.now.chain.is_layoff())
      + found.closed.size
    == open_posts(depot_for(case, in_force), post_of(member)).size
}

// The committee's wording has a sentence for these three reasons, and calls any new pay a raise.
test "no mix of the clauses lowers anyone's pay, or closes a post for a reason that isn't told" {
  for mix in 0..1 << Clause.all.size {
    terms = amended(Clause.all.filter(it => ((mix >> Int(it)) & 1) == 1).map(as_proposed))
    for member in Member.all {
      found = compare(case_on_file(member), terms)
      for row in found.rows {
        was = row.was else continue
        expect row.has_new_pay()
          == (not was.chain.is_layoff() and row.now.chain.pay() > was.chain.pay())
      }

      for lost in found.closed {
        expect lost.barrier is :senior_holder | :other_department | :vacancy_first
      }
    }
  }
}

fn uncut(depot: Depot) -> Depot {
  depot_of(depot.posts.map(it => Post { ..it, is_cut: false }), depot.terms)
}

fn plain_prospect(depot: Depot, cut: Size) -> Prospect {
  var found = Prospect { best_pay: 0, options: 0 }
  for to, post in depot.posts {
    if barrier(depot, cut, to) is not none { continue }
    found.options += 1
    found.best_pay = max(found.best_pay, depot.terms.pay(depot.posts[cut].slot.job, post.slot.job))
  }

  found
}

test "the whole depot's figures agree with a plain count, and follow her answers" (
  who: Member,
  skills: List<Skill>,
  terms: Terms,
) {
  var case = case_on_file(who)
  case.answers.skills = skills
  (today, proposed) = (uncut(depot_for(case, in_force)), uncut(depot_for(case, terms)))
  var shifted = List<Shifted>(), laid_off = 0
  for member in Member.all {
    cut = post_of(member)
    (before, after) = (plain_prospect(today, cut), plain_prospect(proposed, cut))
    if before != after { shifted.push(Shifted { member, before, after }) }
    is_absorbed = open_posts(proposed, cut).first() is some(best)
      and follow(proposed.with_only_cut(cut), cut, best).laid_off() is none
    if not is_absorbed { laid_off += 1 }
  }

  expect across_the_depot(case, terms) == shifted
  expect layoffs(case, terms) == laid_off
}

test "better pay with fewer options is a gain, and the reverse is a loss" {
  (few, many) = (Prospect { best_pay: 2980, options: 1 }, Prospect { best_pay: 2710, options: 5 })
  expect Shifted { member: :dana, before: many, after: few }.is_gain()
  expect not Shifted { member: :dana, before: few, after: many }.is_gain()
}
