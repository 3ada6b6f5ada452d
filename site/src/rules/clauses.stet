// The clauses on the bargaining table, and what each would do to the terms.
import ./agreement { Terms, in_force }

pub type Party = union | employer

// The figure in a clause that the committee can try other values for.
pub data Dial { least: Int, most: Int, step: Int, proposed: Int }

pub table Clause | title: Str                  | party: Party {
  personal_leave | "Count more personal leave" | :union
  layoff         | "Count more of a layoff"    | :union
  bridge         | "Bridge a resignation"      | :union
  bump_up        | "Allow bumping up"          | :union
  protect_pay    | "Protect pay"               | :union
  vacancy_first  | "Fill vacancies first"      | :employer
  own_department | "Stay in the department"    | :employer
}

pub table dial(clause: Clause) -> Dial? {
  :personal_leave                   => Dial { least: 31, most: 180, step: 1, proposed: 180 }
  :layoff                           => Dial { least: 91, most: 365, step: 1, proposed: 365 }
  :bridge                           => Dial { least: 1, most: 365, step: 1, proposed: 365 }
  :bump_up                          => Dial { least: 10, most: 500, step: 10, proposed: 250 }
  :protect_pay                      => Dial { least: 65, most: 100, step: 1, proposed: 85 }
  :vacancy_first or :own_department => none
}

// `figure` means nothing for a clause that has no dial.
pub data Proposal { clause: Clause, figure: Int }

pub fn as_proposed(clause: Clause) -> Proposal {
  Proposal { clause, figure: dial(clause)?.proposed else 0 }
}

pub fn amended(proposals: [Proposal]) -> Terms {
  var terms = copy in_force
  for proposal in proposals {
    match proposal.clause {
      :personal_leave => terms.personal_leave_days = proposal.figure
      :layoff => terms.layoff_days = proposal.figure
      :bridge => terms.return_days = proposal.figure
      :bump_up => terms.largest_raise = proposal.figure
      :protect_pay => terms.protected_pay = proposal.figure
      :vacancy_first => terms.is_vacancy_first = true
      :own_department => terms.is_own_department_only = true
    }
  }

  terms
}

expect amended([]) == in_force

test "a clause changes its own term and no other, at both ends of its dial" {
  clause = each(Clause.all)
  figure = dial(clause).map(it => each(it.least, it.most)) else 0
  expect amended([Proposal { clause, figure }]) == match clause {
    :personal_leave => Terms { personal_leave_days: figure }
    :layoff => Terms { layoff_days: figure }
    :bridge => Terms { return_days: figure }
    :bump_up => Terms { largest_raise: figure }
    :protect_pay => Terms { protected_pay: figure }
    :vacancy_first => Terms { is_vacancy_first: true }
    :own_department => Terms { is_own_department_only: true }
  }
}

expect amended(Clause.all.map(as_proposed)) == Terms {
  personal_leave_days: 180,
  layoff_days: 365,
  return_days: 365,
  largest_raise: 250,
  protected_pay: 85,
  is_vacancy_first: true,
  is_own_department_only: true,
}
