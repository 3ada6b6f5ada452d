import ./helpers { depot_of, post, worker }

test "a tie goes to the earlier hire date, and then to the lower lot" {
  most_days = Worker { ..worker(11, lot: 9), hired: 9 }
  hired_first = Worker { ..worker(10, lot: 8), hired: -1 }
  (low_lot, high_lot) = (worker(10, lot: 1), worker(10, lot: 2))
  posts = [high_lot, hired_first, low_lot, most_days].map(it => post(:cleaner, :days, it))
  expect depot_of(posts).seniority_list() == [most_days, hired_first, low_lot, high_lot]
}

test "a depot with one person in two posts is refused" {
  expect Depot.of([post(:welder, :days, worker(5)), post(:cleaner, :days, worker(5))], Terms {})
    is none
  expect Depot.of([post(:welder, :days), post(:cleaner, :days)], Terms {}) is not none
}
