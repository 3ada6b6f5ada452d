import ./depot { Limits }
import ./helpers { cut, depot_of, post, worker }
import ./one_cut { barrier, open_posts }

// Says what stops a day welder from taking each of the other posts.
fn barriers(welder: Worker, others: List<Post>, terms: Terms = Terms {}) -> List<Barrier?> {
  depot = depot_of([post(:welder, :days, welder)] + others, terms)
  List.filled_by(others.size, at => barrier(depot, 0, at + 1))
}

test "one day of seniority decides, and a tie goes by lot" {
  others: List<Post> = [
    post(:cleaner, :days, worker(99)),
    post(:cleaner, :evenings, worker(101)),
    post(:yard_driver, :days, worker(100, lot: 2)),
    post(:yard_driver, :evenings, worker(100, lot: 4)),
  ]
  expect barriers(worker(100, lot: 3), others) == [none, :senior_holder, :senior_holder, none]
}

test "a job takes every one of its qualifications, even when it's vacant" {
  expect barriers(worker(9, skills: [:inventory]), [post(:storekeeper, :days)])
    == [:unqualified(:forklift)]
}

test "only the most junior holder of a job and shift can be bumped, and none beside a vacancy" {
  others: List<Post> = [
    post(:cleaner, :days, worker(2)),
    post(:cleaner, :days, worker(1)),
    post(:cleaner, :nights, worker(3)),
    post(:cleaner, :nights),
  ]
  expect barriers(worker(9), others) == [:not_most_junior, none, :not_most_junior, none]
}

test "a cut post is closed, and shields nobody in its job and shift" {
  others: List<Post> = [
    post(:cleaner, :days, worker(2)),
    cut(post(:cleaner, :days, worker(1))),
    post(:cleaner, :nights, worker(3)),
    cut(post(:cleaner, :nights)),
  ]
  terms = Terms { is_vacancy_first: each(false, true) }
  expect barriers(worker(9), others, terms) == [none, :cut, none, :cut]
}

test "a raise is limited to the cent" {
  mechanic: List<Post> = [post(:mechanic, :days)]
  expect barriers(worker(9), mechanic, Terms { largest_raise: 209 }) == [:pays_more]
  expect barriers(worker(9), mechanic, Terms { largest_raise: 210 }) == [none]
}

test "a person's own limits are kept, and protected pay can meet them" {
  welder = worker(9, limits: Limits { shifts: [:days], lowest_pay: 2710 })
  others: List<Post> = [
    post(:yard_driver, :days), post(:yard_driver, :nights), post(:cleaner, :days),
  ]
  expect barriers(welder, others) == [none, :shift_refused, :pay_too_low]
  expect barriers(welder, others, Terms { protected_pay: 80 }) == [none, :shift_refused, none]
}

test "the employer's clauses close posts, but a vacancy that's refused closes none" {
  others: List<Post> = [post(:tire_fitter, :days, worker(1)), post(:cleaner, :nights)]
  no_nights = worker(9, limits: Limits { shifts: [:days] })
  expect barriers(worker(9), others, Terms { is_own_department_only: true })
    == [none, :other_department]
  expect barriers(worker(9), others, Terms { is_vacancy_first: true }) == [:vacancy_first, none]
  expect barriers(no_nights, others, Terms { is_vacancy_first: true }) == [none, :shift_refused]
}

test "the best rate comes first, then the same shift, a vacancy and the most junior holder" {
  depot = depot_of([
    post(:welder, :days, worker(9)),
    post(:cleaner, :evenings, worker(1)),
    post(:cleaner, :nights),
    post(:cleaner, :days, worker(4)),
    post(:yard_driver, :evenings, worker(3)),
    post(:yard_driver, :nights, worker(2)),
  ])
  expect open_posts(depot, 0) == [5, 4, 3, 2, 1]
}

test "between holders with equal days the junior is bumped, and between vacancies the earlier shift taken" {
  depot = depot_of([
    post(:welder, :days, worker(9)),
    post(:yard_driver, :evenings, worker(2, lot: 1)),
    post(:yard_driver, :nights, worker(2, lot: 2)),
    post(:parts_clerk, :evenings, worker(2, lot: 4)),
    post(:parts_clerk, :nights, Worker { ..worker(2, lot: 3), hired: 1 }),
    post(:cleaner, :evenings),
    post(:cleaner, :nights),
  ])
  expect open_posts(depot, 0) == [2, 1, 4, 3, 5, 6]
}

test "between vacancies on other shifts the earlier comes first, in whatever order they're listed" {
  (own, earlier, later): (jobs.Shift, jobs.Shift, jobs.Shift) =
    each((:days, :evenings, :nights), (:evenings, :days, :nights), (:nights, :days, :evenings))
  depot = depot_of([post(:welder, own, worker(9)), post(:cleaner, later), post(:cleaner, earlier)])
  expect open_posts(depot, 0) == [2, 1]
}

// The page says "The agreement allows it" when it blames her own limits.
test "her own limits are blamed only for a post that the agreement allows" {
  others: List<Post> = [
    post(:mechanic, :nights),
    post(:welder, :nights, worker(10)),
    post(:tire_fitter, :nights, worker(2)),
    post(:tire_fitter, :nights, worker(1)),
  ]
  expect barriers(worker(9, limits: Limits { shifts: [:days] }), others)
    == [:pays_more, :senior_holder, :not_most_junior, :shift_refused]
}

fn closed_without(missing: Skill) -> List<Job> {
  welder = worker(9, skills: Skill.all.filter(it => it != missing))
  Job.all.filter(job => barriers(welder, [post(job, :nights)]) == [:unqualified(missing)])
}

// The proofs take the table of jobs as given, so they'd miss a qualification that fell out of it.
test closed_without {
  :high_voltage => [:electrician]
  :diesel       => [:mechanic]
  :welding      => [:welder]
  :bus_license  => [:mechanic, :yard_driver]
  :forklift     => [:storekeeper, :tire_fitter]
  :inventory    => [:storekeeper, :parts_clerk]
}
