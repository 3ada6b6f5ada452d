import ./agreement { in_force }
import ./helpers { cut, post, worker }

const others: List<Post> = [
  post(:storekeeper, :days, worker(20)),
  post(:tire_fitter, :days, worker(5)),
  post(:yard_driver, :days, worker(4)),
  post(:cleaner, :days),
]

const store: Outcome = others[0].slot
const tires: Outcome = others[1].slot
const yard: Outcome = others[2].slot
const mop: Outcome = others[3].slot

// The turn of a day welder with 10 days, whose post is cut.
fn welder_ranks(ranking: [Outcome], posts: [Post] = others, terms: Terms = in_force) -> Turn {
  posts_now = [cut(post(:welder, :days))] + posts
  choose(Displaced { worker: worker(10), from: 0, ranking, posts: posts_now, terms })
}

fn reasons(turn: Turn) -> List<(Outcome, Barrier)> {
  turn.missed().map(it => (some(it.post.slot), it.barrier))
}

test "with no ranking she goes by article 5, and has missed nothing" {
  turn = welder_ranks([])
  expect turn.outcome() == tires and turn.pay() == 2790 and turn.missed().is_empty()
  expect turn.posts_after().map(it => it.holder?.days else 0) == [0, 20, 10, 4, 0]
}

test "she takes her highest row that's open, and is told why each higher one wasn't" {
  turn = welder_ranks([store, mop, tires, layoff])
  expect turn.outcome() == mop and reasons(turn) == [(store, :senior_holder)]
}

test "a post that she hasn't ranked comes just above the layoff" {
  expect welder_ranks([mop, layoff]).outcome() == mop
  turn = welder_ranks([store, layoff, tires])
  expect turn.outcome() == yard and reasons(turn) == [(store, :senior_holder)]
}

test "each open job and shift that she hasn't ranked is found once, in article 5's order" {
  posts = [post(:cleaner, :days)] + others.reversed()
  turn = welder_ranks([yard], posts)
  expect turn.unranked().map(it => some(it.slot)) == [tires, mop]
  expect welder_ranks([], posts).unranked().is_empty()
}

test "a layoff is her choice only if a post was open" {
  chosen = welder_ranks([store, layoff, tires, yard, mop])
  expect chosen.to is none and chosen.pay() is none and not chosen.is_forced_out()
  forced = welder_ranks([layoff, store], others[..1])
  expect forced.to is none and forced.is_forced_out() and forced.missed().is_empty()
}

test "of several posts in a job and shift, the reason is about the one she'd have had to take" {
  (gone, senior) = (cut(post(:cleaner, :days)), post(:cleaner, :days, worker(30)))
  expect reasons(welder_ranks([mop], [gone, gone])) == [(mop, :cut)]
  turn = welder_ranks([mop], [gone, senior, post(:cleaner, :days, worker(11))])
  expect turn.missed().map(it => (it.post.holder?.days else 0, it.barrier))
    == [(11, :senior_holder)]
}

test "a vacancy that she ranked below the layoff still has to come first" {
  turn = welder_ranks([tires, layoff, mop], terms: Terms { is_vacancy_first: true })
  expect turn.to is none and not turn.is_forced_out() and reasons(turn) == [(tires, :vacancy_first)]
}

test "a row that's repeated is explained once, and one that names no post isn't" {
  nowhere: Outcome = Slot { job: :storekeeper, shift: :nights }
  expect reasons(welder_ranks([store, nowhere, store, mop])) == [(store, :senior_holder)]
}
