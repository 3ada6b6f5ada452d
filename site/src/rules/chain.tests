import ./agreement { Terms }
import ./helpers { Sketch, cut, depot_of, post, sketched_post, worker }

fn ladder(cleaner: Worker?) -> Depot {
  depot_of([
    cut(post(:welder, :days, worker(40))),
    post(:storekeeper, :days, worker(30)),
    post(:yard_driver, :days, worker(20)),
    post(:cleaner, :days, cleaner),
  ])
}

fn names(posts: [Post]) -> List<Text> { posts.map(post => post.holder?.name else "-") }

test "a chain ends when someone fills a vacancy" {
  chain = follow(ladder(none), 0, 1)
  expect chain.path == [0, 1, 2, 3] and chain.laid_off() is none
  expect names(chain.posts_after(1)) == ["-", "W40", "W20", "-"]
  expect names(chain.posts_after(3)) == ["-", "W40", "W30", "W20"]
}

test "a chain ends when someone has nowhere to go" {
  expect follow(ladder(worker(10)), 0, 1).laid_off() == worker(10)
  expect follow(ladder(worker(25)), 0, 1).path == [0, 1, 2]
  expect follow(ladder(worker(25)), 0, 1).laid_off() == worker(20)
}

test "protected pay is a share of each mover's own old rate" {
  chain = follow(depot_of(ladder(none).posts, Terms { protected_pay: 100 }), 0, 1)
  expect [chain.pay(), chain.pay_at(2), chain.pay_at(3)] == [3410, 2980, 2710]
}

test "stepping aside moves nobody" {
  chain = step_aside(ladder(none), 0)
  expect chain.laid_off() == worker(40)
  expect names(chain.posts_after(0)) == ["-", "W30", "W20", "-"]
}

// Plays a chain out as a steward would, by changing the depot after each move. The displaced person
// is pinned to the post that was cut, at their old rate, while they choose.
fn played_out(depot: Depot, cut: Size, choice: Size) -> List<Size> {
  var posts = depot.posts, path: List<Size> = [cut], next = choice
  loop {
    path.push(next)
    displaced = copy posts[next]
    posts[next].holder = posts[cut].holder
    if displaced.holder is none { return path }
    posts[cut] = displaced
    next = open_posts(depot_of(posts, depot.terms), cut).first() else return path
  }
}

test "judging each move on the old depot gives the same chain as playing it out" (
  sketches: List<Sketch>,
  terms: Terms,
) {
  posts = List.filled_by(min(sketches.size, 12), lot => sketched_post(sketches[lot], lot))
  depot = depot_of(posts, terms)
  for cut, post in depot.posts {
    if post.holder is none { continue }
    for choice in open_posts(depot, cut) {
      expect follow(depot.with_only_cut(cut), cut, choice).path == played_out(depot, cut, choice)
    }
  }
}
