import ./agreement { Terms, in_force }
import ./depot { Post }
import ./helpers { cut, depot_of, post, worker }
import ./jobs { Outcome }
import ./settlement { settle }

fn under(terms: Terms, posts: List<Post>) -> Settlement {
  settle(depot_of(posts, terms), posts.map(_ => List<Outcome>()))
}

test "another post in the same job and shift is the same ending" {
  junior = post(:cleaner, :days, worker(1))
  (own, vacancy) = (post(:cleaner, :days, worker(2)), post(:cleaner, :days))
  (stays, moves) =
    (under(in_force, [own, junior, vacancy]), under(in_force, [cut(own), junior, vacancy]))
  expect moves.turns.size == 1 and differences(stays, moves).is_empty()
}

test "a new shift is a different ending, and so is new pay" {
  (welder, days, nights) =
    (cut(post(:welder, :days, worker(2))), post(:cleaner, :days), post(:cleaner, :nights))
  today = under(in_force, [welder, days, nights])
  proposed = each(
    under(in_force, [welder, cut(days), nights]),
    under(Terms { protected_pay: 85 }, [welder, days, nights]),
  )

  expect differences(today, proposed).map(it => it.post) == [0]
}
