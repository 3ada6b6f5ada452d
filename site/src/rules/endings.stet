// How each member ends a round, and who ends differently under other terms.
import ./jobs { Slot }
import ./settlement { Settlement }
import ./turn { Turn }

// A job and shift, and what it pays her.
pub data Place { slot: Slot, pay: Int }

// `place` is none if she's laid off.
pub data Ending { place: Place?, is_own_post: Bool }

// How the holder of this post ends.
fn ending(round: Settlement, at: Size) -> Ending {
  // She ends in the job and shift of the post that she holds once the round is over.
  claim if round.is_over() and round.depot.posts[at].holder is some(worker) {
    every post in round.posts {
      if post.holder == worker { result.place?.slot == post.slot }
    }
  }

  claim if round.is_over() and round.depot.posts[at].holder is some(worker) {
    result.place is none or any post in round.posts { post.holder == worker }
  }

  claim if result.place is some(place) {
    place.pay == round.depot.terms.pay(round.depot.posts[at].slot.job, place.slot.job)
  }

  own = round.depot.posts[at].slot
  turn = round.turns.first_where(it => it.who.from == at)
    else return Ending { place: Place { slot: own, pay: own.job.rate }, is_own_post: true }

  Ending { place: place_taken(turn), is_own_post: false }
}

fn place_taken(turn: Turn) -> Place? { Place { slot: try turn.outcome(), pay: try turn.pay() } }

// `post` is the one that she held before the round.
pub data Difference { post: Size, today: Ending, proposed: Ending }

// The members whose job, shift or pay ends differently, in two settlements of one round.
pub fn differences(today: Settlement, proposed: Settlement) -> List<Difference> {
  require today.depot.posts.size == proposed.depot.posts.size
  claim every it in result {
    it.post < today.depot.posts.size
      and it.today == ending(today, it.post)
      and it.proposed == ending(proposed, it.post)
  }

  claim every post in 0..today.depot.posts.size {
    (ending(today, post).place != ending(proposed, post).place)
      == any it in result { it.post == post }
  }

  everyone = List.filled_by(today.depot.posts.size, post => {
    Difference { post, today: ending(today, post), proposed: ending(proposed, post) }
  })

  everyone.filter(it => it.today.place != it.proposed.place)
}
