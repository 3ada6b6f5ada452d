// Who holds which post, and who is senior to whom (article 3).
import ./agreement { Terms }
import ./calendar { Day }
import ./jobs { Cents, Shift, Skill, Slot }

// What a person would accept. The alternative is a layoff.
pub data Limits { shifts: List<Shift>, lowest_pay: Cents = 0 }

// Everyone draws a different `lot` on being hired, so it also says who they are.
pub data Worker {
  name: Text,
  lot: Int,
  hired: Day,
  days: Size,
  skills: List<Skill>,
  limits: Limits,
}

// More days come first, then the earlier hire date, and then the lower lot.
pub fn Worker.outranks(self, other: Worker) -> Bool {
  if @days != other.days { return @days > other.days }
  if @hired != other.hired { return @hired < other.hired }
  @lot < other.lot
}

// Of any two people exactly one is senior, and seniority never goes round in a circle.
pub proof fn seniority_is_an_order(a: Worker, b: Worker, c: Worker) {
  claim if a.lot != b.lot { a.outranks(b) != b.outranks(a) }
  claim if a.outranks(b) and b.outranks(c) { a.outranks(c) }
  claim a.outranks(b) == ((-a.days, a.hired, a.lot) < (-b.days, b.hired, b.lot))
}

// `is_cut` marks a post that goes: the member's own, or each one that's ticked in a round.
pub data Post { slot: Slot, holder: Worker?, is_cut: Bool = false }

// Whether one person holds both posts.
pub fn share_a_holder(a: Post, b: Post) -> Bool {
  claim result == (a.holder is not none and a.holder?.lot == b.holder?.lot)

  a.holder is some(one) and b.holder is some(other) and one.lot == other.lot
}

// Whether the first post is held by someone who outranks whoever is in the second.
pub spec fn is_above(a: Post, b: Post) -> Bool {
  a.holder is some(senior) and if b.holder is some(junior) { senior.outranks(junior) }
}

pub spec fn posts_below(top: Post, posts: [Post]) -> Int {
  posts.count(post => is_above(top, post))
}

// Each move goes down the seniority list, which is why a chain or a round has to end.
pub proof fn fewer_below(upper: Post, lower: Post, posts: [Post]) {
  require is_above(upper, lower)
  claim posts_below(lower, posts) + (if posts.has(lower) { 1 } else { 0 })
    <= posts_below(upper, posts)
}

// A post is known by its position in `posts`.
pub type Depot { pub readonly posts: List<Post>, pub readonly terms: Terms }
  // Nobody holds two posts.
  claim every a in 0..@posts.size {
    every b in 0..@posts.size { a == b or not share_a_holder(@posts[a], @posts[b]) }
  }

// Returns none if someone is in two of the posts.
pub fn Depot.of(take posts: List<Post>, terms: Terms) -> Depot? {
  claim if result is some(depot) { depot.posts == old posts and depot.terms == terms }
  claim if result is none {
    any later in 0..(old posts).size {
      any earlier in 0..later { share_a_holder((old posts)[later], (old posts)[earlier]) }
    }
  }

  for at, post in posts {
    if posts[..at].any(other => share_a_holder(post, other)) { return none }
  }

  Depot { posts, terms }
}

// The same people in the same posts, as if this were the one post cut.
pub fn Depot.with_only_cut(self, cut: Size) -> Depot {
  claim result.terms == @terms and result.posts.size == @posts.size
  claim every at, post in @posts { result.posts[at] == Post { ..post, is_cut: at == cut } }

  posts = List.filled_by(@posts.size, at => Post { ..@posts[at], is_cut: at == cut })
  Depot { posts, terms: @terms }
}

// The holder of a post that's known to have one.
pub fn Depot.holder(self, post: Size) -> Worker {
  @posts[post].holder else panic("the post is vacant")
}

// Everyone, from the most senior to the most junior.
pub fn Depot.seniority_list(self) -> List<Worker> {
  claim is_permutation(result, @posts.filter_map(post => post.holder))
  claim every at in 1..result.size { not result[at].outranks(result[at - 1]) }

  @posts.filter_map(post => post.holder).sorted_by(it => (-it.days, it.hired, it.lot))
}

// The seniority list, and where the holder of this post is on it.
pub fn Depot.list_and_place(self, post: Size) -> (List<Worker>, Size) {
  list = @seniority_list()
  place = list.find(@holder(post)) else panic("a member is always on the list")
  (list, place)
}
