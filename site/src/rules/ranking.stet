// What a ranking says about a post. Her list and her turn in a round both go by this.
import ./jobs { Outcome, layoff }
import ./lists { place_in }

// How far down her ranking a row is, so the least comes first. Each place is doubled to leave a gap
// above it, and the posts that she hasn't ranked share the gap above the layoff.
pub spec fn depth(ranking: [Outcome], outcome: Outcome) -> Int {
  if outcome == layoff or ranking.has(outcome) {
    2 * place_in(ranking, outcome)
  } else {
    2 * place_in(ranking, layoff) - 1
  }
}

// Sorts by her ranking. A post that she hasn't ranked ties with the layoff.
pub fn row_of(ranking: [Outcome], outcome: Outcome) -> Size {
  ranking.find(outcome) else place_in(ranking, layoff)
}

// Whether she would rather be laid off than take this.
pub fn is_below_layoff(ranking: [Outcome], outcome: Outcome) -> Bool {
  // That's never said of a post that she hasn't ranked, or until she has ranked the layoff.
  claim if result { ranking.has(outcome) and ranking.has(layoff) }

  ranking.has(outcome) and place_in(ranking, layoff) < place_in(ranking, outcome)
}

// Whether she has put her choices in order, and this post isn't among them.
pub fn is_unranked(ranking: [Outcome], outcome: Outcome) -> Bool {
  not ranking.is_empty() and outcome != layoff and not ranking.has(outcome)
}

// What a row of her list says about its place.
pub type Mark = refused | unranked

pub fn mark_on(ranking: [Outcome], outcome: Outcome) -> Mark? {
  claim (result == :refused) == is_below_layoff(ranking, outcome)
  claim (result == :unranked) == is_unranked(ranking, outcome)

  if is_below_layoff(ranking, outcome) { return :refused }
  if is_unranked(ranking, outcome) { :unranked } else { none }
}
