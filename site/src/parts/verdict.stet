// Says whether one post is open to the member, and why.
import ../member_words
import ../rules/depot { Depot }
import ../rules/one_cut { barrier }
import ../words

pub view Verdict(depot: Depot, cut: Size, picked: Size?) {
  <p class="verdict" role="status">
    if picked is some(post) {
      <strong>"{words.post_name(depot.posts[post])}. "</strong>
      if barrier(depot, cut, post) is some(found) {
        {member_words.closed_because(found, depot, cut, post)}
      } else {
        {member_words.open_because(depot, cut, post)}
      }
    } else {
      "Choose any post on the board to see why it's open or closed to you."
    }
  </p>
}
