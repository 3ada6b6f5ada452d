// One line of a ranked list: a post and its pay, or the layoff, and what taking it does to others.
import ../rules/chain { Chain }
import ../rules/jobs { Outcome }
import ../rules/ranking { is_below_layoff, is_unranked }
import ../story
import ../words

// `is_new` is for a post that a clause opens, whose own note says if she hasn't ranked it.
pub view Choice(rank: Int, chain: Chain, ranking: [Outcome], is_new: Bool = false) {
  <span class="choice">
    <span class="rank">{rank}</span>
    <span class="line">
      if chain.is_layoff() {
        <strong class="title">"Take the layoff"</strong>
      } else {
        <strong class="title">{words.slot_name(chain.slot())}</strong>
        <span class="pay figure">{words.money(chain.pay())}</span>
      }
    </span>
    <span class="line consequences">
      <span class="trail">{story.trail(chain)}</span>
      <span class="ending {if chain.laid_off() is none { "gain" } else { "loss" }}">
        {story.ending(chain)}
      </span>
    </span>
    if is_below_layoff(ranking, chain.outcome()) {
      <span class="refused">"Would rather be laid off"</span>
    }
    if is_unranked(ranking, chain.outcome()) and not is_new {
      <span class="unranked">"Not ranked yet"</span>
    }
  </span>
}
