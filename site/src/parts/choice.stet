// One line of a ranked list: a post and its pay, or the layoff, and what taking it does to others.
import ../chain_words
import ../rules/chain { Chain }
import ../rules/ranking { Mark }
import ../words

pub view Choice(rank: Int, chain: Chain, mark: Mark?) {
  <span class="choice">
    <span class="rank">{rank}</span>
    <span class="line">
      if chain.is_layoff() {
        <strong class="title">"Take the layoff"</strong>
      } else {
        <strong class="title">{words.slot_name(chain.slot())}</strong>
        <span class="pay figure">{words.money(chain.pay())}</span>
      }
    </span>
    <span class="line consequences">
      <span class="trail">{chain_words.trail(chain)}</span>
      <span class="ending {if chain.laid_off() is none { "gain" } else { "loss" }}">
        {chain_words.how_it_ends(chain)}
      </span>
    </span>
    if mark == :refused { <span class="refused">"Would rather be laid off"</span> }
    if mark == :unranked { <span class="unranked">"Not ranked yet"</span> }
  </span>
}
