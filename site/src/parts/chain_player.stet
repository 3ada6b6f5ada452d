// Follows one chain, move by move.
import ../rules/chain { Chain }
import ../story
import ../words

pub view ChainPlayer(chain: Chain) {
  <h2>
    if chain.moves() == 0 {
      "If you take the layoff"
    } else {
      "If you choose {words.slot_name(chain.slot())}"
    }
  </h2>
  <ol class="story bare-list">
    for at, beat in story.beats(chain) key at {
      <li><strong>{beat.headline}</strong>" "<span>{beat.detail}</span></li>
    }
  </ol>
}
