// Plays one chain on the board, move by move, with its story below.
import ../chain_words
import ../rules/chain { Chain }
import ../words
import ./board { SceneBoard }
import ./playback { playback }
import ./replay { Caption, Replay }
import ./scene { chain_scene, last_stage }
import ./story_line { StoryLine }

// Give this a `key` that changes with the chain, so that each one plays from its start.
pub view ChainPlayer(chain: Chain) {
  live player = playback(last_stage(chain))

  <header>
    <h2>
      if chain.is_layoff() {
        "If you take the layoff"
      } else {
        "If you choose {words.slot_name(chain.slot())}"
      }
    </h2>
    <Replay player={@player}/>
  </header>
  <SceneBoard scene={chain_scene(chain, @player.stage)}/>
  <Caption story="chain" part="line"/>
  <ol class="story bare-list">
    for at, beat in chain_words.beats(chain) key at {
      <li>
        <StoryLine player={@player} stage={at}>
          <strong>{beat.headline}</strong>" "<span>{beat.detail}</span>
        </StoryLine>
      </li>
    }
  </ol>
}
