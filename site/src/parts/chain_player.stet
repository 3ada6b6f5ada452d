// Plays one chain on the board, move by move, with its story below.
import icons { Icon }
import ../rules/chain { Chain }
import ../story
import ../words
import ./board { ChainBoard }
import ./scene { last_stage }

const pace = 900ms

// Give this a `key` that changes with the chain, so that each one plays from its start.
pub view ChainPlayer(chain: Chain) {
  var is_playing = not Window.matches_media("(prefers-reduced-motion: reduce)")
  var stage: Size = if @is_playing { 0 } else { last_stage(chain) }
  var replays = 0

  task play {
    run while @is_playing
    restart on @replays

    while @stage < last_stage(chain) {
      await sleep(pace)
      @stage += 1
    }
  }

  fn replay() { (@stage, @is_playing, @replays) = (0, true, @replays + 1) }

  <header>
    <h2>
      if chain.is_layoff() {
        "If you take the layoff"
      } else {
        "If you choose {words.slot_name(chain.slot())}"
      }
    </h2>
    <button class="small" on.click={replay()}><Icon name={icons.rotate_ccw}/>"Replay"</button>
  </header>
  <ChainBoard chain={chain} stage={@stage}/>
  <small class="muted">
    "Under each name are that person's days of seniority. Choose a line to stop the chain there."
  </small>
  <ol class="story bare-list">
    for at, beat in story.beats(chain) key at {
      <li>
        <button
          class="plain"
          class.ahead={at > @stage}
          aria-current={if at == @stage { "step" }}
          on.click={(@stage, @is_playing) = (at, false)}
        >
          <strong>{beat.headline}</strong>" "<span>{beat.detail}</span>
        </button>
      </li>
    }
  </ol>
}
