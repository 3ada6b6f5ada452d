// What goes with a board that plays a story, whether of a chain or of a round.
import icons { Icon }
import ./board { tag_legend }
import ./playback { playback }

pub view Replay(player: playback) {
  <button class="small" on.click={player.replay()}><Icon name={icons.rotate_ccw}/>"Replay"</button>
}

// `story` is what's being played, and `part` is what one stage of it is called.
pub view Caption(story: Str, part: Str) {
  <small class="muted">"{tag_legend} Choose a {part} to stop the {story} there."</small>
}
