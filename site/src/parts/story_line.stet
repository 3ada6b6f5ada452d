// A line of the story beside a board, which stops the board at its stage.
import ./playback { playback }

pub view StoryLine(player: playback, stage: Size, children: view()) {
  <button
    class="plain"
    class.ahead={stage > player.stage}
    aria-current={if stage == player.stage { "step" }}
    on.click={player.stop_at(stage)}
  >
    children()
  </button>
}
