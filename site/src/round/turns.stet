// The turns of a round in order, and the board that plays them.
import ../parts/board { SceneBoard }
import ../parts/playback { playback }
import ../parts/replay { Caption, Replay }
import ../parts/story_line { StoryLine }
import ../rules/settlement { Settlement }
import ../rules/turn { Turn }
import ./round_words
import ./staging { round_scene }

// Give this a `key` that changes with the turns, so that each round plays from its start.
pub view Turns(settled: Settlement) {
  live player = playback(settled.turns.size)

  <div class="beside-board">
    <div class="stage screen-only">
      <SceneBoard scene={round_scene(settled, @player.stage)}/>
      <footer>
        <Caption story="round" part="turn"/>
        <Replay player={@player}/>
      </footer>
    </div>
    <div>
      <StoryLine player={@player} stage={0}>
        <span class="cuts">{round_words.cuts(settled.depot.posts)}</span>
      </StoryLine>
      <ol class="turns bare-list">
        for at, turn in settled.turns key at {
          <li>
            <StoryLine player={@player} stage={at + 1}>
              <TurnLine number={at + 1} turn={turn}/>
            </StoryLine>
          </li>
        }
      </ol>
    </div>
  </div>
}

view TurnLine(number: Int, turn: Turn) {
  <span class="turn">
    <span class="number">{number}</span>
    <strong class="headline" class.loss={turn.to is none}>{round_words.headline(turn)}</strong>
    <span class="detail">
      <span class="lost">{round_words.loss(turn)}</span>
      <span class="pay figure">{round_words.pay(turn)}</span>
    </span>
    for missed in turn.missed() key missed.post.slot {
      <span class="missed">{round_words.why_missed(missed, turn)}</span>
    }
    for post in turn.unranked() key post.slot {
      <span class="unranked">{round_words.not_ranked(post, turn)}</span>
    }
  </span>
}
