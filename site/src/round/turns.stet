// The turns of a round, in order.
import ../rules/settlement { Settlement }
import ../rules/turn { Turn }
import ./telling

pub view Turns(settled: Settlement) {
  <ol class="turns bare-list">
    for at, turn in settled.turns key at {
      <li><TurnLine number={at + 1} turn={turn}/></li>
    }
  </ol>
}

view TurnLine(number: Int, turn: Turn) {
  <span class="turn">
    <span class="number">{number}</span>
    <strong class="headline" class.loss={turn.to is none}>{telling.headline(turn)}</strong>
    <span class="detail">
      <span class="lost">{telling.loss(turn)}</span>
      <span class="pay figure">{telling.pay(turn)}</span>
    </span>
    for missed in turn.missed() key missed.post.slot {
      <span class="missed">{telling.why_closed(missed, turn)}</span>
    }
  </span>
}
