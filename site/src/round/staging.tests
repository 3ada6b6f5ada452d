import ../rules/agreement { Terms }
import ../rules/people { Member, staffing }
import ../rules/round { Round }

test "everyone is drawn once, and ends in a place of their own on the board" (
  is_cut: [Bool; 27],
  terms: Terms,
) {
  var round = Round()
  for at in 0..staffing.size { round.set_cut(at, is_cut[at]) }

  settled = round.settled(terms)
  for stage in 0..=settled.turns.size {
    expect round_scene(settled, stage).figures.map(it => it.worker.lot).sorted()
      == Member.all.map(it => it.lot).sorted()
  }

  last = round_scene(settled, settled.turns.size)
  expect Set.of(last.figures.map(it => it.place)).size == Member.all.size
  for figure in last.figures {
    if settled.posts.find_where(it => it.holder == figure.worker) is some(at) {
      expect figure.place == spot(at) and figure.role is :moved | :other
    } else {
      expect gate_row <= figure.place.row < gate_row + last.gate_rows and figure.role == :laid_off
    }
  }
}
