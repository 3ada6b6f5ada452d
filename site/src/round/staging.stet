// Where everyone stands at one stage of a round. Stage 0 is the cuts, and each later one is a turn.
import ../parts/floor_plan { Spot, columns, spot }
import ../parts/scene { Arrow, Figure, Role, Scene, gate_row }
import ../rules/settlement { Settlement }

pub fn round_scene(settled: Settlement, stage: Size) -> Scene {
  (places, standing) = (destinations(settled), settled.posts_after(stage))
  var figures = List<Figure>(), arrows = List<Arrow>()
  for at, post in settled.depot.posts {
    worker = post.holder else continue
    if settled.turns[..stage].find_where(it => it.who.from == at) is some(turn) {
      role: Role = if settled.turns[turn].to is none { :laid_off } else { :moved }
      figures.push(Figure { worker, place: places[turn], role })

      // A layoff's arrow crosses the whole board, so it only shows for its own turn.
      if role == :moved or turn == stage - 1 {
        arrows.push(Arrow { from: spot(at), to: places[turn], role })
      }
    } else {
      role: Role = if standing[at].holder == worker { :other } else { :displaced }
      figures.push(Figure { worker, place: spot(at), role })
    }
  }

  gate_rows = max(1, settled.totals().laid_off.ceil_div(columns))
  Scene { posts: settled.depot.posts, figures, arrows, gate_rows }
}

// Where each turn ends. Those who are laid off fill the rows below the last job, each as near to
// their own column as there's room.
fn destinations(settled: Settlement) -> List<Spot> {
  var places = List<Spot>(), laid_off = 0
  for turn in settled.turns {
    if turn.to is some(post) {
      places.push(spot(post))
      continue
    }

    (row, own) = (gate_row + laid_off / columns, spot(turn.who.from).column)
    free = List.filled_by(columns, column => Spot { row, column }).filter(it => not places.has(it))
    places.push(free.min_by(it => (it.column - own).abs()) else panic("the row isn't full yet"))
    laid_off += 1
  }

  places
}
