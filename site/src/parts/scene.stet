// Where everyone stands at one stage of a chain, and the arrows that brought them there. Stage 0 is
// the cut, each later stage is a move, and the last is the ending.
import ../rules/chain { Chain }
import ../rules/depot { Post, Worker }
import ../rules/jobs { Job }
import ./floor_plan { Spot, spot }

pub type Role = you | moved | displaced | laid_off | open | other
pub data Figure { worker: Worker, place: Spot, role: Role }
pub data Arrow { from: Spot, to: Spot, role: Role }

// All that a board shows at one stage. `posts` are as they were before anyone moved.
pub data Scene {
  posts: List<Post>,
  figures: List<Figure>,
  arrows: List<Arrow>,
  gate_rows: Int = 1,
  you: Worker? = none,
}

// Someone who is laid off steps down to the rows below the last job.
pub const gate_row = Job.all.size

pub fn chain_scene(chain: Chain, stage: Size) -> Scene {
  Scene {
    posts: chain.depot.posts,
    figures: figures(chain, stage),
    arrows: arrows(chain, stage),
    you: chain.post(0).holder,
  }
}

pub fn last_stage(chain: Chain) -> Size { chain.moves() + 1 }

// The figures are always in the same order, so that each one slides from where it was.
fn figures(chain: Chain, stage: Size) -> List<Figure> {
  moves = min(stage, chain.moves())
  var found = List<Figure>()
  for at, post in chain.posts_after(moves) {
    worker = post.holder else continue
    step = chain.path[..moves + 1].find(at)
    found.push(Figure { worker, place: spot(at), role: step.map(mover_role) else :other })
  }

  if chain.post(moves).holder is some(worker) {
    found.push(
      if stage == last_stage(chain) {
        Figure { worker, place: gate(chain), role: :laid_off }
      } else {
        Figure {
          worker,
          place: spot(chain.path[moves]),
          role: if moves == 0 { :you } else { :displaced },
        }
      }
    )
  }

  found.sorted_by(figure => figure.worker.lot)
}

fn mover_role(step: Size) -> Role {
  if step == 1 { :you } else { :moved }
}

fn gate(chain: Chain) -> Spot {
  Spot { row: gate_row, column: spot(chain.path[chain.moves()]).column }
}

fn arrows(chain: Chain, stage: Size) -> List<Arrow> {
  var found = List.filled_by(min(stage, chain.moves()), at => {
    Arrow { from: spot(chain.path[at]), to: spot(chain.path[at + 1]), role: mover_role(at + 1) }
  })

  if stage == last_stage(chain) and chain.laid_off() is not none {
    found.push(Arrow { from: spot(chain.path[chain.moves()]), to: gate(chain), role: :laid_off })
  }

  found
}

// A point on the board, in hundredths of a column and of a row.
pub data Point { x: Int, y: Int }

// These are the edges of a seat in board.css.
const seat_top = 20
const seat_bottom = 80

// An arrow along a row, or up the board, leaves and arrives off center. That keeps it clear of the
// arrow that arrived before it.
fn Arrow.offset(self) -> Int {
  if @to.row > @from.row { 0 } else if @to.column < @from.column { -22 } else { 22 }
}

pub fn Arrow.is_upward(self) -> Bool { @to.row < @from.row }

fn Arrow.tail(self) -> Point {
  Point {
    x: @from.column * 100 + 50 + @offset(),
    y: @from.row * 100 + if @to.row > @from.row { seat_bottom } else { seat_top },
  }
}

pub fn Arrow.tip(self) -> Point {
  Point {
    x: @to.column * 100 + 50 - @offset(),
    y: @to.row * 100 + if @is_upward() { seat_bottom } else { seat_top },
  }
}

// An SVG path that meets both seats square on.
pub fn Arrow.curve(self) -> Text {
  (tail, tip) = (@tail(), @tip())
  reach = max(32, (tip.y - tail.y).abs() / 2)
  leaving = if @to.row > @from.row { reach } else { -reach }
  arriving = if @is_upward() { reach } else { -reach }
  "M {tail.x} {tail.y} C {tail.x} {tail.y + leaving} {tip.x} {tip.y + arriving} {tip.x} {tip.y + arriving.clamp(-10, 10)}"
}
