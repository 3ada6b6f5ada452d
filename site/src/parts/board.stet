// The depot as a board, with a seat for each post and a name tag for each person.
import ../rules/depot { Depot, Post }
import ../rules/jobs { Job, Shift }
import ../rules/one_cut { barrier }
import ../words
import ./floor_plan { columns, spot, width }
import ./scene { Arrow, Figure, Role, Scene, gate_row }

pub const tag_legend = "Under each name are that person's days of seniority."

// `own` is the member's own post. Choosing any seat sends its position.
pub view Board(depot: Depot, own: Size, picked: Size?, on.pick: Size) {
  <div class="board" style.--columns={columns}>
    <Headings/>
    <div class="floor">
      for at, post in depot.posts key at {
        <Seat
          at={at}
          post={post}
          class.open={barrier(depot, own, at) is none}
          aria-label={words.post_name(post)}
          aria-pressed={picked == at}
          on.click={on.pick(at)}
        />
      }
      for at, post in depot.posts key at {
        worker = post.holder else continue
        role: Role = if at == own {
          :you
        } else if barrier(depot, own, at) is none {
          :open
        } else {
          :other
        }
        <Tag figure={Figure { worker, place: spot(at), role }} is_you={at == own}/>
      }
    </div>
  </div>
}

// The story beside this says all that it shows, so screen readers pass over it.
pub view SceneBoard(scene: Scene) {
  rows = gate_row + scene.gate_rows

  <div
    class="board"
    aria-hidden="true"
    style.--columns={columns}
    style.--rows={rows}
    style.--gate-rows={scene.gate_rows}
  >
    <Headings><div class="gate-label"><b class="loss">"Laid off"</b></div></Headings>
    <div class="floor">
      <div class="gate"></div>
      for at, post in scene.posts key at { <Seat at={at} post={post} tabindex="-1"/> }
      for arrow in scene.arrows key arrow.from { <Pointer arrow={arrow} rows={rows}/> }
      for figure in scene.figures key figure.worker.lot {
        <Tag figure={figure} is_you={figure.worker == scene.you}/>
      }
    </div>
  </div>
}

view Seat(at: Size, post: Post, ...button) {
  <button
    class="plain seat"
    class.cut={post.is_cut}
    style.--row={spot(at).row}
    style.--column={spot(at).column}
    ...
  >
    if post.is_cut { "Cut" } else if post.holder is none { "Vacant" }
  </button>
}

// The curve stretches with the board. Its head is apart from it, so that it keeps its shape.
view Pointer(arrow: Arrow, rows: Int) {
  <div class="arrow" data-role={arrow.role}>
    <svg viewBox="0 0 {columns * 100} {rows * 100}" preserveAspectRatio="none">
      <path d={arrow.curve()}/>
    </svg>
    <i class.upward={arrow.is_upward()} style.--x={arrow.tip().x} style.--y={arrow.tip().y}></i>
  </div>
}

view Headings(children: view()) {
  <div class="shifts" aria-hidden="true">
    for shift in Shift.all {
      <span style.grid-column="span {width(shift)}">{shift.label}</span>
    }
  </div>
  <div class="jobs" aria-hidden="true">
    for job in Job.all {
      <div><b>{job.label}</b><span>{words.money(job.rate)}</span></div>
    }
    children()
  </div>
}

view Tag(figure: Figure, is_you: Bool) {
  <div
    class="tag"
    aria-hidden="true"
    data-role={figure.role}
    style.--row={figure.place.row}
    style.--column={figure.place.column}
  >
    <b>
      if is_you { "You" } else { {figure.worker.name} }
    </b>
    <span>{figure.worker.days.with_commas()}</span>
  </div>
}
