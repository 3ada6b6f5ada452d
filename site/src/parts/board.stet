// The depot as a board, with a seat for each post and a name tag for each person.
import ../rules/depot { Depot }
import ../rules/jobs { Job, Shift }
import ../rules/one_cut { barrier }
import ../words
import ./floor_plan { columns, spot, width }
import ./scene { Arrow, Figure, Role, Scene, gate_row }

// `cut` is the member's own post. Choosing any seat sends its position.
pub view Board(depot: Depot, cut: Size, picked: Size?, on.pick: Size) {
  <div class="board" style.--columns={columns}>
    <Headings/>
    <div class="floor">
      for at, post in depot.posts key at {
        is_open = barrier(depot, cut, at) is none
        <button
          class="plain seat"
          class.open={is_open}
          class.cut={at == cut}
          style.--row={spot(at).row}
          style.--column={spot(at).column}
          aria-label={words.post_name(post)}
          aria-pressed={picked == at}
          on.click={on.pick(at)}
        >
          if at == cut { "Cut" } else if post.holder is none { "Vacant" }
        </button>
      }
      for at, post in depot.posts key at {
        worker = post.holder else continue
        role: Role = if at == cut {
          :you
        } else if barrier(depot, cut, at) is none {
          :open
        } else {
          :other
        }
        <Tag figure={Figure { worker, place: spot(at), role }} is_you={at == cut}/>
      }
    </div>
  </div>
}

// The story beside this says all that it shows, so screen readers pass over it.
pub view SceneBoard(scene: Scene) {
  rows = gate_row + scene.gate_rows

  <div
    class="board"
    aria-hidden="true"
    style.--columns={columns}
    style.--rows={rows}
    style.--gate-rows={scene.gate_rows}
  >
    <Headings><div class="gate-label"><b class="loss">"Laid off"</b></div></Headings>
    <div class="floor">
      <div class="gate"></div>
      for at, post in scene.posts key at {
        <div
          class="seat"
          class.cut={post.is_cut}
          style.--row={spot(at).row}
          style.--column={spot(at).column}
        >
          if post.is_cut { "Cut" } else if post.holder is none { "Vacant" }
        </div>
      }
      for arrow in scene.arrows key arrow.from { <Pointer arrow={arrow} rows={rows}/> }
      for figure in scene.figures key figure.worker.lot {
        <Tag figure={figure} is_you={figure.worker == scene.you}/>
      }
    </div>
  </div>
}

// The curve stretches with the board. Its head is apart from it, so that it keeps its shape.
view Pointer(arrow: Arrow, rows: Int) {
  <div class="arrow" data-role={arrow.role}>
    <svg viewBox="0 0 {columns * 100} {rows * 100}" preserveAspectRatio="none">
      <path d={arrow.curve()}/>
    </svg>
    <i class.upward={arrow.is_upward()} style.--x={arrow.tip().x} style.--y={arrow.tip().y}></i>
  </div>
}

view Headings(children: view()) {
  <div class="shifts" aria-hidden="true">
    for shift in Shift.all {
      <span style.grid-column="span {width(shift)}">{shift.label}</span>
    }
  </div>
  <div class="jobs" aria-hidden="true">
    for job in Job.all {
      <div><b>{job.label}</b><span>{words.money(job.rate)}</span></div>
    }
    children()
  </div>
}

view Tag(figure: Figure, is_you: Bool) {
  <div
    class="tag"
    aria-hidden="true"
    data-role={figure.role}
    style.--row={figure.place.row}
    style.--column={figure.place.column}
  >
    <b>
      if is_you { "You" } else { {figure.worker.name} }
    </b>
    <span>{figure.worker.days.with_commas()}</span>
  </div>
}
