// The depot as a board, with a seat for each post and a name tag for each person.
import ../rules/depot { Depot }
import ../rules/jobs { Job, Shift }
import ../rules/rights { barrier }
import ../words
import ./floor_plan { Spot, columns, spot, width }

// `cut` is the member's own post. Choosing any seat sends its position.
pub view Board(depot: Depot, cut: Size, picked: Size?, on.pick: Size) {
  <div class="board" style.--columns={columns}>
    <Headings/>
    <div class="floor">
      for at, post in depot.posts key at {
        is_open = barrier(depot, cut, at) is none
        <button
          class="plain seat"
          class.open={is_open}
          class.cut={at == cut}
          style.--row={spot(at).row}
          style.--column={spot(at).column}
          aria-label={words.post_name(post)}
          aria-pressed={picked == at}
          on.click={on.pick(at)}
        >
          if at == cut { "Cut" } else if post.holder is none { "Vacant" }
        </button>
      }
      for at, post in depot.posts key at {
        worker = post.holder else continue
        role = if at == cut {
          "you"
        } else if barrier(depot, cut, at) is none {
          "open"
        } else {
          "closed"
        }
        <Tag
          name={if at == cut { "You" } else { worker.name }}
          note={worker.days.with_commas()}
          place={spot(at)}
          role={role}
        />
      }
    </div>
  </div>
}

view Headings() {
  <div class="shifts" aria-hidden="true">
    for shift in Shift.all {
      <span style.grid-column="span {width(shift)}">{shift.label}</span>
    }
  </div>
  <div class="jobs" aria-hidden="true">
    for job in Job.all {
      <div><b>{job.label}</b><span>{words.money(job.rate)}</span></div>
    }
  </div>
}

view Tag(name: Str, note: Str, place: Spot, role: Str) {
  <div
    class="tag"
    aria-hidden="true"
    data-role={role}
    style.--row={place.row}
    style.--column={place.column}
  >
    <b>{name}</b>
    <span>{note}</span>
  </div>
}
