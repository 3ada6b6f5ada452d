// Asks about a member's service, and shows how her seniority is counted.
import icons { Icon }
import widgets/toasts
import ../member_words
import ../parts/record_forms { BreakForm, HireDateForm }
import ../parts/sum { Sum }
import ../rules/agreement { in_force }
import ../rules/calendar { spell }
import ../rules/seniority { tally }
import ../rules/service { Break, Service }
import ../rules/timeline { Credit, stretches }
import ../session
import ../words

pub view ServiceScreen() {
  <div class="pair">
    <section class="panel">
      <h2>"Your record"</h2>
      <HireDate/>
      <Breaks/>
    </section>
    <section class="panel">
      <h2>"Your seniority"</h2>
      <Count/>
      <Neighbors/>
    </section>
  </div>
}

view HireDate() {
  var is_correcting = false

  <div class="entry">
    <div><strong>"First hired"</strong><span>{spell(session.answers.service.hired)}</span></div>
    <button class="ghost icon" aria-label="Change your hire date" on.click={@is_correcting = true}>
      <Icon name={icons.pencil}/>
    </button>
  </div>
  if @is_correcting { <HireDateForm on.close={@is_correcting = false}/> }
}

action remove_break(away: Break) {
  overlap if running

  who = session.member
  session.change_break(who, away, none)
  if await toasts.show_with_button("{away.reason.label} removed.", "Undo") {
    session.change_break(who, none, away) catch found {
      toasts.show(member_words.mistake(found), kind: :error)
    }
  }
}

view Breaks() {
  var is_adding = false
  var correcting: Break? = none

  <h3>"Breaks in your service"</h3>
  if session.answers.service.breaks.is_empty() {
    <p class="muted">"None. If you've been on leave, been laid off or resigned, add it here."</p>
  }
  <ul class="breaks bare-list" tabindex="-1">
    for at, away in session.answers.service.breaks key away.first {
      <li class="entry">
        <div>
          <strong>{away.reason.label}</strong>
          <span>{words.dates(away)}</span>
          <small>{member_words.break_ruling(session.answers.service, at, in_force)}</small>
        </div>
        <button
          class="ghost icon"
          aria-label="Change the break from {spell(away.first)}"
          on.click={@correcting = away}
        >
          <Icon name={icons.pencil}/>
        </button>
        <button
          class="ghost icon"
          aria-label="Remove the break from {spell(away.first)}"
          on.click={remove_break(away)}
        >
          <Icon name={icons.x}/>
        </button>
      </li>
    }
  </ul>
  <div><button on.click={@is_adding = true}><Icon name={icons.plus}/>"Add a break"</button></div>
  if @is_adding or @correcting is not none {
    <BreakForm original={@correcting} on.close={(@is_adding, @correcting) = (false, none)}/>
  }
}

view Count() {
  live service = session.answers.service
  live count = tally(@service, in_force)

  <p class="total" role="status">{words.days(@count.days)}</p>
  <Timeline service={@service}/>
  <Sum service={@service} count={@count}>
    view label(away) { "{away.reason.label}, from {spell(away.first)}" }
  </Sum>
}

view Timeline(service: Service) {
  <figure class="timeline" aria-hidden="true">
    <div class="bar">
      for at, stretch in stretches(service, in_force) key at {
        <span data-credit={stretch.credit} style.flex-grow={stretch.days}></span>
      }
    </div>
    <figcaption>
      for credit in Credit.all { <span><i data-credit={credit}></i>{credit.label}</span> }
    </figcaption>
  </figure>
  <details class="stretches">
    <summary>"Each stretch, in days"</summary>
    <ol>
      for at, stretch in stretches(service, in_force) key at {
        <li>"{stretch.credit.label}: {words.days(stretch.days)}"</li>
      }
    </ol>
  </details>
}

// The people just above and below her, whom a few days either way could pass.
view Neighbors() {
  (list, place) = session.depot.list_and_place(session.post)

  <h3>"Number {place + 1} of {list.size} on the seniority list"</h3>
  <ol class="neighbors bare-list">
    for at in max(0, place - 2)..min(list.size, place + 3) {
      worker = list[at]
      <li class.you={at == place}>
        <span class="figure">"{at + 1}."</span>
        <span>
          <strong>
            if at == place { "You" } else { {worker.name} }
          </strong>
          if at != place {
            <small>" {member_words.standing(worker, list[place])}"</small>
          }
        </span>
        <span class="figure">{worker.days.with_commas()}</span>
      </li>
    }
  </ol>
}
