// Says what bumping is, shows a chain, and asks whose post is cut.
import icons { Icon }
import widgets/dialog
import ../parts/chain_player { ChainPlayer }
import ../rules/calendar { cut_day, spell }
import ../rules/chain { step_aside }
import ../rules/people { Member }
import ../rules/roster { slot_of }
import ../session
import ../words

pub view WelcomeScreen() {
  // The longest chain shows best how far a cut can reach.
  live example =
    session.choices.max_by(it => it.moves()) else step_aside(session.depot, session.post)

  <div class="beside-board">
    <section class="pitch">
      <p class="local">"Local 418 · Tern Bay bus depot"</p>
      <h1 id="heading" tabindex="-1">"One post is cut. "<br/>"Who ends up where?"</h1>
      <p class="lead">
        "If your post goes, the agreement lets you take a junior colleague's. That's called "
        <em>"bumping"</em>
        ". Then they get to do the same. See your real options, and what each one does to the people down the line."
      </p>
      <WhoIsCut/>
      <ul class="promises bare-list">
        <li>
          <Icon name={icons.shield_check}/>
          "Nobody bumps someone senior, or takes a post they aren't qualified for."
        </li>
        <li>
          <Icon name={icons.calendar_days}/>
          "Seniority is counted in exact days, and ties are settled by the agreement."
        </li>
        <li>
          <Icon name={icons.lock}/>
          "Your answers stay in this browser until you choose to send them."
        </li>
      </ul>
    </section>
    <section class="panel">
      <ChainPlayer chain={@example} key={@example.path}/>
    </section>
  </div>
}

view WhoIsCut() {
  <div class="panel">
    <label>
      "Whose post is cut on {spell(cut_day)}?"
      <select value={session.member} on.change={session.choose(value)}>
        for member in Member.all.sorted_by(it => it.full_name) {
          <option value={member.name}>
            "{member.full_name} · {words.slot_name(slot_of(member))}"
          </option>
        }
      </select>
    </label>
    <a class="button primary" href="?step=service">
      "Start as {session.member.first_name()}"<Icon name={icons.arrow_right}/>
    </a>
    if session.has_changes {
      <button class="link" on.click={forget_answers()}>"Go back to the record on file"</button>
    }
  </div>
}

action forget_answers() {
  skip if running

  who = session.member
  question = "Forget {who.first_name()}'s answers?"
  detail = "The breaks, qualifications, limits and ranking go back to what the union has on file."
  if await dialog.confirm(question, detail: detail, accept: "Forget them", is_destructive: true) {
    session.forget(who)
  }
}
