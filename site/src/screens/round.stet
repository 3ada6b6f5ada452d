// Settles several cuts together, for the committee.
import icons { Icon }
import widgets/toasts
import ../committee/bargaining
import ../committee/clause_list { Bargaining }
import ../committee/committee_words
import ../round/changes { Changes }
import ../round/cut_list { CutList }
import ../round/entered
import ../round/round_words
import ../round/sheet_list { SheetList }
import ../round/turns { Turns }
import ../rules/agreement { in_force }
import ../rules/endings { differences }
import ../rules/settlement { Settlement }

pub view RoundScreen() {
  live today = entered.round.settled(in_force)
  live settled = entered.round.settled(bargaining.terms)

  if entered.is_unreadable {
    <p class="alert warning" role="alert">
      "The round saved in this browser can't be read, so this one starts empty."
    </p>
  }
  <div class="entries">
    <CutList posts={@settled.depot.posts}/>
    <SheetList/>
  </div>
  <Answer settled={@settled}/>
  <Bargaining
    effect_of={
      terms => round_words.effect_on_endings(differences(@today, entered.round.settled(terms)).size)
    }
  >
    <Changes today={@today} proposed={@settled}/>
  </Bargaining>
}

action clear_round() {
  overlap if running

  cleared = entered.clear()
  if await toasts.show_with_button("The round is cleared.", "Undo") { entered.restore(cleared) }
}

view Answer(settled: Settlement) {
  live totals = settled.totals()

  <section class="panel">
    <header>
      <h2 class="totals" aria-live="polite">
        if @totals.cut == 0 { "No post is cut yet." } else { {round_words.summary(@totals)} }
      </h2>
      <div class="row screen-only">
        <button on.click={Window.print()}><Icon name={icons.printer}/>"Print"</button>
        <button disabled={entered.round.is_empty()} on.click={clear_round()}>
          "Clear the round"
        </button>
      </div>
    </header>
    for proposal in bargaining.proposals key proposal.clause {
      <p class="under">"With the proposed clause: “{committee_words.clause_text(proposal)}”"</p>
    }
    if @totals.cut == 0 {
      <p>"To begin, tick each post that's cut in the list above."</p>
    } else {
      if settled.turns.is_empty() { <p>"Only vacant posts are cut, so nobody has a turn."</p> }
      <Turns settled={settled} key={settled.turns.map(it => (it.who.from, it.to))}/>
    }
  </section>
}
