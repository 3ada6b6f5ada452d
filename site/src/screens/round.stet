// Settles several cuts together, for the committee.
import ../round/cut_list { CutList }
import ../round/entered
import ../round/sheet_list { SheetList }
import ../round/telling
import ../round/turns { Turns }
import ../rules/agreement { in_force }
import ../rules/settlement { Settlement }

pub view RoundScreen() {
  live settled = entered.round.settled(in_force)

  if entered.is_unreadable {
    <p class="alert warning" role="alert">
      "The round saved in this browser can't be read, so this one starts empty."
    </p>
  }
  <div class="pair">
    <CutList posts={@settled.depot.posts}/>
    <SheetList/>
  </div>
  <Answer settled={@settled}/>
}

view Answer(settled: Settlement) {
  live totals = settled.totals()

  <section class="panel">
    <h2 class="totals" aria-live="polite">
      if @totals.cut == 0 { "No post is cut yet." } else { {telling.summary(@totals)} }
    </h2>
    if @totals.cut == 0 {
      <p>"To begin, tick the posts that go under “The cuts”."</p>
    } else {
      if settled.turns.is_empty() { <p>"Only vacant posts are cut, so nobody has a turn."</p> }
      <Turns settled={settled} key={settled.turns.map(it => (it.who.from, it.to))}/>
    }
  </section>
}
