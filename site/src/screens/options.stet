// Lists a member's options for her to rank, and follows the one that she picks.
import extra/sortable { Sortable }
import widgets/toasts
import ../parts/choice { Choice }
import ../parts/chain_player { ChainPlayer }
import ../rules/chain { Chain, step_aside }
import ../rules/jobs { Slot }
import ../session
import ../words

// What she's looking at. Until she picks something, that's her first choice.
type Pick = first | post(Slot) | layoff

pub view OptionsScreen() {
  var pick = Pick.first
  live chain = picked_chain(@pick, session.choices) else step_aside(session.depot, session.post)

  fn follow(next: Pick) {
    @pick = next

    // On a phone the chain is below the list, and out of sight.
    if Window.matches_media("(max-width: 899px)") { Window.scroll_to("chain") }
  }

  <div class="beside-board">
    <section class="panel">
      <h2>"Your choices, best first"</h2>
      if session.choices.is_empty() {
        <p class="alert warning">"No post is open to you, so you'd be laid off."</p>
      } else {
        <Ranking following={@chain} on.follow={follow(:post(value))}/>
      }
      <button
        class="plain option layoff"
        aria-pressed={@chain.moves() == 0}
        on.click={follow(:layoff)}
      >
        "Take the layoff"
      </button>
      <p class="muted hint">
        "Is a post missing? "
        <a href="?step=limits">"See why it's closed, or change your limits."</a>
      </p>
    </section>
    <section class="panel" id="chain">
      <ChainPlayer chain={@chain} key={@chain.path}/>
    </section>
  </div>
}

fn picked_chain(pick: Pick, choices: [Chain]) -> Chain? {
  match pick {
    :first => choices.first()
    :post(slot) => choices.first_where(it => it.slot() == slot) else try choices.first()
    :layoff => none
  }
}

action forget_ranking() {
  overlap if running

  (who, ranking) = (session.member, copy session.answers.ranking)
  session.set_ranking(who, [])
  if await toasts.show_with_button("Your ranking is cleared.", "Undo") {
    session.set_ranking(who, ranking)
  }
}

view Ranking(following: Chain, on.follow: Slot) {
  live slots = session.choices.map(it => it.slot())

  <Sortable
    class="ranking"
    items={session.choices}
    id={it => it.slot()}
    name={it => words.slot_name(it.slot())}
    label="Your choices"
    on.move={session.rank(@slots, value.id, @slots[value.to.index])}
  >
    view row(chain) {
      <button
        class="plain option"
        aria-pressed={chain.path == following.path}
        on.click={on.follow(chain.slot())}
      >
        <Choice rank={(@slots.find(chain.slot()) else 0) + 1} chain={chain}/>
      </button>
    }
  </Sortable>
  if not session.answers.ranking.is_empty() {
    <div>
      <button class="small" on.click={forget_ranking()}>"Order by pay again"</button>
    </div>
  }
}
