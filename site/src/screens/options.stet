// Lists a member's options for her to rank, and follows the one that she picks.
import extra/sortable { Sortable }
import widgets/toasts
import ../parts/chain_player { ChainPlayer }
import ../parts/choice { Choice }
import ../rules/chain { Chain, step_aside }
import ../rules/jobs { Outcome, layoff }
import ../rules/ranking { mark_on }
import ../session
import ../words

// What she's looking at. Until she picks something, that's her first choice.
type Pick = first | row(Outcome)

pub view OptionsScreen() {
  var pick = Pick.first
  live chain = picked_chain(@pick, session.choices) else step_aside(session.depot, session.post)

  fn follow(next: Pick) {
    @pick = next

    // On a phone the chain is below the list, and out of sight.
    if Window.matches_media("(max-width: 899px)") { Window.scroll_to("chain") }
  }

  <div class="beside-board">
    <section class="panel">
      <h2>"Your choices, best first"</h2>
      if session.choices.is_empty() {
        <p class="alert warning">"No post is open to you, so you'd be laid off."</p>
        <button class="plain option layoff" aria-pressed="true" on.click={follow(:row(layoff))}>
          "Take the layoff"
        </button>
      } else {
        <Ranking following={@chain} on.follow={follow(:row(value))}/>
      }
      <p class="muted hint">
        "Is a post missing? "
        <a href="?step=limits">"See why it's closed, or change your limits."</a>
      </p>
    </section>
    <section class="panel" id="chain">
      <ChainPlayer chain={@chain} key={@chain.path}/>
    </section>
  </div>
}

fn picked_chain(pick: Pick, choices: [Chain]) -> Chain? {
  match pick {
    :first => choices.first()
    :row(outcome) => choices.first_where(it => it.outcome() == outcome) else try choices.first()
  }
}

action forget_ranking() {
  overlap if running

  (who, ranking) = (session.member, copy session.answers.ranking)
  session.set_ranking(who, [])
  if await toasts.show_with_button("Your ranking is cleared.", "Undo") {
    session.set_ranking(who, ranking)
  }
}

view Ranking(following: Chain, on.follow: Outcome) {
  live outcomes = session.choices.map(it => it.outcome())

  <Sortable
    class="ranking"
    items={session.choices}
    id={it => it.outcome()}
    name={it => if it.is_layoff() { "the layoff" } else { words.slot_name(it.slot()) }}
    label="Your choices"
    on.move={session.rank(@outcomes, value.id, @outcomes[value.to.index])}
  >
    view row(chain) {
      <button
        class="plain option"
        aria-pressed={chain.path == following.path}
        on.click={on.follow(chain.outcome())}
      >
        <Choice
          rank={(@outcomes.find(chain.outcome()) else 0) + 1}
          chain={chain}
          mark={mark_on(session.answers.ranking, chain.outcome())}
        />
      </button>
    }
  </Sortable>
  if not session.answers.ranking.is_empty() {
    <div>
      <button class="small" on.click={forget_ranking()}>"Order by pay again"</button>
    </div>
  }
}
