// The switches for the proposed clauses. Each says what it would do by itself.
import ../rules/agreement { Terms }
import ../rules/clauses { Party, Proposal, amended, dial }
import ./bargaining
import ./committee_words

// `children` are the results, which go beside the switches.
pub view Bargaining(effect_of: fn(Terms) -> Text, children: view()) {
  <div class="bargaining">
    <ClauseList effect_of={effect_of}/>
    <div class="results">children()</div>
  </div>
}

view ClauseList(effect_of: fn(Terms) -> Text) {
  <section class="panel screen-only">
    <h2>"Try a clause"</h2>
    for party in Party.all {
      <h3>"The {party.name} proposes"</h3>
      for draft in bargaining.drafts if draft.clause.party == party key draft.clause {
        <ClauseSwitch draft={draft} effect={effect_of(amended([draft]))}/>
      }
    }
  </section>
}

view ClauseSwitch(draft: Proposal, effect: Str) {
  live is_on = bargaining.proposals.has(draft)

  <div class="clause" class.on={@is_on}>
    <label>
      <input
        type="checkbox"
        role="switch"
        checked={@is_on}
        on.change={bargaining.switch(draft.clause, checked)}
      />
      <strong>{draft.clause.title}</strong>
    </label>
    <p>{committee_words.clause_text(draft)}</p>
    if @is_on and dial(draft.clause) is some(range) {
      <input
        type="range"
        aria-label="Figure for {draft.clause.title}"
        aria-valuetext={committee_words.clause_text(draft)}
        min={range.least}
        max={range.most}
        step={range.step}
        value={draft.figure}
        on.input={bargaining.set_figure(draft.clause, value)}
      />
    }
    <p class="effect">{effect}</p>
  </div>
}
