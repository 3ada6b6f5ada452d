// A member's ranked choices as they are today, beside what the clauses would make of them.
import ../chain_words
import ../parts/choice { Choice }
import ../rules/agreement { in_force }
import ../rules/answers { Case }
import ../rules/choices { choices_for }
import ../rules/comparison { Comparison, Row, compare }
import ../rules/jobs { Outcome }
import ../rules/ranking { Mark, mark_on }
import ../rules/roster { depot_for, post_of }
import ../words
import ./bargaining
import ./committee_words

pub view ChoiceLists(case: Case) {
  live found = compare(case, bargaining.terms)
  live has_posts = not @found.rows.is_empty() or not @found.closed.is_empty()

  <section class="panel">
    <h2>"{case.member.first_name()}'s ranked choices"</h2>
    if case.answers.ranking.is_empty() and @has_posts {
      <p>"{case.member.first_name()} left these in order of pay."</p>
    }
    <div class="summary" role="status">
      if bargaining.proposals.is_empty() {
        <p class="screen-only">"Switch on a clause to see how it would change this list."</p>
      } else {
        for proposal in bargaining.proposals key proposal.clause {
          <p>"“{committee_words.clause_text(proposal)}”"</p>
        }
        <p><strong>"{committee_words.effect_on_choices(@found)}."</strong></p>
      }
    </div>
    <div class="lists">
      <Today case={case}/>
      if not bargaining.proposals.is_empty() { <Proposed case={case} found={@found}/> }
    </div>
  </section>
}

view Today(case: Case) {
  live choices = choices_for(case, in_force)

  <div class="today">
    <h3>"Under today's agreement"</h3>
    <p class="standing">{words.days_and_number(depot_for(case, in_force), post_of(case.member))}</p>
    <ol class="bare-list">
      for at, chain in @choices key chain.outcome() {
        mark = mark_on(case.answers.ranking, chain.outcome())
        <li><Choice rank={at + 1} chain={chain} mark={mark}/></li>
      }
    </ol>
    if @choices.is_empty() { <NothingOpen case={case}/> }
  </div>
}

view Proposed(case: Case, found: Comparison) {
  <div class="proposed">
    <h3>"With the {if bargaining.proposals.size == 1 { "clause" } else { "clauses" }}"</h3>
    <p class="standing">{words.days_and_number(found.depot, post_of(case.member))}</p>
    <ol class="bare-list">
      for row in found.rows key row.now.chain.outcome() {
        (mark, note) = mark_and_note(row, case.answers.ranking)
        <li class.new={row.is_new()} class.changed={row.has_new_pay() or row.has_new_chain()}>
          <Choice rank={row.now.rank} chain={row.now.chain} mark={mark}/>
          if note is some(text) { <p class="note">{text}</p> }
        </li>
      }
    </ol>
    if found.rows.is_empty() { <NothingOpen case={case}/> }
    <ul class="bare-list">
      for closed in found.closed key closed.was.slot() {
        <li class="closed">
          <del>{words.slot_name(closed.was.slot())}</del>
          <p class="note">"Closed. {committee_words.closed_by_clauses(closed, found.depot)}"</p>
        </li>
      }
    </ul>
  </div>
}

view NothingOpen(case: Case) {
  <p class="alert warning">"No post is open, so {case.member.first_name()} would be laid off."</p>
}

// A new post that she hasn't ranked says both in its note, and so needs no mark.
fn mark_and_note(row: Row, ranking: [Outcome]) -> (Mark?, Text?) {
  mark = mark_on(ranking, row.now.chain.outcome())
  if not row.is_new() { return (mark, changes_from_today(row)) }
  if mark == :unranked { (none, "New, and not ranked yet.") } else { (mark, "New.") }
}

fn changes_from_today(row: Row) -> Text? {
  was = try row.was
  var parts = List<Text>()
  if was.rank != row.now.rank { parts.push("Was number {was.rank}.") }
  if row.has_new_pay() { parts.push("Today it pays {words.money(was.chain.pay())}.") }
  if row.has_new_chain() {
    ending = if was.chain.laid_off() is none { "a vacancy" } else { "a layoff" }
    parts.push(
      "Today it bumps {chain_words.displaced(was.chain).join(" → ")}, and ends in {ending}."
    )
  }

  if parts.is_empty() { none } else { parts.join(" ") }
}
