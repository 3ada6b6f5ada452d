// What the clauses would do for everyone else, since a committee bargains for the whole depot.
import ../rules/answers { Case }
import ../rules/comparison { Shifted, across_the_depot }
import ../rules/people { Member }
import ./bargaining
import ./wording

pub view Ripples(case: Case) {
  live shifted = across_the_depot(case, bargaining.terms)

  <section class="panel">
    <h2>"Across the depot"</h2>
    <p class="muted">
      "This takes each of the {Member.all.size} members in turn, as if theirs were the one post cut. It compares the best pay that's open to them, and then how many options they have."
    </p>
    <div class="sides">
      <Side heading="better off" tone="gain" members={@shifted.filter(it => it.is_gain())}/>
      <Side heading="worse off" tone="loss" members={@shifted.filter(it => not it.is_gain())}/>
    </div>
  </section>
}

view Side(heading: Str, tone: Literal, members: [Shifted]) {
  <div data-tone={tone}>
    <h3 class={tone}>"{members.size} {heading}"</h3>
    <ul class="bare-list">
      for shifted in members key shifted.member {
        <li>
          <strong>{shifted.member.first_name()}</strong>" "
          <span>{wording.shift_in_prospects(shifted)}</span>
        </li>
      }
    </ul>
  </div>
}
