// What the clauses would do for everyone else, since a committee bargains for the whole depot.
import ../rules/agreement { in_force }
import ../rules/answers { Case }
import ../rules/comparison { Shifted, across_the_depot, layoffs }
import ../rules/people { Member }
import ./bargaining
import ./committee_words

pub view Ripples(case: Case) {
  live shifted = across_the_depot(case, bargaining.terms)

  <section class="panel">
    <h2>"Across the depot"</h2>
    <p>
      "Take each of the {Member.all.size} members in turn, as if theirs were the one post cut. If each chose the best-paid option, "
      <strong class="layoffs">
        "{layoffs(case, bargaining.terms)} of those cuts would end in a layoff, against {layoffs(case, in_force)} today."
      </strong>
    </p>
    <div class="sides">
      <MemberList heading="better off" tone="gain" members={@shifted.filter(it => it.is_gain())}/>
      <MemberList
        heading="worse off"
        tone="loss"
        members={@shifted.filter(it => not it.is_gain())}
      />
    </div>
    <small class="muted">
      "Better and worse go by the best pay that's open to a member, and then by the number of options. They leave out the risk of being bumped by someone else."
    </small>
  </section>
}

view MemberList(heading: Str, tone: Literal, members: [Shifted]) {
  <div data-tone={tone}>
    <h3 class={tone}>"{members.size} {heading}"</h3>
    <ul class="bare-list">
      for shifted in members key shifted.member {
        <li>
          <strong>{shifted.member.first_name()}</strong>" "
          <span>{committee_words.shift_in_prospects(shifted)}</span>
        </li>
      }
    </ul>
  </div>
}
