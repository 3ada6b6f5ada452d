// Puts a sheet in the round, and says whether it's there.
import icons { Icon }
import ../rules/answers { Case }
import ./entered

pub view AddSheet(case: Case) {
  <div class="row screen-only">
    <button on.click={entered.add(case)}><Icon name={icons.list_plus}/>"Add to the round"</button>
    <small class="in-round muted" aria-live="polite">
      if entered.round.has(case) {
        "This sheet is in the round. "<a href="?step=round">"See the round"</a>
      } else if entered.round.sheets.has(case.member) {
        "The round has different answers from {case.member.first_name()}, which these would replace."
      }
    </small>
  </div>
}
