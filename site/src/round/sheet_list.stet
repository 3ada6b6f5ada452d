// The sheets in the round, with their warnings and whether the committee has accepted them.
import ../committee/bargaining
import ../committee/file_notes { FileNotes }
import ../rules/answers { Case }
import ../rules/file_check { check_against_file }
import ../rules/people { Member }
import ../words
import ./entered

pub view SheetList() {
  <section class="panel">
    <h2>"The sheets"</h2>
    if entered.round.sheets.is_empty() {
      <p>"No sheet is in the round, so everyone goes by the file and article 5."</p>
      <p class="muted screen-only">"To add one, open it and press “Add to the round”."</p>
    } else {
      <ul class="sheets bare-list">
        for member in Member.all.sorted_by(it => it.full_name) {
          sheet = entered.round.sheets.get(member) else continue
          <SheetLine
            case={Case { member, answers: sheet.answers }}
            is_accepted={sheet.is_accepted}
          />
        }
      </ul>
      <small class="muted">
        "Everyone else goes by the file and article 5. A link doesn't show who made it, so confirm each sheet with the member."
      </small>
    }
  </section>
}

view SheetLine(case: Case, is_accepted: Bool) {
  live found = check_against_file(case, bargaining.terms)

  <li>
    <header>
      <div>
        <h3>{case.member.full_name}</h3>
        <p class="limits">"Would accept: {words.accepts(case.answers.limits)}"</p>
      </div>
      <button
        class="small screen-only"
        aria-label="Remove {case.member.first_name()}'s sheet"
        on.click={entered.remove(case.member)}
      >
        "Remove"
      </button>
    </header>
    <FileNotes found={@found} level={4}/>
    if @found.has_warning() {
      <label class="screen-only">
        <input
          type="checkbox"
          role="switch"
          aria-label="Accept the corrections on {case.member.first_name()}'s sheet"
          checked={is_accepted}
          on.change={entered.set_accepted(case, checked)}
        />
        "Accept the corrections"
      </label>
      <p class="ruling">
        if is_accepted {
          "Corrections accepted. The sheet's hire date, breaks and qualifications are used."
        } else {
          "Corrections not accepted. The hire date and breaks are the file's, and a qualification counts only if the file has it too."
        }
      </p>
    }
  </li>
}
