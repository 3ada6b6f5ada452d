// The sheet that the committee gets, and the clauses that it can try against it.
import ../committee/bargaining
import ../committee/choice_lists { ChoiceLists }
import ../committee/clause_list { Bargaining }
import ../committee/committee_words
import ../committee/file_notes { FileNotes }
import ../committee/ripples { Ripples }
import ../round/add_sheet { AddSheet }
import ../rules/answers { Case }
import ../rules/calendar { cut_day, spell }
import ../rules/comparison { compare }
import ../rules/file_check { check_against_file }
import ../rules/roster { slot_of }
import ../words

// `children` go below the member's particulars.
pub view CommitteeScreen(case: Case, children: view()) {
  <section class="panel">
    <Particulars case={case}/>
    children()
    <AddSheet case={case}/>
  </section>
  <Bargaining effect_of={terms => committee_words.effect_on_choices(compare(case, terms))}>
    <ChoiceLists case={case}/>
    if not bargaining.proposals.is_empty() { <Ripples case={case}/> }
  </Bargaining>
}

view Particulars(case: Case) {
  slot = slot_of(case.member)

  <dl class="particulars">
    <div>
      <dt>"Member"</dt><dd>"{case.member.full_name}, hired {spell(case.answers.service.hired)}"</dd>
    </div>
    <div>
      <dt>"Post cut on {spell(cut_day)}"</dt>
      <dd>"{words.slot_name(slot)}, at {words.money(slot.job.rate)}"</dd>
    </div>
    <div><dt>"Qualifications"</dt><dd>{words.qualifications(case.answers.skills)}</dd></div>
    <div><dt>"Would accept"</dt><dd>{words.accepts(case.answers.limits)}</dd></div>
  </dl>
  <FileNotes found={check_against_file(case, bargaining.terms)} level={2}/>
}
