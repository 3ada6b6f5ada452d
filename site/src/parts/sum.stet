// A member's seniority, added up line by line.
import ../rules/calendar { cut_day, spell }
import ../rules/seniority { Tally }
import ../rules/service { Break, Service }

// `count` is the tally of `service`, and `label` says which break a line is for.
pub view Sum(service: Service, count: Tally, label: view(Break)) {
  <dl class="sum">
    <div>
      <dt>"{spell(service.hired)} to {spell(cut_day - 1)}"</dt>
      <dd class="figure">{count.since_hire.with_commas()}</dd>
    </div>
    for at, away in service.breaks key away.first {
      lost = count.deductions[at]
      <div>
        <dt>label(away)</dt>
        <dd class="figure" class.loss={lost > 0}>
          if lost > 0 { "−{lost.with_commas()}" } else { "0" }
        </dd>
      </div>
    }
    <div><dt>"Days of seniority"</dt><dd class="figure">{count.days.with_commas()}</dd></div>
  </dl>
}
