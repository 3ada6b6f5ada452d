// Where a sheet and the union's file differ, and the sums behind a disputed count.
import ../parts/sum { Sum }
import ../rules/answers { Case }
import ../rules/discrepancies { Discrepancy, dropped_skills }
import ../rules/sums { Side, sums_for }
import ../words
import ./wording

// `found` are the discrepancies of `case`, and `level` is that of the sums' headings.
pub view Warning(case: Case, found: [Discrepancy], level: Int) {
  live sums = sums_for(case)
  live dropped = dropped_skills(case)

  if not found.is_empty() {
    <p class="alert warning">
      "For the committee to check: the union's file shows {found.map(wording.on_file).join("; ")}."
    </p>
  }
  if @sums is some(sums) {
    <div class="sums">
      <p class="basis">"Both sums are under today's agreement."</p>
      <div class="both">
        <HeadedSum side={sums.sheet} title="On the sheet" mark="Only on the sheet" level={level}/>
        <HeadedSum side={sums.file} title="On file" mark="Only on file" level={level}/>
      </div>
      <p class="difference">{wording.difference(sums.gain())}</p>
    </div>
  }
  if not @dropped.is_empty() {
    <p class="alert">"On file, but not on this sheet: {words.qualifications(@dropped)}."</p>
  }
}

view HeadedSum(side: Side, title: Str, mark: Str, level: Int) {
  <div class="headed">
    <h4 aria-level={level}>{title}</h4>
    <Sum service={side.service} count={side.count}>
      view label(away) {
        "{away.reason.label}, {words.dates(away)}"
        if side.unmatched.has(away) { " "<strong class="only">{mark}</strong> }
      }
    </Sum>
  </div>
}
