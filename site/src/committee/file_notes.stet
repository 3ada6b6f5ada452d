// Says how a sheet differs from the union's file.
import ../parts/sum { Sum }
import ../rules/discrepancies { Discrepancy }
import ../rules/file_check { FileCheck }
import ../rules/sums { MarkedSum, Sums }
import ../words
import ./committee_words

// `level` is that of the sums' headings.
pub view FileNotes(found: FileCheck, level: Int) {
  // No clause changes the sums, so trying one needn't draw them again.
  live sums = found.sums

  if found.has_warning() { <Warning found={found.discrepancies}/> }
  if @sums is some(sums) { <BothSums sums={sums} level={level}/> }
  if not found.dropped_skills.is_empty() {
    <p class="alert">
      "On file, but not on this sheet: {words.qualifications(found.dropped_skills)}."
    </p>
  }
}

view Warning(found: [Discrepancy]) {
  <p class="alert warning">
    "For the committee to check: the union's file shows {found.map(committee_words.on_file).join("; ")}."
  </p>
}

view BothSums(sums: Sums, level: Int) {
  <div class="sums">
    <p class="basis">"Both sums are under today's agreement."</p>
    <div class="both">
      <HeadedSum sum={sums.sheet} title="On the sheet" mark="Only on the sheet" level={level}/>
      <HeadedSum sum={sums.file} title="On file" mark="Only on file" level={level}/>
    </div>
    <p class="difference">{committee_words.difference(sums.gain())}</p>
  </div>
}

view HeadedSum(sum: MarkedSum, title: Str, mark: Str, level: Int) {
  <div class="headed">
    <h4 aria-level={level}>{title}</h4>
    <Sum service={sum.service} count={sum.count}>
      view label(away) {
        "{away.reason.label}, {words.dates(away)}"
        if sum.unmatched.has(away) { " "<strong class="only">{mark}</strong> }
      }
    </Sum>
  </div>
}
