import ../rules/agreement { Terms, in_force }
import ../rules/choices { choices_for }
import ../rules/people { Member }
import ../rules/roster { case_on_file }

test "each arrow runs from the seat that was left to the seat that was taken" {
  chain = choices_for(case_on_file(:dana), in_force)[5]
  drawn = arrows(chain, last_stage(chain))
  expect drawn.map(it => (it.tail().x, it.tail().y, it.tip().x, it.tip().y))
    == [(150, 280, 50, 620), (50, 680, 150, 720), (150, 780, 150, 820)]
  expect drawn.map(it => it.role) == [:you, :moved, :laid_off]
}

test "everyone is drawn once at every stage" (member: Member, terms: Terms) {
  chain = choices_for(case_on_file(member), terms).first() else return
  for stage in 0..=last_stage(chain) {
    expect figures(chain, stage).map(it => it.worker.lot) == Member.all.map(it => it.lot).sorted()
  }
}
