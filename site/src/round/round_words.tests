import ../rules/agreement { Terms, in_force }
import ../rules/jobs { Job, Shift, Skill, Slot, layoff }
import ../rules/people { Member }
import ../rules/roster { case_on_file, post_of }
import ../rules/round { Round }

// Why Dana misses the one post that she ranks above the layoff. Her sheet claims every
// qualification, and isn't accepted. One senior member goes before her.
fn dana_is_told(
  job: Job,
  shift: Shift,
  terms: Terms = in_force,
  also_cut: Member = :omar,
) -> List<Text> {
  var hers = case_on_file(:dana), round = Round()
  (hers.answers.skills, hers.answers.ranking) = (Skill.all, [Slot { job, shift }, layoff])
  round.add(hers)
  for member in [Member.dana, also_cut] { round.set_cut(post_of(member), true) }

  turn = round.settled(terms).turns[1]
  turn.missed().map(it => why_missed(it, turn))
}

test "each reason for a closed post is put in words" {
  reasons = [
    dana_is_told(:storekeeper, :evenings),
    dana_is_told(:electrician, :nights),
    dana_is_told(:mechanic, :evenings),
    dana_is_told(:yard_driver, :days, Terms { is_own_department_only: true }),
    dana_is_told(:welder, :days),
    dana_is_told(:yard_driver, :days, Terms { is_vacancy_first: true }, also_cut: :walt),
    dana_is_told(:welder, :nights),
    dana_is_told(:cleaner, :days),
  ]
  expect reasons.map(it => it.join("")) == [
    "Storekeeper, evenings was closed because it was cut.",
    "Electrician, nights was closed because Dana isn't counted as having the high-voltage license.",
    "Mechanic, evenings was closed because it pays more than a bump may gain.",
    "Yard driver, days was closed because it's in another department.",
    "Welder, days was closed because Gus is senior.",
    "Yard driver, days was closed because a vacancy had to come first.",
    "Welder, nights was closed because Dana has ruled out nights.",
    "Cleaner, days was closed because it pays less than Dana's lowest pay of $25.00.",
  ]
}
