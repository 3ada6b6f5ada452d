import ./agreement { in_force }
import ./jobs { Slot }
import ./people { Member }
import ./roster { case_on_file }

fn story(chain: Chain) -> Text {
  chain.path.map(at => chain.depot.posts[at].holder?.name else "vacancy").join(" > ")
}

test "Dana's options on file" {
  expect choices_for(case_on_file(:dana), in_force).map(story) == [
    "Dana > Priya > Cal > vacancy",
    "Dana > Cal > vacancy",
    "Dana > Bea > vacancy",
    "Dana > Noor > Theo > Zoe > Ravi",
    "Dana > Theo > Zoe > Ravi",
    "Dana > Mei > Kit",
    "Dana > vacancy",
    "Dana",
  ]
}

test "ranked choices come first, and one that's closed is passed over" {
  var case = case_on_file(:dana)
  case.answers.ranking = [
    Slot { job: :welder, shift: :nights },
    Slot { job: :parts_clerk, shift: :evenings },
  ]
  expect choices_for(case, in_force)[..2].map(story)
    == ["Dana > vacancy", "Dana > Priya > Cal > vacancy"]
}

test "no job and shift is offered twice, under any terms" (terms: Terms, member: Member) {
  case = case_on_file(member)
  slots = choices_for(case, terms).map(chain => chain.outcome())
  expect Set.of(slots).size == slots.size
}

test "the options that she hasn't ranked follow in order of pay" {
  var case = case_on_file(:dana)
  case.answers.ranking = [Slot { job: :yard_driver, shift: :evenings }]
  expect choices_for(case, in_force)[..7].map(chain => chain.pay())
    == [2710, 2980, 2790, 2790, 2710, 2560, 2560]
}

test "where she puts the layoff opens and closes nothing, and changes no chain" (
  member: Member,
  ranking: List<Outcome>,
  terms: Terms,
) {
  var case = case_on_file(member)
  unranked = choices_for(case, terms)
  case.answers.ranking = ranking
  chains = choices_for(case, terms)
  expect chains.size == unranked.size and chains.all(chain => unranked.has(chain))
}
