import ./agreement { in_force }
import ./calendar { day }
import ./choices { choices_for }
import ./jobs { Outcome, Shift, Skill, Slot, layoff }
import ./reranking { reranked }
import ./roster { post_of }
import ./service { Service }

fn cutting(members: [Member]) -> Round {
  var round = Round()
  for member in members { round.set_cut(post_of(member), true) }

  round
}

// Each turn's member, job and shift, with the person who's bumped in brackets.
fn told(round: Round) -> List<Text> {
  round.settled(in_force).turns.map(turn => {
    post = turn.taken() else return "{turn.who.worker.name} laid off"
    "{turn.who.worker.name} {post.slot.job.name} {post.slot.shift.name} ({post.holder?.name else ""})"
  })
}

fn first_days(round: Round) -> Int { round.settled(in_force).turns[0].who.worker.days }

// Her sheet, once she has moved one row to this number.
fn moving(member: Member, row: Outcome, number: Int) -> Case {
  var case = case_on_file(member)
  showing = choices_for(case, in_force).map(it => it.outcome())
  case.answers.ranking = reranked([], showing, row, showing[number - 1])
  case
}

fn without_leave() -> Case {
  var case = case_on_file(:dana)
  case.answers.service = Service(case.answers.service.hired, [])
  case
}

const danas_chain: List<Text> = [
  "Dana storekeeper days (Priya)",
  "Priya tire_fitter days (Cal)",
  "Cal tire_fitter nights ()",
]

test "a round of one cut is her first chain on Options" (member: Member, terms: Terms) {
  turns = cutting([member]).settled(terms).turns
  path = choices_for(case_on_file(member), terms).first()?.path else [post_of(member)]
  expect [turns[0].who.from] + turns.filter_map(it => it.to) == path
}

test "Omar goes before Dana, whichever post was ticked first" {
  expect told(cutting(each([Member.dana, :omar], [:omar, :dana]))) == [
    "Omar storekeeper days (Priya)",
    "Dana tire_fitter days (Cal)",
    "Priya tire_fitter evenings (Bea)",
    "Cal tire_fitter nights ()",
    "Bea parts_clerk evenings ()",
  ]
}

test "Bea waits for those senior to her, and a cut vacancy is closed to Cal" {
  var round = cutting([:dana, :bea])
  expect told(round) == danas_chain + ["Bea parts_clerk evenings ()"]
  round.set_cut(staffing.find((Slot { job: :tire_fitter, shift: :nights }, none)) else never, true)
  expect told(round)
    == danas_chain[..2] + [
      "Cal yard_driver evenings (Theo)", "Theo cleaner evenings (Zoe)",
      "Bea parts_clerk evenings ()",
      "Zoe cleaner nights (Ravi)", "Ravi laid off",
    ]
}

test "a ranking counts whether she was bumped or cut" {
  var round = cutting([:dana])
  round.add(moving(:priya, Slot { job: :parts_clerk, shift: :evenings }, 1))
  expect told(round) == danas_chain[..1] + ["Priya parts_clerk evenings ()"]
  round.remove(:priya)
  round.add(moving(:dana, layoff, 2))
  round.set_cut(post_of(:omar), true)
  expect told(round) == ["Omar storekeeper days (Priya)", "Dana laid off"] + danas_chain[1..]
}

test "corrections count once they're accepted, and until different answers replace them" {
  var round = cutting([:dana]), hers = without_leave()
  round.add(hers)
  expect told(round) == danas_chain and first_days(round) == 4801
  round.set_accepted(hers, true)
  round.add(hers)
  expect told(round)[0] == "Dana welder evenings (Marek)" and first_days(round) == 4921
  hers.answers.limits.shifts = Shift.all
  round.add(hers)
  expect told(round)[0] == "Dana welder nights (Lena)" and first_days(round) == 4801
}

test "accepting a sheet that has since been replaced accepts nothing" {
  var round = cutting([:dana]), later = without_leave()
  later.answers.skills = Skill.all
  round.add(later)
  round.set_accepted(without_leave(), true)
  expect first_days(round) == 4801
}

test "a qualification counts only if both the sheet and the file have it" {
  var round = cutting([:theo, :dana]), his = case_on_file(:theo), hers = case_on_file(:dana)
  (his.answers.skills, hers.answers.skills) = (Skill.all, [:high_voltage, :bus_license])
  round.add(his)
  round.add(hers)
  expect round.depot(in_force).holder(post_of(:dana)).skills == [:bus_license]
  expect round.depot(in_force).holder(post_of(:theo)).skills == [:bus_license, :forklift]
}

test "an earlier hire date keeps Priya from being bumped, once it's accepted" {
  var round = cutting([:dana]), hers = case_on_file(:priya)
  hers.answers.service = Service(day("2001-01-01"), [])
  round.add(hers)
  expect told(round) == danas_chain
  round.set_accepted(hers, true)
  expect told(round) == ["Dana tire_fitter days (Cal)", "Cal tire_fitter nights ()"]
}

test "private leave isn't kept, and doesn't make a sheet a different one" {
  var round = Round(), hers = without_leave()
  round.add(hers)
  round.set_accepted(hers, true)
  before = copy round
  hers.answers.service =
    Service(hers.answers.service.hired, case_on_file(:dana).answers.service.breaks[..1])
  round.add(hers)
  expect hers != without_leave() and round == before
}

test "the order of entry changes nothing" (
  cuts: List<Member>,
  sheets: List<(Member, List<Skill>, List<Outcome>)>,
  terms: Terms,
) {
  cases = sheets.map(((member, skills, ranking)) => {
    Case { member, answers: Answers { ..case_on_file(member).answers, skills, ranking } }
  })

  latest = Member.all.filter_map(member => cases.last_where(it => it.member == member))
  var one = cutting(cuts), other = cutting(cuts.reversed())
  for case in cases { one.add(case) }
  for case in reverse latest { other.add(case) }
  expect one == other and one.settled(terms) == other.settled(terms)
  expect json.decode<Round>(json.encode(one)) == one
}
