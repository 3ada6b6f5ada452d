import ./agreement { in_force }

test "everyone on file is qualified for their post, and would work its shift" {
  for member in Member.all {
    (slot, on_file) = (slot_of(member), case_on_file(member).answers)
    expect slot.job.needs.all(skill => on_file.skills.has(skill))
    expect on_file.limits.shifts.has(slot.shift)
  }
}

test "a member's answers replace her own record, and nobody else's" {
  on_file = case_on_file(:dana)
  var changed = copy on_file
  changed.answers.skills = []
  (before, after) = (depot_for(on_file, in_force), depot_for(changed, in_force))
  for at, post in after.posts { expect (post == before.posts[at]) == (at != post_of(:dana)) }
}

test "Dana and Noor have the same days, and Dana was hired first" {
  list = depot_for(case_on_file(:dana), in_force).seniority_list()
  expect list[8..11].map(it => "{it.name} {it.days}") == ["Dana 4801", "Noor 4801", "Priya 4277"]
}
