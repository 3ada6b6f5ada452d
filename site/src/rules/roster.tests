import ./agreement { in_force }

test "everyone on file is qualified for their post, and would work its shift" {
  for member in Member.all {
    (slot, on_file) = (slot_of(member), case_on_file(member).answers)
    expect slot.job.needs.all(skill => on_file.skills.has(skill))
    expect on_file.limits.shifts.has(slot.shift)
  }
}

test "a member's answers replace her own record, and nobody else's" {
  on_file = case_on_file(:dana)
  var changed = copy on_file
  changed.answers.skills = []
  (before, after) = (depot_for(on_file, in_force), depot_for(changed, in_force))
  for at, post in after.posts { expect (post == before.posts[at]) == (at != post_of(:dana)) }
}

test "Dana and Noor have the same days, and Dana was hired first" {
  list = depot_for(case_on_file(:dana), in_force).seniority_list()
  expect list[8..11].map(it => "{it.name} {it.days}") == ["Dana 4801", "Noor 4801", "Priya 4277"]
}

test "each member has one post, a lot of their own, and their own record on file" {
  for member in Member.all {
    expect staffing.count(((_, holder)) => holder == member) == 1
    expect Member.all.count(other => other.lot == member.lot) == 1
    on_file = case_on_file(member).answers
    expect on_file.service == Service(day(member.hired), breaks_on_file(member))
    expect Set.of(on_file.skills) == Set.of(member.skills)
    expect on_file.limits == limits_on_file(member)
  }
}
