import ./agreement { Terms }
import ./people { Member }
import ./roster { case_on_file, depot_for }

test "a link leaves out protected leave, and keeps everything else" {
  case = case_on_file(:dana)
  received = unpack(pack(case)) else never
  expect received.answers.service.breaks == case.answers.service.breaks[1..]
  expect received.answers.limits == case.answers.limits
}

test "the committee sees the same depot as the member" (member: Member, terms: Terms) {
  case = case_on_file(member)
  expect depot_for(unpack(pack(case)) else never, terms) == depot_for(case, terms)
}

test "a link that's cut short anywhere is refused" {
  packed = pack(case_on_file(:dana))
  for size in 0..packed.size { expect unpack(packed[..size]) is none }
}
