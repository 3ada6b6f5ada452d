import ./links { without_private_leave }
import ./people { Member }

test "the record on file gets no warning, with or without its private leave" (terms: Terms) {
  for member in Member.all {
    case = case_on_file(member)
    expect discrepancies(case, terms).is_empty()
    expect discrepancies(without_private_leave(case), terms).is_empty()
  }
}
