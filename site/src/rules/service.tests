import ./calendar { day }
import ./people { away }

const hired = day("2010-06-01")
const spring = away(:personal, "2015-03-01", "2015-05-31")

test "breaks are put in order" {
  earlier = away(:layoff, "2012-01-01", "2012-01-01")
  expect Service(hired, [spring, earlier]).breaks == [earlier, spring]
}

test "a hire date is from the opening to the day before the cut" {
  expect Service(day("1974-12-31"), []) fails :hired_before_opening
  expect Service(day("2027-03-01"), []) fails :hired_after_cut
  _ = Service(day(each("1975-01-01", "2027-02-28")), [])
}

test "a break lies between the hire date and the cut" {
  expect Service(hired, [away(:layoff, "2012-01-02", "2012-01-01")]) fails :ends_before_start
  expect Service(hired, [away(:layoff, "2010-06-01", "2012-01-01")]) fails :starts_before_hire(_)
  expect Service(hired, [away(:layoff, "2027-01-01", "2027-03-01")]) fails :ends_after_cut
  _ = Service(hired, [away(:layoff, "2010-06-02", "2027-02-28")])
}

test "no day is in two breaks, and one leave can't be entered as two" {
  expect Service(hired, [spring, away(:medical, "2015-05-31", "2015-07-01")]) fails :overlaps(_, _)
  expect Service(hired, [spring, away(:personal, "2015-06-01", "2015-07-01")]) fails :overlaps(_, _)
  _ = Service(hired, [spring, away(:medical, "2015-06-01", "2015-07-01")])
  _ = Service(hired, [spring, away(:personal, "2015-06-02", "2015-07-01")])
}

test "a saved record that breaks the rules isn't loaded" {
  saved = json.encode(Service(hired, [spring]))
  expect json.try_decode<Service>(saved) is not none
  expect json.try_decode<Service>(saved.replace("{hired}", "{spring.last}")) is none
}
