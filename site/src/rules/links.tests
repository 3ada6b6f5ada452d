import ./agreement { Terms }
import ./calendar { day }
import ./people { Member }
import ./roster { case_on_file, depot_for }
import ./service { Reason }

test "a link leaves out protected leave, and keeps everything else" {
  case = case_on_file(:dana)
  received = unpack(pack(case)) else never
  expect received.answers.service.breaks == case.answers.service.breaks[1..]
  expect received.answers.limits == case.answers.limits
}

fn link_with(reason: Reason) -> Text {
  var case = case_on_file(:noor)
  away = Break { reason, first: day("2020-01-01"), last: day("2020-01-10") }
  case.answers.service = case.answers.service.exchanging(none, away)
  pack(case)
}

test "parental, medical and military leave don't change a link, and any other break does" {
  never_away = pack(case_on_file(:noor))
  for reason in [Reason.parental, :medical, :military] { expect link_with(reason) == never_away }
  for reason in [Reason.personal, :layoff, :resigned] { expect link_with(reason) != never_away }
}

test "the committee sees the same depot as the member" (member: Member, terms: Terms) {
  case = case_on_file(member)
  expect depot_for(unpack(pack(case)) else never, terms) == depot_for(case, terms)
}

test "a link that's cut short anywhere is refused" {
  packed = pack(case_on_file(:dana))
  for size in 0..packed.size { expect unpack(packed[..size]) is none }
}

// The last three take two, three and four bytes.
const strays = "ABCDEFGHIJKLMNOPQRSTUVWXYZabcdefghijklmnopqrstuvwxyz0123456789-_=+/.%# é’🙂"

// The three lengths of pay end the base64 in each of its three ways.
test "a link with any one character changed, dropped or added is refused" {
  var case = case_on_file(:dana)
  case.answers.limits.lowest_pay = each(25, 250, 2500)
  link = pack(case)
  var accepted = 0
  for at in 0..=link.size {
    for put in strays.chars.list().map(stray => "{stray}") + [""] {
      for resume in at..=min(at + 1, link.size) {
        damaged = "{link[..at]}{put}{link[resume..]}"
        if damaged != link and unpack(damaged) is not none { accepted += 1 }
      }
    }
  }

  expect accepted == 0
}

test "a link that has already been sent still opens" {
  sent = [
    "eyJtZW1iZXIiOiJkYW5hIiwiYW5zd2VycyI6eyJzZXJ2aWNlIjp7ImhpcmVkIjoxNTk1NywiYnJlYWtzIjpbeyJyZW",
    "Fzb24iOiJwZXJzb25hbCIsImZpcnN0IjoxODY1OSwibGFzdCI6MTg4MDh9XX0sInNraWxscyI6WyJkaWVzZWwiLCJ3",
    "ZWxkaW5nIiwiYnVzX2xpY2Vuc2UiLCJmb3JrbGlmdCIsImludmVudG9yeSJdLCJsaW1pdHMiOnsic2hpZnRzIjpbIm",
    "RheXMiLCJldmVuaW5ncyJdLCJsb3dlc3RfcGF5IjoyNTAwfSwicmFua2luZyI6W119fQ==420045ea",
  ]
  expect unpack(sent.join("")) == without_private_leave(case_on_file(:dana))
}
