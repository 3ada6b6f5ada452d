// Turns the records on file, and one member's answers, into the depot that the rules work on.
import ./agreement { Terms }
import ./answers { Answers, Case }
import ./calendar { day }
import ./depot { Depot, Post, Worker }
import ./jobs { Skill, Slot }
import ./people { Member, breaks_on_file, limits_on_file, staffing }
import ./seniority { tally }
import ./service { Service }

const files: List<Answers> = Member.all.map(read_file)

fn read_file(member: Member) -> Answers {
  service = Service(day(member.hired), breaks_on_file(member)) catch _ {
    panic("a record on file has a mistake")
  }

  skills = Skill.all.filter(skill => member.skills.has(skill))
  Answers { service, skills, limits: limits_on_file(member) }
}

pub fn case_on_file(member: Member) -> Case { Case { member, answers: files[Int(member)] } }

pub fn member_of(worker: Worker) -> Member {
  Member.all.first_where(member => member.lot == worker.lot) else panic("nobody drew this lot")
}

// The position of a member's post in a depot.
pub fn post_of(member: Member) -> Size {
  staffing.find_where(((_, holder)) => holder == member) else panic("every member has a post")
}

pub fn slot_of(member: Member) -> Slot { staffing[post_of(member)].0 }

// Everyone's seniority is counted under the same terms, so a clause applies to colleagues too.
pub fn depot_for(case: Case, terms: Terms) -> Depot {
  posts = staffing.map(((slot, member)) => {
    Post { slot, holder: member.map(it => as_worker(it, case, terms)) }
  })

  Depot.of(posts, terms) else panic("two people drew the same lot")
}

fn as_worker(member: Member, case: Case, terms: Terms) -> Worker {
  answers = if member == case.member { case.answers } else { files[Int(member)] }
  Worker {
    name: member.first_name(),
    lot: member.lot,
    hired: answers.service.hired,
    days: tally(answers.service, terms).days,
    skills: answers.skills,
    limits: answers.limits,
  }
}
