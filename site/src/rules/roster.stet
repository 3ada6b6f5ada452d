// Turns the records on file, and one member's answers, into the depot that the rules work on.
import ./agreement { Terms }
import ./answers { Answers, Case }
import ./calendar { cut_day, day }
import ./depot { Depot, Post, Worker }
import ./jobs { Skill, Slot }
import ./people { Member, breaks_on_file, limits_on_file, staffing }
import ./seniority { days_counted, tally }
import ./service { Service }

const files: List<Answers> = Member.all.map(read_file)

fn read_file(member: Member) -> Answers {
  service = Service(day(member.hired), breaks_on_file(member)) catch _ {
    panic("a record on file has a mistake")
  }

  skills = Skill.all.filter(skill => member.skills.has(skill))
  Answers { service, skills, limits: limits_on_file(member) }
}

pub fn case_on_file(member: Member) -> Case { Case { member, answers: files[Int(member)] } }

pub fn member_of(worker: Worker) -> Member {
  Member.all.first_where(member => member.lot == worker.lot) else panic("nobody drew this lot")
}

// The position of a member's post in a depot.
pub fn post_of(member: Member) -> Size {
  claim result < staffing.size and staffing[result].1 == member

  staffing.find_where(((_, holder)) => holder == member) else panic("every member has a post")
}

pub fn slot_of(member: Member) -> Slot { staffing[post_of(member)].0 }

// Two vacancies in one job and shift would both be open, and would show as the same option twice.
pub proof fn vacancies_are_apart() {
  claim every later in 0..staffing.size {
    every earlier in 0..later {
      staffing[later].1 is not none or staffing[earlier] != staffing[later]
    }
  }
}

// The member whose post is cut speaks for herself, and the file speaks for everyone else.
pub spec fn record_of(member: Member, case: Case) -> Answers {
  if member == case.member { case.answers } else { case_on_file(member).answers }
}

// A member's seniority, counted a day at a time from their own record.
pub spec fn days_of(member: Member, case: Case, terms: Terms) -> Int {
  service = record_of(member, case).service
  days_counted(service.hired, cut_day, service.breaks, terms)
}

// Whether this is the member as one record has her, with her days counted one at a time.
pub spec fn stands_for(worker: Worker, member: Member, record: Answers, terms: Terms) -> Bool {
  worker.lot == member.lot
    and worker.hired == record.service.hired
    and worker.days == days_counted(record.service.hired, cut_day, record.service.breaks, terms)
    and worker.skills == record.skills
    and worker.limits == record.limits
}

// Whether the depot has these terms and the roster's posts, only hers is cut, and each person has
// their own record.
pub spec fn is_depot_for(depot: Depot, case: Case, terms: Terms) -> Bool {
  depot.terms == terms and depot.posts.size == staffing.size and every at in 0..staffing.size {
    depot.posts[at].slot == staffing[at].0
      and depot.posts[at].is_cut == (at == post_of(case.member))
      and if staffing[at].1 is some(member) {
        depot.posts[at].holder is some(worker)
          and stands_for(worker, member, record_of(member, case), terms)
      } else {
        depot.posts[at].holder is none
      }
  }
}

// Everyone's seniority is counted under the same terms, so a clause applies to colleagues too.
pub fn depot_for(case: Case, terms: Terms) -> Depot {
  claim is_depot_for(result, case, terms)

  own = post_of(case.member)
  staffed(terms, is_cut: at => at == own, worker_for: member => {
    as_worker(member, if member == case.member { case.answers } else { files[Int(member)] }, terms)
  })
}

// The roster's posts and their holders, for one cut or for a round.
pub fn staffed(terms: Terms, is_cut: fn(Size) -> Bool, worker_for: fn(Member) -> Worker) -> Depot {
  posts = List.filled_by(staffing.size, at => {
    (slot, holder) = staffing[at]
    Post { slot, holder: holder.map(member => worker_for(member)), is_cut: is_cut(at) }
  })

  Depot.of(posts, terms) else panic("two people drew the same lot")
}

pub fn as_worker(member: Member, record: Answers, terms: Terms) -> Worker {
  claim stands_for(result, member, record, terms)

  Worker {
    name: member.first_name(),
    lot: member.lot,
    hired: record.service.hired,
    days: tally(record.service, terms).days,
    skills: record.skills,
    limits: record.limits,
  }
}
