// All the ways in which a sheet differs from the union's file.
import ./agreement { Terms }
import ./answers { Case }
import ./discrepancies { Discrepancy, discrepancies }
import ./jobs { Skill }
import ./roster { case_on_file }
import ./sums { Sums, sums_for }

// `discrepancies` are what the warning says, and `sums` are the counts behind one about service.
pub data FileCheck { discrepancies: List<Discrepancy>, sums: Sums?, dropped_skills: List<Skill> }

pub fn check_against_file(case: Case, proposed: Terms) -> FileCheck {
  claim result.discrepancies == discrepancies(case, proposed)
  claim result.sums == sums_for(case) and result.dropped_skills == dropped_skills(case)

  // No clause can bring up a warning about service that has no sums, or leave sums with no warning.
  claim (result.sums is not none) == any found in result.discrepancies {
    found is :hired(_) | :other_breaks | :days(_) | :proposed_days(_)
  }

  FileCheck {
    discrepancies: discrepancies(case, proposed),
    sums: sums_for(case),
    dropped_skills: dropped_skills(case),
  }
}

// Whether the sheet has corrections for the committee to accept.
pub fn FileCheck.has_warning(self) -> Bool { not @discrepancies.is_empty() }

// The qualifications that are on file and not on her sheet. They may have lapsed, so they aren't
// discrepancies for the committee to accept.
fn dropped_skills(case: Case) -> List<Skill> {
  claim every skill: Skill {
    result.has(skill)
      == (case_on_file(case.member).answers.skills.has(skill)
        and not case.answers.skills.has(skill))
  }

  // Each comes once, in the order of Limits.
  claim every later in 0..result.size {
    every earlier in 0..later { Int(result[earlier]) < Int(result[later]) }
  }

  on_file = case_on_file(case.member).answers.skills
  Skill.all.filter(skill => on_file.has(skill) and not case.answers.skills.has(skill))
}
