// The clauses that the committee is trying. They last while the page is open.
import ../rules/clauses { Clause, Proposal, amended, as_proposed }

pub var drafts: List<Proposal> = Clause.all.map(as_proposed)
var switched_on: List<Clause> = []

pub live proposals = @drafts.filter(it => @switched_on.has(it.clause))
pub live terms = amended(@proposals)

pub fn switch(clause: Clause, is_on: Bool) {
  @switched_on.retain(it => it != clause)
  if is_on { @switched_on.push(clause) }
}

pub fn set_figure(clause: Clause, figure: Int) { @drafts[Int(clause)].figure = figure }
