// The seniority list, with all that a chain depends on, so that anyone can check one by hand.
import fields
import time
import extra/data_table
import ../rules/agreement { in_force }
import ../rules/calendar { spell }
import ../rules/depot { Depot }
import ../rules/roster { case_on_file, depot_for, member_of, slot_of }
import ../session
import ../words

data Line {
  place: Int,
  name: Text,
  post: Text,
  hired: time.Date,
  lot: Int,
  days: Int,
  skills: Text,
  accepts: Text,
}

Line is fields.Fields

fn lines(depot: Depot) -> List<Line> {
  list = depot.seniority_list()
  List.filled_by(list.size, at => {
    (worker, member) = (list[at], member_of(list[at]))
    Line {
      place: at + 1,
      name: member.full_name,
      post: words.slot_name(slot_of(member)),
      hired: time.Date.from_day_number(worker.hired),
      lot: worker.lot,
      days: worker.days,
      skills: words.qualifications(worker.skills),
      accepts: words.accepts(worker.limits),
    }
  })
}

pub view RosterScreen() {
  live columns = [
    data_table.column("place", "No.", numeric: true),
    data_table.column("name", "Name"),
    data_table.column("post", "Post"),
    data_table.column("days", "Days", numeric: true),
    data_table.column("hired", "Hired"),
    data_table.column("lot", "Lot", numeric: true),
    data_table.column("skills", "Qualifications", sortable: false),
    data_table.column("accepts", "Would accept", sortable: false),
  ]
  live table =
    data_table.table(lines(session.depot), line => copy line.name, @columns, default_sort: "place")

  <section class="panel">
    <OwnLineNotice/>
    <data_table.Search table={@table} label="Search the roster"/>
    <data_table.Table table={@table} label="Seniority list">
      view cell(line, field) {
        match field {
          "name" if line.name == session.member.full_name => <strong class="you">
            "{line.name} (you)"
          </strong>
          "days" => "{line.days.with_commas()}"
          "hired" => "{spell(line.hired.day_number())}"
          "skills" | "accepts" => <span class="wraps">{@table.cell_text(line, field)}</span>
          else => "{@table.cell_text(line, field)}"
        }
      }
    </data_table.Table>
  </section>
}

// Only the reader's answers can make the list differ from the file's, and they do it by her own
// line.
view OwnLineNotice() {
  live filed = depot_for(case_on_file(session.member), in_force)

  if lines(session.depot) != lines(@filed) {
    <p class="alert warning">
      "{session.member.first_name()}'s line follows the answers given here. The union's file has {words.days_and_number(@filed, session.post)}."
    </p>
  }
}
