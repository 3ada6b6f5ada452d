// The members who end differently under the clauses, with both endings.
import fields
import extra/data_table
import ../committee/bargaining
import ../rules/endings { differences }
import ../rules/settlement { Settlement }
import ./round_words

data Line { name: Text, today: Text, proposed: Text }
Line is fields.Fields

pub view Changes(today: Settlement, proposed: Settlement) {
  live lines = differences(today, proposed).map(it => {
    Line {
      name: today.depot.holder(it.post).name,
      today: round_words.where_she_ends(it.today),
      proposed: round_words.where_she_ends(it.proposed),
    }
  })

  live columns = [
    data_table.column("name", "Member", sortable: false),
    data_table.column("today", "Under today's agreement", sortable: false),
    data_table.column("proposed", "As proposed", sortable: false),
  ]
  live table = data_table.table(@lines, line => copy line.name, @columns)

  <section class="panel changes" class.screen-only={bargaining.proposals.is_empty()}>
    <h2>"Who ends differently"</h2>
    <p role="status">
      if bargaining.proposals.is_empty() {
        "Switch on a clause to see how it would change this round."
      } else {
        "{round_words.effect_on_endings(@lines.size)}. Under today's agreement: {round_words.summary(today.totals())}"
      }
    </p>
    if not @lines.is_empty() {
      <data_table.Table table={@table} label="Who ends differently"/>
    }
  </section>
}
