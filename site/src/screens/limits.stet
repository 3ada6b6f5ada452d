// Asks what a member can do and would accept, beside a board that shows what each answer opens.
import ../parts/board { Board, tag_legend }
import ../parts/verdict { Verdict }
import ../rules/jobs { Job, Shift, Skill }
import ../rules/one_cut { open_posts }
import ../session
import ../words

// The ends of the pay slider. The first is the lowest rate in the depot, so it stands for any pay.
const least_pay = Job.cleaner.rate
const most_pay = Job.electrician.rate

pub view LimitsScreen() {
  var picked: Size? = none
  live open_count = open_posts(session.depot, session.post).size

  <div class="beside-board">
    <section class="panel">
      <Qualifications/>
      <Shifts/>
      <LowestPay/>
    </section>
    <section class="panel">
      <h2 aria-live="polite">
        match @open_count {
          0 => "No post is open to you"
          1 => "1 post is open to you"
          else => "{@open_count} posts are open to you"
        }
      </h2>
      <Verdict depot={session.depot} cut={session.post} picked={@picked}/>
      <Board depot={session.depot} own={session.post} picked={@picked} on.pick={@picked = value}/>
      <small class="muted">"Green posts are open. {tag_legend}"</small>
    </section>
  </div>
}

view Qualifications() {
  <fieldset>
    <legend>"Which qualifications do you hold?"</legend>
    for skill in Skill.all {
      <label>
        <input
          type="checkbox"
          aria-label={skill.label}
          checked={session.answers.skills.has(skill)}
          on.change={session.set_skill(skill, checked)}
        />
        <span>
          {skill.label}
          <small>
            {Job.all.filter(job => job.needs.has(skill)).map(job => job.label).join(", ")}
          </small>
        </span>
      </label>
    }
  </fieldset>
}

view Shifts() {
  <fieldset class="shifts">
    <legend>"Which shifts would you work?"</legend>
    for shift in Shift.all {
      <label>
        <input
          type="checkbox"
          checked={session.answers.limits.shifts.has(shift)}
          on.change={session.set_shift(shift, checked)}
        />
        {shift.label}
      </label>
    }
  </fieldset>
}

view LowestPay() {
  live lowest = max(least_pay, session.answers.limits.lowest_pay)

  <fieldset>
    <legend>"What's the lowest pay you'd take?"</legend>
    <p class="pay"><strong>{words.money(@lowest)}</strong>" an hour"</p>
    <input
      type="range"
      aria-label="Lowest hourly pay"
      aria-valuetext={words.money(@lowest)}
      min={least_pay}
      max={most_pay}
      step="10"
      value={@lowest}
      on.input={session.set_lowest_pay(if value == least_pay { 0 } else { value })}
    />
    <small class="muted">
      "You earn {words.money(session.slot.job.rate)} now. Below your limit, you'd take the layoff."
    </small>
  </fieldset>
}
