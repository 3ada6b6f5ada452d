// The forms that change a member's record. They're dialogs with a Save button, because a date
// passes through wrong values as it's typed, and one that's half entered mustn't be counted.
import time
import widgets/dialog
import ../member_words
import ../rules/service { Break, Reason }
import ../session

// `original` is the break to correct, or none for a new one.
pub view BreakForm(original: Break?, on.close) {
  var reason = original?.reason else Reason.personal
  var first = original.map(it => time.Date.from_day_number(it.first))
  var last = original.map(it => time.Date.from_day_number(it.last))
  var problem: Text? = none

  fn save() {
    (some(from), some(to)) = (@first, @last) else {
      @problem = "Enter both the first and the last day away."
      return
    }

    away = Break { reason: @reason, first: from.day_number(), last: to.day_number() }
    session.change_break(session.member, original, away) catch found {
      @problem = member_words.mistake(found)
      return
    }

    on.close()
  }

  <RecordDialog
    title="A break in your service"
    problem={@problem}
    on.save={save()}
    on.close={on.close()}
  >
    <label>
      "Reason"
      <select value={edit @reason}>
        for choice in Reason.all { <option value={choice.name}>{choice.label}</option> }
      </select>
    </label>
    <label>"First day away" <input type="date" value={edit @first}/></label>
    <label>"Last day away" <input type="date" value={edit @last}/></label>
  </RecordDialog>
}

pub view HireDateForm(on.close) {
  var hired: time.Date? = time.Date.from_day_number(session.answers.service.hired)
  var problem: Text? = none

  fn save() {
    date = @hired else {
      @problem = "Enter the whole date."
      return
    }

    session.set_hire_date(date.day_number()) catch found {
      @problem = member_words.mistake(found)
      return
    }

    on.close()
  }

  <RecordDialog title="Your hire date" problem={@problem} on.save={save()} on.close={on.close()}>
    <label>"First hired on" <input type="date" value={edit @hired}/></label>
    <p class="muted">
      "If you left and came back, give the first date, and add the gap as a break."
    </p>
  </RecordDialog>
}

// A plain Dialog would close at a click outside it, and lose what she has typed.
view RecordDialog(title: Str, problem: Text?, children: view(), on.save, on.close) {
  <dialog.AlertDialog aria-label={title} on.close={on.close()}>
    <form on.submit={on.save()}>
      <h2>{title}</h2>
      children()
      if problem is some(message) { <p class="alert danger" role="alert">{message}</p> }
      <footer>
        <button type="button" on.click={on.close()}>"Cancel"</button>
        <button class="primary">"Save"</button>
      </footer>
    </form>
  </dialog.AlertDialog>
}
