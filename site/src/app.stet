// The frame round every screen.
import site
import widgets/toasts
import ./screens/service { ServiceScreen }
import ./session
import ./rules/roster { slot_of }
import ./steps { Step, guide }
import ./words

const config = site.Config { base: "./" }

view Page(step: Step = :service) at "/" {
  <title>"{step.label} · If My Job Is Cut"</title>
  <Masthead current={step}/>
  <main>
    <hgroup>
      <p class="kicker">
        "{session.member.full_name} · {words.slot_name(slot_of(session.member))}"
      </p>
      <h1>{step.heading}</h1>
      <p>{step.lead}</p>
    </hgroup>
    match step {
      :service => <ServiceScreen key={session.member}/>
    }
  </main>
  <footer class="small-print">
    "The depot, its people and the agreement are made up. This isn't advice about any real contract."
  </footer>
  <toasts.ToastList/>
}

view Masthead(current: Step) {
  <header class="masthead screen-only">
    <a class="name" href="?">
      <span class="seal" aria-hidden="true">"418"</span>"If My Job Is Cut"
    </a>
    <nav class="steps" aria-label="Steps">
      for at, step in guide key step {
        <a href="?step={step.name}" aria-current={if step == current { "page" }}>
          <span class="step-number" aria-hidden="true">{at + 1}</span>
          {step.label}
        </a>
      }
    </nav>
  </header>
}
