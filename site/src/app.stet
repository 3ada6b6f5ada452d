// The frame round every screen.
import icons { Icon }
import router
import widgets/dialog
import widgets/toasts
import ./committee/send { BrowserCopier, Copier, Send }
import ./rules/links
import ./screens/agreement { AgreementScreen }
import ./screens/committee { CommitteeScreen }
import ./screens/limits { LimitsScreen }
import ./screens/options { OptionsScreen }
import ./screens/received { ReceivedScreen }
import ./screens/roster { RosterScreen }
import ./screens/round { RoundScreen }
import ./screens/service { ServiceScreen }
import ./screens/welcome { WelcomeScreen }
import ./session
import ./steps { Step, guide }
import ./words

with Copier = BrowserCopier {}

// Whatever any screen copies ends in answers from `pack`, which leaves out private leave.
claim before Copier.write(link) {
  any links.pack(_) returned packed { link.ends_with("?step=received#{packed}") }
}

claim never uses Clipboard except [Copier]

view Page(step: Step = :welcome) at "/" {
  // Each step is read from its top. A screen reader starts there too.
  task start_at_top {
    restart on step

    if router.arrival == :pushed {
      Window.focus("heading")
      Window.scroll_to("top")
    }
  }

  <title>"{step.label} · If My Job Is Cut"</title>
  <Masthead current={step}/>
  <main>
    if step != :welcome { <Heading step={step}/> }
    if session.is_unreadable and step != :received and step != :round {
      <p class="alert warning" role="alert">
        "The answers saved in this browser can't be read, so this is the record on file."
      </p>
    }
    match step {
      :welcome => <WelcomeScreen/>
      :service => <ServiceScreen key={session.member}/>
      :limits => <LimitsScreen key={session.member}/>
      :options => <OptionsScreen key={session.member}/>
      :committee => <CommitteeScreen case={session.case}>
        <Send case={session.case}/>
      </CommitteeScreen>
      :roster => <RosterScreen/>
      :round => <RoundScreen/>
      :agreement => <AgreementScreen/>
      :received => <ReceivedScreen/>
    }
    <NextStep current={step}/>
  </main>
  <footer class="small-print">
    "The depot, its people and the agreement are made up. This isn't advice about any real contract."
  </footer>
  <toasts.ToastList/>
  <dialog.ConfirmDialog/>
}

view Masthead(current: Step) {
  <header id="top" class="masthead screen-only">
    <a class="name" href="?">
      <span class="seal" aria-hidden="true">"418"</span>"If My Job Is Cut"
    </a>
    <nav class="steps" aria-label="Steps">
      for at, step in guide key step {
        <a href="?step={step.name}" aria-current={if step == current { "page" }}>
          <span class="step-number" aria-hidden="true">{at + 1}</span>
          {step.label}
        </a>
      }
    </nav>
    <nav class="reference" aria-label="Reference">
      for step in [Step.roster, Step.round, Step.agreement] key step {
        <a href="?step={step.name}" aria-current={if step == current { "page" }}>
          {step.label}
        </a>
      }
    </nav>
  </header>
}

view Heading(step: Step) {
  <hgroup>
    if guide.has(step) {
      <p class="kicker">
        "{session.member.full_name} · {words.slot_name(session.slot)}"
        <a class="screen-only" href="?">"Someone else?"</a>
      </p>
    }
    <h1 id="heading" tabindex="-1">{step.heading}</h1>
    <p class="screen-only">{step.lead()}</p>
  </hgroup>
}

view NextStep(current: Step) {
  at = guide.find(current) else return
  next = guide.get(at + 1) else return

  <p class="next screen-only">
    <a class="button primary" href="?step={next.name}">
      "Next: {next.heading}"<Icon name={icons.arrow_right}/>
    </a>
  </p>
}
