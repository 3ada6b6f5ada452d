// The ways to get a sheet to the committee: a link, or paper.
import browser
import icons { Icon }
import widgets/toasts
import ../rules/answers { Case }
import ../rules/sheet { pack }

// The clipboard is behind a port, so that a test can play a browser that refuses to copy.
pub port Copier {
  write(link: Str) within 10m -> copied | refused
}

pub data BrowserCopier {}

pub BrowserCopier is Copier {
  fn write(self, link: Str) -> Copier.write {
    if await Clipboard.write(link) { :copied } else { :refused }
  }
}

pub view Send(case: Case) {
  var uncopied: Text? = none

  // The answers follow the `#`, which a browser never sends to the page's host.
  action copy_link() {
    skip if running

    link = "{window.origin}{window.location.pathname}?step=received#{pack(case)}"
    if await Copier.write(link) is :copied {
      toasts.show("Link copied. It holds these answers as they are now.", kind: :success)
    } else {
      @uncopied = link
    }
  }

  <div class="row screen-only">
    <button class="primary" on.click={copy_link()}>
      <Icon name={icons.link}/>"Copy a link for the committee"
    </button>
    <button on.click={Window.print()}><Icon name={icons.printer}/>"Print"</button>
    <small class="muted">
      "The link holds your answers, but leaves out parental, medical and military leave."
    </small>
  </div>
  if @uncopied is some(link) {
    <label class="screen-only">
      "This browser wouldn't copy the link, so copy it from here"
      <input readonly value={link}/>
    </label>
  }
}
