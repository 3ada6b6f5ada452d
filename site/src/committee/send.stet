// The ways to get a sheet to the committee: a link, or paper.
import browser
import icons { Icon }
import widgets/toasts
import ../rules/answers { Case }
import ../rules/links { pack }

// The clipboard is behind a port, so that a test can play a browser that refuses to copy.
pub port Copier {
  write(link: Str) within 10m -> copied | refused
}

pub data BrowserCopier {}

pub BrowserCopier is Copier {
  fn write(self, link: Str) -> Copier.write {
    if await Clipboard.write(link) { :copied } else { :refused }
  }
}

// The answers follow the `#`, which a browser never sends to the page's host.
fn link(address: Str, case: Case) -> Text { "{address}?step=received#{pack(case)}" }

pub view Send(case: Case) {
  var address = "{window.origin}{window.location.pathname}"
  var was_refused = false

  action copy_link() {
    skip if running

    if await Copier.write(link(@address, case)) is :copied {
      toasts.show("Link copied. It holds these answers as they are now.", kind: :success)
    } else {
      @was_refused = true
    }
  }

  <div class="row screen-only">
    <button class="primary" on.click={copy_link()}>
      <Icon name={icons.link}/>"Copy a link for the committee"
    </button>
    <button on.click={Window.print()}><Icon name={icons.printer}/>"Print"</button>
    <small class="muted">
      "The link holds your answers, but leaves out parental, medical and military leave."
    </small>
  </div>
  if @was_refused {
    <label class="screen-only">
      "This browser wouldn't copy the link, so copy it from here"
      <input readonly value={link(@address, case)}/>
    </label>
  }
}
