// A sheet that came by link. It's never saved, so it can't replace the reader's own answers.
import router
import ../rules/sheet { unpack }
import ./committee { CommitteeScreen }

pub view ReceivedScreen() {
  if unpack(router.fragment()) is some(case) {
    <CommitteeScreen case={case}/>
  } else {
    <p class="alert danger" role="alert">
      "This link is damaged or cut short. Ask the member to send it again."
    </p>
  }
}
