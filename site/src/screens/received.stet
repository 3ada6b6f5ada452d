// A sheet that came by link. It can be added to the round, but never replaces the reader's answers.
import router
import ../rules/links { unpack }
import ./committee { CommitteeScreen }

pub view ReceivedScreen() {
  if unpack(router.fragment()) is some(case) {
    <CommitteeScreen case={case}>
      <p class="alert">"A link doesn't show who made it, so confirm it with the member."</p>
    </CommitteeScreen>
  } else {
    <p class="alert danger" role="alert">
      "This link is damaged or cut short. Ask the member to send it again."
    </p>
  }
}
