// A member's answers as text for a link, which is how they reach the committee with no server.
import codec
import json
import ./answers { Case }
import ./service { Service }

// Parental, medical and military leave never cost a day, so the committee needn't hear of them.
fn without_private_leave(case: Case) -> Case {
  service = case.answers.service
  var sent = copy case
  sent.answers.service = Service(
    service.hired,
    service.breaks.filter(it => not it.reason.is_protected),
  ) catch _ {
    panic("fewer breaks always fit")
  }

  sent
}

pub fn pack(case: Case) -> Text { codec.base64_url(json.encode(without_private_leave(case))) }

// Returns none for a link that's cut short, or whose record breaks the rules.
pub fn unpack(packed: Str) -> Case? {
  bytes = try codec.from_base64_exact(packed, codec.base64_url_safe)
  json.try_decode<Case>(try bytes.utf8())
}
