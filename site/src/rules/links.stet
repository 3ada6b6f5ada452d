// A member's answers as text for a link, which is how they reach the committee with no server.
import codec
import crc
import json
import ./agreement { Terms }
import ./answers { Case }
import ./people { Member }
import ./roster { days_of }
import ./service { Break }

// A link is her answers in base64, and then a checksum of that text. The checksum shows a changed
// character. The padding makes the length a multiple of four, which shows a dropped or added one.
const base64 = codec.Base64Options { url: true, padded: true }
const checksum_size = 8

fn checksum(body: [u8]) -> Text { codec.hex(crc.crc32(0, body).be_bytes()) }

// The page's promise names these three, so this does too, and doesn't ask `is_protected`.
pub spec fn is_private(away: Break) -> Bool { away.reason is :parental | :medical | :military }

// Whether `sent` is all of `case` but her private leave.
pub spec fn is_public_part(sent: Case, case: Case) -> Bool {
  (told, known) = (sent.answers, case.answers)
  sent.member == case.member
    and told.service.hired == known.service.hired
    and told.service.breaks == known.service.breaks.filter(away => not is_private(away))
    and told.skills == known.skills
    and told.limits == known.limits
    and told.ranking == known.ranking
}

pub fn without_private_leave(case: Case) -> Case {
  claim is_public_part(result, case)

  var sent = copy case
  sent.answers.service = case.answers.service.public_part()
  sent
}

pub fn pack(case: Case) -> Text {
  claim unpack(result) is some(received) and is_public_part(received, case)

  body = codec.base64_with(json.encode(without_private_leave(case)), base64)
  body + checksum(body)
}

// Her link is, letter for letter, the one that she'd send if she had never taken private leave.
pub proof fn link_hides_private_leave(case: Case, never_away: Case) {
  require is_public_part(never_away, case)
  claim pack(case) == pack(never_away)
}

// Leaving it out costs her nothing: the committee counts the days that she does, under any clause.
pub proof fn link_keeps_every_day(received: Case, case: Case, member: Member, terms: Terms) {
  require is_public_part(received, case)
  claim days_of(member, received, terms) == days_of(member, case, terms)
}

// Returns none for a link that's damaged or cut short, or whose record breaks the rules.
pub fn unpack(packed: Str) -> Case? {
  // A link is ASCII, so `damaged_link_is_refused` covers every character by speaking of bytes.
  claim result is none or every byte in packed.bytes { byte < 128 }

  end = packed.size - checksum_size
  if end < 0 or packed.bytes[end..] != checksum(packed.bytes[..end]) { return none }
  bytes = try codec.from_base64_exact(packed.bytes[..end], base64)
  json.try_decode<Case>(try bytes.utf8())
}

// A link that shows a sheet shows none once a byte of it is changed, dropped or added.
pub proof fn damaged_link_is_refused(link: Str, damaged: Str, at: Size, byte: u8) {
  require unpack(link) is not none and damaged != link
  claim if at < link.size and damaged.bytes == link.bytes.with_item_at(at, byte) {
    unpack(damaged) is none
  }

  claim if (damaged.size - link.size).abs() == 1 { unpack(damaged) is none }

  end = link.size - checksum_size
  if at < end { crc.crc32_shows_change(0, link.bytes[..end], at, byte) }
}
