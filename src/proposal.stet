// A member's proposal to change the wording of a meeting's minutes.
import json { Json }
import time { Date }
import ./wording { Change }

// How many bytes one member's proposals may take in a month, on all minutes together. It's enough
// to reword the whole of the longest minutes, with room to spare.
pub const monthly_allowance = 5_000_000

// Roughly what it takes to keep a passage, apart from its text.
const passage_overhead = 100

// An amendment is to a draft, and a correction is to approved minutes.
pub type Kind = amendment | correction
pub Kind is Json

// `version` is the one that was current when it was proposed.
pub data Proposal { kind: Kind, change: Change, version: Int, member_id: Text, proposed_at: Moment }

// Whose allowance it counts toward, and the first day of that month.
pub fn Proposal.charged_to(self) -> (Text, Date) {
  (copy @member_id, time.date(@proposed_at).with_day(1))
}

// The passage that it quotes is stored with it, so that counts as well as its own wording.
pub fn Proposal.stored_bytes(self) -> Size {
  text_bytes = @change.target.text.size + @change.wording.sum(text => text.size)
  text_bytes + passage_overhead * (1 + @change.wording.size)
}
