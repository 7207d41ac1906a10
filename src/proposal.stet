// A member's proposal to change the wording of a meeting's minutes.
import json { Json }
import ./wording { Change }

// An amendment is to a draft, and a correction is to approved minutes.
pub type Kind = amendment | correction
pub Kind is Json

// `version` is the one that was current when it was proposed.
pub data Proposal { kind: Kind, change: Change, version: Int, member_id: Text, proposed_at: Moment }
