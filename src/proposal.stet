// A member's proposal to change the wording of a meeting's minutes.
import json { Json }
import ./wording { Change }

pub type Kind = amendment
pub Kind is Json

// `version` is the one that was current when it was proposed.
pub data Proposal { kind: Kind, change: Change, version: Int, member_id: Text, proposed_at: Moment }
