// A recorded vote, and what it can be about.
import json { Json }
import time { Date }
import ./roll { Roll }

// The register doesn't know the council's time zone, and none is further ahead of UTC than this.
pub const earliest_zone_offset = 14h

pub type MotionText = Text
  where not it.is_blank() and it.size <= 4_000, "must have 1 to 4,000 bytes, and not be blank"

// Any other business of the meeting. A vote on it changes no minutes.
pub data Motion { text: MotionText }

// `minutes_of` is the id of the meeting whose minutes the proposal would change.
pub data ProposalRef { minutes_of: Text, id: Text }

// A vote to approve names the version that the members saw. `lapsing` has the ids of amendments
// that came too late for their meeting.
pub data VersionRef { minutes_of: Text, version: Int, lapsing: List<Text> = [] }
pub VersionRef is Json { omits_defaults = true }

pub type Subject = motion(Motion) | proposal(ProposalRef) | approval(VersionRef)
pub Subject is Json { tag = :member("type") }

// `meeting_id` and `date` are those of the meeting at which the vote was taken. `rectifications`
// has the ids of those that named it, oldest first. A void vote counts for nothing, but
// one that's disputed counts as any other does.
pub data Vote {
  meeting_id: Text,
  date: Date,
  subject: Subject,
  roll: Roll,
  entered_by: Text,
  entered_at: Moment,
  is_void: Bool = false,
  is_disputed: Bool = false,
  rectifications: List<Text> = [],
}

// Returns the id of the meeting whose minutes this is about.
pub fn Subject.minutes_of(self) -> Text? {
  claim if self is :proposal(it) { result == it.minutes_of }
  claim if self is :approval(it) { result == it.minutes_of }

  match self {
    :motion(_) => none
    :proposal(proposal) => proposal.minutes_of
    :approval(approval) => approval.minutes_of
  }
}
