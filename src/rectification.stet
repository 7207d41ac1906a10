// A clerk's putting right of votes that were wrongly entered, as it's sent and as it's kept.
import json { Json }
import time { Date }
import ./roll { Roll }
import ./seats { any_covers, Terms }

const max_votes = 1_000
const max_members = 20

pub type Reason = Text
  where not it.is_blank() and it.size <= 4_000, "must have 1 to 4,000 bytes, and not be blank"

pub data TrueRoll { vote: Text, roll: Roll }
pub data TrueTerms { member: Text, terms: Terms }

pub data RectificationRequest is Json {
  reason: Reason,
  rolls: List<TrueRoll> = [],
  void: List<Text> = [],
  disputed: List<Text> = [],
  seats: List<TrueTerms> = [],
}
  where rolls.size + void.size + disputed.size + seats.size > 0, "has to name a vote or a member",
    rolls.size + void.size + disputed.size <= max_votes, "can't name over 1,000 votes",
    are_distinct(rolls.map(entry => entry.vote) + void + disputed), "can't name a vote twice",
    seats.size <= max_members, "can't name over 20 members",
    are_distinct(seats.map(entry => entry.member)), "can't name a member twice"

fn are_distinct(ids: [Text]) -> Bool {
  claim result == ids.all_distinct(id => id)

  Set.of(ids).size == ids.size
}

pub data RollChange is Json { vote: Text, roll: Roll, was: Roll }
pub data SeatChange is Json { member: Text, terms: Terms, was: Terms }

// Whether it gives or takes away a seat on this date.
pub fn SeatChange.affects(self, date: Date) -> Bool {
  any_covers(@terms, date) != any_covers(@was, date)
}

pub data Rectification {
  reason: Reason,
  clerk: Text,
  at: Moment,
  rolls: List<RollChange>,
  void: List<Text>,
  disputed: List<Text> = [],
  seats: List<SeatChange>,
}
