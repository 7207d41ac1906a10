// A clerk's putting right of votes that were wrongly entered, as it's sent and as it's kept.
import json { Json }
import ./roll { Roll }

const max_votes = 1_000

pub type Reason = Text
  where not it.is_blank() and it.size <= 4_000, "must have 1 to 4,000 bytes, and not be blank"

pub data TrueRoll { vote: Text, roll: Roll }

pub data RectificationRequest is Json {
  reason: Reason,
  rolls: List<TrueRoll> = [],
  void: List<Text> = [],
}
  where rolls.size + void.size > 0, "has to name a vote",
    rolls.size + void.size <= max_votes, "can't name over 1,000 votes",
    are_distinct(rolls.map(entry => entry.vote) + void), "can't name a vote twice"

fn are_distinct(ids: [Text]) -> Bool { Set.of(ids).size == ids.size }

pub data RollChange is Json { vote: Text, roll: Roll, was: Roll }

pub data Rectification {
  reason: Reason,
  clerk: Text,
  at: Moment,
  rolls: List<RollChange>,
  void: List<Text>,
}
