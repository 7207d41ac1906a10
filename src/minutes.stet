// One meeting's minutes, and the steps by which they may change.
import server/store
import ./wording { numbered, Passage, PassageText }

pub table Refusal | message: Literal {
  bad_length      | "minutes have 1 to 5,000 passages, and at most 1,000,000 bytes of text"
}

// What made a version: a clerk, by name.
pub type Origin = clerk(Text)

pub data Version { number: Int, passages: List<Passage>, origin: Origin, saved_at: Moment }

pub type Minutes { pub readonly current: Version, last_passage_id: Int }
pub Minutes is store.Row, Equal

pub fn Minutes.draft(texts: [PassageText], clerk: Str, now: Moment) -> Minutes {
  passages = numbered(texts, 0)
  if not wording.fits(passages) { fail Refusal.bad_length }
  Minutes {
    current: Version { number: 1, passages, origin: :clerk(clerk), saved_at: now },
    last_passage_id: texts.size,
  }
}
