// The wording of a set of minutes, as a list of passages, and changes to it.
import json { Json }
import ./respelling { Respelling }

const max_passages = 5_000
const max_bytes = 1_000_000

pub type PassageText = Text
  where not it.is_blank() and it.size <= 20_000, "must have 1 to 20,000 bytes, and not be blank"

// An id isn't a position. It stands for one wording of a passage, and a passage that's reworded
// gets a new one. So a change can't find its target once that has changed, even if it's changed
// back.
pub data Passage is Json { id: Int, text: PassageText }

// Makes a passage of each text, with the ids that follow `last_id`.
pub fn numbered(texts: [PassageText], last_id: Int) -> List<Passage> {
  claim result.size == texts.size
  claim every at in 0..texts.size {
    result[at].id == last_id + 1 + at and result[at].text == texts[at]
  }

  List.filled_by(texts.size, at => Passage { id: last_id + 1 + at, text: texts[at] })
}

pub fn has_distinct_ids(passages: [Passage]) -> Bool {
  claim result == passages.all_distinct(passage => passage.id)

  Set.of(passages.map(passage => passage.id)).size == passages.size
}

// Whether the passages have different ids, of which none is past `last_id`.
pub spec fn has_ids_up_to(passages: [Passage], last_id: Int) -> Bool {
  passages.all_distinct(passage => passage.id)
    and every passage in passages { passage.id <= last_id }
}

// Returns the ids of the passages that have been reworded or struck.
pub fn lost_ids(before: [Passage], after: [Passage]) -> Set<Int> {
  claim every id: Int {
    result.has(id) == any passage in before { passage.id == id and not after.has(passage) }
  }

  kept = Set.of(after)
  var lost = Set<Int>()
  for passage in before {
    if not kept.has(passage) { lost.add(passage.id) }
  }

  lost
}

// Minutes can't be empty, since an amendment needs a passage to refer to.
pub fn fits(passages: [Passage]) -> Bool {
  1 <= passages.size <= max_passages and passages.sum(passage => passage.text.size) <= max_bytes
}

pub type Action = replace | strike | insert_before | insert_after

// A change as a clerk or a member sends it. `passage` is the id of its target.
pub data ChangeRequest is Json { action: Action, passage: Int, wording: List<PassageText> = [] }
  where (action is :strike) == wording.is_empty(),
    "needs wording, unless it's a strike, which has none"

// `target` is the passage as the author of the change saw it.
pub data Change is Json { action: Action, target: Passage, wording: List<PassageText> }

// Returns none if the change's target isn't among the passages. Its wording gets the ids that
// follow `last_id`.
pub fn Change.applied_to(self, passages: [Passage], last_id: Int) -> List<Passage>? {
  claim (result is not none) == passages.has(@target)
  claim if result is some(after) { @turns(passages, after) }

  // Nothing is lost, apart from the passage that the author saw and meant to remove.
  claim if result is some(after) {
    every passage in passages {
      after.has(passage) or (passage == @target and @action is :replace | :strike)
    }
  }

  // Only the new wording has new ids, and they don't clash.
  claim if result is some(after) {
    every passage in after {
      passages.has(passage) or last_id < passage.id <= last_id + @wording.size
    }
  }

  claim if result is some(after) and has_ids_up_to(passages, last_id) {
    has_ids_up_to(after, last_id + @wording.size)
  }

  at = try passages.find(@target)
  start = if @action is :insert_after { at + 1 } else { at }
  end = if @action is :insert_before { at } else { at + 1 }
  passages[..start] + numbered(@wording, last_id) + passages[end..]
}

// Whether `after` is `before` with this change made, and no other.
pub spec fn Change.turns(self, before: [Passage], after: [Passage]) -> Bool {
  at = before.find(@target) else return false
  (head, tail) = match @action {
    :replace | :strike => (before[..at], before[at + 1..])
    :insert_before => (before[..at], before[at..])
    :insert_after => (before[..at + 1], before[at + 1..])
  }

  after.size == head.size + @wording.size + tail.size
    and after[..head.size] == head
    and after[head.size + @wording.size..] == tail
    and every i in 0..@wording.size { after[head.size + i].text == @wording[i] }
}

// `last_id` is the last that has now been given out.
pub data Respelled { passages: List<Passage>, last_id: Int }

// Returns none if a passage or the whole would be too long. Those that change get the ids that
// follow `last_id`.
pub fn respelled(passages: [Passage], respelling: Respelling, last_id: Int) -> Respelled? {
  claim if result is some(made) { respells(respelling, passages, made.passages) }

  // Only the passages that change have new ids, and they don't clash.
  claim if result is some(made) {
    last_id <= made.last_id and every passage in made.passages {
      passages.has(passage) or last_id < passage.id <= made.last_id
    }
  }

  claim if result is some(made) and has_ids_up_to(passages, last_id) {
    has_ids_up_to(made.passages, made.last_id)
  }

  var after = List<Passage>(), id = last_id, bytes = 0
  for at, passage in passages {
    invariant every i in 0..at { after[i] == passages[i] or last_id < after[i].id <= id }

    text = try PassageText.of(respelling.applied_to(passage.text))
    bytes += text.size
    if bytes > max_bytes { return none }  // Going on could build 100 MB.

    if text == passage.text {
      after.push(passage)
    } else {
      id += 1
      after.push(Passage { id, text })
    }
  }

  Respelled { passages: after, last_id: id }
}

// Whether `after` is `before` with each match respelled, and no other change. A passage whose words
// are the same has the same id.
pub spec fn respells(respelling: Respelling, before: [Passage], after: [Passage]) -> Bool {
  after.size == before.size and every at in 0..before.size {
    after[at].text == respelling.spelled_from(before[at].text, 0)
      and (after[at].text != before[at].text or after[at] == before[at])
  }
}
