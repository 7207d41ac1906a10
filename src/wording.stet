// The wording of a set of minutes, as a list of passages.
import json { Json }

const max_passages = 5_000
const max_bytes = 1_000_000

pub type PassageText = Text
  where not it.is_blank() and it.size <= 20_000, "must have 1 to 20,000 bytes, and not be blank"

// An id stands for one wording of a passage. It isn't a position.
pub data Passage is Json { id: Int, text: PassageText }

// Makes a passage of each text, with the ids that follow `last_id`.
pub fn numbered(texts: [PassageText], last_id: Int) -> List<Passage> {
  claim result.size == texts.size
  claim every at in 0..texts.size {
    result[at].id == last_id + 1 + at and result[at].text == texts[at]
  }

  List.filled_by(texts.size, at => Passage { id: last_id + 1 + at, text: texts[at] })
}

// Minutes can't be empty, since an amendment needs a passage to refer to.
pub fn fits(passages: [Passage]) -> Bool {
  1 <= passages.size <= max_passages and passages.sum(passage => passage.text.size) <= max_bytes
}
