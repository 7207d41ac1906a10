// Respelling a name wherever it stands by itself in a text.
import json { Json }
import unicode
import ./seats { Name }

pub data Respelling is Json { from: Name, to: Name }
  where from != to, "needs a `to` that differs from its `from`"

// Returns the text with `to` in place of each match.
pub fn Respelling.applied_to(self, text: Str) -> Text {
  claim result == @spelled_from(text, 0)

  // This tries each offset. A search that began again after every near miss would be far slower on
  // a long run of one letter.
  var respelled = "", copied = 0, at = 0
  while at < text.size {
    invariant respelled.bytes + text.bytes[copied..at] + @spelled_from(text, at)
      == @spelled_from(text, 0)

    if @matches_at(text, at) {
      respelled.add(text[copied..at])
      respelled.add(@to)
      at += @from.size
      copied = at
    } else {
      at += 1
    }
  }

  respelled.add(text[copied..])
  respelled
}

// `at` is an offset in bytes.
fn Respelling.matches_at(self, text: Str, at: Int) -> Bool {
  claim result == @is_match(text, at)

  if not text.is_boundary(at) { return false }
  var before = text[..at]
  var after = text[at..].strip_prefix(@from) else return false
  not is_part_of_word(before.next_back()) and not is_part_of_word(after.next_char())
}

// A soft hyphen and the three joiners are unseen, and stand inside words.
fn is_part_of_word(neighbor: Char?) -> Bool {
  char = neighbor else return false
  unicode.is_letter(char)
    or char is '\u{ad}' | '\u{200c}' | '\u{200d}' | '\u{2060}'
    or unicode.is_digit(char)
    or unicode.category(char) is :nonspacing_mark | :spacing_mark | :enclosing_mark
}

// What the text becomes from this offset on: each match is `to`, and every other byte is itself.
pub spec fn Respelling.spelled_from(self, text: Str, at: Int) -> [u8] {
  decreases text.size - at

  if not (0 <= at < text.size) { return [] }
  if @is_match(text, at) { return @to.bytes + @spelled_from(text, at + @from.size) }
  [text[at]] + @spelled_from(text, at + 1)
}

// Whether `from` is here, and no character that touches it is part of a word.
spec fn Respelling.is_match(self, text: Str, at: Int) -> Bool {
  end = at + @from.size
  appears_at(text, @from, at)
    and text.is_boundary(at)
    and text.is_boundary(end)
    and every start in 0..text.size, char: Char {
      if utf8_whole(text, start)
          and Int(char) == utf8_point(text, start)
          and (start + utf8_width(text[start]) == at or start == end) {
        not is_part_of_word(char)
      }
    }
}
