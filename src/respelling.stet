// Respelling a name wherever it stands by itself in a text.
import json { Json }
import unicode
import ./seats { Name }

pub data Respelling is Json { from: Name, to: Name }
  where from != to, "needs a `to` that differs from its `from`"

// Returns the text with `to` in place of each match.
pub fn Respelling.applied_to(self, text: Str) -> Text {
  // This tries each offset. A search that began again after every near miss would be far slower on
  // a long run of one letter.
  var respelled = "", copied = 0, at = 0
  while at < text.size {
    if @matches_at(text, at) {
      respelled.add(text[copied..at])
      respelled.add(@to)
      at += @from.size
      copied = at
    } else {
      at += 1
    }
  }

  respelled.add(text[copied..])
  respelled
}

// `at` is an offset in bytes.
fn Respelling.matches_at(self, text: Str, at: Int) -> Bool {
  if not text.is_boundary(at) { return false }
  var before = text[..at]
  var after = text[at..].strip_prefix(@from) else return false
  not is_part_of_word(before.next_back()) and not is_part_of_word(after.next_char())
}

fn is_part_of_word(neighbor: Char?) -> Bool {
  char = neighbor else return false
  unicode.is_letter(char)
    or unicode.is_digit(char)
    or unicode.category(char) is :nonspacing_mark | :spacing_mark | :enclosing_mark
}
