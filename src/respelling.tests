fn respell(text: Str, from: Name, to: Name) -> Text { Respelling { from, to }.applied_to(text) }

test "a match is exact, in case and accents too" {
  expect respell("Rene RENÉ René Rene\u{301}", "René", "X") == "Rene RENÉ X Rene\u{301}"
  expect respell("A.B AxB", "A.B", `$1\0`) == `$1\0 AxB`
}

test "a letter, a mark or a decimal digit of any script spoils a match beside it" {
  letter = ["x", "É", "ǅ", "ʰ", "ж", "李", "𐐀"]
  mark = ["\u{301}", "\u{93e}", "\u{20dd}"]
  digit = ["2", "٣", "𝟗"]
  for neighbor in letter[..] + mark[..] + digit[..] {
    text = "{neighbor}Ann Ann{neighbor}"
    expect respell(text, "Ann", "Anne") == text
  }
}

test "no other neighbor spoils a match" {
  neighbor = each("_", "'", "’", "-", "\n", "\u{a0}", "\u{200b}", "²", "Ⅷ", "Ⓐ", "。", "🙂")
  expect respell("{neighbor}Ann{neighbor}", "Ann", "Anne") == "{neighbor}Anne{neighbor}"
}

test "neighbors are judged in the old wording, whatever `from` begins and ends with" {
  expect respell("---", "-", "a") == "aaa"
  expect respell("a.a.", "a.", "-") == "a.-"
  expect respell("Mary-Ann - Jo", "-", "+") == "Mary-Ann + Jo"
}

test "matches don't overlap, but one may begin inside a near miss" {
  expect respell("Jo Jo Jo", "Jo Jo", "Jojo") == "Jojo Jo"
  expect respell("MoJo Jo Jo", "Jo Jo", "Jojo") == "MoJo Jojo"
}

// There are few of these, so that generated texts often match.
table Glyph | char: Str | spoils: Bool {
  letter    | "a"       | true
  accent    | "\u{301}" | true
  digit     | "𝟗"       | true
  stop      | "."       | false
  dash      | "—"       | false
}

type Glyphs = List<Glyph> where 1 <= it.size <= 3

fn written(glyphs: [Glyph]) -> Text { glyphs.map(glyph => glyph.char).join("") }

test "it agrees with a plain model" (gaps: List<Glyph?>, from: Glyphs, to: Glyphs) {
  if from == to { return }
  var text = List<Glyph>()
  for gap in gaps {
    if gap is some(glyph) { text.push(glyph) } else { text.extend(from) }
  }

  var expected = List<Glyph>(), done = 0
  for at, glyph in text {
    if at < done { continue }
    is_alone = [at - 1, at + from.size].all(beside => text.get(beside)?.spoils != true)
    if is_alone and text[at..].first_items(from.size) == from {
      expected.extend(to)
      done = at + from.size
    } else {
      expected.push(glyph)
    }
  }

  expect respell(written(text), written(from), written(to)) == written(expected)
}

// What a reader sees as one word may have any of these in it, anywhere.
table WordPart | char: Str {
  letter       | "a"
  accent       | "\u{301}"
  soft_hyphen  | "\u{ad}"
  non_joiner   | "\u{200c}"
  joiner       | "\u{200d}"
  word_joiner  | "\u{2060}"
}

type Word = List<WordPart> where 1 <= it.size <= 4

fn spelled(word: [WordPart]) -> Text { word.map(part => part.char).join("") }

test "a name is respelled as a whole word, and never inside a longer one" (name: Word, rest: Word) {
  (from, more) = ("A{spelled(name)}", spelled(rest))  // A name can't be blank.
  longer = "{from}{more} {more}{from} {more}{from}{more}"
  expect respell("{from} {longer} {from}", from, "Bo") == "Bo {longer} Bo"
}
