table Word | spelling: Str {
  salt     | "salt"
  now      | "now"
  here     | "here"
  nowhere  | "nowhere"
  resume   | "resume"
  accented | "résumé"
  initial  | "j"
  number   | "2"
  sign     | "+"
  japanese | "雪"
}

// What a keyboard, a word processor or a web page may put between two words.
table Gap          | spelling: Str {
  space            | " "
  two_spaces       | "  "
  no_break_space   | "\u{a0}"
  tab              | "\t"
  apostrophe       | "'"
  curly_apostrophe | "’"
  raised_comma     | "ʼ"
  acute            | "´"
  hyphen           | "-"
  dash             | " – "
  stop             | "."
  stop_and_space   | ". "
  colon            | ": "
  ellipsis         | "…"
  quote            | " “"
  bracket          | " ("
}

data Typing { gap: Gap, is_in_capitals: Bool, has_soft_hyphens: Bool }

fn typed(words: [(Word, Typing)]) -> Text {
  var text = "The"
  for (word, typing) in words.first_items(6) {
    text.add(typing.gap.spelling)
    for letter in word.spelling.chars {
      text.push_char(if typing.is_in_capitals { unicode.upper_char(letter) } else { letter })
      if typing.has_soft_hyphens { text.add("\u{ad}") }
    }
  }

  text
}

fn key(title: Str, author: Str) -> (Text, Text) {
  Details {
    title: Title.of(title) else panic("a title"),
    author: Author.of(author) else panic("an author"),
    pages: 100,
  }.entry_key()
}

test "the same words are the same book, however they're typed" (
  words: List<(Word, Typing, Typing)>,
) {
  (one, other) = (typed(words.map(it => (it.0, it.1))), typed(words.map(it => (it.0, it.2))))
  expect key(one, other) == key(other, one)
}

test "different words are a different book" (
  ones: List<(Word, Typing)>,
  others: List<(Word, Typing)>,
) {
  if ones.first_items(6).map(it => it.0) == others.first_items(6).map(it => it.0) { return }
  expect key(typed(ones), "Ida") != key(typed(others), "Ida")
  expect key("Salt", typed(ones)) != key("Salt", typed(others))
}

expect key("Now Here", "Ida") != key("Nowhere", "Ida")
expect key("?", "Ida") != key("!", "Ida")
