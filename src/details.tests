table Word  | spelling: Str {
  salt      | "salt"
  now       | "now"
  here      | "here"
  nowhere   | "nowhere"
  resume    | "resume"
  lodz      | "lodz"
  nesbo     | "nesbo"
  nguyen    | "nguyen"
  kapi      | "kapi"
  my        | "мой"
  mine      | "мои"
  persimmon | "かき"
  key       | "かぎ"
  when      | "πότε"
  ever      | "ποτέ"
  initial   | "j"
  number    | "2"
  sign      | "+"
  japanese  | "雪"
}

// What a keyboard, a word processor or a web page may put between two words, or inside one.
table Gap          | spelling: Str {
  nothing          | ""
  space            | " "
  two_spaces       | "  "
  no_break_space   | "\u{a0}"
  tab              | "\t"
  apostrophe       | "'"
  curly_apostrophe | "’"
  raised_comma     | "ʼ"
  acute            | "´"
  hyphen           | "-"
  dash             | " – "
  stop             | "."
  stop_and_space   | ". "
  colon            | ": "
  ellipsis         | "…"
  quote            | " “"
  bracket          | " ("
}

// Some ways to write each letter. The last of each is a plain letter and then a combining accent.
table accented(letter: Char) -> Str {
  'a'  => "á à â ä ã å ā ă ą ǻ a\u{301}"
  'd'  => "ď đ ḍ d\u{30c}"
  'e'  => "é è ê ë ē ė ę ě ễ e\u{302}\u{303}"
  'h'  => "ĥ ħ ḥ h\u{323}"
  'i'  => "í ì î ï ī į İ ı i\u{308}"
  'l'  => "ĺ ľ ļ ł ŀ l\u{301}"
  'n'  => "ñ ń ň ņ n\u{303}"
  'o'  => "ó ò ô ö õ ő ø ǿ ơ ợ o\u{308}"
  's'  => "ś š ş ș s\u{327}"
  't'  => "ť ţ ț ŧ t\u{326}"
  'u'  => "ú ù û ü ů ű ư u\u{308}"
  'z'  => "ź ż ž z\u{307}"
  else => ""
}

data Typing { gap: Gap, inner_gap: Gap, is_in_capitals: Bool, has_soft_hyphens: Bool, accent: u8? }

fn written(letter: Char, typing: Typing) -> Text {
  forms = accented(letter).words().list()
  form = if typing.accent is some(n) and not forms.is_empty() {
    Text(forms[n % forms.size])
  } else {
    "{letter}"
  }

  if typing.is_in_capitals { unicode.upper(form) } else { form }
}

fn typed(words: [(Word, Typing)]) -> Text {
  var text = "The"
  for (word, typing) in words.first_items(6) {
    text.add(typing.gap.spelling)
    for at, letter in word.spelling.chars.list() {
      if at == 1 { text.add(typing.inner_gap.spelling) }
      text.add(written(letter, typing))
      if typing.has_soft_hyphens { text.add("\u{ad}") }
    }
  }

  text
}

fn key(title: Str, author: Str) -> (Text, Text) {
  Details {
    title: Title.of(title) else panic("a title"),
    author: Author.of(author) else panic("an author"),
    pages: 100,
  }.entry_key()
}

test "the same words are the same book, however they're typed" (
  words: List<(Word, Typing, Typing)>,
) {
  (one, other) = (typed(words.map(it => (it.0, it.1))), typed(words.map(it => (it.0, it.2))))
  expect key(one, other) == key(other, one)
}

test "different letters are a different book" (
  ones: List<(Word, Typing)>,
  others: List<(Word, Typing)>,
) {
  if letters(ones) == letters(others) { return }
  expect key(typed(ones), "Ida") != key(typed(others), "Ida")
  expect key("Salt", typed(ones)) != key("Salt", typed(others))
}

fn letters(words: [(Word, Typing)]) -> Text {
  words.first_items(6).map(it => it.0.spelling).join("")
}

expect key("Now Here", "Ida") == key("Nowhere", "Ida")
expect key("ΟΔΟΣ ΜΟΥ", "Ida") == key("οδοσμου", "Ida")
expect key("Salt", "Iris Vane") != key("Salt Iris", "Vane")
expect key("?", "Ida") != key("!", "Ida")
expect key("Émile's Café", "Zoë Núñez") == key("Emile's Cafe", "Zoe Nunez")

// Outside the Latin alphabet, a mark still tells two words apart.
expect key("мой", "Ida") != key("мои", "Ida")
expect key("かき", "Ida") != key("かぎ", "Ida")
expect key("πότε", "Ida") != key("ποτέ", "Ida")
expect key("a = b", "Ida") != key("a ≠ b", "Ida")

test "every accent on a Latin letter is left out" {
  letter = each("adehilnostuz".chars.list())
  for form in accented(letter).words() {
    expect key("x{form}x", unicode.upper(form)) == key("x{letter}x", "{letter}")
  }
}
