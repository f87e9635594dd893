import ./spelling

fn texts(source: Str) -> List<Text> { parse(source).words.map(word => word.text) }

fn rejoined(source: Str) -> Text {
  parsed = parse(source)
  parsed.words.map(word => word.before + word.text).join("") + parsed.tail
}

test "apostrophes, hyphens and dots join a word only from the inside" {
  expect texts("'Don’t,' said the well-known man--twice. It's 3.5 m...or so")
    == ["Don’t", "said", "the", "well-known", "man", "twice", "It's", "3.5", "m", "or", "so"]
}

test "a middle dot joins only letters" {
  expect texts("col·lecció 3·5 a · b c·") == ["col·lecció", "3", "5", "a", "b", "c"]
  expect texts("[col]·lecció") == ["col·lecció"] and parts("col·lecció") == ["col·lecció"]
}

test "words in other scripts keep their marks" {
  expect texts("cafe\u{301} привет हिन्दी") == ["café", "привет", "हिन्दी"]
}

test "lines are joined, and paragraphs are kept" {
  expect rejoined("\n One\r\n\ttwo,  th\u{ad}ree.\n \n\nFour!\n") == "One two, three.\n\nFour!"
}

test "a blank line never joins, and nor does a break that isn't inside a word" {
  blank = each("\n\n", "\r\n \r\n", "\n\u{ad}\n")
  expect rejoined("Bir\u{ad}{blank}ming Ki-{blank}moon") == "Bir\n\nming Ki-\n\nmoon"
  expect texts("Ki-\n\u{200b}\nmoon Ki-\u{2029}\nmoon").size == 4
  expect rejoined("a -\nb c--\nd e,\u{ad}\nf g \u{ad}\nh i-\n(j-\n)")
    == "a - b c-- d e, f g h i- (j- )"
  expect texts("It ends.{each("\u{200b}", "\u{ad}\n")}Then") == ["It", "ends", "Then"]
}

test "a zero-width space still separates words in a script that has no capitals" {
  expect texts("ที่\u{200b}บ้าน\u{2060}TV ქა\u{200b}ლი") == ["ที่", "บ้าน", "TV", "ქა", "ლი"]
  expect texts("कम\u{ad}\nरा") == ["कमरा"]
}

test "braces give alternatives, and brackets are noted on their words" {
  source = "a \{ colour | color|hue}, [van Gogh] [too]."
  expect parse(source).words == [
    Word { before: "", text: "a" },
    Word { before: " ", text: "colour", alternatives: ["color", "hue"] },
    Word { before: ", ", text: "van", bracket: :first_word },
    Word { before: " ", text: "Gogh", bracket: :later_word },
    Word { before: " ", text: "too", bracket: :first_word },
  ]
  expect rejoined(source) == "a colour, van Gogh too."
}

test "marks around a part of a word count for the whole word" {
  expect parse(`l'[Italie] {grey|gray}-{eyed|haired}`).words == [
    Word { before: "", text: "l'Italie", bracket: :first_word },
    Word {
      before: " ",
      text: "grey-eyed",
      alternatives: ["grey-haired", "gray-eyed", "gray-haired"],
    },
  ]
}

test "a line can end in a soft hyphen at the edge of a word in braces" {
  expect parse("\{\u{ad}\na\u{ad}\n|b\u{ad}\n}") == parse(`{a|b}`)
  expect parse("\{a|\u{ad}\n}") fails InvalidMarkup { mistake: :invalid_alternative, .. }
}

test "a mistake in the marks is refused, with the text near it" {
  expect parse("a [b c") fails InvalidMarkup { mistake: :unclosed_bracket, near: "[b c" }
  expect parse("[a [b]") fails InvalidMarkup { mistake: :unclosed_bracket, near: "[a [b]" }
  expect parse(each(`a {b|c`, `{a {b|c}`)) fails InvalidMarkup { mistake: :unclosed_brace, .. }
  expect parse(each("a] b", "a} b")) fails InvalidMarkup { mistake: :unopened, .. }
}

test "braces hold one whole word, and alternatives that can be typed" {
  expect parse(each(`colo{ur|r}`, `{colour|color}s`, `{a b|c}`, `{|c}`, `{}`)) fails InvalidMarkup {
    mistake: :not_whole_word,
    ..,
  }

  expect parse(each(`{don't|do not}`, `{a|}`)) fails InvalidMarkup {
    mistake: :invalid_alternative,
    ..,
  }
}

fn printed(text: Str) -> Text {
  unicode.nfc(unicode.split_where(text, c => c.is_space() or is_break(c)).join(""))
}

test "no text is lost or added" (source: Text) {
  plain = unicode.split_where(source, c => is_mark(c)).join("")
  expect printed(rejoined(plain)) == printed(tidy(plain))
  if not tidy(plain).chars.any(c => is_break(c)) { expect rejoined(plain) == tidy(plain) }
}

test "a list has the same words as a passage of that text" (source: Text) {
  plain = unicode.split_where(source, c => is_mark(c)).join(" ")
  expect words_in(source) == texts(plain)
}

type Marking = unmarked | brackets | braces
type Marked = List<(Marking, Separator)> where it.size <= 8

table Separator | text: Str {
  space         | " "
  comma         | ", "
  hyphen        | "-"
  apostrophe    | "’"
  turned        | "‘"
  middle_dot    | "·"
  dot           | "."
  dash          | "--"
  quotation     | " '"
}

test "marks never change what the words are" (pieces: Marked) {
  var plain = "", source = ""
  for (marking, separator) in pieces {
    plain.add("ab" + separator.text)
    source.add(match marking {
      :unmarked => "ab"
      :brackets => "[ab]"
      :braces => `{ab|cd}`
    })

    source.add(separator.text)
  }

  expect texts(source) == texts(plain) and rejoined(source) == rejoined(plain)
}

test "any text is read or refused" (source: Text) {
  parsed = parse(source) catch _ { return }
  expect parsed.words.all(word => not word.text.is_empty())
}

// A / is where a typesetter might break the word.
table Breakable | text: Str {
  name          | "Bir/ming/ham"
  hyphenated    | "Ki-/moon"
  typeset       | "Jean‐/Luc"
  possessive    | "O’/Neil/’s"
  greek         | "Αθή/να"
  accented      | "Jose\u{301}/phi/ne"
  catalan       | "Mar/cel·lí"
  address       | "bbc./co./uk"
  bracketed     | "[bell ho/oks]"
  part_marked   | "[York]-/ba/sed"
  braced        | `{co/lour|co/lor}`
  part_braced   | `well-/{known|read}`
  end           | "end."
}

table Break | text: Str {
  unbroken  | ""
  line      | "\n"
  windows   | "\r\n"
  padded    | " \n\t "
  page      | "\n\u{c}"
  separator | "\u{2028}"
  space     | "\u{200b}"
  no_break  | "\u{2060}"
}

type Broken = List<(Breakable, Break)> where it.size <= 6

fn keys_of(text: Prose) -> List<Word> {
  text.words.map(word => Word {
    ..word,
    alternatives: word.alternatives.map(other => spelling.key(other)),
  })
}

test "how its lines are broken changes nothing about a text" (pieces: Broken) {
  plain = pieces.map(((word, _)) => word.text.replace("/", "")).join(" ")
  broken = pieces.map(((word, way)) => {
    soft = if way is :space | :no_break { "" } else { "\u{ad}" }
    word.text
      .replace("-/", "-{way.text}")
      .replace("‐/", "‐{way.text}")
      .replace("/", soft + way.text)
  })

  expect keys_of(parse(broken.join(" "))) == keys_of(parse(plain))
}
