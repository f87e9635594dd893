fn gaps_of(words: [Word]) -> List<Gap> {
  cut(words, protection.kinds(words, protection.Rules {}), protection.opening_size(words))
}

fn shown(source: Str) -> Text {
  parsed = prose.parse(source)
  var texts = parsed.words.map(word => word.text)
  for gap in gaps_of(parsed.words) {
    texts[gap.position] = gap.stem + "_".repeat(gap.missing_letters())
  }

  var text = ""
  for at, word in parsed.words { text.add(word.before + texts[at]) }
  text + parsed.tail
}

test "every second word after the opening sentence loses its second half" {
  expect shown("Tom has a little dog. The dog is very small, and it sleeps all day.")
    == "Tom has a little dog. The d__ is ve__ small, a__ it sle___ all d__."
}

test "a cut that falls on a protected word moves to the next word" {
  expect shown("It rained. We met Anna at noon with 12 friends and a tall man.")
    == "It rained. We m__ Anna a_ noon wi__ 12 fri____ and a ta__ man."
  expect shown("Look. Then Anna Lee waved twenty times.")
    == "Look. Then Anna Lee wa___ twenty ti___."
}

test "a letter is never parted from its accent" {
  expect shown("Oui. Un e\u{301}te\u{301} très x\u{301}y\u{301}") == "Oui. Un é__ très x\u{301}_"
}

test "a text of one sentence has no gaps" {
  expect gaps_of(prose.parse(each("", "Only one sentence is here.")).words).is_empty()
}

test "an ending is right if it spells the word or an alternative" {
  gap = Gap {
    position: 0,
    stem: "col",
    word: "colour",
    alternatives: ["color", "colouring", "hue"],
  }

  expect gap.accepts(each("our", "OUR", "or", "ouring", "colour", "hue"))
  expect not gap.accepts(each("", "ou", "ours", "óur", "ue"))
}

test "any keyboard's apostrophes and accents will do" {
  expect Gap { position: 0, stem: "do", word: "don’t" }.accepts("n't")
  expect Gap { position: 0, stem: "ca", word: "café" }.accepts("fe\u{301}")
  expect Gap { position: 0, stem: "κα", word: "καλός" }.accepts("ΛΌΣ")
}

// Returns the first gap of a text that has these words after its opening sentence.
fn gap_in(source: Str) -> Gap { gaps_of(prose.parse("Look. The {source}").words)[0] }

test "a ligature from a PDF is the letters that it stands for" {
  expect gap_in("bene\u{fb01}t").accepts("efit")
  expect shown("Look. The \u{fb01}ve bene\u{fb01}t") == "Look. The five ben____"
}

test "a word is right as the student's keyboard writes it" {
  (word, typed) = each(
    ("пам\u{2bc}ять", "'ять"),
    ("don't", "n´t"),
    ("garden", "ｄｅｎ"),
    ("garden", "den\u{200b}"),
    ("kapı", "PI"),
    ("gibi", "Bİ"),
  )
  expect gap_in(word).accepts(typed)
}

// Each row has the ways to write one thing, and no two rows are the same thing.
table Sign   | in_text: Str             | typed: Str {
  fi         | "fi \u{fb01}"            | "fi FI Fİ \u{fb01} ｆｉ"
  ffl        | "ffl \u{fb04} \u{fb00}l" | "ffl FFL"
  plain_e    | "e"                      | "e E ｅ e\u{200b} \u{feff}e"
  acute_e    | "é e\u{301}"             | "é É E\u{301}"
  apostrophe | "' ’ \u{2bc} \u{2bb}"    | "' ’ ‘ ´ ` \u{2bc}"
  hyphen     | "- ‐ ‑"                  | "- ‐ ‑ －"
  dotted_i   | "i"                      | "i İ"
  dotless_i  | "ı"                      | "ı"
}

test "however a sign is written and typed, it's right for itself and for no other" {
  (in_text, typed) = (each(Sign.all), each(Sign.all))
  for written in in_text.in_text.words() {
    gap = gap_in("abcdef{written}s")
    ending = "abcdef"[gap.stem.size..]
    for keys in typed.typed.words() { expect gap.accepts("{ending}{keys}s") == (in_text == typed) }
  }
}

test "whatever the words, a gap shows some letters, hides some, and takes its answers" (
  spellings: List<(Text, Text)>,
) {
  var words = prose.parse("Look. Here").words
  for (source, alternative) in spellings {
    parsed = prose.parse(source) catch _ { continue }
    for word in parsed.words { words.push(Word { ..word, alternatives: [alternative] }) }
  }

  for gap in gaps_of(words) {
    ending = gap.word.strip_prefix(gap.stem) else panic("the stem isn't the word's start")
    expect not gap.stem.is_empty() and ending.char_count() >= gap.missing_letters() > 0
    expect gap.accepts(ending) and gap.accepts(gap.alternatives[0])
  }
}

test "an answer is the letters shown and then those typed, unless they were typed again" {
  (stem, typed, expected) = each(
    ("pass", "book", "passbook"),
    ("pass", "PASSBOOK", "passbook"),
    ("pass", "pas", "passpas"),
    ("in", "in", "in"),
    ("Ha", "hand", "hand"),
    ("l’", "L'AN", "l'an"),
    ("e", "\u{301}tait", "était"),
    ("e", "e\u{301}", "eé"),
    ("क", "कि", "ककि"),
    ("kı", "KIRIK", "kırık"),
    ("ke", "Dİ", "kedi"),
  )
  expect spelling.lower(Gap { position: 0, stem, word: "" }.whole_word(typed)) == expected
}

test "whatever was typed is right once its whole word is an alternative" (typed: Text) {
  gap = Gap { position: 0, stem: each("pa", "kı", "İs", "I", "πόσ"), word: "" }
  expect Gap { ..gap, alternatives: [spelling.lower(gap.whole_word(typed))] }.accepts(typed)
}

test "a name or a word is one word with ‘, ´ or · in it" {
  source = "We flew west. On O‘ahu we met Ulug‘bek and Ka´ena. They don´t like rain."
  expect shown(source) == "We flew west. On O‘ahu w_ met Ulug‘bek a__ Ka´ena. They do___ like ra__."
  for at, gap in gaps_of(prose.parse(source).words) {
    expect gap.accepts(["e", "nd", "n't", "in"][at])
  }

  catalan = prose.parse("Som a Barcelona. El Marcel·lí té una col·lecció al Paral·lel avui.")
  expect gaps_of(catalan.words).map(gap => gap.word) == ["té", "col·lecció", "avui"]
}

test "a word that was broken across lines, or has an invisible space in it, is one word" {
  expect shown("We met today. In Bir\u{ad}\nmingham we saw Ban Ki-\nmoon again.")
    == "We met today. In Birmingham w_ saw Ban Ki-moon ag___."
  expect shown("We met today. In Man{each("\u{200b}", "\u{2060}")}chester it rained.")
    == "We met today. In Manchester i_ rained."
  expect shown("We met today. A well-\nknown man came in.")
    == "We met today. A well-_____ man ca__ in."
}
