fn written(source: Str, position: Size, answer: Str) -> Text? {
  add_alternative(source, prose.parse(source), position, answer)?.source
}

test "an answer becomes its own word's last alternative" {
  expect written("grey, grey, grey.", 1, "green") == `grey, {grey|green}, grey.`
  expect written(`a {grey|gray} hat`, 1, "green") == `a {grey|gray|green} hat`
  expect written("\{ grey |\r\n gray }", 0, "green") == "\{ grey |\r\n gray |green}"
  expect written("[bell hooks]", 0, "ball") == `[{bell|ball} hooks]`
}

test "what a word processor left stays, both in the word and around it" {
  expect written("\r\n ﬁrst\u{a0} e\u{301}te\u{301}\r\n\r\n\tof\u{ad}ﬁce\u{301}  \r\n", 2, "offer")
    == "\r\n ﬁrst\u{a0} e\u{301}te\u{301}\r\n\r\n\t\{of\u{ad}ﬁce\u{301}|offer}  \r\n"
}

test "a word with marks inside it is written out whole, and gains just the one alternative" {
  (source, expected) = each(
    (`A well-{known|read} man`, `A {well-known|well-read|x} man`),
    (`A {a|b}-{c|d}.`, `A {a-c|a-d|b-c|b-d|x}.`),
    (`A [York]-based man`, `A [{York-based|x}] man`),
    (`[New York]-based man`, `[New {York-based|x}] man`),
    (`An ex-[New York] man`, `An [{ex-New|x} York] man`),
    (`[A b]-[c d]`, `[A {b-c|x} d]`),
  )
  expect written(source, 1, "x") == expected
}

test "an answer that wouldn't read back as one alternative is refused" {
  source = each("It was so", `It {was|were} so`)
  expect written(source, 1, each("wa|b", `wa{`, "wa}", `w}-{a`, `w},{a`, "w a", "")) is none
  expect written(source, 1, each("wa[", "wa]", "wa,b")) is not none
  expect written("[un]happy", 1, "hardy") is none
}

table Piece  | text: Str {
  plain      | "ab"
  braced     | `{ab| c[d }`
  bracketed  | "[ab cd]"
  decomposed | "α\u{301}e\u{323}\u{302}"
  jamo       | "\u{1112}\u{1161}\u{11ab}"
  processed  | "ﬁ\u{ad}ﬃ"
  broken     | "a\u{ad} \r\nb\u{200b}c"
}

table Separator | text: Str {
  space         | " "
  hyphen        | "-"
  line          | " \r\n\t"
  hyphen_line   | "-\n"
  dash_line     | " -\n"
  paragraph     | ".\n \n\n"
  soft_hyphens  | "\u{ad} \u{ad} \u{ad}"
  unequal       | " =\u{338}"
}

type Pieces = List<(Piece, Separator)> where it.size <= 6

test "any word can be given an alternative, and what's between the words stays" (pieces: Pieces) {
  source = pieces.map(((piece, separator)) => piece.text + separator.text).join("")
  for position in 0..prose.parse(source).words.size {
    var expected = prose.parse(source)
    expected.words[position].alternatives.push("zz")
    amended = written(source, position, "zz") else panic("it was refused")
    expect prose.parse(amended) == expected

    (head, some(tail)) = amended.cut_text("|zz}") else panic("it isn't there")
    (before, some(inside)) = head.cut_last('{') else panic("it has no brace")
    expect source.starts_with(before.trim_suffix("[")) and source.ends_with(tail.trim_prefix("]"))
    if not inside.has('-') {
      expect source == "{before}{inside}{tail}" or source == "{before}\{{inside}}{tail}"
    }
  }
}

test "any answer is refused, or is added and changes nothing else" (source: Text, answer: Text) {
  var expected = prose.parse("{source}, was") catch _ { return }
  position = expected.words.size - 1
  amended = written("{source}, was", position, answer) else return
  expected.words[position].alternatives.push(repair.tidy(answer))
  expect prose.parse(amended) == expected and amended.starts_with("{source}, \{was|")
}
