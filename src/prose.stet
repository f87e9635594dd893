// Splits a teacher's text into words, and reads her two kinds of mark: [square brackets] around
// what must stay whole, and {word|alternative} for the other answers that she accepts.
import unicode

pub type Bracket = outside | first_word | later_word

pub data Word {
  // The spaces and punctuation since the word before.
  before: Text,
  text: Text,
  alternatives: List<Text> = [],
  bracket: Bracket = :outside,
}

// `tail` is whatever follows the last word.
pub data Prose { words: List<Word>, tail: Text }

pub table Mistake     | message: Str {
  unclosed_bracket    | "a [ has no ] after it"
  unclosed_brace      | "a \{ has no } after it"
  unopened            | "a ] or a } has nothing to close"
  not_whole_word      | "braces go around one whole word, as in \{colour|color}"
  invalid_alternative | "each alternative has to be one word, with no spaces"
}

// `near` is the text from the mistake on, shortened, so that the teacher can find it.
pub data InvalidMarkup { mistake: Mistake, near: Text }

fn invalid(mistake: Mistake, rest: Str) -> InvalidMarkup {
  InvalidMarkup { mistake, near: with_spaces(rest.cut('\n').0.first_chars(30)) }
}

pub fn parse(source: Str) -> Prose {
  parse_tidied(tidy(source), (_, _) => {})
}

// Where a word is in a tidied text, with its braces. If it has marks inside, each part has a span.
pub data Span { start: Size, end: Size }

// `on_span` is given each word's position, with each of its spans.
pub fn parse_tidied(text: Str, on_span: fn(Size, Span)) -> Prose {
  var words = List<Word>(), before = "", rest = text[..], bracket = Bracket.outside
  var unclosed = InvalidMarkup { mistake: :unclosed_bracket, near: "" }
  loop {
    (between, next) = unicode.split_prefix_where(rest, c => not is_word_char(c) and not is_mark(c))
    before.add(between)
    rest = next
    match rest.get(0) else break {
      '[' => {
        if bracket is not :outside { fail unclosed }
        unclosed = invalid(:unclosed_bracket, rest)
        bracket = :first_word
        rest = rest[1..]
      }
      ']' if bracket is not :outside => {
        bracket = :outside
        rest = rest[1..]
      }
      ']' | '}' => fail invalid(:unopened, rest)
      else => {
        is_attached = before.is_empty() and not words.is_empty()
        (spellings, size) = read_spellings(rest, is_attached)
        add_word(edit words, Word {
          before: replace(edit before, ""),
          text: without_breaks(spellings[0]),
          alternatives: spellings[1..].map(other => other.replace(line_break, "")),
          bracket,
        })

        start = text.size - rest.size
        on_span(words.size - 1, Span { start, end: start + size })
        if bracket is :first_word { bracket = :later_word }
        rest = rest[size..]
      }
    }
  }

  if bracket is not :outside { fail unclosed }
  Prose { words, tail: with_spaces(before) }
}

// A mark may go around just a part of a word, as in "[York]-based" or "well-{known|read}".
fn add_word(edit words: List<Word>, take word: Word) {
  if not (words.last() is some(last) and joins(last.text, word.before, word.text)) {
    return words.push(Word { ..word, before: with_spaces(word.before) })
  }

  edit start = words[words.size - 1]
  joint = without_breaks(word.before)
  var spellings = List<Text>()
  for left in start.spellings() {
    for right in word.spellings() { spellings.push(left + joint + right) }
  }

  start.text = spellings.remove(0)
  start.alternatives = spellings
  if start.bracket is :outside { start.bracket = word.bracket }
}

pub fn Word.spellings(self) -> List<Text> { [@text] + @alternatives }

// Reads the word that `rest` starts with. Returns it and then its alternatives, and the number of
// bytes that they took up.
fn read_spellings(rest: Str, is_attached: Bool) -> (List<Text>, Size) {
  braced = rest.strip_prefix("\{") else {
    size = word_size(rest)
    return ([rest[..size]], size)
  }

  (inside, some(after)) = braced.cut('}') else fail invalid(:unclosed_brace, rest)
  if inside.has('{') { fail invalid(:unclosed_brace, rest) }

  spellings: List<Text> = inside.split('|')
    .map(spelling => Text(unicode.trim_where(spelling, c => c.is_space() or c == '\u{ad}')))
  is_one_word = not spellings[0].is_empty() and word_size(spellings[0]) == spellings[0].size
  if not is_one_word or is_attached or word_size(after) > 0 { fail invalid(:not_whole_word, rest) }

  // Space moves to the next gap, so a student couldn't type an alternative that has one.
  if spellings.any(spelling => unicode.words(spelling).size != 1 or spelling.has_controls()) {
    fail invalid(:invalid_alternative, rest)
  }

  (spellings, inside.size + 2)
}

// Returns the size of the word that `text` starts with. "don't", "well-known" and "3.5" are each
// one word.
fn word_size(text: Str) -> Size {
  var size = unicode.split_prefix_where(text, c => is_word_char(c)).0.size
  while size > 0 {
    (between, rest) = unicode.split_prefix_where(text[size..], c => may_join(c))
    next = unicode.split_prefix_where(rest, c => is_word_char(c)).0
    if next.is_empty() or not joins(text[..size], between, next) { break }
    size += between.size + next.size
  }

  size
}

// Returns whether `left` and `right` are one word, with this between them.
fn joins(left: Str, between: Str, right: Str) -> Bool {
  if between.is_empty() or not between.chars.all(c => may_join(c)) { return false }

  // Thai and Khmer have zero-width spaces between their words.
  sides = edges(left, right)
  if between.chars.any(c => is_zero_width(c)) and sides.any(c => is_caseless(c)) { return false }

  match between.char_list().filter(c => not is_invisible(c)) {
    [] => true

    // Catalan has it in "col·lecció".
    ['·'] => sides.all(c => unicode.is_letter(c))

    // An address goes on after a break, and a sentence ends at one.
    ['.'] => between == "." or not right.first_chars(1).chars.any(c => unicode.is_upper(c))
    [_] => true
    else => false
  }
}

// Unicode gives Georgian capitals, but its names don't have them.
fn is_caseless(c: Char) -> Bool {
  unicode.category(c) is :other_letter or unicode.script(c) is :georgian
}

// Returns the last character of `left` and the first of `right`, apart from accents.
fn edges(left: Str, right: Str) -> List<Char> {
  bare = unicode.split_suffix_where(left, c => is_accent(c)).0
  bare.last_bytes(4).char_list().last_items(1) + right.first_chars(1).char_list()
}

// Returns the words of a list, found as they are in a passage. Marks mean nothing here.
pub fn words_in(list: Str) -> List<Text> {
  text = tidy(list)
  var words = List<Text>(), rest = text[..]
  loop {
    rest = unicode.split_prefix_where(rest, c => not is_word_char(c)).1
    if rest.is_empty() { return words }
    size = word_size(rest)
    words.push(without_breaks(rest[..size]))
    rest = rest[size..]
  }
}

// Splits a word where it's joined, so "twenty-one" has two parts.
pub fn parts(word: Str) -> List<Text> {
  unicode
    .split_where(word, c => is_joiner(c) or is_apostrophe(c))
    .filter(part => not part.is_empty())
    .map(part => Text(part))
}

fn is_mark(c: Char) -> Bool { c is '[' | ']' | '{' | '}' }

fn may_join(c: Char) -> Bool { is_joiner(c) or c == '·' or is_invisible(c) }

// Persian and the scripts of India have the last two, which are invisible, inside their words.
fn is_joiner(c: Char) -> Bool {
  (is_apostrophe(c) and not unicode.is_letter(c))
    or is_hyphen(c)
    or c is '.' | '\u{200c}' | '\u{200d}'
}

// Unicode counts the last two as letters, so a word can begin or end with one.
fn is_apostrophe(c: Char) -> Bool {
  c is '\'' | '’' | '‘' | '´' | '`' | '＇' | '\u{2bb}' | '\u{2bc}'
}

fn is_hyphen(c: Char) -> Bool { c is '-' | '‐' | '‑' }

pub fn is_invisible(c: Char) -> Bool { c == '\u{ad}' or is_zero_width(c) }

fn is_zero_width(c: Char) -> Bool { c is '\u{200b}' | '\u{2060}' }

fn is_word_char(c: Char) -> Bool { unicode.is_letter(c) or is_numeral(c) or is_accent(c) }

fn is_accent(c: Char) -> Bool {
  unicode.category(c) is :nonspacing_mark | :spacing_mark | :enclosing_mark
}

pub fn is_numeral(c: Char) -> Bool {
  unicode.category(c) is :decimal_number | :letter_number | :other_number
}

// Joins the lines of each paragraph, since the screen has its own width, and undoes the soft
// hyphens and ligatures that come with text from a word processor. A line that ends in a hyphen of
// either kind is joined by `line_break`, and not by a space.
pub fn tidy(source: Str) -> Text {
  text = unicode.nfc(without_ligatures(with_marked_breaks(source)))
  var tidied = "", is_new_paragraph = false
  for line in text.lines() {
    pieces = unicode.words(line)
    if pieces.is_empty() {
      is_new_paragraph = true
      continue
    }

    if not tidied.is_empty() {
      tidied.add(if is_new_paragraph { "\n\n" } else { " " })
    }

    tidied.add(pieces.join(" "))
    is_new_paragraph = false
  }

  tidied
}

// In a tidied text, this is a line break that may be inside a word. It's the only soft hyphen left.
const line_break = "\u{ad}"

fn with_marked_breaks(source: Str) -> Text {
  var text = "", rest = source
  while not rest.is_empty() {
    (printed, after) = unicode.split_prefix_where(rest, c => not is_blank(c))
    (blank, next) = unicode.split_prefix_where(after, c => is_blank(c))
    text.add(printed)
    if not next.is_empty() and is_hyphenated(printed, blank) {
      text.add(Text.from_chars(blank.char_list().filter(c => is_zero_width(c))) + line_break)
    } else {
      text.add(blank.replace("\u{ad}", ""))
    }

    rest = next
  }

  text
}

fn is_blank(c: Char) -> Bool { c.is_space() or is_invisible(c) }

// Returns whether `blank` has one line break, after a hyphen. Two would make a blank line.
fn is_hyphenated(printed: Str, blank: Str) -> Bool {
  has_hyphen = not unicode.split_suffix_where(printed, c => is_hyphen(c)).1.is_empty()
    or unicode.split_prefix_where(blank, c => is_invisible(c)).0.contains("\u{ad}")
  has_hyphen
    and not printed.is_empty()
    and not blank.contains("\u{2029}")
    and blank.replace("\r\n", "\n").char_list().count(c => is_line_end(c)) == 1
}

fn is_line_end(c: Char) -> Bool { c is '\n' | '\r' | '\u{b}' | '\u{85}' | '\u{2028}' }

// Between words, a line break is a space.
fn with_spaces(between: Str) -> Text { between.replace(line_break, " ") }

fn without_breaks(word: Str) -> Text {
  if not word.chars.any(c => is_invisible(c)) { return word }
  unicode.nfc(unicode.split_where(word, c => is_invisible(c)).join(""))
}

// Text from a PDF may have one character for "fi" or "ffl".
fn without_ligatures(text: Str) -> Text {
  var plain = ""
  for c in text.chars {
    if c is '\u{fb00}'..='\u{fb06}' { plain.add(unicode.nfkc("{c}")) } else { plain.push_char(c) }
  }

  plain
}

// Two spellings are the same word if they have the same key. Case, width, stray invisible
// characters and the shape of an apostrophe or a hyphen don't matter. Accents do.
pub fn key(spelling: Str) -> Text {
  var plain = ""
  for c in spelling.chars {
    if is_apostrophe(c) {
      plain.push('\'')
    } else if is_hyphen(c) {
      plain.push('-')
    } else if not is_stray(c) {
      plain.push_char(c)
    }
  }

  unicode.nfc(unicode.lower(unicode.nfkc(plain)))
}

// Such a character can't be seen and is no part of a spelling, but may come with a paste.
pub fn is_stray(c: Char) -> Bool { unicode.is_default_ignorable(c) and not is_joiner(c) }

// No key can do this alone, since I is the capital of i in English, and of ı in Turkish.
pub fn is_same_word(a: Str, b: Str) -> Bool { key(a) == key(b) or turkish_key(a) == turkish_key(b) }

fn turkish_key(spelling: Str) -> Text { key(with_turkish_i(spelling)) }

pub fn with_turkish_i(spelling: Str) -> Text { spelling.replace("I", "ı").replace("İ", "i") }

// In Turkish, I is the capital of ı, and İ is the capital of i. This makes their keys all one.
pub fn with_plain_i(key: Str) -> Text { key.replace("ı", "i").replace("i\u{307}", "i") }

// Returns whether more typing could turn `start` into the word. Accents are left out, since they
// can be typed after their letter, and in any order.
pub fn may_begin(start: Str, word: Str) -> Bool { bare_key(word).starts_with(bare_key(start)) }

fn bare_key(spelling: Str) -> Text {
  // Folding makes a final ς the σ that it becomes when the word goes on.
  chars = unicode.nfd(unicode.fold_simple(key(spelling))).replace("ı", "i").char_list()
  Text.from_chars(chars.filter(c => unicode.category(c) is not :nonspacing_mark))
}

// Puts `start` before the spelling, unless it already begins with those letters.
pub fn with_start(spelling: Str, start: Str) -> Text {
  if has_first_letters(key(spelling), key(start)) { return spelling }
  if begins_with(spelling, start) { with_turkish_i(spelling) } else { start + spelling }
}

pub fn begins_with(spelling: Str, start: Str) -> Bool {
  has_first_letters(key(spelling), key(start))
    or has_first_letters(turkish_key(spelling), turkish_key(start))
}

fn has_first_letters(text: Str, letters: Str) -> Bool {
  unicode.first_graphemes(text, unicode.grapheme_count(letters)) == letters
}

// Returns the same word, in lower case.
pub fn lower(spelling: Str) -> Text {
  is_turkish = spelling.chars.any(c => c is 'ı' | 'İ')
  unicode.nfc(unicode.lower(if is_turkish { with_turkish_i(spelling) } else { Text(spelling) }))
}
