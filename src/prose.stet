// Splits a teacher's text into words, and reads her two kinds of mark: [square brackets] around
// what must stay whole, and {word|alternative} for the other answers that she accepts.
import unicode
import ./characters { is_accent, is_apostrophe, is_caseless, is_joiner, is_word_char }
import ./repair {
  is_break, is_zero_width_space, line_break, line_break_text, tidy, with_spaces, without_breaks,
}

pub type Bracket = outside | first_word | later_word

pub data Word {
  // The spaces and punctuation since the word before.
  before: Text,
  text: Text,
  alternatives: List<Text> = [],
  bracket: Bracket = :outside,
}

// `tail` is whatever follows the last word.
pub data Prose { words: List<Word>, tail: Text }

pub table Mistake     | message: Str {
  unclosed_bracket    | "a [ has no ] after it"
  unclosed_brace      | "a \{ has no } after it"
  unopened            | "a ] or a } has nothing to close"
  not_whole_word      | "braces go around one whole word, as in \{colour|color}"
  invalid_alternative | "each alternative has to be one word, with no spaces"
}

// `near` is the text from the mistake on, shortened, so that the teacher can find it.
pub data InvalidMarkup { mistake: Mistake, near: Text }

fn invalid(mistake: Mistake, rest: Str) -> InvalidMarkup {
  InvalidMarkup { mistake, near: with_spaces(rest.cut('\n').0.first_chars(30)) }
}

pub fn parse(source: Str) -> Prose {
  parse_tidied(tidy(source), (_, _) => {})
}

// Where a word is in a tidied text, with its braces. If it has marks inside, each part has a span.
pub data Span { start: Size, end: Size }

// `on_span` is given each word's position, with each of its spans.
pub fn parse_tidied(text: Str, on_span: fn(Size, Span)) -> Prose {
  var words = List<Word>(), before = "", rest = text[..], bracket = Bracket.outside
  var unclosed = InvalidMarkup { mistake: :unclosed_bracket, near: "" }
  loop {
    (between, next) = unicode.split_prefix_where(rest, c => not is_word_char(c) and not is_mark(c))
    before.add(between)
    rest = next
    match rest.get(0) else break {
      '[' => {
        if bracket is not :outside { fail unclosed }
        unclosed = invalid(:unclosed_bracket, rest)
        bracket = :first_word
        rest = rest[1..]
      }
      ']' if bracket is not :outside => {
        bracket = :outside
        rest = rest[1..]
      }
      ']' | '}' => fail invalid(:unopened, rest)
      else => {
        is_attached = before.is_empty() and not words.is_empty()
        (spellings, size) = read_spellings(rest, is_attached)
        add_word(edit words, Word {
          before: replace(edit before, ""),
          text: without_breaks(spellings[0]),
          alternatives: spellings[1..].map(other => other.replace(line_break_text, "")),
          bracket,
        })

        start = text.size - rest.size
        on_span(words.size - 1, Span { start, end: start + size })
        if bracket is :first_word { bracket = :later_word }
        rest = rest[size..]
      }
    }
  }

  if bracket is not :outside { fail unclosed }
  Prose { words, tail: with_spaces(before) }
}

// A mark may go around just a part of a word, as in "[York]-based" or "well-{known|read}".
fn add_word(edit words: List<Word>, take word: Word) {
  if not (words.last() is some(last) and joins(last.text, word.before, word.text)) {
    return words.push(Word { ..word, before: with_spaces(word.before) })
  }

  edit start = words[words.size - 1]
  joint = without_breaks(word.before)
  var spellings = List<Text>()
  for left in start.spellings() {
    for right in word.spellings() { spellings.push(left + joint + right) }
  }

  start.text = spellings.remove(0)
  start.alternatives = spellings
  if start.bracket is :outside { start.bracket = word.bracket }
}

pub fn Word.spellings(self) -> List<Text> { [@text] + @alternatives }

// Reads the word that `rest` starts with. Returns it and then its alternatives, and the number of
// bytes that they took up.
fn read_spellings(rest: Str, is_attached: Bool) -> (List<Text>, Size) {
  braced = rest.strip_prefix("\{") else {
    size = word_size(rest)
    return ([rest[..size]], size)
  }

  (inside, some(after)) = braced.cut('}') else fail invalid(:unclosed_brace, rest)
  if inside.has('{') { fail invalid(:unclosed_brace, rest) }

  spellings: List<Text> = inside.split('|')
    .map(spelling => Text(unicode.trim_where(spelling, c => c.is_space() or c == line_break)))
  is_one_word = not spellings[0].is_empty() and word_size(spellings[0]) == spellings[0].size
  if not is_one_word or is_attached or word_size(after) > 0 { fail invalid(:not_whole_word, rest) }

  // Space moves to the next gap, so a student couldn't type an alternative that has one.
  if spellings.any(spelling => unicode.words(spelling).size != 1 or spelling.has_controls()) {
    fail invalid(:invalid_alternative, rest)
  }

  (spellings, inside.size + 2)
}

// Returns the size of the word that `text` starts with. "don't", "well-known" and "3.5" are each
// one word.
fn word_size(text: Str) -> Size {
  var size = unicode.split_prefix_where(text, c => is_word_char(c)).0.size
  while size > 0 {
    (between, rest) = unicode.split_prefix_where(text[size..], c => may_join(c))
    next = unicode.split_prefix_where(rest, c => is_word_char(c)).0
    if next.is_empty() or not joins(text[..size], between, next) { break }
    size += between.size + next.size
  }

  size
}

// Returns whether `left` and `right` are one word, with this between them.
fn joins(left: Str, between: Str, right: Str) -> Bool {
  if between.is_empty() or not between.chars.all(c => may_join(c)) { return false }

  // Thai and Khmer have zero-width spaces between their words.
  sides = edges(left, right)
  if between.chars.any(c => is_zero_width_space(c)) and sides.any(c => is_caseless(c)) {
    return false
  }

  match between.char_list().filter(c => not is_break(c)) {
    [] => true

    // Catalan has it in "col·lecció".
    ['·'] => sides.all(c => unicode.is_letter(c))

    // An address goes on after a break, and a sentence ends at one.
    ['.'] => between == "." or not right.first_chars(1).chars.any(c => unicode.is_upper(c))
    [_] => true
    else => false
  }
}

// Returns the last character of `left` and the first of `right`, apart from accents.
fn edges(left: Str, right: Str) -> List<Char> {
  bare = unicode.split_suffix_where(left, c => is_accent(c)).0
  bare.last_bytes(4).char_list().last_items(1) + right.first_chars(1).char_list()
}

// Returns the words of a list, found as they are in a passage. Marks mean nothing here.
pub fn words_in(list: Str) -> List<Text> {
  text = tidy(list)
  var words = List<Text>(), rest = text[..]
  loop {
    rest = unicode.split_prefix_where(rest, c => not is_word_char(c)).1
    if rest.is_empty() { return words }
    size = word_size(rest)
    words.push(without_breaks(rest[..size]))
    rest = rest[size..]
  }
}

// Splits a word where it's joined, so "twenty-one" has two parts.
pub fn parts(word: Str) -> List<Text> {
  unicode
    .split_where(word, c => is_joiner(c) or is_apostrophe(c))
    .filter(part => not part.is_empty())
    .map(part => Text(part))
}

fn is_mark(c: Char) -> Bool { c is '[' | ']' | '{' | '}' }

fn may_join(c: Char) -> Bool { is_joiner(c) or c == '·' or is_break(c) }
