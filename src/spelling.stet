// Compares spellings, so that a word is the same however a keyboard or a text writes it.
import unicode
import ./characters { is_apostrophe, is_hyphen, is_joiner }

// Two spellings are the same word if they have the same key. Case, width, stray invisible
// characters and the shape of an apostrophe or a hyphen don't matter. Accents do.
pub fn key(spelling: Str) -> Text {
  var plain = ""
  for c in spelling.chars {
    if is_apostrophe(c) {
      plain.push('\'')
    } else if is_hyphen(c) {
      plain.push('-')
    } else if not ignores(c) {
      plain.push_char(c)
    }
  }

  unicode.nfc(unicode.lower(unicode.nfkc(plain)))
}

// A spelling leaves out every character that can't be seen, such as a direction mark that came with
// a paste, except for the joiners that some scripts spell with.
pub fn ignores(c: Char) -> Bool { unicode.is_default_ignorable(c) and not is_joiner(c) }

// No key can do this alone, since I is the capital of i in English, and of ı in Turkish.
pub fn is_same_word(a: Str, b: Str) -> Bool { key(a) == key(b) or turkish_key(a) == turkish_key(b) }

fn turkish_key(spelling: Str) -> Text { key(with_turkish_i(spelling)) }

pub fn with_turkish_i(spelling: Str) -> Text { spelling.replace("I", "ı").replace("İ", "i") }

// In Turkish, I is the capital of ı, and İ is the capital of i. This makes their keys all one.
pub fn with_plain_i(key: Str) -> Text { key.replace("ı", "i").replace("i\u{307}", "i") }

// Returns whether more typing could turn `start` into the word. Accents are left out, since they
// can be typed after their letter, and in any order.
pub fn may_begin(start: Str, word: Str) -> Bool { bare_key(word).starts_with(bare_key(start)) }

fn bare_key(spelling: Str) -> Text {
  // Folding makes a final ς the σ that it becomes when the word goes on.
  chars = unicode.nfd(unicode.fold_simple(key(spelling))).replace("ı", "i").char_list()
  Text.from_chars(chars.filter(c => unicode.category(c) is not :nonspacing_mark))
}

// Puts `start` before the spelling, unless it already begins with those letters.
pub fn with_start(spelling: Str, start: Str) -> Text {
  if has_first_letters(key(spelling), key(start)) { return spelling }
  if begins_with(spelling, start) { with_turkish_i(spelling) } else { start + spelling }
}

pub fn begins_with(spelling: Str, start: Str) -> Bool {
  has_first_letters(key(spelling), key(start))
    or has_first_letters(turkish_key(spelling), turkish_key(start))
}

fn has_first_letters(text: Str, letters: Str) -> Bool {
  unicode.first_graphemes(text, unicode.grapheme_count(letters)) == letters
}

// Returns the same word, in lower case.
pub fn lower(spelling: Str) -> Text {
  is_turkish = spelling.chars.any(c => c is 'ı' | 'İ')
  unicode.nfc(unicode.lower(if is_turkish { with_turkish_i(spelling) } else { Text(spelling) }))
}
