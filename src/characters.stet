// The kinds of character that words are made of.
import unicode

pub fn is_word_char(c: Char) -> Bool { unicode.is_letter(c) or is_numeral(c) or is_accent(c) }

pub fn is_accent(c: Char) -> Bool {
  unicode.category(c) is :nonspacing_mark | :spacing_mark | :enclosing_mark
}

pub fn is_numeral(c: Char) -> Bool {
  unicode.category(c) is :decimal_number | :letter_number | :other_number
}

// Unicode gives Georgian capitals, but its names don't have them.
pub fn is_caseless(c: Char) -> Bool {
  unicode.category(c) is :other_letter or unicode.script(c) is :georgian
}

// Persian and the scripts of India have the last two, which are invisible, inside their words.
pub fn is_joiner(c: Char) -> Bool {
  (is_apostrophe(c) and not unicode.is_letter(c))
    or is_hyphen(c)
    or c is '.' | '\u{200c}' | '\u{200d}'
}

// Unicode counts the last two as letters, so a word can begin or end with one.
pub fn is_apostrophe(c: Char) -> Bool {
  c is '\'' | '’' | '‘' | '´' | '`' | '＇' | '\u{2bb}' | '\u{2bc}'
}

pub fn is_hyphen(c: Char) -> Bool { c is '-' | '‐' | '‑' }
