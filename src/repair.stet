// Repairs text that came from a PDF or a word processor, before its words are found.
import unicode
import ./characters { is_hyphen }

// In a teacher's file, this is where a word may be hyphenated.
const soft_hyphen: Char = '\u{ad}'
const soft_hyphen_text: Text = "{soft_hyphen}"

// In a tidied text, this is where a line ended after a hyphen, and so perhaps inside a word. It can
// borrow the soft hyphen's code, since `tidy` takes out all of the real ones.
pub const line_break: Char = soft_hyphen
pub const line_break_text: Text = "{line_break}"

pub fn is_zero_width_space(c: Char) -> Bool { c is '\u{200b}' | '\u{2060}' }

// In a tidied text, these can be inside a word without being part of it.
pub fn is_break(c: Char) -> Bool { c == line_break or is_zero_width_space(c) }

// In a teacher's file, these take up no room.
fn has_no_width(c: Char) -> Bool { c == soft_hyphen or is_zero_width_space(c) }

fn is_spacing(c: Char) -> Bool { c.is_space() or has_no_width(c) }

// Joins the lines of each paragraph, since the screen has its own width, and undoes the soft
// hyphens and ligatures that come with text from a word processor. A line that ends in a hyphen of
// either kind is joined by `line_break`, and not by a space.
pub fn tidy(source: Str) -> Text {
  text = unicode.nfc(without_ligatures(with_marked_breaks(source)))
  var tidied = "", is_new_paragraph = false
  for line in text.lines() {
    pieces = unicode.words(line)
    if pieces.is_empty() {
      is_new_paragraph = true
      continue
    }

    if not tidied.is_empty() {
      tidied.add(if is_new_paragraph { "\n\n" } else { " " })
    }

    tidied.add(pieces.join(" "))
    is_new_paragraph = false
  }

  tidied
}

fn with_marked_breaks(source: Str) -> Text {
  var text = "", rest = source
  while not rest.is_empty() {
    (printed, after) = unicode.split_prefix_where(rest, c => not is_spacing(c))
    (spacing, next) = unicode.split_prefix_where(after, c => is_spacing(c))
    text.add(printed)
    if not next.is_empty() and is_hyphenated(printed, spacing) {
      text.add(Text.from_chars(spacing.char_list().filter(c => is_zero_width_space(c))))
      text.push_char(line_break)
    } else {
      text.add(spacing.replace(soft_hyphen_text, ""))
    }

    rest = next
  }

  text
}

// Returns whether `spacing` has one line break, after a hyphen. Two would make a blank line.
fn is_hyphenated(printed: Str, spacing: Str) -> Bool {
  has_hyphen = not unicode.split_suffix_where(printed, c => is_hyphen(c)).1.is_empty()
    or unicode.split_prefix_where(spacing, c => has_no_width(c)).0.contains(soft_hyphen_text)
  has_hyphen
    and not printed.is_empty()
    and not spacing.contains("\u{2029}")
    and spacing.replace("\r\n", "\n").char_list().count(c => is_line_end(c)) == 1
}

fn is_line_end(c: Char) -> Bool { c is '\n' | '\r' | '\u{b}' | '\u{85}' | '\u{2028}' }

// Text from a PDF may have one character for "fi" or "ffl".
fn without_ligatures(text: Str) -> Text {
  var plain = ""
  for c in text.chars {
    if c is '\u{fb00}'..='\u{fb06}' { plain.add(unicode.nfkc("{c}")) } else { plain.push_char(c) }
  }

  plain
}

// Between words, a line break is a space.
pub fn with_spaces(between: Str) -> Text { between.replace(line_break_text, " ") }

pub fn without_breaks(word: Str) -> Text {
  if not word.chars.any(c => is_break(c)) { return word }
  unicode.nfc(unicode.split_where(word, c => is_break(c)).join(""))
}
