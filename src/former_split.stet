// Earlier releases ended a word at every line break, zero-width space, ‘, ´, `, ＇ and ·, so their
// records count the words of such a text differently. For their sake, the text is also read that
// way, as its former draft, and those records are marked against that.
import ./history { Draft }
import ./passage_id { PassageId }
import ./prose { Prose }
import ./repair

// `text` is how `tidied` reads today. Returns none if it had as many words then.
pub fn draft_of(file: Str, tidied: Str, text: Prose) -> Draft? {
  spaced = with_former_spaces(tidied)
  if spaced == tidied { return none }

  former = prose.parse_tidied(spaced, (_, _) => {}) catch _ {
    panic("spaces make no mistake in the marks")
  }

  if former.words.size == text.words.size { return none }
  Draft.new(PassageId.new(file, former), former.words)
}

// A word in braces is left alone, since those characters weren't allowed in one.
fn with_former_spaces(tidied: Str) -> Text {
  var spaced = "", is_in_braces = false
  for c in tidied.chars {
    if c is '{' | '}' { is_in_braces = c == '{' }
    was_space = not is_in_braces and (repair.is_break(c) or c is '‘' | '´' | '`' | '＇' | '·')
    spaced.push_char(if was_space { ' ' } else { c })
  }

  spaced
}
