// Writes an alternative into a teacher's text, and leaves every byte outside its word as it was.
import unicode
import ./prose { Prose, Span, Word }

// A text as it's written, and as it reads.
pub data Amended { source: Text, text: Prose }

// Returns none if the word at `position` can't have that alternative.
pub fn add_alternative(source: Str, position: Size, answer: Str) -> Amended? {
  tidied = prose.tidy(source)
  var spans = List<Span>()
  var wanted = prose.parse_tidied(tidied, (at, span) => {
    if at == position { spans.push(span) }
  }) catch _ {
    return none
  }

  if position >= wanted.words.size { return none }
  alternative = prose.tidy(answer)
  rewritten = rewrite(source, tidied, spans, wanted.words[position], alternative)
  wanted.words[position].alternatives.push(alternative)

  // An answer can have marks in it, so the new text has to be seen to mean what it should.
  text = prose.parse(rewritten) catch _ { return none }
  if text == wanted { Amended { source: rewritten, text } } else { none }
}

fn rewrite(source: Str, tidied: Str, spans: [Span], word: Word, alternative: Str) -> Text {
  place = untidied(Span { start: spans[0].start, end: spans[spans.size - 1].end }, source, tidied)
  marked: Text = if spans.size == 1 {
    "\{{source[place.start..place.end].trim_prefix("\{").trim_suffix("}")}|{alternative}}"
  } else {
    // One more alternative for a part could make several for the word, so it's written out whole.
    joints = List.filled_by(spans.size - 1, at => tidied[spans[at].end..spans[at + 1].start])
    with_brackets("\{{word.spellings().join("|")}|{alternative}}", joints.join(""))
  }

  source[..place.start] + marked + source[place.end..]
}

// A bracket that opens or closes between a word's parts moves to the outside of the word.
fn with_brackets(word: Str, joints: Str) -> Text {
  brackets = joints.bytes.filter(byte => byte is '[' | ']')
  opening = if brackets.first() == '[' { "[" } else { "" }
  closing = if brackets.last() == ']' { "]" } else { "" }
  "{opening}{word}{closing}"
}

// Returns where a span of the tidied text is in the source, by how much of that it takes to reach
// each end.
fn untidied(span: Span, source: Str, tidied: Str) -> Span {
  var cuts = List<Size>()
  for (at, _) in unicode.char_indices(source) { cuts.push(at) }
  cuts.push(source.size)

  after_start = cuts.partition_point(cut => prose.tidy(source[..cut]).size <= span.start)
  end = cuts.partition_point(cut => not prose.tidy(source[..cut]).starts_with(tidied[..span.end]))
  Span { start: cuts[after_start - 1], end: cuts[end] }
}
