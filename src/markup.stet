// Writes an alternative into a teacher's text, and leaves every byte outside its word as it was.
import unicode
import ./prose { Prose, Span, Word }
import ./repair

// A text as it's written, and as it reads.
pub data Amended { source: Text, text: Prose }

// `text` is how `source` reads. Returns none if the word at `position` can't have that alternative.
pub fn add_alternative(source: Str, text: Prose, position: Size, answer: Str) -> Amended? {
  require position < text.words.size

  // The new source reads as the old text, with that one alternative more.
  claim if result is some(amended) {
    prose.parse(amended.source) returns reread
      and reread == amended.text
      and gains_alternative(text, amended.text, position, repair.tidy(answer))
  }

  alternative = repair.tidy(answer)
  var wanted = copy text
  wanted.words[position].alternatives.push(alternative)

  // An answer can have marks in it, so the new source has to be seen to mean what it should.
  rewritten = rewrite(source, position, alternative) catch _ { return none }
  found = prose.parse(rewritten) catch _ { return none }
  if found == wanted { Amended { source: rewritten, text: found } } else { none }
}

// One word has a new last alternative, and nothing else differs.
pub spec fn gains_alternative(earlier: Prose, later: Prose, position: Size, added: Str) -> Bool {
  later.tail == earlier.tail
    and later.words.size == earlier.words.size
    and every at, was in earlier.words {
      now = later.words[at]
      if at == position {
        now == Word { ..was, alternatives: now.alternatives }
          and now.alternatives.size == was.alternatives.size + 1
          and now.alternatives.starts_with(was.alternatives)
          and now.alternatives[was.alternatives.size] == added
      } else {
        now == was
      }
    }
}

fn rewrite(source: Str, position: Size, alternative: Str) -> Text {
  tidied = repair.tidy(source)
  var spans = List<Span>()
  text = prose.parse_tidied(tidied, (at, span) => {
    if at == position { spans.push(span) }
  })

  word = text.words[position]
  place = untidied(Span { start: spans[0].start, end: spans[spans.size - 1].end }, source, tidied)
  marked: Text = if spans.size == 1 {
    "\{{source[place.start..place.end].trim_prefix("\{").trim_suffix("}")}|{alternative}}"
  } else {
    // One more alternative for a part could make several for the word, so it's written out whole.
    joints = List.filled_by(spans.size - 1, at => tidied[spans[at].end..spans[at + 1].start])
    with_brackets("\{{word.spellings().join("|")}|{alternative}}", joints.join(""))
  }

  source[..place.start] + marked + source[place.end..]
}

// A bracket that opens or closes between a word's parts moves to the outside of the word.
fn with_brackets(word: Str, joints: Str) -> Text {
  brackets = joints.bytes.filter(byte => byte is '[' | ']')
  opening = if brackets.first() == '[' { "[" } else { "" }
  closing = if brackets.last() == ']' { "]" } else { "" }
  "{opening}{word}{closing}"
}

// Returns where a span of the tidied text is in the source, by how much of that it takes to reach
// each end.
fn untidied(span: Span, source: Str, tidied: Str) -> Span {
  var cuts = List<Size>()
  for (at, _) in unicode.char_indices(source) { cuts.push(at) }
  cuts.push(source.size)

  after_start = cuts.partition_point(cut => repair.tidy(source[..cut]).size <= span.start)
  end = cuts.partition_point(cut => not repair.tidy(source[..cut]).starts_with(tidied[..span.end]))
  Span { start: cuts[after_start - 1], end: cuts[end] }
}
