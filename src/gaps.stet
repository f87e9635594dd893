// Cuts the ending off every second word, and says which endings are right in its place.
import json { Json }
import unicode
import ./prose { Word }
import ./protection { Kind }
import ./spelling

pub data Gap is Json {
  // Which word of the passage this is, from 0.
  position: Size,
  // The part that's shown.
  stem: Text,
  word: Text,
  alternatives: List<Text> = [],
}

// `opening_size` is the number of words in the opening sentence.
pub fn cut(words: [Word], kinds: [Kind], opening_size: Size) -> List<Gap> {
  require kinds.size == words.size

  // Names, numbers, one-letter words and the opening sentence are never cut.
  claim every gap in result {
    opening_size <= gap.position < words.size and kinds[gap.position] is :ordinary
  }

  // After the opening sentence, one word is left, the next is cut, and so on. A cut that falls on a
  // protected word moves to the next ordinary one.
  claim every at in opening_size + 1..words.size {
    is_cut(result, at) == (kinds[at] is :ordinary and not is_cut(result, at - 1))
  }

  claim not is_cut(result, opening_size)

  // Each gap carries the word that it replaces, and all of that word's alternatives.
  claim every gap in result {
    gap.word == words[gap.position].text and gap.alternatives == words[gap.position].alternatives
  }

  // What's shown is the start of the word: half of its letters, rounded down.
  claim every gap in result { is_first_half(gap.stem, gap.word) }

  // The gaps are in the order of the text, which is how the screen finds them.
  claim every at in 1..result.size { result[at - 1].position < result[at].position }

  var gaps = List<Gap>(), next_due = opening_size + 1
  for position, word in words {
    invariant every gap in gaps { opening_size < gap.position < position }
    invariant (position >= next_due) == (position > opening_size and not is_cut(gaps, position - 1))
    invariant next_due <= max(position, opening_size) + 1

    // The words so far already follow the rule of every second word.
    invariant every at in opening_size + 1..position {
      is_cut(gaps, at) == (kinds[at] is :ordinary and not is_cut(gaps, at - 1))
    }

    if position >= next_due and kinds[position] is :ordinary {
      gaps.push(Gap {
        position,
        stem: first_half(word.text),
        word: word.text,
        alternatives: word.alternatives,
      })

      next_due = position + 2
    }
  }

  gaps
}

pub spec fn is_cut(gaps: [Gap], position: Int) -> Bool {
  any gap in gaps { gap.position == position }
}

pub spec fn is_first_half(stem: Str, word: Str) -> Bool {
  word.starts_with(stem) and stem == unicode.first_graphemes(word, unicode.grapheme_count(word) / 2)
}

// A word with an odd number of letters loses the larger half, as is usual in such tests.
fn first_half(word: Str) -> Text {
  claim if unicode.grapheme_count(word) >= 2 { result.size > 0 }

  // The library's claims don't say enough about where a letter ends to prove these.
  tested claim if unicode.grapheme_count(word) >= 2 { result.size < word.size }
  tested claim if word.bytes.all(byte => byte.is_letter()) { result.size == word.size / 2 }

  unicode.first_graphemes(word, unicode.grapheme_count(word) / 2)
}

// An accent that's typed first joins the stem's last letter, so the two are counted together.
pub fn Gap.missing_letters(self, typed: Str = "") -> Int {
  unicode.grapheme_count(@word) - unicode.grapheme_count(@stem + typed)
}

// Returns the word that the student meant. It's a guess, since an ending can begin like its stem.
pub fn Gap.whole_word(self, typed: Str) -> Text { spelling.with_start(typed, @stem) }

// Typing the whole word counts too, since an alternative may not begin with the stem.
pub fn Gap.accepts(self, typed: Str) -> Bool {
  // The text's own word and the teacher's alternatives are always accepted, and nothing else is.
  claim result
    == (spells(self, typed, @word) or any other in @alternatives { spells(self, typed, other) })

  completed = @stem + typed
  spelling.is_same_word(completed, @word)
    or spelling.is_same_word(typed, @word)
    or @alternatives.any(
      other => spelling.is_same_word(completed, other) or spelling.is_same_word(typed, other)
    )
}

// The test of size is true of any text that a program can hold.
pub spec fn spells(gap: Gap, typed: Str, answer: Str) -> Bool {
  completed = gap.stem + typed
  (completed.size <= Size.max_items() and spelling.is_same_word(completed, answer))
    or spelling.is_same_word(typed, answer)
}
