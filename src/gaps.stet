// Cuts the ending off every second word, and marks what a student types in its place.
import json { Json }
import unicode
import ./prose { Word }
import ./protection { Kind }

pub data Gap is Json {
  // Which word of the passage this is, from 0.
  position: Size,
  // The part that's shown.
  stem: Text,
  word: Text,
  alternatives: List<Text> = [],
}

// `opening_size` is the number of words in the opening sentence.
pub fn cut(words: [Word], kinds: [Kind], opening_size: Size) -> List<Gap> {
  require kinds.size == words.size

  // Names, numbers, one-letter words and the opening sentence are never cut.
  claim every gap in result {
    opening_size <= gap.position < words.size and kinds[gap.position] is :ordinary
  }

  // After the opening sentence, one word is left, the next is cut, and so on. A cut that falls on a
  // protected word moves to the next ordinary one.
  claim every at in opening_size + 1..words.size {
    is_cut(result, at) == (kinds[at] is :ordinary and not is_cut(result, at - 1))
  }

  claim not is_cut(result, opening_size)

  // Each gap carries the word that it replaces, and all of that word's alternatives.
  claim every gap in result {
    gap.word == words[gap.position].text and gap.alternatives == words[gap.position].alternatives
  }

  // What's shown is the start of the word: half of its letters, rounded down.
  claim every gap in result { is_first_half(gap.stem, gap.word) }

  // The gaps are in the order of the text, which is how the screen finds them.
  claim every at in 1..result.size { result[at - 1].position < result[at].position }

  var gaps = List<Gap>(), next_due = opening_size + 1
  for position, word in words {
    invariant every gap in gaps { opening_size < gap.position < position }
    invariant (position >= next_due) == (position > opening_size and not is_cut(gaps, position - 1))
    invariant next_due <= max(position, opening_size) + 1

    // The words so far already follow the rule of every second word.
    invariant every at in opening_size + 1..position {
      is_cut(gaps, at) == (kinds[at] is :ordinary and not is_cut(gaps, at - 1))
    }

    if position >= next_due and kinds[position] is :ordinary {
      gaps.push(Gap {
        position,
        stem: first_half(word.text),
        word: word.text,
        alternatives: word.alternatives,
      })

      next_due = position + 2
    }
  }

  gaps
}

pub spec fn is_cut(gaps: [Gap], position: Int) -> Bool {
  any gap in gaps { gap.position == position }
}

pub spec fn is_first_half(stem: Str, word: Str) -> Bool {
  word.starts_with(stem) and stem == unicode.first_graphemes(word, unicode.grapheme_count(word) / 2)
}

// A word with an odd number of letters loses the larger half, as is usual in such tests.
fn first_half(word: Str) -> Text {
  claim if unicode.grapheme_count(word) >= 2 { result.size > 0 }

  // The library's claims don't say enough about where a letter ends to prove these.
  tested claim if unicode.grapheme_count(word) >= 2 { result.size < word.size }
  tested claim if word.bytes.all(byte => byte.is_letter()) { result.size == word.size / 2 }

  unicode.first_graphemes(word, unicode.grapheme_count(word) / 2)
}

// An accent that's typed first joins the stem's last letter, so the two are counted together.
pub fn Gap.missing_letters(self, typed: Str = "") -> Int {
  unicode.grapheme_count(@word) - unicode.grapheme_count(@stem + typed)
}

// What the student is doing in a gap. Unless they're typing, no more letters will follow.
pub type Activity = typing | leaving | handing_in

// `typed` is in the first of `gaps`, and its first `settled` bytes have to stay there. The others
// are empty. Returns where the next gap's letters begin, or none if there are none yet.
pub fn find_overflow(gaps: [Gap], typed: Str, settled: Size, activity: Activity) -> Size? {
  require gaps.size >= 2

  // A right answer is broken up only at handing in, and only to leave another.
  claim if gaps[0].accepts(typed) and result is some(at) {
    activity is :handing_in and gaps[0].accepts(typed[..at])
  }

  gap = gaps[0]
  ends = find_ends(gaps, typed, settled)
  splits = ends
    .filter(at => gap.is_filled_by(typed[..at]))
    .map(at => Split.new(gaps, typed, at, :only_full))
  if gap.accepts(typed) {
    if activity is not :handing_in { return none }
    return splits.filter(split => split.right_answers > 0).max_by(split => split.right_answers)?.at
  }

  room = gap.letter_breaks(typed).first_where(at => at >= settled and gap.room_left(typed, at) <= 0)
  if splits.is_empty() {
    // The student has seen where these letters are, so they move only to save a right answer.
    if activity is not :typing or room is none or gap.may_outgrow(typed) { return none }
  } else if activity is :typing and gap.may_accept(typed) {
    return none
  }

  // With {cat|cats}, only the letters that follow can tell whose the s is. So they all wait, until
  // one split leaves open every reading that the others do.
  hopeful = splits.filter(split => not split.open.is_empty())
  if not hopeful.is_empty() {
    if activity is not :typing {
      return hopeful.max_by(split => (split.right_answers, split.reach))?.at
    }

    return hopeful.first_where(split => hopeful.all(other => split.open.has_all(other.open)))?.at
  }

  // Either an answer is shorter than its blanks, or one is wrong.
  longer_first = ends.sorted_by(at => not gap.is_filled_by(typed[..at]))
  longer_first.first_where(at => not Split.new(gaps, typed, at, :any).open.is_empty())
    else splits.max_by(split => (split.reach, split.at))?.at
    else room
}

// What comes of ending the first gap's answer at `at`, and reading the rest as right answers.
data Split {
  at: Size,
  // Each gap that the last letter could be in, with the offset at which its answer would begin.
  open: Set<(Size, Size)> = Set(),
  // The most gaps that can have right answers, with no letter left over.
  right_answers: Size = 0,
  // The furthest offset at which a right answer ends.
  reach: Size,
}

type Lengths = only_full | any

fn Split.new(gaps: [Gap], typed: Str, at: Size, lengths: Lengths) -> Split {
  claim result.at == at

  var split = Split { at, reach: at }, starts: List<Size> = [at]
  for number in 1..gaps.size {
    gap = gaps[number]
    for start in replace(edit starts, []) {
      rest = typed[start..]
      if gap.may_accept(rest) { split.open.add((number, start)) }
      if gap.accepts(rest) {
        (split.right_answers, split.reach) = (number + 1, typed.size)
      }

      for end in find_ends(gaps[number..], rest, 0) {
        if lengths is :only_full and not gap.is_filled_by(rest[..end]) { continue }
        starts.push_unique(start + end)
        split.reach = max(split.reach, start + end)
      }
    }

    if starts.is_empty() { break }
  }

  split
}

// Returns the offsets, from `settled` on, at which a right answer to the first gap could end and
// the second gap's answer begin. That can be inside what looks like one letter, since a consonant
// joins on to a virama.
fn find_ends(gaps: [Gap], typed: Str, settled: Size) -> List<Size> {
  claim every at in result { at < typed.size and gaps[0].accepts(typed[..at]) }

  var ends = List<Size>()
  next = gaps.get(1) else return ends
  for (at, c) in unicode.char_indices(typed) {
    if at == 0 or at < settled or not next.may_start_with(c) { continue }
    if gaps[0].accepts(typed[..at]) {
      ends.push(at)
    } else if not gaps[0].may_accept(typed[..at]) {
      break
    }
  }

  ends
}

// An accent stays with its letter, unless an alternative has it on the last letter that's shown.
fn Gap.may_start_with(self, c: Char) -> Bool {
  unicode.grapheme_count("a{c}") == 2
    or @alternatives.any(
      answer => unicode.nfd(prose.key(answer)).starts_with(unicode.nfd(prose.key("{@stem}{c}")))
    )
}

fn Gap.is_filled_by(self, typed: Str) -> Bool { @missing_letters(typed) <= 0 }

// Returns how many more letters fit after the first `size` bytes of `typed`. An answer that begins
// with the letters shown has room for the whole word, right or wrong, so the room is no hint.
fn Gap.room_left(self, typed: Str, size: Size) -> Int {
  if prose.begins_with(typed, @stem) {
    unicode.grapheme_count(@word) - unicode.grapheme_count(typed[..size])
  } else {
    @missing_letters(typed[..size])
  }
}

// Returns whether `typed` could begin a right answer that needs more room than that (rule 3). The
// text's own word does only if it has a letter that's typed as two, such as ĳ.
fn Gap.may_outgrow(self, typed: Str) -> Bool {
  @alternatives.any(answer => @may_spell(typed, answer))
    or (unicode.grapheme_count(prose.key(@word)) > unicode.grapheme_count(@word)
      and @may_spell(typed, @word))
}

// Returns whether `typed` could be a right answer, or the start of one.
fn Gap.may_accept(self, typed: Str) -> Bool {
  @may_spell(typed, @word) or @alternatives.any(answer => @may_spell(typed, answer))
}

fn Gap.may_spell(self, typed: Str, answer: Str) -> Bool {
  prose.may_begin(@stem + typed, answer) or prose.may_begin(typed, answer)
}

// Returns the offsets that are between one typed letter, with its accents, and the next.
fn Gap.letter_breaks(self, typed: Str) -> List<Size> {
  var breaks = List<Size>(), at = -@stem.size
  for letter in unicode.graphemes(@stem + typed) {
    if at > 0 { breaks.push(at) }
    at += letter.size
  }

  breaks
}

// Returns the word that the student meant. It's a guess, since an ending can begin like its stem.
pub fn Gap.whole_word(self, typed: Str) -> Text { prose.with_start(typed, @stem) }

// Typing the whole word counts too, since an alternative may not begin with the stem.
pub fn Gap.accepts(self, typed: Str) -> Bool {
  // The text's own word and the teacher's alternatives are always accepted, and nothing else is.
  claim result
    == (spells(self, typed, @word) or any other in @alternatives { spells(self, typed, other) })

  completed = @stem + typed
  prose.is_same_word(completed, @word)
    or prose.is_same_word(typed, @word)
    or @alternatives.any(
      other => prose.is_same_word(completed, other) or prose.is_same_word(typed, other)
    )
}

// The test of size is true of any text that a program can hold.
pub spec fn spells(gap: Gap, typed: Str, answer: Str) -> Bool {
  completed = gap.stem + typed
  (completed.size <= Size.max_items() and prose.is_same_word(completed, answer))
    or prose.is_same_word(typed, answer)
}
