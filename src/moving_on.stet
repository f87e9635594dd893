// `Move on`: decides where one gap's answer ends and the next begins, when a student types straight
// on. Letters wait in their gap while that's unclear, so that no right answer is broken up.
import unicode
import ./gaps { Gap }
import ./spelling

// What the student is doing in a gap. Unless they're typing, no more letters will follow.
pub type Activity = typing | leaving | handing_in

// Here and below, `typed` is in the first of `gaps`, and its first `settled` bytes have to stay
// there. The other gaps are empty. Returns where the next gap's letters begin, or none if nothing
// moves on.
pub fn find_overflow(gaps: [Gap], typed: Str, settled: Size, activity: Activity) -> Size? {
  require gaps.size >= 2

  // A right answer is broken up only at handing in, and only to leave another.
  claim if gaps[0].accepts(typed) and result is some(at) {
    activity is :handing_in and gaps[0].accepts(typed[..at])
  }

  match (activity, gaps[0].accepts(typed)) {
    (:typing, false) => overflow_while_typing(gaps, typed, settled)
    (:leaving | :handing_in, false) => overflow_when_done(gaps, typed, settled)
    (:typing | :leaving, true) => none
    (:handing_in, true) => split_right_answer(gaps, typed, settled)
  }
}

fn overflow_while_typing(gaps: [Gap], typed: Str, settled: Size) -> Size? {
  splits = full_splits(gaps, typed, settled)
  if splits.is_empty() { return overflow_past_room(gaps, typed, settled) }
  if may_accept(gaps[0], typed) { return none }

  hopeful = splits.filter(split => split.is_hopeful())
  if hopeful.is_empty() { return best_guess(gaps, typed, settled, splits) }

  // With {cat|cats}, only the letters that follow can tell whose the s is. So they all wait, until
  // one split leaves open every reading that the others do.
  hopeful.first_where(split => hopeful.all(other => split.open.has_all(other.open)))?.at
}

// No right answer has filled the blanks, so nothing moves on until the gap has run out of room.
fn overflow_past_room(gaps: [Gap], typed: Str, settled: Size) -> Size? {
  gap = gaps[0]
  breaks = letter_breaks(gap, typed)
  end_of_room = try breaks.first_where(at => at >= settled and room_left(gap, typed, at) <= 0)
  if may_outgrow(gap, typed) { return none }
  end_with_short_answers(gaps, typed, settled) else end_of_room
}

// The student has seen where these letters are, so they move only to save a right answer.
fn overflow_when_done(gaps: [Gap], typed: Str, settled: Size) -> Size? {
  splits = full_splits(gaps, typed, settled)
  if splits.is_empty() { return none }

  hopeful = splits.filter(split => split.is_hopeful())
  if hopeful.is_empty() { return best_guess(gaps, typed, settled, splits) }
  hopeful.max_by(split => (split.right_answers, split.reach))?.at
}

// "ogs" is right for {dog|dogs}, but if the next gap is "us", it can be right for both.
fn split_right_answer(gaps: [Gap], typed: Str, settled: Size) -> Size? {
  complete = full_splits(gaps, typed, settled).filter(split => split.right_answers > 0)
  complete.max_by(split => split.right_answers)?.at
}

// None of `splits` is hopeful, so either an answer is shorter than its blanks, or one is wrong. If
// one is wrong, this lets the most letters be right.
fn best_guess(gaps: [Gap], typed: Str, settled: Size, splits: [Split]) -> Size? {
  end_with_short_answers(gaps, typed, settled)
    else splits.max_by(split => (split.reach, split.at))?.at
}

// Returns where the first answer ends, if all could be right so long as they needn't fill their
// blanks. It prefers a first answer that does fill them.
fn end_with_short_answers(gaps: [Gap], typed: Str, settled: Size) -> Size? {
  find_ends(gaps, typed, settled)
    .sorted_by(at => not is_filled_by(gaps[0], typed[..at]))
    .first_where(at => Split.new(gaps, typed, at, :any).is_hopeful())
}

// Returns a split after each right answer that fills the first gap's blanks.
fn full_splits(gaps: [Gap], typed: Str, settled: Size) -> List<Split> {
  find_ends(gaps, typed, settled)
    .filter(at => is_filled_by(gaps[0], typed[..at]))
    .map(at => Split.new(gaps, typed, at, :only_full))
}

// An answer that the student may be in the middle of. It's for `gaps[gap]`, and it begins at the
// offset `start`.
data OpenAnswer { gap: Size, start: Size }

// What comes of ending the first gap's answer at `at`, and reading the rest as right answers.
data Split {
  at: Size,
  // The answers that the last letter could be part of.
  open: Set<OpenAnswer> = Set(),
  // The most gaps that can have right answers, with no letter left over.
  right_answers: Size = 0,
  // The furthest offset at which a right answer ends.
  reach: Size,
}

type Lengths = only_full | any

fn Split.new(gaps: [Gap], typed: Str, at: Size, lengths: Lengths) -> Split {
  claim result.at == at

  var split = Split { at, reach: at }, starts: List<Size> = [at]
  for number in 1..gaps.size {
    gap = gaps[number]
    for start in replace(edit starts, []) {
      rest = typed[start..]
      if may_accept(gap, rest) { split.open.add(OpenAnswer { gap: number, start }) }
      if gap.accepts(rest) {
        (split.right_answers, split.reach) = (number + 1, typed.size)
      }

      for end in find_ends(gaps[number..], rest, 0) {
        if lengths is :only_full and not is_filled_by(gap, rest[..end]) { continue }
        starts.push_unique(start + end)
        split.reach = max(split.reach, start + end)
      }
    }

    if starts.is_empty() { break }
  }

  split
}

// Returns whether all that was typed could still turn out to be right.
fn Split.is_hopeful(self) -> Bool { not @open.is_empty() }

// Returns the offsets, from `settled` on, at which a right answer to the first gap could end and
// the second gap's answer begin. That can be inside what looks like one letter, since a consonant
// joins on to a virama.
fn find_ends(gaps: [Gap], typed: Str, settled: Size) -> List<Size> {
  claim every at in result { at < typed.size and gaps[0].accepts(typed[..at]) }

  var ends = List<Size>()
  next = gaps.get(1) else return ends
  for (at, c) in unicode.char_indices(typed) {
    if at == 0 or at < settled or not may_start_with(next, c) { continue }
    if gaps[0].accepts(typed[..at]) {
      ends.push(at)
    } else if not may_accept(gaps[0], typed[..at]) {
      break
    }
  }

  ends
}

// An accent stays with its letter, unless an alternative has it on the last letter that's shown.
fn may_start_with(gap: Gap, c: Char) -> Bool {
  starts_new_letter(c)
    or gap.alternatives.any(
      answer => unicode.nfd(spelling.key(answer))
        .starts_with(unicode.nfd(spelling.key("{gap.stem}{c}")))
    )
}

// An accent or a vowel sign joins the letter before it. This tries `c` after a plain "a", and not
// after what was typed, since a consonant would join on to a virama too.
fn starts_new_letter(c: Char) -> Bool { unicode.grapheme_count("a{c}") == 2 }

fn is_filled_by(gap: Gap, typed: Str) -> Bool { gap.missing_letters(typed) <= 0 }

// Returns how many more letters fit after the first `size` bytes of `typed`. An answer that begins
// with the letters shown has room for the whole word, right or wrong, so the room is no hint.
fn room_left(gap: Gap, typed: Str, size: Size) -> Int {
  if spelling.begins_with(typed, gap.stem) {
    unicode.grapheme_count(gap.word) - unicode.grapheme_count(typed[..size])
  } else {
    gap.missing_letters(typed[..size])
  }
}

// Returns whether `typed` could begin a right answer that needs more room than that (rule 3). The
// text's own word does only if it has a letter that's typed as two, such as ĳ.
fn may_outgrow(gap: Gap, typed: Str) -> Bool {
  gap.alternatives.any(answer => may_spell(gap, typed, answer))
    or (unicode.grapheme_count(spelling.key(gap.word)) > unicode.grapheme_count(gap.word)
      and may_spell(gap, typed, gap.word))
}

// Returns whether `typed` could be a right answer, or the start of one.
fn may_accept(gap: Gap, typed: Str) -> Bool {
  may_spell(gap, typed, gap.word) or gap.alternatives.any(answer => may_spell(gap, typed, answer))
}

fn may_spell(gap: Gap, typed: Str, answer: Str) -> Bool {
  spelling.may_begin(gap.stem + typed, answer) or spelling.may_begin(typed, answer)
}

// Returns the offsets that are between one typed letter, with its accents, and the next.
fn letter_breaks(gap: Gap, typed: Str) -> List<Size> {
  var breaks = List<Size>(), at = -gap.stem.size
  for letter in unicode.graphemes(gap.stem + typed) {
    if at > 0 { breaks.push(at) }
    at += letter.size
  }

  breaks
}
