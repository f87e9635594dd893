// Follows a word through an edit. There are two questions, and their answers can differ.
//
// `find_word` and `find_in_version` ask which word an answer is marked against, and listed under.
// They're generous to the student: if the gap's own word was removed, the same word anywhere else
// stands in for it. They go by the paper's other gaps, which even the oldest records have.
//
// `find_counterpart` asks whether that very use of the word is still there. It decides whether an
// alternative was withdrawn and which gap a dismissal hides, where a stand-in would take away a
// mark or hide an answer. It needs all the words of both texts.
import ./course { Passage }
import ./gaps { Gap }
import ./paper { Answer, Paper }
import ./passage_id { PassageId }
import ./wording { identity }

// How many words on each side help to tell one use of a word from another.
const neighborhood = 8

// Returns where the gap's word, or its stand-in, is in today's version of the paper's passage.
pub fn find_word(passage: Passage, gap: Gap, paper: Paper) -> Size? {
  find_among(passage.identities, passage.id.shares_text(paper.id), gap, paper.answers)
}

// The same, for a version that may no longer be in the course.
pub fn find_in_version(version: PassageId, gap: Gap, paper: Paper) -> Size? {
  find_among((try version.wording).identities(), version.shares_text(paper.id), gap, paper.answers)
}

// Returns whether the gap's word is where the student saw it. A text that's only split differently
// today hasn't been edited, so none of its words has moved.
pub fn has_stayed(passage: Passage, gap: Gap, paper: Paper) -> Bool {
  passage.id.was_read_as(paper.id) or find_word(passage, gap, paper) == gap.position
}

// `words` has the identities of a text's words. If the text has been edited and has the gap's word
// several times, it's the one around which most of the nearby gaps still have their words.
fn find_among(words: [Text], is_unedited: Bool, gap: Gap, answers: [Answer]) -> Size? {
  claim match result {
    some(position) => words.get(position) == identity(gap.word)
    none => not words.has(identity(gap.word))
  }

  claim if is_unedited and words.get(gap.position) == identity(gap.word) { result == gap.position }

  // Otherwise it's the first of the places that fit best.
  claim if result is some(position)
      and not (is_unedited and words.get(gap.position) == identity(gap.word)) {
    every other, word in words {
      if word == identity(gap.word) {
        fits_as_well(words, position, other, gap, nearby_words(gap, answers))
      }
    }
  }

  wanted = identity(gap.word)
  if is_unedited and words.get(gap.position) == wanted { return gap.position }

  var places = List<Size>()
  for position, word in words {
    invariant every place in places { place < position and words[place] == wanted }
    invariant every done in 0..position { words[done] != wanted or places.has(done) }
    invariant every later in 0..places.size {
      every earlier in 0..later { places[earlier] < places[later] }
    }

    if word == wanted { places.push(position) }
  }

  nearby = nearby_words(gap, answers)
  places.max_by(position => {
    shift = position - gap.position
    (count_in_place(words, nearby, shift), -shift.abs())
  })
}

// Returns the position and the identity of each gap that's near this one.
fn nearby_words(gap: Gap, answers: [Answer]) -> List<(Size, Text)> {
  answers
    .filter(other => (other.gap.position - gap.position).abs() <= neighborhood)
    .map(other => (other.gap.position, identity(other.gap.word)))
}

fn count_in_place(words: [Text], nearby: [(Size, Text)], shift: Int) -> Int {
  claim result == agreement(words, nearby, shift)

  nearby.count(((position, word)) => words.get(position + shift) == word)
}

spec fn agreement(words: [Text], nearby: [(Size, Text)], shift: Int) -> Int {
  nearby.count(((position, word)) => words.get(position + shift) == word)
}

spec fn fits_as_well(
  words: [Text],
  one: Int,
  other: Int,
  gap: Gap,
  nearby: [(Size, Text)],
) -> Bool {
  (shift, other_shift) = (one - gap.position, other - gap.position)
  lead = agreement(words, nearby, shift) - agreement(words, nearby, other_shift)
  lead > 0
    or (lead == 0
      and (shift.abs() < other_shift.abs() or (shift.abs() == other_shift.abs() and one <= other)))
}

// Returns where the word at `position` in one version is in another. A word that has been removed
// has no counterpart, even if it's used elsewhere, and nor has one in an unrelated text.
pub fn find_counterpart(version: PassageId, position: Size, other: PassageId) -> Size? {
  if version.shares_text(other) { return position }

  some(words) = version.wording else return none
  some(other_words) = other.wording else return none
  (these, those) = (words.identities(), other_words.identities())
  found = try best_match(these, position, those)
  if best_match(those, found, these) != position { return none }

  is_setting_kept = 2 * shared_neighbors(these, position, those, found, neighborhood)
    >= shared_neighbors(these, position, these, position, neighborhood)
  if is_setting_kept or words.is_close_to(other_words) { found } else { none }
}

// A nearer neighbor is within more of the distances, and so counts for more.
fn best_match(these: [Text], position: Size, those: [Text]) -> Size? {
  word = try these.get(position)
  var places = List<Size>()
  for at, other in those {
    if other == word { places.push(at) }
  }

  places.max_by(at => {
    var likeness = 0
    for distance in 1..=neighborhood {
      likeness += shared_neighbors(these, position, those, at, distance)
    }

    (likeness, -(at - position).abs())
  })
}

// Counts the words within `distance` of `here` that are also that near to `there`, on the same
// side.
fn shared_neighbors(these: [Text], here: Size, those: [Text], there: Size, distance: Size) -> Int {
  (before, after) = (those[..there].last_items(distance), those[there + 1..].first_items(distance))
  these[..here].last_items(distance).count(word => before.has(word))
    + these[here + 1..].first_items(distance).count(word => after.has(word))
}
