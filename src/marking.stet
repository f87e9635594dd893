// Scores the answers to a passage. Only what was typed is saved, and it's marked afresh each time,
// so an alternative that the teacher adds later counts for earlier students too.
import json { Json }
import ./course { Course, Passage }
import ./gaps { Gap, spells }
import ./history { Draft }
import ./passage_id { PassageId }
import ./prose
import ./wording { identity }

// `gap` is as the student saw it, in case its passage is changed or removed.
pub data Answer is Json { gap: Gap, typed: Text }

pub data Mark { answer: Answer, is_right: Bool, is_common: Bool }

// `id` is the passage as the student saw it, when they opened it.
pub fn mark(answers: [Answer], id: PassageId, opened_at: Moment, course: Course) -> List<Mark> {
  claim result.size == answers.size

  // Each answer gets its own mark, and is common or rarer by the text's word.
  claim every at, answer in answers {
    result[at].answer == answer
      and result[at].is_common == course.common_words.has(prose.key(answer.gap.word))
  }

  // An answer is right if it spells the text's word or one of the teacher's alternatives, and is
  // wrong otherwise.
  claim every at, answer in answers {
    result[at].is_right == is_right(answer, answers, id, opened_at, course)
  }

  // However the text has been edited, an alternative counts if it's wherever the gap's word is.
  claim every at, answer in answers {
    every passage in course.passages {
      if passage.id.is_same(id)
          and allows_everywhere(passage, answer)
          and find_word(passage, answer.gap, answers, id) returns _ {
        result[at].is_right
      }
    }
  }

  // However spellings are compared, nobody loses a mark for restoring the text letter for letter.
  claim every at, answer in answers {
    if answer.gap.stem + answer.typed == answer.gap.word { result[at].is_right }
  }

  // There can be several, if the passage was copied, or if another has taken its old file name.
  var versions = List<Size>()
  for at, passage in course.passages {
    invariant every version in versions { version < at and course.passages[version].id.is_same(id) }
    invariant every done in 0..at {
      if course.passages[done].id.is_same(id) { versions.has(done) }
    }

    if passage.id.is_same(id) { versions.push(at) }
  }

  drafts = course.drafts_of(id)
  answers.map(answer => Mark {
    answer,
    is_right: is_accepted(answer, answers, id, course.passages, versions)
      or is_remembered(answer, answers, id, opened_at, drafts, course.passages),
    is_common: course.is_common(answer.gap.word),
  })
}

// The alternatives are today's. Those that the gap had count too, if its word has moved or gone,
// and so do those that are remembered. `answers` has all that were handed in with this one.
pub spec fn is_right(
  answer: Answer,
  answers: [Answer],
  id: PassageId,
  opened_at: Moment,
  course: Course,
) -> Bool {
  spells(answer.gap, answer.typed, answer.gap.word)
    or (any passage in course.passages {
      passage.id.is_same(id) and allows(passage, answer, answers, id)
    })
    or (spells_any(answer, answer.gap.alternatives) and not any passage in course.passages {
      passage.id.is_same(id) and is_in_place(passage, answer.gap, answers, id)
    })
    or any_allows(course.drafts_of(id), course.passages, answer, answers, id, opened_at)
}

// No right answer becomes wrong when a passage gains alternatives.
pub proof fn more_alternatives_lose_no_mark(
  answer: Answer,
  answers: [Answer],
  id: PassageId,
  opened_at: Moment,
  earlier: Course,
  later: Course,
) {
  require later.retired_drafts == earlier.retired_drafts
  require later.former_drafts == earlier.former_drafts
  require later.passages.size == earlier.passages.size
  require every at, passage in earlier.passages { only_gains(passage, later.passages[at]) }

  claim if is_right(answer, answers, id, opened_at, earlier) {
    is_right(answer, answers, id, opened_at, later)
  }

  prove every at, passage in earlier.passages {
    find_word(passage, answer.gap, answers, id)
      == find_word(later.passages[at], answer.gap, answers, id)
  }
}

pub spec fn only_gains(earlier: Passage, later: Passage) -> Bool {
  later.id == earlier.id
    and later.identities == earlier.identities
    and later.text.words.size == earlier.text.words.size
    and every at, word in earlier.text.words {
      later.text.words[at].text == word.text
        and later.text.words[at].alternatives.starts_with(word.alternatives)
    }
}

spec fn allows(passage: Passage, answer: Answer, answers: [Answer], id: PassageId) -> Bool {
  find_word(passage, answer.gap, answers, id) is some(position)
    and spells_any(answer, passage.text.words[position].alternatives)
}

spec fn is_in_place(passage: Passage, gap: Gap, answers: [Answer], id: PassageId) -> Bool {
  passage.id.was_read_as(id) or find_word(passage, gap, answers, id) == gap.position
}

spec fn allows_everywhere(passage: Passage, answer: Answer) -> Bool {
  passage.identities.has(identity(answer.gap.word)) and every at, word in passage.identities {
    if word == identity(answer.gap.word) { spells_any(answer, passage.text.words[at].alternatives) }
  }
}

spec fn spells_any(answer: Answer, alternatives: [Text]) -> Bool {
  any other in alternatives { spells(answer.gap, answer.typed, other) }
}

// An alternative may fit only one sentence, so it counts only for its own gap.
fn is_accepted(
  answer: Answer,
  answers: [Answer],
  id: PassageId,
  passages: [Passage],
  versions: [Size],
) -> Bool {
  require versions.all(version => version < passages.size)

  claim result
    == (spells(answer.gap, answer.typed, answer.gap.word)
      or (any version in versions { allows(passages[version], answer, answers, id) })
      or (spells_any(answer, answer.gap.alternatives) and not any version in versions {
        is_in_place(passages[version], answer.gap, answers, id)
      }))

  gap = answer.gap
  if Gap { ..gap, alternatives: [] }.accepts(answer.typed) { return true }

  var has_stayed = false
  for at, version in versions {
    invariant has_stayed
      == any done in versions[..at] { is_in_place(passages[done], gap, answers, id) }

    if passages[version].id.was_read_as(id) { has_stayed = true }
    position = find_word(passages[version], gap, answers, id) else continue
    alternatives = passages[version].text.words[position].alternatives
    if Gap { ..gap, alternatives }.accepts(answer.typed) { return true }
    if position == gap.position { has_stayed = true }
  }

  not has_stayed and gap.accepts(answer.typed)
}

// Returns whether a draft had the answer as an alternative, and no later text has had its word.
// One that has decides for itself, so that the teacher can withdraw an alternative.
fn is_remembered(
  answer: Answer,
  answers: [Answer],
  id: PassageId,
  opened_at: Moment,
  drafts: [Draft],
  passages: [Passage],
) -> Bool {
  claim result == any_allows(drafts, passages, answer, answers, id, opened_at)

  for at, draft in drafts {
    invariant not any done in 0..at {
      still_allows(drafts, done, passages, answer, answers, id, opened_at)
    }

    position = find_allowed(draft, answer, answers, id) else continue
    is_replaced = drafts[at + 1..].any(
      later => replaces(later.id, draft, position, answer, answers, id, opened_at)
    ) or passages.any(later => replaces(later.id, draft, position, answer, answers, id, opened_at))
    if not is_replaced { return true }
  }

  false
}

spec fn any_allows(
  drafts: [Draft],
  passages: [Passage],
  answer: Answer,
  answers: [Answer],
  id: PassageId,
  opened_at: Moment,
) -> Bool {
  opaque

  any at in 0..drafts.size {
    still_allows(drafts, at, passages, answer, answers, id, opened_at)
  }
}

spec fn still_allows(
  drafts: [Draft],
  at: Size,
  passages: [Passage],
  answer: Answer,
  answers: [Answer],
  id: PassageId,
  opened_at: Moment,
) -> Bool {
  drafts.get(at) is some(draft)
    and find_allowed(draft, answer, answers, id) is some(position)
    and (every later in drafts[at + 1..] {
      not replaces(later.id, draft, position, answer, answers, id, opened_at)
    })
    and every later in passages {
      not replaces(later.id, draft, position, answer, answers, id, opened_at)
    }
}

// Returns where the gap's word is in the draft, if this answer is right there.
fn find_allowed(draft: Draft, answer: Answer, answers: [Answer], id: PassageId) -> Size? {
  claim if result is some(position) {
    any choice in draft.choices {
      choice.position == position
        and (spells_any(answer, choice.alternatives)
          or spells(answer.gap, answer.typed, answer.gap.word))
    }
  }

  word = identity(answer.gap.word)
  fitting = draft.choices.filter(
    choice => choice.word == word
      and Gap { ..answer.gap, alternatives: choice.alternatives }.accepts(answer.typed)
  )
  if fitting.is_empty() { return none }
  position = try find_in_version(draft.id, answer.gap, answers, id)
  fitting.first_where(choice => choice.position == position)?.position
}

// Returns whether `later` has the gap's own word, or the one at `position` in the draft, which may
// have stood in for it. The same word in a new sentence counts only once it has had this answer as
// an alternative, and one that was already in the draft never does.
fn replaces(
  later: PassageId,
  draft: Draft,
  position: Size,
  answer: Answer,
  answers: [Answer],
  id: PassageId,
  opened_at: Moment,
) -> Bool {
  // Another passage never withdraws an alternative.
  claim if result { later.is_same(id) }

  // Its former draft speaks for such a text, and knows just where the word is.
  if later.was_read_as(id) or not later.is_same(id) { return false }

  gap = answer.gap
  is_heir = draft.heirs.any(
    heir => heir.version == later.version
      and Gap { ..gap, alternatives: [heir.alternative] }.accepts(answer.typed)
      and find_in_version(later, gap, answers, id) == heir.position
      and (later.follow(heir.position, draft.id) else position) == position
  )
  if is_heir { return true }
  if not draft.gives_way_to(later, opened_at) { return false }
  id.follow(gap.position, later) is not none
    or (draft.id.follow(position, later) is some(found)
      and find_in_version(later, gap, answers, id) == found)
}

fn find_in_version(version: PassageId, gap: Gap, answers: [Answer], id: PassageId) -> Size? {
  find_among((try version.wording).identities(), version.shares_text(id), gap, answers)
}

// How many words away another gap can be, and still help to tell where a word has moved to.
const neighborhood = 8

// Returns where the gap's word is in `passage`, which is today's version of the passage `id`.
pub fn find_word(passage: Passage, gap: Gap, answers: [Answer], id: PassageId) -> Size? {
  find_among(passage.identities, passage.id.shares_text(id), gap, answers)
}

// `words` has the identities of a text's words. If the text has been edited and has the gap's word
// several times, it's the one around which most of the nearby gaps still have their words.
fn find_among(words: [Text], is_unedited: Bool, gap: Gap, answers: [Answer]) -> Size? {
  claim match result {
    some(position) => words.get(position) == identity(gap.word)
    none => not words.has(identity(gap.word))
  }

  claim if is_unedited and words.get(gap.position) == identity(gap.word) { result == gap.position }

  // Otherwise it's the first of the places that fit best.
  claim if result is some(position)
      and not (is_unedited and words.get(gap.position) == identity(gap.word)) {
    every other, word in words {
      if word == identity(gap.word) {
        fits_as_well(words, position, other, gap, nearby_words(gap, answers))
      }
    }
  }

  wanted = identity(gap.word)
  if is_unedited and words.get(gap.position) == wanted { return gap.position }

  var places = List<Size>()
  for position, word in words {
    invariant every place in places { place < position and words[place] == wanted }
    invariant every done in 0..position { words[done] != wanted or places.has(done) }
    invariant every later in 0..places.size {
      every earlier in 0..later { places[earlier] < places[later] }
    }

    if word == wanted { places.push(position) }
  }

  nearby = nearby_words(gap, answers)
  places.max_by(position => {
    shift = position - gap.position
    (count_in_place(words, nearby, shift), -shift.abs())
  })
}

// Returns the position and the identity of each gap that's near this one.
fn nearby_words(gap: Gap, answers: [Answer]) -> List<(Size, Text)> {
  answers
    .filter(other => (other.gap.position - gap.position).abs() <= neighborhood)
    .map(other => (other.gap.position, identity(other.gap.word)))
}

fn count_in_place(words: [Text], nearby: [(Size, Text)], shift: Int) -> Int {
  claim result == agreement(words, nearby, shift)

  nearby.count(((position, word)) => words.get(position + shift) == word)
}

spec fn agreement(words: [Text], nearby: [(Size, Text)], shift: Int) -> Int {
  nearby.count(((position, word)) => words.get(position + shift) == word)
}

spec fn fits_as_well(
  words: [Text],
  one: Int,
  other: Int,
  gap: Gap,
  nearby: [(Size, Text)],
) -> Bool {
  (shift, other_shift) = (one - gap.position, other - gap.position)
  lead = agreement(words, nearby, shift) - agreement(words, nearby, other_shift)
  lead > 0
    or (lead == 0
      and (shift.abs() < other_shift.abs() or (shift.abs() == other_shift.abs() and one <= other)))
}
