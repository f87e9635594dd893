// Scores the answers to a passage. Only what was typed is saved, and it's marked afresh each time,
// so an alternative that the teacher adds later counts for earlier students too.
import ./course { Course, Passage }
import ./gaps { Gap, spells }
import ./history { Draft }
import ./paper { Answer, Paper, spells_any }
import ./passage_id { PassageId }
import ./prose
import ./tracking { find_counterpart, find_in_version, find_word }
import ./wording { identity }

pub data Mark { answer: Answer, is_right: Bool, is_common: Bool }

pub fn mark(paper: Paper, course: Course) -> List<Mark> {
  claim result.size == paper.answers.size

  // Each answer gets its own mark, and is common or rarer by the text's word.
  claim every at, answer in paper.answers {
    result[at].answer == answer
      and result[at].is_common == course.common_words.has(prose.key(answer.gap.word))
  }

  // An answer is right if it spells the text's word or one of the teacher's alternatives, and is
  // wrong otherwise.
  claim every at, answer in paper.answers { result[at].is_right == is_right(answer, paper, course) }

  // However the text has been edited, an alternative counts if it's wherever the gap's word is.
  claim every at, answer in paper.answers {
    every passage in course.passages {
      if passage.id.is_same(paper.id)
          and allows_everywhere(passage, answer)
          and find_word(passage, answer.gap, paper) returns _ {
        result[at].is_right
      }
    }
  }

  // However spellings are compared, nobody loses a mark for restoring the text letter for letter.
  claim every at, answer in paper.answers {
    if answer.gap.stem + answer.typed == answer.gap.word { result[at].is_right }
  }

  versions = course.versions_of(paper.id)
  drafts = course.drafts_of(paper.id)
  paper.answers.map(answer => Mark {
    answer,
    is_right: is_accepted(answer, paper, course.passages, versions)
      or is_remembered(answer, paper, drafts, course.passages),
    is_common: course.is_common(answer.gap.word),
  })
}

// The alternatives are today's. Those that the gap had count too, if its word has moved or gone,
// and so do those that are remembered.
pub spec fn is_right(answer: Answer, paper: Paper, course: Course) -> Bool {
  spells(answer.gap, answer.typed, answer.gap.word)
    or (any passage in course.passages {
      passage.id.is_same(paper.id) and allows(passage, answer, paper)
    })
    or (spells_any(answer, answer.gap.alternatives) and not any passage in course.passages {
      passage.id.is_same(paper.id) and is_in_place(passage, answer.gap, paper)
    })
    or any_allows(course.drafts_of(paper.id), course.passages, answer, paper)
}

// No right answer becomes wrong when a passage gains alternatives.
pub proof fn more_alternatives_lose_no_mark(
  answer: Answer,
  paper: Paper,
  earlier: Course,
  later: Course,
) {
  require later.retired_drafts == earlier.retired_drafts
  require later.former_drafts == earlier.former_drafts
  require later.passages.size == earlier.passages.size
  require every at, passage in earlier.passages { only_gains(passage, later.passages[at]) }

  claim if is_right(answer, paper, earlier) { is_right(answer, paper, later) }

  prove every at, passage in earlier.passages {
    find_word(passage, answer.gap, paper) == find_word(later.passages[at], answer.gap, paper)
  }
}

pub spec fn only_gains(earlier: Passage, later: Passage) -> Bool {
  later.id == earlier.id
    and later.identities == earlier.identities
    and later.text.words.size == earlier.text.words.size
    and every at, word in earlier.text.words {
      later.text.words[at].text == word.text
        and later.text.words[at].alternatives.starts_with(word.alternatives)
    }
}

spec fn allows(passage: Passage, answer: Answer, paper: Paper) -> Bool {
  find_word(passage, answer.gap, paper) is some(position)
    and spells_any(answer, passage.text.words[position].alternatives)
}

spec fn is_in_place(passage: Passage, gap: Gap, paper: Paper) -> Bool {
  passage.id.was_read_as(paper.id) or find_word(passage, gap, paper) == gap.position
}

spec fn allows_everywhere(passage: Passage, answer: Answer) -> Bool {
  passage.identities.has(identity(answer.gap.word)) and every at, word in passage.identities {
    if word == identity(answer.gap.word) { spells_any(answer, passage.text.words[at].alternatives) }
  }
}

// An alternative may fit only one sentence, so it counts only for its own gap.
fn is_accepted(answer: Answer, paper: Paper, passages: [Passage], versions: [Size]) -> Bool {
  require versions.all(version => version < passages.size)

  claim result
    == (spells(answer.gap, answer.typed, answer.gap.word)
      or (any version in versions { allows(passages[version], answer, paper) })
      or (spells_any(answer, answer.gap.alternatives)
        and not any version in versions { is_in_place(passages[version], answer.gap, paper) }))

  gap = answer.gap
  if answer.is_right_with([]) { return true }

  var has_stayed = false
  for at, version in versions {
    invariant has_stayed == any done in versions[..at] { is_in_place(passages[done], gap, paper) }

    if passages[version].id.was_read_as(paper.id) { has_stayed = true }
    position = find_word(passages[version], gap, paper) else continue
    alternatives = passages[version].text.words[position].alternatives
    if answer.is_right_with(alternatives) { return true }
    if position == gap.position { has_stayed = true }
  }

  not has_stayed and gap.accepts(answer.typed)
}

// Returns whether a draft had the answer as an alternative, and no later text has had its word.
// One that has decides for itself, so that the teacher can withdraw an alternative.
fn is_remembered(answer: Answer, paper: Paper, drafts: [Draft], passages: [Passage]) -> Bool {
  claim result == any_allows(drafts, passages, answer, paper)

  for at, draft in drafts {
    invariant not any done in 0..at { still_allows(drafts, done, passages, answer, paper) }

    position = find_allowed(draft, answer, paper) else continue
    is_replaced = drafts[at + 1..].any(later => replaces(later.id, draft, position, answer, paper))
      or passages.any(later => replaces(later.id, draft, position, answer, paper))
    if not is_replaced { return true }
  }

  false
}

spec fn any_allows(drafts: [Draft], passages: [Passage], answer: Answer, paper: Paper) -> Bool {
  opaque

  any at in 0..drafts.size { still_allows(drafts, at, passages, answer, paper) }
}

spec fn still_allows(
  drafts: [Draft],
  at: Size,
  passages: [Passage],
  answer: Answer,
  paper: Paper,
) -> Bool {
  drafts.get(at) is some(draft)
    and find_allowed(draft, answer, paper) is some(position)
    and (every later in drafts[at + 1..] { not replaces(later.id, draft, position, answer, paper) })
    and every later in passages { not replaces(later.id, draft, position, answer, paper) }
}

// Returns where the gap's word is in the draft, if this answer is right there.
fn find_allowed(draft: Draft, answer: Answer, paper: Paper) -> Size? {
  claim if result is some(position) {
    any choice in draft.choices {
      choice.position == position
        and (spells_any(answer, choice.alternatives)
          or spells(answer.gap, answer.typed, answer.gap.word))
    }
  }

  word = identity(answer.gap.word)
  fitting = draft.choices.filter(
    choice => choice.word == word and answer.is_right_with(choice.alternatives)
  )
  if fitting.is_empty() { return none }
  position = try find_in_version(draft.id, answer.gap, paper)
  fitting.first_where(choice => choice.position == position)?.position
}

// Returns whether `later` has the gap's own word, or the one at `position` in the draft, which may
// have stood in for it. The same word in a new sentence counts only once it has had this answer as
// an alternative, and one that was already in the draft never does.
fn replaces(later: PassageId, draft: Draft, position: Size, answer: Answer, paper: Paper) -> Bool {
  // Another passage never withdraws an alternative.
  claim if result { later.is_same(paper.id) }

  // Its former draft speaks for such a text, and knows just where the word is.
  if later.was_read_as(paper.id) or not later.is_same(paper.id) { return false }

  gap = answer.gap
  is_heir = draft.heirs.any(
    heir => heir.version == later.version
      and answer.is_right_with([heir.alternative])
      and find_in_version(later, gap, paper) == heir.position
      and (find_counterpart(later, heir.position, draft.id) else position) == position
  )
  if is_heir { return true }
  if not draft.gives_way_to(later, paper.opened_at) { return false }
  find_counterpart(paper.id, gap.position, later) is not none
    or (find_counterpart(draft.id, position, later) is some(found)
      and find_in_version(later, gap, paper) == found)
}
