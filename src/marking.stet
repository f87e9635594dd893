// Marks the answers to a passage. Only what was typed is saved, and it's marked afresh each time,
// so an alternative that the teacher adds later counts for earlier students too.
import ./course { Course, Passage }
import ./gaps { Gap, spells }
import ./paper { Answer, Paper, spells_any }
import ./remembered
import ./spelling
import ./tracking { find_word, has_stayed }
import ./wording { identity }

pub data Mark { answer: Answer, is_right: Bool, is_common: Bool }

pub fn mark(paper: Paper, course: Course) -> List<Mark> {
  claim result.size == paper.answers.size

  // Each answer gets its own mark, and is common or rarer by the text's word.
  claim every at, answer in paper.answers {
    result[at].answer == answer
      and result[at].is_common == course.common_words.has(spelling.key(answer.gap.word))
  }

  // An answer is right if it spells the text's word or one of the teacher's alternatives, and is
  // wrong otherwise.
  claim every at, answer in paper.answers { result[at].is_right == is_right(answer, paper, course) }

  // However the text has been edited, an alternative counts if it's wherever the gap's word is.
  claim every at, answer in paper.answers {
    every passage in course.passages {
      if passage.id.is_same(paper.id)
          and allows_everywhere(passage, answer)
          and find_word(passage, answer.gap, paper) returns _ {
        result[at].is_right
      }
    }
  }

  // However spellings are compared, nobody loses a mark for restoring the text letter for letter.
  claim every at, answer in paper.answers {
    if answer.gap.stem + answer.typed == answer.gap.word { result[at].is_right }
  }

  versions = course.versions_of(paper.id)
  drafts = course.drafts_of(paper.id)
  paper.answers.map(answer => Mark {
    answer,
    is_right: is_accepted(answer, paper, course.passages, versions)
      or remembered.allows(answer, paper, drafts, course.passages),
    is_common: course.is_common(answer.gap.word),
  })
}

// The alternatives are today's. Those that the gap had count too, if its word has moved or gone,
// and so do those that are remembered.
pub spec fn is_right(answer: Answer, paper: Paper, course: Course) -> Bool {
  spells(answer.gap, answer.typed, answer.gap.word)
    or (any passage in course.passages {
      passage.id.is_same(paper.id) and allows(passage, answer, paper)
    })
    or (spells_any(answer, answer.gap.alternatives) and not any passage in course.passages {
      passage.id.is_same(paper.id) and is_in_place(passage, answer.gap, paper)
    })
    or remembered.any_allows(course.drafts_of(paper.id), course.passages, answer, paper)
}

// No right answer becomes wrong when a passage gains alternatives.
pub proof fn more_alternatives_lose_no_mark(
  answer: Answer,
  paper: Paper,
  earlier: Course,
  later: Course,
) {
  require later.retired_drafts == earlier.retired_drafts
  require later.former_drafts == earlier.former_drafts
  require later.passages.size == earlier.passages.size
  require every at, passage in earlier.passages { only_gains(passage, later.passages[at]) }

  claim if is_right(answer, paper, earlier) { is_right(answer, paper, later) }

  prove every at, passage in earlier.passages {
    find_word(passage, answer.gap, paper) == find_word(later.passages[at], answer.gap, paper)
  }
}

pub spec fn only_gains(earlier: Passage, later: Passage) -> Bool {
  later.id == earlier.id
    and later.identities == earlier.identities
    and later.text.words.size == earlier.text.words.size
    and every at, word in earlier.text.words {
      later.text.words[at].text == word.text
        and later.text.words[at].alternatives.starts_with(word.alternatives)
    }
}

spec fn allows(passage: Passage, answer: Answer, paper: Paper) -> Bool {
  find_word(passage, answer.gap, paper) is some(position)
    and spells_any(answer, passage.text.words[position].alternatives)
}

spec fn is_in_place(passage: Passage, gap: Gap, paper: Paper) -> Bool {
  passage.id.was_read_as(paper.id) or find_word(passage, gap, paper) == gap.position
}

spec fn allows_everywhere(passage: Passage, answer: Answer) -> Bool {
  passage.identities.has(identity(answer.gap.word)) and every at, word in passage.identities {
    if word == identity(answer.gap.word) { spells_any(answer, passage.text.words[at].alternatives) }
  }
}

// An alternative may fit only one sentence, so it counts only for its own gap.
fn is_accepted(answer: Answer, paper: Paper, passages: [Passage], versions: [Size]) -> Bool {
  require versions.all(version => version < passages.size)

  claim result
    == (spells(answer.gap, answer.typed, answer.gap.word)
      or (any version in versions { allows(passages[version], answer, paper) })
      or (spells_any(answer, answer.gap.alternatives)
        and not any version in versions { is_in_place(passages[version], answer.gap, paper) }))

  answer.is_right_with([])
    or versions.any(version => is_right_in(passages[version], answer, paper))
    or (not answer.gap.alternatives.is_empty()
      and answer.is_right_with(answer.gap.alternatives)
      and not versions.any(version => has_stayed(passages[version], answer.gap, paper)))
}

fn is_right_in(passage: Passage, answer: Answer, paper: Paper) -> Bool {
  find_word(passage, answer.gap, paper) is some(position)
    and answer.is_right_with(passage.text.words[position].alternatives)
}
