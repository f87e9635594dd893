// Decides whether an alternative from one of the history's drafts still makes an answer right.
//
// It does until a later version of the passage takes over, by having the same word. From then on
// that version's alternatives decide. So changing {grey|gray} to "grey" withdraws "gray", while
// changing it to "dark", or removing the passage, takes no mark away.
import ./course { Passage }
import ./gaps { spells }
import ./history { Draft }
import ./paper { Answer, Paper, spells_any }
import ./passage_id { PassageId }
import ./tracking { find_counterpart, find_in_version }
import ./wording { identity }

// The word at `position` in `draft` has an alternative that makes this answer right. It's the gap's
// own word, or else one that stands in for it.
data Backing { answer: read Answer, paper: Paper, draft: read Draft, position: Size }

// `drafts` are those of the paper's passage, oldest first, and `passages` are today's.
pub fn allows(answer: Answer, paper: Paper, drafts: [Draft], passages: [Passage]) -> Bool {
  claim result == any_allows(drafts, passages, answer, paper)

  for at, draft in drafts {
    backing = find_backing(draft, answer, paper) else continue
    is_replaced = drafts[at + 1..].any(later => backing.is_replaced_by(later.id))
      or passages.any(later => backing.is_replaced_by(later.id))
    if not is_replaced { return true }
  }

  false
}

pub spec fn any_allows(drafts: [Draft], passages: [Passage], answer: Answer, paper: Paper) -> Bool {
  opaque

  any at in 0..drafts.size { still_allows(drafts, at, passages, answer, paper) }
}

spec fn still_allows(
  drafts: [Draft],
  at: Size,
  passages: [Passage],
  answer: Answer,
  paper: Paper,
) -> Bool {
  drafts.get(at) is some(draft)
    and find_backing(draft, answer, paper) is some(backing)
    and (every later in drafts[at + 1..] { not backing.is_replaced_by(later.id) })
    and every later in passages { not backing.is_replaced_by(later.id) }
}

fn find_backing(draft: Draft, answer: Answer, paper: Paper) -> Backing? {
  claim if result is some(backing) {
    backing.answer == answer and backing.paper == paper and backing.draft == draft
  }

  claim if result is some(backing) {
    any choice in draft.choices {
      choice.position == backing.position
        and (spells_any(answer, choice.alternatives)
          or spells(answer.gap, answer.typed, answer.gap.word))
    }
  }

  word = identity(answer.gap.word)
  fitting = draft.choices.filter(
    choice => choice.word == word and answer.is_right_with(choice.alternatives)
  )
  if fitting.is_empty() { return none }
  position = try find_in_version(draft.id, answer.gap, paper)
  if not fitting.any(choice => choice.position == position) { return none }
  Backing { answer, paper, draft, position }
}

// Returns whether the alternatives of `later` decide this answer, in place of the draft's.
fn Backing.is_replaced_by(self, later: PassageId) -> Bool {
  // Another passage never withdraws an alternative.
  claim if result { later.is_same(@paper.id) }

  has_say(later, @paper)
    and (@was_carried_into(later)
      or (@draft.gives_way_to(later, @paper.opened_at) and @has_word_in(later)))
}

// A text that the paper split differently leaves it to its former draft, which counts the words as
// the paper does.
fn has_say(version: PassageId, paper: Paper) -> Bool {
  not version.was_read_as(paper.id) and version.is_same(paper.id)
}

// Returns whether the teacher has written this alternative in `later`, at the word that the answer
// is marked against. She can then withdraw it there, however much she has rewritten the text.
fn Backing.was_carried_into(self, later: PassageId) -> Bool {
  @draft.heirs.any(
    heir => heir.version == later.version
      and @answer.is_right_with([heir.alternative])
      and find_in_version(later, @answer.gap, @paper) == heir.position
      and not @is_another_use(later, heir.position)
  )
}

// Returns whether that word of `later` was already in the draft, somewhere else.
fn Backing.is_another_use(self, later: PassageId, position: Size) -> Bool {
  find_counterpart(later, position, @draft.id) is some(earlier) and earlier != @position
}

// Returns whether `later` still has the gap's own word, or marks the answer against the same
// stand-in as the draft.
fn Backing.has_word_in(self, later: PassageId) -> Bool {
  find_counterpart(@paper.id, @answer.gap.position, later) is not none
    or (find_counterpart(@draft.id, @position, later) is some(found)
      and find_in_version(later, @answer.gap, @paper) == found)
}
