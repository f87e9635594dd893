// The alternatives that the teacher's screen has loaded, kept for when their words have gone.
import format { Flat }
import json { Json }
import ./course { Course }
import ./passage_id { PassageId, Version }
import ./prose { Word }
import ./wording { identity }

// `word` is the `wording.identity` of the word at `position`.
pub data Choice { position: Size, word: Text, alternatives: List<Text> }

// A place in a later version that has had one of a draft's alternatives, for the same word.
pub data Heir { version: Flat<Version>, position: Size, word: Text, alternative: Text }

// A version of a passage, with the alternatives that it had when it was last loaded.
pub data Draft {
  id: PassageId,
  choices: List<Choice>,
  // The other files that counted as this passage, and lacked some of those alternatives. That they
  // still lack them isn't a withdrawal.
  copies: List<Text> = [],
  // When the screen first loaded a course that didn't have it.
  left_at: Moment? = none,
  // An alternative can be withdrawn there, however different that text is.
  heirs: List<Heir> = [],
}

// The drafts are in the order that they were last loaded.
pub data History { drafts: List<Draft> = [] }

pub History is Json { is_saved = true }

pub fn Draft.new(take id: PassageId, words: [Word]) -> Draft {
  var choices = List<Choice>()
  for position, word in words {
    if word.alternatives.is_empty() { continue }
    choices.push(Choice { position, word: identity(word.text), alternatives: word.alternatives })
  }

  Draft { id, choices }
}

// Returns the drafts whose versions the course no longer has, oldest first.
pub fn History.retired_from(self, course: Course) -> List<Draft> {
  var present = Set.of(course.passages.map(passage => passage.id.version))
  present.extend(course.former_drafts.map(draft => draft.id.version))
  @drafts.filter(draft => not present.has(draft.id.version))
}

// Returns the history as it is once the screen has loaded this course.
pub fn History.after(self, course: Course, now: Moment) -> History {
  var today = copy course.former_drafts
  for passage in course.passages { today.push(Draft.new(passage.id, passage.text.words)) }
  today.sort_by(draft => draft.id.file())

  var drafts = List<Draft>()
  for draft in @retired_from(course) {
    if not draft.matters_after(drafts) { continue }
    heirs = draft.heirs + draft.new_heirs(today)
    drafts.push(Draft { ..draft, heirs, left_at: draft.left_at else now })
  }

  earlier = drafts.size
  for draft in today {
    if not draft.matters_after(drafts[..earlier]) { continue }
    drafts.push(Draft { ..draft, copies: draft.lesser_copies(today) })
  }

  History { drafts }
}

// A draft that has no alternatives is kept only to show that an earlier one's were withdrawn.
fn Draft.matters_after(self, earlier: [Draft]) -> Bool {
  not @choices.is_empty() or earlier.any(other => other.id.is_same(@id))
}

// Only those of its alternatives that have no heir yet are given one.
fn Draft.new_heirs(self, today: [Draft]) -> List<Heir> {
  var waiting = Set<(Text, Text)>(), heirs = List<Heir>()
  for choice in @choices {
    waiting.extend(choice.alternatives.map(alternative => (choice.word, alternative)))
  }

  for heir in @heirs { _ = waiting.swap_remove((heir.word, heir.alternative)) }
  for later in today {
    if waiting.is_empty() or not later.id.is_same(@id) { continue }
    for choice in later.choices {
      for alternative in choice.alternatives {
        if not waiting.has((choice.word, alternative)) { continue }
        heirs.push(Heir {
          version: later.id.version,
          position: choice.position,
          word: choice.word,
          alternative,
        })
      }
    }
  }

  heirs
}

fn Draft.lesser_copies(self, today: [Draft]) -> List<Text> {
  if @choices.is_empty() { return [] }
  today.filter_map(
    other => if other.id.file() != @id.file()
        and other.id.is_same(@id)
        and not other.has_all_of(self) {
      some(other.id.file())
    } else {
      none
    }
  )
}

fn Draft.has_all_of(self, other: Draft) -> Bool {
  @id.shares_text(other.id)
    and other.choices.all(
      wanted => @choices.any(
        own => own.position == wanted.position
          and wanted.alternatives.all(alternative => own.alternatives.has(alternative))
      )
    )
}

// Returns whether a later text has a say in this draft's alternatives, for a student who opened
// the passage at that time. A copy that never had them has none, until the draft has gone.
pub fn Draft.gives_way_to(self, later: PassageId, opened_at: Moment) -> Bool {
  later.is_same(@id)
    and (not @copies.has(later.file()) or (@left_at is some(left) and left < opened_at))
}
