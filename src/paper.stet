// What a student handed in for one passage.
import json { Json }
import ./gaps { Gap, spells }
import ./passage_id { PassageId }

// `gap` is as the student saw it, in case its passage is changed or removed.
pub data Answer is Json { gap: Gap, typed: Text }

// `id` is the passage as the student saw it. Marking one answer takes the whole paper, since the
// other gaps help to find its word in an edited text.
pub data Paper { id: read PassageId, opened_at: Moment, answers: [Answer] }

// Returns whether the answer would be right, if these were its gap's alternatives.
pub fn Answer.is_right_with(self, alternatives: [Text]) -> Bool {
  claim result == (spells(@gap, @typed, @gap.word) or spells_any(self, alternatives))

  Gap { ..@gap, alternatives }.accepts(@typed)
}

pub spec fn spells_any(answer: Answer, alternatives: [Text]) -> Bool {
  any other in alternatives { spells(answer.gap, answer.typed, other) }
}
