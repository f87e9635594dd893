// Scores the answers to a passage. Only what was typed is saved, and it's marked afresh each time,
// so an alternative that the teacher adds later counts for earlier students too.
import json { Json }
import ./course { Course, PassageId }
import ./gaps { Gap }
import ./prose { Word }

// `gap` is as the student saw it, in case its passage is changed or removed.
pub data Answer is Json { gap: Gap, typed: Text }

pub data Mark { answer: Answer, is_right: Bool, is_common: Bool }

pub data Tally { right: Size, total: Size }

pub data Score { all: Tally, common: Tally, rarer: Tally }

pub fn mark(answers: [Answer], id: PassageId, course: Course) -> List<Mark> {
  claim result.size == answers.size

  // There can be several, if the passage was copied, or if another has taken its old file name.
  versions: List<[Word]> = course.passages.filter_map(passage => if passage.id.is_same(id) {
    passage.text.words[..]
  } else {
    none
  })

  answers.map(answer => Mark {
    answer,
    is_right: is_accepted(answer, versions),
    is_common: course.is_common(answer.gap.word),
  })
}

// The word has to be in the same place, since an alternative may fit only one sentence. If it's no
// longer there in any version of the passage, the alternatives stay as they were.
fn is_accepted(answer: Answer, versions: [[Word]]) -> Bool {
  gap = answer.gap
  var is_in_place = false
  for words in versions {
    if words.get(gap.position) is some(word) and word.text == gap.word {
      if Gap { ..gap, alternatives: word.alternatives }.accepts(answer.typed) { return true }
      is_in_place = true
    }
  }

  not is_in_place and gap.accepts(answer.typed)
}

pub fn score(marks: [Mark]) -> Score {
  // Each answer counts once, as a common word or as a rarer one.
  claim result.all.total == marks.size
  claim result.common.total + result.rarer.total == result.all.total
  claim result.common.right + result.rarer.right == result.all.right

  // Each tally is of its own words, and counts every one of them that's right.
  claim is_tally_of(result.all, marks)
  claim is_tally_of(result.common, marks.filter(mark => mark.is_common))
  claim is_tally_of(result.rarer, marks.filter(mark => not mark.is_common))

  Score {
    all: Tally { right: marks.count(mark => mark.is_right), total: marks.size },
    common: Tally {
      right: marks.count(mark => mark.is_common and mark.is_right),
      total: marks.count(mark => mark.is_common),
    },
    rarer: Tally {
      right: marks.count(mark => not mark.is_common and mark.is_right),
      total: marks.count(mark => not mark.is_common),
    },
  }
}

spec fn is_tally_of(tally: Tally, marks: [Mark]) -> Bool {
  tally.total == marks.size and tally.right == marks.count(mark => mark.is_right)
}

// This rounds down, so that a fail is never shown as the pass mark.
pub fn Tally.percent(self) -> Int? {
  claim (result is none) == (@total == 0)
  claim if result is some(percent) { percent * @total <= @right * 100 < (percent + 1) * @total }

  if @total == 0 { none } else { @right * 100 / @total }
}

pub fn Tally.reaches(self, pass_mark: Int) -> Bool {
  // The pass mark itself passes, and nothing below it does.
  claim result == (@total > 0 and @right * 100 >= pass_mark * @total)

  @percent() is some(percent) and percent >= pass_mark
}
