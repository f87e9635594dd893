// Shows the teacher how her passages were cut, and what she may want to change.
import extra/tui { Run, Style }
import ./course { Course, Passage }
import ./gaps { Gap }
import ./spelling

const common_style = Style { color: :cyan, underline: true }
const rarer_style = Style { color: :magenta, underline: true, bold: true }
const aside_style = Style { dim: true }

// The whole text, with each missing ending underlined.
pub fn runs(passage: Passage, course: Course) -> List<Run> {
  var shown: List<Run> = [
    Run { text: "Underlined endings are cut, from ", style: aside_style },
    Run { text: "common", style: common_style },
    Run { text: " and ", style: aside_style },
    Run { text: "rarer", style: rarer_style },
    Run { text: " words.\n\n", style: aside_style },
  ]
  var next_gap = 0
  for position, word in passage.text.words {
    if passage.gaps.get(next_gap) is some(gap) and gap.position == position {
      style = if course.is_common(gap.word) { common_style } else { rarer_style }
      shown.push(Run { text: word.before + gap.stem })
      shown.push(Run { text: gap.word[gap.stem.size..], style })
      if not gap.alternatives.is_empty() {
        shown.push(Run { text: " (or {gap.alternatives.join(", ")})", style: aside_style })
      }

      next_gap += 1
    } else {
      shown.push(Run { text: word.before + word.text })
    }
  }

  shown + [Run { text: passage.text.tail }]
}

pub fn passage_advice(passage: Passage, course: Course) -> List<Text> {
  var advice = passage.gaps.flat_map(gap => stem_advice(gap))
  for other in course.passages {
    if other.id.file() != passage.id.file() and other.id.is_same(passage.id) {
      alike = if other.id.shares_text(passage.id) { "the same" } else { "nearly the same" }

      advice.push("{other.id.file()} has {alike} words, so a student gets only one of the two.")
    }
  }

  advice
}

fn stem_advice(gap: Gap) -> List<Text> {
  gap.alternatives
    .filter(other => not spelling.key(other).starts_with(spelling.key(gap.stem)))
    .map(
      other => Text("\"{other}\" doesn't begin with \"{gap.stem}\", so it has to be typed in full.")
    )
}

pub fn course_advice(course: Course) -> List<Text> {
  var advice = List<Text>(), short = List<Text>()
  for level, name in course.levels {
    if not has_two_passages(course, level) { short.push(name) }
  }

  if not short.is_empty() {
    advice.push("It takes two passages to confirm a level. Add more at {short.join(", ")}.")
  }

  if not course.has_word_list {
    advice.push(
      "There's no common-words.txt, so common words are those that recur in the passages."
    )
  }

  advice
}

fn has_two_passages(course: Course, level: Size) -> Bool {
  course.passages.any(
    one => one.level == level
      and course.passages.any(other => other.level == level and not one.id.is_same(other.id))
  )
}
