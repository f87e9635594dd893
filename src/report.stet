// Words a test's result: the likely level or range, why, and the scores that it rests on.
import time
import unicode
import ./course { Course }
import ./ladder { Outcome, Placement, below_easiest }
import ./marking { Mark, Score, Tally }
import ./student { Attempt, Student }

pub type Tone = plain | heading | conflict | aside

pub data Line { text: Text, tone: Tone = :plain }

const blank = Line { text: "" }

// The result in a few words, such as "B1" or "A2 to B1".
pub fn verdict(student: Student, test_number: Size, course: Course) -> Text {
  outcomes = student.outcomes(test_number, course)
  if test_number >= student.finished_tests { return "not finished" }
  if outcomes.is_empty() { return "no result" }
  range_text(ladder.place(outcomes, course.levels.size), course)
}

// This is what the student sees, so it gives away no words of a passage.
pub fn summary(student: Student, test_number: Size, course: Course) -> List<Line> {
  attempts = student.attempts_in(test_number)
  outcomes = student.outcomes(test_number, course)
  placement = ladder.place(outcomes, course.levels.size)
  var lines = List<Line>()
  if test_number >= student.finished_tests {
    lines.push(Line { text: "This test isn't finished.", tone: :heading })
  } else if outcomes.is_empty() {
    lines.push(Line { text: "No level can be given, since no passage counts.", tone: :heading })
  } else {
    kind = if placement.low() == placement.high() { "level" } else { "range" }
    lines.push(Line { text: "Likely {kind}: {range_text(placement, course)}", tone: :heading })
    lines.push(Line { text: reason(placement, course) })
  }

  lines.push(blank)
  lines.append(evidence(attempts, placement, course))
  lines.push(blank)
  lines.push(Line {
    text: "A passage is passed at {course.pass_mark}% of all words.",
    tone: :aside,
  })

  lines
}

// This is what the teacher sees: each test, the latest first, with its wrong answers.
pub fn full(student: Student, course: Course) -> List<Line> {
  var lines = List<Line>()
  for test_number in reverse 0..=student.finished_tests {
    attempts = student.attempts_in(test_number)
    began = (attempts.first() else continue).shown_at
    if not lines.is_empty() { lines.push(blank) }
    lines.push(Line { text: "{student.name}, test {test_number + 1}, {time.date(began)}" })
    lines.append(summary(student, test_number, course))
    for at, attempt in attempts { lines.append(wrong_answers(at + 1, attempt, course)) }
  }

  lines
}

fn range_text(placement: Placement, course: Course) -> Text {
  low = level_text(placement.low(), course)
  if placement.low() == placement.high() { return low }
  "{low} to {level_text(placement.high(), course)}"
}

fn level_text(level: Int, course: Course) -> Text {
  if level == below_easiest { "below {course.levels[0]}" } else { course.levels[level] }
}

fn reason(placement: Placement, course: Course) -> Text {
  passed = course.levels.get(placement.hardest_passed)
  failed = course.levels.get(placement.easiest_failed)
  if placement.has_conflict() and passed is some(hard) and failed is some(easy) {
    return "The results conflict: a passage was passed at {hard}, but one was failed at {easy}."
  }

  var sentences: List<Text> = [
    if passed is some(level) {
      "The hardest level passed was {level}."
    } else {
      "Nothing was passed."
    },
    if failed is some(level) {
      "The easiest level failed was {level}."
    } else {
      "Nothing was failed."
    },
  ]
  untried = course.levels[placement.low() + 1..placement.high() + 1]
  if not untried.is_empty() { sentences.push("There's no result at {untried.join(", ")}.") }
  if placement.low() == course.levels.size - 1 { sentences.push("The course goes no higher.") }
  sentences.join(" ")
}

// A table with a row for each passage, in the order that they were taken.
fn evidence(attempts: [Attempt], placement: Placement, course: Course) -> List<Line> {
  var rows: List<List<Text>> = [
    ["#", "Level", "All words", "Common words", "Rarer words", "Result"],
  ]
  var tones: List<Tone> = [:aside], counted = List<Mark>()
  for at, attempt in attempts {
    marks = attempt.marks(course)
    outcome = attempt.outcome(course)
    is_at_odds = outcome is some(known) and placement.conflicts_with(known)
    result: Text = match outcome {
      some(Outcome { passed: true, .. }) => "passed"
      some(_) => "failed"
      none => if marks is none { "not handed in" } else { "unknown level" }
    }

    scores = if marks is some(given) { score_cells(marking.score(given)) } else { ["", "", ""] }
    label: List<Text> = ["{at + 1}", attempt.level]
    rows.push(label + scores + [if is_at_odds { "{result} (conflict)" } else { result }])
    tones.push(if is_at_odds { :conflict } else { :plain })
    if outcome is not none and marks is some(given) { counted.append(given) }
  }

  total: List<Text> = ["", "Total"]
  rows.push(total + score_cells(marking.score(counted)) + [""])
  tones.push(:heading)

  table_text = unicode.format_table(rows, [:right, :left, :right, :right, :right, :left])
  texts = table_text.lines()
  List.filled_by(rows.size, at => Line { text: texts[at].trim_end(), tone: tones[at] })
}

fn score_cells(score: Score) -> List<Text> {
  [tally_text(score.all), tally_text(score.common), tally_text(score.rarer)]
}

fn tally_text(tally: Tally) -> Text {
  percent = tally.percent() else return "-"
  "{tally.right}/{tally.total} {"{percent}%".pad_start(4)}"
}

fn wrong_answers(number: Int, attempt: Attempt, course: Course) -> List<Line> {
  var lines: List<Line> = [blank, Line { text: "{number}. {attempt.passage.file}", tone: :heading }]
  marks = attempt.marks(course) else return lines + [Line { text: "Not handed in." }]
  for (title, is_common) in [("Common", true), ("Rarer", false)] {
    missed = marks.filter(mark => mark.is_common == is_common and not mark.is_right).map(mark => {
      answer = mark.answer
      if answer.typed.is_empty() {
        answer.gap.word
      } else {
        "{answer.gap.word} ({answer.gap.stem}{answer.typed})"
      }
    })

    listed = if missed.is_empty() { "none" } else { missed.join(", ") }
    lines.push(Line { text: "{title} words missed: {listed}" })
  }

  lines
}
