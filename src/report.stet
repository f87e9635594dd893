// Words a test's result: the likely level or range, why, and the scores that it rests on.
import time
import unicode
import ./course { Course }
import ./ladder { Outcome, Placement, below_easiest }
import ./marking { Mark }
import ./scoring { Score, Tally }
import ./spelling
import ./student { Attempt, Student }

pub type Tone = plain | heading | conflict | aside

pub data Line { text: Text, tone: Tone = :plain }

const blank = Line { text: "" }

// The result in a few words, such as "B1" or "A2 to B1".
pub fn verdict(student: Student, test_number: Size, course: Course) -> Text {
  claim if placement_in(student, test_number, course) is some(placement) {
    result == range_text(placement, course)
  } else {
    result == "not finished" or result == "no result"
  }

  outcomes = student.outcomes(test_number, course)
  if test_number >= student.finished_tests { return "not finished" }
  if outcomes.is_empty() { return "no result" }
  range_text(ladder.place(outcomes, course.levels.size), course)
}

// A test gives a level once it's finished, from its own results, if it has any.
spec fn placement_in(student: Student, test_number: Size, course: Course) -> Placement? {
  outcomes = student.outcomes(test_number, course)
  if test_number >= student.finished_tests or outcomes.is_empty() { return none }

  // This is never so, but `place` requires it.
  if any outcome in outcomes { outcome.level >= course.levels.size } { return none }
  ladder.place(outcomes, course.levels.size)
}

// This is what the student sees, so it gives away no words of a passage.
pub fn summary(student: Student, test_number: Size, course: Course) -> List<Line> {
  // The heading gives this test's level or range, and a conflict is explained below it.
  claim if placement_in(student, test_number, course) is some(placement) {
    word = if placement.low() == placement.high() { "level" } else { "range" }
    result[0].text == "Likely {word}: {range_text(placement, course)}"
      and result[1].text == reason(placement, course)
  } else {
    result[0].text == "This test isn't finished."
      or result[0].text == "No level can be given, since no passage counts."
  }

  // Each of this test's passages has a row, after four lines of headings. It's marked if another
  // result disagrees with it, and only then.
  claim if placement_in(student, test_number, course) is not none {
    every at, attempt in student.attempts_in(test_number) {
      (result[4 + at].tone is :conflict)
        == (attempt.outcome(course) is some(outcome)
          and any other in student.outcomes(test_number, course) {
            ladder.disagree(outcome, other)
          })
    }
  }

  attempts = student.attempts_in(test_number)
  outcomes = student.outcomes(test_number, course)
  placement = ladder.place(outcomes, course.levels.size)
  var lines = List<Line>()
  if test_number >= student.finished_tests {
    lines.push(Line { text: "This test isn't finished.", tone: :heading })
  } else if outcomes.is_empty() {
    lines.push(Line { text: "No level can be given, since no passage counts.", tone: :heading })
  } else {
    kind = if placement.low() == placement.high() { "level" } else { "range" }
    lines.push(Line { text: "Likely {kind}: {range_text(placement, course)}", tone: :heading })
    lines.push(Line { text: reason(placement, course) })
  }

  lines.push(blank)
  lines.append(evidence(attempts, placement, course))
  lines.push(blank)
  lines.push(Line {
    text: "A passage is passed at {course.pass_mark}% of all words.",
    tone: :aside,
  })

  lines
}

// This is what the teacher sees: each test, the latest first, with its wrong answers.
pub fn full(student: Student, course: Course) -> List<Line> {
  var lines = List<Line>()
  for test_number in reverse 0..=student.finished_tests {
    attempts = student.attempts_in(test_number)
    began = (attempts.first() else continue).shown_at
    if not lines.is_empty() { lines.push(blank) }
    lines.push(Line { text: "{student.name}, test {test_number + 1}, {time.date(began)}" })
    lines.append(summary(student, test_number, course))
    for at, attempt in attempts { lines.append(wrong_answers(at + 1, attempt, course)) }
  }

  lines
}

fn range_text(placement: Placement, course: Course) -> Text {
  claim if placement.low() == placement.high() {
    result == level_name(placement.low(), course)
  } else {
    result == level_name(placement.low(), course) + " to " + level_name(placement.high(), course)
  }

  low = level_text(placement.low(), course)
  if placement.low() == placement.high() { return low }
  "{low} to {level_text(placement.high(), course)}"
}

spec fn level_name(level: Int, course: Course) -> [u8] {
  if 0 <= level < course.levels.size {
    course.levels[level]
  } else {
    "below " + (course.levels.first() else "")
  }
}

fn level_text(level: Int, course: Course) -> Text {
  if level == below_easiest { "below {course.levels[0]}" } else { course.levels[level] }
}

fn reason(placement: Placement, course: Course) -> Text {
  claim if 0 <= placement.easiest_failed <= placement.hardest_passed < course.levels.size {
    high = course.levels[placement.hardest_passed]
    low = course.levels[placement.easiest_failed]
    result == "The results conflict: a passage was passed at {high}, but one was failed at {low}."
  }

  passed = course.levels.get(placement.hardest_passed)
  failed = course.levels.get(placement.easiest_failed)
  if placement.has_conflict() and passed is some(hard) and failed is some(easy) {
    return "The results conflict: a passage was passed at {hard}, but one was failed at {easy}."
  }

  var sentences: List<Text> = [
    if passed is some(level) {
      "The hardest level passed was {level}."
    } else {
      "Nothing was passed."
    },
    if failed is some(level) {
      "The easiest level failed was {level}."
    } else {
      "Nothing was failed."
    },
  ]
  untried = course.levels[placement.low() + 1..placement.high() + 1]
  if not untried.is_empty() { sentences.push("There's no result at {untried.join(", ")}.") }
  if placement.low() == course.levels.size - 1 { sentences.push("The course goes no higher.") }
  sentences.join(" ")
}

// `counted` has the marks that go into the total.
data Row { cells: List<Text>, tone: Tone, counted: List<Mark> = [] }

fn evidence_row(number: Int, attempt: Attempt, placement: Placement, course: Course) -> Row {
  claim (result.tone is :conflict) == is_at_odds(attempt, placement, course)

  // A printed report has no colors, so the row says it in words too.
  claim result.cells.size == 6 and result.cells[1] == attempt.level
  claim if attempt.outcome(course) is some(outcome) {
    result.cells[5] == match (outcome.passed, placement.conflicts_with(outcome)) {
      (true, false) => "passed"
      (true, true) => "passed (conflict)"
      (false, false) => "failed"
      (false, true) => "failed (conflict)"
    }
  }

  // The scores are in the order of the table's headings.
  claim if attempt.marks(course) is some(marks) and scoring.score(marks) returns score {
    result.cells[2] == tally_text(score.all)
      and result.cells[3] == tally_text(score.common)
      and result.cells[4] == tally_text(score.rarer)
  }

  label: List<Text> = ["{number}", attempt.level]
  marks = attempt.marks(course)
    else return Row { cells: label + ["", "", "", "not handed in"], tone: :plain }

  score = scoring.score(marks)
  scored = label + score_cells(score)
  outcome = attempt.outcome_with(score, course)
    else return Row { cells: scored + ["unknown level"], tone: :plain }

  ending: Text = if outcome.passed { "passed" } else { "failed" }
  if placement.conflicts_with(outcome) {
    Row { cells: scored + ["{ending} (conflict)"], tone: :conflict, counted: marks }
  } else {
    Row { cells: scored + [ending], tone: :plain, counted: marks }
  }
}

spec fn is_at_odds(attempt: Attempt, placement: Placement, course: Course) -> Bool {
  attempt.outcome(course) is some(outcome) and placement.conflicts_with(outcome)
}

// A table with a row for each passage, in the order that they were taken.
fn evidence(attempts: [Attempt], placement: Placement, course: Course) -> List<Line> {
  claim result.size == attempts.size + 2
  claim every at, attempt in attempts {
    (result[at + 1].tone is :conflict) == is_at_odds(attempt, placement, course)
  }

  var rows: List<List<Text>> = [
    ["#", "Level", "All words", "Common words", "Rarer words", "Result"],
  ]
  var tones: List<Tone> = [:aside], counted = List<Mark>()
  for at, attempt in attempts {
    row = evidence_row(at + 1, attempt, placement, course)
    rows.push(row.cells)
    tones.push(row.tone)
    counted.append(row.counted)
  }

  total: List<Text> = ["", "Total"]
  rows.push(total + score_cells(scoring.score(counted)) + [""])
  tones.push(:heading)

  table_text = unicode.format_table(rows, [:right, :left, :right, :right, :right, :left])
  texts = table_text.lines()
  List.filled_by(rows.size, at => Line { text: texts[at].trim_end(), tone: tones[at] })
}

fn score_cells(score: Score) -> List<Text> {
  [tally_text(score.all), tally_text(score.common), tally_text(score.rarer)]
}

fn tally_text(tally: Tally) -> Text {
  percent = tally.percent() else return "-"
  "{tally.right}/{tally.total} {"{percent}%".pad_start(4)}"
}

fn wrong_answers(number: Int, attempt: Attempt, course: Course) -> List<Line> {
  var lines: List<Line> = [
    blank,
    Line { text: "{number}. {attempt.passage.file()}", tone: :heading },
  ]
  marks = attempt.marks(course) else return lines + [Line { text: "Not handed in." }]
  for (title, is_common) in [("Common", true), ("Rarer", false)] {
    missed = marks.filter(mark => mark.is_common == is_common and not mark.is_right).map(mark => {
      answer = mark.answer
      if answer.typed.is_empty() {
        answer.gap.word
      } else {
        "{answer.gap.word} ({spelling.lower(answer.gap.whole_word(answer.typed))})"
      }
    })

    listed = if missed.is_empty() { "none" } else { missed.join(", ") }
    lines.push(Line { text: "{title} words missed: {listed}" })
  }

  lines
}
