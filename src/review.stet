// The class's wrong answers, gathered for the teacher to review, and what accepting one would do.
import json { Json }
import ./course { Course, Passage }
import ./marking
import ./paper { Answer, Paper }
import ./report
import ./spelling
import ./student { Attempt, Student }
import ./tracking

// A word's position in the text that has this fingerprint.
pub data Spot is Json { fingerprint: Text, position: Size }

// One wrong answer to one gap.
pub data Row {
  // These four are as they are today.
  file: Text,
  fingerprint: Text,
  position: Size,
  word: Text,
  answer: Text,
  // The names of those who gave it.
  students: List<Text>,
  // Its gap, in each text that they saw.
  given_at: List<Spot>,
}

// A position in the course's passages, and then one in that passage's words.
type Home = (Size, Size)

// `record` is a position in the records, and `spelling` is a whole word.
data Given { home: Home, spot: Spot, record: Size, spelling: Text }

pub fn rows(records: [Student], course: Course) -> List<Row> {
  var by_home = Map<Home, List<Given>>()
  for at, record in records {
    for attempt in record.attempts {
      for given in wrong_answers(at, attempt, course) {
        by_home.get_or_insert(given.home, []).push(given)
      }
    }
  }

  numbers = student.student_numbers(records)
  var found = List<Row>()
  for (passage, position), answers in by_home {
    for _, alike in group_alike(answers) {
      var counted = Set<Size>(), students = List<Text>(), given_at = List<Spot>()
      for given in alike {
        if counted.add(numbers[given.record]) { students.push(records[given.record].name) }
        given_at.push_unique(given.spot)
      }

      found.push(Row {
        file: course.passages[passage].id.file(),
        fingerprint: course.passages[passage].id.fingerprint(),
        position,
        word: course.passages[passage].text.words[position].text,
        answer: alike.map(given => given.spelling).min() else panic("a group is never empty"),
        students,
        given_at,
      })
    }
  }

  found.sort_by(row => (-row.students.size, row.file[..], row.position, row.answer[..]))
  found
}

// Each answer goes to the first file by name that counts as its passage and has its word.
fn wrong_answers(record: Size, attempt: Attempt, course: Course) -> List<Given> {
  paper = attempt.paper() else return []
  var versions = course.versions_of(paper.id), found = List<Given>()
  versions.sort_by(version => course.passages[version].id.file())
  for mark in marking.mark(paper, course) {
    (gap, typed) = (mark.answer.gap, mark.answer.typed)
    if mark.is_right or typed.is_empty() { continue }
    for version in versions {
      position = tracking.find_word(course.passages[version], gap, paper) else continue
      spot = Spot { fingerprint: paper.id.fingerprint(), position: gap.position }
      found.push(Given { home: (version, position), spot, record, spelling: gap.whole_word(typed) })
      break
    }
  }

  found
}

// Puts one gap's answers in lower case, and groups those that are marked alike. A capital I is
// marked like both i and ı, so it goes with ı if anyone typed that.
fn group_alike(answers: [Given]) -> Map<Text, List<Given>> {
  keys = Set.of(answers.map(given => spelling.key(given.spelling)))
  lowered = answers.map(given => {
    turkish = spelling.with_turkish_i(given.spelling)
    Given {
      ..given,
      spelling: spelling.lower(
        if keys.has(spelling.key(turkish)) { turkish } else { given.spelling }
      ),
    }
  })

  lowered.group_by(given => spelling.key(given.spelling))
}

// Returns the row with the students that it has in `later`, if any.
pub fn Row.as_in(self, later: [Row]) -> Row {
  found = later.first_where(
    row => row.file == @file
      and row.position == @position
      and spelling.key(row.answer) == spelling.key(@answer)
  ) else return Row { ..self, students: [] }

  Row { ..found, answer: @answer }
}

// `before` and `after` are a test's level or range.
pub data Change { student: Text, test_number: Size, before: Text, after: Text }

// What accepting a row's answer would do. `amended` is none if it can't be an alternative.
pub data Proposal { row: Row, passage: Passage, amended: Passage?, changes: List<Change> }

pub fn propose(row: Row, records: [Student], course: Course) -> Proposal {
  claim result.row == row and course.passage_in(row.file) == result.passage
  claim result.amended == result.passage.with_alternative(row.position, row.answer)
  claim if result.amended is some(amended) and course.with_passage(amended) returns later {
    are_the_changes(result.changes, course, later, records)
  }

  passage = course.passage_in(row.file) else panic("a row is in one of its course's passages")
  amended = passage.with_alternative(row.position, row.answer)
    else return Proposal { row, passage, amended: none, changes: [] }

  Proposal {
    row,
    passage,
    amended,
    changes: changes_between(course, course.with_passage(amended), records),
  }
}

// Every test whose result differs is listed, with both results, and no other is.
pub spec fn are_the_changes(
  changes: [Change],
  earlier: Course,
  later: Course,
  records: [Student],
) -> Bool {
  are_all_real(changes, earlier, later, records) and every record in records {
    has_all_of(changes, record, record.finished_tests, earlier, later)
  }
}

spec fn are_all_real(
  changes: [Change],
  earlier: Course,
  later: Course,
  records: [Student],
) -> Bool {
  every change in changes {
    change.before != change.after
      and any record in records { describes(change, record, earlier, later) }
  }
}

spec fn has_all_of(
  changes: [Change],
  record: Student,
  test_count: Int,
  earlier: Course,
  later: Course,
) -> Bool {
  every number in 0..record.finished_tests {
    number >= test_count
      or report.verdict(record, number, earlier) == report.verdict(record, number, later)
      or any change in changes {
        describes(change, record, earlier, later) and change.test_number == number
      }
  }
}

spec fn describes(change: Change, record: Student, earlier: Course, later: Course) -> Bool {
  change.student == record.name
    and change.before == report.verdict(record, change.test_number, earlier)
    and change.after == report.verdict(record, change.test_number, later)
}

// Every test is marked again, since an alternative can also make another answer right.
fn changes_between(earlier: Course, later: Course, records: [Student]) -> List<Change> {
  claim are_the_changes(result, earlier, later, records)

  var changes = List<Change>()
  for at, record in records {
    for test_number in 0..record.finished_tests {
      invariant are_all_real(changes, earlier, later, records)
      invariant every done in records[..at] {
        has_all_of(changes, done, done.finished_tests, earlier, later)
      }

      // This record's tests so far are covered too.
      invariant has_all_of(changes, record, test_number, earlier, later)

      before = report.verdict(record, test_number, earlier)
      after = report.verdict(record, test_number, later)
      if before != after {
        changes.push(Change { student: record.name, test_number, before, after })
      }
    }
  }

  changes
}

// Whatever is accepted, no right answer becomes wrong.
pub proof fn accepting_loses_no_mark(
  row: Row,
  course: Course,
  passage: Passage,
  answer: Answer,
  paper: Paper,
) {
  require row.position < passage.text.words.size
  require every other in course.passages {
    other.id.file() != passage.id.file() or other == passage
  }

  claim if passage.with_alternative(row.position, row.answer) is some(amended)
      and marking.is_right(answer, paper, course) {
    marking.is_right(answer, paper, course.with_passage(amended))
  }

  if passage.with_alternative(row.position, row.answer) returns some(amended)
      and course.with_passage(amended) returns later {
    marking.more_alternatives_lose_no_mark(answer, paper, course, later)
  }
}
