// A student's record: every passage that they've been shown, and what they typed.
import json { Json }
import unicode
import ./course { Course, Passage, find_level }
import ./gaps { Gap }
import ./ladder { Outcome }
import ./marking { Mark }
import ./paper { Answer, Paper }
import ./passage_id { PassageId }
import ./scoring { Score }
import ./spelling

pub data Attempt {
  // Which of the student's tests this was part of, from 0.
  test_number: Size,
  passage: PassageId,
  level: Text,
  shown_at: Moment,
  // This is none until the passage is handed in. If it never is, it's used up but isn't scored.
  answers: List<Answer>? = none,
}

pub type Student {
  pub readonly name: Text,
  pub readonly attempts: List<Attempt> = [],
  // This is also the number of the test that's under way, or that comes next.
  pub readonly finished_tests: Size = 0,
  // A position in `attempts`. Passages that are open at two terminals can come back in either
  // order.
  last_handed_in: Size? = none,
}
  // No file and no text is in a record twice. This is also tested whenever a record is read.
  // allow(slow-guard): a student takes a handful of passages in each test.
  claim every later in 0..@attempts.size {
    every earlier in 0..later {
      not @attempts[earlier].passage.shares_file_or_text(@attempts[later].passage)
    }
  }
  // No student sees a passage twice, even a corrected one under another name.
  claim every method {
    every later in (old @attempts).size..@attempts.size {
      every earlier in 0..later {
        not @attempts[earlier].passage.is_same(@attempts[later].passage)
      }
    }
  }
  // Nothing that's done to a record removes a passage from it, or takes back a hand-in.
  claim every method { keeps_history(old @attempts, @attempts) }

spec fn keeps_history(before: [Attempt], after: [Attempt]) -> Bool {
  before.size <= after.size and every at, was in before {
    after[at] == Attempt { ..was, answers: after[at].answers }
      and (was.answers is none or after[at].answers is not none)
  }
}

pub Student is Json { is_saved = true }

pub fn Student.new(name: Str) -> Student { Student { name: unicode.words(name).join(" ") } }

// One key won't do, since the mark under a Greek ῳ may be left out, or written as a capital Ι.
pub fn is_same_name(a: Str, b: Str) -> Bool {
  name_key(a) == name_key(b) or spelling_key(a) == spelling_key(b)
}

// Gives each record a number, which it shares with its student's other records.
pub fn student_numbers(records: [Student]) -> List<Size> {
  var by_name = Map<Text, Size>(), by_spelling = Map<Text, Size>(), numbers = List<Size>()
  for at, record in records {
    (key, spelling) = (name_key(record.name), spelling_key(record.name))
    number: Size = by_name.get(key) else by_spelling.get(spelling) else at
    by_name[key] = number
    by_spelling[spelling] = number
    numbers.push(number)
  }

  numbers
}

// Spellings that differ only in their accents, or by a hyphen for a space, are one student.
pub fn name_key(name: Str) -> Text {
  spelling_key(without_accents(spelling.key(name)).replace("-", " "))
}

// In scripts other than Latin and Greek, a mark may be all that tells two names apart.
fn without_accents(text: Str) -> Text {
  var plain = "", drops_marks = false
  for c in unicode.nfd(text).chars {
    is_mark = unicode.category(c) is :nonspacing_mark
    if not is_mark { drops_marks = unicode.script(c) is :latin | :greek }
    if not (is_mark and drops_marks) { plain.push_char(c) }
  }

  plain
}

// Names that differ only in case, in spacing or in how a keyboard writes them are one spelling.
// Records' file names are made from this key, so it can't change.
pub fn spelling_key(name: Str) -> Text {
  spelling.with_plain_i(unicode.name_key(unicode.words(spelling.key(name)).join(" ")))
}

pub fn Student.has_seen(self, id: PassageId) -> Bool {
  @attempts.any(attempt => attempt.passage.is_same(id))
}

// `others` has the student's other records, here and below.
fn Student.is_new(self, id: PassageId, others: [Student]) -> Bool {
  not @has_seen(id) and not others.any(other => other.has_seen(id))
}

pub fn Student.attempts_in(self, test_number: Size) -> List<Attempt> {
  @attempts.filter(attempt => attempt.test_number == test_number)
}

pub fn Student.is_mid_test(self) -> Bool {
  @attempts.any(attempt => attempt.test_number == @finished_tests)
}

// Returns none if the passage wasn't handed in.
pub fn Attempt.paper(self) -> Paper? {
  Paper { id: @passage, opened_at: @shown_at, answers: try @answers }
}

pub fn Attempt.marks(self, course: Course) -> List<Mark>? { marking.mark(try @paper(), course) }

// Returns none if the passage wasn't handed in, or if its level is no longer in the course.
pub fn Attempt.outcome(self, course: Course) -> Outcome? {
  claim (result is not none)
    == (@answers is not none and find_level(course.levels, @level) is not none)

  // It's a pass, at the level that it was taken at, if enough of the answers are right.
  claim if result is some(outcome) and @answers is some(answers) {
    paper = Paper { id: @passage, opened_at: @shown_at, answers }
    right = answers.count(answer => marking.is_right(answer, paper, course))
    find_level(course.levels, @level) == outcome.level
      and outcome.passed == (answers.size > 0 and right * 100 >= course.pass_mark * answers.size)
  }

  marks = try @marks(course)

  // Without this step, the next is only proved by a long search.
  prove if @paper() is some(paper) {
    marks.map(mark => mark.is_right)
      == paper.answers.map(answer => marking.is_right(answer, paper, course))
  }

  prove if @paper() is some(paper) {
    marks.count(mark => mark.is_right)
      == paper.answers.count(answer => marking.is_right(answer, paper, course))
  }

  @outcome_with(scoring.score(marks), course)
}

// The same, for a caller that has already marked it.
pub fn Attempt.outcome_with(self, score: Score, course: Course) -> Outcome? {
  Outcome {
    level: try find_level(course.levels, @level),
    passed: score.all.reaches(course.pass_mark),
  }
}

pub fn Student.outcomes(self, test_number: Size, course: Course) -> List<Outcome> {
  // These are the results of that test, all of them and no others.
  claim every attempt in @attempts {
    if attempt.test_number == test_number and attempt.outcome(course) is some(outcome) {
      result.has(outcome)
    }
  }

  claim every outcome in result {
    any attempt in @attempts {
      attempt.test_number == test_number and attempt.outcome(course) == outcome
    }
  }

  @attempts_in(test_number).filter_map(attempt => attempt.outcome(course))
}

// Returns the result that the next passage follows from. A record from before `last_handed_in` was
// saved goes by the order in which its passages were opened.
fn Student.latest_outcome(self, course: Course) -> Outcome? {
  claim if @outcomes(@finished_tests, course) returns outcomes {
    if result is some(outcome) { outcomes.has(outcome) } else { outcomes.is_empty() }
  }

  if @last_handed_in is some(at)
      and @attempts.get(at) is some(attempt)
      and attempt.test_number == @finished_tests
      and attempt.outcome(course) is some(outcome) {
    return outcome
  }

  @outcomes(@finished_tests, course).last()
}

// Says for each level whether it has a passage that's new to the student.
fn Student.unseen_levels(self, course: Course, others: [Student]) -> List<Bool> {
  claim result.size == course.levels.size
  claim every level, has_unseen in result {
    has_unseen
      == any passage in course.passages { passage.level == level and @is_new(passage.id, others) }
  }

  claim every passage in course.passages {
    not @is_new(passage.id, others) or passage.level < result.size
  }

  var has_unseen = List.filled(course.levels.size, false)
  for passage in course.passages {
    if @is_new(passage.id, others) { has_unseen[passage.level] = true }
  }

  has_unseen
}

fn Student.next_level(self, course: Course, others: [Student]) -> Size? {
  // A test can start as long as there's an unseen passage. After that, the next level up or down is
  // due if it has one, and has fewer than two results.
  claim every passage in course.passages {
    if @is_new(passage.id, others) {
      match @latest_outcome(course) {
        none => result is not none
        some(last) => if passage.level == last.level + (if last.passed { 1 } else { -1 })
            and @outcomes(@finished_tests, course).count(outcome => outcome.level == passage.level)
              < 2 {
          result == passage.level
        }
      }
    }
  }

  has_unseen = @unseen_levels(course, others)
  prove every passage in course.passages {
    not @is_new(passage.id, others) or has_unseen[passage.level]
  }

  ladder.next_level(@outcomes(@finished_tests, course), @latest_outcome(course), has_unseen)
}

// Chooses the next passage, and records it as seen. If there's none, this ends any test that's
// under way. `luck` picks among a level's passages, so that neighbours get different ones.
pub fn Student.open_next(
  edit self,
  course: Course,
  others: [Student],
  luck: Size,
  now: Moment,
) -> Passage? {
  // The passage is new to the student, and is on the record from now on, with all the earlier ones.
  claim if result is some(passage) {
    not (old self).has_seen(passage.id)
      and @attempts.size == (old @attempts).size + 1
      and @attempts[@attempts.size - 1].passage == passage.id
  }

  claim @attempts.starts_with(old @attempts)

  // It's in none of their other records either.
  claim if result is some(passage) {
    every other in others { not other.has_seen(passage.id) }
  }

  // A passage is opened whenever a level is due. It's one of the course's at that level, and is
  // recorded under that level's name, in the test that's under way.
  claim (result is none) == ((old self).next_level(course, others) is none)
  claim if result is some(passage) {
    course.passages.has(passage)
      and (old self).next_level(course, others) == passage.level
      and @attempts.last() == Attempt {
        test_number: old @finished_tests,
        passage: passage.id,
        level: course.levels[passage.level],
        shown_at: now,
      }
      and @finished_tests == old @finished_tests
  }

  claim if result is none {
    @attempts == old @attempts
      and @finished_tests == old @finished_tests + (if (old self).is_mid_test() { 1 } else { 0 })
  }

  // Only handing in changes which passage the next one follows from.
  claim @last_handed_in == old @last_handed_in

  // Passing never gets me an easier passage, and failing never gets me a harder one.
  claim if result is some(passage) and (old self).latest_outcome(course) is some(last) {
    if last.passed { passage.level >= last.level } else { passage.level <= last.level }
  }

  level = @next_level(course, others) else {
    @finish_test()
    return none
  }

  unseen = course.passages.filter(passage => passage.level == level and @is_new(passage.id, others))

  // The level that's due always has a passage, so the next line can't panic.
  prove unseen.size > 0
  passage = unseen[luck % unseen.size]
  @attempts.push(Attempt {
    test_number: @finished_tests,
    passage: passage.id,
    level: course.levels[level],
    shown_at: now,
  })

  passage
}

pub data NotOpened {}

// `typed` has an entry for each gap. The test ends here if no passage comes next. It's safe to call
// this again after a save that may have failed.
pub fn Student.hand_in(
  edit self,
  passage: Passage,
  typed: [Text],
  course: Course,
  others: [Student],
) {
  require typed.size == passage.gaps.size

  // Handing in never makes a passage new again.
  claim @attempts.size == (old @attempts).size
  claim every at in 0..@attempts.size { @attempts[at].passage == (old @attempts)[at].passage }

  // Any passage that was opened can be handed in, and a refusal changes nothing.
  claim succeeds == any attempt in old @attempts { attempt.passage == passage.id }
  claim if fails { self == old self }

  // What was typed is stored gap by gap, and every other passage keeps its answers.
  claim every at, attempt in @attempts {
    if attempt.passage == passage.id {
      holds_answers(attempt, passage.gaps, typed)
    } else {
      attempt == (old @attempts)[at]
    }
  }

  // If the test goes on, it's this passage's result that the next one follows from.
  claim every attempt in @attempts {
    if attempt.passage == passage.id
        and attempt.test_number == old @finished_tests == @finished_tests
        and attempt.outcome(course) is some(outcome) {
      @latest_outcome(course) == outcome
    }
  }

  // The test ends here if no level is due, and only then.
  claim if succeeds and (old self).is_mid_test() {
    is_over =
      Student { ..self, finished_tests: old @finished_tests }.next_level(course, others) is none
    @finished_tests == old @finished_tests + (if is_over { 1 } else { 0 })
  }

  at = @attempts.find_where(attempt => attempt.passage == passage.id) else fail NotOpened {}
  @attempts[at].answers =
    List.filled_by(typed.size, i => Answer { gap: passage.gaps[i], typed: typed[i] })
  if @attempts[at].test_number == @finished_tests { @last_handed_in = at }
  if @next_level(course, others) is none { @finish_test() }
}

pub spec fn holds_answers(attempt: Attempt, gaps: [Gap], typed: [Text]) -> Bool {
  attempt.answers is some(answers)
    and answers.size == gaps.size == typed.size
    and every at, answer in answers { answer.gap == gaps[at] and answer.typed == typed[at] }
}

fn Student.finish_test(edit self) {
  if @is_mid_test() { @finished_tests += 1 }
}
