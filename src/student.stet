// A student's record: every passage that they've been shown, and what they typed.
import json { Json }
import unicode
import ./course { Course, Passage, PassageId, find_level }
import ./gaps { Gap }
import ./ladder { Outcome }
import ./marking { Answer, Mark }

pub data Attempt {
  // Which of the student's tests this was part of, from 0.
  test_number: Size,
  passage: PassageId,
  level: Text,
  shown_at: Moment,
  // This is none until the passage is handed in. If it never is, it's used up but isn't scored.
  answers: List<Answer>? = none,
}

pub type Student {
  pub readonly name: Text,
  pub readonly attempts: List<Attempt> = [],
  // This is also the number of the test that's under way, or that comes next.
  pub readonly finished_tests: Size = 0,
  // A position in `attempts`. Passages that are open at two terminals can come back in either
  // order.
  last_handed_in: Size? = none,
}
  // No student sees a passage twice.
  // allow(slow-guard): a student takes a handful of passages in each test.
  claim every later in 0..@attempts.size {
    every earlier in 0..later {
      not @attempts[earlier].passage.is_same(@attempts[later].passage)
    }
  }
  // Nothing that's done to a record removes a passage from it, or takes back a hand-in.
  claim every method { keeps_history(old @attempts, @attempts) }

spec fn keeps_history(before: [Attempt], after: [Attempt]) -> Bool {
  before.size <= after.size and every at, was in before {
    after[at] == Attempt { ..was, answers: after[at].answers }
      and (was.answers is none or after[at].answers is not none)
  }
}

pub Student is Json { is_saved = true }

pub fn Student.new(name: Str) -> Student { Student { name: unicode.words(name).join(" ") } }

// Names that differ only in case or spacing are one student.
pub fn name_key(name: Str) -> Text { unicode.name_key(unicode.words(name).join(" ")) }

pub fn Student.has_seen(self, id: PassageId) -> Bool {
  @attempts.any(attempt => attempt.passage.is_same(id))
}

pub fn Student.attempts_in(self, test_number: Size) -> List<Attempt> {
  @attempts.filter(attempt => attempt.test_number == test_number)
}

pub fn Student.is_mid_test(self) -> Bool {
  @attempts.any(attempt => attempt.test_number == @finished_tests)
}

pub fn Attempt.marks(self, course: Course) -> List<Mark>? {
  marking.mark(try @answers, @passage, course)
}

// Returns none if the passage wasn't handed in, or if its level is no longer in the course.
pub fn Attempt.outcome(self, course: Course) -> Outcome? {
  score = marking.score(try @marks(course))
  Outcome {
    level: try find_level(course.levels, @level),
    passed: score.all.reaches(course.pass_mark),
  }
}

pub fn Student.outcomes(self, test_number: Size, course: Course) -> List<Outcome> {
  @attempts_in(test_number).filter_map(attempt => attempt.outcome(course))
}

// Returns the result that the next passage follows from. A record from before `last_handed_in` was
// saved goes by the order in which its passages were opened.
fn Student.latest_outcome(self, course: Course) -> Outcome? {
  if @last_handed_in is some(at)
      and @attempts.get(at) is some(attempt)
      and attempt.test_number == @finished_tests
      and attempt.outcome(course) is some(outcome) {
    return outcome
  }

  @outcomes(@finished_tests, course).last()
}

fn Student.next_level(self, course: Course) -> Size? {
  var has_unseen = List.filled(course.levels.size, false)
  for passage in course.passages {
    if not @has_seen(passage.id) { has_unseen[passage.level] = true }
  }

  ladder.next_level(@outcomes(@finished_tests, course), @latest_outcome(course), has_unseen)
}

// Chooses the next passage, and records it as seen. If there's none, this ends any test that's
// under way. `luck` picks among a level's passages, so that neighbours get different ones.
pub fn Student.open_next(edit self, course: Course, luck: Size, now: Moment) -> Passage? {
  // The passage is new to the student, and is on the record from now on, with all the earlier ones.
  claim if result is some(passage) {
    not (old self).has_seen(passage.id)
      and @attempts.size == (old @attempts).size + 1
      and @attempts[@attempts.size - 1].passage == passage.id
  }

  claim @attempts.starts_with(old @attempts)

  level = @next_level(course) else {
    @finish_test()
    return none
  }

  unseen = course.passages.filter(passage => passage.level == level and not @has_seen(passage.id))
  passage = unseen[luck % unseen.size]
  @attempts.push(Attempt {
    test_number: @finished_tests,
    passage: passage.id,
    level: course.levels[level],
    shown_at: now,
  })

  passage
}

pub data NotOpened {}

// `typed` has an entry for each gap. The test ends here if no passage comes next. It's safe to call
// this again after a save that may have failed.
pub fn Student.hand_in(edit self, passage: Passage, typed: [Text], course: Course) {
  require typed.size == passage.gaps.size

  // Handing in never makes a passage new again.
  claim @attempts.size == (old @attempts).size
  claim every at in 0..@attempts.size { @attempts[at].passage == (old @attempts)[at].passage }

  // Any passage that was opened can be handed in, and a refusal changes nothing.
  claim succeeds == any attempt in old @attempts { attempt.passage == passage.id }
  claim if fails { self == old self }

  // What was typed is stored gap by gap, and every other passage keeps its answers.
  claim every at, attempt in @attempts {
    if attempt.passage == passage.id {
      holds_answers(attempt, passage.gaps, typed)
    } else {
      attempt == (old @attempts)[at]
    }
  }

  at = @attempts.find_where(attempt => attempt.passage == passage.id) else fail NotOpened {}
  @attempts[at].answers =
    List.filled_by(typed.size, i => Answer { gap: passage.gaps[i], typed: typed[i] })
  if @attempts[at].test_number == @finished_tests { @last_handed_in = at }
  if @next_level(course) is none { @finish_test() }
}

pub spec fn holds_answers(attempt: Attempt, gaps: [Gap], typed: [Text]) -> Bool {
  attempt.answers is some(answers)
    and answers.size == gaps.size == typed.size
    and every at, answer in answers { answer.gap == gaps[at] and answer.typed == typed[at] }
}

fn Student.finish_test(edit self) {
  if @is_mid_test() { @finished_tests += 1 }
}
