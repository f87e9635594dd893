// Where a student is in their test, and the steps from one screen to the next.
import ./course { Course }
import ./folder/course_files
import ./folder/results
import ./report { Line }
import ./sheet { Sheet }
import ./student { Student }

// How the student came to be waiting for a passage.
pub type Arrival = newcomer | retaking | resuming | handed_in

pub type Question = hand_in | leave

pub type Screen =
  | signing_in
  | ready(Arrival)
  | working(Sheet)
  | finished(List<Line>)
  | out_of_passages

pub data Exam {
  screen: Screen = :signing_in,
  name: Text = "",
  test_number: Size = 0,
  // The passages of this test that have been opened.
  passage_count: Size = 0,
  question: Question? = none,
  // Why the last step didn't work. The student can try it again.
  trouble: Text? = none,
}

pub fn Exam.sign_in(edit self, place: Path) {
  if student.spelling_key(@name).is_empty() { return }
  found = results.find_student(place, @name) catch e {
    @trouble = "Your record can't be read: {e.message}"
    return
  }

  record = found else Student.new(@name)
  arrival: Arrival = if record.is_mid_test() {
    :resuming
  } else if record.attempts.is_empty() {
    :newcomer
  } else {
    :retaking
  }

  self = Exam.at(:ready(arrival), record)
}

// The teacher may have added an alternative since the last step. If she's halfway through an edit,
// the student carries on with the course that last loaded.
fn reload(edit course: Frozen<Course>, place: Path) {
  loaded = course_files.load_course(place) catch _ { return }
  course = Frozen.of(loaded.value)
}

// A step that marks answers reads the teacher's files first, and goes by them if they load.
spec fn is_up_to_date(used: Course) -> Bool {
  course_files.load_course called
    and every course_files.load_course(_) returned loaded { used == loaded.value }
}

pub fn Exam.open_passage(edit self, place: Path, edit course: Frozen<Course>) {
  // A passage goes on the screen only once it's saved as seen, and then it always does.
  claim @screen == old @screen or results.open_next returned _
  claim every results.open_next(_, name, _, _) returned opened {
    name == old @name
      and if opened.passage is some(passage) {
        @screen is :working(filled)
          and filled.passage == passage
          and filled.moves_on == course.moves_on
      } else {
        @screen is not :working(_)
      }
  }

  // A terminal that offered to go on with a test opens a passage only in that test.
  claim if old @screen is :ready(:resuming | :handed_in) and @screen is :working(_) {
    @test_number == old @test_number
  }

  claim before results.open_next(_, _, used, _) { is_up_to_date(used) }

  reload(edit course, place)
  only_test: Size? = if @screen is :ready(:resuming | :handed_in) { @test_number } else { none }
  opened = results.open_next(place, @name, course, only_test) catch e {
    @trouble = "The passage can't be opened, since your record can't be saved: {e.message}"
    return
  }

  screen: Screen = if opened.passage is some(passage) {
    :working(Sheet.new(passage, course.moves_on))
  } else {
    @result_in(opened.record, course) else :out_of_passages
  }

  self = Exam.at(screen, opened.record)
}

// If the answers can't be saved, they stay on the screen.
pub fn Exam.hand_in(edit self, place: Path, edit course: Frozen<Course>) {
  claim before results.hand_in(_, name, passage, typed, _) {
    old @screen is :working(filled)
      and name == old @name
      and passage == filled.passage
      and typed == filled.typed
  }

  claim before results.hand_in(_, _, _, _, used) { is_up_to_date(used) }
  claim results.hand_in returned _ or (@screen == old @screen and @trouble is not none)

  @question = none
  :working(filled) = @screen else panic("only a passage can be handed in")
  reload(edit course, place)
  record = results.hand_in(place, @name, filled.passage, filled.typed, course) catch e {
    @trouble = "Not saved. Call your teacher, and then hand in again: {e.message}"
    return
  }

  self = Exam.at(@result_in(record, course) else :ready(:handed_in), record)
}

// Returns the last screen, if the test that was under way has ended.
fn Exam.result_in(self, record: Student, course: Course) -> Screen? {
  if @test_number >= record.finished_tests { return none }
  :finished(report.summary(record, @test_number, course))
}

fn Exam.at(screen: Screen, record: Student) -> Exam {
  Exam {
    screen,
    name: record.name,
    test_number: record.finished_tests,
    passage_count: record.attempts_in(record.finished_tests).size,
  }
}
