import io
import system { FakeDisk, FakeLog }
import tasks
import ./samples

// The course's files aren't on this disk, so each terminal keeps the course that it's given.
with Fs, Disk, FileInfo, FileControl = FakeDisk.new(), Log = FakeLog.new()

fn saved_record() -> Student { results.find_student("c", "Ana") else Student.new("Ana") }

// Takes Ana to her next screen. She hands in every passage empty.
fn Exam.advance(edit self, long: Frozen<Course>) {
  var current = long
  match @screen {
    :ready(_) => @open_passage("c", edit current)
    :working(_) => @hand_in("c", edit current)
    :signing_in | :finished(_) | :out_of_passages => {
      self = Exam { name: "Ana" }
      @sign_in("c")
    }
  }
}

fn exam_after(steps: Int, long: Frozen<Course>) -> Exam {
  var exam = Exam {}
  for _ in 0..steps { exam.advance(long) }
  exam
}

// A terminal takes this many steps, before another has its turn.
type Steps = Int where 1 <= it <= 8
type Terminal = Int where 0 <= it <= 2
type Turns = List<(Terminal, Steps)> where it.size <= 8

test "a terminal that offers to go on with a test does so, or else shows its result" (
  turns: Turns,
) {
  long = Frozen.of(samples.long_course())

  // The first has handed in a passage, and the second has signed in since.
  var exams = [exam_after(3, long), exam_after(1, long), Exam {}]
  for (terminal, steps) in turns {
    edit exam = exams[terminal]
    for _ in 0..steps {
      (offer, number, before) = (exam.screen, exam.test_number, saved_record())
      exam.advance(long)
      expect exam.trouble is none
      if offer is not :ready(:resuming | :handed_in) { continue }
      if before.finished_tests > number {
        expect exam.screen == :finished(report.summary(before, number, long))
        expect saved_record() == before
      } else {
        after = saved_record()
        expect after.attempts[before.attempts.size..].all(added => added.test_number == number)
        expect (exam.screen is :working(_)) == (after.finished_tests == number)
      }
    }
  }
}

test "Enter starts no test, even at the moment that another terminal ends this one" {
  long = Frozen.of(samples.long_course())

  // The first has the test's last passage open.
  exams = [exam_after(6, long), exam_after(1, long), exam_after(1, long)]
  simulate(only: [], () => {
    _ = tasks.map(exams, waiting => {
      var exam = copy waiting
      exam.advance(long)
      expect exam.trouble is none
    })
  })

  expect saved_record().finished_tests == 1 and not saved_record().is_mid_test()
}

test "Enter starts no test after the record has been removed" {
  long = Frozen.of(samples.long_course())
  var exam = exam_after(3, long)
  io.remove_tree("c/results")
  exam.advance(long)
  expect exam.trouble is some(message) and message.contains("this test is no longer in your file")
  expect results.find_student("c", "Ana") is none
}

test "a terminal that offered a new test starts one, even if another was taken meanwhile" {
  long = Frozen.of(samples.long_course())
  var exam = exam_after(1, long)
  expect exam_after(7, long).screen is :finished(_)
  exam.advance(long)
  expect exam.screen is :working(_) and exam.test_number == 1
}
