// reading-level student|teacher|report COURSE
//
// A placement test, which cuts the endings off words in a teacher's own passages.
import cli
import io
import printf
import screen_io { ScreenIo }
import terminal
import extra/term_ui as ui
import ./course { Course }
import ./exam { Exam }
import ./exam_view
import ./folder/accepting
import ./folder/course_files
import ./folder/dismissal_file
import ./folder/history_file
import ./folder/results
import ./folder/storage { Loaded }
import ./report
import ./sheet
import ./teacher { Desk }

// A placement test. COURSE is a folder that holds course.txt and passages/.
data Options { command: Command }

type Command =
  | student(course: cli.File)  // let students take the test, one after another
  | teacher(course: cli.File)  // browse the reports, and check how the passages were cut
  | report(course: cli.File)   // print every student's report

Options is cli.Cli { command as "COMMAND" }

// A record changes only by opening a passage or handing one in, a passage only when the teacher
// accepts an answer, and nothing else is written but her dismissals and what her screen remembers.
claim never uses files except [
  files.read,
  results.lock_results,
  results.update_student,
  accepting.replace_passage,
  dismissal_file.update_dismissals,
  history_file.remember,
]

claim never uses results.update_student except [results.open_next, results.hand_in]
claim never uses accepting.replace_passage except [accepting.accept]
claim never uses accepting.accept except [Desk.accept]
claim never uses dismissal_file.update_dismissals except [Desk.move_answer]
claim never uses history_file.remember except [Desk.open, Desk.refresh]

// Opening a passage, which saves it as seen, is the only way to put one in front of a student.
claim never uses sheet.Sheet.new except [Exam.open_passage]

// How long the program has to finish after a signal such as SIGTERM.
const time_to_stop = 5s

// Takes over the terminal, runs the view until it ends, and returns the exit code.
fn run_on_screen<S: Copy + Owned>(
  take initial: S,
  view: concurrent fn(edit S, edit ui.ViewProvider),
) -> u8 {
  var state = initial
  (ending, received) = terminal.full_screen(time_to_stop, screen => with ScreenIo = screen.io() {
    ui.run(edit state, ui.Options { uses_mouse: false }, view)
  }) catch e {
    return io.report(1, "reading-level: can't use the terminal: {e}")
  }

  // If a signal stopped the program, it exits by that signal once main has returned.
  if received is some(signal) { Signals.exit_with_signal(signal) }
  match ending {
    :quit => 0
    :interrupted => 130  // as a shell reports Ctrl-C
  }
}

fn test_students(place: Path, course: Course) -> u8 {
  claim never uses accepting.accept
  claim never uses dismissal_file.load_dismissals

  initial = (Exam {}, Frozen.of(course))
  run_on_screen(initial, (edit state, edit provider) => with ui.View = edit provider {
    exam_view.show(edit state.0, place, edit state.1)
  })
}

fn browse(place: Path, take loaded: Loaded<Course>) -> u8 {
  run_on_screen(
    Desk.open(place, loaded),
    (edit desk, edit provider) => with ui.View = edit provider { teacher.show(edit desk, place) },
  )
}

fn print_reports(place: Path, loaded: Loaded<Course>) -> u8 {
  claim never uses dismissal_file.load_dismissals

  roster = results.load_roster(place)
  for at, record in roster.students {
    if at > 0 { Console.print("\n{"=".repeat(72)}\n") }
    for line in report.full(record, loaded.value) {
      Console.print(printf.replace_control_chars(line.text))
    }
  }

  if loaded.problem is some(problem) { print_problems([problem]) }
  print_problems(roster.problems)
  if roster.problems.is_empty() { 0 } else { 1 }
}

fn print_problems(problems: [Text]) {
  for problem in problems {
    io.print_error("reading-level: {printf.replace_control_chars(problem)}")
  }
}

fn main() -> u8 {
  options = cli.read<Options>("reading-level") catch e { return cli.report(e) }
  place = match options.command {
    :student(file) | :teacher(file) | :report(file) => file.path()
  }

  loaded = course_files.load_course(place) catch e {
    print_problems(e.problems)
    return 1
  }

  match options.command {
    :student(_) => test_students(place, loaded.value)
    :teacher(_) => browse(place, loaded)
    :report(_) => print_reports(place, loaded)
  }
}
