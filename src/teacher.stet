// The teacher's screens: her students' reports, her passages as they were cut, and wrong answers.
import time
import extra/term_ui as ui
import ./course { Course, Passage }
import ./dismissal { Dismissals }
import ./folder/accepting
import ./folder/course_files
import ./folder/dismissal_file
import ./folder/history_file
import ./folder/results { Roster }
import ./folder/storage { Loaded }
import ./preview
import ./report { Line }
import ./review { Proposal, Row }
import ./review_view
import ./student { Student }
import ./widgets { alarm, muted }

type Page =
  | lists
  | report(name: Text, lines: List<Line>)
  | passage(Passage)
  | answer(Frozen<Proposal>)

const tab_titles = ["Students", "Passages", "Answers"]
const students_tab = 0
const passages_tab = 1

// The state is copied at each key, so its large parts are shared.
pub type Desk {
  course: Frozen<Course>,
  roster: Frozen<Roster>,
  // These take a marking of every record, so they aren't gathered until she asks for them.
  answers: Frozen<List<Row>>? = none,
  dismissals: Frozen<Dismissals> = Frozen.of(Dismissals.new()),
  shows_dismissed: Bool = false,
  // Those of `answers` that are on the screen, once they've been worked out.
  listed_answers: Frozen<List<Row>>? = none,
  // Why the last reload didn't give a new course.
  course_problems: List<Text> = [],
  // Why the history couldn't be read or saved.
  history_problem: Text?,
  // Why the dismissals couldn't be read. There are then none.
  dismissal_problem: Text? = none,
  // Why the last key didn't do what she asked.
  notice: Text? = none,
  page: Page = :lists,
  tab: Size = students_tab,
  selected_student: Size = 0,
  selected_passage: Size = 0,
  selected_answer: Size = 0,
  // Her place in whichever list of answers she isn't looking at.
  other_selected_answer: Size = 0,
}

pub fn Desk.open(place: Path, take loaded: Loaded<Course>) -> Desk {
  Loaded { value: course, problem } = history_file.remember(place, loaded)
  var desk = Desk {
    course: by_level(course),
    roster: Frozen.of(results.load_roster(place)),
    history_problem: problem,
  }

  desk.use_dismissals(dismissal_file.load_dismissals(place))
  desk
}

fn by_level(take loaded: Course) -> Frozen<Course> {
  loaded.passages.sort_by(passage => passage.level)
  Frozen.of(loaded)
}

fn Desk.reload(edit self, place: Path) {
  loaded = course_files.load_course(place) catch e {
    @course_problems = e.problems
    return
  }

  @refresh(loaded, results.load_roster(place), place)
}

fn Desk.refresh(edit self, take loaded: Loaded<Course>, take roster: Roster, place: Path) {
  Loaded { value: course, problem } = history_file.remember(place, loaded)
  (@course, @history_problem) = (by_level(course), problem)
  (@roster, @answers, @course_problems) = (Frozen.of(roster), none, [])
  @use_dismissals(dismissal_file.load_dismissals(place))
}

fn Desk.use_dismissals(edit self, take loaded: Loaded<Dismissals>) {
  (@dismissals, @dismissal_problem) = (Frozen.of(loaded.value), loaded.problem)
  (@listed_answers, @notice) = (none, none)
}

fn Desk.gather_answers(edit self) -> Frozen<List<Row>> {
  rows = @answers else Frozen.of(review.rows(@roster.students, @course))
  @answers = rows
  rows
}

fn Desk.list_answers(edit self) -> Frozen<List<Row>> {
  if @listed_answers is some(known) { return known }
  all = @gather_answers()
  versions = dismissal.known_versions(@roster.students, @course)
  rows = Frozen.of(@dismissals.select(all, versions, @shows_dismissed))
  @listed_answers = rows
  rows
}

// Dismisses a row of the main list, or restores one of the other.
fn Desk.move_answer(edit self, row: Row, place: Path) {
  // Marks come from the course and the records, and this changes neither, here or on disk.
  claim identical(@course, old @course) and identical(@roster, old @roster)
  claim never uses files except [dismissal_file.update_dismissals]

  saved = dismissal_file.update_dismissals(place, (edit dismissals) => {
    if @shows_dismissed {
      dismissals.restore(row, dismissal.known_versions(@roster.students, @course))
    } else {
      dismissals.dismiss(row, @course.passage_in(row.file)?.id else panic("a row has a passage"))
    }
  }) catch e {
    @notice = "That can't be saved. {e.message}"
    return
  }

  @use_dismissals(Loaded { value: saved })
  @go_to(:lists)
}

fn Desk.accept(edit self, shown: Proposal, place: Path) {
  found = accepting.accept(place, shown) catch e {
    @notice = e.message
    return
  }

  @refresh(found.course, found.roster, place)
  revised = found.revised else return @go_to(:lists)
  row = revised.row.as_in(@gather_answers())
  @page = :answer(Frozen.of(Proposal { ..revised, row }))
  @notice = "Not accepted yet. The results above are different now, so look and press a again."
}

fn Desk.go_to(edit self, take page: Page) { (@page, @notice) = (page, none) }

pub fn show(edit desk: Desk, place: Path) {
  ui.column(height: :fill, padding: (1, 0), () => {
    match desk.page {
      :lists => lists(edit desk, place)
      :report(name, lines) => {
        widgets.title_bar("Report", name)
        widgets.report_lines(lines)
      }
      :passage(passage) => passage_page(passage, desk.course)
      :answer(proposal) => answer_page(edit desk, proposal, place)
    }

    if desk.page is :lists | :answer(_) { show_problems(desk) }
    if desk.page is not :lists and ui.is_pressed(:escape, help: "back") { desk.go_to(:lists) }
    if ui.is_pressed(:char('q'), help: "quit") { ui.quit() }
    ui.key_help()
  })
}

fn lists(edit desk: Desk, place: Path) {
  widgets.title_bar("Find Your Reading Level", desk.course.levels.join(" < "))
  ui.column(height: :fill, gap: 1, () => {
    ui.tabs("tabs", tab_titles, edit desk.tab, takes_focus: false)
    if desk.tab == students_tab {
      student_list(edit desk)
    } else if desk.tab == passages_tab {
      passage_list(edit desk)
    } else {
      answer_list(edit desk, place)
    }
  })

  if ui.is_pressed(:tab, help: "next list") { desk.tab = (desk.tab + 1) % tab_titles.size }
  if ui.is_pressed(:char('r'), help: "reload") { desk.reload(place) }
}

fn show_problems(desk: Desk) {
  problems = desk.course_problems + desk.roster.problems
  if problems.first() is some(first) {
    more = if problems.size > 1 { " (and {problems.size - 1} more)" } else { "" }
    ui.text(
      "{if desk.course_problems.is_empty() { "" } else { "Not reloaded. " }}{first}{more}",
      style: alarm,
    )
  }

  if desk.history_problem is some(problem) { ui.text(problem, style: alarm) }
  if desk.dismissal_problem is some(problem) { ui.text(problem, style: alarm) }
  if desk.notice is some(notice) { ui.text(notice, style: alarm) }
}

const student_columns = [
  ui.TableColumn { title: "Name" },
  ui.TableColumn { title: "Latest test", width: :fixed(12) },
  ui.TableColumn { title: "Result" },
]

fn student_list(edit desk: Desk) {
  students = desk.roster.students
  if students.is_empty() {
    ui.text("Nobody has taken the test yet.")
    return ui.spacer()
  }

  selected = ui.table_list(
    "students",
    student_columns,
    students.size,
    desk.selected_student,
    (row, column) => { ui.label(student_cell(students[row], column, desk.course)) },
  )
  if ui.is_pressed(:enter, help: "open") {
    desk.page = :report(students[selected].name, report.full(students[selected], desk.course))
  }

  desk.selected_student = selected
}

fn student_cell(record: Student, column: Size, course: Course) -> Text {
  latest = record.attempts.last() else panic("the roster has only students who opened a passage")
  match column {
    0 => record.name
    1 => "{time.date(latest.shown_at)}"
    else => report.verdict(record, latest.test_number, course)
  }
}

const passage_columns = [
  ui.TableColumn { title: "File" },
  ui.TableColumn { title: "Level", width: :percent(25) },
  ui.TableColumn { title: "Common gaps", width: :fixed(11), align: :right },
  ui.TableColumn { title: "Rarer gaps", width: :fixed(11), align: :right },
]

fn passage_list(edit desk: Desk) {
  passages = desk.course.passages
  selected = ui.table_list(
    "passages",
    passage_columns,
    passages.size,
    desk.selected_passage,
    (row, column) => {
      ui.label(
        passage_cell(passages[row], column, desk.course),
        align: passage_columns[column].align,
      )
    },
  )
  for advice in preview.course_advice(desk.course) { ui.text(advice, style: muted) }
  if ui.is_pressed(:enter, help: "open") { desk.page = :passage(passages[selected]) }
  desk.selected_passage = selected
}

fn passage_cell(passage: Passage, column: Size, course: Course) -> Text {
  match column {
    0 => passage.id.file()
    1 => course.levels[passage.level]
    2 => "{passage.gaps.count(gap => course.is_common(gap.word))}"
    else => "{passage.gaps.count(gap => not course.is_common(gap.word))}"
  }
}

fn passage_page(passage: Passage, course: Course) {
  widgets.title_bar(passage.id.file(), course.levels[passage.level])
  ui.scroll("preview", () => ui.column(gap: 1, () => {
    ui.styled_text(preview.runs(passage, course))
    for advice in preview.passage_advice(passage, course) { ui.text(advice, style: alarm) }
  }))
}

fn answer_list(edit desk: Desk, place: Path) {
  rows = desk.list_answers()
  if rows.is_empty() {
    kind = if desk.shows_dismissed { "dismissed answers" } else { "wrong answers to review" }
    ui.text("This list is empty. There are no {kind}.")
    ui.spacer()
  } else {
    if desk.shows_dismissed { ui.text("These answers are dismissed.") }
    desk.selected_answer = review_view.list(rows, desk.selected_answer)
    row = rows[desk.selected_answer]
    if ui.is_pressed(:enter, help: "open") {
      desk.go_to(:answer(Frozen.of(review.propose(row, desk.roster.students, desk.course))))
    }

    if is_move_pressed(desk) { desk.move_answer(row, place) }
  }

  if ui.is_pressed(:char('s'), help: if desk.shows_dismissed { "main list" } else { "dismissed" }) {
    (desk.shows_dismissed, desk.listed_answers) = (not desk.shows_dismissed, none)
    swap(edit desk.selected_answer, edit desk.other_selected_answer)
  }
}

fn answer_page(edit desk: Desk, take proposal: Frozen<Proposal>, place: Path) {
  review_view.page(proposal)
  if ui.is_pressed(:char('a'), help: "accept") { desk.accept(proposal, place) }
  if is_move_pressed(desk) { desk.move_answer(proposal.row, place) }
}

fn is_move_pressed(desk: Desk) -> Bool {
  ui.is_pressed(:char('d'), help: if desk.shows_dismissed { "restore" } else { "dismiss" })
}
