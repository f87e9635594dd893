// The student's screens, and their keys. None of them leads to the teacher's screens, or to another
// student's report.
import unicode
import extra/term_ui as ui
import extra/tui { Run, Style }
import ./course { Course }
import ./exam { Arrival, Exam, Question }
import ./sheet
import ./widgets { alarm, muted }

pub fn show(edit exam: Exam, place: Path, edit course: Frozen<Course>) {
  ui.column(height: :fill, padding: (1, 0), () => {
    top_bar(exam)
    ui.column(height: :fill, gap: 1, () => match edit exam.screen {
      :signing_in => ask_name(edit exam.name)
      :ready(arrival) => instructions(arrival)
      :working(filled) => sheet.show(edit filled)
      :finished(lines) => widgets.report_lines(lines)
      :out_of_passages => ui.text("You've seen every passage. Ask your teacher for new ones.")
    })

    if exam.trouble is some(message) { ui.text(message, style: alarm) }
    if exam.screen is :working(filled) {
      ui.text(
        "Type the missing letters. Tab, Space and the arrows move between gaps.",
        style: muted,
      )

      if filled.moves_on {
        ui.text("When a gap is full, keep typing to go on to the next.", style: muted)
      }
    }

    ui.key_help()
  })

  handle_keys(edit exam, place, edit course)
  if exam.question is some(question) { ask(question, edit exam, place, edit course) }
}

const title = "Find Your Reading Level"

// If there isn't room for everything, the student's place in the passage comes first.
fn top_bar(exam: Exam) {
  :working(filled) = exam.screen
    else return widgets.title_bar(title, if exam.screen is :signing_in { "" } else { exam.name })

  progress = "passage {exam.passage_count} · gap {filled.current + 1} of {filled.typed.size}"
  status = "{exam.name} · {progress}"
  ui.with_size(height: :fit, (columns, _) => {
    if unicode.display_width("{title}  {status}") <= columns {
      return widgets.title_bar(title, status)
    }

    ui.row(gap: 2, () => {
      ui.label(exam.name, width: :fill)
      ui.label(progress)
    })

    ui.separator()
  })
}

fn handle_keys(edit exam: Exam, place: Path, edit course: Frozen<Course>) {
  match exam.screen {
    :signing_in => {
      // The input would take Enter first, and `key_help` wouldn't list it.
      ui.intercept_keys(event => {
        if event is :key(:enter, :plain) { exam.sign_in(place) }
        event is :key(:enter, :plain)
      })

      if ui.is_pressed(:escape, help: "quit") { ui.quit() }
    }
    :ready(_) => {
      if ui.is_pressed(:enter, help: "open the passage") { exam.open_passage(place, edit course) }
      if ui.is_pressed(:escape, help: "stop for now") { exam = Exam {} }
    }
    :working(_) => {
      if ui.is_pressed(:enter) or ui.is_pressed(:char('d'), mods: :ctrl, help: "hand in") {
        if edit exam.screen is :working(filled) { filled.finish_gap(:handing_in) }
        exam.question = :hand_in
      }

      // Leaving uses up the passage, so Ctrl-C asks too. A second one quits.
      if ui.is_pressed(:escape, help: "leave") or ui.is_pressed(:char('c'), mods: :ctrl) {
        exam.question = :leave
      }
    }
    :finished(_) | :out_of_passages => if ui.is_pressed(:escape, help: "done") { exam = Exam {} }
  }
}

fn ask_name(edit name: Text) {
  prompt = "Type your full name, and press Enter"
  ui.with_size((columns, rows) => ui.column(gap: 1, () => {
    // A panel's title doesn't wrap, and its border takes four columns.
    fits = prompt.size + 4 <= columns
    if fits or rows >= 9 {
      ui.text("This short test finds the level of text that you can read.")
    }

    ui.column(() => {
      if not fits { ui.text(prompt) }
      ui.panel(if fits { prompt } else { "" }, width: :fixed(50), () => {
        _ = ui.text_input("name", edit name)
      })
    })
  }))
}

table greeting(arrival: Arrival) -> Str {
  :newcomer  => "Welcome. You'll get a few passages, chosen by how well you do."
  :retaking  => "Welcome back. This is a new test, with passages that you haven't seen."
  :resuming  => "Welcome back. Your test goes on, with a passage that you haven't seen."
  :handed_in => "Your answers are saved. There's another passage when you're ready."
}

fn instructions(arrival: Arrival) {
  var paragraphs: List<Run> = [Run { text: greeting(arrival), style: Style { bold: true } }]
  for text in advice(arrival) { paragraphs.push(Run { text }) }
  ui.with_size((columns, rows) => {
    ui.scroll("instructions", () => ui.column(gap: 1, () => {
      for paragraph in paragraphs { ui.text(paragraph.text, style: paragraph.style) }
    }))

    needed = paragraphs.sum(paragraph => tui.wrap([paragraph], max(columns, 1)).size + 1) - 1
    if needed > rows { ui.text("Up and Down scroll.", style: muted) }
  })
}

fn advice(arrival: Arrival) -> List<Text> {
  var texts = List<Text>()
  if arrival is :retaking | :resuming {
    texts.push("If you've never been here, someone else has your name. Press Esc, and add to it.")
  }

  if arrival is not :handed_in {
    texts.append([
      "After the first sentence, every second word has lost its ending:",
      "    It is raining. We st__ at ho__ and re__.",
      "Type the missing letters:",
      "    It is raining. We stay at home and read.",
      "Accents count, and capitals don't. Leave a gap empty if you don't know.",
    ])
  }

  texts + ["Each passage can be opened only once."]
}

fn ask(question: Question, edit exam: Exam, place: Path, edit course: Frozen<Course>) {
  :working(filled) = exam.screen else panic("questions are only asked about a passage")
  blanks = filled.blank_count()
  heading = if question is :hand_in { "Hand in this passage?" } else { "Leave this passage?" }
  ui.dialog(question.name, heading, gap: 1, () => {
    ui.text(match question {
      :hand_in if blanks == 0 => "Every gap has an answer."
      :hand_in => "You've left {blanks.with_noun("gap", "gaps")} empty."
      :leave => "It won't be scored, and you won't see it again."
    })

    if ui.is_pressed(:char('y'), help: "yes") or ui.is_pressed(:char('Y')) {
      if question is :hand_in { exam.hand_in(place, edit course) } else { exam = Exam {} }
    }

    if ui.is_pressed(:char('n'), help: "no, go back")
        or ui.is_pressed(:char('N'))
        or ui.is_pressed(:escape) {
      exam.question = none
    }

    ui.key_help()
  })
}
