// Draws the teacher's list of wrong answers, and the page for one of them.
import extra/term_ui as ui
import extra/tui { Run, Style }
import ./prose { Prose }
import ./review { Change, Proposal, Row }
import ./widgets

const columns = [
  ui.TableColumn { title: "File" },
  ui.TableColumn { title: "Word", width: :percent(25) },
  ui.TableColumn { title: "Answer", width: :percent(25) },
  ui.TableColumn { title: "Students", width: :fixed(8), align: :right },
]

// Returns the row that's selected now.
pub fn list(rows: [Row], selected: Size) -> Size {
  ui.table_list("answers", columns, rows.size, selected, (at, column) => {
    ui.label(cell(rows[at], column), align: columns[column].align)
  })
}

fn cell(row: Row, column: Size) -> Text {
  match column {
    0 => row.file
    1 => row.word
    2 => row.answer
    else => "{row.students.size}"
  }
}

pub fn page(proposal: Proposal) {
  row = proposal.row
  widgets.title_bar("Answer", row.file)
  ui.scroll_list("answer", 1 + proposal.changes.size, at => {
    if at > 0 { return ui.text(change_text(proposal.changes[at - 1])) }
    ui.column(gap: 1, () => {
      ui.text("\"{row.answer}\" for \"{row.word}\"", style: Style { bold: true })
      ui.styled_text(in_context(row, proposal.passage.text))
      if row.students.is_empty() {
        ui.text("It's no longer among the wrong answers to this gap.")
      } else {
        ui.text("Given by {row.students.join(", ")}.")
      }

      ui.text(effect_text(proposal))
    })
  })
}

const words_around = 10

fn in_context(row: Row, text: Prose) -> List<Run> {
  first = max(row.position - words_around, 0)
  end = min(row.position + 1 + words_around, text.words.size)
  earlier = text.words[first..row.position].map(word => word.before + word.text).join("")
  later = text.words[row.position + 1..end].map(word => word.before + word.text).join("")
  [
    Run { text: "{if first > 0 { "…" } else { "" }}{earlier}{text.words[row.position].before}" },
    Run { text: row.answer, style: Style { color: :cyan, bold: true, underline: true } },
    Run { text: "{later}{if end < text.words.size { " …" } else { text.tail[..] }}" },
  ]
}

fn effect_text(proposal: Proposal) -> Str {
  if proposal.amended is none {
    "No result would change, since your file can't have this as an alternative."
  } else if proposal.changes.is_empty() {
    "No result would change."
  } else {
    "If you accept it, these results change:"
  }
}

// A range has "to" in it, so an arrow stands between the two results.
fn change_text(change: Change) -> Text {
  "{change.student}, test {change.test_number + 1}: {change.before} → {change.after}"
}
