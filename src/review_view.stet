// Draws the teacher's list of wrong answers.
import extra/term_ui as ui
import ./review { Row }

const columns = [
  ui.TableColumn { title: "File" },
  ui.TableColumn { title: "Word", width: :percent(25) },
  ui.TableColumn { title: "Answer", width: :percent(25) },
  ui.TableColumn { title: "Students", width: :fixed(8), align: :right },
]

// Returns the row that's selected now.
pub fn list(rows: [Row], selected: Size) -> Size {
  ui.table_list("answers", columns, rows.size, selected, (at, column) => {
    ui.label(cell(rows[at], column), align: columns[column].align)
  })
}

fn cell(row: Row, column: Size) -> Text {
  match column {
    0 => row.file
    1 => row.word
    2 => row.answer
    else => "{row.students.size}"
  }
}
