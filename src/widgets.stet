// What the student's screens and the teacher's have in common.
import extra/term_ui as ui
import extra/tui { Style }
import ./report { Line, Tone }

pub const muted = Style { dim: true }
pub const alarm = Style { color: :red, bold: true }

pub fn title_bar(title: Str, detail: Str) {
  ui.row(gap: 2, () => {
    ui.label(title, style: Style { bold: true })
    ui.label(detail, align: :right, width: :fill)
  })

  ui.separator()
}

table tone_style(tone: Tone) -> Style {
  :plain    => Style {}
  :heading  => Style { bold: true }
  :conflict => Style { color: :yellow }
  :aside    => muted
}

pub fn report_lines(lines: [Line]) {
  ui.scroll_list(
    "report",
    lines.size,
    at => ui.text(lines[at].text, style: tone_style(lines[at].tone)),
  )
}
