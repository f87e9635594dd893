const left = "\x1b[D"
const back_tab = "\x1b[Z"
const home = "\x1b[H"
const end = "\x1b[F"
const delete = "\x1b[3~"
const page_up = "\x1b[5~"

const text = "Look here. Her hat is \{grey|greyish} and warm.\n\nSo is Anna's café."

fn sheet_of(source: Str) -> Sheet {
  Sheet.new(course.parse("Levels: A1", none, [("a.txt", "Level: A1\n{source}")]).passages[0])
}

fn press(edit sheet: Sheet, edit session: ui.Session, keys: Str) -> tui.Frame {
  session.send_keys(keys)
  session.render((edit provider) => with ui.View = edit provider { show(edit sheet) })
}

fn after_keys(keys: Str) -> (Sheet, tui.Frame) {
  var sheet = sheet_of(text), session = ui.Session.new((40, 5))
  frame = press(edit sheet, edit session, keys)
  (sheet, frame)
}

fn typed(keys: Str) -> List<Text> { after_keys(keys).0.typed }

test "a gap has a blank for each missing letter, and the current one is highlighted" {
  (_, frame) = after_keys("at\te")
  expect frame.text().trim_end() == "Look here. Her hat is gre_ and wa__.\n\nSo i_ Anna's ca__."
  expect ui.highlighted_text(frame).trim() == "e_"
}

test "a gap grows for a longer answer" {
  (sheet, frame) = after_keys("\teyish")
  expect frame.text().contains("is greyish and") and sheet.passage.gaps[1].accepts(sheet.typed[1])
}

test "keys move among the gaps, and round the ends" {
  expect typed("a b\tc\rd\x1b[Ce\tf") == ["af", "b", "c", "d", "e"]
  expect typed("{left}a{back_tab}b{home}c{end}d\re") == ["c", "", "", "b", "ade"]
}

test "Backspace erases a letter with its accent, and Delete clears a gap" {
  expect typed("\x7ffe\u{301}\x7f\tabc{delete}d") == ["f", "d", "", "", ""]
  expect after_keys("a\tb").0.blank_count() == 3
}

test "a paste goes into one gap, without its spaces" {
  expect typed("\x1b[200~é \r\n\x1b[201~")[0] == "é"
}

test "a long passage scrolls to the gap, and Page Up scrolls away from it" {
  var sheet = sheet_of("Start here. " + "Word after word. ".repeat(60) + "The very finish")
  var session = ui.Session.new((30, 6))
  expect press(edit sheet, edit session, "").text().contains("Start here")
  expect press(edit sheet, edit session, "{end}?").text().contains("?")
  expect not press(edit sheet, edit session, page_up).text().contains("?")
  expect press(edit sheet, edit session, "!").text().contains("?!")
}

test "any keys can be typed on a screen of any size" (keys: Text, columns: u8, rows: u8) {
  var sheet = sheet_of(text), session = ui.Session.new((Int(columns), Int(rows)))
  _ = press(edit sheet, edit session, keys)
  expect sheet.typed.all(ending => not ending.has_controls())
}
