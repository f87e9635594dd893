// The tests in this folder run the real main on a simulated machine, and type into it. These are
// the helpers that they share: for making a course, for any terminal, for students and for the
// teacher.
import extra/tui
import server/scenarios {
  HostProcess, becomes_true, remove_file, run_command, start_command, wait, write_file,
}
import ../main
import ../samples { sky }

// Runs the story with the sample course in the folder c.
pub fn with_course(story: fn()) {
  passages = samples.passage_files().map(((name, text)) => (Text("c/passages/{name}"), text))
  var files: List<(Str, [u8])> = [
    ("c/course.txt", samples.settings),
    ("c/common-words.txt", samples.word_list),
  ]
  for (path, text) in passages { files.push((path, text)) }
  main.with_files(files, story)
}

// Runs the story with a course in the folder c, which has the one level A1 and no passages yet.
pub fn with_one_level(story: fn()) { main.with_files([("c/course.txt", "Levels: A1")], story) }

pub const bag_file = "c/passages/bag.txt"
pub const with_gray: Text = sky.replace("grey", `{grey|gray}`)

pub fn write_passage(name: Str, text: Str) {
  write_file("c/passages/{name}.txt", "Level: A1\n{text}")
}

pub fn rename_bag(text: Str) {
  remove_file("c/passages/bag.txt")
  write_passage("lost-bag", text)
}

// Runs the story once Ana has handed in sky.txt, with "gray" for "grey".
pub fn with_gray_given(story: fn()) {
  with_one_level(() => {
    write_passage("sky", sky)
    take_only_passage("Ana", "Maria looked", "ay me")
    story()
  })
}

pub fn screen(app: HostProcess) -> Text {
  var pane = tui.Pane.new(80, 24, 0)
  _ = pane.push(app.terminal_output().bytes)
  pane.frame(0).text()
}

// Types the keys, and waits for the screen to show the text.
pub fn press(app: HostProcess, keys: Str, expected: Str) {
  app.type_text(keys)
  _ = becomes_true(2s, () => screen(app).contains(expected))
  expect screen(app).contains(expected)
}

// Types into every terminal at the same moment.
pub fn press_all(apps: [HostProcess], keys: Str, expected: Str) {
  for app in apps { app.type_text(keys) }
  for app in apps { press(app, "", expected) }
}

pub fn sign_in(name: Str, greeting: Str = "Welcome") -> HostProcess {
  app = start_command("student c", has_terminal: true)
  press(app, "", "Type your full name")
  press(app, "{name}\r", greeting)
  app
}

pub const all_right = "ts he den n mer"
pub const seen_all = "You've seen every passage"

// Opens the next passage, checks its level, and hands in these answers.
pub fn answer(app: HostProcess, level: Str, keys: Str, expected: Str = "Your answers are saved") {
  press(app, "\r", "in {level}.")
  press(app, "{keys}\x04y", expected)
}

// Takes a test that has just one passage, which starts with `opening`.
pub fn take_only_passage(name: Str, opening: Str, keys: Str = "") {
  app = sign_in(name)
  press(app, "\r", opening)
  press(app, "{keys}\x04y", "Likely level")
}

// Starts the teacher's screen, and presses these keys.
pub fn open_desk(keys: Str = "", expected: Str = "Latest test") -> HostProcess {
  desk = start_command("teacher c", has_terminal: true)
  press(desk, keys, expected)
  desk
}

pub fn open_answers() -> HostProcess { open_desk("\t\t", "Word") }

// Presses r, where there may be nothing new on the screen to wait for.
pub fn reload(desk: HostProcess) {
  desk.type_text("r")
  wait(1s)
}

pub fn close(desk: HostProcess) {
  desk.type_text("q")
  expect desk.wait_for_exit(1s) == 0
}

// Returns the rows of the list that's on the screen, with one space between their cells.
pub fn rows_on(desk: HostProcess) -> List<Text> {
  screen(desk)
    .lines()
    .filter(line => line.contains(".txt  "))
    .map(line => line.words().list().join(" "))
}

// Accepts the first row of Answers, and returns the teacher's screen, which is still open.
pub fn accept_first() -> HostProcess {
  desk = open_answers()
  press(desk, "\r", "Given by")
  press(desk, "a", "tab next list")
  desk
}

// Returns each report's total, such as "4/5".
pub fn totals() -> List<Text> {
  printed = run_command("report c").stdout
  printed.lines().filter_map(line => if line.words().list() is ["Total", all, ..] {
    some(Text(all))
  } else {
    none
  })
}
