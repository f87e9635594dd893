// Types into the built program, PROGRAM, on a terminal of its own, and checks what it draws.
import exec
import io
import net
import random
import settings
import tasks
import extra/tui

// Plays the program's output on `screen`, which is a terminal emulator, until that shows `text`.
fn wait_for(terminal: net.Conn, edit screen: tui.Pane, text: Str) {
  while not screen.frame(0).text().contains(text) {
    output = tasks.limit_waits(10s, () => terminal.next()) catch _ { none }
    _ = screen.push(output else panic("it didn't show {text}, but {screen.frame(0).text()}"))
  }
}

// Types each step's keys and waits for its text, and then ends the program with `last_key`.
fn play(command: Command, steps: [(Str, Str)], last_key: Str) {
  options = exec.Start {
    input: :terminal,
    output: :terminal,
    rows: 24,
    columns: 80,
    input_permit: exec.any_input(),
  }

  :started(child) = exec.start(command, options) else panic("it didn't start")
  terminal = Exec.stream(child, :input) else panic("it has no terminal")
  var screen = tui.Pane.new(80, 24, 0)
  for (keys, expected) in steps {
    terminal.add(keys.bytes)
    wait_for(terminal, edit screen, expected)
  }

  terminal.add(last_key.bytes)

  // Read to the end, since it can't end while the terminal's buffer is full.
  while tasks.limit_waits(10s, () => terminal.next()) is not none {}
  if not exec.wait_for_end(child) is :exited(0) { panic("it didn't end cleanly") }
}

// The last step has to end at a result.
fn take_test(command: Command, steps: [(Str, Str)]) {
  prompt = "Type your full name"
  play(command, [("", prompt)] + steps + [("\x1b", prompt)], "\x1b")
}

fn small_course(program: Command) {
  io.make_folders("small/passages")
  io.save("small/course.txt", "Levels: A1")
  io.save("small/passages/cat.txt", "Level: A1\nLook here. The cat sat on the café mat.")
  take_test("{program} student small", [
    ("Ana\r", "Welcome"),
    ("\r", "The c__ sat o_ the ca__ mat."),
    ("at n fé\r", "Every gap has an answer"),
    ("y", "Likely level: A1"),
  ])
}

fn save_passage(name: Str, level: Str, word_count: Size, edit rng: random.Rng) {
  var text = "Level: {level}\nIt begins. Then"
  for _ in 0..word_count {
    text.add(" é" + List.filled_by(4, _ => u8(97 + rng.below(6))).utf8_lossy())
  }

  io.save("large/passages/{name}.txt", text + ".", durable: false)
}

// This is far more than a school has: 2,000 passages, one of 10,000 words, and 1,000 students.
fn large_course(program: Command) {
  io.make_folders("large/passages")
  io.save("large/course.txt", "Levels: A1, A2, B1\nMove on: yes")
  var rng = random.new(1)
  for number in 0..2000 {
    save_passage("{number}", if number % 2 == 0 { "A1" } else { "B1" }, 100, edit rng)
  }

  save_passage("long", "A2", 10_000, edit rng)

  take_test("{program} student large", [
    ("Ana\r\r", "gap 1 of 5000"),
    ("\x1b[Dxyz", "xyz"),
    ("\x04y\r\x04y\r\x04y", "Likely level: below A1"),
    ("\x1b", "Type your full name"),
    ("Ben\r\r{"xyz".repeat(20)}", "gap 20 of 5000"),
    ("\x1b[200~{"x".repeat(50_000)}\x1b[201~y", "gap 21 of 5000"),
    ("\x7f\x7f", "gap 20 of 5000"),
    ("\x03y", "Type your full name"),
    ("Ben\r\r\x04y\r\x04y", "Likely level: below A1"),
  ])

  // Ben left the long passage, so his record is of the usual size.
  file = io.list_names("large/results").first_where(name => name.starts_with("ben_"))
    else panic("Ben has no file")
  record = io.read_text("large/results/{file}")
  for number in 0..998 {
    io.save(
      "large/results/{number}.json",
      record.replace("Ben", "Student {number}"),
      durable: false,
    )
  }

  // A tenth of the long passage's words are corrected, and it's renamed. It's still not given
  // again, so Ana's second test has only two passages, at A1.
  var pieces = io.read_text("large/passages/long.txt").split(' ').map(piece => Text(piece))
  for at in 10..pieces.size by 10 { pieces[at] = "corrected" }
  io.remove("large/passages/long.txt")
  io.save("large/passages/renamed.txt", pieces.join(" "))
  take_test("{program} student large", [
    ("Ana\r\r", "gap 1 of 50"),
    ("\x04y\r\x04y", "Likely level: below A1"),
  ])

  reports = exec.output("{program} report large", timeout: 60s)
  if reports.count("Likely level: below A1") != 1001 { panic("some reports are missing") }

  // Ana's one wrong answer has followed its word, to the end of the long passage.
  play(
    "{program} teacher large",
    [
      ("", "Latest test"),
      ("\t\t", "xyz"),
      ("d", "no wrong answers"),
      ("sd", "no dismissed answers"),
      ("s\r", "Given by Ana."),
      ("a", "no wrong answers"),
    ],
    "q",
  )

  word = copy pieces[pieces.size - 2]  // The last word isn't cut.
  pieces[pieces.size - 2] = "\{{word}|{word.first_chars(2)}xyz}"
  if io.read_text("large/passages/renamed.txt") != pieces.join(" ") { panic("it wasn't accepted") }

  // Her one right answer outlasts the passage.
  io.remove("large/passages/renamed.txt")
  later = exec.output("{program} report large", timeout: 60s)
  if not later.contains(" 1/5000 ") { panic("the accepted answer was forgotten") }
}

fn main() {
  program = settings.program("PROGRAM") else panic("PROGRAM isn't set")
  small_course(program)
  large_course(program)
}
