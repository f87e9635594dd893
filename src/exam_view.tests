import system { FakeDisk, FakeLog }
import ./key_codes { down }
import ./samples { bag }

with Fs, Disk, FileInfo, FileControl = FakeDisk.new(), Log = FakeLog.new()

// Signs in on a window of this size, types each key, and returns the screen after each.
fn screens(size: (Int, Int), name: Str, keys: [Str]) -> List<Text> {
  var exam = Exam {}, session = ui.Session.new(size), shown = List<Text>()
  var course = Frozen.of(Course { ..samples.one_level([("bag.txt", bag)]), moves_on: true })
  for typed in ["{name}\r"[..]] + keys {
    session.send_keys(typed)
    frame = session.render((edit provider) => with ui.View = edit provider {
      show(edit exam, "c", edit course)
    })

    shown.push(frame.text())
  }

  shown
}

const welcome = [
  "Welcome. You'll get a few passages, chosen by how well you do.",
  "After the first sentence, every second word has lost its ending:",
  "It is raining. We st__ at ho__ and re__.",
  "Type the missing letters:",
  "It is raining. We stay at home and read.",
  "Accents count, and capitals don't. Leave a gap empty if you don't know.",
  "Each passage can be opened only once.",
]

fn can_read(shown: [Text], sentence: Str) -> Bool {
  shown.any(screen => screen.replace("┃", " ").words().list().join(" ").contains(sentence))
}

fn can_read_welcome(size: (Int, Int)) -> Bool {
  shown = screens(size, "Ana", List.filled(20, down))
  welcome.all(sentence => can_read(shown, sentence))
}

test "all of the welcome can be read in a small window" {
  expect can_read_welcome(each((60, 16), (40, 12)))
}

test "the gap's number can be read in a small window" {
  expect can_read(screens((40, 12), "Ana", ["\r"]), "gap 1 of 5")
}

type Columns = Int where 30 <= it <= 100
type Rows = Int where 10 <= it <= 30
type NameLength = Int where 1 <= it <= 60

test "in any usable window, and with any name, a student can read what to do and where they are" (
  columns: Columns,
  rows: Rows,
  name_length: NameLength,
) {
  size = (Int(columns), Int(rows))
  expect can_read_welcome(size)
  expect can_read(screens(size, "", []), "Type your full name, and press Enter")

  shown = screens(size, each("b", "李").repeat(name_length), ["\r", "\t"])
  expect can_read(shown, "passage 1 · gap 1 of 5") and can_read(shown, "passage 1 · gap 2 of 5")
}

test "a student is told to scroll only if the welcome doesn't fit" {
  (size, has_hint) = each(((80, 24), false), ((60, 19), false), ((60, 18), true), ((40, 12), true))
  shown = screens(size, "Ana", [])
  expect can_read(shown, "Up and Down scroll.") == has_hint
  expect welcome.all(sentence => can_read(shown, sentence)) != has_hint
}
