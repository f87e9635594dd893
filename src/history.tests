import ./course { Course }
import ./samples { one_level, typing }
import ./student { Student }

// The first "grey" is the gap gr__, and the last word is cut too.
const text = "Maria looked up at noon. Oh, grey clouds came over the old grey roofs of her town."

const gray = `{grey|gray}`
const with_gray: Text = text.replace_first("grey", gray)
const other_text = "Tom has a cat. It is grey and sleeps all day."

fn day(number: Int) -> Moment { Moment.epoch() + number * 24h }

fn marks_of(record: Student, today: Course) -> List<Bool> {
  (record.attempts[0].marks(today) else panic("not handed in")).map(mark => mark.is_right)
}

// The screen loads each set of files, a day apart, and this returns the last course.
fn loaded(stages: [List<(Str, Str)>]) -> Course {
  var today = one_level([("a.txt", text)])
  for at, files in stages {
    next = one_level(files)
    today = next.with_history(today.history.after(next, day(at + 1)))
  }

  today
}

const ana = typing("ay", one_level([("a.txt", text)]))

test "a course that has no alternatives has nothing to remember" {
  expect loaded([[("a.txt", text)], [("a.txt", other_text)]]).history == History {}
}

test "an alternative is kept when the same word elsewhere stands in for its own" {
  later = each(text.replace_first("grey", "dark"), Text(other_text))
  marks = marks_of(ana, loaded([[("a.txt", with_gray)], [("a.txt", later)]]))
  expect marks[0] and marks.count(is_right => is_right) == 1
}

test "an alternative for the word that stands in is kept, unless it's withdrawn" {
  without_own = text.replace_first("grey", "dark")
  amended = without_own.replace("grey", gray)
  expect marks_of(ana, loaded([[("a.txt", amended)], [("b.txt", other_text)]]))[0]
  expect not marks_of(ana, loaded([[("a.txt", amended)], [("a.txt", "So " + without_own)]]))[0]
}

test "an alternative can be withdrawn as its passage is renamed and corrected" {
  corrected = text.replace("old", "wet")
  expect not marks_of(ana, loaded([[("a.txt", with_gray)], [("b.txt", corrected)]]))[0]
  expect not marks_of(ana, loaded([
    [("a.txt", with_gray)],
    [("b.txt", corrected)],
    [("c.txt", other_text)],
  ]))[0]
}

test "an alternative that was carried into a rewritten text can be withdrawn there" {
  rewritten = "The sky changed. Soon big grey rain fell."
  stages: List<List<(Str, Str)>> = [[("a.txt", with_gray)], [("a.txt", rewritten)]]
  expect marks_of(ana, loaded(stages))[0]

  carried = rewritten.replace("grey", gray)
  expect marks_of(ana, loaded([stages[0], [("a.txt", carried)], [("b.txt", other_text)]]))[0]
  expect not marks_of(ana, loaded([stages[0], [("a.txt", carried)], stages[1]]))[0]
}

test "withdrawing an alternative from another use of the word doesn't touch one that has gone" {
  (both, without_own) = (text.replace("grey", gray), text.replace_first("grey", "dark"))
  expect marks_of(ana, loaded([
    [("a.txt", both)],
    [("a.txt", without_own.replace("grey", gray))],
    [("a.txt", without_own)],
  ]))[0]
}

test "a new passage doesn't get the alternatives of the one that had its file name" {
  ben = typing(
    "ay",
    one_level([("a.txt", "Tom has a cat. Its grey fur is soft.")]),
    opened_at: day(3),
  )
  stages: List<List<(Str, Str)>> = [
    [("a.txt", with_gray)],
    [("a.txt", "Tom has a cat. Its grey fur is soft.")],
    [("b.txt", other_text)],
  ]
  expect not marks_of(ben, loaded(stages[..each(2, 3)]))[0]
}

test "a copy that never had an alternative withdraws it only for those who come later" {
  today = loaded([[("a.txt", with_gray), ("b.txt", text)], [("b.txt", text)]])
  expect marks_of(ana, today)[0]
  expect not marks_of(typing("ay", today, opened_at: day(3)), today)[0]
}

test "a copy that has had an alternative can withdraw it" {
  expect not marks_of(ana, loaded([
    [("a.txt", with_gray), ("b.txt", each(Text(text), with_gray))],
    [("b.txt", with_gray)],
    [("b.txt", text)],
  ]))[0]
}

table File | name_on_disk: Str {
  a        | "a.txt"
  b        | "b.txt"
  c        | "c.txt"
}

type Fate = plain | with_gray | replaced

// What's saved in a file: the fates of the two uses of "grey", and how many other words differ.
data Save { file: File, first: Fate, second: Fate, changes: Int where 0 <= it <= 3 }

type Saves = List<Save> where 1 <= it.size <= 6

fn Save.text(self) -> Text {
  var pieces = text.split_text("grey").map(piece => Text(piece))
  for word in ["looked", "noon", "up"][..@changes] {
    pieces[0] = pieces[0].replace(word, "x{word}")
  }

  word_for = [@first, @second].map(fate => match fate {
    :plain => Text("grey")
    :with_gray => Text(gray)
    :replaced => Text("dark")
  })

  pieces[0] + word_for[0] + pieces[1] + word_for[1] + pieces[2]
}

test "neither loading the course nor removing any of its passages takes a mark away" (
  saves: Saves,
  removed: List<File>,
) {
  var files = Map.of_pairs([(Text("z.txt"), Text(other_text))]), history = History {}
  var records: List<Student> = [copy ana], shown = List<List<Bool>>()
  for at, save in saves {
    files[save.file.name_on_disk] = save.text()
    today = one_level(files.map((name, body) => (name[..], body[..]))).with_history(history)
    records.push(
      typing("ay", one_level([(save.file.name_on_disk, save.text())]), opened_at: day(at))
    )
    history = history.after(today, day(at))
    shown = records.map(record => marks_of(record, today.with_history(history)))
    expect shown == records.map(record => marks_of(record, today))
  }

  for file in removed.first_items(3) {
    _ = files.swap_remove(file.name_on_disk)
    today = one_level(files.map((name, body) => (name[..], body[..]))).with_history(history)
    history = history.after(today, day(9))
    for at, record in records {
      marks = marks_of(record, today)
      expect marks == marks_of(record, today.with_history(history))
      for gap, was_right in shown[at] { expect marks[gap] or not was_right }
      shown[at] = marks
    }
  }
}

// A / is one of the joints that used to split a word, and a * is where an alternative can go.
table Token | text: Str {
  plain     | "ab*"
  other     | "cd*"
  joined    | "ab*/cd*"
  name      | "Ef/ab*"
}

const joints = ["-\n", "\u{ad}\n", "\u{200b}", "‘", "´", "·"]

// Each token has its joint, and says whether it had an alternative when opened, and has one now.
type Tokens = List<(Token, u8, Bool, Bool)> where it.size <= 8

fn written(tokens: Tokens, is_today: Bool, is_split: Bool) -> Text {
  pieces = tokens.map(((token, pick, had_one, has_one)) => {
    joint = if is_split { " " } else { joints[Int(pick) % joints.size] }
    marked = if (if is_today { has_one } else { had_one }) {
      token.text.replace("ab*", `{ab|ay}`).replace("cd*", `{cd|cay}`)
    } else {
      token.text.replace("*", "")
    }

    marked.replace("/", joint)
  })

  "Look. So {pieces.join(" ")} it ends"
}

test "a record from when words were split keeps every mark, and its passage is seen" (
  tokens: Tokens,
) {
  // A space splits the words just as the joints did.
  record = typing("ay", one_level([("a.txt", written(tokens, false, true))]))
  earned = marks_of(record, one_level([("a.txt", written(tokens, true, true))]))

  source = written(tokens, true, false)
  today = one_level([(each("a.txt", "renamed.txt"), source)])
  expect record.has_seen(today.passages[0].id)

  retired = one_level([("z.txt", other_text)]).with_history(History {}.after(today, day(1)))

  for later in [today, retired] {
    marks = marks_of(record, later)
    for gap, was_right in earned { expect marks[gap] or not was_right }
  }
}

test "an alternative can be withdrawn from a record of when words were split" {
  (before, after) = ("Look. On O‘ahu it was so ", " today.")
  record =
    typing("ay", one_level([("a.txt", "{before.replace("‘", " ")}{each("grey", gray)}{after}")]))
  amended: Text = "{before}{gray}{after}"
  plain: Text = "{before}grey{after}"
  expect marks_of(record, loaded([[("a.txt", amended)]])) == [false, false, true]
  expect marks_of(record, loaded([[("a.txt", amended)], [("a.txt", plain)]]))
    == [false, false, false]
}
