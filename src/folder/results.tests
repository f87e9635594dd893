import system { FakeLog }
import tasks
import ../samples { endings, sample_disk, small_course }

with Fs, Disk, FileInfo, FileControl = sample_disk(), Log = FakeLog.new()

fn open_one(name: Str) -> Student { open_next("c", name, small_course()).record }

test "a student is found again by their name, however it's typed" {
  expect find_student("c", "Ana López") is none
  _ = open_one("Ana López")
  again = open_one(" ana  LÓPEZ")
  expect again.name == "Ana López" and again.attempts.size == 2
  expect find_student("c", "Ana López") == again and find_student("c", "Ana Lopez") == again
  expect file_name("Ana López").starts_with("ana-lopez_")
}

test "a Turkish name in another case, or another apostrophe, isn't a new student" {
  (first, second) = each(("İpek", "ipek"), ("Yılmaz", "YILMAZ"), ("O’Brien", "O'Brien"))
  _ = open_one(first)
  expect open_one(second).attempts.size == 2
}

test "a record that was restored under another file name is still its student's" {
  _ = open_one("Ana")
  io.rename("c/results/{file_name("Ana")}", "c/results/Ana (restored).json")
  expect open_one("Ana").attempts.size == 2
}

// Each row has the ways in which one student might type their name.
table Person | spellings: Str {
  ipek       | "İpek Işık,ipek ışık,İPEK IŞIK,Ipek Işık"
  strauss    | "Jo Strauß,JO STRAUSS,jo strauß"
  nikos      | "Νίκος,ΝΊΚΟΣ,νίκος,ΝΙΚΟΣ"
  herod      | "Ἡρῴδης,ΗΡΩΔΗΣ,ἩΡΏΙΔΗΣ"
  sean       | "Seán O’Brien,SEÁN O'BRIEN,Sea\u{301}n  O´Brien,Sean O'Brien,sean o’brien"
  anne       | "Anne-Marie Roy,Anne Marie Roy,anne‑marie roy,Anne - Marie-Roy"
  nguyen     | "Nguyen Thi,Nguyễn Thị,NGUYÊN THI"
  soren      | "Søren Łoś,SØREN ŁOS"
  plain_o    | "Soren Łoś"
  plain_l    | "Søren Loś"
  ram        | "राम"
  rama       | "रमा"
  andrei     | "Андрей José,АНДРЕЙ JOSE"
  no_breve   | "Андреи José"
  gaku       | "がく"
  kaku       | "かく"
  yui        | "Yui Sato,Ｙｕｉ\u{3000}Ｓａｔｏ,Yui Sato\u{200e}"
}

test "a student has one record, however they type their name and whatever its file is called" {
  (person, is_renamed) = (each(Person.all), each(false, true))
  spellings = person.spellings.split(',').list()
  for other in Person.all {
    if other != person { _ = open_one(other.spellings.cut(',').0) }
  }

  for visits, name in spellings {
    opened = open_one(name)
    expect opened.attempts.size == visits + 1 and opened.name == spellings[0]
    expect find_student("c", name) == opened
    if is_renamed and visits == 0 { io.rename("c/results/{file_name(name)}", "c/results/x.json") }
  }

  expect load_roster("c").students.size == Person.all.size
}

// Writes a record as another course might have. It has the sample's passage `at`, opened that many
// days after the first.
fn copy_in(file: Str, name: Str, at: Size) {
  var record = Student.new(name)
  alone = Course { ..small_course(), passages: [small_course().passages[at]] }
  _ = record.open_next(alone, [], 0, Moment.epoch() + 24h * at)
  io.make_folders("c/results")
  io.save("c/results/{file}", json.encode(record))
}

fn record_in(file: Str) -> Student { read_student("c", file) else panic("there's no {file}") }

test "each spelling goes on in its own record, and any other in the oldest spelling's" {
  // The first two are the file names from when accents counted.
  records = [
    ("jose-garcia_067d473adf5ff8d0.json", "José García"),
    ("jose-garcia_9296e1d84b951e31.json", "Jose Garcia"),
    ("renamed.json", "José-García"),
  ]
  oldest = each(0..3)
  for at, (file, name) in records {
    copy_in(file, name, if at == oldest { 0 } else { 1 })
  }

  copy_in("a-copy.json", "José García", if oldest == 0 { 0 } else { 1 })

  (typed, expected) =
    each(("JOSÉ GARCÍA", 0), ("jose garcia", 1), ("josé-garcía", 2), ("Jose García", oldest))
  for visits in 1..=2 {
    opened = open_one(typed)
    expect opened.attempts.size == 1 + visits and opened == record_in(records[expected].0)
    expect find_student("c", typed) == opened and find_student("c", opened.name) == opened
  }

  expect load_roster("c").students.size == 4
}

test "a student whose record is damaged doesn't start afresh under another spelling" {
  spellings = ["José García", "Jose Garcia", "Jose - García"]
  first = spellings[each(0..3)]
  _ = open_one(first)
  Fs.files["c/results/{file_name(first)}"] = []
  for name in spellings { expect open_one(name) fails Trouble { .. } }
}

test "three spellings of a new name, at three terminals at once, make one record" {
  simulate(only: [], () => {
    _ = tasks.map(["José García", "Jose Garcia", "José-Garcia"], name => open_one(name))
  })

  expect load_roster("c").students.map(record => record.attempts.size) == [3]
}

// All but the last are one student.
const visitors = ["José García", "Jose Garcia", "JOSÉ-GARCIA", "Josefa Garcia"]

type Visitor = Int where 0 <= it <= 3
type Sample = Int where 0 <= it <= 5
type Event = visit(Visitor) | copy_record(Visitor, Sample) | copy_damaged
type Events = List<Event> where it.size <= 12

test "a student is given just the passages that are in none of their records" (events: Events) {
  small = small_course()
  var seen = [Set<Text>(), Set<Text>()]
  for number, event in events {
    match event {
      :copy_damaged => Fs.files["c/results/{number}.json"] = []
      :copy_record(visitor, at) => {
        copy_in("{number}.json", visitors[visitor], at)
        _ = seen[visitor / 3].add(small.passages[at].id.file())
      }
      :visit(visitor) => {
        name = visitors[visitor]
        edit theirs = seen[visitor / 3]
        was_mid_test = find_student("c", name) is some(record) and record.is_mid_test()
        var next = open_next("c", name, small).passage
        expect was_mid_test or (next is none) == (theirs.size == small.passages.size)
        while next is some(passage) {
          expect theirs.add(passage.id.file())
          if not hand_in("c", name, passage, endings(passage, number % 6), small).is_mid_test() {
            break
          }

          // A test goes on after a hand-in only if there's a passage for it.
          next = open_next("c", name, small).passage
          expect next is not none
        }
      }
    }
  }
}

test "three terminals that open a passage at once, in three records, get different ones" {
  names = visitors[..3].map(name => Text(name))
  for at, name in names { copy_in("{at}.json", name, at) }
  simulate(only: [], () => {
    given = tasks.map(names, name => open_next("c", name, small_course()).passage)
    expect Set.of(given.filter_map(passage => passage?.id.file()))
      == Set.of(small_course().passages[3..].map(passage => passage.id.file()))
  })
}

test "any name can be saved, and the roster is in order" {
  names: List<Text> = ["../..", "Ben", "Émile", "x".repeat(5000), "Zoe", "李", "王"]
  for name in names.reversed() { _ = open_one(name) }
  expect load_roster("c").students.map(record => record.name) == names
}

test "a damaged record is left alone, and stops nobody else" {
  once = json.encode(open_one("Ana"))

  // One passage, seen twice.
  twice = json.encode(open_one("Ana")).replace("A2-Friday", "A2-Monday")
  damaged = each("", once[..once.size - 1], twice)
  path = "c/results/{file_name("Ana")}"
  Fs.files[path] = copy damaged.bytes
  expect open_one("Ana") fails Trouble { .. }
  expect Fs.files[path] == damaged

  _ = open_one("Ben")
  roster = load_roster("c")
  expect roster.students.size == 1 and roster.problems[0].contains("is damaged")
}

test "answers are saved in the record, unless it has been removed" {
  passage = open_next("c", "Ana", small_course()).passage else panic("no passage")
  record = hand_in("c", "Ana", passage, endings(passage, 5), small_course())
  expect record.outcomes(0, small_course()).size == 1 and find_student("c", "Ana") == record

  io.remove("c/results/{file_name("Ana")}")
  expect hand_in("c", "Ana", passage, endings(passage, 5), small_course()) fails Trouble { .. }
}

test "three terminals that work at once, under one name, lose nobody's answers" {
  long = samples.long_course()
  var handed_in = List<(Passage, List<Text>)>()
  simulate(only: [], () => {
    handed_in = tasks.map([("İpek", 1), ("ipek", 3), ("IPEK", 5)], ((name, right)) => {
      passage = open_next("c", name, long).passage else panic("no passage")
      _ = hand_in("c", name, passage, endings(passage, right), long)
      (passage, endings(passage, right))
    })
  })

  record = find_student("c", "İpek") else panic("no record")
  expect record.attempts.size == 3
  for (passage, typed) in handed_in {
    attempt =
      record.attempts.first_where(attempt => attempt.passage == passage.id) else panic("it's lost")
    expect attempt.answers.map(answers => answers.map(answer => answer.typed)) == typed
  }
}

test "a record that can't be read isn't taken for a new student" {
  io.make_folders("c/results/{file_name("Ana")}")
  expect find_student("c", "Ana") fails Trouble { .. }
  expect open_one("Ana") fails Trouble { .. }
  expect load_roster("c").problems.size == 1
}

test "results that can't be listed aren't taken for an empty class" {
  Fs.files["c/results"] = []
  expect load_roster("c").problems.size == 1
}
