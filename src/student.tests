import random
import ./samples { endings, small_course, take_passages }

fn Student.files(self) -> List<Text> { @attempts.map(attempt => attempt.passage.file()) }

fn Student.open(edit self, from_course: Course = small_course(), luck: Size = 0) -> Passage? {
  @open_next(from_course, [], luck, Moment.epoch())
}

test "scores decide which passage comes next, and when the test ends" {
  var ana = Student.new("Ana")
  take_passages(edit ana, [3, 2, 5])
  expect ana.is_mid_test() and ana.finished_tests == 0
  take_passages(edit ana, [0])
  expect ana.files() == ["A2-Monday.txt", "B1-Monday.txt", "A2-Friday.txt", "B1-Friday.txt"]
  expect not ana.is_mid_test() and ana.finished_tests == 1
}

test "a passage that's left is used up, and doesn't move the student" {
  var ana = Student.new("Ana")
  take_passages(edit ana, [none, 5])
  expect ana.files() == ["A2-Monday.txt", "A2-Friday.txt"]
  expect ana.outcomes(0, small_course()) == [Outcome { level: 1, passed: true }]
}

test "a second test starts afresh, on the passages that are left" {
  var ana = Student.new("Ana")
  take_passages(edit ana, [3, 2, 5, 0, 5, 5])
  expect ana.attempts_in(1).map(attempt => attempt.level) == ["A1", "A1"]
  expect ana.open() is none and ana.finished_tests == 2
}

test "a test ends if its last passage is left" {
  var ana = Student.new("Ana")
  take_passages(edit ana, [3, 2, 5, none])
  expect ana.open() is none and ana.finished_tests == 1
}

test "luck picks among a level's passages" {
  var ana = Student.new("Ana")
  expect ana.open(luck: 7)?.id.file() == "A2-Friday.txt"
}

test "handing in twice is the same as once" {
  var ana = Student.new("Ana")
  take_passages(edit ana, [3, 2, 5])
  passage = ana.open() else panic("no passage")
  ana.hand_in(passage, endings(passage, 1), small_course(), [])
  once = copy ana
  ana.hand_in(passage, endings(passage, 1), small_course(), [])
  expect ana == once
}

test "with two passages open, the one that's handed in last decides which comes next" {
  var ana = Student.new("Ana")
  first = ana.open() else panic("no passage")
  second = ana.open() else panic("no passage")
  (right, next_level) = each((5, 2), (0, 0))
  ana.hand_in(second, endings(second, 5 - right), small_course(), [])
  ana.hand_in(first, endings(first, right), small_course(), [])
  ana = json.decode_saved<Student>(json.encode(ana))
  expect ana.open()?.level == next_level
}

test "a record that doesn't say what was handed in last goes on from what was opened last" {
  var ana = Student.new("Ana")
  take_passages(edit ana, [0, 5])
  saved = json.encode(ana)
  expect saved.ends_with(`,"last_handed_in":1}`)
  ana = json.decode_saved<Student>(saved.replace(`,"last_handed_in":1`, ""))
  expect ana.open()?.level == 1
}

test "a passage that was never opened can't be handed in" {
  var ana = Student.new("Ana")
  passage = small_course().passages[0]
  expect ana.hand_in(passage, endings(passage, 5), small_course(), []) fails NotOpened {}
}

type Step = answer(right: u8, luck: u8) | leave | rename_files | save_and_load

test "no text is shown twice, whatever happens" (steps: List<Step>) {
  var ana = Student.new("Ana"), files = samples.passage_files(), current = small_course()
  var shown = Set<Text>()
  for step in steps.first_items(20) {
    match step {
      :rename_files => {
        for edit file in files { file.0 = "new-{file.0}" }
        current = course.parse(samples.settings, none, files)
      }
      :save_and_load => ana = json.decode_saved<Student>(json.encode(ana))
      :leave | :answer(_, _) => {
        passage = ana.open(current, if step is :answer(_, luck) { luck } else { 0 }) else continue
        expect shown.add(passage.text.words.map(word => word.text).join(" "))
        if step is :answer(right, _) {
          ana.hand_in(passage, endings(passage, right % 6), current, [])
        }
      }
    }
  }
}

// The fewest words to add, remove or replace, worked out for every pair of beginnings.
fn changes_between(a: [Text], b: [Text]) -> Int {
  var fewest = List.filled_by(a.size + 1, i => List.filled_by(b.size + 1, j => Int(i + j)))
  for i, left in a {
    for j, right in b {
      replacing = fewest[i][j] + (if left == right { 0 } else { 1 })
      fewest[i + 1][j + 1] = min(replacing, min(fewest[i][j + 1], fewest[i + 1][j]) + 1)
    }
  }

  fewest[a.size][b.size]
}

type WordCount = Int where 0 <= it <= 70
type Vocabulary = Int where 2 <= it <= 50

test "each version of a text is given just if it's far enough from every version that was seen" (
  size: WordCount,
  vocabulary: Vocabulary,
  seed: u32,
) {
  var rng = random.new(seed), ana = Student.new("Ana"), seen = List<List<Text>>()
  var rest = List.filled_by(size, _ => Text("w{rng.below(vocabulary)}"))
  opening: List<Text> = ["look", "then", "come"]
  for version in 0..8 {
    for _ in 0..rng.below(size / 10 + 3) {
      at = rng.below(rest.size + 1)
      if rng.below(3) > 0 and at < rest.size { _ = rest.remove(at) }
      if rng.below(3) > 0 { rest.insert(at, "w{rng.below(vocabulary)}") }
    }

    written = rest.map(word => match rng.below(8) {
      0 => unicode.upper(word)
      1 => "{word},"
      2 => "[{word}]"
      3 => "\{{word}|other}"
      else => word
    })

    source: Text = "Level: A1\nLook. Then come {written.join(" ")}"
    current = course.parse("Levels: A1", none, [(Text("{version}.txt"), source)])
    words = opening + rest
    is_new =
      seen.all(earlier => changes_between(earlier, words) * 10 > max(earlier.size, words.size))
    expect (ana.open(current) is not none) == is_new
    if is_new { seen.push(words) }
    ana = json.decode_saved<Student>(json.encode(ana))
  }
}

type Right = Int where 0 <= it <= 5
type Terminal = one | two | three
type Turns = List<(Terminal, Right)> where it.size <= 40

// At each turn, a terminal hands in its passage, or opens one if it has none.
fn check_turns(turns: [(Terminal, Right)]) {
  long = samples.long_course()
  var ana = Student.new("Ana"), open = Map<Terminal, (Passage, Size)>()
  var stored = Map<Text, List<Text>>(), latest = Map<Size, Outcome>()
  for (terminal, right) in turns {
    if open.swap_remove(terminal) is some((passage, test_number)) {
      ana.hand_in(passage, endings(passage, right), long, [])
      stored[passage.id.file()] = endings(passage, right)
      latest[test_number] = Outcome { level: passage.level, passed: right >= 3 }
    } else if ana.open(long, right) is some(passage) {
      open[terminal] = (passage, ana.finished_tests)
      if latest.get(ana.finished_tests) is some(last) {
        expect if last.passed { passage.level >= last.level } else { passage.level <= last.level }
      }
    }

    ana = json.decode_saved<Student>(json.encode(ana))
    for attempt in ana.attempts {
      typed = attempt.answers.map(answers => answers.map(answer => answer.typed))
      expect typed == stored.get(attempt.passage.file())
    }
  }
}

test "at three terminals, answers are kept, and the last result decides the way" (turns: Turns) {
  check_turns(turns)
}

test "a passage that's handed in after its test has ended doesn't steer the next test" {
  first_test: List<(Terminal, Right)> = List.filled(6, (:two, 5))
  second_test: List<(Terminal, Right)> = [(:two, 0), (:three, 0), (:three, 0), (:two, 5)]
  check_turns([(:one, 0)] + first_test + second_test + [(:one, 0), (:two, 0)])
}

test "whatever Unicode can take off a letter counts in a name, unless it's Latin or Greek" {
  for code in 0x80..0x3100 {
    letter = Char.of(u32(code)) else panic("it's below the surrogates")
    parts = unicode.nfd("{letter}")
    if not unicode.is_letter(letter) or parts.char_count() == 1 { continue }
    expect (name_key("Jo {letter}") == name_key("Jo {parts.first_chars(1)}"))
      == (unicode.script(letter) is :latin | :greek)
  }
}

expect name_key("  ANA  Lo\u{301}pez") == name_key("ana lópez")
expect Student.new(" Ana  López ").name == "Ana López"
