// A small course, and students who take it, for the tests of other modules.
import system { FakeDisk }
import ./course { Course, Passage }
import ./student { Student }

pub const settings = "Levels: A1, A2, B1"
pub const word_list = "the in"

// Each has five gaps: ca__, t__, gar___, i_ and sum___. The day and the level come twice, since
// texts that differed by one word would be a passage and its correction.
pub fn passage_files() -> List<(Text, Text)> {
  var files = List<(Text, Text)>()
  for level in ["A1", "A2", "B1"] {
    for day in ["Monday", "Friday"] {
      text = "It is {day} in {level}. Our cats like the sunny garden, especially in late \{summer|sumer}."
      files.push(("{level}-{day}.txt", "Level: {level}\n{text} {day} {level}"))
    }
  }

  files
}

pub fn small_course() -> Course { course.parse(settings, word_list, passage_files()) }

// Returns a disk that has the small course in the folder c, without its word list.
pub fn sample_disk() -> FakeDisk {
  var disk = FakeDisk.new()
  disk.files["c/course.txt"] = concat(["\u{feff}", settings])
  for (name, text) in passage_files() {
    disk.files["c/passages/{name}"] = concat(["\u{feff}", text])
  }

  disk
}

// This has six passages at each level, which is enough for three tests.
pub fn long_course() -> Course {
  files = ["a", "b", "c"].flat_map(
    set => passage_files().map(((name, text)) => (Text("{set}{name}"), Text("{text} {set} {set}")))
  )
  course.parse(settings, none, files)
}

// Returns endings of which the first `right` are right, and the rest are blank.
pub fn endings(passage: Passage, right: Int) -> List<Text> {
  List.filled_by(passage.gaps.size, at => {
    gap = passage.gaps[at]
    if at < right { Text(gap.word[gap.stem.size..]) } else { "" }
  })
}

// Takes a passage for each score. A score of none leaves its passage unfinished.
pub fn take_passages(edit student: Student, scores: [Int?], from_course: Course = small_course()) {
  for score in scores {
    passage =
      student.open_next(from_course, [], 0, Moment.epoch()) else panic("no passage came next")
    if score is some(right) {
      student.hand_in(passage, endings(passage, right), from_course, [])
    }
  }
}

// Its gaps are w__, a__, a__, pass____ and ins___.
pub const bag = "Maria lost her bag. It was small and grey, and her passport was inside it."

pub const cat = "Tom has a cat. It likes warm milk and sleeps all day."
pub const sea = "We live by the sea. The water is cold but we swim there."

// Its gaps are gr__ and ca__.
pub const sky = "Maria looked up. Oh, grey clouds came."

// Several of its gaps have the same word.
pub const story = """
  Look. Her hat is grey and the coat is grey too, but the scarf that she wore to the station was
  brown and the gloves in her pocket were grey as well
  """

// A course that has the one level A1, from each passage's file name and text.
pub fn one_level(files: [(Str, Str)], common_words: Str? = none) -> Course {
  sources = files.map(((name, text)) => (Text(name), Text("Level: A1\n{text}")))
  course.parse("Levels: A1", common_words, sources)
}

// Returns the record of a new student who has handed in one passage.
pub fn handed_in(
  name: Str,
  typed: [Text],
  from_course: Course = one_level([("bag.txt", bag)]),
  opened_at: Moment = Moment.epoch(),
) -> Student {
  var record = Student.new(name)
  passage = record.open_next(from_course, [], 0, opened_at) else panic("no passage")
  record.hand_in(passage, typed, from_course, [])
  record
}

// The same, for a student who types one ending in every gap of a course's only passage.
pub fn typing(
  ending: Str,
  from_course: Course,
  name: Str = "Di",
  opened_at: Moment = Moment.epoch(),
) -> Student {
  handed_in(name, from_course.passages[0].gaps.map(_ => Text(ending)), from_course, opened_at)
}

pub fn bag_class() -> List<Student> {
  [
    handed_in("Ana", ["as", "nd", "", "book", ""]),
    handed_in("Ben", ["as", "nd", "nd", "PASSBOOK", "ide"]),
    handed_in("Cy", ["ent", "ll", "ll", "port", "ect"]),
  ]
}
