// A small course, and students who take it, for the tests of other modules.
import ./course { Course, Passage }
import ./student { Student }

pub const settings = "Levels: A1, A2, B1"
pub const word_list = "the in"

// Each has five gaps: ca__, t__, gar___, i_ and sum___. The day and the level come twice, since
// texts that differed by one word would be a passage and its correction.
pub fn passage_files() -> List<(Text, Text)> {
  var files = List<(Text, Text)>()
  for level in ["A1", "A2", "B1"] {
    for day in ["Monday", "Friday"] {
      text = "It is {day} in {level}. Our cats like the sunny garden, especially in late \{summer|sumer}."
      files.push(("{level}-{day}.txt", "Level: {level}\n{text} {day} {level}"))
    }
  }

  files
}

pub fn small_course() -> Course { course.parse(settings, word_list, passage_files()) }

// This has six passages at each level, which is enough for three tests.
pub fn long_course() -> Course {
  files = ["a", "b", "c"].flat_map(
    set => passage_files().map(((name, text)) => (Text("{set}{name}"), Text("{text} {set} {set}")))
  )
  course.parse(settings, none, files)
}

// Returns endings of which the first `right` are right, and the rest are blank.
pub fn endings(passage: Passage, right: Int) -> List<Text> {
  List.filled_by(passage.gaps.size, at => {
    gap = passage.gaps[at]
    if at < right { Text(gap.word[gap.stem.size..]) } else { "" }
  })
}

// Takes a passage for each score. A score of none leaves its passage unfinished.
pub fn take_passages(edit student: Student, scores: [Int?], from_course: Course = small_course()) {
  for score in scores {
    passage =
      student.open_next(from_course, [], 0, Moment.epoch()) else panic("no passage came next")
    if score is some(right) {
      student.hand_in(passage, endings(passage, right), from_course, [])
    }
  }
}
