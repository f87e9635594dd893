import file_details
import system { FakeLog }
import tasks
import ../report
import ../samples { sample_disk }
import ./results { hand_in, open_next }

with Fs, Disk, FileInfo, FileControl = sample_disk(), Log = FakeLog.new()

fn proposal_for(answer: Str) -> Proposal {
  (loaded, records) = (load_course("c").value, load_roster("c").students)
  row = review.rows(records, loaded).first_where(row => row.answer == answer) else panic("no row")
  review.propose(row, records, loaded)
}

// Leaves bag.txt as the only passage, and has Ana hand these in.
fn start_with_bag(typed: [Text]) {
  io.remove_tree("c/passages")
  io.make_folders("c/passages")
  io.save("c/course.txt", "Levels: A1")
  io.save("c/passages/bag.txt", "Level: A1\n{samples.bag}")
  passage = open_next("c", "Ana", load_course("c").value).passage else panic("no passage")
  _ = hand_in("c", "Ana", passage, typed, load_course("c").value)
}

fn is_accepted(shown: Proposal) -> Bool {
  (accept("c", shown).revised is none) catch _ { false }
}

test "of two terminals that accept into one file at once, one is refused and neither is lost" {
  start_with_bag(["ent", "", "", "book", ""])
  proposals = [proposal_for("went"), proposal_for("passbook")]
  accepted = simulate(only: [], () => tasks.map(proposals, shown => is_accepted(shown)))
  expect accepted.count(is_done => is_done) == 1
  for at, shown in proposals {
    expect (shown.amended == load_course("c").value.passages[0]) == accepted[at]
  }
}

test "an edit that comes just before the write is kept" {
  start_with_bag(["ent", "", "", "", ""])
  shown = proposal_for("went")
  io.save("c/passages/bag.txt", "edited")
  expect replace_passage("c", shown.passage, shown.amended else panic("refused")) fails Trouble {
    ..,
  }

  expect io.read_text("c/passages/bag.txt") == "edited"
}

test "a passage that's read-only isn't replaced" {
  start_with_bag(["ent", "", "", "", ""])
  file_details.chmod("c/passages/bag.txt", 0o444)
  expect accept("c", proposal_for("went")) fails Trouble {
    message: "Not accepted, since the file can't be written. c/passages/bag.txt: access is denied",
  }

  expect io.read_text("c/passages/bag.txt") == "Level: A1\n{samples.bag}"
}

test "an answer isn't accepted while a record is being saved" {
  start_with_bag(["ent", "", "", "", ""])
  _lock = lock_results("c")
  expect not is_accepted(proposal_for("went"))
}

type Typing = right | empty | stem | ending | whole_word
type Sitting { student: Classmate, typings: [Typing; 5] }
type Classmate = ana | ben
type Sittings = List<Sitting> where it.size <= 8

fn sit(sitting: Sitting) {
  loaded = load_course("c").value
  passage = open_next("c", sitting.student.name, loaded).passage else return
  typed: List<Text> = List.filled_by(5, at => match sitting.typings[at] {
    :right => passage.gaps[at].word
    :empty => Text()
    :stem => passage.gaps[at].stem
    :ending => Text("x")
    :whole_word => passage.gaps[at].stem + "X"
  })

  _ = hand_in("c", sitting.student.name, passage, typed, loaded)
}

fn marks_on_disk() -> List<Bool> {
  loaded = load_course("c").value
  attempts = load_roster("c").students.flat_map(record => record.attempts)
  attempts.flat_map(attempt => attempt.marks(loaded) else []).map(mark => mark.is_right)
}

// Returns each test's student, its number and the result that its report is headed with.
fn headings_on_disk() -> List<(Text, Size, Text)> {
  var headings = List<(Text, Size, Text)>()
  loaded = load_course("c").value
  for record in load_roster("c").students {
    for number in 0..=record.finished_tests {
      heading = report.summary(record, number, loaded)[0].text
      headings.push((record.name, number, heading.cut_text(": ").1 else heading))
    }
  }

  headings
}

test "in any class, accepting makes just the changes shown, and no right answer wrong" (
  sittings: Sittings,
  pick: Size,
) {
  for sitting in sittings { sit(sitting) }

  // Every gap in this passage moves, and the copy comes first by name.
  text = io.read_text("c/passages/A2-Monday.txt")
  io.save("c/passages/A2-Copy.txt", text.replace("Our", "Our old"))

  rows = review.rows(load_roster("c").students, load_course("c").value)
  if rows.is_empty() { return }
  row = rows[pick % rows.size]
  (marks, headings) = (marks_on_disk(), headings_on_disk())
  shown = review.propose(row, load_roster("c").students, load_course("c").value)
  done = accept("c", shown)
  expect done == Acceptance { course: load_course("c"), roster: load_roster("c"), revised: none }

  var changes = List<review.Change>()
  for at, (name, test_number, after) in headings_on_disk() {
    before = headings[at].2
    if before != after {
      changes.push(review.Change { student: name, test_number, before, after })
    }
  }

  expect shown.changes == changes
  for at, is_right in marks_on_disk() { expect is_right or not marks[at] }
  expect review.rows(done.roster.students, done.course.value) == rows.filter(other => other != row)
}
