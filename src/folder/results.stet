// The students' records, each in its own file in results/: finding, reading and changing them.
import io
import json
import unicode
import ../course { Course, Passage }
import ../student { Student, spelling_key }
import ./record_names { file_name, is_named_for, usual_file }
import ./storage { Trouble, decode, longest_wait, names_ending, read_saved }

const results_folder = "results"

fn read_student(folder: Path, file: Str) -> Student? {
  read_saved<Student>("{folder}/{results_folder}/{file}", "{results_folder}/{file}")
}

data Filed { file: Text, record: Student }

// Returns the student's records among the files that can be read.
fn records_of(folder: Path, files: [Text], name: Str) -> List<Filed> {
  var records = List<Filed>()
  for file in files {
    // A damaged file mustn't stop every student.
    found = read_student(folder, file) catch _ { continue }
    if found is some(record) and student.is_same_name(record.name, name) {
      records.push(Filed { file, record })
    }
  }

  records
}

fn other_records(folder: Path, name: Str, own_file: Str) -> List<Student> {
  files = result_files(folder).filter(file => file != own_file)
  records_of(folder, files, name).map(filed => filed.record)
}

// Returns the file that has the record that the student goes on in, or that will have it. The
// teacher may have renamed it, and other spellings of the name may have records of their own.
fn find_file(folder: Path, name: Str) -> Text {
  files = result_files(folder)
  if usual_file(files, name) is some(file) { return file }

  records = records_of(folder, files, name)
  if file_spelled(records, name) is some(file) { return file }

  // A spelling that has no record follows the one that came first, which later tests can't change.
  if records.min_by(filed => age_order(filed.record)) is some(oldest) {
    return usual_file(files, oldest.record.name)
      else file_spelled(records, oldest.record.name)
      else panic("the oldest record has its own spelling")
  }

  // A damaged record is known only by its file's name.
  files.first_where(file => is_named_for(file, name)) else file_name(name)
}

fn file_spelled(records: [Filed], name: Str) -> Text? {
  records.first_where(filed => spelling_key(filed.record.name) == spelling_key(name))?.file
}

// A record that has no passages yet comes last.
fn age_order(record: Student) -> (Bool, Moment) {
  (record.attempts.is_empty(), record.attempts.first()?.shown_at else Moment.epoch())
}

fn result_files(folder: Path) -> List<Text> {
  names_ending("{folder}/{results_folder}", ".json") catch e {
    if e.reason is :missing { return [] }
    fail Trouble { message: e.unquoted() }
  }
}

pub fn find_student(folder: Path, name: Str) -> Student? {
  read_student(folder, find_file(folder, name))
}

// `passage` is none if the student has no next one.
pub data Opened { record: Student, passage: Passage? }

// A passage is returned only once it's saved as seen. `only_test` is the number of a test to go on
// with. No other test is then started, so there's no passage if that one has ended.
pub fn open_next(folder: Path, name: Str, from_course: Course, only_test: Size? = none) -> Opened {
  claim if succeeds { io.update returned _ }
  claim if succeeds and result.passage is some(passage) {
    any attempt in result.record.attempts { attempt.passage == passage.id }
  }

  // The student's other records are looked for each time, and the passage is in none of them.
  claim if succeeds and result.passage is some(passage) {
    other_records returned _ and every other_records(_, whose, _) returned others {
      whose == name and every other in others { not other.has_seen(passage.id) }
    }
  }

  luck = Random.below(1 << 30)
  now = Clock.now()
  (record, passage) = update_student(folder, name, (edit own, others) => {
    if only_test is some(number) {
      if own.attempts_in(number).is_empty() {
        fail Trouble { message: "this test is no longer in your file in {results_folder}/" }
      }

      if own.finished_tests != number { return none }
    }

    own.open_next(from_course, others, luck, now)
  })

  Opened { record, passage }
}

// Returns the student's record, once the answers are saved in it.
pub fn hand_in(
  folder: Path,
  name: Str,
  passage: Passage,
  typed: [Text],
  from_course: Course,
) -> Student {
  claim if succeeds { io.update returned _ }
  claim if succeeds {
    any attempt in result.attempts {
      attempt.passage == passage.id and student.holds_answers(attempt, passage.gaps, typed)
    }
  }

  update_student(folder, name, (edit own, others) => {
    own.hand_in(passage, typed, from_course, others) catch _ {
      fail Trouble { message: "this passage is no longer in your file in {results_folder}/" }
    }
  }).0
}

// Changes a record as it is on disk now, since another terminal may have changed it. `change` is
// also given the student's other records.
fn update_student<R: Owned>(
  folder: Path,
  name: Str,
  change: readonly fn(edit Student, [Student]) -> R fails Trouble,
) -> (Student, R) {
  var changed: (Student, R)? = none
  {
    // Terminals take turns on the whole folder. Otherwise two spellings of a name could each start
    // a record, or two records could be given the same passage.
    _lock = lock_results(folder)
    file = find_file(folder, name)
    others = other_records(folder, name, file)
    io.update("{folder}/{results_folder}/{file}", wait: longest_wait, contents => {
      var record = decode<Student>("{results_folder}/{file}", contents) else Student.new(name)
      returned = change(edit record, others)
      encoded = json.encode(record)
      changed = (record, returned)
      encoded.into_bytes()
    })
  } catch io.Error(e) {
    fail Trouble { message: e.unquoted() }
  }

  changed else panic("an update that succeeds has called its closure")
}

pub fn lock_results(folder: Path) -> io.Lock {
  io.make_folders("{folder}/{results_folder}")
  io.lock("{folder}/{results_folder}/", longest_wait)
}

// `problems` names the files that couldn't be read.
pub data Roster { students: List<Student> = [], problems: List<Text> = [] }

pub fn load_roster(folder: Path) -> Roster {
  files = result_files(folder) catch e { return Roster { problems: [e.message] } }
  var roster = Roster {}
  for file in files {
    found = read_student(folder, file) catch e {
      roster.problems.push(e.message)
      continue
    }

    if found is some(record) and not record.attempts.is_empty() { roster.students.push(record) }
  }

  // Taking the accents apart puts "Émile" among the Es.
  roster.students.sort_by(record => unicode.nfd(spelling_key(record.name)))
  roster
}
