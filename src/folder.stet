// The course's folder on disk. A file of the teacher's is written only when she accepts an answer.
// Each student has a file in results/, so several terminals can share a folder.
import codec
import io
import json { Json }
import sha256
import unicode
import ./course { Course, InvalidCourse, Passage, passage_folder, settings_file, word_list_file }
import ./dismissal { Dismissals }
import ./history { History }
import ./review { Proposal }
import ./student { Student, name_key, spelling_key }

const results_folder = "results"
const dismissal_file = "dismissed.json"
const history_file = "remembered.json"

// How long to wait for another terminal that's saving a record.
const longest_wait = 10s

pub data Trouble { message: Text }

// Work goes on without the history or the dismissals, if their file gives trouble. `value` is what
// there is to go on with, and `problem` is what to tell the teacher.
pub data Loaded<T> { value: T, problem: Text? = none }

// Reads a file that the program saves. Returns none only if it's missing, so that a damaged one is
// never taken for a fresh start. `name` is what to call it in a message.
fn read_saved<T: Json + Owned>(path: Path, name: Str) -> T? {
  contents = io.read(path) catch e {
    if e.reason is :missing { return none }
    fail Trouble { message: e.unquoted() }
  }

  decode<T>(name, contents)
}

// `contents` is none for a file that's missing.
fn decode<T: Json + Owned>(name: Str, contents: [u8]?) -> T? {
  json.decode_saved<T>(try contents) catch e { fail Trouble { message: "{name} is damaged: {e}" } }
}

// Fails with InvalidCourse.
pub fn load_course(folder: Path) -> Loaded<Course> {
  // This is read first, so that it's never newer than the passages.
  Loaded { value: history, problem } = load_history(folder)
  Loaded { value: load_teachers_files(folder).with_history(history), problem }
}

fn load_teachers_files(folder: Path) -> Course {
  {
    settings = read_text("{folder}/{settings_file}")
    word_list: Text? = read_text(
      "{folder}/{word_list_file}"
    ) catch io.Error { reason: :missing, .. } {
      none
    }

    var files = List<(Text, Text)>(), problems = List<Text>()
    for name in names_ending("{folder}/{passage_folder}", ".txt") {
      text = io.read_text("{folder}/{passage_folder}/{name}") catch e {
        problems.push(e.unquoted())
        continue
      }

      files.push((name, text))
    }

    if problems.is_empty() { return course.parse(settings, word_list, files) }

    // The passages that could be read may have mistakes too.
    if not files.is_empty() {
      _ = course.parse(settings, word_list, files) catch e { problems.append(e.problems) }
    }

    fail InvalidCourse { problems }
  } catch io.Error(e) {
    fail InvalidCourse { problems: [e.unquoted()] }
  }
}

fn read_text(path: Path) -> Text { course.without_order_mark(io.read_text(path)) }

fn names_ending(folder: Path, extension: Str) -> List<Text> {
  io.list_names(folder)
    .filter(name => name.lower_ascii().ends_with(extension) and not name.starts_with("."))
}

// The last hash tells students apart, and the first tells one student's spellings apart.
fn file_name(name: Str) -> Text {
  (key, spelling) = (name_key(name), spelling_key(name))
  if key == spelling { return short_file_name(name) }
  "{hint(key)}_{hash(spelling)}_{hash(key)}.json"
}

// Every record was named like this while each spelling was a student of its own.
fn short_file_name(name: Str) -> Text {
  spelling = spelling_key(name)
  "{hint(spelling)}_{hash(spelling)}.json"
}

fn is_named_for(file: Str, name: Str) -> Bool {
  key = name_key(name)
  file.starts_with("{hint(key)}_") and file.ends_with("_{hash(key)}.json")
}

// These letters are there to help the teacher find a file.
fn hint(key: Str) -> Text {
  letters = unicode.nfd(key).replace(" ", "-").bytes.filter(byte => byte is 'a'..='z' | '-')
  letters.first_items(30).utf8_lossy().trim_chars("-")
}

fn hash(key: Str) -> Text { codec.hex(sha256.sha256(key)[..8]) }

fn read_student(folder: Path, file: Str) -> Student? {
  read_saved<Student>("{folder}/{results_folder}/{file}", "{results_folder}/{file}")
}

data Filed { file: Text, record: Student }

// Returns the student's records among the files that can be read.
fn records_of(folder: Path, files: [Text], name: Str) -> List<Filed> {
  var records = List<Filed>()
  for file in files {
    // A damaged file mustn't stop every student.
    found = read_student(folder, file) catch _ { continue }
    if found is some(record) and student.is_same_name(record.name, name) {
      records.push(Filed { file, record })
    }
  }

  records
}

fn other_records(folder: Path, name: Str, own_file: Str) -> List<Student> {
  files = result_files(folder).filter(file => file != own_file)
  records_of(folder, files, name).map(filed => filed.record)
}

// Returns the file that has the record that the student goes on in, or that will have it. The
// teacher may have renamed it, and other spellings of the name may have records of their own.
fn find_file(folder: Path, name: Str) -> Text {
  files = result_files(folder)
  if usual_file(files, name) is some(file) { return file }

  records = records_of(folder, files, name)
  if file_spelled(records, name) is some(file) { return file }

  // A spelling that has no record follows the one that came first, which later tests can't change.
  if records.min_by(filed => age_order(filed.record)) is some(oldest) {
    return usual_file(files, oldest.record.name)
      else file_spelled(records, oldest.record.name)
      else panic("the oldest record has its own spelling")
  }

  // A damaged record is known only by its file's name.
  files.first_where(file => is_named_for(file, name)) else file_name(name)
}

fn usual_file(files: [Text], name: Str) -> Text? {
  [short_file_name(name), file_name(name)].first_where(file => files.has(file))
}

fn file_spelled(records: [Filed], name: Str) -> Text? {
  records.first_where(filed => spelling_key(filed.record.name) == spelling_key(name))?.file
}

// A record that has no passages yet comes last.
fn age_order(record: Student) -> (Bool, Moment) {
  (record.attempts.is_empty(), record.attempts.first()?.shown_at else Moment.epoch())
}

fn result_files(folder: Path) -> List<Text> {
  names_ending("{folder}/{results_folder}", ".json") catch e {
    if e.reason is :missing { return [] }
    fail Trouble { message: e.unquoted() }
  }
}

pub fn find_student(folder: Path, name: Str) -> Student? {
  read_student(folder, find_file(folder, name))
}

// `passage` is none if the student has no next one.
pub data Opened { record: Student, passage: Passage? }

// A passage is returned only once it's saved as seen. `only_test` is the number of a test to go on
// with. No other test is then started, so there's no passage if that one has ended.
pub fn open_next(folder: Path, name: Str, from_course: Course, only_test: Size? = none) -> Opened {
  claim if succeeds { io.update returned _ }
  claim if succeeds and result.passage is some(passage) {
    any attempt in result.record.attempts { attempt.passage == passage.id }
  }

  // The student's other records are looked for each time, and the passage is in none of them.
  claim if succeeds and result.passage is some(passage) {
    other_records returned _ and every other_records(_, whose, _) returned others {
      whose == name and every other in others { not other.has_seen(passage.id) }
    }
  }

  luck = Random.below(1 << 30)
  now = Clock.now()
  (record, passage) = update_student(folder, name, (edit own, others) => {
    if only_test is some(number) {
      if own.attempts_in(number).is_empty() {
        fail Trouble { message: "this test is no longer in your file in {results_folder}/" }
      }

      if own.finished_tests != number { return none }
    }

    own.open_next(from_course, others, luck, now)
  })

  Opened { record, passage }
}

// Returns the student's record, once the answers are saved in it.
pub fn hand_in(
  folder: Path,
  name: Str,
  passage: Passage,
  typed: [Text],
  from_course: Course,
) -> Student {
  claim if succeeds { io.update returned _ }
  claim if succeeds {
    any attempt in result.attempts {
      attempt.passage == passage.id and student.holds_answers(attempt, passage.gaps, typed)
    }
  }

  update_student(folder, name, (edit own, others) => {
    own.hand_in(passage, typed, from_course, others) catch _ {
      fail Trouble { message: "this passage is no longer in your file in {results_folder}/" }
    }
  }).0
}

// Changes a record as it is on disk now, since another terminal may have changed it. `change` is
// also given the student's other records.
fn update_student<R: Owned>(
  folder: Path,
  name: Str,
  change: readonly fn(edit Student, [Student]) -> R fails Trouble,
) -> (Student, R) {
  var changed: (Student, R)? = none
  {
    // Terminals take turns on the whole folder. Otherwise two spellings of a name could each start
    // a record, or two records could be given the same passage.
    _lock = lock_results(folder)
    file = find_file(folder, name)
    others = other_records(folder, name, file)
    io.update("{folder}/{results_folder}/{file}", wait: longest_wait, contents => {
      var record = decode<Student>("{results_folder}/{file}", contents) else Student.new(name)
      returned = change(edit record, others)
      encoded = json.encode(record)
      changed = (record, returned)
      encoded.into_bytes()
    })
  } catch io.Error(e) {
    fail Trouble { message: e.unquoted() }
  }

  changed else panic("an update that succeeds has called its closure")
}

fn lock_results(folder: Path) -> io.Lock {
  io.make_folders("{folder}/{results_folder}")
  io.lock("{folder}/{results_folder}/", longest_wait)
}

// `problems` names the files that couldn't be read.
pub data Roster { students: List<Student> = [], problems: List<Text> = [] }

pub fn load_roster(folder: Path) -> Roster {
  files = result_files(folder) catch e { return Roster { problems: [e.message] } }
  var roster = Roster {}
  for file in files {
    found = read_student(folder, file) catch e {
      roster.problems.push(e.message)
      continue
    }

    if found is some(record) and not record.attempts.is_empty() { roster.students.push(record) }
  }

  // Taking the accents apart puts "Émile" among the Es.
  roster.students.sort_by(record => unicode.nfd(spelling_key(record.name)))
  roster
}

// `course` and `roster` are as they now are on disk. If there's a `revised` proposal, it has other
// changes than the one that was shown, and nothing was written.
pub data Acceptance { course: Loaded<Course>, roster: Roster, revised: Proposal? }

pub fn accept(folder: Path, shown: Proposal) -> Acceptance {
  // A file is written only with the answer that was shown, and only if the changes that were shown
  // are just those that this makes, in the course and the records as they've now been read.
  claim before replace_passage(_, passage, amended) {
    passage.source == shown.passage.source
      and passage.id.file() == shown.row.file
      and passage.with_alternative(shown.row.position, shown.row.answer) == amended
      and any load_course(_) returned earlier {
        any load_roster(_) returned found {
          review.are_the_changes(
            shown.changes,
            earlier.value,
            earlier.value.with_passage(amended),
            found.students,
          )
        }
      }
  }

  claim if succeeds { (result.revised is none) == (replace_passage returned _) }

  // The teacher's lists and reports then come from those same records, and that amended course.
  claim if succeeds {
    (every load_roster(_) returned found { result.roster == found })
      and every replace_passage(_, _, amended) returned _ {
        every load_course(_) returned earlier {
          result.course == Loaded { ..earlier, value: earlier.value.with_passage(amended) }
        }
      }
  }

  // Nothing can be handed in, or accepted at another terminal, between the marking and the write.
  _lock = lock_results(folder) catch e { fail Trouble { message: "Not accepted. {e.unquoted()}" } }
  loaded = load_course(folder) catch e {
    if is_on_disk(folder, shown.passage) == false { fail has_changed(shown.passage) }
    fail Trouble { message: "Not accepted, since the course doesn't load. {e.problems[0]}" }
  }

  if not (loaded.value.passage_in(shown.row.file) is some(now)
      and now.source == shown.passage.source) {
    fail has_changed(shown.passage)
  }

  roster = load_roster(folder)
  fresh = review.propose(shown.row, roster.students, loaded.value)
  amended = fresh.amended else fail Trouble {
    message: "Not accepted. An alternative can't have | or a brace in it, or be for a word that touches another.",
  }

  if fresh.changes != shown.changes { return Acceptance { course: loaded, roster, revised: fresh } }
  replace_passage(folder, fresh.passage, amended)
  Acceptance {
    course: Loaded { value: loaded.value.with_passage(amended), problem: loaded.problem },
    roster,
    revised: none,
  }
}

fn replace_passage(folder: Path, passage: Passage, amended: Passage) {
  io.update("{folder}/{passage_folder}/{passage.id.file()}", wait: longest_wait, contents => {
    if not (contents is some(saved) and saved == passage.source.bytes) { fail has_changed(passage) }
    copy amended.source.bytes
  }) catch io.Error(e) {
    // The disk can fail after the new file has taken the old one's place.
    outcome = match is_on_disk(folder, amended) {
      some(false) => "Not accepted, since the file can't be written."
      some(true) => "Accepted, but the disk may not keep it. Go back and press r."
      none => "The disk failed. Go back and press r, to see whether it was accepted."
    }

    fail Trouble { message: "{outcome} {e.unquoted()}" }
  }
}

// Returns none if there's no telling.
fn is_on_disk(folder: Path, passage: Passage) -> Bool? {
  source = io.read_text("{folder}/{passage_folder}/{passage.id.file()}") catch e {
    return if e.reason is :missing | :not_utf8 { false } else { none }
  }

  source == passage.source
}

fn has_changed(passage: Passage) -> Trouble {
  Trouble {
    message: "Not accepted. {passage.id.file()} has changed since it was loaded. Go back and press r.",
  }
}

pub fn load_dismissals(folder: Path) -> Loaded<Dismissals> {
  saved = read_saved<Dismissals>("{folder}/{dismissal_file}", dismissal_file) catch e {
    return Loaded { value: Dismissals.new(), problem: "Your dismissals can't be read. {e.message}" }
  }

  Loaded { value: saved else Dismissals.new() }
}

// Changes the dismissals as they are on disk now, since another terminal may have changed them.
pub fn update_dismissals(folder: Path, change: readonly fn(edit Dismissals)) -> Dismissals {
  var changed = Dismissals.new()
  io.update("{folder}/{dismissal_file}", wait: longest_wait, contents => {
    changed = decode<Dismissals>(dismissal_file, contents) else Dismissals.new()
    change(edit changed)
    json.encode(changed).into_bytes()
  }) catch io.Error(e) {
    fail Trouble { message: e.unquoted() }
  }

  changed
}

fn load_history(folder: Path) -> Loaded<History> {
  saved = read_saved<History>("{folder}/{history_file}", history_file) catch e {
    problem = "Your earlier alternatives can't be read, and new ones aren't remembered. {e.message}"
    return Loaded { value: History {}, problem }
  }

  Loaded { value: saved else History {} }
}

// Saves the alternatives of a course that the teacher's screen has loaded. Returns the course to
// show, with the reason if they couldn't be saved.
pub fn remember(folder: Path, take loaded: Loaded<Course>) -> Loaded<Course> {
  if loaded.problem is not none { return loaded }
  course = take loaded.value
  wanted = course.history.after(course, Clock.now())
  if wanted == course.history { return Loaded { value: course } }

  var history = History {}
  {
    io.update("{folder}/{history_file}", wait: longest_wait, contents => {
      saved = decode<History>(history_file, contents) else History {}

      // Another terminal may have saved newer passages, which these mustn't replace.
      history = if saved == course.history {
        wanted
      } else {
        saved.after(load_teachers_files(folder), Clock.now())
      }

      json.encode(history).into_bytes()
    })
  } catch e {
    reason = match e {
      Trouble(trouble) => trouble.message
      InvalidCourse(invalid) => invalid.problems[0]
      io.Error(error) => error.unquoted()
    }

    return Loaded { value: course, problem: "Your alternatives can't be remembered. {reason}" }
  }

  Loaded { value: course.with_history(history) }
}
