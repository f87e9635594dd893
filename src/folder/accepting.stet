// Accepts an answer into its passage's file. That's the only time that a teacher's file is written.
import io
import ../course { Course, Passage, passage_folder }
import ../review { Proposal }
import ./course_files { load_course }
import ./results { Roster, load_roster, lock_results }
import ./storage { Loaded, Trouble, longest_wait }

// `course` and `roster` are as they now are on disk. If there's a `revised` proposal, it has other
// changes than the one that was shown, and nothing was written.
pub data Acceptance { course: Loaded<Course>, roster: Roster, revised: Proposal? }

pub fn accept(folder: Path, shown: Proposal) -> Acceptance {
  // A file is written only with the answer that was shown, and only if the changes that were shown
  // are just those that this makes, in the course and the records as they've now been read.
  claim before replace_passage(_, passage, amended) {
    passage.source == shown.passage.source
      and passage.id.file() == shown.row.file
      and passage.with_alternative(shown.row.position, shown.row.answer) == amended
      and any load_course(_) returned earlier {
        any load_roster(_) returned found {
          review.are_the_changes(
            shown.changes,
            earlier.value,
            earlier.value.with_passage(amended),
            found.students,
          )
        }
      }
  }

  claim if succeeds { (result.revised is none) == (replace_passage returned _) }

  // The teacher's lists and reports then come from those same records, and that amended course.
  claim if succeeds {
    (every load_roster(_) returned found { result.roster == found })
      and every replace_passage(_, _, amended) returned _ {
        every load_course(_) returned earlier {
          result.course == Loaded { ..earlier, value: earlier.value.with_passage(amended) }
        }
      }
  }

  // Nothing can be handed in, or accepted at another terminal, between the marking and the write.
  _lock = lock_results(folder) catch e { fail Trouble { message: "Not accepted. {e.unquoted()}" } }
  loaded = load_course(folder) catch e {
    if is_on_disk(folder, shown.passage) == false { fail has_changed(shown.passage) }
    fail Trouble { message: "Not accepted, since the course doesn't load. {e.problems[0]}" }
  }

  if not (loaded.value.passage_in(shown.row.file) is some(now)
      and now.source == shown.passage.source) {
    fail has_changed(shown.passage)
  }

  roster = load_roster(folder)
  fresh = review.propose(shown.row, roster.students, loaded.value)
  amended = fresh.amended else fail Trouble {
    message: "Not accepted. An alternative can't have | or a brace in it, or be for a word that touches another.",
  }

  if fresh.changes != shown.changes { return Acceptance { course: loaded, roster, revised: fresh } }
  replace_passage(folder, fresh.passage, amended)
  Acceptance {
    course: Loaded { value: loaded.value.with_passage(amended), problem: loaded.problem },
    roster,
    revised: none,
  }
}

fn replace_passage(folder: Path, passage: Passage, amended: Passage) {
  io.update("{folder}/{passage_folder}/{passage.id.file()}", wait: longest_wait, contents => {
    if not (contents is some(saved) and saved == passage.source.bytes) { fail has_changed(passage) }
    copy amended.source.bytes
  }) catch io.Error(e) {
    // The disk can fail after the new file has taken the old one's place.
    outcome = match is_on_disk(folder, amended) {
      some(false) => "Not accepted, since the file can't be written."
      some(true) => "Accepted, but the disk may not keep it. Go back and press r."
      none => "The disk failed. Go back and press r, to see whether it was accepted."
    }

    fail Trouble { message: "{outcome} {e.unquoted()}" }
  }
}

// Returns none if there's no telling.
fn is_on_disk(folder: Path, passage: Passage) -> Bool? {
  source = io.read_text("{folder}/{passage_folder}/{passage.id.file()}") catch e {
    return if e.reason is :missing | :not_utf8 { false } else { none }
  }

  source == passage.source
}

fn has_changed(passage: Passage) -> Trouble {
  Trouble {
    message: "Not accepted. {passage.id.file()} has changed since it was loaded. Go back and press r.",
  }
}
