// Reads and saves the history of the teacher's alternatives.
import io
import json
import ../course { Course, InvalidCourse }
import ../history { History }
import ./course_files { load_teachers_files }
import ./storage { Loaded, Trouble, decode, longest_wait, read_saved }

const file_name = "remembered.json"

pub fn load_history(folder: Path) -> Loaded<History> {
  saved = read_saved<History>("{folder}/{file_name}", file_name) catch e {
    problem = "Your earlier alternatives can't be read, and new ones aren't remembered. {e.message}"
    return Loaded { value: History {}, problem }
  }

  Loaded { value: saved else History {} }
}

// Saves the alternatives of a course that the teacher's screen has loaded. Returns the course to
// show, with the reason if they couldn't be saved.
pub fn remember(folder: Path, take loaded: Loaded<Course>) -> Loaded<Course> {
  if loaded.problem is not none { return loaded }
  course = take loaded.value
  wanted = course.history.after(course, Clock.now())
  if wanted == course.history { return Loaded { value: course } }

  var history = History {}
  {
    io.update("{folder}/{file_name}", wait: longest_wait, contents => {
      saved = decode<History>(file_name, contents) else History {}

      // Another terminal may have saved newer passages, which these mustn't replace.
      history = if saved == course.history {
        wanted
      } else {
        saved.after(load_teachers_files(folder), Clock.now())
      }

      json.encode(history).into_bytes()
    })
  } catch e {
    reason = match e {
      Trouble(trouble) => trouble.message
      InvalidCourse(invalid) => invalid.problems[0]
      io.Error(error) => error.unquoted()
    }

    return Loaded { value: course, problem: "Your alternatives can't be remembered. {reason}" }
  }

  Loaded { value: course.with_history(history) }
}
