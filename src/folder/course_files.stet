// Loads a course from the files that the teacher writes.
import io
import ../course { Course, InvalidCourse, passage_folder, settings_file, word_list_file }
import ./history_file { load_history }
import ./storage { Loaded, names_ending }

// Fails with InvalidCourse.
pub fn load_course(folder: Path) -> Loaded<Course> {
  // This is read first, so that it's never newer than the passages.
  Loaded { value: history, problem } = load_history(folder)
  Loaded { value: load_teachers_files(folder).with_history(history), problem }
}

pub fn load_teachers_files(folder: Path) -> Course {
  {
    settings = read_text("{folder}/{settings_file}")
    word_list: Text? = read_text(
      "{folder}/{word_list_file}"
    ) catch io.Error { reason: :missing, .. } {
      none
    }

    var files = List<(Text, Text)>(), problems = List<Text>()
    for name in names_ending("{folder}/{passage_folder}", ".txt") {
      text = io.read_text("{folder}/{passage_folder}/{name}") catch e {
        problems.push(e.unquoted())
        continue
      }

      files.push((name, text))
    }

    if problems.is_empty() { return course.parse(settings, word_list, files) }

    // The passages that could be read may have mistakes too.
    if not files.is_empty() {
      _ = course.parse(settings, word_list, files) catch e { problems.append(e.problems) }
    }

    fail InvalidCourse { problems }
  } catch io.Error(e) {
    fail InvalidCourse { problems: [e.unquoted()] }
  }
}

fn read_text(path: Path) -> Text { course.without_order_mark(io.read_text(path)) }
