// These tests are of starting the program. Those of using it are in end_to_end/.
import server/scenarios { CommandResult, run_command, write_file }
import ./end_to_end/driver { with_course }
import ./samples

// Runs the story on a simulated machine that has these files, where it can start the program.
pub fn with_files(files: [(Str, [u8])], story: fn()) {
  scenarios.run(main, autostart: false, files: files, story)
}

test "a faulty course is refused before the screen opens" with scenarios {
  with_course(() => {
    write_file("c/passages/x.txt", "Level: C2\nOne. Two three four")
    expect run_command("student c") == CommandResult {
      exit_code: 1,
      stderr: "reading-level: passages/x.txt: \"C2\" isn't one of the levels in course.txt\n",
    }
  })
}

test "a setting that's neither yes nor no is refused" with scenarios {
  with_course(() => {
    setting = each("Move on", "Cut capitals")
    write_file("c/course.txt", "{samples.settings}\n{setting}: {each("maybe", "")}")
    expect run_command("student c") == CommandResult {
      exit_code: 1,
      stderr: "reading-level: course.txt: \"{setting}\" has to be yes or no\n",
    }
  })
}

test "it says so if there's no terminal" with scenarios {
  with_course(() => {
    ended = run_command("student c")
    expect ended.exit_code == 1 and ended.stderr.contains("can't use the terminal")
  })
}
