import system { FakeLog }
import ../samples { sample_disk }

with Fs, Disk, FileInfo, FileControl = sample_disk(), Log = FakeLog.new()

test "a course is read from its folder, and other files are left out" {
  Fs.files["c/passages/._A1-Monday.txt"] = [0xff]
  Fs.files["c/passages/picture.png"] = [0xff]
  expect load_course("c").value.passages.size == 6 and not load_course("c").value.has_word_list

  Fs.files["c/common-words.txt"] = concat(["\u{feff}sunny"])
  expect load_course("c").value.common_words == Set.of(["sunny"])
}

test "a file that can't be read is named" {
  expect load_course("d") fails InvalidCourse { problems: ["d/course.txt: no such file or folder"] }
  name = each("common-words.txt", "passages/latin.txt")
  Fs.files["c/{name}"] = [0xe9]
  _ = load_course("c") catch e {
    expect e.problems[0].starts_with("c/{name}: ")
    return
  }

  panic("it was read")
}

test "a passage that isn't UTF-8 doesn't hide the next one" {
  for name in ["a", "b"] { Fs.files["c/passages/{name}.txt"] = [0xe9] }
  expect load_course("c") fails InvalidCourse {
    problems: ["c/passages/a.txt: it isn't UTF-8 text", "c/passages/b.txt: it isn't UTF-8 text"],
  }
}

type Fault = sound | not_utf8 | is_folder | no_level | bad_mark

test "whatever is wrong with the passages, just the faulty ones are named, once each" {
  faults = [each(Fault.all), each(Fault.all), each(Fault.all)]
  io.remove_tree("c/passages")
  io.make_folders("c/passages")
  for at, fault in faults {
    path: Path = "c/passages/{at}.txt"
    match fault {
      :sound => io.save(path, samples.passage_files()[at].1)
      :not_utf8 => io.save(path, [0xe9])
      :is_folder => io.make_folders(path)
      :no_level => io.save(path, "Look. The dog ran.")
      :bad_mark => io.save(path, "Level: A1\nLook. The [dog ran.")
    }
  }

  var problems = List<Text>()
  _ = load_course("c") catch e { problems = e.problems }
  expect problems.size == faults.count(fault => fault is not :sound)
  for at, fault in faults {
    expect problems.any(problem => problem.contains("/{at}.txt: ")) == (fault is not :sound)
  }
}
