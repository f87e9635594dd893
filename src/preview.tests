import ./samples { small_course }

test "the endings that students won't see are underlined" {
  shown = runs(small_course().passages[0], small_course())
  expect shown.filter(run => run.style == common_style).map(run => run.text)
    == ["common", "he", "n"]
  expect shown.filter(run => run.style == rarer_style).map(run => run.text)
    == ["rarer", "ts", "den", "mer"]
}

test "she's told of thin levels, a missing word list and a passage that's there twice" {
  expect course_advice(small_course()).is_empty()
  expect passage_advice(small_course().passages[0], small_course()).is_empty()

  text = samples.passage_files()[0].1
  thin = course.parse(samples.settings, none, [("a.txt", text), ("b.txt", text)])
  expect course_advice(thin)[0].ends_with("Add more at A1, A2, B1.")
  expect course_advice(thin)[1].contains("no common-words.txt")
  expect passage_advice(thin.passages[0], thin)[0].starts_with("b.txt has the same words")
}

test "a passage and its copy aren't enough to confirm a level" {
  text = samples.passage_files()[0].1
  copied = course.parse("Levels: A1", "the", [("a.txt", text), ("b.txt", text)])
  expect course_advice(copied) == ["It takes two passages to confirm a level. Add more at A1."]
}

test "she's told that a passage and its corrected copy count as one" {
  text = samples.passage_files()[0].1
  files: List<(Text, Text)> = [("a.txt", text), ("b.txt", text.replace("sunny", "shady"))]
  copied = course.parse("Levels: A1", "the", files)
  expect course_advice(copied) == ["It takes two passages to confirm a level. Add more at A1."]
  expect passage_advice(copied.passages[0], copied)
    == ["b.txt has nearly the same words, so a student gets only one of the two."]
}

type Choice = Int where 0 <= it <= 5
type Choices = List<Choice> where 1 <= it.size <= 15

test "copies change neither the common words nor the advice" (choices: Choices) {
  originals = samples.passage_files()
  files = List.filled_by(choices.size, at => (Text("{at}.txt"), originals[choices[at]].1))
  copied = course.parse(samples.settings, none, files)
  plain = course.parse(samples.settings, none, Set.of(choices).map(choice => originals[choice]))
  expect copied.common_words == plain.common_words
  expect course_advice(copied) == course_advice(plain)
}
