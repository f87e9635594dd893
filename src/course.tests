const cat = "Level: A1\nLook here. The cat sat on the warm mat."
const dog = "\r\nlevel : a2\r\n\r\nListen. The dog ran to the\r\nriver."

fn problems(settings: Str, files: [(Text, Text)] = [("cat.txt", cat)]) -> List<Text> {
  _ = parse(settings, none, files) catch e { return e.problems }
  []
}

test "passages are labeled with the course's levels, and cut" {
  course = parse("Levels: A1, A2", none, [("cat.txt", cat), ("dog.txt", dog)])
  expect course.levels == ["A1", "A2"] and course.pass_mark == 60
  expect course.passages.map(passage => passage.level) == [0, 1]
  expect course.passages[1].gaps.map(gap => gap.word) == ["dog", "to", "river"]
}

test "the settings change the pass mark and what's cut" {
  settings = "# German\nLevels: A1\n\nPass mark: 75%\nNever cut: Jan Ott, zwei\nCut capitals: Yes"
  course = parse(settings, none, [("a.txt", "Level: A1\nSo. Da Jan zwei Hunde hat")])
  expect course.pass_mark == 75
  expect course.passages[0].gaps.map(gap => gap.word) == ["Hunde"]
}

test "a listed word is found whatever punctuation is around it" {
  list =
    each("St. Gallen, zwei.", `"St. Gallen" (zwei)`, "St/Gallen/zwei", "St Gal\u{ad}len [zwei]")
  settings = "Levels: A1\nCut capitals: yes\nNever cut: {list}"
  course = parse(settings, list, [("a.txt", "Level: A1\nSo. In St. Gallen zwei Hunde")])
  expect course.passages[0].gaps.map(gap => gap.word) == ["Hunde"]
  expect course.common_words == Set.of(["st", "gallen", "zwei"])
}

test "capitals are cut only if the last such setting says yes" {
  settings = "Levels: A1\n{each("", "Cut capitals: no", "Cut capitals: yes\nCut capitals: No")}"
  course = parse(settings, none, [("a.txt", "Level: A1\nSo. Da Hunde bellen")])
  expect course.passages[0].gaps.map(gap => gap.word) == ["bellen"]
}

test "typing moves on only if the last such setting says yes" {
  (lines, moves_on) = each(
    ("", false),
    ("Move on: no", false),
    ("Cut capitals: yes", false),
    ("Move on: yes", true),
    ("move ON :  Yes ", true),
    ("Move on: yes\nMove on: No", false),
  )
  expect parse("Levels: A1\n{lines}", none, [("cat.txt", cat)]).moves_on == moves_on
}

test "a mistake in the settings is named" {
  expect problems("") == [`course.txt: list the levels, easiest first, as in "Levels: A1, A2, B1"`]
  expect problems("Levels: A1, a1") == ["course.txt: a1 is listed twice"]
  expect problems("Levels: A1,") == ["course.txt: a level has no name"]
  expect problems("A1 A2")[0].contains(`"A1 A2" isn't a setting`)
  expect problems("Level: A1")[0].contains(`"level" isn't one of Levels`)
  expect problems("Levels: A1\nCut capitals: ja")[0].contains("yes or no")
  expect problems("Levels: A1\nPass mark: {each("0", "101", "half")}")[0].contains("1 to 100")
}

test "every faulty passage is reported at once" {
  files: List<(Text, Text)> = [
    ("a.txt", "No label. It has none."),
    ("b.txt", dog),
    ("c.txt", cat),
    ("d.txt", "Level: A1\nOne sentence only."),
    ("e.txt", "Level: A1\nSee [Anna run."),
  ]
  expect problems("Levels: A1", files) == [
    `passages/a.txt: its first line has to give its level, as in "Level: A1"`,
    `passages/b.txt: "a2" isn't one of the levels in course.txt`,
    "passages/d.txt: it has no word to cut after its opening sentence",
    `passages/e.txt: a [ has no ] after it, at "[Anna run."`,
  ]
  expect problems("Levels: A1", []) == ["passages: there are no .txt files in it"]
}

test "common words come from her list, or else from the passages" {
  files: List<(Text, Text)> = [("cat.txt", cat), ("dog.txt", dog)]
  listed = parse("Levels: A1, A2", "Cat\ndon’t, on", files)
  expect listed.is_common("cat") and listed.is_common("Don't") and not listed.is_common("the")
  expect parse("Levels: A1, A2", none, files).common_words == Set.of(["the"])

  // Two passages in eleven are less than a fifth.
  many = List.filled_by(11, n => (Text("{n}.txt"), Text("{if n < 2 { cat } else { dog }} {n}")))
  worked_out = parse("Levels: A1, A2", none, many)
  expect worked_out.is_common("dog") and not worked_out.is_common("cat")
}

test "a copy of a passage doesn't make its words common" {
  files: List<(Text, Text)> = [("cat.txt", cat), ("cat copy.txt", cat), ("dog.txt", dog)]
  expect parse("Levels: A1, A2", none, files).common_words == Set.of(["the"])
}

test "a corrected copy is another passage when the common words are worked out" {
  longer: Text = "{cat} It slept."
  files: List<(Text, Text)> = [("a.txt", longer), ("b.txt", longer.replace("warm", "soft"))]
  copied = parse("Levels: A1", none, files)
  expect copied.is_common("cat") and not copied.is_common("warm")
}

test "a passage is the same after it's renamed, marked up or corrected" {
  ids = parse("Levels: A1, A2", none, [
    ("cat.txt", cat),
    ("renamed.txt", cat.replace("A1", "A2").replace("mat.", `{mat|map}!`)),
    ("cat.txt", cat.replace("warm", "soft")),
    ("dog.txt", dog),
  ]).passages.map(passage => passage.id)
  expect ids.map(id => id.is_same(ids[0])) == [true, true, true, false]
}

test "brackets around a name don't split the word that it's part of" {
  source = "Level: A1\nLook. Then [John]'ll come"
  files: List<(Text, Text)> = [("a.txt", source), ("b.txt", source.replace("[John]", "John"))]
  passages = parse("Levels: A1", none, files).passages
  expect passages[0].gaps == passages[1].gaps and passages[0].id.is_same(passages[1].id)
}

test "the brackets that README.md shows are needed, and are enough" {
  (text, word) = each(
    ("[Am 3. Mai] kam sie an. Es war kalt.", "kam"),
    ("Look. [Alexander the Great] rode on.", "the"),
    ("Look. Ask [anna@school.org] for help.", "anna"),
  )
  files: List<(Text, Text)> = [
    ("marked.txt", "Level: A1\n{text}"),
    ("bare.txt", "Level: A1\n{text.replace("[", "").replace("]", "")}"),
  ]
  passages = parse("Levels: A1", none, files).passages
  expect passages.map(passage => passage.gaps.any(gap => gap.word == word)) == [false, true]
}

test "a passage in Georgian loads" {
  source = "Level: A1\nმე ვარ მასწავლებელი. ჩემი სახლი დიდია."
  expect parse("Levels: A1", none, [("a.txt", source)]).passages[0].gaps[0].word == "სახლი"
}

const example_settings: [u8] = embed "../example/course.txt"
const example_passages = embed "../example/passages/"

test "the example course has two passages of a useful length at each level" {
  files = example_passages.map(((name, text)) => (Text(name), text.utf8_lossy()))
  example = parse(example_settings.utf8_lossy(), none, files)
  expect example.passages.map(passage => passage.level) == [0, 0, 1, 1, 2, 2, 3, 3, 4, 4, 5, 5]
  expect example.passages.all(passage => 20 <= passage.gaps.size <= 30)
}

test "a passage that's given an alternative is the one that its new source loads as" {
  start = each("Level: A1\n", "\u{feff}\r\n Level: A1\r\n\r\n")
  text = `Level A1. [Anna] sah {den|einen} Hund, Anna-{Lena|Marie} sah 2 Hunde`
  settings = "Levels: A1\nCut capitals: yes"
  passage = parse(settings, none, [("a.txt", start + text)]).passages[0]
  amended = passage.with_alternative(each(0..passage.text.words.size), "zz") else panic("refused")
  expect amended == parse(settings, none, [("a.txt", amended.source)]).passages[0]
  expect amended.source.starts_with(start) and amended.source.contains("|zz}")
}

test "the lines of a word list don't join" {
  loaded = parse("Levels: A1", "anti-\nthe", [("a.txt", "Level: A1\nLook. At the sea")])
  expect loaded.is_common("the")
}
