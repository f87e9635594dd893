import ./samples { small_course, take_passages }

fn ana_after(scores: [Int?], from_course: Course = small_course()) -> Student {
  var ana = Student.new("Ana")
  take_passages(edit ana, scores, from_course)
  ana
}

fn joined(lines: [Line]) -> Text { lines.map(line => line.text).join("\n") }

fn summary_after(scores: [Int?], from_course: Course = small_course()) -> Text {
  joined(summary(ana_after(scores, from_course), 0, from_course))
}

test "results that agree give one level, with common and rarer words apart" {
  expect summary_after([4, 1, 3, 2]) == """
    Likely level: A2
    The hardest level passed was A2. The easiest level failed was B1.

    #  Level   All words  Common words  Rarer words  Result
    1  A2       4/5  80%      2/2 100%     2/3  66%  passed
    2  B1       1/5  20%      0/2   0%     1/3  33%  failed
    3  A2       3/5  60%      1/2  50%     2/3  66%  passed
    4  B1       2/5  40%      1/2  50%     1/3  33%  failed
       Total  10/20  50%      4/8  50%    6/12  50%

    A passage is passed at 60% of all words.
    """
}

test "results that conflict give a range, and the passages at odds are marked" {
  expect summary_after([5, 1, 2, 5]).starts_with("""
    Likely range: A1 to A2
    The results conflict: a passage was passed at A2, but one was failed at A2.

    #  Level   All words  Common words  Rarer words  Result
    1  A2       5/5 100%      2/2 100%     3/3 100%  passed (conflict)
    2  B1       1/5  20%      0/2   0%     1/3  33%  failed
    3  A2       2/5  40%      1/2  50%     1/3  33%  failed (conflict)
    4  A1       5/5 100%      2/2 100%     3/3 100%  passed
    """)
}

test "the ends of the ladder are explained" {
  expect summary_after([0, 0, 0]).starts_with("Likely level: below A1\nNothing was passed.")
  expect summary_after([5, 5, 5]).contains("B1. Nothing was failed. The course goes no higher.")
}

test "a level with no passages widens the range, and the report says so" {
  gapped = course.parse("Levels: A1, A2, A2+, B1", none, samples.passage_files())
  text = summary_after([5, 0, 5, 0], gapped)
  expect text.starts_with("Likely range: A2 to A2+") and text.contains("There's no result at A2+.")
}

test "a test that's unfinished, or has no scores, gives no level" {
  expect verdict(ana_after([5]), 0, small_course()) == "not finished"
  expect summary_after([none, 5]).starts_with("This test isn't finished.")
  expect summary_after([none, 5]).contains("not handed in")

  renamed = Course { ..small_course(), levels: ["One", "Two", "Three"] }
  ana = ana_after([5, 5, 5])
  expect verdict(ana, 0, renamed) == "no result" and verdict(ana, 0, small_course()) == "B1"
  expect joined(summary(ana, 0, renamed)).contains("unknown level")
}

test "the teacher gets each test, the latest first, and what was typed" {
  var ana = ana_after([4, 1, 3, 2])
  passage = ana.open_next(small_course(), 0, Moment.epoch() + 24h) else panic("no passage")
  ana.hand_in(passage, ["rs", "he", "", "t", "er"], small_course())
  text = joined(full(ana, small_course()))
  expect text.starts_with("Ana, test 2, 1970-01-02") and text.contains("Ana, test 1, 1970-01-01")
  expect text.contains("""
    1. A1-Monday.txt
    Common words missed: in (it)
    Rarer words missed: cats (cars), garden
    """)
}
