import ./samples { small_course, take_passages }

fn ana_after(scores: [Int?], from_course: Course = small_course()) -> Student {
  var ana = Student.new("Ana")
  take_passages(edit ana, scores, from_course)
  ana
}

fn joined(lines: [Line]) -> Text { lines.map(line => line.text).join("\n") }

fn summary_after(scores: [Int?], from_course: Course = small_course()) -> Text {
  joined(summary(ana_after(scores, from_course), 0, from_course))
}

test "results that agree give one level, with common and rarer words apart" {
  expect summary_after([4, 1, 3, 2]) == """
    Likely level: A2
    The hardest level passed was A2. The easiest level failed was B1.

    #  Level   All words  Common words  Rarer words  Result
    1  A2       4/5  80%      2/2 100%     2/3  66%  passed
    2  B1       1/5  20%      0/2   0%     1/3  33%  failed
    3  A2       3/5  60%      1/2  50%     2/3  66%  passed
    4  B1       2/5  40%      1/2  50%     1/3  33%  failed
       Total  10/20  50%      4/8  50%    6/12  50%

    A passage is passed at 60% of all words.
    """
}

test "results that conflict give a range, and the passages at odds are marked" {
  expect summary_after([5, 1, 2, 5]).starts_with("""
    Likely range: A1 to A2
    The results conflict: a passage was passed at A2, but one was failed at A2.

    #  Level   All words  Common words  Rarer words  Result
    1  A2       5/5 100%      2/2 100%     3/3 100%  passed (conflict)
    2  B1       1/5  20%      0/2   0%     1/3  33%  failed
    3  A2       2/5  40%      1/2  50%     1/3  33%  failed (conflict)
    4  A1       5/5 100%      2/2 100%     3/3 100%  passed
    """)
}

test "the ends of the ladder are explained" {
  expect summary_after([0, 0, 0]).starts_with("Likely level: below A1\nNothing was passed.")
  expect summary_after([5, 5, 5]).contains("B1. Nothing was failed. The course goes no higher.")
}

test "a level with no passages widens the range, and the report says so" {
  gapped = course.parse("Levels: A1, A2, A2+, B1", none, samples.passage_files())
  text = summary_after([5, 0, 5, 0], gapped)
  expect text.starts_with("Likely range: A2 to A2+") and text.contains("There's no result at A2+.")
}

test "a test that's unfinished, or has no scores, gives no level" {
  expect verdict(ana_after([5]), 0, small_course()) == "not finished"
  expect summary_after([none, 5]).starts_with("This test isn't finished.")
  expect summary_after([none, 5]).contains("not handed in")

  renamed = Course { ..small_course(), levels: ["One", "Two", "Three"] }
  ana = ana_after([5, 5, 5])
  expect verdict(ana, 0, renamed) == "no result" and verdict(ana, 0, small_course()) == "B1"
  expect joined(summary(ana, 0, renamed)).contains("unknown level")
}

test "the teacher gets each test, the latest first, and what was typed" {
  var ana = ana_after([4, 1, 3, 2])
  passage = ana.open_next(small_course(), [], 0, Moment.epoch() + 24h) else panic("no passage")
  ana.hand_in(passage, ["rs", "he", "", "t", "er"], small_course(), [])
  text = joined(full(ana, small_course()))
  expect text.starts_with("Ana, test 2, 1970-01-02") and text.contains("Ana, test 1, 1970-01-01")
  expect text.contains("""
    1. A1-Monday.txt
    Common words missed: in (it)
    Rarer words missed: cats (cars), garden
    """)
}

test "a wrong answer is shown as a whole word, in lower case" {
  var ana = Student.new("Ana")
  passage = ana.open_next(small_course(), [], 0, Moment.epoch()) else panic("no passage")
  ana.hand_in(passage, ["RS", "he", "Garlic", "n", "mer"], small_course(), [])
  expect joined(full(ana, small_course())).ends_with("missed: cats (cars), garden (garlic)")
}

// Sits a test in which the bits of `luck` say which passages are passed.
fn sit(edit ana: Student, luck: Int, long: Course) -> List<(Int, Bool)> {
  var results = List<(Int, Bool)>()
  test_number = ana.finished_tests
  while ana.finished_tests == test_number {
    passage = ana.open_next(long, [], 0, Moment.epoch()) else panic("no passage")
    passed = ((luck >> results.size) & 1) == 1
    ana.hand_in(passage, samples.endings(passage, if passed { 3 } else { 2 }), long, [])
    results.push((passage.level, passed))
  }

  results
}

test "for every run of passes and fails, the printed range and conflicts are that test's own" {
  long = samples.long_course()
  luck = each(0..64)
  var ana = Student.new("Ana")
  tests = [sit(edit ana, luck, long), sit(edit ana, 63 - luck, long)]
  names = ["below A1", "A1", "A2", "B1"]
  for test_number, results in tests {
    // Each result is a bound on the level: a pass from below, and a fail from above.
    at_least = results.filter(result => result.1).map(result => result.0).max() else -1
    at_most = results.filter(result => not result.1).map(result => result.0 - 1).min() else 2
    (low, high) = (names[min(at_least, at_most) + 1], names[max(at_least, at_most) + 1])
    expected: Text = if low == high { low } else { "{low} to {high}" }
    lines = summary(ana, test_number, long).map(line => line.text)
    expect lines[0].ends_with(": {expected}") and verdict(ana, test_number, long) == expected
    expect lines[1].starts_with("The results conflict") == (at_least > at_most)
    for at, (level, passed) in results {
      is_at_odds = if passed { level > at_most } else { level <= at_least }
      expect lines[4 + at].starts_with("{at + 1}  {names[level + 1]} ")
      expect lines[4 + at].contains(if passed { "passed" } else { "failed" })
      expect lines[4 + at].ends_with("(conflict)") == is_at_odds
    }
  }
}

test "the teacher is told of a passage that wasn't handed in" {
  expect joined(full(ana_after([none]), small_course()))
    .ends_with("1. A2-Monday.txt\nNot handed in.")
}
