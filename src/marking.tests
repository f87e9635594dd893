import ./samples { one_level, story }
import ./scoring { Score, Tally }

const text = "Look. Her hat is grey and the coat is grey too."

// Answers the gaps of `source` (hat, grey, the, is, too), and marks them against a later course.
fn marks(source: Str, typed: [Str], later: Course) -> List<Mark> {
  passage = one_level([("a.txt", source)]).passages[0]
  answers = List.filled_by(typed.size, at => Answer { gap: passage.gaps[at], typed: typed[at] })
  mark(Paper { id: passage.id, opened_at: Moment.epoch(), answers }, later)
}

fn is_gray_right(source: Str, later: Course) -> Bool {
  marks(source, ["", "ay"], later)[1].is_right
}

test "common and rarer words are scored apart" {
  loaded = one_level([("a.txt", text)], common_words: "the is")
  expect scoring.score(marks(text, ["at", "ay", "he", "", "oo"], loaded)) == Score {
    all: Tally { right: 3, total: 5 },
    common: Tally { right: 1, total: 2 },
    rarer: Tally { right: 2, total: 3 },
  }
}

test "an alternative that's added later counts, even if the file was renamed" {
  amended = text.replace_first("grey", `{grey|gray}`)
  expect is_gray_right(text, one_level([(each("a.txt", "b.txt"), amended)]))
  expect not is_gray_right(amended, one_level([("a.txt", text)]))
}

test "a later alternative counts when another passage has taken the old file name" {
  amended = text.replace_first("grey", `{grey|gray}`)
  newcomer = each("New. Short text", "See. The sky is grey today.")
  expect is_gray_right(text, one_level([("a.txt", newcomer), ("b.txt", amended)]))
}

test "a later alternative counts in either copy of a passage" {
  amended = text.replace_first("grey", `{grey|gray}`)
  (first, second) = each((amended, Text(text)), (Text(text), amended))
  expect is_gray_right(text, one_level([("a.txt", first), ("b.txt", second)]))
}

test "an alternative that's added to one part of a joined word counts" {
  later = one_level([("a.txt", "Look. A well-\{known|read} man")])
  expect marks("Look. A well-known man", ["read"], later)[0].is_right
}

test "a later alternative counts after a word is added earlier in the passage" {
  amended = text.replace("Look.", "Look here.").replace_first("grey", `{grey|gray}`)
  expect is_gray_right(text, one_level([("a.txt", amended)]))
}

test "wherever words are added or removed, an alternative counts for its own gap and no other" {
  passage = one_level([("a.txt", story)]).passages[0]
  answers = passage.gaps.map(gap => Answer { gap, typed: "zz" })
  (chosen, at) = (each(0..passage.gaps.size), each(1..passage.text.words.size))
  (added, removed) = each((1, 0), (2, 0), (5, 0), (30, 0), (0, 1), (2, 1))
  position = passage.gaps[chosen].position
  if at <= position < at + removed { return }

  var words: List<Text> = story.words().map(word => Text(word))
  words[0].add("\n\n")  // The opening sentence then ends here, whichever word comes next.
  words[position] = "\{{passage.gaps[chosen].word}|zz}"
  edited = words[..at] + List.filled(added, Text("New")) + words[at + removed..]
  later = one_level([("a.txt", "{edited.join(" ")}")])
  for marked in mark(Paper { id: passage.id, opened_at: Moment.epoch(), answers }, later) {
    gap = marked.answer.gap

    // A word that was removed can't be told from one that moved to where the chosen word is.
    if at <= gap.position < at + removed and gap.word == passage.gaps[chosen].word { continue }
    expect marked.is_right == (gap.position == position)
  }
}

test "an alternative counts only in its own place" {
  expect not is_gray_right(text, one_level([
    ("a.txt", text.replace("grey too", `{grey|gray} too`)),
  ]))
}

test "alternatives outlast their passage" {
  amended = text.replace_first("grey", `{grey|gray}`)
  other = each("New. Short text", "New. This text has other words in it.")
  expect is_gray_right(amended, one_level([(each("a.txt", "b.txt"), other)]))
}
