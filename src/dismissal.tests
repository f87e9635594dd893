import ./samples { bag, bag_class, handed_in, one_level, story, typing }

fn only(text: Str, file: Str = "bag.txt") -> Course { one_level([(file, text)]) }

fn dismissing(position: Size, records: [Student], loaded: Course = only(bag)) -> Dismissals {
  row = review.rows(records, loaded).first_where(row => row.position == position)
    else panic("no row")
  var dismissals = Dismissals.new()
  dismissals.dismiss(row, loaded.passages[0].id)
  json.decode_saved<Dismissals>(json.encode(dismissals))
}

fn Dismissals.rows(
  self,
  records: [Student],
  loaded: Course,
  wants_dismissed: Bool = true,
) -> List<Row> {
  @select(review.rows(records, loaded), known_versions(records, loaded), wants_dismissed)
}

fn labels(rows: [Row]) -> List<Text> { rows.map(row => Text("{row.position} {row.answer}")) }

test "a dismissal takes one answer to one gap off the list" {
  dismissals = dismissing(7, bag_class())
  records = bag_class()
    + [handed_in("Di", ["", "nt", "", "", ""]), handed_in("Ed", ["", "ＡLL", "", "", ""])]
  expect labels(dismissals.rows(records, only(bag))) == ["7 all"]
  expect labels(dismissals.rows(records, only(bag), false))
    == ["11 passbook", "5 went", "7 ant", "9 all", "13 insect"]
}

test "wherever words are added, a dismissal holds for later students at its own gap and no other" {
  earlier = only(story)
  position = earlier.passages[0].gaps[each(0..earlier.passages[0].gaps.size)].position
  var dismissals = dismissing(position, [typing("zz", earlier)], earlier)

  words = story.words().list()
  at = each(2..=words.size)
  later = only("{words[..at].join(" ")} very very {words[at..].join(" ")}", "renamed.txt")
  records = [typing("zz", later)]
  found = dismissals.rows(records, later)
  expect found.map(row => row.position) == [if at <= position { position + 2 } else { position }]

  dismissals.restore(found[0], known_versions(records, later))
  expect dismissals == Dismissals.new()
}

test "a dismissal lasts through several corrections, as long as its answers do" {
  second = only(bag.replace("grey", "green"), "lost.txt")
  third = only(bag.replace("grey", "green").replace("small", "tiny"), "lost.txt")
  records = [typing("ent", second), typing("ent", third, "Ed")]
  expect labels(dismissing(5, bag_class()).rows(records, third)) == ["5 went"]

  other = only(bag.replace("small", "tiny"), "other.txt")
  expect labels(dismissing(5, bag_class(), second).rows(bag_class(), other)) == ["5 went"]
}

test "if a dismissed gap's word is removed, its answers stay dismissed and hide no others" {
  later = only(bag.replace("small and", "small,"))
  just_first = [handed_in("Di", ["", "ll", "", "", ""])]
  expect labels(dismissing(7, just_first).rows(just_first, later)) == ["8 all"]
  expect dismissing(7, bag_class()).rows(bag_class(), later).is_empty()
  expect labels(dismissing(9, bag_class()).rows(bag_class(), later)) == ["8 all"]
}

test "a dismissal hides nothing in an unrelated text that takes its file's name" {
  later = only("Tom has a cat. It was asleep on the warm mat all day.")
  expect dismissing(5, bag_class()).rows([typing("ent", later)], later).is_empty()
}

test "a dismissal holds when much is added to its text, or the row moves to a copy" {
  longer = only("{bag} She was sad, so she went to the police and told them all about it.")
  expect labels(dismissing(5, bag_class()).rows([typing("ent", longer)], longer)) == ["5 went"]

  copied = one_level([("a.txt", bag.replace("grey", "green")), ("bag.txt", bag)])
  expect dismissing(5, bag_class()).rows(bag_class(), copied).map(row => row.file) == ["a.txt"]
}

test "restoring one answer leaves the others dismissed" {
  (records, loaded) = (bag_class(), only(bag))
  rows = review.rows(records, loaded)
  var dismissals = Dismissals.new()
  for row in rows + rows { dismissals.dismiss(row, loaded.passages[0].id) }
  chosen = rows[each(0..rows.size)]
  dismissals.restore(chosen, known_versions(records, loaded))
  expect dismissals.rows(records, loaded, false) == [chosen]
}

// Each row has the ways to write one word. Any that's in lower case can be cut.
table Styled | ways: Str {
  plain      | "grey Grey GREY"
  apostrophe | "don't don’t don\u{2bc}t Don’t"
  hyphen     | "well-known well‐known well‑known Well-Known"
  accented   | "été Été ÉTÉ"
  greek      | "λόγος Λόγος ΛΌΓΟΣ"
  dotless    | "ışık Işık IŞIK"
  dotted     | "için İçin İÇİN"
}

type StyledWords = List<(Styled, u8)> where 1 <= it.size <= 6

// Every second word has the alternative zz. The words are written their first way, or as drawn.
fn styled_text(words: [(Styled, u8)], opening: Str, is_restyled: Bool) -> Course {
  var text = "{opening}. So"
  for at, (word, pick) in words {
    ways = word.ways.words().list()
    way = ways[if is_restyled { Int(pick) % ways.size } else { 0 }]
    text.add(if at % 2 == 0 { " \{{way}|zz} w{at}" } else { " {way} w{at}" })
  }

  only("{text} ends")
}

test "how a word is written changes no mark, no row of Answers and no dismissal" (
  words: StyledWords,
  is_moved: Bool,
) {
  seen = styled_text(words, "Look", false)
  bare = only(seen.passages[0].source.cut('\n').1?.replace("|zz", "") else panic("no text"))
  records = [typing("zz", bare), typing("yy", bare, "Ed")]
  dismissals = dismissing(2, records, bare)

  opening = if is_moved { "Look over here" } else { "Look" }
  (plain, restyled) = (styled_text(words, opening, false), styled_text(words, opening, true))
  for record in records {
    expect record.attempts[0].marks(restyled) == record.attempts[0].marks(plain)
  }

  // The dismissal holds for someone who gives that answer later, too.
  later = [typing("yy", plain, "Flo")]
  for given in [records[..], later[..]] {
    for is_dismissed in [false, true] {
      expect labels(dismissals.rows(given, restyled, is_dismissed))
        == labels(dismissals.rows(given, plain, is_dismissed))
    }
  }
}
