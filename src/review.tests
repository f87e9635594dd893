import ./samples { bag, bag_class, handed_in, one_level }

fn listed(records: [Student], files: [(Str, Str)] = [("bag.txt", bag)]) -> List<Text> {
  rows(records, one_level(files)).map(
    row => Text("{row.file} {row.position} {row.word} {row.answer}: {row.students.join(", ")}")
  )
}

fn gave_passport(name: Str, typed: Str) -> Student { handed_in(name, ["", "", "", typed, ""]) }

test "each gap has a row for each wrong answer, with the most students first" {
  expect listed(bag_class()) == [
    "bag.txt 11 passport passbook: Ana, Ben",
    "bag.txt 5 was went: Cy",
    "bag.txt 7 and all: Cy",
    "bag.txt 9 and all: Cy",
    "bag.txt 13 inside insect: Cy",
  ]
}

test "ties go by file name, place in the text and answer" {
  cat = ("cat.txt", "Look. The cat")
  records = [
    handed_in("Ana", ["ab"], one_level([cat])),
    gave_passport("Ben", "word"),
    gave_passport("Cy", "age"),
  ]
  expect listed(records, [cat, ("bag.txt", bag)]) == [
    "bag.txt 11 passport passage: Cy",
    "bag.txt 11 passport password: Ben",
    "cat.txt 2 cat cab: Ana",
  ]
}

test "a student counts once, however many records they have" {
  (first, second) = each(("Ana", "Ana"), ("José García", "JOSE GARCIA"), ("Ζῳή", "ΖΩΙΉ"))
  records = [first, "Ben", second].map(name => gave_passport(name, "book"))
  expect listed(records) == ["bag.txt 11 passport passbook: {first}, Ben"]
}

test "spellings that are marked alike share a row" {
  (first, second, shown) = each(
    ("ｂook", "Book", "passbook"),
    ("’s", "'s", "pass's"),
    ("ﬁt", "fit", "passfit"),
    ("e\u{301}", "É", "passé"),
    ("ING", "ing", "passing"),
    ("İNG", "ing", "passing"),
    ("ING", "ıng", "passıng"),
  )
  expect listed([gave_passport("Ana", first), gave_passport("Ben", second)])
    == ["bag.txt 11 passport {shown}: Ana, Ben"]
}

test "spellings that are marked differently don't" {
  (first, second) = each(("e", "é"), ("ing", "ıng"))
  expect listed([gave_passport("Ana", first), gave_passport("Ben", second)]).size == 2
}

test "an answer is listed only while it's marked wrong" {
  amended = [("bag.txt", bag.replace("passport", `{passport|passbook}`)[..])]
  expect listed([gave_passport("Ana", "book")], amended).is_empty()
  expect listed([handed_in("Ana", ["", "", "", "book", ""], one_level(amended))]).size == 1
}

test "answers come from every test, finished or not" {
  var ana = gave_passport("Ana", "book")
  files = [("bag.txt", bag), ("cat.txt", "Look. The cat"), ("dog.txt", "See. A dog")]
  passage = ana.open_next(one_level(files), [], 0, Moment.epoch()) else panic("no passage")
  ana.hand_in(passage, ["ab"], one_level(files), [])
  _ = ana.open_next(one_level(files), [], 0, Moment.epoch())
  expect ana.is_mid_test()
  expect listed([ana], files) == ["bag.txt 11 passport passbook: Ana", "cat.txt 2 cat cab: Ana"]
}

test "an answer follows its gap, and shares a row with those given there later" {
  later = [("lost.txt", bag.replace("her bag", "her old bag")[..])]
  records = [
    gave_passport("Ana", "book"),
    handed_in("Ben", ["", "", "", "book", ""], one_level(later)),
  ]
  expect listed(records, later) == ["lost.txt 12 passport passbook: Ana, Ben"]
}

test "an answer goes to the first file by name that has its word, or else isn't listed" {
  records = [gave_passport("Ana", "book")]
  without = bag.replace("passport", "wallet")
  expect listed(records, [("c.txt", bag), ("b.txt", bag), ("a.txt", without)])
    == ["b.txt 11 passport passbook: Ana"]
  expect listed(records, [("bag.txt", without), ("new.txt", "Look. My passport")]).is_empty()
}

fn proposal_for(at: Size, records: [Student], loaded: Course) -> Proposal {
  propose(rows(records, loaded)[at], records, loaded)
}

test "a proposal lists just the results that would change, in each record that has them" {
  loaded = one_level([("bag.txt", bag)])
  ana = Change { student: "Ana", test_number: 0, before: "below A1", after: "A1" }
  expect proposal_for(0, bag_class(), loaded).changes == [ana]
  expect proposal_for(0, bag_class() + bag_class(), loaded).changes == [ana, ana]
  expect proposal_for(1, bag_class(), loaded).changes.is_empty()
}

test "a test is among the changes once it's finished, and a level can become a range" {
  loaded = samples.small_course()
  var ana = handed_in("Ana", ["ts", "he", "lic", "", ""], loaded)
  expect proposal_for(0, [ana], loaded).changes.is_empty()

  samples.take_passages(edit ana, [5, 0, 5])
  expect proposal_for(0, [ana], loaded).changes
    == [Change { student: "Ana", test_number: 0, before: "A1", after: "A1 to A2" }]
}
