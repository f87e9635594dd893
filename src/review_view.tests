test "an answer is shown in its place, with ten words on either side if there are that many" {
  text = prose.parse(`"a b c d e f g h i j k l, m n o p q r s t u v {w|x}."`)
  (position, expected) = each(
    (0, `"? b c d e f g h i j k …`),
    (10, `"a b c d e f g h i j ? l, m n o p q r s t u …`),
    (11, `… b c d e f g h i j k ?, m n o p q r s t u v …`),
    (22, `…, m n o p q r s t u v ?."`),
  )
  row = Row {
    file: "a.txt",
    fingerprint: "",
    position,
    word: "",
    answer: "?",
    students: [],
    given_at: [],
  }

  expect in_context(row, text).map(run => run.text).join("") == expected
}
