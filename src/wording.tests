fn numbered(size: Size) -> List<Text> { List.filled_by(size, at => Text("w{at}")) }

test "the longer text's words allow one change in ten, rounded down, wherever the changes are" {
  (size, allowed) = each((9, 0), (10, 1), (15, 1), (19, 1), (20, 2), (60, 6), (3000, 300))
  changes = each(allowed, allowed + 1)
  at = each(0, size / 2, size - changes)
  words = numbered(size)
  replacements = List.filled(each(0, changes / 2, changes), Text("new"))
  longer = Wording.new(words)
  edited = Wording.new(words[..at] + replacements + words[at + changes..])
  expect longer.is_close_to(edited) == (changes == allowed)
  expect edited.is_close_to(longer) == (changes == allowed)
}

test "swapping two words is two changes" {
  size = each(19, 20)
  var swapped = numbered(size)
  swapped.swap(3, each(4, 18))
  expect Wording.new(swapped).is_close_to(Wording.new(numbered(size))) == (size == 20)
}

test "a word is one word, even if its key has spaces" {
  expect Wording.new(numbered(10) + ["a b c d"]).is_close_to(Wording.new(numbered(10)))
}
