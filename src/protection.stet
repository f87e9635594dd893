// Finds the words that must stay whole: names, numbers, one-letter words and the opening sentence.
// Where it can't be sure, it protects the word.
import unicode
import ./characters
import ./prose { Word }
import ./spelling

// Only an ordinary word may be cut. A marked one is in brackets, or on the course's list.
pub type Kind = ordinary | one_letter | number | name | marked

pub data Rules {
  // The keys of the words that the teacher has listed.
  never_cut: Set<Text> = Set(),
  // For German, where every noun has a capital. The teacher then marks the names herself.
  cuts_capitals: Bool = false,
}

fn word_set(text: Str) -> Set<Text> { Set.of(text.words().map(word => Text(word))) }

const singular_numbers = word_set("""
  zero nought one two three four five six seven eight nine ten eleven twelve thirteen fourteen
  fifteen sixteen seventeen eighteen nineteen twenty thirty forty fifty sixty seventy eighty ninety
  hundred thousand million billion trillion quadrillion dozen
  zeroth first second third fourth fifth sixth seventh eighth ninth tenth eleventh twelfth
  thirteenth fourteenth fifteenth sixteenth seventeenth eighteenth nineteenth twentieth thirtieth
  fortieth fiftieth sixtieth seventieth eightieth ninetieth hundredth thousandth millionth
  billionth trillionth quadrillionth
  """)

const number_words = with_plurals(singular_numbers)

fn with_plurals(numbers: Set<Text>) -> Set<Text> {
  var forms = numbers.union(word_set("zeroes sixes"))
  for number in numbers {
    // "ones" and "seconds" are ordinary words.
    if number is "one" | "second" { continue }
    forms.add(if number.strip_suffix("y") is some(stem) { "{stem}ies" } else { "{number}s" })
  }

  forms
}

// Words in lower case that can be inside a name, as in "Leonardo da Vinci".
const name_particles =
  word_set("al bin da das de del della den der di do dos du ibn la le of van von")

// A full stop after one of these doesn't end a sentence.
const abbreviations = word_set("""
  capt col dr dra fr gen gov hr jr lt mlle mme mr mrs ms mt prof rev sen sgt sr sra srta st
  jan feb apr aug sep sept oct nov dec approx ca cf nr pp vol vs bros co corp inc ltd messrs
  """)

// Nor does one after these, if a number follows. Most of them are words too.
const abbreviations_before_numbers = word_set("art ch fig jul jun mar no nos p")

// Returns the kind of each word.
pub fn kinds(words: [Word], rules: Rules) -> List<Kind> {
  claim result.size == words.size

  // A word is ordinary only if it passes every test for a name, a number or a single letter.
  claim every at, word in words {
    if result[at] is :ordinary { may_be_cut(word, rules) }
  }

  // A name that's in brackets anywhere in the passage is protected everywhere in it.
  claim every at, word in words {
    if is_bracketed_name(word.text, words) { result[at] is not :ordinary }
  }

  // Nothing is protected without a reason, so a plain word in lower case can always be cut.
  claim every at, word in words {
    if result[at] is not :ordinary {
      not may_be_cut(word, rules)
        or is_bracketed_name(word.text, words)
        or (any part in prose.parts(word.text) { is_bracketed_name(part, words) })
        or word.text.has('.')
        or is_capitalized(word.text)
        or (any part in prose.parts(word.text) { is_capitalized(part[part.first_chars(1).size..]) })
        or name_particles.has(word.text)
        or find_repeats(words)[at]
    }
  }

  // A name that's in brackets once is a name throughout its passage.
  marked_names = bracketed_names(words)
  is_repeat = find_repeats(words)
  List.filled_by(words.size, at => {
    word = words[at]
    parts = prose.parts(word.text)
    keys = (parts + [word.text]).map(part => spelling.key(part))
    if unicode.grapheme_count(word.text) < 2 {
      :one_letter
    } else if word.text.chars.any(c => characters.is_numeral(c))
        or keys.any(key => number_words.has(key)) {
      :number
    } else if word.bracket is not :outside or keys.any(key => rules.never_cut.has(key)) {
      :marked
    } else if (parts + [word.text]).any(part => marked_names.has(part))
        or is_repeat[at]
        or looks_like_name(words, at, rules) {
      :name
    } else {
      :ordinary
    }
  })
}

// This is rule 1, as far as it can be told from the word alone.
pub spec fn may_be_cut(word: Word, rules: Rules) -> Bool {
  unicode.grapheme_count(word.text) >= 2
    and word.bracket is :outside
    and not is_listed(word.text, rules)
    and (every part in prose.parts(word.text) { not is_listed(part, rules) })
    and (rules.cuts_capitals or not is_capitalized(word.text))
    and every c in word.text.chars {
      unicode.category(c) is not :decimal_number | :letter_number | :other_number
    }
}

spec fn is_capitalized(text: Str) -> Bool {
  any c in text.chars {
    unicode.is_upper(c) or unicode.category(c) is :titlecase_letter
  }
}

spec fn is_listed(text: Str, rules: Rules) -> Bool {
  number_words.has(spelling.key(text)) or rules.never_cut.has(spelling.key(text))
}

pub spec fn is_bracketed_name(text: Str, words: [Word]) -> Bool {
  any word in words {
    (word.text == text or prose.parts(word.text).has(text))
      and word.bracket is not :outside
      and (is_capitalized(text) or every c in text.chars { not is_small_letter(c) })
  }
}

fn bracketed_names(words: [Word]) -> Set<Text> {
  claim every text: Text { result.has(text) == is_bracketed_name(text, words) }

  var names = Set<Text>()
  for at, word in words {
    invariant every text: Text { names.has(text) == is_bracketed_name(text, words[..at]) }

    if word.bracket is :outside { continue }
    names.extend((prose.parts(word.text) + [word.text]).filter(text => not is_in_lower_case(text)))
  }

  names
}

// Says for each word whether it's in a run of words that are in brackets somewhere. So after
// "[bell hooks]", "bell hooks" is a name, and "bell" by itself isn't.
fn find_repeats(words: [Word]) -> List<Bool> {
  claim result.size == words.size

  // Either word may have more parts than the other, as "hooks's" has.
  outlines: List<Text> = words.map(word => Text("-{prose.parts(word.text).join("-")}-"))
  var is_repeat = List.filled(words.size, false)
  for first, word in words {
    if word.bracket is not :first_word { continue }
    rest = words[first + 1..]
    size = 1 + (rest.find_where(later => later.bracket is not :later_word) else rest.size)
    for start in 0..=words.size - size {
      if overlap(outlines[start..start + size], outlines[first..first + size]) {
        for at in start..start + size { is_repeat[at] = true }
      }
    }
  }

  is_repeat
}

// Returns whether, at each position, one of the two texts is inside the other.
fn overlap(these: [Text], those: [Text]) -> Bool {
  require these.size == those.size

  for at, text in these {
    if not (text.contains(those[at]) or those[at].contains(text)) { return false }
  }

  true
}

fn looks_like_name(words: [Word], at: Size, rules: Rules) -> Bool {
  text = words[at].text

  // That covers "bbc.co.uk" and "e.g".
  if text.has('.') { return true }

  // "NATO", "XIV" and "McDonald" aren't ordinary nouns in any language.
  if rules.cuts_capitals {
    return prose.parts(text).any(part => has_capital(part[part.first_chars(1).size..]))
  }

  has_capital(text) or is_inside_name(words, at)
}

fn is_inside_name(words: [Word], at: Size) -> Bool {
  if not name_particles.has(words[at].text) { return false }
  first = words[..at].find_last_where(word => not name_particles.has(word.text)) else return false
  ahead = words[at..].find_where(word => not name_particles.has(word.text)) else return false
  last = at + ahead
  spacing = words[first + 1].before
  has_capital(words[first].text)
    and has_capital(words[last].text)
    and (spacing == " " or (spacing == ". " and is_abbreviation(words[first].text)))
    and words[first + 2..=last].all(word => word.before == " ")
}

fn has_capital(text: Str) -> Bool {
  text.chars.any(c => unicode.is_upper(c) or unicode.category(c) is :titlecase_letter)
}

// This is false in a script that has no capitals, where any word may be a name.
fn is_in_lower_case(text: Str) -> Bool {
  text.chars.any(c => is_small_letter(c)) and not has_capital(text)
}

// Unicode calls Georgian's letters lower case, but its names and sentences start with them too.
fn is_small_letter(c: Char) -> Bool { unicode.is_lower(c) and unicode.script(c) is not :georgian }

// Returns the number of words in the opening sentence.
pub fn opening_size(words: [Word]) -> Size {
  claim result <= words.size

  // It has at least one word, and never ends except at a stop.
  claim words.is_empty() or result >= 1
  claim result == words.size or any c in words[result].before.chars { is_stop(c) }

  // It ends at the first word that starts a sentence.
  claim result == words.size or starts_sentence(words[result], words[result - 1].text)
  claim every at in 1..result { not starts_sentence(words[at], words[at - 1].text) }

  for at in 1..words.size {
    if starts_sentence(words[at], words[at - 1].text) { return at }
  }

  words.size
}

fn starts_sentence(word: Word, previous: Str) -> Bool {
  if word.bracket is :later_word or not word.before.chars.any(c => is_stop(c)) { return false }
  if word.before.has('\n') { return true }

  // The sentence goes on in `"Stop!" she said`.
  first_letter = word.text.first_chars(1)
  if first_letter.chars.any(c => is_small_letter(c)) and not has_capital(word.text) { return false }

  is_reference = abbreviations_before_numbers.has(spelling.key(previous))
    and first_letter.chars.any(c => characters.is_numeral(c))
  not (word.before.starts_with(".") and (is_abbreviation(previous) or is_reference))
}

fn is_stop(c: Char) -> Bool {
  c is '.' | '!' | '?' | '…' | '؟' | '۔' | '।' | '։' | '።' | '。'
}

fn is_abbreviation(text: Str) -> Bool {
  is_initial = text.char_count() == 1 and has_capital(text) and text != "I"
  has_dots = text.has('.') and text.split('.').all(part => part.char_count() <= 2)
  is_initial
    or (has_dots and not text.chars.any(c => characters.is_numeral(c)))
    or abbreviations.has(spelling.key(text))
}
