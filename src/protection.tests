fn of_kind(kind: Kind, source: Str, rules: Rules = Rules {}) -> Text {
  words = prose.parse(source).words
  var found = List<Text>()
  for at, each_kind in kinds(words, rules) {
    if each_kind == kind { found.push(words[at].text) }
  }

  found.join(" ")
}

fn opening(source: Str) -> Text {
  words = prose.parse(source).words
  words[..opening_size(words)].map(word => word.text).join(" ")
}

test "a word with a capital is a name, even if it starts a sentence and is also a word" {
  expect of_kind(:name, "Will will mark Mark's iPhone. Émile saw l'Italie on bbc.co.uk")
    == "Will Mark's iPhone Émile l'Italie bbc.co.uk"
}

test "the small words inside a name belong to it" {
  source = "Leonardo da Vinci met Jan van der Berg, of York, out of Rome"
  expect of_kind(:ordinary, source) == "met of out of"
  expect of_kind(:ordinary, "of Rome, and Rome of") == "of and of"
}

test "numbers are found in digits and in English words" {
  expect of_kind(:number, "twenty-one men, 1,500 3rd-year ٣٤ 2½ and someone's ninth")
    == "twenty-one 500 3rd-year ٣٤ 2½ ninth"
}

test "so are fractions, and the plurals of numbers" {
  source = "two thirds, three fifths, nine tenths, a billionth, in twos and sixes, for seconds"
  expect of_kind(:ordinary, source) == "in and for seconds"
}

test "fifteenths and thirtieths are numbers, as sixteenths and twentieths are" {
  expect of_kind(:ordinary, "two fifteenths, or four thirtieths") == "or"
}

const cardinals = """
  zero three four five six seven eight nine ten eleven twelve thirteen fourteen fifteen sixteen
  seventeen eighteen nineteen twenty thirty forty fifty sixty seventy eighty ninety hundred thousand
  million billion trillion quadrillion
  """

test "every number's plural, ordinal and fraction is a number too" {
  for cardinal in cardinals.words() {
    base: Text = if cardinal.strip_suffix("y") is some(stem) { "{stem}ie" } else { cardinal }
    plural: Text = if cardinal == "six" { "sixes" } else { "{base}s" }
    ordinal: Text = match cardinal {
      "three" => "third"
      "five" => "fifth"
      "eight" => "eighth"
      "nine" => "ninth"
      "twelve" => "twelfth"
      else => "{base}th"
    }

    expect of_kind(:ordinary, "{cardinal} {plural} {ordinal} {ordinal}s") == ""
  }
}

test "a letter with its marks is one letter" {
  expect of_kind(:one_letter, "a I à e\u{301} я है an") == "a I à é я है"
}

test "the teacher's brackets and list protect anything else" {
  rules = Rules { never_cut: Set.of(["vingt"]) }
  expect of_kind(:marked, "[bell hooks] a vingt-deux ans", rules) == "bell hooks vingt-deux"
}

test "where capitals are cut, a name needs brackets once" {
  source = "[Anna] hat ein Haus in der Ost-Stadt. Dort liest Anna von Ludwig XIV"
  expect of_kind(:ordinary, source, Rules { cuts_capitals: true })
    == "hat ein Haus in der Ost-Stadt Dort liest von Ludwig"
}

test "that's so too if the name is only a part of its word" {
  source = "{each("[Jean-Paul]'s", "[Jean-Paul's]", "[Jean-Paul]")} Hund sah Jean und Jean-Paul's"
  expect of_kind(:ordinary, source, Rules { cuts_capitals: true }) == "Hund sah und"
}

test "in a script with no capitals too, a name needs brackets once" {
  expect of_kind(:ordinary, "[राम] घर गया और राम सोया") == "घर गया और सोया"
  expect of_kind(:ordinary, "[bell hooks] rang the bell") == "rang the bell"
}

test "the words in lower case of a bracketed name stay whole when it comes again" {
  expect of_kind(:ordinary, "[bell hooks] wrote, and bell hooks taught") == "wrote and taught"
  source = "[Otto von Bismarck] kam von dort, sagte Otto von Bismarck"
  expect of_kind(:ordinary, source, Rules { cuts_capitals: true }) == "kam von dort sagte"
}

test "a name's small words belong to it after a title or an initial too" {
  expect of_kind(:ordinary, "Dr. de Souza met J. van der Berg") == "met"
}

expect of_kind(:ordinary, "[von al-Rashid] met von al-Rashid's dog") == "met dog"

table NamePart | text: Str {
  capitalized  | "Otto"
  lower_case   | "hooks"
  particle     | "von"
  joined       | "al-Rashid"
  caseless     | "राम"
}

type Name = List<NamePart> where 1 <= it.size <= 4

test "whatever a name is made of, brackets around it once keep it whole everywhere" (
  name: Name,
  cuts_capitals: Bool,
) {
  text = name.map(part => part.text).join(" ")
  source = "so {text} came, [{text}] saw, and {text}'s dog met {text}"
  expect of_kind(:ordinary, source, Rules { cuts_capitals }) == "so came saw and dog met"
}

test "a name's small words stay whole, whatever part of the name comes before them" {
  start = each("Jan", "Jan Ott", "J.", "J.R.", "Dr.", "Mrs.", "Mrs", "Prof. J.")
  particles = each("de", "van der", "de la")
  expect of_kind(:ordinary, "we met {start} {particles} Berg there") == "we met there"
}

test "the opening sentence ends at its stop" {
  expect opening("It rains. We stay in.") == "It rains"
  expect opening("\"Who is it?\" Nobody knew.") == "Who is it"
  expect opening("So do I. We agree.") == "So do I"
  expect opening("It costs 3.50. We pay.") == "It costs 3.50"
  expect opening("Hola. ¿Qué tal?") == "Hola"
  expect opening("It broke. iPhones do.") == "It broke"
  expect opening("It is plan B.\n\nWe go.") == "It is plan B"
}

test "in any script with no capitals, a stop ends the sentence, and brackets mark a name" {
  // Georgian's letters are the only ones of these that Unicode calls lower case.
  (first, last) = each(
    ("راما", "بيت"),
    ("רמה", "בית"),
    ("राम", "घर"),
    ("ራማ", "ቤት"),
    ("라마", "하늘"),
    ("ராமன்", "வீடு"),
    ("შოთა", "სახლი"),
  )
  expect opening("{first}. {last}") == first
  expect of_kind(:ordinary, "[{first} {last}] came, and {last} left") == "came and left"
}

test "titles, initials, quotations and brackets don't end it early" {
  expect opening("Dr. Lee met J. Smith of the U.S. Army. Then")
    == "Dr Lee met J Smith of the U.S Army"
  expect opening("On Feb. 3 Gen. Lee left. Then") == "On Feb 3 Gen Lee left"
  expect opening("\"Stop!\" she said. Then") == "Stop she said"
  expect opening(`["Stop!" Tom said.] Then`) == "Stop Tom said"
  expect opening("Es ist der [3. Mai] heute. Dann") == "Es ist der 3 Mai heute"
  expect opening("Dear Sam,\n\nHow are you? I") == "Dear Sam How are you"
  expect opening("no stop at all") == "no stop at all" and opening("") == ""
}

test "an address, a date or a company's name doesn't end it early" {
  expect opening("He lives at No. 10 in town. Then") == "He lives at No 10 in town"
  expect opening("On Mar. 3 we left. Then") == "On Mar 3 we left"
  expect opening("The Apple Inc. CEO spoke. Then") == "The Apple Inc CEO spoke"
}

test "no month or reference ends it before a number, and a word that looks like one still does" {
  months = "Jan Feb Mar Apr Jun Jul Aug Sep Sept Oct Nov Dec"
  for short in "{months} No no Nos Nr Fig fig Ch Art p pp Vol".words() {
    expect opening("See {short}. 3 today. Then") == "See {short} 3 today"
  }

  word = each("no", "mar", "fig", "art")
  expect opening("It is {word}. Then") == "It is {word}"
}

// A / is an apostrophe.
table Phrase | text: Str {
  capital    | "O/ahu"
  possessive | "Anna/s"
  elided     | "l/Italie"
  ordinary   | "don/t"
  numeral    | "R2D2/s"
  listed     | "ka/ena"
  quoted     | "/so/"
  bracketed  | "[Anna] [o/neil]"
  repeated   | "o/neil"
}

const apostrophes = ["'", "’", "‘", "´", "`", "＇", "\u{2bb}", "\u{2bc}"]

type Phrases = List<(Phrase, u8)> where it.size <= 6

fn kinds_of(source: Str, rules: Rules) -> List<Kind> { kinds(prose.parse(source).words, rules) }

test "how apostrophes are written changes neither the words nor which stay whole" (
  phrases: Phrases,
  cuts_capitals: Bool,
) {
  rules = Rules { never_cut: Set.of([Text("ka'ena")]), cuts_capitals }
  plain = phrases.map(((phrase, _)) => phrase.text.replace("/", "'")).join(" ")
  styled = phrases
    .map(((phrase, pick)) => phrase.text.replace("/", apostrophes[Int(pick) % apostrophes.size]))
    .join(" ")
  expect kinds_of(styled, rules) == kinds_of(plain, rules)
}
