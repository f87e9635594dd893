import ./key_codes { back_tab, delete, down, end, home, left, page_up, pasted, right, up }
import ./samples { bag }

const text = "Look here. Her hat is \{grey|greyish} and warm.\n\nSo is Anna's café."

fn sheet_of(source: Str, moves_on: Bool = false) -> Sheet {
  Sheet.new(samples.one_level([("a.txt", source)]).passages[0], moves_on)
}

fn press(edit sheet: Sheet, edit session: ui.Session, keys: Str) -> tui.Frame {
  session.send_keys(keys)
  session.render((edit provider) => with ui.View = edit provider { show(edit sheet) })
}

fn after_keys(keys: Str) -> (Sheet, tui.Frame) {
  var sheet = sheet_of(text), session = ui.Session.new((40, 5))
  frame = press(edit sheet, edit session, keys)
  (sheet, frame)
}

fn typed(keys: Str) -> List<Text> { after_keys(keys).0.typed }

test "a gap has a blank for each missing letter, and the current one is highlighted" {
  (_, frame) = after_keys("at\te")
  expect frame.text().trim_end() == "Look here. Her hat is gre_ and wa__.\n\nSo i_ Anna's ca__."
  expect ui.highlighted_text(frame).trim() == "e_"
}

test "a gap grows for a longer answer" {
  (sheet, frame) = after_keys("\teyish")
  expect frame.text().contains("is greyish and") and sheet.passage.gaps[1].accepts(sheet.typed[1])
}

test "keys move among the gaps, and round the ends" {
  expect typed("a b\tc\rd{right}e\tf") == ["af", "b", "c", "d", "e"]
  expect typed("{left}a{back_tab}b{home}c{end}d\re") == ["c", "", "", "b", "ade"]
}

test "Backspace erases a letter with its accent, and Delete clears a gap" {
  expect typed("\x7ffe\u{301}\x7f\tabc{delete}d") == ["f", "d", "", "", ""]
  expect after_keys("a\tb").0.blank_count() == 3
}

test "a paste goes into one gap, without its spaces" { expect typed(pasted("é \r\n"))[0] == "é" }

test "a gap doesn't vanish when an accent or an invisible character is typed in it" {
  expect after_keys("\t\t\t{each("\u{301}", "\u{200b}")}").1.text().contains("_ Anna's")
}

type Keystrokes = List<Keystroke> where it.size <= 6

table Keystroke | text: Str  | letters: Int {
  letter        | "x"        | 1
  accented      | "é"        | 1
  accent        | "\u{301}"  | 0
  vowel_sign    | "\u{93e}"  | 0
  joiner        | "\u{200c}" | 0
  invisible     | "\u{200b}" | 0
  direction     | "\u{200e}" | 0
}

test "only a letter fills a blank" (keystrokes: Keystrokes) {
  var sheet = sheet_of("Look. The garden")
  for keystroke in keystrokes {
    for c in keystroke.text.chars { sheet.type_char(c) }
  }

  shown = sheet.runs().map(run => run.text).join("")
  expect shown.count("_") == max(3 - keystrokes.sum(keystroke => keystroke.letters), 0)
}

test "a long passage scrolls to the gap, and Page Up scrolls away from it" {
  var sheet = sheet_of("Start here. " + "Word after word. ".repeat(60) + "The very finish")
  var session = ui.Session.new((30, 6))
  expect press(edit sheet, edit session, "").text().contains("Start here")
  expect press(edit sheet, edit session, "{end}?").text().contains("?")
  expect not press(edit sheet, edit session, page_up).text().contains("?")
  expect press(edit sheet, edit session, "!").text().contains("?!")
}

test "any keys can be typed on a screen of any size" (keys: Text, columns: u8, rows: u8) {
  var sheet = sheet_of(text), session = ui.Session.new((Int(columns), Int(rows)))
  _ = press(edit sheet, edit session, keys)
  expect sheet.typed.all(ending => not ending.has_controls())
}

// Each kind of word: as it is in a file, as it is shown whole and cut, and its right answers.
table Piece    | written: Str        | whole: Str   | cut: Str? | endings: Str {
  short        | "it"                | "it"         | "i_"      | "t"
  odd          | "apple"             | "apple"      | "ap___"   | "ple"
  accented     | "e\u{301}te\u{301}" | "été"        | "é__"     | "té"
  joined       | "don’t"             | "don’t"      | "do___"   | "n't"
  with_others  | `{grey|gray|ashen}` | "grey"       | "gr__"    | "ey ay ashen"
  letter       | "a"                 | "a"          | none      | ""
  digits       | "3rd"               | "3rd"        | none      | ""
  number       | "twenty-one"        | "twenty-one" | none      | ""
  capitalized  | "Will"              | "Will"       | none      | ""
  listed       | "deux"              | "deux"       | none      | ""
  bracketed    | "[bell]"            | "bell"       | none      | ""
  long_bracket | "[bell hooks]"      | "bell hooks" | none      | ""
}

table Spacing | text: Str {
  space       | " "
  comma       | ", "
  stop        | ". "
  dash        | "—"
  paragraph   | "!\n\n"
}

type Pieces = List<(Spacing, Piece)> where it.size <= 30

test "from the file to the screen, the right words are cut, and take their answers" (
  pieces: Pieces,
) {
  // The opening sentence is left whole, and so is the first word after it.
  var source = "Dr. Lee reads this aloud. Then stop", shown = "Dr. Lee reads this aloud. Then st__"
  var answers: List<Str> = ["op"], is_due = false
  for (spacing, piece) in pieces {
    source.add(spacing.text + piece.written)
    shown.add(spacing.text)
    if is_due and piece.cut is some(cut) {
      shown.add(cut)
      answers.push(piece.endings)
      is_due = false
    } else {
      shown.add(piece.whole)
      is_due = true
    }
  }

  loaded = course.parse("Levels: A1\nNever cut: deux", none, [("a.txt", "Level: A1\n{source}")])
  sheet = Sheet.new(loaded.passages[0], loaded.moves_on)
  expect sheet.runs().map(run => run.text).join("") == shown
  for at, gap in sheet.passage.gaps {
    expect answers[at].words().all(ending => gap.accepts(ending))
    expect not gap.accepts("") and not gap.accepts("{answers[at]}x")
  }
}

// Its gaps are ca__ and ve__.
const cafe = "Tom came home. The café was very warm."

// Types with `Move on`. Returns what's in each gap, with a star after the current one.
fn typed_on(keys: Str, source: Str = bag) -> Text {
  var sheet = sheet_of(source, moves_on: true), session = ui.Session.new((40, 5))
  _ = press(edit sheet, edit session, keys)
  var endings = copy sheet.typed
  endings[sheet.current].add("*")
  endings.join("|")
}

test "a letter after a full gap goes into the next, whether it's right or wrong" {
  expect typed_on("as") == "as*||||"
  expect typed_on("asn") == "as|n*|||"
  expect typed_on("xxndndbookide") == "xx|nd|nd|book|ide*"
  expect typed_on("as{each(" ", "\t", "\r")}") == "as|*|||"
}

test "the highlight goes with the letter" {
  var sheet = sheet_of(bag, moves_on: true), session = ui.Session.new((80, 5))
  expect ui.highlighted_text(press(edit sheet, edit session, "as")).trim() == "as"
  expect ui.highlighted_text(press(edit sheet, edit session, "n")).trim() == "n_"
}

test "typing moves on only into an empty gap, and never goes round" {
  expect typed_on("\tnd{left}xxx") == "xxx*|nd|||"
  expect typed_on("{end}xxxx") == "||||xxxx*"
  expect typed_on("\tnd{left}xxx\t{delete}{left}y") == "xxx|y*|||"
}

test "only what would fill a blank moves on" {
  mark = each("\u{301}", "\u{301}\u{323}", "\u{93e}", "\u{200c}")
  expect typed_on("fe{mark}", cafe) == "fe{mark}*|"
  expect typed_on("fe{mark}\u{200b}ry", cafe) == "fe{mark}|ry*"
  expect typed_on("fé'", cafe) == "fé|'*"
}

test "a paste stays in its gap, and typing goes on after it" {
  expect typed_on("fé{pasted("ry")}", cafe) == "féry*|"
  expect typed_on("{pasted("xxxx")}\u{301}r", cafe) == "xxxx\u{301}|r*"
  expect typed_on("{pasted("xxxx")}{each("\x7f\x7f\x7f", "{delete}x")}yr", cafe) == "xy|r*"
}

test "Backspace in an empty gap goes back one, and erases nothing" {
  expect typed_on("\x7f") == "*||||"
  expect typed_on("as\t\t\x7f") == "as|*|||"
  expect typed_on("as\t\t\x7f\x7f") == "as*||||"
  expect typed_on("as\t{delete}") == "as|*|||"
}

test "a right answer that's longer than its blanks stays in its gap" {
  (word, answer) = each(
    (`{grey|greyish}`, "eyish"),
    (`{grey|ashen}`, "ashen"),
    ("was", "was"),
    ("passport", "PASSPORT"),
    ("murmur", "murmur"),
    ("don’t", "don't"),
    ("vrĳ", each("rij", "vrij")),
    ("café", "cafe\u{301}"),
    ("việt", "viê\u{323}t"),
    ("ışıklı", "IŞIKLI"),
    ("isimli", "İSİMLİ"),
    ("θάλασσα", "ΘΆΛΑΣΣΑ"),
    ("новый", "новыи\u{306}"),
    ("नमस्ते", "नमस्ते"),
    ("도서관", "도서관"),
    ("কখনো", "কখন\u{9c7}\u{9be}"),
    ("مسألة", "مسا\u{654}لة"),
    ("می\u{200c}روم", "می\u{200c}روم"),
  )
  expect typed_on("{answer}{each("", "\t")}ry", "Look. So {word} and very") == "{answer}|ry*"
}

test "letters that only began a longer answer move on after all" {
  source = `Look. So {grey|greyish} and inside`
  expect typed_on("eyi", source) == "eyi*|"
  expect typed_on("eyide", source) == "ey|ide*"
  expect typed_on("eyi\u{301}x", source) == "ey|i\u{301}x*"
  expect typed_on("eyis\x7fde", source) == "ey|ide*"
  expect typed_on("eyishx", source) == "eyish|x*"
  expect typed_on("grex", source) == "grex*|" and typed_on("grexi", source) == "grex|i*"
}

test "they stay if they were pasted" {
  source = `Look. So {grey|greyish} and inside`
  expect typed_on("ey{pasted("i")}{each("", "\t")}d", source) == "eyi|d*"
}

test "leaving the gap moves them on only if they'd spoil a right answer" {
  source = `Look. So {grey|greyish} and inside and very`
  expect typed_on("eyi{each("\t", " ", "\r", right, down, end)}", source) == "ey|i|*"
  expect typed_on("eyi{each(left, back_tab, up, home)}", source) == "ey*|i|"
  expect typed_on("gre\ti", source) == "gre|i*|"
  expect typed_on("gre\t{left}xi", source) == "grex|i*|"
}

test "what follows tells a longer alternative from the next gap's letters" {
  source = `Look. The {cat|cats} here is now also here`
  expect typed_on("atsso", source) == "at|s|so*"
  expect typed_on("ats s so", source) == "ats|s|so*"
  expect typed_on("atsnd", source.replace("also", "and")) == "at|s|nd*"
  expect typed_on("atssnd", source.replace("also", "and")) == "ats|s|nd*"
  expect typed_on("{end}x{home}atsso", source) == "ats|so*|x"
}

test "a shorter alternative is kept if the next gap's own letters follow it" {
  source = `Look. The {colour|color} is very`
  expect typed_on("orr", source) == "orr*|"
  expect typed_on("orry", source) == "or|ry*"
  expect typed_on("orxry", source) == "orx|ry*"
  expect typed_on("or\txx", source) == "or|xx*"
}

// Each has its word, and then ways to answer it. The first is the text's own ending.
table Tricky | written: Str         | answers: Str {
  one_blank  | "is"                 | "s is"
  like_next  | "also"               | "so also"
  doubled    | "soso"               | "so soso"
  longer     | `{cat|cats|catso}`   | "at ats atso cat cats"
  shorter    | `{bass|bas}`         | "ss s bas bass"
  other_stem | `{as|sass}`          | "s sass"
  accented   | "osé"                | "se\u{301} sé OSÉ"
  like_stem  | "sst"                | "st sst"
  repeated   | `{ss|sss|ssss}`      | "s ss sss ssss"
  virama     | "अर्थात्"              | "र्थात् अर्थात्"
  conjunct   | "അമ്മ"                | "മ്മ അമ്മ"
  vowel_sign | `{कमरा|किताब|कमरात्}` | "मरा िताब मरात् कमरा किताब"
}

type TrickyWords = List<Tricky> where it.size <= 6

// The last gap is ve__.
fn tricky_sheet(words: [Tricky]) -> Sheet {
  sheet_of("Look. So {words.map(word => Text("{word.written} so ")).join("")}very", moves_on: true)
}

fn Sheet.type_all(edit self, letters: Str) {
  for c in letters.chars { _ = @handle(:key(:char(c), :plain)) }
}

test "the text's own endings can be typed straight on" (words: TrickyWords) {
  var sheet = tricky_sheet(words)
  endings = words.map(word => Text(word.answers.cut(' ').0)) + ["ry"]
  sheet.type_all(endings.join(""))
  expect sheet.typed == endings
}

test "any right answers can still be typed with Space between them" (
  words: TrickyWords,
  picks: [u8; 6],
) {
  var sheet = tricky_sheet(words), given = List<Text>()
  for at, word in words {
    answers = word.answers.words().list()
    given.push(answers[Int(picks[at]) % answers.size])
  }

  given.push("very")
  sheet.type_all(given.join(" "))
  expect sheet.typed == given
}

test "right answers that fill their blanks are all right when they're typed straight on" (
  words: TrickyWords,
  picks: [u8; 6],
  last: Tricky,
) {
  all = words.first_items(5) + [last]
  var sheet = sheet_of("Look. So {all.map(word => word.written).join(" so ")}", moves_on: true)
  gaps = sheet.passage.gaps
  for at, word in all {
    answers = word.answers.words().filter(answer => gaps[at].missing_letters(answer) <= 0)
    sheet.type_all(answers[Int(picks[at]) % answers.size])
  }

  sheet.finish_gap(:handing_in)
  for at, gap in gaps { expect gap.accepts(sheet.typed[at]) }
}

table Letter | char: Char {
  a          | 'a'
  o          | 'o'
  s          | 's'
  t          | 't'
  e_acute    | 'é'
  acute      | '\u{301}'
}

type Action = letters(List<Letter>) | paste(Letter) | forward | back | erase | clear

test "whatever came before, a letter is added after the rest, and later answers stay" (
  words: TrickyWords,
  actions: List<Action>,
) {
  var sheet = tricky_sheet(words)
  for action in actions {
    match action {
      :letters(letters) => for letter in letters {
        (before, from) = (sheet.typed, sheet.current)
        sheet.type_all("{letter.char}")
        to = sheet.current
        expect sheet.typed[from..to + 1].join("") == "{before[from]}{letter.char}"
        expect before[from + 1..to + 1].all(ending => ending.is_empty())
        expect sheet.typed[..from] == before[..from] and sheet.typed[to + 1..] == before[to + 1..]
      }
      :paste(letter) => _ = sheet.handle(:paste("{letter.char}"))
      :forward => _ = sheet.handle(:key(:tab, :plain))
      :back => _ = sheet.handle(:key(:left, :plain))
      :erase => _ = sheet.handle(:key(:backspace, :plain))
      :clear => _ = sheet.handle(:key(:delete, :plain))
    }
  }
}

type LetterNumber = Int where 0 <= it <= 2
type Spelling = List<LetterNumber> where 2 <= it.size <= 7
type Spellings = List<Spelling> where 2 <= it.size <= 4

// A letter, Tab, Backspace, or the letters that the current gap shows.
type Pick = Int where 0 <= it <= 8
type Picks = List<Pick> where it.size <= 24

// Returns where the highlight is after each pick. The words' hidden letters are moved along by
// `shift`, and no ending begins with the letters shown.
fn highlights(words: Spellings, shift: Int, picks: Picks) -> List<Size> {
  written = words.map(letters => {
    half = letters.size / 2
    Text.from_chars(List.filled_by(letters.size, at => {
      own = if at < half { letters[at] } else { (letters[at] + shift) % 3 }
      if at == half and own == letters[0] { 'x' } else { ['a', 'é', 'k'][own] }
    }))
  })

  var sheet = sheet_of("Look. So {written.join(" so ")}", moves_on: true), trail = List<Size>()
  for pick in picks {
    match pick {
      0..=3 => sheet.type_all(["a", "é", "k", "x"][pick])
      4 => _ = sheet.handle(:key(:tab, :plain))
      5 => _ = sheet.handle(:key(:backspace, :plain))
      else => sheet.type_all(copy sheet.passage.gaps[sheet.current].stem)
    }

    trail.push(sheet.current)
  }

  trail
}

test "where the highlight goes doesn't depend on the letters that are hidden" (
  words: Spellings,
  picks: Picks,
) {
  expect highlights(words, 0, picks) == highlights(words, each(1, 2), picks)
}

test "an ending that stops at a virama doesn't hold on to the next one's letters" {
  malayalam = "ഇത് എന്റെ വീട്. അവൻ നല്ലവനാണ് എന്ന് അമ്മ ഇന്നലെ പറഞ്ഞു."
  expect typed_on("വനാണ്മ്മറഞ്ഞു", malayalam) == "വനാണ്|മ്മ|റഞ്ഞു*"
  hindi = "यह घर है। वह अर्थात् मेरा कमरा बहुत बड़ा है।"
  expect typed_on("र्थात्मराड़ा", hindi) == "र्थात्|मरा|ड़ा*"
}

test "letters wait until it's clear where a right answer ends" {
  source = `Look. His {dog|dogs} may seem very angry`
  expect typed_on("ogse", source) == "ogse*||"
  expect typed_on("ogsem", source) == "ogs|em*|"
  expect typed_on("ogsee", source) == "og|see*|"
  expect typed_on("ogsex", source) == "ogs|ex*|"
  expect typed_on("ogs\t", source) == "ogs|*|"
}
