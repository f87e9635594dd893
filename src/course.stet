// A teacher's course: its levels, its passages and its common words, read from the text of her
// files.
import unicode
import ./former_split
import ./gaps { Gap }
import ./history { Draft, History }
import ./markup
import ./passage_id { PassageId }
import ./prose { Prose }
import ./protection { Rules }
import ./repair
import ./spelling
import ./wording

pub const settings_file = "course.txt"
pub const word_list_file = "common-words.txt"
pub const passage_folder = "passages"

pub type Percent = Int where 1 <= it <= 100

// `level` is a position in the course's levels, and `source` is all that the file held.
pub data Passage {
  id: PassageId,
  level: Size,
  text: Prose,
  // Each word's `wording.identity`, which marking goes through for every gap.
  identities: List<Text>,
  gaps: List<Gap>,
  source: Text,
} where not gaps.is_empty() and identities.size == text.words.size

// Returns none if the word at `position` can't have that alternative.
pub fn Passage.with_alternative(self, position: Size, answer: Str) -> Passage? {
  // It's the same passage, with the same text and gaps, but for that one alternative.
  claim if result is some(later) {
    later.id == @id
      and later.level == @level
      and later.identities == @identities
      and markup.gains_alternative(@text, later.text, position, repair.tidy(answer))
      and later.gaps.size == @gaps.size
      and every at, gap in @gaps {
        later.gaps[at]
          == if gap.position == position {
            Gap { ..gap, alternatives: later.text.words[position].alternatives }
          } else {
            gap
          }
      }
  }

  body = split_source(@source).1
  amended = try markup.add_alternative(body, @text, position, answer)
  alternatives = amended.text.words[position].alternatives
  Passage {
    ..self,
    text: amended.text,
    gaps: @gaps.map(gap => if gap.position == position {
      Gap { ..gap, alternatives }
    } else {
      gap
    }),
    source: @source[..@source.size - body.size] + amended.source,
  }
}

pub data Course {
  // The easiest is first.
  levels: List<Text>,
  pass_mark: Percent,
  // Whether students can type straight on from one gap to the next.
  moves_on: Bool,
  passages: List<Passage>,
  common_words: Set<Text>,
  // If she gave no list, the common words were worked out from the passages.
  has_word_list: Bool,
  // Those of today's passages that an earlier release split differently, as it would read them.
  former_drafts: List<Draft>,
  history: History = History {},
  // This is `history.retired_from` the course, kept because marking needs it for every record.
  retired_drafts: List<Draft> = [],
}

// Each problem starts with its file's name.
pub data InvalidCourse { problems: List<Text> }

type Problem { message: Text }

type Settings {
  levels: List<Text> = [],
  pass_mark: Percent = 60,
  moves_on: Bool = false,
  rules: Rules = Rules {},
}

// `files` has each passage's file name and text. All of their problems are reported together.
pub fn parse(settings_text: Str, word_list: Str?, files: [(Text, Text)]) -> Course {
  // A record names its levels, so each name has to lead back to its own level.
  claim if succeeds {
    every level, name in result.levels {
      if find_level(result.levels, name) returns found { found == level }
    }
  }

  claim if succeeds {
    every passage in result.passages { passage.level < result.levels.size }
  }

  // Every file gives a passage, which is cut by the rules in the teacher's settings.
  claim if succeeds { result.passages.size == files.size }
  claim if succeeds and parse_settings(settings_text) returns given {
    every passage in result.passages { is_cut_by(passage, given.rules) }
  }

  claim if succeeds {
    every passage in result.passages { has_own_identities(passage) }
  }

  settings = parse_settings(settings_text) catch e {
    fail InvalidCourse { problems: ["{settings_file}: {e.message}"] }
  }

  var passages = List<Passage>(), former_drafts = List<Draft>(), problems = List<Text>()
  if files.is_empty() {
    problems.push("{passage_folder}: there are no .txt files in it")
  }

  for at, (file, text) in files {
    invariant every passage in passages { passage.level < settings.levels.size }
    invariant every passage in passages { is_cut_by(passage, settings.rules) }
    invariant every passage in passages { has_own_identities(passage) }
    invariant if problems.is_empty() { passages.size == at }

    (parsed, former_draft) = parse_passage(file, text, settings) catch e {
      problems.push("{passage_folder}/{file}: {e.message}")
      continue
    }

    passages.push(parsed)
    if take former_draft is some(draft) { former_drafts.push(draft) }
  }

  if not problems.is_empty() { fail InvalidCourse { problems } }

  common_words = if word_list is some(list) {
    listed_words(list)
  } else {
    widespread_words(passages)
  }

  Course {
    levels: settings.levels,
    pass_mark: settings.pass_mark,
    moves_on: settings.moves_on,
    passages,
    common_words,
    has_word_list: word_list is not none,
    former_drafts,
  }
}

// These are rules 1 and 2, for a whole passage.
spec fn is_cut_by(passage: Passage, rules: Rules) -> Bool {
  words = passage.text.words
  opening = protection.opening_size(words)
  kinds = protection.kinds(words, rules)
  are_gaps_fair = every gap in passage.gaps {
    opening < gap.position < words.size
      and protection.may_be_cut(words[gap.position], rules)
      and not protection.is_bracketed_name(gap.word, words)
      and gap.word == words[gap.position].text
      and gap.alternatives == words[gap.position].alternatives
      and gaps.is_first_half(gap.stem, gap.word)
  }

  are_gaps_fair and every at in opening + 1..words.size {
    gaps.is_cut(passage.gaps, at)
      == (kinds[at] is :ordinary and not gaps.is_cut(passage.gaps, at - 1))
  }
}

spec fn has_own_identities(passage: Passage) -> Bool {
  every at, word in passage.text.words { passage.identities[at] == wording.identity(word.text) }
}

pub fn Course.passage_in(self, file: Str) -> read Passage? {
  @passages.first_where(passage => passage.id.file() == file)
}

// Returns the course as it is once this passage has been saved in its file.
pub fn Course.with_passage(self, saved: Passage) -> Course {
  Course {
    ..self,
    passages: @passages.map(passage => if passage.id.file() == saved.id.file() {
      saved
    } else {
      passage
    }),
  }
}

pub fn Course.with_history(take self, take history: History) -> Course {
  retired_drafts = history.retired_from(self)
  Course { ..self, history, retired_drafts }
}

// Returns the positions in `passages` of those that count as this one. There can be several, if it
// was copied, or if another has taken its old file name.
pub fn Course.versions_of(self, id: PassageId) -> List<Size> {
  claim every at in result { at < @passages.size and @passages[at].id.is_same(id) }
  claim every at, passage in @passages {
    if passage.id.is_same(id) { result.has(at) }
  }

  var versions = List<Size>()
  for at, passage in @passages {
    if passage.id.is_same(id) { versions.push(at) }
  }

  versions
}

// Returns the drafts that count as this passage, oldest first. Those of today's passages aren't
// needed, since the passages speak for themselves.
pub fn Course.drafts_of(self, id: PassageId) -> List<Draft> {
  claim every draft in @retired_drafts + @former_drafts {
    result.has(draft) == draft.id.is_same(id)
  }

  @retired_drafts.filter(draft => draft.id.is_same(id))
    + @former_drafts.filter(draft => draft.id.is_same(id))
}

pub fn Course.is_common(self, word: Str) -> Bool { @common_words.has(spelling.key(word)) }

pub fn find_level(levels: [Text], name: Str) -> Size? {
  levels.find_where(level => unicode.name_key(level) == unicode.name_key(name))
}

spec fn are_distinct(levels: [Text]) -> Bool {
  every later in 0..levels.size {
    every earlier in 0..later {
      unicode.name_key(levels[earlier]) != unicode.name_key(levels[later])
    }
  }
}

fn parse_settings(text: Str) -> Settings {
  claim if succeeds { are_distinct(result.levels) }

  var settings = Settings {}
  for line in text.lines() {
    invariant are_distinct(settings.levels)

    if line.is_blank() or line.starts_with("#") { continue }
    (name, value) = split_setting(line)
      else fail Problem { message: "\"{line}\" isn't a setting, such as \"Levels: A1, A2, B1\"" }

    match name {
      "levels" => for level in value.split(',') {
        add_level(edit settings.levels, unicode.trim(level))
      }
      "pass mark" => settings.pass_mark = parse_percent(value)
        else fail Problem { message: "the pass mark has to be a whole number from 1 to 100" }
      "never cut" => settings.rules.never_cut.add_all(listed_words(value))
      "cut capitals" => settings.rules.cuts_capitals = parse_yes_or_no("Cut capitals", value)
      "move on" => settings.moves_on = parse_yes_or_no("Move on", value)
      else => fail Problem {
        message: "\"{name}\" isn't one of Levels, Pass mark, Never cut, Cut capitals and Move on",
      }
    }
  }

  if settings.levels.is_empty() {
    fail Problem { message: "list the levels, easiest first, as in \"Levels: A1, A2, B1\"" }
  }

  settings
}

fn split_setting(line: Str) -> (Text, Str)? {
  (name, value) = line.cut(':')
  (unicode.name_key(name), unicode.trim(try value))
}

fn add_level(edit levels: List<Text>, name: Str) {
  claim if are_distinct(old levels) { are_distinct(levels) }

  if name.is_empty() { fail Problem { message: "a level has no name" } }
  if find_level(levels, name) is not none { fail Problem { message: "{name} is listed twice" } }
  levels.push(name)
}

fn parse_percent(text: Str) -> Percent? { Percent.of(try text.trim_suffix("%").trim().to_int()) }

fn parse_yes_or_no(setting: Str, value: Str) -> Bool {
  match value.lower_ascii() {
    "yes" => true
    "no" => false
    else => fail Problem { message: "\"{setting}\" has to be yes or no" }
  }
}

// Windows editors put a byte-order mark first.
pub fn without_order_mark(text: Str) -> Str { text.trim_prefix("\u{feff}") }

// Returns the line that gives a passage's level, and the rest of its file.
fn split_source(source: Str) -> (Str, Str) {
  (label, body) = without_order_mark(source).trim_start().cut('\n')
  (label, body else "")
}

// Returns the passage, and its former draft if it has one.
fn parse_passage(file: Str, source: Str, settings: Settings) -> (Passage, Draft?) {
  claim if succeeds { result.0.level < settings.levels.size }
  claim if succeeds {
    is_cut_by(result.0, settings.rules) and has_own_identities(result.0)
  }

  (label, body) = split_source(source)
  some(("level", level_name)) = split_setting(label) else fail Problem {
    message: "its first line has to give its level, as in \"Level: {settings.levels[0]}\"",
  }

  level = find_level(settings.levels, level_name)
    else fail Problem { message: "\"{level_name}\" isn't one of the levels in {settings_file}" }

  tidied = repair.tidy(body)
  text = prose.parse_tidied(tidied, (_, _) => {}) catch e {
    fail Problem { message: "{e.mistake.message}, at \"{e.near}\"" }
  }

  kinds = protection.kinds(text.words, settings.rules)
  cuts = gaps.cut(text.words, kinds, protection.opening_size(text.words))
  if cuts.is_empty() {
    fail Problem { message: "it has no word to cut after its opening sentence" }
  }

  former_draft = former_split.draft_of(file, tidied, text)
  id = PassageId.new(file, text, former_draft?.id)
  identities = text.words.map(word => wording.identity(word.text))
  (Passage { id, level, text, identities, gaps: cuts, source }, former_draft)
}

fn listed_words(list: Str) -> Set<Text> {
  // A list's lines don't run on, even after a hyphen.
  Set.of(list.lines().flat_map(line => prose.words_in(line)).map(word => spelling.key(word)))
}

// Returns the words that are in at least two passages, and in at least a fifth of them.
fn widespread_words(passages: [Passage]) -> Set<Text> {
  var counts = Map<Text, Int>(), fingerprints = Set<Text>()
  for passage in passages {
    if not fingerprints.add(passage.id.fingerprint()) { continue }  // A copy doesn't count.
    for key in Set.of(passage.text.words.map(word => spelling.key(word.text))) {
      counts.increment(key)
    }
  }

  counts.retain((_, count) => count >= 2 and count * 5 >= fingerprints.size)
  Set.of(counts.keys())
}
