// A passage's words, kept so that it's still known after a few of them have been corrected.
import fnv
import ./spelling

const words_per_change = 10
const sketch_size = 16

pub type Wording {
  // The words' keys, with a space between each two.
  joined: Text,
  word_count: Size,
  // Each word sets one bit. Marking compares a passage with the whole course, and these bits tell
  // most texts apart without going through their words.
  sketch: [u64; sketch_size],
}

// `keys` has each word's `spelling.key`.
pub fn Wording.new(keys: [Text]) -> Wording {
  from_joined(keys.map(key => without_spaces(key)).join(" "))
}

// A key has spaces in it for a few signs, such as "ﷺ".
fn without_spaces(key: Str) -> Text { key.replace(" ", "_") }

// A word is followed from version to version by this, so its case and the shape of its apostrophes
// and hyphens don't matter.
pub fn identity(word: Str) -> Text { spelling.with_plain_i(without_spaces(spelling.key(word))) }

// Returns each word's `identity`.
pub fn Wording.identities(self) -> List<Text> {
  spelling.with_plain_i(@joined).split(' ').map(word => Text(word))
}

fn from_joined(take joined: Text) -> Wording {
  var word_count: Size = 0, sketch = [u64(0); sketch_size]
  for key in joined.split(' ') {
    bit = fnv.hash_32(key) % (64 * sketch_size)
    sketch[bit / 64] |= u64(1) << (bit % 64)
    word_count += 1
  }

  Wording { joined, word_count, sketch }
}

// Only the words are saved.
pub Wording is StandIn {
  fn stand_in(self) -> Text { @joined }
  fn from_stand_in(take joined: Text) -> Wording? { from_joined(joined) }
}

// Returns whether at most one in ten of the longer text's words has to be added, removed or
// replaced, to turn one text into the other.
pub fn Wording.is_close_to(self, other: Wording) -> Bool {
  allowed = max(@word_count, other.word_count) / words_per_change
  if (@word_count - other.word_count).abs() > allowed { return false }

  // Each bit that only this sketch has stands for a word that has to go.
  var lost = 0
  for at, bits in @sketch {
    lost += (bits & ~other.sketch[at]).count_ones()
    if lost > allowed { return false }
  }

  are_within(@joined.split(' ').list(), other.joined.split(' ').list(), allowed)
}

// This is Ukkonen's method for edit distance, which stays quick for a long text with few changes.
fn are_within(a: [Str], b: [Str], allowed: Size) -> Bool {
  require (b.size - a.size).abs() <= allowed

  // `reach[middle + shift]` is how far into `a` the changes so far can get, while being `shift`
  // words further into `b`.
  middle = allowed + 1
  var reach = List.filled(2 * middle + 1, -1)
  for changes in 0..=allowed {
    earlier = copy reach
    for shift in -changes..=changes {
      slot = middle + shift
      (adding, replacing, removing) = (earlier[slot - 1], earlier[slot] + 1, earlier[slot + 1] + 1)
      var at = max(adding, max(replacing, removing))
      while at < a.size and at + shift < b.size and a[at] == b[at + shift] { at += 1 }
      reach[slot] = at
    }

    if reach[middle + b.size - a.size] >= a.size { return true }
  }

  false
}
