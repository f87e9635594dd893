// Identifies a version of a passage, and says which versions count as the same passage.
import codec
import format { Flat }
import json { Json }
import sha256
import ./prose { Prose }
import ./spelling
import ./wording { Wording }

// One text in one file. `fingerprint` is a hash of its words, without their case, punctuation or
// marks.
pub data Version { file: Text, fingerprint: Text }

// A version, with the words by which it's still known after an edit.
pub data PassageId is Json {
  version: Flat<Version>,
  // This is none only in a record from before it was saved.
  wording: Wording? = none,
  // How an older record would have the same text, if its words were split differently then.
  // former_split.stet says when that is.
  former: FormerWords? = none,
}

// This would be a PassageId, except that it's saved without a file's name.
pub data FormerWords { fingerprint: Text, wording: Wording }

pub fn PassageId.new(file: Str, text: Prose, former: PassageId? = none) -> PassageId {
  keys = text.words.map(word => spelling.key(word.text))
  PassageId {
    version: Flat(Version { file, fingerprint: codec.hex(sha256.sha256(keys.join(" "))) }),
    wording: Wording.new(keys),
    former: former?.as_former(),
  }
}

fn PassageId.as_former(self) -> FormerWords? {
  FormerWords { fingerprint: @fingerprint(), wording: try @wording }
}

pub fn PassageId.file(self) -> Str { @version.value.file }

pub fn PassageId.fingerprint(self) -> Str { @version.value.fingerprint }

// A passage is still the same one after its file is renamed, or after its text is corrected. If
// both were done, it's the same so long as few of its words changed.
pub fn PassageId.is_same(self, other: PassageId) -> Bool {
  claim if @shares_file_or_text(other) { result }

  @shares_file_or_text(other)
    or (other.wording is some(words) and @is_close_to(words))
    or @was_close_to(other)
    or other.was_close_to(self)
}

pub fn PassageId.shares_file_or_text(self, other: PassageId) -> Bool {
  @file() == other.file() or @shares_text(other)
}

pub fn PassageId.shares_text(self, other: PassageId) -> Bool {
  @fingerprint() == other.fingerprint()
}

fn PassageId.is_close_to(self, words: Wording) -> Bool {
  @wording is some(own) and own.is_close_to(words)
}

fn PassageId.was_close_to(self, other: PassageId) -> Bool {
  @former is some(former) and (@was_read_as(other) or other.is_close_to(former.wording))
}

// Returns whether `seen` is an older record's reading of this very text.
pub fn PassageId.was_read_as(self, seen: PassageId) -> Bool {
  @former is some(former) and former.fingerprint == seen.fingerprint()
}
