// The names that the program gives to students' files. A teacher may have renamed any of them.
import codec
import sha256
import unicode
import ../student { name_key, spelling_key }

// The last hash tells students apart, and the first tells one student's spellings apart.
pub fn file_name(name: Str) -> Text {
  (key, spelling) = (name_key(name), spelling_key(name))
  if key == spelling { return short_file_name(name) }
  "{hint(key)}_{hash(spelling)}_{hash(key)}.json"
}

// Every record was named like this while each spelling was a student of its own.
fn short_file_name(name: Str) -> Text {
  spelling = spelling_key(name)
  "{hint(spelling)}_{hash(spelling)}.json"
}

pub fn usual_file(files: [Text], name: Str) -> Text? {
  [short_file_name(name), file_name(name)].first_where(file => files.has(file))
}

pub fn is_named_for(file: Str, name: Str) -> Bool {
  key = name_key(name)
  file.starts_with("{hint(key)}_") and file.ends_with("_{hash(key)}.json")
}

// These letters are there to help the teacher find a file.
fn hint(key: Str) -> Text {
  letters = unicode.nfd(key).replace(" ", "-").bytes.filter(byte => byte is 'a'..='z' | '-')
  letters.first_items(30).utf8_lossy().trim_chars("-")
}

fn hash(key: Str) -> Text { codec.hex(sha256.sha256(key)[..8]) }
