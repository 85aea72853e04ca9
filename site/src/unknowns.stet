// The words that breeders write where they don't know an animal. Both questions here take a tag
// that's been tidied, and they differ in how strict they are because their mistakes do.

const full_words: List<Text> = [
  "UNKNOWN", "MISSING", "IGNOTO", "IGNOTA", "SCONOSCIUTO", "SCONOSCIUTA",
]

const placeholders: List<Text> = full_words + ["", "?", "-", "–", "—", "0", "N/A", "N.D."]

// For an animal's own tag. Only these exact spellings count, since refusing a real tag, such as ND
// or 000, would keep that animal out of the herd, and a file that lists it from opening.
pub fn is_no_tag(tag: Str) -> Bool { placeholders.has(tag) }

const words_for_a_parent: List<Text> = full_words + ["ND", "NN", "NA", "NONNOTO", "NONNOTA"]

// A spreadsheet may turn three dots into one mark, or a hyphen into a longer dash.
const ignored_marks = ".…/\\-‐‑‒–—―−?"

// For a sire or a dam that isn't a listed tag. Any spelling counts, since if "N/D" were taken for a
// bull, every calf of an unknown sire would become a half sibling.
pub fn is_no_parent(tag: Str) -> Bool {
  var word = ""
  for char in tag.chars {
    if not char.is_space() and not ignored_marks.contains("{char}") { word.push_char(char) }
  }

  word.bytes.all(byte => byte == '0') or words_for_a_parent.has(word)
}

test "a word that's no tag is no parent either, but not the other way round" {
  for word in [
    "", "?", "-", "–", "—", "0", "N/A", "N.D.", "UNKNOWN", "MISSING", "IGNOTO", "IGNOTA",
    "SCONOSCIUTO", "SCONOSCIUTA",
  ] {
    expect is_no_tag(word) and is_no_parent(word)
  }

  for word in ["ND", "N/D", "NA", "NN", "000", "??", "NONNOTO", "IGNOTO."] {
    expect not is_no_tag(word) and is_no_parent(word)
  }
}
