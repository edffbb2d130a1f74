// Measures how alike two poems are. Unrelated poems share many words, such as "y" and "yn", but
// few pairs of neighboring words, so those are what's compared.
import ./words { Words }

pub type Likeness = unrelated | related | same_poem

pub type Fingerprint { pairs: Set<Text> }

pub fn Fingerprint.new(poem: [u8]) -> Fingerprint {
  words = Words(poem.utf8_lossy())
  pairs = words.runs(2)
  Fingerprint { pairs: Set.of(if pairs.is_empty() { words.runs(1) } else { pairs }) }
}

const same_poem_percent = 60  // of both poems' pairs
const related_percent = 20    // of the shorter poem's, so that an extract counts

pub fn Fingerprint.likeness(self, other: Fingerprint) -> Likeness {
  common = @pairs.count(pair => other.pairs.has(pair))
  if common == 0 { return :unrelated }
  if 200 * common >= same_poem_percent * (@pairs.size + other.pairs.size) { return :same_poem }
  if 100 * common >= related_percent * min(@pairs.size, other.pairs.size) { return :related }
  :unrelated
}
