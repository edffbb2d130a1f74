// Measures how alike two poems are. Unrelated poems share many words, such as "y" and "yn", but
// few pairs of neighboring words, so those are what's compared.
import unicode
import ./words { Words }

pub type Likeness = unrelated | related | same_poem

pub type Fingerprint { text: Text, pairs: Set<Text> }

pub fn Fingerprint.new(poem: [u8]) -> Fingerprint {
  text = poem.utf8_lossy()
  words = Words(text)
  pairs = words.runs(2)
  Fingerprint { text, pairs: Set.of(if pairs.is_empty() { words.runs(1) } else { pairs }) }
}

const same_poem_percent = 60  // of both poems' pairs
const related_percent = 20    // of the shorter poem's, so that an extract counts

pub fn Fingerprint.likeness(self, other: Fingerprint) -> Likeness {
  common = @pairs.count(pair => other.pairs.has(pair))
  if common == 0 { return :unrelated }
  if 200 * common >= same_poem_percent * (@pairs.size + other.pairs.size) { return :same_poem }
  if 100 * common >= related_percent * min(@pairs.size, other.pairs.size) { return :related }
  :unrelated
}

// A heading can outweigh a short poem, so a new file has to match a draft by more than that.
pub fn Fingerprint.likeness_as_new_file(self, draft: Fingerprint) -> Likeness {
  likeness = @likeness(draft)
  if likeness is :same_poem and are_different_poems(@text, draft.text) {
    :related
  } else {
    likeness
  }
}

// One line that differs may be just a new title.
const fewest_poem_lines = 2

// Returns whether two unrelated poems are left, once the paragraphs that both have are set aside.
fn are_different_poems(first: Str, second: Str) -> Bool {
  (ours, theirs) = (paragraphs_of(first), paragraphs_of(second))
  (our_rest, their_rest) = (lines_outside(ours, theirs), lines_outside(theirs, ours))
  min(our_rest.size, their_rest.size) >= fewest_poem_lines
    and Fingerprint(our_rest.join("\n")).likeness(Fingerprint(their_rest.join("\n"))) is :unrelated
}

// Paragraphs are compared by their `wording`, which leaves out case, accents and punctuation.
type Paragraph { lines: List<Text>, wording: Text }

fn paragraphs_of(text: Str) -> List<Paragraph> {
  unix = text.replace("\r\n", "\n")
  unicode
    .split_where(unix, c => c is '\n' | '\r' | '\u{2028}')
    .map(line => copy line)
    .split_where(line => line.is_blank())
    .filter(lines => not lines.is_empty())
    .map(lines => Paragraph { lines, wording: Words(lines.join("\n")).runs(1).join(" ") })
}

fn lines_outside(paragraphs: [Paragraph], others: [Paragraph]) -> List<Text> {
  shared = Set.of(others.map(other => other.wording))
  paragraphs.filter(each => not shared.has(each.wording)).flat_map(each => each.lines)
}
