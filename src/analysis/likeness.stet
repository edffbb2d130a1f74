// Measures how alike two poems are. Unrelated poems share many words, such as "y" and "yn", but
// few pairs of neighboring words, so those are what's compared.
//
// Any edit here changes `bulk.edition`, so every bulky file is screened and compared again.
import unicode
import ./words { Words }

pub type Likeness = unrelated | related | same_poem

pub type Fingerprint { text: Text, pairs: Set<Text> }

pub fn Fingerprint.new(poem: [u8]) -> Fingerprint {
  text = poem.utf8_lossy()
  words = Words(text)
  pairs = words.runs(2)
  Fingerprint { text, pairs: Set.of(if pairs.is_empty() { words.runs(1) } else { pairs }) }
}

const same_poem_percent = 60  // of both poems' pairs
const related_percent = 20    // of the shorter poem's, so that an extract counts

pub fn Fingerprint.likeness(self, other: Fingerprint) -> Likeness {
  common = @pairs.count(pair => other.pairs.has(pair))
  if common == 0 { return :unrelated }
  if 200 * common >= same_poem_percent * (@pairs.size + other.pairs.size) { return :same_poem }
  if 100 * common >= related_percent * min(@pairs.size, other.pairs.size) { return :related }
  :unrelated
}

// A heading can outweigh a short poem, so a new file has to match a draft by more than that.
// `current` is the text that it would replace, of which `draft` may be an unfinished start.
pub fn Fingerprint.likeness_as_new_file(self, draft: Fingerprint, current: [u8]) -> Likeness {
  likeness = @likeness(draft)
  if likeness is not :same_poem { return likeness }
  is_doubtful = is_another_poem(@text, draft.text, draft.text)
    or (current != draft.text.bytes and is_another_poem(@text, current.utf8_lossy(), draft.text))
  if is_doubtful { :related } else { :same_poem }
}

// One line that differs may be just a new title.
const fewest_poem_lines = 2

// Sets aside the paragraphs that `text` and `other` both have. Returns whether that leaves a poem
// in each, and the one in `text` is unrelated both to the other and to its `draft`.
fn is_another_poem(text: Str, other: Str, draft: Str) -> Bool {
  (ours, theirs) = (paragraphs_of(text), paragraphs_of(other))
  (our_rest, their_rest) = (lines_outside(ours, theirs), lines_outside(theirs, ours))
  min(our_rest.size, their_rest.size) >= fewest_poem_lines
    and are_unrelated(our_rest, their_rest)
    and are_unrelated(our_rest, lines_outside(paragraphs_of(draft), theirs))
}

fn are_unrelated(first: [Text], second: [Text]) -> Bool {
  Fingerprint(first.join("\n")).likeness(Fingerprint(second.join("\n"))) is :unrelated
}

// Paragraphs are compared by their `wording`, which leaves out case, accents and punctuation.
type Paragraph { lines: List<Text>, wording: Text }

fn paragraphs_of(text: Str) -> List<Paragraph> {
  unix = text.replace("\r\n", "\n")
  unicode.split_where(unix, words.is_line_break)
    .map(line => copy line)
    .split_where(line => line.is_blank())
    .filter(lines => not lines.is_empty())
    .map(lines => Paragraph { lines, wording: Words(lines.join("\n")).runs(1).join(" ") })
}

fn lines_outside(paragraphs: [Paragraph], others: [Paragraph]) -> List<Text> {
  shared = Set.of(others.map(other => other.wording))
  paragraphs.filter(each => not shared.has(each.wording)).flat_map(each => each.lines)
}
