import ../samples {
  Alphabet, LineBreak, heading, hill, nonsense, sail, sea, sea_revised, sea_rewritten, verse, wave,
}

fn compare(first: [u8], second: [u8]) -> Likeness {
  Fingerprint(first).likeness(Fingerprint(second))
}

test "a few changed words, or a new layout, leave the same poem" {
  expect compare(sea, sea_revised) == :same_poem
  expect compare(sea, sea.upper_ascii().replace("\n", "\r\n\r\n").replace(",", "")) == :same_poem
  expect compare("Haf", "haf!") == :same_poem
}

test "a rewritten half, or an extract, is only related" {
  expect compare(sea, sea_rewritten) == :related
  expect compare(sea, sea.lines()[0]) == :related
}

test "poems that share only common words are unrelated" {
  expect compare(sea, hill) == :unrelated
  expect compare(verse(1), verse(2)) == :unrelated
  expect compare("***", "---") == :unrelated
}

test "in any alphabet, poems are compared by their words" (alphabet: Alphabet, seed: u16) {
  poem = nonsense(alphabet.letters, seed)
  other = nonsense(alphabet.letters, Int(seed) + 1)
  expect compare(poem, other) == :unrelated
  expect compare(poem, poem.replace(poem.lines()[0], other.lines()[0])) == :same_poem
}

test "likeness is the same in both directions" (first: List<u8>, second: List<u8>) {
  longer = concat([first, " ", second])
  expect compare(first, longer) == compare(longer, first)
}

fn compare_new(file: Str, draft: Str) -> Likeness {
  Fingerprint(file).likeness_as_new_file(Fingerprint(draft), draft)
}

// Returns how a new file compares with a draft, when these two are under the same heading.
fn under_heading(first: Str, second: Str) -> Likeness {
  compare_new("{heading}\n{first}", "{heading}\n{second}")
}

test "a match is doubtful only if each text has two lines of its own" {
  expect under_heading("\n{wave}", "\n{sail}") == :related
  expect under_heading("\n{wave}", "\n{sail.lines()[0]}") == :same_poem
  expect under_heading("\n{wave.lines()[0]}", "\n{sail}") == :same_poem
  expect under_heading("\n{wave}", "\n{wave}\n{sail}") == :same_poem
}

test "a match is doubtful only if the texts' own lines share under a fifth of their pairs" {
  expect under_heading("\na b c\nd e f", "\na b u v\nw x y z") == :same_poem
  expect under_heading("\na b c\nd e f g", "\na b u v\nw x y z") == :related
}

test "a paragraph is shared whatever its case and punctuation" {
  shouted = "{heading.upper_ascii().replace(",", "")}\n\n{wave}"
  expect compare_new(shouted, "{heading}\n\n{sail}") == :related
}

test "a heading with no blank line after it is part of the poem" {
  expect under_heading(wave, sail) == :same_poem
}

test "any line break sets a heading off" (ours: LineBreak, theirs: LineBreak) {
  file = "{heading}\n\n{wave}".replace("\n", ours.spelling)
  draft = "{heading}\n\n{sail}".replace("\n", theirs.spelling)
  expect compare_new(file, draft) == :related
}
