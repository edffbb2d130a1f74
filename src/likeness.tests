import ./samples { hill, sea, sea_revised, sea_rewritten, verse }

fn compare(first: [u8], second: [u8]) -> Likeness {
  Fingerprint(first).likeness(Fingerprint(second))
}

test "a few changed words, or a new layout, leave the same poem" {
  expect compare(sea, sea_revised) == :same_poem
  expect compare(sea, sea.upper_ascii().replace("\n", "\r\n\r\n").replace(",", "")) == :same_poem
  expect compare("Haf", "haf!") == :same_poem
}

test "a rewritten half, or an extract, is only related" {
  expect compare(sea, sea_rewritten) == :related
  expect compare(sea, sea.lines()[0]) == :related
}

test "poems that share only common words are unrelated" {
  expect compare(sea, hill) == :unrelated
  expect compare(verse(1), verse(2)) == :unrelated
  expect compare("***", "---") == :unrelated
}

test "likeness is the same in both directions" (first: List<u8>, second: List<u8>) {
  longer = concat([first, " ", second])
  expect compare(first, longer) == compare(longer, first)
}
