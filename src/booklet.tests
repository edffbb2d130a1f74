import ./ledger { EntryId }
import ./register { Released }

fn poem(number: Int, text: [u8]) -> Released {
  Released { id: EntryId { poet: "gwen", position: 0 }, number, text, judges: ["menna"] }
}

expect compose([poem(48213, "un\n")]) == "poem-48213\n\nun\n"

test "a text is unchanged, however it begins and ends" {
  text = each("un", "un\r\n\r\n", "\u{feff} un\u{c}dau\t", "", "un\n\u{c}poem-3\n\ntri")
  expect compose([poem(1, text), poem(2, "dau")]) == "poem-1\n\n{text}\n\u{c}poem-2\n\ndau"
}

test "what isn't plain text is left to its copy" {
  texts: List<List<u8>> = [['m', 0xf4, 'r'], "\{\\rtf1 un}", "un\u{1b}[2J"]
  expect compose([poem(1, each(texts)), poem(2, "dau")])
    == "poem-1\n\nSee poem-1.txt\n\n\u{c}poem-2\n\ndau"
}

// Texts that are made of these look as much like a booklet as they can.
table Piece  | text: Str {
  line_end   | "\n"
  form_feed  | "\u{c}"
  page_break | "\n\u{c}"
  label      | "poem-1"
  heading    | "poem-7\n\n"
  word       | "môr"
}

type Pieces = List<Piece> where it.size <= 6
type Texts = List<Pieces> where 1 <= it.size <= 4

fn poems_of(texts: Texts) -> List<Released> {
  List.filled_by(texts.size, at => poem(at + 1, texts[at].map(piece => piece.text).join("")))
}

test "a booklet reads back as its poems, whatever is in them" (texts: Texts, others: Texts) {
  poems = poems_of(texts)
  var archive = Archive()
  archive.add(poems)
  archive.add(poems_of(others))
  expect archive.pages_of(compose(poems)).map(page => (page.number, page.text))
    == poems.map(each => (each.number, each.text))
}

test "no page is missed when its text isn't known" (texts: Texts) {
  poems = poems_of(texts)
  numbers = Archive().pages_of(compose(poems)).map(page => page.number)
  expect poems.all(each => numbers.has(each.number))
}

test "a judge's own file has no pages" {
  notes = each("", "poem-1: da iawn\n\n", "poem-\n\n", "\u{c}", "poem-{"9".repeat(30)}\n\n")
  expect Archive().pages_of(notes).is_empty()
}

fn Archive.numbers_in(self, contents: [u8]) -> List<Int> {
  Set.of(@poems_in(contents, Set.of([1, 2, 12, 48213])).map(each => each.number)).keys().sorted()
}

test "a name in a poem only counts once the booklet has been changed" {
  poems = [poem(1, "gweler poem-48213\n"), poem(2, each("dau", "\{\\rtf1 dau}"))]
  var archive = Archive()
  archive.add(poems)
  edition = compose(poems)
  expect archive.numbers_in(edition) == [1, 2]
  changed = each(concat(["\n", edition]), concat([edition, "\n"]), edition.replace("gw", "Gw"))
  expect archive.numbers_in(changed) == [1, 2, 48213]
}

test "only an entry's name counts, whatever follows it" {
  expect Archive().numbers_in("poem-48214 poem-4821 poem-048213 48213 poem-") == []
  expect Archive().numbers_in("poem-poem-48213{"9".repeat(30)}, poem-123") == [1, 12, 48213]
}

// `recalled` and `fit` are two texts that poem 1 has had.
fn is_recalled_in(contents: Str, recalled: Str, fit: Str) -> Bool {
  var archive = Archive()
  for text in [recalled, fit] { archive.add([poem(1, text)]) }
  archive.recall(1, text => text == recalled)
  archive.poems_in(contents, Set.of([1])).any(each => each.is_recalled)
}

test is_recalled_in {
  "poem-1 7/10 un dau", "un", "dau"          => true
  "poem-1 7/10 un dau", "dau", "un"          => false
  "poem-1 7/10 un dau", "un dau", "un"       => true
  "poem-1 7/10 un dau", "un", "un dau"       => false
  "poem-1 7/10 un dau", "un dau", "un\n dau" => false
  "un poem-1 7/10", "un", "dau"              => false
}
