import ./ledger { EntryId }
import ./register { Released }

fn poem(number: Int, text: [u8]) -> Released {
  Released { id: EntryId { poet: "gwen", position: 0 }, number, text, judges: ["menna"] }
}

expect compose([poem(48213, "un\n")]) == "poem-48213\n\nun\n"

test "a text is unchanged, however it begins and ends" {
  text = each("un", "un\r\n\r\n", "\u{feff} un\u{c}dau\t", "", "un\n\u{c}poem-3\n\ntri")
  expect compose([poem(1, text), poem(2, "dau")]) == "poem-1\n\n{text}\n\u{c}poem-2\n\ndau"
}

test "what isn't plain text is left to its copy" {
  texts: List<List<u8>> = [['m', 0xf4, 'r'], "\{\\rtf1 un}", "un\u{1b}[2J"]
  expect compose([poem(1, each(texts)), poem(2, "dau")])
    == "poem-1\n\nSee poem-1.txt\n\n\u{c}poem-2\n\ndau"
}
