// Looks in a poem for anything that could tell a judge who wrote it. A false alarm only costs the
// secretary a minute, so every choice here leans toward raising a doubt.
import ./competition { Entrant }
import ./words { Words }

pub type Doubt =
  | name(Text)     // as it's listed
  | contact(Text)  // as it's listed
  | not_plain_text
  | blank

// A listed name or contact, and the spellings that would give it away.
type Clue { doubt: Doubt, phrases: List<Text>, numbers: List<Text> = [] }

pub type Screen { clues: List<Clue> }

pub fn Screen.new(entrant: Entrant) -> Screen {
  Screen {
    clues: entrant.names.map(name => name_clue(name))
      + entrant.contacts.map(contact => contact_clue(contact)),
  }
}

pub fn Screen.doubts(self, poem: [u8]) -> List<Doubt> {
  text = poem.utf8_lossy()
  words = Words(text)
  var doubts = List<Doubt>()
  if not is_plain_text(poem) { doubts.push(:not_plain_text) }
  if text.trim_prefix("\u{feff}").is_blank() { doubts.push(:blank) }
  for clue in @clues {
    if clue.phrases.any(phrase => words.spell(phrase))
        or clue.numbers.any(number => words.letters.contains(number)) {
      doubts.push_unique(clue.doubt)
    }
  }

  doubts
}

// These formats are written in ASCII, but can carry an author and dates that a reader doesn't see.
const document_marks: List<Text> = ["\{\\rtf", "%pdf", "%!ps", "<?xml", "<!doctype", "<html"]

fn is_plain_text(poem: [u8]) -> Bool {
  text = poem.utf8() else return false
  start = text.trim_prefix("\u{feff}").trim_start().first_bytes(16).lower_ascii()
  not poem.any(byte => byte < ' ' and byte is not '\t' | '\n' | '\r' | 0x0c)
    and not document_marks.any(mark => start.starts_with(mark))
}

// Parts of a name that say nothing on their own.
const particles: List<Text> = ["ap", "ab", "ferch", "merch", "yr", "the", "de", "van", "von"]

// A whole name gives the poet away, and so does any word of it.
fn name_clue(name: Str) -> Clue {
  words = Words(name)
  parts = words.runs(1).filter(part => part.char_count() > 1 and not particles.has(part))
  Clue { doubt: :name(name), phrases: with_mutations([words.letters] + parts) }
}

// A phone number is known by its local part, whichever codes are put before it.
const local_digits = 6

// A contact gives the poet away, and so does a line of an address or the user of an e-mail address.
fn contact_clue(contact: Str) -> Clue {
  lowered = contact.lower_ascii()
  bare = lowered.trim_prefix("https://").trim_prefix("http://").trim_prefix("www.")
  var phrases = bare.split_in(ascii_set(",\n")).map(line => Words(line).letters)
  whole = Words(bare).letters
  phrases.push_unique(whole)
  if bare.cut('@') is (user, some(_)) { phrases.push(Words(user).letters) }

  numbers = whole.bytes
    .split_where(byte => not byte.is_digit())
    .filter(digits => digits.size >= local_digits)
    .map(digits => digits.last_items(local_digits).utf8_lossy())
  Clue { doubt: :contact(contact), phrases: with_mutations(phrases), numbers }
}

// Welsh changes a word's first letter after certain words, as in "gan Degid" and "fy Nhegid".
const mutations: List<(Text, Text)> = [
  ("p", "b"),
  ("p", "mh"),
  ("p", "ph"),
  ("t", "d"),
  ("t", "nh"),
  ("t", "th"),
  ("c", "g"),
  ("c", "ngh"),
  ("c", "ch"),
  ("b", "f"),
  ("b", "m"),
  ("d", "dd"),
  ("d", "n"),
  ("g", ""),
  ("g", "ng"),
  ("m", "f"),
  ("ll", "l"),
  ("rh", "r"),
  ("a", "ha"),
  ("e", "he"),
  ("i", "hi"),
  ("o", "ho"),
  ("u", "hu"),
  ("w", "hw"),
  ("y", "hy"),
]

fn with_mutations(phrases: [Text]) -> List<Text> {
  var forms = copy phrases
  for phrase in phrases {
    for (plain, mutated) in mutations {
      if phrase.strip_prefix(plain) is some(rest) { forms.push_unique("{mutated}{rest}") }
    }
  }

  forms
}
