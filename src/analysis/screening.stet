// Looks in a poem for anything that could tell a judge who wrote it. A false alarm only costs the
// secretary a minute, so every choice here leans toward raising a doubt.
//
// Any edit here changes `bulk.edition`, so every bulky file is screened and compared again.
import unicode
import ./web_address { is_in_address }
import ./words { Words }

// A poet's listed details.
pub data Entrant { names: List<Text>, contacts: List<Text> }

pub type Doubt =
  | name(Text)     // as it's listed
  | contact(Text)  // as it's listed
  | not_plain_text
  | blank
  | not_named_txt  // This is about a new text's files, so a Screen never raises it.

// A listed name or contact, and the spellings that would give it away.
type Clue {
  doubt: Doubt,
  phrases: List<Text>,           // found as whole words
  numbers: List<Text>,           // found anywhere
  whole_names: List<Text> = [],  // found inside a longer word
}

pub type Screen { pub readonly entrant: Entrant, clues: List<Clue> }

pub fn Screen.new(entrant: Entrant) -> Screen {
  var clues = List<Clue>()
  for name in entrant.names {
    for reading in words.readings(name) { clues.push(name_clue(reading, :name(name))) }
  }

  for contact in entrant.contacts {
    for reading in words.readings(contact) { clues.push(contact_clue(reading, :contact(contact))) }
  }

  Screen { entrant, clues }
}

pub fn Screen.doubts(self, poem: [u8]) -> List<Doubt> {
  readings = words.readings(poem.utf8_lossy()).map(text => (text, Words(text)))
  var doubts = List<Doubt>()
  if not is_plain_text(poem) { doubts.push(:not_plain_text) }
  if is_blank(poem) { doubts.push(:blank) }
  for clue in @clues {
    if readings.any(((text, words)) => clue.is_in(text, words)) { doubts.push_unique(clue.doubt) }
  }

  doubts
}

pub fn is_blank(poem: [u8]) -> Bool { poem.utf8()?.trim_prefix("\u{feff}").is_blank() == true }

fn Clue.is_in(self, text: Str, words: Words) -> Bool {
  @phrases.any(phrase => words.spell(phrase))
    or @numbers.any(number => words.letters.contains(number))
    // Nearly every search ends with the first test, which is the quick one.
    or @whole_names.any(name => words.letters.contains(name) and is_inside_word(name, text))
}

// Only a space ends a word here, since a web address can keep a name's hyphen.
fn is_inside_word(letters: Str, text: Str) -> Bool {
  unicode.split_where(text, c => c.is_space()).any(word => Words(word).letters.contains(letters))
}

// These formats are written in ASCII, but can carry an author and dates that a reader doesn't see.
const document_marks: List<Text> = ["\{\\rtf", "%pdf", "%!ps", "<?xml", "<!doctype", "<html"]

pub fn is_plain_text(poem: [u8]) -> Bool {
  text = poem.utf8() else return false
  start = text.trim_prefix("\u{feff}").trim_start().first_bytes(16).lower_ascii()
  not poem.any(byte => byte < ' ' and byte is not '\t' | '\n' | '\r' | 0x0c)
    and not document_marks.any(mark => start.starts_with(mark))
}

// Parts of a name that say nothing on their own.
const particles: List<Text> = ["ap", "ab", "ferch", "merch", "yr", "the", "de", "van", "von"]

// A whole name gives the poet away, and so does any word of it, or a phone number put beside it.
fn name_clue(name: Str, doubt: Doubt) -> Clue {
  words = Words(name)
  Clue {
    doubt,
    phrases: with_mutations([words.letters] + telling_parts(words.runs(1))),
    numbers: numbers_in(name),
    whole_names: whole_names_in(name),
  }
}

// Words that are further apart aren't run together, so that a long note among the names isn't slow.
const longest_name = 10

// Returns each word of a name that says something, and the ways to run it together with the others,
// as "OBrien" and "ParryJones" do.
fn telling_parts(name: [Text]) -> List<Text> {
  var parts = List<Text>()
  for first, word in name {
    for last in first..min(name.size, first + longest_name) {
      if name[first..=last].any(each => is_telling(each)) {
        parts.push(name[first..=last].join(""))
      }

      if last > first and (is_telling(word) or is_telling(name[last])) {
        parts.extend([word + name[last], name[last] + word])
      }
    }
  }

  parts
}

fn is_telling(word: Str) -> Bool {
  is_initial = word.char_list() is [letter] and unicode.script(letter) is not :han
  not (is_initial or particles.has(word))
}

// Returns the names of two or more words, whole and shortened, each run together. A secretary may
// list one as "Tomos, Gwen", or two as "Gwen Tomos (Awen Llŷn)".
fn whole_names_in(listed: Str) -> List<Text> {
  pieces = unicode
    .split_where(listed, c => c is ',' | '/' | '(' | ')' or words.is_line_break(c))
    .map(piece => copy piece)
  (pieces + [listed, pieces.reversed().join(" ")])
    .flat_map(name => [Words(name).runs(1)] + first_and_last_words(name))
    // Bare initials, such as "B.A.", would be found in nearly every poem.
    .filter(parts => parts.size >= 2 and parts.any(part => part.char_count() > 1))
    .flat_map(parts => {
      // The mutation of "G. Tomos" would be just "Tomos".
      starts = with_mutations(parts[..1]).filter(start => not start.is_empty())
      starts.map(start => start + parts[1..].join(""))
    })
}

// Leaves out initials and particles. "Parry-Jones" counts both as two words and as one.
fn first_and_last_words(name: Str) -> List<List<Text>> {
  telling = Words(name).runs(1).filter(word => is_telling(word))
  if telling.size < 2 { return [] }
  spaced = unicode
    .split_where(name, c => c.is_space())
    .map(word => Words(word))
    .filter(word => word.runs(1).any(part => is_telling(part)))
    .map(word => word.letters)

  var pairs = List<List<Text>>()
  for first in [telling[0], spaced[0]] {
    for last in [telling[telling.size - 1], spaced[spaced.size - 1]] {
      pairs.push_unique([first, last])
    }
  }

  pairs
}

// A contact gives the poet away, and so does each phone number, address or handle that's in it.
fn contact_clue(contact: Str, doubt: Doubt) -> Clue {
  var phrases = spellings_of(contact) + email_spellings_in(contact) + web_spellings_in(contact)
  parted = with_commas_around_postcodes(contact)
  if parted != contact { phrases.append(spellings_of(parted)) }
  Clue { doubt, phrases: with_mutations(phrases), numbers: numbers_in(contact) }
}

// Returns the whole contact, each line of an address with and without its label, and the user of an
// e-mail address.
fn spellings_of(contact: Str) -> List<Text> {
  lowered = unicode.nfkc(contact).lower_ascii()
  bare = web_address.without_prefixes(lowered)
  lines = unicode.split_where(bare, c => c == ',' or words.is_line_break(c))
  var phrases = (lines + lines.filter_map(line => line.cut(':').1)).map(line => Words(line).letters)
  phrases.push_unique(Words(bare).letters)
  if bare.cut('@') is (user, some(_)) { phrases.push(Words(user).letters) }
  phrases
}

fn with_commas_around_postcodes(contact: Str) -> Text {
  var chars = unicode.nfkc(contact).char_list()
  shape = chars.map(c => shape_of(c))
  for start in reverse 0..shape.size {
    if start > 0 and is_word_shape(shape[start - 1]) { continue }
    size = postcode_size(shape[start..]) else continue
    chars.insert(start + size, ',')
    chars.insert(start, ',')
  }

  Text.from_chars(chars)
}

// An @ counts as part of a word, since "ab12cd@example.org" has no postcode.
fn shape_of(c: Char) -> u8 {
  match c.lower_ascii() {
    'a'..='z' => 'A'
    '0'..='9' => '9'
    else => if c.is_space() or c == '-' {
      ' '
    } else if words.is_in_word(c) or c == '@' {
      'x'
    } else {
      '.'
    }
  }
}

fn is_word_shape(shape: u8) -> Bool { shape is 'A' | '9' | 'x' }

// The first half of a British postcode has one of these shapes.
const district_shapes: List<Text> = ["A9", "A99", "A9A", "AA9", "AA99", "AA9A"]

// Returns the length of the whole postcode that `shape` starts with, if there is one.
fn postcode_size(shape: [u8]) -> Size? {
  for district in district_shapes {
    rest = shape.strip_prefix(district)?.trim_start().strip_prefix("9AA") else continue
    if rest.is_empty() or not is_word_shape(rest[0]) { return shape.size - rest.size }
  }

  none
}

fn email_spellings_in(contact: Str) -> List<Text> {
  text = unicode.nfkc(contact)
  pieces = text.split('@').list()
  var phrases = List<Text>()
  for at in 1..pieces.size {
    (_, user) = unicode.split_suffix_where(pieces[at - 1], is_in_address)
    (domain, _) = unicode.split_prefix_where(pieces[at], is_in_address)
    if not user.is_empty() { phrases.append(spellings_of("{user}@{domain}")) }

    // In "e-bost-awen@example.org" there's no telling where the address starts. Wherever it does,
    // it has the words on either side of the @.
    (_, left) = unicode.split_suffix_where(pieces[at - 1].trim(), words.is_in_word)
    (right, _) = unicode.split_prefix_where(pieces[at].trim(), words.is_in_word)
    if not left.is_empty() { phrases.push(Words("{left}@{right}").letters) }
  }

  phrases
}

fn web_spellings_in(contact: Str) -> List<Text> {
  web_address.parts_in(contact).flat_map(part => match part {
    :host(name) | :handle(name) => spellings_of(name)
    :segment(segment) => [Words(segment).letters]
  })
}

const telling_digits = 6

// Returns every six digits in a row, since there's no telling where one phone number ends and the
// next begins.
fn numbers_in(listed: Str) -> List<Text> {
  var numbers = List<Text>()
  for digits in Words(listed).letters.char_list().split_where(c => not unicode.is_digit(c)) {
    for end in telling_digits..=digits.size {
      numbers.push(Text.from_chars(digits[end - telling_digits..end]))
    }
  }

  numbers
}

// Welsh changes a word's first letter after certain words, as in "gan Degid" and "fy Nhegid".
const mutations: List<(Text, Text)> = [
  ("p", "b"),
  ("p", "mh"),
  ("p", "ph"),
  ("t", "d"),
  ("t", "nh"),
  ("t", "th"),
  ("c", "g"),
  ("c", "ngh"),
  ("c", "ch"),
  ("b", "f"),
  ("b", "m"),
  ("d", "dd"),
  ("d", "n"),
  ("g", ""),
  ("g", "ng"),
  ("m", "f"),
  ("ll", "l"),
  ("rh", "r"),
  ("a", "ha"),
  ("e", "he"),
  ("i", "hi"),
  ("o", "ho"),
  ("u", "hu"),
  ("w", "hw"),
  ("y", "hy"),
]

fn with_mutations(phrases: [Text]) -> List<Text> {
  var forms = Set.of(phrases)
  for phrase in phrases {
    for (plain, mutated) in mutations {
      if phrase.strip_prefix(plain) is some(rest) { forms.add("{mutated}{rest}") }
    }
  }

  forms.keys()
}
