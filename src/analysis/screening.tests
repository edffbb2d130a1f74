import unicode
import ../samples { Alphabet, LineBreak, nonsense }

fn doubts_in(poem: [u8]) -> List<Doubt> {
  entrant = Entrant {
    names: ["Tegid ap Siôn", "Llwyd Łaski", "李白"],
    contacts: [
      "bardd99@example.org",
      "01632 960123",
      "3 Stryd Fawr, Caernarfon, LL55 4UR",
      "https://www.cerddi.example",
    ],
  }

  Screen(entrant).doubts(poem)
}

test "a poem that gives nothing away raises no doubt" {
  poem = each(
    "Y môr yn fawr,\r\n\ta'r nos yn hir.\r\n",
    "\u{feff}Mae'r bore'n sionc, a'r tegidau'n llwydo",
    "Dafydd ap Gwilym, 1350",
    "* * *",
  )
  expect doubts_in(poem) == []
}

test "a name is found however it's written" {
  poem = each(
    "gan Tegid ap Siôn",
    "TEGID",
    "(sion)",
    "Sio\u{302}n's song",
    "tegidapsion2027",
    "T e g i d",
    "Te-\ngid",
    "Teg\u{ad}id",
    "Ｔｅｇｉｄ",
  )
  expect doubts_in(poem) == [:name("Tegid ap Siôn")]
}

test "a name is found after a mutation" {
  expect doubts_in(each("gan Degid", "fy Nhegid", "a Thegid")) == [:name("Tegid ap Siôn")]
  expect doubts_in("i Lwyd") == [:name("Llwyd Łaski")]
}

test "names from other languages are found" {
  expect doubts_in("laski") == [:name("Llwyd Łaski")]
  expect doubts_in("作者李白也") == [:name("李白")]
}

test "in any alphabet, each word of a name is found" (alphabet: Alphabet, seed: u16) {
  text = nonsense(alphabet.letters, seed)
  name = text.lines()[0]
  screen = Screen(Entrant { names: [name], contacts: [] })
  for word in name.split(' ') { expect screen.doubts("Y môr\n{word}\n") == [:name(name)] }
}

test "a name is found with a prefix or an ending, in scripts that join those on" {
  (name, poem) = each(("أحمد", "لأحمد"), ("דוד", "לדוד"), ("민준", "민준이"), ("สมชาย", "โดยสมชาย"))
  expect Screen(Entrant { names: [name], contacts: [] }).doubts(poem) == [:name(name)]
}

test "contact details are found however they're written" {
  expect doubts_in(each("Bardd99@Example.org", "bardd99 at example"))
    == [:contact("bardd99@example.org")]
  expect doubts_in(each("01632960123", "+44 (0)1632 960 123", "ffôn 96-01-23"))
    == [:contact("01632 960123")]
  expect doubts_in(each("3, Stryd Fawr", "yng Nghaernarfon", "ll554ur"))
    == [:contact("3 Stryd Fawr, Caernarfon, LL55 4UR")]
  expect doubts_in("gweler cerddi.example") == [:contact("https://www.cerddi.example")]
}

fn is_held_by(contact: Str, poem: Str) -> Bool {
  not Screen(Entrant { names: [], contacts: [contact] }).doubts(poem).is_empty()
}

test is_held_by {
  "01632 960123 / 07700 900456", "(01632) 9"                    => true
  "01632 960123 / 07700 900456", "123-077"                      => true
  "01632 960123 / 07700 900456", "01632"                        => false
  "01632 960123", "960 a 123"                                   => false
  "960 neu 123", "960123"                                       => false
  "e-bost-awen77@example.org-gwaith", "awen77@example.org"      => true
  "e-bost: awen77 @ example.org", "awen77@example.org"          => true
  "e-bost：awen77＠example.org", "awen77"                       => true
  "e-bost: awen77@example.org", "e-bost"                        => false
  "e-bost: gwen.haf@example.org", "haf"                         => false
  "e-bost: awen77@example.org", "bardd77@example.org"           => false
  "dilynwch fi ar @gwenbardd", "ar y traeth"                    => false
  "insta-@y.prifardd", "@y.prifardd"                            => true
  "lluniau.example/u/bardd_9/https://odlau.example", "@bardd_9" => true
  "instagram@odlau77", "@odlau77"                               => true
  "gwefan: cerddi.example", "gwefan y cerddi"                   => false
  "lluniau.example/in/awen", "in"                               => false
  "Nefyn LL53 6HD", "NefynLL536HD"                              => true
  "Nefyn LL53", "Nefyn"                                         => false
  "Nefyn LL53 6HDX", "Nefyn"                                    => false
  "Nefyn XLL53 6HD", "Nefyn"                                    => false
  "ab12cd@example.org", "example.org"                           => false
  "awen77@example.org/ffôn", "ffôn"                             => false
  "https://example.org:8080/~in/awen", "8080 in"                => false
  "example.org/gl%E2n—ffôn", "glân"                             => true
  "Blwch P.O. 12", "pan bo'r nos"                               => false
}

test "any line break parts two names, or the lines of an address" (gap: LineBreak) {
  expect is_held_by("3 Stryd Fawr{gap.spelling}Nefyn", each("3 Stryd Fawr", "Nefyn"))
  name = "Gwen Tomos{gap.spelling}Awen Llŷn"
  expect Screen(Entrant { names: [name], contacts: [] }).doubts("@awenllynbardd") == [:name(name)]
}

test "what can't be checked as plain text is doubtful" {
  expect doubts_in([0xff, 0xfe, 'Y', 0, ' ', 0]) == [:not_plain_text]
  expect doubts_in(['m', 0xf4, 'r']) == [:not_plain_text]
  expect doubts_in(each("Y\0 \0m\0", "\{\\rtf1 Y môr}", "%PDF-1.4", "\n<HTML>"))
    == [:not_plain_text]
  expect doubts_in(each("", " \n", "\u{feff}")) == [:blank]
}

test "a signature is found whatever is around it" (before: List<u8>, after: List<u8>) {
  expect doubts_in(concat([before, "\nSiôn\n", after])).has(:name("Tegid ap Siôn"))
}

// Returns all that Unicode doesn't class as a letter, a digit, a mark, a space or a control, and
// the small raised letters and those that serve as signs.
fn all_symbols() -> List<Char> {
  var symbols: List<Char> = ['ª', 'º', 'µ', 'ℓ', 'ℹ', '\u{2126}']
  for code in 0..0x20000 {
    c = Char.of(u32(code)) else continue
    class = unicode.category(c).label
    if class[0] is 'S' | 'P' or class is "No" | "Nl" | "Lm" { symbols.push(c) }
  }

  symbols
}

test "no symbol hides a detail that it's beside, in the poem or in the list" {
  plain = Screen(Entrant { names: ["Gwen Tomos"], contacts: ["awen77"] })
  for symbol in all_symbols() {
    for poem in ["Gwen{symbol}", "{symbol}Gwen", "ygwen{symbol}tomosbardd"] {
      expect plain.doubts(poem) == [:name("Gwen Tomos")]
    }

    expect plain.doubts("{symbol}awen77{symbol}") == [:contact("awen77")]
    (name, contact) = ("{symbol}Gwen{symbol}", "Nefyn{symbol}")
    expect Screen(Entrant { names: [name], contacts: [contact] }).doubts("Gwen, Nefyn")
      == [:name(name), :contact(contact)]
  }
}

test "a name that's spelled in symbols is found" {
  poem = each("Ⓣⓔⓖⓘⓓ", "ᵀᵉᵍⁱᵈ", "Teg\u{2170}d", "℡ Ⓣⓔⓖⓘⓓ™")
  expect doubts_in(poem) == [:name("Tegid ap Siôn")]
  expect doubts_in("tegidau™") == []
}

test "any name with a letter in it is found" (name: Text, contact: Text) {
  listed = "{name}x"
  screen = Screen(Entrant { names: [listed], contacts: [contact] })
  expect screen.doubts("Y môr\n{listed}\n").has(:name(listed))
}

// A secretary copies details as the poet gave them, so a cell can have several in any layout.
type Detail = phone(area: u16, local: u32) | email(User) | site(Site) | remark(Remark)

table User | spelling: Str {
  plain    | "awen77"
  dotted   | "Odlau.Llŷn"
  tagged   | "y_bardd+cerddi"
  hyphened | "o'r-bala"
}

table Site      | spelling: Str                    | signature: Str {
  bare          | "cerddi.example"                 | "www.cerddi.example"
  full          | "https://www.odlau-mân.example/" | "odlau-mân.example"
  profile       | "lluniau.example/u/bardd_9"      | "@bardd_9"
  handle        | "@trydar"                        | "trydar"
  dotted_handle | "@y.prifardd"                    | "@y.prifardd"
}

table Remark | spelling: Str {
  label      | "e-bost"
  name       | "Gwen Tomos"
  address    | "3 Stryd Fawr, LL55 4UR"
}

// What comes after a detail.
table Gap  | spelling: Str {
  space    | " "
  no_break | "\u{a0}"
  line     | "\n"
  comma    | ","
  slash    | "/"
  colon    | ":"
  dash     | "—"
  sentence | ". "
  opening  | " <"
  closing  | ")"
  quote    | " '"
  word     | " neu "
}

type Cell = List<(Detail, Gap)> where it.size <= 5

fn Detail.spelling(self) -> Text {
  match self {
    :phone(area, local) => "(0{area}) {Int(local).zero_pad(6)}"
    :email(user) => "{user.spelling}@example.org"
    :site(site) => site.spelling
    :remark(remark) => remark.spelling
  }
}

fn spell_cell(cell: Cell) -> Text {
  cell.map(((detail, gap)) => "{detail.spelling()}{gap.spelling}").join("")
}

// Returns the ways in which a poet might sign with this.
fn Detail.signatures(self) -> List<Text> {
  match self {
    :phone(_, _) => {
      digits = Text.from_chars(@spelling().char_list().filter(c => c.is_digit()))
      [@spelling(), digits]
        + List.filled_by(digits.size - 5, at => { "{digits[at..at + 3]}-{digits[at + 3..at + 6]}" })
    }
    :email(user) => [@spelling(), user.spelling]
    :site(site) => [site.spelling, site.signature]
    :remark(_) => []
  }
}

test "every number, handle and address in a contact is found, in any layout" (cell: Cell) {
  contact = spell_cell(cell)
  screen = Screen(Entrant { names: [], contacts: [contact] })
  for signature in cell.flat_map(((detail, _)) => detail.signatures()) {
    expect screen.doubts("Y môr\n{signature}\n") == [:contact(contact)]
  }

  // What follows a postcode can be a line of its own.
  link = if cell.has((:remark(:address), :word)) { "a" } else { "neu" }
  expect screen.doubts("Y môr {link}'r mynydd\n1 Mawrth 2027, example.org\n") == []
}

table Origin | spelling: Str {
  bare       | "example.org"
  bare_port  | "www.example.org:8080"
  bare_ipv4  | "192.0.2.1"
  secure     | "HTTPS://example.org"
  with_port  | "http://example.org:8080"
  with_login | "ftp://gwestai:x@example.org"
  one_word   | "http://localhost"
  ipv6       | "https://[2001:db8::1]:8080"
}

// A part of a path as it's listed, and as a poet might sign with it.
table Segment | spelling: Str              | signature: Str {
  plain       | "barddllyn"                | "barddllyn"
  escaped     | "si%C3%B4n"                | "Siôn"
  as_escaped  | "ll%c5%b7r"                | "ll%c5%b7r"
  spaced      | "eos%20nefyn"              | "Eos Nefyn"
  all_escaped | "%D0%98%D0%B2%D0%B0%D0%BD" | "Иван"
  latin1      | "gl%E2n"                   | "glân"
  stray_sign  | "100%t%C3%A2n"             | "100% tân"
  with_symbol | "awen%E2%84%A2"            | "awen"
  bracketed   | "hafod_(wen)"              | "Hafod Wen"
}

// A part may start with any of these. They're all that an address can have, and one that it can't.
const address_marks = "~!$&'()*+,;=:@-._🌊"

type Segments = List<(Segment, u8?)> where 1 <= it.size <= 4

test "each part of a path is found, whatever else the address has" (
  origin: Origin,
  segments: Segments,
  before: (Remark, Gap)?,
  after: (Gap, Cell),
) {
  marks = address_marks.char_list()
  path = segments.map(((segment, mark)) => {
    "/{mark.map(at => "{marks[Int(at) % marks.size]}") else ""}{segment.spelling}"
  })

  label = before.map(((remark, gap)) => remark.spelling + gap.spelling) else ""
  tail = each("", "/", "?iaith=cymraeg", "#brig")
  contact = "{label}{origin.spelling}{path.join("")}{tail}{after.0.spelling}{spell_cell(after.1)}"
  for (segment, _) in segments { expect is_held_by(contact, "Y môr\n{segment.signature}\n") }

  // The rest of an address says nothing about the poet.
  expect not is_held_by("{origin.spelling}{path.join("")}{tail}", "iaith, cymraeg, brig")
}

test "a label doesn't hide what follows it" (remark: Remark, before: Cell, after: Cell) {
  label = each("cyfeiriad: ", "Ffugenw:", "Tŷ haf ：")
  contact = "{spell_cell(before)},{label}{remark.spelling},{spell_cell(after)}"
  expect remark.spelling.split(',').all(line => is_held_by(contact, line))
}

test "a postcode is read as if it had commas around it" (before: Gap, after: Gap, rest: Cell) {
  district = each("M1", "M60", "CR2", "LL53", "W1A", "ec1a", "ＬＬ５３")
  for postcode in ["", " ", "  ", "\u{a0}", "-"].map(space => "{district}{space}6Hd") {
    contact = "Tŷ Gwyn, Nefyn{before.spelling}{postcode}{after.spelling}Cymru,{spell_cell(rest)}"
    with_commas = contact.replace(postcode, ",{postcode},")
    expect is_held_by(contact, "{district} 6HD") and not is_held_by(contact, district)
    for poem in ["Nefyn", "Cymru", "Gwyn", "Nefyn neu", "6HD"] {
      expect is_held_by(contact, poem) == is_held_by(with_commas, poem)
    }
  }
}

test "a number, handle or address that's listed among the names is found" (cell: Cell) {
  name = "Gwen Tomos {spell_cell(cell)}"
  screen = Screen(Entrant { names: [name], contacts: [] })
  for signature in cell.flat_map(((detail, _)) => detail.signatures()) {
    expect screen.doubts("Y môr\n{signature}\n") == [:name(name)]
  }
}

table Listing   | spelling: Str {
  alone         | "Siân Parry-Jones"
  surname_first | "Parry-Jones, Siân"
  with_pen_name | "Siân Parry-Jones (Awen Llŷn)"
  after_slash   | "Awen Llŷn / Siân Parry-Jones"
  after_comma   | "Awen Llŷn, Siân Parry-Jones"
}

table Run    | spelling: Str {
  plain      | "sianparryjones"
  capitals   | "SIÂNPARRYJONES"
  decomposed | "Sia\u{302}nParryJones"
  hyphened   | "sianparry-jones"
}

test "a whole name is found in any word" (listing: Listing, run: Run, before: Text, after: Text) {
  screen = Screen(Entrant { names: [listing.spelling], contacts: [] })
  for (left, right) in [("", "bardd"), ("cerddi", ""), ("y", "x")] {
    poem = "{before}{left}{run.spelling}{right}{after}"
    expect screen.doubts(poem).has(:name(listing.spelling))
  }
}

// `signed` has the forms that it could take in a handle.
table Forename | spelling: Str | signed: Str {
  gwen         | "Gwen"        | "gwen wen ngwen"
  tegid        | "Tegid"       | "tegid degid nhegid thegid"
  llyr         | "Llŷr"        | "llyr lyr"
  elin         | "Elin"        | "elin helin"
  hyphened     | "Mari-Ann"    | "mariann fariann"
}

table Surname | spelling: Str | signed: Str {
  plain       | "Tomos"       | "tomos"
  patronymic  | "ap Siôn"     | "sion"
  hyphened    | "Parry-Jones" | "parryjones jones"
  irish       | "O'Brien"     | "obrien brien"
}

test "a name's first and last words are found in any word, mutated or not" (
  forename: Forename,
  surname: Surname,
) {
  middle = each("", "Haf ", "H. ", "Haf Non ")
  given = "{forename.spelling} {middle}"
  name = each(
    "{given}{surname.spelling}",
    "R.S. {given}{surname.spelling} B.A.",
    "{surname.spelling}, {given}",
    "Awen Eryri ({given}{surname.spelling})",
  )

  screen = Screen(Entrant { names: [name], contacts: [] })
  endings = surname.signed.words().map(word => copy word)
    + (if name.starts_with("R.S.") { [] } else { [Words(middle + surname.spelling).letters] })
  for start in forename.signed.words() {
    for ending in endings {
      expect screen.doubts("cerddi{start}{ending}bardd") == [:name(name)]
    }

    // After a comma, "Mari-Ann" is a name of two words in itself.
    is_whole = name.ends_with(", Mari-Ann ") or name.ends_with(", Mari-Ann H. ")
    expect screen.doubts("cerddi{start}bardd").is_empty() != is_whole
  }
}

test "a part of a name isn't found in a longer word, nor a name that spans two of them" {
  screen = Screen(Entrant { names: ["Gwen Tomos", "Haf", "Non, Llŷn"], contacts: [] })
  poem = each("gwenyn", "hafan", "canon", "olentomos", "Ogwen tomosaidd", "Ogwen\ntomosaidd")
  expect screen.doubts(poem) == []
}

test "an initial counts toward a whole name, but initials alone aren't one" {
  screen = Screen(Entrant { names: ["G. Tomos, B.A.", "E. N."], contacts: [] })
  expect screen.doubts("@gtomosbardd") == [:name("G. Tomos, B.A.")]
  expect screen.doubts(each("Aderyn bach heno", "tomosaidd")) == []
}

table Joint  | spelling: Str {
  nothing    | ""
  space      | " "
  hyphen     | "-"
  apostrophe | "’"
}

const name_words: List<Text> = ["Anna", "Mair", "van", "der", "O", "Brien"]

test "spacing and punctuation don't hide a part of a name" (listed: [Joint; 6], signed: Joint) {
  var name = ""
  for at, word in name_words {
    name.add(word + (if listed[at] is :nothing { " " } else { listed[at].spelling }))
  }

  screen = Screen(Entrant { names: [name], contacts: [] })
  for first in 0..name_words.size {
    for second in 0..name_words.size {
      if first == second { continue }
      stretch = name_words[min(first, second)..=max(first, second)]
      for part in [[name_words[first], name_words[second]].join("|"), stretch.join("|")] {
        // A part is held with any joints if it's held with spaces.
        expect screen.doubts(part.replace("|", signed.spelling))
          == screen.doubts(part.replace("|", " "))
      }
    }
  }
}

test "a long note among the names is no trouble" {
  name = "Gwen Tomos {nonsense("abcdefg", 1).repeat(20)}"
  expect Screen(Entrant { names: [name], contacts: [] }).doubts("TomosGwen") == [:name(name)]
}

test "each part of a name in Chinese characters is found" {
  screen = Screen(Entrant { names: ["山田 太郎"], contacts: [] })
  expect screen.doubts(each("山田", "作者太郎也")) == [:name("山田 太郎")]
}
