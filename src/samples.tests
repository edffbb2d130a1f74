// Poems that several modules' tests share.
import random

pub const sea = """
  Mae'r llanw'n dod yn araf dros y traeth,
  a'r gwylanod yn troi uwch ben y cei.
  Ni ddaw y cychod adref gyda'r nos,
  ond erys golau bach yn ffenest tŷ.
  """

// `sea` with two words changed.
pub const sea_revised = """
  Mae'r llanw'n dod yn dawel dros y traeth,
  a'r gwylanod yn troi uwch ben y cei.
  Ni ddaw y llongau adref gyda'r nos,
  ond erys golau bach yn ffenest tŷ.
  """

// Half of `sea`, with a new ending.
pub const sea_rewritten = """
  Mae'r llanw'n dod yn araf dros y traeth,
  a'r gwylanod yn troi uwch ben y cei.
  Cerddaf innau heibio'r hen oleudy gwag
  heb gofio pwy a'i cododd ar y graig.
  """

pub const hill = """
  Mae'r niwl yn drwm ar ochr y mynydd,
  a'r defaid yn swatio dan y wal.
  Daw'r bugail heibio gyda'i gi
  cyn i'r eira gau y bwlch.
  """

// It's longer than a couplet, so two couplets under it are a 60% match.
pub const heading = """
  Eisteddfod Gadeiriol Dyffryn Nantlle 2027
  Adran Llenyddiaeth, agored i bob oed
  Cystadleuaeth rhif 12: Cwpled ar y testun Y Môr
  Ffugenw: Morfran y Glannau
  """

pub const wave = "Daw'r don i dorri'n dawel\nar ro mân dan awyr mêl.\n"
pub const sail = "Hwyl goch ymhell o gychod\nyw'r haf na fyn eto ddod.\n"

// Lines that are unrelated to each other.
pub const tide = "Mae'r llanw'n dod yn araf dros y traeth\n"
pub const mist = "Niwl ar y mynydd, a'r defaid dan y wal\n"
pub const leaves = "Dail yr hydref sy'n disgyn fesul un\n"

// Two drafts of one poem, which starts as `tide`.
pub const siglo = "{tide}a'r cychod bach yn siglo yn y bae\n"
pub const cysgu = "{tide}a'r cychod bach yn cysgu yn y bae\n"

// Returns a poem that's unrelated to those with other numbers.
pub fn verse(number: Int) -> Text { "pennill {number} llinell {number} diwedd {number}\n" }

// Returns 24 lines of words that are drawn from these letters.
pub fn nonsense(alphabet: Str, seed: Int) -> Text {
  letters = alphabet.char_list()
  var rng = random.new(u64.wrap(seed)), poem = ""
  for word in 1..=24 * 6 {
    for _ in 0..5 { poem.push_char(letters[rng.below(letters.size)]) }
    poem.add(if word % 6 == 0 { "\n" } else { " " })
  }

  poem
}

pub table Alphabet | letters: Str {
  latin            | "abcdefghilmnoprstuwy"
  cyrillic         | "абвгдежзиклмнопрстуф"
  hebrew           | "אבגדהוזחטיכלמנסעפצקרשת"
  arabic           | "ابتجحدرزسشصطعفقكلمنهوي"
  devanagari       | "कखगघचछजटडणतथदनपबमयरलवसह"
  thai             | "กขคงจชซดตถทนบปผพมยรลวสห"
  hangul           | "가나다라마바사아자차고노도로모보소오"
  hiragana         | "あいうえおかきくけこさしすせそたちつてと"
}

// All that Unicode says must end a line.
pub table LineBreak   | spelling: Str {
  lf                  | "\n"
  cr                  | "\r"
  cr_lf               | "\r\n"
  vertical_tab        | "\u{b}"
  form_feed           | "\u{c}"
  next_line           | "\u{85}"
  line_separator      | "\u{2028}"
  paragraph_separator | "\u{2029}"
}
