// Reduces a text to its words, so that case, accents, spacing and punctuation make no difference.
//
// Any edit here changes `bulk.edition`, so every bulky file is screened and compared again.
import text_search
import unicode

// `letters` is all of the words run together, and `edges` has the offsets at which they start and
// end, in order. `seams` has those too, and each place where one may start without a space.
pub type Words { pub readonly letters: Text, edges: List<Size>, seams: List<Size> }

type Kind =
  | letter
  | digit
  | caseless   // of a script such as Arabic or Thai, which may join one word to another
  | ideograph  // a word in itself
  | separator
  | invisible  // an accent, a soft hyphen or the like, which doesn't end a word

fn kind_of(c: Char) -> Kind {
  if c is 'a'..='z' { return :letter }
  if c is '0'..='9' { return :digit }
  if Int(c) < 128 { return :separator }
  if unicode.is_default_ignorable(c) { return :invisible }
  match unicode.category(c) {
    :lowercase_letter | :uppercase_letter | :titlecase_letter => :letter
    :decimal_number => :digit
    :other_letter => if unicode.script(c) is :han { :ideograph } else { :caseless }
    :nonspacing_mark | :spacing_mark | :enclosing_mark => :invisible
    else => :separator
  }
}

pub fn is_in_word(c: Char) -> Bool { kind_of(c.lower_ascii()) is not :separator }

pub fn is_line_break(c: Char) -> Bool { c is '\n'..='\r' | '\u{85}' | '\u{2028}' | '\u{2029}' }

// A symbol such as ™ is read as letters, which join the word beside it. Returns the text, and then
// the text without such symbols if it has any. Those that stand for one letter may spell a name, as
// in Ⓖⓦⓔⓝ™, so there's also a reading that keeps just them.
pub fn readings(text: Str) -> List<Text> {
  var found: List<Text> = [text]
  if not text.chars.any(c => letters_in_symbol(c) > 0) { return found }
  for most_kept in 0..=1 {
    chars = text.chars.map(c => if letters_in_symbol(c) > most_kept { '*' } else { c })
    found.push_unique(Text.from_chars(chars))
  }

  found
}

inline fn letters_in_symbol(c: Char) -> Int {
  if Int(c) < 128 { return 0 }

  // Unicode classes these signs, and many of its "letterlike symbols", as letters.
  is_sign = c is 'ª' | 'º' | 'µ' | '\u{2100}'..='\u{214f}'
  if is_in_word(c) and not is_sign { return 0 }
  Words("{c}").letters.char_count()
}

pub fn Words.new(text: Str) -> Words {
  var letters = "", edges = List<Size>(), seams = List<Size>(), previous = Kind.separator
  for c in text_search.fold(unicode.nfkd(text)).chars {
    kind = kind_of(c)
    if kind is :invisible { continue }
    if kind is not :separator {
      if kind != previous or kind is :ideograph { edges.push(letters.size) }
      if kind != previous or kind is :ideograph | :caseless { seams.push(letters.size) }
      letters.push_char(c)
    }

    previous = kind
  }

  edges.push(letters.size)
  seams.push(letters.size)
  Words { letters, edges, seams }
}

// Returns each run of `length` words in a row, with nothing between them.
pub fn Words.runs(self, length: Size) -> List<Text> {
  var runs = List<Text>()
  for end in length..@edges.size { runs.push(@letters[@edges[end - length]..@edges[end]]) }
  runs
}

// Returns whether some whole words in a row spell `letters`.
pub fn Words.spell(self, letters: Str) -> Bool {
  // Nearly every search ends with the first test, which is the quick one.
  if letters.is_empty() or not @letters.contains(letters) { return false }
  @seams.any(start => @letters[start..].starts_with(letters) and @is_seam(start + letters.size))
}

fn Words.is_seam(self, offset: Int) -> Bool {
  @seams.get(@seams.partition_point(seam => seam < offset)) == offset
}

expect Words("Mae'r DŴR  yn-oer, 2x").runs(1) == ["mae", "r", "dwr", "yn", "oer", "2", "x"]
expect Words("un dau tri").runs(2) == ["undau", "dautri"]
expect Words("... ").runs(1).is_empty()
expect Words("a Gwen Tomos").spell("gwentomos")
expect not Words("gwenyn, awen").spell("gwen")
