// The one file that a judge prints, where each poem starts a new page under its number.
import bytes { Bytes }
import ./analysis/screening
import ./naming { copy_name, entry_name, name_prefix }
import ./register { Released }

pub const file_name = "booklet.txt"

const page_break = "\n\u{c}"

fn heading(number: Int) -> Text { "{entry_name(number)}\n\n" }

// Anything but plain text could garble the other poems on a printer.
fn body(poem: Released) -> List<u8> {
  if screening.is_plain_text(poem.text) { poem.text } else { referral(poem.number).into_bytes() }
}

fn referral(number: Int) -> Text { "See {copy_name(number)}\n" }

pub fn compose(poems: [Released]) -> List<u8> {
  poems.map(poem => concat([heading(poem.number), body(poem)])).join(page_break)
}

// Every text that has gone into a booklet, by its number. A poem can have what looks like the start
// of another page, so these tell where each one really ends.
pub type Archive { texts: Map<Int, List<Version>> = Map() }

// One of the texts that a poem has had. It's recalled if it may no longer be read under its number,
// though its poem still may.
data Version { text: List<u8>, is_recalled: Bool = false }

pub Archive is Bytes

pub fn Archive.new() -> Archive { Archive {} }

pub fn Archive.add(edit self, poems: [Released]) {
  for poem in poems {
    edit versions = @texts.get_or_insert(poem.number, [])
    versions.retain(version => version.text != poem.text)
    versions.push(Version { text: poem.text })
  }
}

pub fn Archive.unrecalled_texts(self, number: Int) -> List<[u8]> {
  versions = @texts.get(number) else return []
  versions.filter_map(version => if version.is_recalled { none } else { version.text[..] })
}

pub fn Archive.recall(edit self, number: Int, is_unfit: fn([u8]) -> Bool) {
  edit versions = @texts.get(number) else return
  for edit version in versions {
    if not version.is_recalled and is_unfit(version.text) { version.is_recalled = true }
  }
}

// This is room for headings, a judge's notes, and texts that a restored register doesn't have.
const spare_bytes = 64 << 20

// A judge can put anything in a booklet's place, and a larger file isn't read into memory.
pub fn Archive.largest_booklet(self) -> Int {
  var size = spare_bytes
  for _, versions in @texts { size += versions.sum(version => version.text.size) }
  size
}

pub data Page { number: Int, text: List<u8>, is_recalled: Bool }

// A poem that a booklet counts as having, and whether the text that it has is a recalled one.
pub data Mention { number: Int, is_recalled: Bool }

// A booklet has the poems that head its pages. A judge can change anything, so one that they've
// changed also has each of the `issued` numbers that it names anywhere.
pub fn Archive.poems_in(self, contents: [u8], issued: Set<Int>) -> List<Mention> {
  pages = @pages_of(contents)
  on_pages = pages.map(page => Mention { number: page.number, is_recalled: page.is_recalled })
  if @is_as_written(contents, pages) { return on_pages }
  unbroken = without_line_ends(contents)
  on_pages + numbers_named_in(contents, issued).map(number => {
    Mention { number, is_recalled: @has_recalled_text(number, unbroken) }
  })
}

// Where one of a poem's versions was found in a changed booklet.
data Occurrence { start: Int, size: Int, is_recalled: Bool }

// A changed booklet has whichever version comes first after the poem's name. One version can begin
// with another, and then it has the longer.
fn Archive.has_recalled_text(self, number: Int, unbroken: [u8]) -> Bool {
  versions = @texts.get(number) else return false
  if not versions.any(version => version.is_recalled) { return false }
  after_name = unbroken.cut_bytes(entry_name(number)).1 else return false
  found = versions.filter_map(version => {
    text = without_line_ends(version.text)
    start = try after_name.find_bytes(text)
    Occurrence { start, size: text.size, is_recalled: version.is_recalled }
  })

  earliest = found.map(each => each.start).min() else return false
  first = found.filter(each => each.start == earliest)
  longest = first.map(each => each.size).max()

  // Versions that differ only in their line ends can't be told apart, so any one may be there.
  first.filter(each => each.size == longest).all(each => each.is_recalled)
}

fn without_line_ends(text: [u8]) -> List<u8> { text.filter(byte => byte is not '\r' | '\n' | 0) }

fn Archive.is_as_written(self, contents: [u8], pages: [Page]) -> Bool {
  are_known = pages.all(page => {
    @texts.get(page.number)?.any(version => version.text == page.text) == true
      or page.text == referral(page.number)
  })

  are_known
    and pages.map(page => concat([heading(page.number), page.text])).join(page_break) == contents
}

// A name counts whatever is beside it, even a mark that starts with a digit.
fn numbers_named_in(contents: [u8], issued: Set<Int>) -> Set<Int> {
  // Without its zeros, a name in UTF-16 is the same as in UTF-8.
  text = contents.filter(byte => byte != 0)
  highest = issued.keys().max() else return Set()
  var named = Set<Int>(), rest = text[..]
  while rest.cut_bytes(name_prefix) is (_, some(after)) {
    var number = 0
    for byte in after {
      number = 10 * number + (byte.to_digit(10) else break)
      if not 0 < number <= highest { break }
      if issued.has(number) { named.add(number) }
    }

    rest = after
  }

  named
}

// Reads a booklet back. A page that the judge has changed, or that was made since the register
// was backed up, runs to the next heading.
pub fn Archive.pages_of(self, contents: [u8]) -> List<Page> {
  var pages = List<Page>()
  var rest = if cut_heading(contents) is none {
    contents[next_page(contents, 0)..]
  } else {
    contents
  }

  while cut_heading(rest) is some((number, after)) {
    version = @find(number, after)
    end = next_page(after, version?.text.size else 0)
    text = if end == after.size {
      after
    } else {
      after[..end].strip_suffix(page_break) else after[..end]
    }

    pages.push(Page { number, text, is_recalled: version?.is_recalled == true })
    rest = after[end..]
  }

  pages
}

// Returns the longest of this poem's versions that fills the page at the start of `rest`.
fn Archive.find(self, number: Int, rest: [u8]) -> Version? {
  fitting = (try @texts.get(number)).filter(version => {
    rest.strip_prefix(version.text) is some(after)
      and (after.is_empty() or after.starts_with(page_break))
  })

  fitting.max_by(version => version.text.size)
}

// Returns where the next heading that follows a form feed is, or else the end.
fn next_page(contents: [u8], from: Int) -> Int {
  var at = from
  while contents[at..].find(0x0c) is some(distance) {
    at += distance + 1
    if cut_heading(contents[at..]) is not none { return at }
  }

  contents.size
}

const digits = ascii_set("0123456789")

// Returns the number in the heading that `page` starts with, and what follows that.
fn cut_heading(page: [u8]) -> (Int, [u8])? {
  rest = try page.strip_prefix(name_prefix)
  end = rest.skip(0, digits)
  (try rest[..end].to_int(), try rest[end..].strip_prefix("\n\n"))
}
