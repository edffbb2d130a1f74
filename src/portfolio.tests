import ./analysis/screening { Entrant, Screen }
import ./findings { Findings }
import ./samples { heading, hill, sail, sea, sea_revised, sea_rewritten, verse, wave }

const signed = "{sea}\nGwen"

fn gwen() -> Screen { Screen(Entrant { names: ["Gwen Tomos"], contacts: [] }) }

// Adds .txt to each name.
fn Portfolio.see(edit self, files: [(Str, Str)], unread: [Text] = []) {
  uploads = files.map(((name, text)) => Upload { file: "{name}.txt", text: copy text.bytes })
  @take_in(uploads, unread.map(name => "{name}.txt"), gwen())
}

fn with_files(files: [(Str, Str)]) -> Portfolio {
  var portfolio = Portfolio()
  portfolio.see(files)
  portfolio
}

fn Portfolio.texts(self) -> List<Text> {
  @entries.map(entry => if entry.is_withdrawn {
    "withdrawn"
  } else {
    entry.current.text.utf8_lossy()
  })
}

test "a different poem is a second entry, and a copy isn't" {
  portfolio = with_files([("a", sea), ("b", hill), ("a copy", sea)])
  expect portfolio.texts() == [sea, hill] and portfolio.held.is_empty()
}

test "a revision replaces its poem, whatever its file is called" {
  var portfolio = with_files([("a", sea), ("b", hill)])
  match each(0..3) {
    0 => portfolio.see([("b", hill), ("a", sea_revised)])
    1 => portfolio.see([("b", hill), ("a2", sea_revised)])
    else => portfolio.see([("a", sea), ("b", hill), ("a2", sea_revised)])
  }

  expect portfolio.texts() == [sea_revised, hill]
}

test "a heavy rewrite is a revision under the same name, and is held under another" {
  var portfolio = with_files([("a", sea)])
  portfolio.see([("a", sea), ("b", sea_rewritten)])
  expect portfolio.texts() == [sea] and portfolio.held.map(held => held.resembles) == [[0]]
  portfolio.see([("a", sea_rewritten)])
  expect portfolio.texts() == [sea_rewritten] and portfolio.held.is_empty()
}

test "a different poem that overwrites an entry is held" {
  var portfolio = with_files([("a", sea)])
  portfolio.see([("a", hill)])
  expect portfolio.texts() == [sea] and portfolio.held.map(held => held.resembles) == [[0]]
}

test "the name of a withdrawn or renamed entry is free for a new one" {
  var portfolio = with_files([("a", sea)])
  if each(true, false) {
    portfolio.see([])
    portfolio.see([("a", hill)])
    expect portfolio.texts() == ["withdrawn", hill]
  } else {
    portfolio.see([("old", sea), ("a", hill)])
    expect portfolio.texts() == [sea, hill]
  }
}

test "swapping two files' names changes nothing" {
  var portfolio = with_files([("a", sea), ("b", hill)])
  portfolio.see([("a", hill), ("b", sea)])
  expect portfolio.texts() == [sea, hill] and portfolio.entries[0].current.file == "b.txt"
}

test "renaming or touching an earlier draft doesn't bring it back" {
  var portfolio = with_files([("a", sea), ("a2", sea_revised)])
  portfolio.see([("a2", sea_revised), ("old", sea)])
  expect portfolio.texts() == [sea_revised]
}

test "an entry is withdrawn when its last draft is removed" {
  var portfolio = with_files([("a", sea), ("a2", sea_revised)])
  portfolio.see([("a", sea)])
  expect portfolio.texts() == [sea]
  portfolio.see([])
  expect portfolio.texts() == ["withdrawn"]
}

test "a withdrawn poem that comes back is the same entry" {
  var portfolio = with_files([("a", sea)])
  portfolio.see([])
  text = each(sea, sea_revised)
  portfolio.see([("b", text)])
  expect portfolio.texts() == [text]
}

test "a doubtful poem is held until it's mended" {
  var portfolio = with_files([("a", signed)])
  expect portfolio.texts().is_empty() and portfolio.held[0].doubts == [:name("Gwen Tomos")]
  portfolio.see([("a", sea)])
  expect portfolio.texts() == [sea] and portfolio.held.is_empty()
}

test "the accepted text stands while its file is held or unreadable" {
  var portfolio = with_files([("a", sea)])
  portfolio.see([("a", signed)])
  expect portfolio.texts() == [sea] and portfolio.held.size == 1
  portfolio.see([], unread: ["a"])
  expect portfolio.texts() == [sea] and portfolio.held.is_empty()
}

test "the accepted text stands while the held text is there under any name" {
  text = each(signed, hill)
  var portfolio = with_files([("a", sea)])
  portfolio.see([("a", text)])
  code = portfolio.held[0].code("gwen")
  for names in [["a", "b"], ["b", "c"], ["d", "d2"]] {
    portfolio.see([(names[0], text), (names[1], text)])
    expect portfolio.texts() == [sea] and portfolio.held.all(held => held.code("gwen") == code)
  }

  portfolio.see([])
  expect portfolio.texts() == ["withdrawn"]
}

test "changing or removing a renamed held file does what it would under its old name" {
  var portfolio = with_files([("a", sea)])
  portfolio.see([("a", signed)])
  portfolio.see([("b", signed), ("a", verse(1))])
  expect portfolio.texts() == [sea, verse(1)]
  (text, judged) = each((sea_rewritten, sea_rewritten), (hill, sea), ("", "withdrawn"))
  portfolio.see(if text == "" { [("a", verse(1))] } else { [("a", verse(1)), ("b", text)] })
  expect portfolio.texts() == [judged, verse(1)]
}

test "a poet can put a copy of the held text aside, go on working, and remove either" {
  var portfolio = with_files([("a", sea)])
  portfolio.see([("a", signed)])
  files: [(Str, Str)] = [("copy", signed), ("a", "{sea_revised}\nGwen")]
  for seen in [files, files, each(files[..1], files[1..])] {
    portfolio.see(seen)
    expect portfolio.texts() == [sea]
  }
}

test "a second poem that overwrote the first is free once the first is back" {
  var portfolio = with_files([("a", sea)])
  portfolio.see([("a", hill)])
  if each(true, false) { portfolio.see([("b", hill)]) }
  portfolio.see([("b", hill), ("a", sea)])
  expect portfolio.texts() == [sea, hill] and portfolio.held.is_empty()
}

test "a held revision that was never read under the old name doesn't keep the poem in" {
  var portfolio = with_files([("a", sea)])
  if each(true, false) { portfolio.see([("a", sea), ("b", signed)]) }
  if each(true, false) { portfolio.see([("a", "{sea_revised}\nGwen")]) }
  portfolio.see([("b", signed)])
  expect portfolio.texts() == ["withdrawn"] and portfolio.held.size == 1
}

test "an approval covers one text, and only the doubts that were raised" {
  var portfolio = with_files([("a", signed)])
  portfolio.approve(copy portfolio.held[0], none)
  portfolio.see([("a", signed)])
  expect portfolio.texts() == [signed] and portfolio.is_cleared(signed, gwen())
  expect not portfolio.is_cleared("{signed} Tomos", gwen())

  wider = Screen(Entrant { names: ["Gwen Tomos"], contacts: ["Y Cei"] })
  expect portfolio.questions(wider).map(held => held.doubts) == [[:contact("Y Cei")]]
  expect portfolio.approve(portfolio.questions(wider)[0], :new_entry) fails :already_sorted
  portfolio.approve(portfolio.questions(wider)[0], none)
  expect portfolio.is_cleared(signed, wider)
}

// A search for two texts with one code takes about the square root of the number of codes.
test "there are too many codes for a poet to find two texts that share one" (poem: List<u8>) {
  codes = List.filled_by(64, variant => {
    digest = digest_of(concat([poem, "{variant}"]))
    Held { file: "a", digest, arrival: 1, doubts: [:name("Gwen Tomos")] }.code("gwen")
  })

  varied_digits = List.filled_by(codes[0].size, at => Set.of(codes.map(code => code[at])).size)
  expect varied_digits.count(values => values > 8) >= 32
}

test "a draft that's approved late doesn't displace a later one" {
  var portfolio = with_files([("a", signed), ("a2", sea_revised)])
  portfolio.approve(copy portfolio.held[0], none)
  portfolio.see([("a", signed), ("a2", sea_revised)])
  expect portfolio.texts() == [sea_revised] and portfolio.held.is_empty()
}

test "the secretary rules on a text that may be a revision" {
  files: [(Str, Str)] = [("a", sea), ("b", sea_rewritten)]
  var portfolio = with_files(files)
  held = copy portfolio.held[0]
  expect portfolio.approve(held, none) fails :needs_ruling
  expect portfolio.approve(held, :revises(1)) fails :no_such_entry

  is_new = each(true, false)
  portfolio.approve(held, if is_new { :new_entry } else { :revises(0) })
  portfolio.see(files)
  expect portfolio.texts().size == (if is_new { 2 } else { 1 })
  expect portfolio.texts().last() == sea_rewritten and portfolio.rulings.is_empty()
}

test "a held text takes a ruling, though a copy of it was accepted in the same round" {
  var portfolio = with_files([("a", hill)])
  portfolio.see([("a", sea), ("b", sea)])
  portfolio.approve(copy portfolio.held[0], :new_entry)
  portfolio.see([("a", sea), ("b", sea)])
  expect portfolio.texts() == ["withdrawn", sea] and portfolio.held.is_empty()
}

const headed_wave = "{heading}\n\n{wave}"
const headed_sail = "{heading}\n\n{sail}"

test "a heading still counts when a file is overwritten" {
  var portfolio = with_files([("a", headed_wave)])
  portfolio.see([("a", headed_sail)])
  expect portfolio.texts() == [headed_sail] and portfolio.held.is_empty()
}

test "drafts that were accepted aren't compared again" {
  files: [(Str, Str)] = [("a", headed_wave), ("b", headed_sail)]
  var portfolio = with_files(files)
  portfolio.approve(copy portfolio.held[0], :revises(0))
  for _ in 0..2 { portfolio.see(files) }
  expect portfolio.texts() == [headed_sail] and portfolio.held.is_empty()
}

test "of two entries under one heading, a new draft revises its own" {
  var portfolio = with_files([("a", headed_wave), ("b", headed_sail)])
  portfolio.approve(copy portfolio.held[0], :new_entry)
  mended = headed_sail.replace("goch", "las")
  portfolio.see([("a", headed_wave), ("b", headed_sail), ("c", mended)])
  expect portfolio.texts() == [headed_wave, mended] and portfolio.held.is_empty()
}

test "a new poem doesn't replace another by matching its unfinished draft" {
  unfinished = "{heading}\n\n{each("", "Y Môr", wave.lines()[0])}"
  var portfolio = with_files([("form", unfinished), ("a", headed_wave)])
  expect portfolio.texts() == [headed_wave]
  portfolio.see([("form", unfinished), ("a", headed_wave), ("b", headed_sail)])
  expect portfolio.texts() == [headed_wave] and portfolio.held.map(held => held.resembles) == [[0]]
}

test "a new file that matches an earlier draft's own lines is a revision" {
  var portfolio = with_files([("a", headed_wave), ("b", headed_sail)])
  portfolio.approve(copy portfolio.held[0], :revises(0))
  mended = headed_wave.replace("mêl", "fêl")
  portfolio.see([("a", headed_wave), ("b", headed_sail), ("c", mended)])
  expect portfolio.texts() == [mended] and portfolio.held.is_empty()
}

// The numbers of lines in the paragraphs that a poet puts above and below each poem.
data Frame { above: Paragraphs, below: Paragraphs }
type Paragraphs = List<LineCount> where it.size <= 2
type LineCount = Int where 1 <= it <= 12

// A poem, and how its file was saved.
data Sheet { lines: PoemLines, is_double_spaced: Bool, style: Style }
type PoemLines = Int where 2 <= it <= 5

table Style | start: Str | line_end: Str | blank_line: Str {
  unix      | ""         | "\n"          | "\n"
  windows   | "\u{feff}" | "\r\n"        | "\r\n"
  old_mac   | ""         | "\r"          | "\r"
  padded    | "\n"       | " \n"         | "\t\u{a0}\n\n"
}

fn verses(first: Int, count: Size) -> Text {
  List.filled_by(count, at => verse(first + at)).join("")
}

// Poems with different numbers have no line in common.
fn Frame.around(self, sheet: Sheet, number: Int, unwritten: Size = 0) -> Text {
  poem = verses(1000 * number, sheet.lines - unwritten)
  paragraphs = List.filled_by(@above.size, at => verses(100 + 20 * at, @above[at]))
    + [if sheet.is_double_spaced { poem.replace("\n", "\n|") } else { poem }]
    + List.filled_by(@below.size, at => verses(200 + 20 * at, @below[at]))
  style = sheet.style
  style.start + paragraphs.join("|").replace("\n", style.line_end).replace("|", style.blank_line)
}

test "no heading or footer lets a new poem replace another" (frame: Frame, a: Sheet, b: Sheet) {
  first = frame.around(a, 1)
  second = frame.around(b, 2)
  var portfolio = with_files([("a", first)])
  portfolio.see([("a", first), ("b", second)])
  expect (portfolio.texts(), portfolio.held.map(held => held.resembles))
    == if portfolio.held.is_empty() { ([first, second], []) } else { ([first], [[0]]) }
}

test "no heading or footer lets a new poem replace another through an earlier draft" (
  frame: Frame,
  a: Sheet,
  b: Sheet,
) {
  first = frame.around(a, 1)
  second = frame.around(b, 2)
  for unwritten in 1..=a.lines {
    files: [(Str, Str)] = [("draft", frame.around(a, 1, unwritten)), ("a", first), ("b", second)]
    var portfolio = with_files(files[..2])
    was_entered = portfolio.texts().has(first)
    portfolio.see(files)
    expect portfolio.texts().has(first) == was_entered
  }
}

test "no heading or footer keeps a mended word from being a revision" (
  frame: Frame,
  a: Sheet,
  b: Style,
) {
  first = frame.around(a, 1)
  mended = frame.around(Sheet { ..a, style: b }, 1).replace("llinell 1000", "cwpled 1000")
  expect with_files([("a", first), ("b", mended)]).texts() == [mended]
}

// Each draft of a poem moves on by a line, so its first and its last may have nothing in common.
data Sending { is_second_poem: Bool, is_signed: Bool }
type History = List<Sending> where it.size <= 12

fn Portfolio.see_all(edit self, files: [(Text, Text)]) {
  @see(files.map(((file, text)) => (file[..], text[..])))
}

// Returns what's judged once the secretary has let every held text through.
fn Portfolio.approve_all(edit self, files: [(Text, Text)]) -> List<Text> {
  for held in copy @held {
    @approve(held, held.resembles.first().map(position => Kinship.revises(position)))
  }

  @see_all(files)
  @texts()
}

test "files that go away and come back change nothing" (history: History) {
  var stayed = Portfolio(), files = List<(Text, Text)>(), next_lines = [0, 1000]
  for sending in history {
    edit line = next_lines[if sending.is_second_poem { 1 } else { 0 }]
    line += 1
    files.push(("{line}", verses(line, 4) + (if sending.is_signed { "Gwen" } else { "" })))
    stayed.see_all(files)
  }

  // A held text is compared again in each round, so the two get the same number of those.
  var returned = copy stayed
  stayed.see_all(files)
  returned.see([])
  expect returned.texts().all(text => text == "withdrawn")
  returned.see_all(files)
  expect returned.texts() == stayed.texts()
  expect returned.held.map(held => held.file) == stayed.held.map(held => held.file)
  expect returned.approve_all(files) == stayed.approve_all(files)
}

test "of drafts that come back together, the one that was modified last is judged" {
  var portfolio = with_files([("a", sea), ("b", sea_revised)])
  left: [(Str, Str)] = each([], [("a", sea)], [("b", sea_revised)])
  portfolio.see(left)
  portfolio.see([])
  (older, newer) = each((sea, sea_revised), (sea_revised, sea))
  portfolio.see([("c", older), ("d", newer), ("copy", older)])
  expect portfolio.texts() == [newer] and portfolio.entries[0].earlier.size == 1
}

table Ending | spelling: Str | is_txt: Bool {
  lower      | ".txt"        | true
  upper      | ".TXT"        | true
  mixed      | ".log.tXt"    | true
  bare       | ""            | false
  dotless    | "txt"         | false
  backup     | ".txt.bak"    | false
  spaced     | ".txt "       | false
}

// What's in the folder in one round, and which poem the secretary then approves if it's held.
data Visit { files: Files, approved: PoemNumber? }
type Files = List<(PoemNumber, Ending)> where it.size <= 4
type PoemNumber = Int where 1 <= it <= 3

test "a text is entered once it has been named .txt or approved" (visits: List<Visit>) {
  var portfolio = Portfolio(), admitted = Set<Int>()
  for visit in visits {
    uploads = visit.files.map(((poem, ending)) => {
      Upload { file: "{poem}{ending.spelling}", text: verse(poem).into_bytes() }
    })

    portfolio.take_in(uploads, [], gwen())
    for (poem, ending) in visit.files {
      if ending.is_txt { admitted.add(poem) }
    }

    for poem in 1..=3 {
      is_there = visit.files.any(file => file.0 == poem)
      held = copy portfolio.held.first_where(each => each.digest == digest_of(verse(poem)))
      expect portfolio.texts().has(verse(poem)) == (is_there and admitted.has(poem))
      expect (held is not none) == (is_there and not admitted.has(poem))
      if visit.approved == poem and held is some(question) {
        portfolio.approve(question, none)
        admitted.add(poem)
      }
    }
  }
}

const noon = Moment.from_seconds(1_803_902_400)

fn closed_with(files: [(Str, Str)]) -> Portfolio {
  var portfolio = with_files(files)
  portfolio.close(noon)
  portfolio
}

fn Portfolio.late_files(self) -> List<Text> {
  @held.filter(held => held.missed_close is not none).map(held => held.file.trim_suffix(".txt"))
}

fn Portfolio.let_in(edit self, text: Str, ruling: Kinship? = none) {
  held = @questions(gwen()).first_where(each => each.digest == digest_of(text))
  @approve(copy held else panic("it isn't held"), ruling)
}

// Each is a revision of `sea`, and of the others.
fn sea_draft(number: Int) -> Text { "{sea}\n{number}" }

test "a late poem or revision is held until it's approved" {
  var portfolio = closed_with([("a", sea)])
  files: [(Str, Str)] =
    each([("a", sea_revised), ("c", hill)], [("a", sea), ("b", sea_revised), ("c", hill)])

  for _ in 0..2 { portfolio.see(files) }
  expect portfolio.texts() == [sea] and portfolio.late_files().size == 2
  portfolio.let_in(sea_revised)
  portfolio.see(files)
  expect portfolio.texts() == [sea_revised] and portfolio.late_files() == ["c"]
  portfolio.let_in(hill)
  portfolio.see(files)
  expect portfolio.texts() == [sea_revised, hill] and portfolio.held.is_empty()
}

test "a late text that may be a revision still needs a ruling" {
  files: [(Str, Str)] = [("a", sea), ("b", sea_rewritten)]
  var portfolio = closed_with(files[..1])
  portfolio.see(files)
  expect portfolio.late_files() == ["b"] and portfolio.let_in(sea_rewritten) fails :needs_ruling
  is_new = each(true, false)
  portfolio.let_in(sea_rewritten, if is_new { :new_entry } else { :revises(0) })
  portfolio.see(files)
  expect portfolio.texts() == if is_new { [sea, sea_rewritten] } else { [sea_rewritten] }
}

test "the late text that was approved last is judged, until reopening lets a later one in" {
  files: [(Str, Str)] = [("a", sea), ("1", sea_draft(1)), ("2", sea_draft(2)), ("3", sea_draft(3))]
  var portfolio = closed_with(files[..1])
  portfolio.see(files)
  (first, second) = each((1, 2), (2, 1))
  portfolio.let_in(sea_draft(first))
  if each(true, false) { portfolio.see(files) }
  portfolio.let_in(sea_draft(second))
  portfolio.see(files.reversed())
  expect portfolio.texts() == [sea_draft(second)] and portfolio.late_files() == ["3"]

  portfolio.reopen()
  portfolio.see(files)
  expect portfolio.texts() == [sea_draft(3)] and portfolio.held.is_empty()
}

test "a text that was held at the close is approved as before, and keeps its turn" {
  files: [(Str, Str)] = [("a", signed), ("a2", sea_revised), ("b", "{hill}\nGwen")]
  var portfolio = with_files(files)
  shown = copy portfolio.held
  is_approved_first = each(true, false)
  if is_approved_first {
    for held in shown { portfolio.approve(held, none) }
  }

  portfolio.close(noon)
  if not is_approved_first {
    portfolio.see(files)
    expect portfolio.held == shown
    for held in shown { portfolio.approve(held, none) }
  }

  portfolio.see(files)
  expect portfolio.texts() == [sea_revised, "{hill}\nGwen"] and portfolio.held.is_empty()
}

test "a text that was held at the close is still on time if it goes away and comes back" {
  var portfolio = closed_with([("a", signed)])
  portfolio.see([])
  portfolio.see([("b", signed)])
  expect portfolio.held.size == 1 and portfolio.late_files().is_empty()
}

test "a text that was held at the close is late for good once its reasons have lapsed" {
  var portfolio = closed_with([("a", signed)])
  nameless = Screen(Entrant { names: ["Awen"], contacts: [] })
  portfolio.take_in([Upload { file: "a.txt", text: copy signed.bytes }], [], nameless)
  expect portfolio.texts().is_empty() and portfolio.late_files() == ["a"]
  portfolio.see([("a", signed)])
  expect portfolio.texts().is_empty() and portfolio.late_files() == ["a"]
}

test "a doubtful match is late if the poet makes it a sure one after the close" {
  var portfolio = closed_with([("a", sea), ("b", sea_rewritten)])
  portfolio.see([("a", sea_rewritten)])
  expect portfolio.texts() == [sea] and portfolio.late_files() == ["a"]
}

test "a late text that turns out to need a ruling is judged once it has one" {
  files: [(Str, Str)] = [("a", sea), ("b", sea_rewritten), ("c", sea_revised)]
  var portfolio = closed_with([])
  portfolio.see(files)
  for (_, text) in files { portfolio.let_in(text) }
  portfolio.see(files)
  expect portfolio.texts() == [sea_revised] and portfolio.late_files().is_empty()
  portfolio.let_in(sea_rewritten, :revises(0))
  portfolio.see(files)
  expect portfolio.texts() == [sea_rewritten]
}

test "an approval from before the close doesn't let in a text that comes after it" {
  var portfolio = with_files([("a", signed)])
  portfolio.let_in(signed)
  if each(true, false) { portfolio.see([("a", signed)]) }
  portfolio.see([("a", sea)])
  portfolio.close(noon)
  portfolio.see([("a", signed)])
  expect portfolio.texts() == [sea] and portfolio.late_files() == ["a"]
}

test "an approval lets a late text in only once" {
  var portfolio = closed_with([("a", sea)])
  for text in [sea_draft(1), sea_draft(2)] {
    portfolio.see([("a", text)])
    portfolio.let_in(text)
    portfolio.see([("a", text)])
  }

  portfolio.see([("a", each(sea, sea_draft(1)))])
  expect portfolio.texts() == [sea_draft(2)] and portfolio.late_files() == ["a"]
}

test "neither a code nor an approval lasts from one close to the next" {
  var portfolio = closed_with([])
  portfolio.see([("a", sea)])
  code = portfolio.held[0].code("gwen")
  if each(true, false) { portfolio.let_in(sea) }
  portfolio.reopen()
  if each(true, false) { portfolio.see([]) }
  portfolio.close(noon + 1s)
  expect portfolio.held.all(held => held.code("gwen") != code)
  portfolio.see([("a", sea)])
  expect portfolio.late_files() == ["a"] and portfolio.held[0].code("gwen") != code
}

fn closed_with_two_drafts() -> Portfolio { closed_with([("a", sea), ("b", sea_revised)]) }

test "renaming or copying a judged text changes nothing" {
  var portfolio = closed_with_two_drafts()
  portfolio.see([("c", sea_revised), ("d", sea_revised), ("b", sea)])
  expect portfolio.texts() == [sea_revised] and portfolio.held.is_empty()
}

type Outcome = approved | put_back | reopened | withdrawn

test "a judged draft that's removed stands, and the one before it is late" {
  var portfolio = closed_with([("0", sea_draft(0)), ("a", sea), ("b", sea_revised)])
  left: [(Str, Str)] = [("0", sea_draft(0)), ("a", sea)]
  for _ in 0..2 { portfolio.see(left) }
  expect portfolio.texts() == [sea_revised] and portfolio.late_files() == ["a"]
  expect portfolio.let_in(sea, :new_entry) fails :already_sorted

  outcome = each(Outcome.all)
  if outcome is :approved { portfolio.let_in(sea) }
  if outcome is :reopened { portfolio.reopen() }
  (files, judged): (List<(Str, Str)>, Str) = match outcome {
    :approved | :reopened => (copy left, sea)
    :put_back => (left + [("c", sea_revised)], sea_revised)
    :withdrawn => ([], "withdrawn")
  }

  portfolio.see(files)
  expect portfolio.texts() == [judged] and portfolio.held.is_empty()
}

test "an earlier draft is late even if it was itself approved after the close" {
  files: [(Str, Str)] = [("1", sea_draft(1)), ("2", sea_draft(2))]
  var portfolio = closed_with([])
  for count in 1..=2 {
    portfolio.see(files[..count])
    portfolio.let_in(sea_draft(count))
    portfolio.see(files[..count])
  }

  portfolio.see(files[..1])
  expect portfolio.texts() == [sea_draft(2)] and portfolio.late_files() == ["1"]
}

test "a removed draft's name is free, and doesn't keep its poem from being withdrawn" {
  var portfolio = closed_with_two_drafts()
  portfolio.see([("a", sea)])
  expect portfolio.separate(each("a.txt", "b.txt")) fails :not_a_draft
  portfolio.see([("b", hill)])
  expect portfolio.texts() == ["withdrawn"] and portfolio.held.map(held => held.resembles) == [[]]
}

test "a late revision in another file doesn't keep its poem from being withdrawn" {
  var portfolio = closed_with([("a", sea)])
  portfolio.see([("b", sea_revised)])
  expect portfolio.texts() == ["withdrawn"] and portfolio.late_files() == ["b"]
  portfolio.let_in(sea_revised)
  portfolio.see([("b", sea_revised)])
  expect portfolio.texts() == [sea_revised]
}

test "a poem that's withdrawn after the close comes back with its judged text, and no other" {
  var portfolio = closed_with_two_drafts()
  portfolio.see([])
  if each(true, false) {
    portfolio.see([("a", sea)])
    expect portfolio.texts() == ["withdrawn"] and portfolio.late_files() == ["a"]
  }

  portfolio.see([("c", sea_revised), ("a", sea)])
  expect portfolio.texts() == [sea_revised] and portfolio.held.is_empty()
}

test "a poem that was withdrawn at the close is late when it comes back" {
  files: [(Str, Str)] = [("a", sea), ("b", sea_revised)]
  var portfolio = with_files(files)
  if each(true, false) { portfolio.close(noon - 1h) }
  portfolio.see([])
  portfolio.reopen()
  portfolio.close(noon)
  portfolio.see(files)
  before = copy portfolio
  portfolio.see(files)
  expect portfolio == before
  expect portfolio.texts() == ["withdrawn"] and portfolio.late_files() == ["a", "b"]

  text = each(sea, sea_revised)
  portfolio.let_in(text)
  for seen in [files, files[..0], files] { portfolio.see(seen) }
  expect portfolio.texts() == [text] and portfolio.held.is_empty()
}

test "drafts that are separated after the close are both judged" {
  var portfolio = closed_with_two_drafts()
  _ = portfolio.separate(each("a.txt", "b.txt"))
  portfolio.see([])
  portfolio.see([("a", sea), ("b", sea_revised)])
  expect portfolio.texts().sorted() == [sea, sea_revised] and portfolio.held.is_empty()
}

// How the files a to d change before a round, and which held text is then approved.
data Turn { changes: Changes, approved: Small }
type Changes = List<Change> where it.size <= 3
type Change = write(FileName, Version) | remove(FileName)
type FileName = a | b | c | d
type Turns = List<Turn> where it.size <= 10
type Small = Int where 0 <= it <= 2

// Neighboring drafts of a poem are a sure match, and the others a doubtful one.
data Version { is_second_poem: Bool, draft: Small }

fn Version.text(self) -> Text {
  verses((if @is_second_poem { 1000 } else { 0 }) + @draft, 4)
    + (if @is_second_poem and @draft == 1 { "Gwen" } else { "" })
}

// `files` are oldest first.
fn Turn.apply(self, edit files: List<(Text, Text)>) {
  for change in @changes {
    :write(name, _) | :remove(name) = change
    files.retain(file => file.0 != name.name)
    if change is :write(_, version) { files.push((copy name.name, version.text())) }
  }
}

// Returns what was approved, if anything.
fn Portfolio.answer(edit self, turn: Turn) -> Held? {
  held = copy try @held.get(turn.approved)
  @approve(held, held.resembles.first().map(position => Kinship.revises(position)))
  held
}

test "whatever a poet does after the close, only an approval changes what's judged" (
  before: Turns,
  after: Turns,
) {
  var portfolio = Portfolio(), approved = Set<Text>(), judged = Map<Int, Text>()
  var files = List<(Text, Text)>()
  for turn in before {
    turn.apply(edit files)
    portfolio.see_all(files)
    approved = Set()
    if portfolio.answer(turn) is some(held) { approved.add(held.digest) }
  }

  for position, text in portfolio.texts() {
    if text != "withdrawn" { judged[position] = text }
  }

  portfolio.close(noon)
  for turn in after {
    turn.apply(edit files)
    was = copy portfolio.entries
    portfolio.see_all(files)
    for position, text in portfolio.texts() {
      if text != "withdrawn" and judged.get(position) != text {
        expect approved.swap_remove(digest_of(text))
        judged[position] = text
      }

      // Its judged text keeps a poem in, and with none of its texts or files it's withdrawn.
      if files.any(file => file.1 == judged.get(position)) { expect text != "withdrawn" }
      is_there = was.get(position)?.has_draft(draft => {
        files.any(file => draft.text == file.1.bytes or draft.file == "{file.0}.txt")
      })

      if is_there == false {
        expect text == "withdrawn" or files.any(file => file.1 == text)
      }
    }

    // No text is passed over in silence.
    for (_, text) in files {
      expect portfolio.is_entered(text)
        or portfolio.held.any(held => held.digest == digest_of(text))
    }

    // A round with no news leaves nothing to save, or the watcher would wake itself for ever.
    var idle = copy portfolio
    for _ in 0..2 { idle.see_all(files) }
    rested = copy idle
    idle.see_all(files)
    expect idle == rested

    held = portfolio.answer(turn) else continue
    approved.add(held.digest)
    if held.missed_close is not none and approved.size == 1 {
      var next = copy portfolio
      next.see_all(files)

      // An entry that has just been made can raise a question of its own, as it can while open.
      if next.held.first_where(each => each.digest == held.digest) is some(again) {
        expect again.missed_close is none and held.resembles.is_empty()
        expect not again.resembles.is_empty()
      } else {
        expect next.texts().any(text => digest_of(text) == held.digest)
      }
    }
  }
}

// A shift gives each file another's name, and an ending gives it a new one.
fn renamed(files: [(Text, Text)], names: Names) -> List<(Text, Text)> {
  files.map(((file, text)) => ("{(Int(file[0]) + names.shift) % 4}{names.ending}", copy text))
}

data Names { shift: Small, ending: Small }

// What's judged, and what's held and why.
fn Portfolio.outcome(self) -> (List<Text>, List<Text>) {
  (@texts(), @held.map(held => held.code("gwen")))
}

// A turn, and what the files are then called.
type Renamings = List<(Turn, Names)> where it.size <= 10

test "renaming files makes no difference, then or later" (history: Renamings, close: Small?) {
  var written: List<(Text, Text)> = [("a", verses(0, 4)), ("b", verses(1000, 4))]
  var names = Names { shift: 0, ending: 0 }
  var kept = Portfolio(), moved = Portfolio()
  kept.see_all(written)
  moved.see_all(renamed(written, names))
  for at, (turn, next_names) in history {
    turn.apply(edit written)

    // Each file's text is its own, since with copies there's no telling which has which name.
    files = written.map(((file, text)) => (copy file, "{text}\n{file}"))
    for now in [names, next_names] {
      kept.see_all(files)
      moved.see_all(renamed(files, now))
      expect moved.outcome() == kept.outcome()
    }

    names = next_names
    _ = (kept.answer(turn), moved.answer(turn))
    if close == at {
      kept.close(noon)
      moved.close(noon)
    }
  }
}

test "what's remembered of bulky files makes no difference" (turns: Turns, is_binary: [Bool; 3]) {
  var remembering = Portfolio(), forgetting = Portfolio(), written = List<(Text, Text)>()
  for turn in turns {
    turn.apply(edit written)
    files = written.map(((file, text)) => {
      (
        copy file,
        if is_binary[text.bytes.sum(byte => Int(byte)) % 3] { "{text}\0" } else { copy text },
      )
    })

    for _ in 0..2 {
      forgetting.findings = Findings()
      forgetting.likenesses = Map()
      forgetting.see_all(files)
      remembering.see_all(files)
      expect remembering.outcome() == forgetting.outcome()
    }

    _ = (remembering.answer(turn), forgetting.answer(turn))
  }
}

test "a bulky file that shares a heading is compared with the draft that's current" {
  form = "{heading}\n\n\0"
  var portfolio = with_files([("form", form)])
  portfolio.let_in(form)
  portfolio.see([("form", form), ("b", "{headed_sail}\0")])
  expect portfolio.held.map(held => held.resembles) == [[]]
  for _ in 0..2 {
    portfolio.see([("form", form), ("b", "{headed_sail}\0"), ("a", headed_wave)])
  }

  expect portfolio.texts() == [headed_wave] and portfolio.held.map(held => held.resembles) == [[0]]
}
