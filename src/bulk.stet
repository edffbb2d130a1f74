// Which texts take too long to screen and compare in every round, and how the answers about them
// are remembered. findings.stet and matcher.stet both do that with a Memo and a Renewal.
import ./analysis/screening
import ./digest { digest_of }

// A long awdl is smaller than this, so poems are screened afresh each time.
const bulky_bytes = 16 << 10

pub fn is_bulky(text: [u8]) -> Bool {
  text.size >= bulky_bytes or not screening.is_plain_text(text)
}

// An answer is only good for the code that worked it out, since a later fix may find more. All of
// that code is in analysis/, which a test keeps from importing the rest of the program.
const analysis_files: [(Str, Str)] = embed "analysis/"
const edition: Text = digest_of(analysis_sources().join(""))

fn analysis_sources() -> List<Str> {
  analysis_files.filter_map(((name, source)) => if name.ends_with(".stet") { source } else { none })
}

// Returns what an answer is filed under. `question` has to spell out all that the answer depends
// on.
pub fn key_of(question: Str) -> Text { digest_of("{edition} {question}") }

// Answers by their keys, as the register keeps them.
pub type Memo<T> = Map<Text, T>

// Returns the memo's answer, after working that out if it has none.
pub fn learn<T: Copy>(edit memo: Memo<T>, key: Str, work_out: fn() -> T) -> T {
  if memo.get(key) is some(known) { return known }
  answer = work_out()
  memo[key] = answer
  answer
}

// One round's use of a memo, which forgets each answer that the round didn't need.
pub type Renewal<T: Copy> { pub readonly memo: Memo<T>, needed: Set<Text> = Set() }

pub fn Renewal.new(take memo: Memo<T>) -> Renewal<T> { Renewal { memo } }

pub fn Renewal.answer(edit self, key: Str, work_out: fn() -> T) -> T {
  @keep(key)
  learn(edit @memo, key, work_out)
}

pub fn Renewal.keep(edit self, key: Str) { @needed.add(key) }

pub fn Renewal.finish(take self) -> Memo<T> {
  var memo = take @memo
  memo.retain((key, _) => @needed.has(key))
  memo
}
