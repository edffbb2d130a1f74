// Which texts take too long to screen and compare in every round, and how the answers about them
// are remembered. findings.stet and matcher.stet both do that with a Memo and a Renewal.
import ./digest { digest_of }
import ./screening

// A long awdl is smaller than this, so poems are screened afresh each time.
const bulky_bytes = 16 << 10

pub fn is_bulky(text: [u8]) -> Bool {
  text.size >= bulky_bytes or not screening.is_plain_text(text)
}

// An answer is only good for the code that worked it out, since a later fix may find more.
const screening_source: [u8] = embed "screening.stet"
const words_source: [u8] = embed "words.stet"
const likeness_source: [u8] = embed "likeness.stet"
const edition: Text = digest_of(concat([screening_source, words_source, likeness_source]))

// Returns what an answer is filed under. `question` has to spell out all that the answer depends
// on.
pub fn key_of(question: Str) -> Text { digest_of("{edition} {question}") }

// Answers by their keys, as the register keeps them.
pub type Memo<T> = Map<Text, T>

// Returns the memo's answer, after working that out if it has none.
pub fn learn<T: Copy>(edit memo: Memo<T>, key: Str, work_out: fn() -> T) -> T {
  if memo.get(key) is some(known) { return known }
  answer = work_out()
  memo[key] = answer
  answer
}

// One round's use of a memo, which forgets each answer that the round didn't need.
pub type Renewal<T: Copy> { pub readonly memo: Memo<T>, needed: Set<Text> = Set() }

pub fn Renewal.new(take memo: Memo<T>) -> Renewal<T> { Renewal { memo } }

pub fn Renewal.answer(edit self, key: Str, work_out: fn() -> T) -> T {
  @keep(key)
  learn(edit @memo, key, work_out)
}

pub fn Renewal.keep(edit self, key: Str) { @needed.add(key) }

pub fn Renewal.finish(take self) -> Memo<T> {
  var memo = take @memo
  memo.retain((key, _) => @needed.has(key))
  memo
}
