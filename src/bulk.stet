// Which texts take too long to screen and compare in every round, and how the answers are filed.
import codec
import sha256
import ./screening

// A long awdl is smaller than this, so poems are screened afresh each time.
const bulky_bytes = 16 << 10

pub fn is_bulky(text: [u8]) -> Bool {
  text.size >= bulky_bytes or not screening.is_plain_text(text)
}

pub fn digest_of(text: [u8]) -> Text { codec.hex(sha256.sha256(text)) }

// An answer is only good for the code that worked it out, since a later fix may find more.
const screening_source: [u8] = embed "screening.stet"
const words_source: [u8] = embed "words.stet"
const likeness_source: [u8] = embed "likeness.stet"
const edition: Text = digest_of(concat([screening_source, words_source, likeness_source]))

pub fn key_of(question: Str) -> Text { digest_of("{edition} {question}") }
