// Remembers what screening found in a poet's bulky files, such as photos. Screening a megabyte
// takes some 300 times as long as hashing it.
import bytes { Bytes }
import ./analysis/screening { Doubt, Screen }
import ./bulk { Memo, Renewal, is_bulky, key_of }
import ./digest { digest_of }

pub type Findings { doubts: Memo<List<Doubt>> = Map() }
  // Nothing is remembered but what screening found, under the key of that text and those details.
  claim every method { @adds_only_findings_to(old self) }

spec fn Findings.adds_only_findings_to(self, was: Findings) -> Bool {
  every key, found in @doubts {
    was.doubts.get(key) == found or any text: List<u8> {
      any screen: Screen {
        key == screening_key(digest_of(text), screen) and found == screen.doubts(text)
      }
    }
  }
}

pub Findings is Bytes

pub fn Findings.new() -> Findings { Findings {} }

// So a text is screened afresh whenever its poet's listed details change.
fn screening_key(digest: Str, screen: Screen) -> Text { key_of("{digest} {screen.entrant}") }

// Returns what screening finds in the text.
pub fn Findings.about(self, text: [u8], screen: Screen) -> List<Doubt> {
  claim result == screen.doubts(text)
    or (is_bulky(text) and @doubts.get(screening_key(digest_of(text), screen)) == result)

  if is_bulky(text) and @doubts.get(screening_key(digest_of(text), screen)) is some(found) {
    return found
  }

  screen.doubts(text)
}

pub fn Findings.learn(edit self, text: [u8], screen: Screen) {
  if not is_bulky(text) { return }
  _ = bulk.learn(edit @doubts, screening_key(digest_of(text), screen), () => screen.doubts(text))
}

// Learns `texts`, and forgets all but those and the ones that have these `digests`.
pub fn Findings.renew(edit self, texts: [[u8]], digests: [Text], screen: Screen) {
  var renewal = Renewal(replace(edit @doubts, Map()))
  for digest in digests { renewal.keep(screening_key(digest, screen)) }
  for text in texts {
    invariant Findings { doubts: renewal.memo }.adds_only_findings_to(old self)

    if not is_bulky(text) { continue }
    _ = renewal.answer(screening_key(digest_of(text), screen), () => screen.doubts(text))
  }

  @doubts = renewal.finish()
}
