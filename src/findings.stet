// Remembers what screening found in a poet's bulky files, such as photos. Screening a megabyte
// takes some 300 times as long as hashing it.
import bytes { Bytes }
import ./bulk { digest_of, is_bulky }
import ./screening { Doubt, Screen }

pub type Findings { doubts: Map<Text, List<Doubt>> = Map() }
  // Nothing is remembered but what screening found, under the key of that text and those details.
  claim every method { @adds_only_findings_to(old self) }

spec fn Findings.adds_only_findings_to(self, was: Findings) -> Bool {
  every key, found in @doubts {
    was.doubts.get(key) == found or any text: List<u8> {
      any screen: Screen {
        key == key_of(digest_of(text), screen) and found == screen.doubts(text)
      }
    }
  }
}

pub Findings is Bytes

pub fn Findings.new() -> Findings { Findings {} }

// So a text is screened afresh whenever its poet's listed details change.
fn key_of(digest: Str, screen: Screen) -> Text { bulk.key_of("{digest} {screen.entrant}") }

// Returns what screening finds in the text.
pub fn Findings.about(self, text: [u8], screen: Screen) -> List<Doubt> {
  claim result == screen.doubts(text)
    or (is_bulky(text) and @doubts.get(key_of(digest_of(text), screen)) == result)

  if is_bulky(text) and @doubts.get(key_of(digest_of(text), screen)) is some(found) { return found }
  screen.doubts(text)
}

pub fn Findings.learn(edit self, text: [u8], screen: Screen) {
  if is_bulky(text) { _ = @remember(text, screen) }
}

// Learns `texts`, and forgets all but those and the ones that have these `digests`.
pub fn Findings.renew(edit self, texts: [[u8]], digests: [Text], screen: Screen) {
  var keys = Set.of(digests.map(digest => key_of(digest, screen)))
  for text in texts {
    invariant @adds_only_findings_to(old self)

    if is_bulky(text) { keys.add(@remember(text, screen)) }
  }

  @doubts.retain((key, _) => keys.has(key))
}

// Returns its key.
fn Findings.remember(edit self, text: [u8], screen: Screen) -> Text {
  key = key_of(digest_of(text), screen)
  if not @doubts.has(key) { @doubts[key] = screen.doubts(text) }
  key
}
