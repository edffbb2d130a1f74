// All that's remembered about a competition, and the decision of what each judge should have.
import bytes { Bytes }
import system
import time
import ./analysis/screening { Doubt, Screen }
import ./booklet { Archive }
import ./competition { Competition, Rules }
import ./entry { Upload }
import ./kinship { Kinship }
import ./ledger { EntryId, Ledger }
import ./portfolio { Portfolio, keeps_judged_texts, keeps_positions }
import ./renames { Stamps }

// The portfolios are keyed by the names of the poets' folders.
pub type Register {
  pub readonly portfolios: Map<Text, Portfolio> = Map(),
  pub readonly ledger: Ledger,
  pub readonly closed_at: Moment? = none,
  pub readonly archive: Archive = Archive(),
}
  // No poet's entries are dropped or reordered, and their numbers never change.
  claim every method {
    every poet, was in old @portfolios {
      @portfolios.get(poet) is some(now) and keeps_positions(was.entries, now.entries)
    }
  }
  claim every method {
    every id, number in (old @ledger).numbers { @ledger.numbers.get(id) == number }
  }
  claim every method except [release, confirm] { identical(@ledger, old @ledger) }
  // Only an approval waives a doubt.
  claim every method except [approve] {
    every waiver: Waiver { @has(waiver) == (old self).has(waiver) }
  }
  // The entries are closed for every poet or for none, and only by the secretary.
  claim every _, portfolio in @portfolios { portfolio.deadline?.at == @closed_at }
  claim every method except [close, reopen] { @closed_at == old @closed_at }
  // While they are, only an approval or `separate` adds a poem or changes a judged text.
  claim every method except [separate] {
    old @closed_at is none or every poet, now in @portfolios {
      if (old @portfolios).get(poet) is some(was) {
        keeps_judged_texts(was, now.entries)
      } else {
        every entry in now.entries { entry.is_withdrawn and not entry.was_withdrawn_after_close }
      }
    }
  }

spec data Waiver { poet: Text, digest: Text, doubt: Doubt }

spec fn Register.has(self, waiver: Waiver) -> Bool {
  @portfolios.get(waiver.poet) is some(portfolio) and portfolio.waives(waiver.digest, waiver.doubt)
}

pub Register is Bytes {
  is_saved = true
  archive as "printed"
}

pub fn Register.new() -> Register {
  claim result.portfolios.is_empty()

  Register { ledger: Ledger() }
}

// Brings the poet's entries up to date with their folder, which has settled.
pub fn Register.take_in(
  edit self,
  poet: Str,
  uploads: [Upload],
  unread: [Text],
  screen: Screen,
  stamps: Stamps = Map(),
) {
  claim Portfolio.take_in(uploads: uploads, unread: unread) called
  claim before Portfolio.take_in(_, texts, _, _, _) { texts == uploads }
  claim every other: Text {
    other == poet or identical(@portfolios.get(other), (old @portfolios).get(other))
  }

  @portfolios.get_or_insert(poet, Portfolio(@closed_at)).take_in(uploads, unread, screen, stamps)
}

pub data AlreadyClosed {}

pub AlreadyClosed is Shown {
  fn text(self) -> LogLine { "the entries are already closed" }
}

pub fn Register.close(edit self, now: Moment) {
  claim if old @closed_at is none {
    succeeds and @closed_at == now
  } else {
    fails and identical(self, old self)
  }

  // Closing takes no entry away, and changes none.
  claim every poet, was in old @portfolios {
    @portfolios.get(poet) is some(closed) and every position, entry in was.entries {
      closed.entries.get(position) is some(kept)
        and kept.current == entry.current
        and kept.is_withdrawn == entry.is_withdrawn
    }
  }

  if @closed_at is not none { fail AlreadyClosed {} }
  @closed_at = now
  for _, edit portfolio in @portfolios {
    invariant every poet, done in @portfolios { _rest.has(poet) or done.deadline?.at == now }

    portfolio.close(now)
  }
}

pub data NotClosed {}

pub NotClosed is Shown {
  fn text(self) -> LogLine { "the entries are not closed" }
}

pub fn Register.reopen(edit self) {
  if @closed_at is none { fail NotClosed {} }
  @closed_at = none
  for _, edit portfolio in @portfolios { portfolio.reopen() }
}

pub data UnknownPoet { poet: Text }

pub UnknownPoet is Shown {
  fn text(self) -> LogLine {
    // A LogLine quotes even a plain word if that comes first, which the space prevents.
    spaced: LogLine = " {@poet} has no entries"
    system.unquoted_line(spaced.trim_prefix(" "))
  }
}

// Makes a new entry of a file that was mistaken for a draft.
pub fn Register.separate(edit self, poet: Str, file: Str) {
  edit portfolio = @portfolios.get(poet) else fail UnknownPoet { poet }
  position = portfolio.separate(file)

  // A booklet may have the other poem under this one's number, perhaps in a draft that's now gone.
  number = @ledger.numbers.get(EntryId { poet, position }) else return
  @archive.recall(number, text => portfolio.position_of(text) != position)
}

pub data UnknownCode { code: Text }

pub UnknownCode is Shown {
  fn text(self) -> LogLine { "nothing is held as {@code}, so see the report" }
}

// Approves the held text that has this code in the report, and returns its path.
pub fn Register.approve(edit self, competition: Competition, code: Str, ruling: Kinship?) -> Text {
  // It waives only the doubts that the report shows under that code, and only for that text.
  claim every waiver: Waiver {
    if @has(waiver) and not (old self).has(waiver) {
      (old @portfolios).get(waiver.poet) is some(was)
        and competition.entrants.get(waiver.poet) is some(entrant)
        and any held in was.questions(Screen(entrant)) {
          held.code(waiver.poet) == code
            and held.digest == waiver.digest
            and held.doubts.has(waiver.doubt)
        }
    }
  }

  // Nor does it let in any other text after the close.
  claim every poet, now in @portfolios {
    every digest: Text {
      not now.lets_in(digest)
        or ((old @portfolios).get(poet) is some(was)
          and (was.lets_in(digest)
            or (competition.entrants.get(poet) is some(entrant)
              and any held in was.questions(Screen(entrant)) {
                held.code(poet) == code and held.digest == digest
              })))
    }
  }

  for poet, entrant in competition.entrants {
    edit portfolio = @portfolios.get(poet) else continue
    questions = portfolio.questions(Screen(entrant))
    held = questions.first_where(question => question.code(poet) == code) else continue
    portfolio.approve(held, ruling)
    return "{poet}/{held.file}"
  }

  fail UnknownCode { code }
}

pub fn Register.record_booklet(edit self, poems: [Released]) { @archive.add(poems) }

// Screens each bulky text that the rest of a round asks about, unless that has been done.
pub fn Register.renew_findings(edit self, competition: Competition) {
  for poet, entrant in competition.entrants {
    edit portfolio = @portfolios.get(poet) else continue
    var in_booklets = List<[u8]>()
    for position, entry in portfolio.entries {
      number = @ledger.numbers.get(EntryId { poet, position }) else continue
      in_booklets += @archive.unrecalled_texts(number).filter(text => text != entry.current.text)
    }

    portfolio.renew_findings(in_booklets, Screen(entrant))
  }
}

// A booklet keeps a text that has been revised, so that's screened again like any that's shown.
// Only the register's own texts are, or a judge could write names on a page to see which are the
// poet's.
pub fn Register.screen_booklets(edit self, competition: Competition) {
  for id, number in @ledger.numbers {
    portfolio = @portfolios.get(id.poet) else continue
    entrant = competition.entrants.get(id.poet) else continue
    @archive.recall(number, text => {
      portfolio.entries.get(id.position)?.current.text != text
        and not portfolio.is_cleared(text, Screen(entrant))
    })
  }
}

// Returns whether the text is a draft of one of this poet's entries that has a number.
pub fn Register.has_number(self, poet: Str, text: [u8]) -> Bool {
  @portfolios.get(poet)?.position_of(text) is some(position)
    and @ledger.numbers.has(EntryId { poet, position })
}

// Returns the texts that `release` could give a number to.
pub fn Register.awaiting_numbers(self, competition: Competition) -> Set<List<u8>> {
  unnumbered =
    cleared_entries(@portfolios, competition).filter(entry => not @ledger.numbers.has(entry.id))
  Set.of(unnumbered.map(entry => entry.text))
}

// An entry that nothing holds back.
data Cleared { id: EntryId, text: List<u8> }

// A poem that's in the judges' hands, and the folders of those who should have a copy.
pub data Released { id: EntryId, number: Int, text: List<u8>, judges: List<Text> }

// `text` is exactly the current draft of an entry that hasn't been withdrawn. Its poet is listed,
// and the secretary has no doubt about it left to settle.
spec fn may_show(
  portfolios: Map<Text, Portfolio>,
  competition: Competition,
  id: EntryId,
  text: [u8],
) -> Bool {
  portfolios.get(id.poet) is some(portfolio)
    and portfolio.entries.get(id.position) is some(entry)
    and not entry.is_withdrawn
    and entry.current.text == text
    and competition.entrants.get(id.poet) is some(entrant)
    and portfolio.is_cleared(text, Screen(entrant))
}

spec fn has_text_to_show(
  portfolios: Map<Text, Portfolio>,
  competition: Competition,
  id: EntryId,
) -> Bool {
  portfolios.get(id.poet) is some(portfolio)
    and portfolio.entries.get(id.position) is some(entry)
    and may_show(portfolios, competition, id, entry.current.text)
}

// Releases any batch that's due, and returns all that the judges should now have, by number.
// `settled` has the poets whose folders were just read. The others may be withdrawing something, so
// their poems don't join a batch. `arrived` has the judges who can be delivered to, each with
// what's in their folder of a batch that wasn't confirmed. `may_number` is false while a judge may
// have a poem under a number that this register doesn't know.
pub fn Register.release(
  edit self,
  competition: Competition,
  today: time.Date,
  settled: Set<Text>,
  arrived: Map<Text, Set<Int>>,
  may_number: Bool,
) -> List<Released> {
  claim every poem in result { may_show(@portfolios, competition, poem.id, poem.text) }
  claim every poem in result { @ledger.numbers.get(poem.id) == poem.number }
  claim every poem in result {
    every judge in competition.rules.judges {
      if judge.conflicts.has(poem.id.poet) { not poem.judges.has(judge.folder) }
    }
  }

  claim result.map(poem => poem.number).is_sorted()
  claim result.all_distinct(poem => poem.number)
  claim may_number or identical(@ledger.numbers, (old @ledger).numbers)
  claim if today < competition.rules.closing_day {
    @ledger.numbers.size == (old @ledger).numbers.size
      or @ledger.numbers.size >= (old @ledger).numbers.size + competition.rules.minimum_batch
  }

  // A judge has only what they've had before, and the whole of a batch that's large enough.
  claim every poem in result {
    every judge in poem.judges {
      @ledger.has_given(judge, poem.number) or @ledger.is_sending(judge, poem.number)
    }
  }

  claim every judge, found in arrived {
    smallest = if today < competition.rules.closing_day {
      competition.rules.minimum_batch
    } else {
      1
    }

    @ledger.follows_batch_rule(old @ledger, judge, found, smallest)
  }

  claim every judge, _ in arrived {
    every number: Int {
      if @ledger.is_sending(judge, number) {
        any poem in result { poem.number == number and poem.judges.has(judge) }
      }
    }
  }

  // From closing day, nothing that may be shown is kept from a judge who may read it.
  claim if today >= competition.rules.closing_day {
    every id: EntryId {
      if settled.has(id.poet)
          and has_text_to_show(@portfolios, competition, id)
          and (may_number or @ledger.numbers.has(id)) {
        any poem in result {
          poem.id == id and every judge, _ in arrived {
            poem.judges.has(judge) == competition.rules.may_read(judge, id.poet)
          }
        }
      }
    }
  }

  rules = competition.rules
  cleared = cleared_entries(@portfolios, competition)
  ready = cleared.map(entry => entry.id).filter(id => settled.has(id.poet))
  if may_number { @ledger.number_batch(ready, rules.smallest_batch(today)) }
  hand_out(edit @ledger, rules, ready, arrived, rules.smallest_batch(today))
  assign(cleared, rules, @ledger)
}

// Records that the judge has all that was released to them, and returns whether that's news.
pub fn Register.confirm(edit self, judge: Str) -> Bool {
  claim every other: Text { other == judge or @ledger.is_same_for(other, old @ledger) }
  claim every number: Int {
    @ledger.has_given(judge, number)
      == ((old @ledger).has_given(judge, number) or (old @ledger).is_sending(judge, number))
  }

  @ledger.confirm(judge)
}

fn cleared_entries(portfolios: Map<Text, Portfolio>, competition: Competition) -> List<Cleared> {
  claim every entry in result { may_show(portfolios, competition, entry.id, entry.text) }
  claim result.all_distinct(entry => entry.id)
  claim every id: EntryId {
    if has_text_to_show(portfolios, competition, id) {
      any entry in result { entry.id == id }
    }
  }

  var cleared = List<Cleared>()
  for poet, portfolio in portfolios {
    invariant every each in cleared { not _rest.has(each.id.poet) }
    invariant every id: EntryId {
      if has_text_to_show(portfolios, competition, id) and not _rest.has(id.poet) {
        any entry in cleared { entry.id == id }
      }
    }

    screen = Screen(competition.entrants.get(poet) else continue)
    spec earlier = cleared
    for position, entry in portfolio.entries {
      invariant cleared.all_distinct(each => each.id)
      invariant every each in cleared {
        earlier.has(each) or (each.id.poet == poet and each.id.position < position)
      }

      invariant every each in earlier { cleared.has(each) }
      invariant every id: EntryId {
        if has_text_to_show(portfolios, competition, id)
            and id.poet == poet
            and id.position < position {
          any each in cleared { each.id == id }
        }
      }

      if not entry.is_withdrawn and portfolio.is_cleared(entry.current.text, screen) {
        cleared.push(Cleared { id: EntryId { poet, position }, text: entry.current.text })
      }
    }
  }

  cleared
}

// Chooses each judge's batch from those of `ready` that have numbers.
fn hand_out(
  edit ledger: Ledger,
  rules: Rules,
  ready: [EntryId],
  arrived: Map<Text, Set<Int>>,
  smallest_batch: Int,
) {
  claim identical(ledger.numbers, (old ledger).numbers)
  claim every judge, found in arrived {
    ledger.follows_batch_rule(old ledger, judge, found, smallest_batch)
  }

  claim every judge, _ in arrived { sends_only(ledger, judge, rules, ready) }
  claim if smallest_batch <= 1 {
    every judge, _ in arrived { sends_all(ledger, judge, rules, ready) }
  }

  for judge, found in arrived {
    invariant every other: Text {
      if _rest.has(other) { ledger.is_same_for(other, old ledger) }
    }

    invariant every done, _ in arrived { _rest.has(done) or sends_only(ledger, done, rules, ready) }

    invariant if smallest_batch <= 1 {
      every done, _ in arrived { _rest.has(done) or sends_all(ledger, done, rules, ready) }
    }

    allowed = ready.filter(id => rules.may_read(judge, id.poet))
    numbers = Set.of(allowed.filter_map(id => ledger.numbers.get(id)))
    prove every number in numbers {
      any id in allowed { ledger.numbers.get(id) == number }
    }

    ledger.hand_out(judge, numbers, found, smallest_batch)
  }
}

spec fn sends_only(ledger: Ledger, judge: Str, rules: Rules, ready: [EntryId]) -> Bool {
  every number: Int {
    if ledger.is_sending(judge, number) {
      any id in ready {
        ledger.numbers.get(id) == number and rules.may_read(judge, id.poet)
      }
    }
  }
}

spec fn sends_all(ledger: Ledger, judge: Str, rules: Rules, ready: [EntryId]) -> Bool {
  every id in ready {
    if rules.may_read(judge, id.poet) and ledger.numbers.get(id) is some(number) {
      ledger.has_given(judge, number) or ledger.is_sending(judge, number)
    }
  }
}

// Returns the cleared entries that have numbers, each with the judges who should have it.
fn assign(cleared: [Cleared], rules: Rules, ledger: Ledger) -> List<Released> {
  claim every poem in result {
    ledger.numbers.get(poem.id) == poem.number
      and poem.judges == readers(rules, ledger, poem.id.poet, poem.number)
      and any entry in cleared { entry.id == poem.id and entry.text == poem.text }
  }

  claim every entry in cleared {
    if ledger.numbers.has(entry.id) {
      any poem in result { poem.id == entry.id }
    }
  }

  claim result.map(poem => poem.number).is_sorted()
  claim if cleared.all_distinct(entry => entry.id) { result.all_distinct(poem => poem.number) }

  var released = List<Released>()
  for at, entry in cleared {
    invariant every poem in released {
      ledger.numbers.get(poem.id) == poem.number
        and any done in 0..at { cleared[done].id == poem.id }
    }

    number = ledger.numbers.get(entry.id) else continue
    judges = readers(rules, ledger, entry.id.poet, number)
    released.push(Released { id: entry.id, number, text: entry.text, judges })
  }

  // Copies are written in this order, which would otherwise group them by poet and by arrival.
  spec unsorted = released
  released.sort_by(poem => poem.number)
  proof permutation_distinct(unsorted, released, poem => poem.number)
  released
}

fn readers(rules: Rules, ledger: Ledger, poet: Str, number: Int) -> List<Text> {
  claim every judge: Text {
    result.has(judge)
      == (rules.may_read(judge, poet)
        and (ledger.has_given(judge, number) or ledger.is_sending(judge, number)))
  }

  rules.judges
    .map(judge => judge.folder)
    .filter(judge => rules.may_read(judge, poet))
    .filter(judge => ledger.has_given(judge, number) or ledger.is_sending(judge, number))
}
