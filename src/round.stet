// One round of work: take in what has settled, and bring the judges' folders up to date.
import io
import system
import unix { SignalKind }
import zone { Zone }
import ./analysis/screening { Screen }
import ./booklet_file { Booklets }
import ./competition { Competition }
import ./copies
import ./inbox { Inbox }
import ./judge_folder { Trouble }
import ./office { Office }
import ./register { Register, Released }
import ./removal
import ./report { Problem, Report, Tally }
import ./staleness

pub const stop_signals: List<SignalKind> = [:int, :term, :hup]

// How long a round that's under way has to finish, after a signal.
pub const grace = 1m

// A round can also close the entries, once what has settled has been taken in, or end by writing a
// judge's booklet.
pub type Purpose = routine | close | booklet(judge: Text)

pub type Printing = written(poem_count: Int) | no_poems | prevented

// `troubles` has what couldn't be done in the judges' folders. The next round tries again.
pub data Outcome { tally: Tally, troubles: List<Trouble>, booklet: Printing? }

pub data NotAJudge { name: Text }

pub NotAJudge is Shown {
  fn text(self) -> LogLine { system.unquoted_line("{@name} is not a judge") }
}

// Returns none, and does nothing, while the settings are changing.
pub fn run(folder: Path, inbox: Inbox, now: Moment, local: Zone, purpose: Purpose) -> Outcome? {
  // There's one decision, made from today's date, the settings and poems that were just read, and
  // what was found in the judges' folders.
  claim before Register.release(_, settings, day, poets, found, _) {
    day == local.to_local(now).date
      and not Register.release called
      and (last Inbox.read_settings returned some(read) and identical(read, settings))
      and (last take_in returned taken and identical(taken.0, poets))
      and (last find_arrivals returned looked and identical(looked, found))
  }

  // Nothing is decided by a register that's found to be out of date, and nothing is numbered by one
  // that may be.
  claim before Register.release(deciding, settings, _, _, _, may_number) {
    any staleness.check(_, _, listed, _, checked, _) returned skipped {
      identical(checked, deciding)
        and identical(listed, settings)
        and may_number == skipped.is_empty()
    }
  }

  // The judges' folders are made to match the decision.
  claim before removal.take_back(_, poems, _, _, left) {
    (last Register.release returned decided and decided == poems)
      and (last staleness.check returned skipped and identical(skipped, left))
  }

  claim before copies.deliver(_, judge, poems) {
    (last Register.release returned decided and decided == poems)
      and (last find_arrivals returned looked and looked.has(judge))
  }

  claim if succeeds and result is not none { removal.take_back returned _ }

  // No judge is passed over, unless their folder couldn't be checked.
  claim if succeeds and result is not none {
    any find_arrivals returned looked {
      every name, _ in looked { copies.deliver(judge: name) called }
    }
  }

  // No judge sees a number that a crash could take back.
  claim before copies.deliver(_, _, poems) {
    any Office.save(_, saved) returned _ {
      every poem in poems { saved.ledger.numbers.get(poem.id) == poem.number }
    }
  }

  // The entries are closed only on request, and a round that finishes has saved that.
  claim before Register.close(_, at) { purpose is :close and at == now }
  claim if purpose is :close and succeeds and result is not none {
    any Office.save(_, saved) returned _ { saved.closed_at == now }
  }

  // A booklet is only made on request, from the same decision, for a judge who has their copies.
  claim before print_booklet(_, judge, poems, _, _, _) {
    (purpose is :booklet(asked) and asked == judge)
      and (last Register.release returned decided and decided == poems)
  }

  claim before booklet_file.write(_, name, _) { copies.deliver(judge: name) returned _ }

  // A batch doesn't count as given unless its delivery succeeded.
  claim before Register.confirm(_, judge) { copies.deliver(judge: judge) returned _ }

  top = io.Folder.open_to_edit(folder)
  var office = Office.open(folder)
  competition = try inbox.read_settings(top)
  if purpose is :booklet(name) and not competition.rules.is_judge(name) { fail NotAJudge { name } }
  loaded = office.load()
  var register = copy loaded

  (settled, problems) = take_in(top, inbox, competition, edit register)
  if purpose is :close {
    register.close(now) catch e {
      office.sync()
      fail e
    }
  }

  // This has to follow `take_in`, which decides the texts that are current or held. It has to come
  // before the steps below, which only read the findings, and would each screen a bulky text again.
  register.renew_findings(competition)
  register.screen_booklets(competition)
  var troubles = List<Trouble>()
  unchecked = staleness.check(top, inbox, competition, loaded, register, edit troubles)
  arrived = find_arrivals(top, competition, register, edit troubles)
  today = local.to_local(now).date
  released = register.release(competition, today, settled, arrived, unchecked.is_empty())

  // Copies are taken back first, so that a full disk can't hold up a withdrawal.
  issued = Set.of(register.ledger.numbers.values())
  booklets = Booklets { archive: register.archive, issued, office }
  removal.take_back(top, released, booklets, edit troubles, unchecked)
  office.save(register)

  var has_sent_batch = false
  for judge, _ in arrived {
    invariant every done, _ in arrived { _rest.has(done) or copies.deliver(judge: done) called }
    invariant every listed in competition.rules.judges {
      _rest.has(listed.folder)
        or copies.deliver(judge: listed.folder) returned _
        or any trouble in troubles { trouble.judge == listed.folder }
    }

    copies.deliver(top, judge, released) catch e {
      troubles.push(Trouble { judge, error: e })
      continue
    }

    if register.confirm(judge) { has_sent_batch = true }
  }

  // This can't wait for the next round, by when a judge may have read a copy and removed it.
  if has_sent_batch { office.save(register) }

  // A booklet that can't be written is no part of the report, since no later round tries again.
  reported = copy troubles
  var booklet: Printing? = none
  if purpose is :booklet(reader) {
    booklet = print_booklet(top, reader, released, edit register, edit office, edit troubles)
  }

  owed = office.reminders().filter(judge => released.any(poem => poem.judges.has(judge)))
  all_problems = problems
    + unchecked.keys().map(judge => Problem.unchecked(judge))
    + owed.map(judge => Problem.booklet_removed(judge))
  Report { tally, text } =
    report.write(competition, register, released, all_problems, reported, local)
  office.save_report(text)
  Outcome { tally, troubles, booklet }
}

// Says in the report why there could be no round, since the secretary may never see the log.
pub fn report_stoppage(folder: Path, reason: Str, local: Zone) {
  var office = Office.open(folder)

  // The register may be just what's wrong, and the reason still has to get through.
  closed_at = office.load().closed_at catch _ { none }
  office.save_report(report.write_stoppage(reason, closed_at, local, office.read_report()))
}

fn print_booklet(
  top: io.Folder,
  judge: Str,
  released: [Released],
  edit register: Register,
  edit office: Office,
  edit troubles: List<Trouble>,
) -> Printing {
  proved require released.map(poem => poem.number).is_sorted()
  proved require released.all_distinct(poem => poem.number)

  // It has each of the judge's poems once, lowest number first, and no others.
  claim before booklet_file.write(_, reader, chosen) {
    reader == judge
      and not chosen.is_empty()
      and (every poem in chosen { released.has(poem) and poem.judges.has(judge) })
      and (every poem in released { chosen.has(poem) or not poem.judges.has(judge) })
      and chosen.map(poem => poem.number).is_sorted()
      and chosen.all_distinct(poem => poem.number)
      and every trouble in old troubles { trouble.judge != judge }
  }

  claim if succeeds { (result is :written(_)) == (booklet_file.write returned _) }
  claim before Office.drop_reminder(_, name) { booklet_file.write(judge: name) returned _ }

  if troubles.any(trouble => trouble.judge == judge) { return :prevented }
  poems = released.filter(poem => poem.judges.has(judge))
  if poems.is_empty() { return :no_poems }

  register.record_booklet(poems)
  office.save(register)
  booklet_file.write(top, judge, poems) catch e {
    troubles.push(Trouble { judge, error: e })
    return :prevented
  }

  office.drop_reminder(judge)
  :written(poems.size)
}

// Returns the poets whose folders were read, and what couldn't be.
fn take_in(
  top: io.Folder,
  inbox: Inbox,
  competition: Competition,
  edit register: Register,
) -> (Set<Text>, List<Problem>) {
  // A poet's entries follow what was just read from their own folder.
  claim before Register.take_in(_, owner, texts, _, _, _) {
    any Inbox.read_folder(_, _, name, _) returned :settled(read, _) {
      name == owner and read == texts
    }
  }

  // Only a folder that has been taken in can fill a batch.
  claim if succeeds {
    every name in result.0 { Register.take_in(poet: name) called }
  }

  var settled = Set<Text>(), problems = List<Problem>()
  for poet in inbox.poets() {
    if not competition.entrants.has(poet) { problems.push(:unlisted(poet)) }
  }

  for poet, entrant in competition.entrants {
    match inbox.read_folder(top, poet, competition.rules.largest_poem_bytes) {
      :changing => if inbox.is_overdue(poet) { problems.push(:changing(poet)) }
      :unreadable(reason) => problems.push(:unreadable(poet, "{reason}"))
      :settled(uploads, unread) => {
        unread_files = unread.map(each => each.file)
        register.take_in(poet, uploads, unread_files, Screen(entrant), inbox.stamps(poet))
        settled.add(poet)
        for each in unread { problems.push(:unread(poet, each.file, each.obstacle)) }
      }
    }
  }

  (settled, problems)
}

// Returns what each judge has of a batch that an earlier round didn't finish. A judge is left out
// if there's no telling, and gets nothing in this round.
fn find_arrivals(
  top: io.Folder,
  competition: Competition,
  register: Register,
  edit troubles: List<Trouble>,
) -> Map<Text, Set<Int>> {
  claim troubles.size > (old troubles).size
    or every judge in competition.rules.judges { result.has(judge.folder) }

  claim every judge in competition.rules.judges {
    result.has(judge.folder) or any trouble in troubles { trouble.judge == judge.folder }
  }

  var arrived = Map<Text, Set<Int>>()
  for judge in competition.rules.judges {
    found = copies.find(top, judge.folder, register.ledger.batch_for(judge.folder)) catch e {
      troubles.push(Trouble { judge: judge.folder, error: e })
      continue
    }

    arrived[judge.folder] = found
  }

  arrived
}
