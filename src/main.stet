// blind-copies: passes a competition's poems to its judges under numbers. README.md is the manual.
import cli
import io
import sockets
import system
import tasks
import unix { SignalKind }
import zone { Zone }
import ./booklet_file
import ./competition { Competition }
import ./copies
import ./inbox { Inbox }
import ./kinship { Kinship }
import ./office { Office }
import ./portfolio { Portfolio, Refusal }
import ./register { AlreadyClosed, NotClosed, Register, UnknownCode, UnknownPoet }
import ./removal
import ./report
import ./round { NotAJudge, Printing, Purpose }
import ./watcher

// Only a round decides what the judges should have, and changes their folders.
claim never uses Register.release except [round.run]
claim never uses Register.confirm except [round.run]
claim never uses copies.deliver except [round.run]
claim never uses removal.take_back except [round.run]
claim never uses booklet_file.write except [round.run]

// Only the approve command approves anything.
claim never uses Portfolio.approve except [approve]

// Only a round closes the entries, and only the reopen command undoes that.
claim never uses Portfolio.close except [round.run]
claim never uses Portfolio.reopen except [reopen]

// A fresh register would number every poem again.
claim never uses Register.new except [Office.load]

claim never uses files except [
  files.read,
  io.Folder.open_to_edit,
  copies.deliver,
  removal.take_back,
  booklet_file.write,
  Office.add_reminder,
  Office.drop_reminder,
  Office.open,
  Office.save,
  Office.save_report,
  Office.sync,
]

// Passes the poems in FOLDER/entries to FOLDER/judges, under numbers that hide who wrote them.
type Command =
  // keep the judges' folders up to date, until stopped
  | watch(folder: cli.File, Timing)
  // deal with what's there now, and exit
  | once(folder: cli.File, Timing)
  // do the same, and then hold whatever comes later for the secretary
  | close(folder: cli.File, Timing)
  // undo a close
  | reopen(folder: cli.File)
  // do a round, and put a judge's poems in one file to print
  | booklet(folder: cli.File, judge: Text, Timing)
  // let a held poem through, by its code in the report
  | approve(folder: cli.File, code: Text, Ruling)
  // make a new entry of a file that was taken for a revision
  | separate(folder: cli.File, poet: Text, file: Text)

data Timing {
  settle: SettleTime = 30s,  // how long a folder has to be still before it's read
}

data Ruling {
  is_new: Bool,            // it's a separate entry
  revises: EntryOrdinal?,  // it's a revision of this one of its poet's entries
} where not (is_new and revises is not none), "--new and --revises can't both be right"

type EntryOrdinal = Int where it >= 1
type SettleTime = Duration where it > 0s, "has to be above zero"

Command is cli.Cli
Timing is cli.Cli { settle as "--settle DURATION" }
Ruling is cli.Cli { is_new as "--new", revises as "--revises ENTRY" }

fn Ruling.kinship(self) -> Kinship? {
  if @revises is some(ordinal) {
    :revises(ordinal - 1)
  } else if @is_new {
    :new_entry
  } else {
    none
  }
}

const stop_signals: List<SignalKind> = [:int, :term, :hup]

// How long a round that's under way has to finish, after a signal.
const grace = 1m

fn watch(folder: Path, settle_time: Duration) -> u8 {
  local = zone.local(system.time_zone())
  _ = sockets.until_signal(stop_signals, grace, () => watcher.run(folder, settle_time, local))
  0
}

fn run_once(folder: Path, settle_time: Duration, purpose: Purpose) -> u8 {
  {
    refuse_early(folder, purpose)
    settle_and_run(folder, settle_time, purpose)
  } catch e {
    // A refusal is no sign that anything is wrong with the competition.
    if e is not AlreadyClosed(_) | NotAJudge(_) { report_stoppage(folder, "{e}") }
    fail e
  }
}

// The round would refuse too, but only after the settling time, and if nothing else stopped it.
fn refuse_early(folder: Path, purpose: Purpose) {
  match purpose {
    :routine => {}
    :close => if is_closed(folder) { fail AlreadyClosed {} }
    :booklet(name) => if not read_settings(folder).rules.is_judge(name) { fail NotAJudge { name } }
  }
}

// With no report, there's none to mislead the secretary, and the folder may not be a competition.
fn report_stoppage(folder: Path, reason: Str) {
  // If the time zone is what's wrong, the reason says so.
  local = zone.local(system.time_zone()) catch _ { Zone.new_utc() }
  (if office.has_report(folder) { round.report_stoppage(folder, reason, local) }) catch e {
    Log.line("blind-copies: the report can't be saved: {e}")
  }
}

fn settle_and_run(folder: Path, settle_time: Duration, purpose: Purpose) -> u8 {
  (exit_code, received) = sockets.until_signal(stop_signals, grace, () => {
    var inbox = Inbox(settle_time, patience: 0s)
    _ = inbox.look(io.Folder.open_to_read(folder))
    if tasks.sleep(settle_time) is not :woke { return 1 }

    // A signal mustn't leave the judges with part of a batch.
    tasks.uncanceled(forever, () => run_round(folder, edit inbox, purpose))
  })

  if received is some(signal) { Signals.exit_with_signal(signal) }
  exit_code
}

fn run_round(folder: Path, edit inbox: Inbox, purpose: Purpose) -> u8 {
  local = zone.local(system.time_zone())
  _ = inbox.look(io.Folder.open_to_read(folder))
  outcome = round.run(folder, inbox, Clock.now(), local, purpose) else {
    report_stoppage(folder, report.changing_settings)
    return io.report(1, "blind-copies: the settings are being changed, so nothing was done")
  }

  Console.line("{outcome.tally}")
  if purpose is :close { Console.line("entries are closed") }
  for trouble in outcome.troubles { Log.line("blind-copies: {trouble.error}") }
  if purpose is :booklet(judge) and outcome.booklet is some(printing) { announce(judge, printing) }
  if outcome.troubles.is_empty() and outcome.booklet is none | some(:written(_)) { 0 } else { 1 }
}

fn announce(judge: Str, printing: Printing) {
  match printing {
    :written(count) =>
      Console.print("booklet for {judge}: {count} {if count == 1 { "poem" } else { "poems" }}")
    :no_poems => Log.line("blind-copies: {judge} has no poems")
    :prevented => Log.line("blind-copies: trouble with the folder prevented a booklet for {judge}")
  }
}

fn read_settings(folder: Path) -> Competition {
  competition.parse(io.read("{folder}/competition.json"), io.read_text("{folder}/entrants.csv"))
}

fn is_closed(folder: Path) -> Bool {
  var office = Office.open(folder)
  office.sync()
  office.load().closed_at is not none
}

fn reopen(folder: Path) -> u8 {
  var office = Office.open(folder)
  var register = office.load()
  register.reopen() catch NotClosed(_) {
    office.sync()
    return io.report(1, "blind-copies: the entries are not closed")
  }

  office.save(register)
  Console.line("entries are open")
  0
}

fn approve(folder: Path, code: Str, ruling: Kinship?) -> u8 {
  settings = read_settings(folder)
  var office = Office.open(folder)
  var register = office.load()
  path = register.approve(settings, code, ruling) catch e {
    return match e {
      UnknownCode(_) => io.report(1, "blind-copies: nothing is held as {code}, so see the report")
      Refusal(refusal) => io.report(1, "blind-copies: {refusal.message}")
    }
  }

  office.save(register)
  Console.line("approved {path}")
  0
}

fn separate(folder: Path, poet: Str, file: Str) -> u8 {
  var office = Office.open(folder)
  var register = office.load()
  register.separate(poet, file) catch e {
    return match e {
      UnknownPoet(_) => io.report(1, "blind-copies: {poet} has no entries")
      Refusal(refusal) => io.report(1, "blind-copies: {refusal.message}")
    }
  }

  office.save(register)
  Console.line("{file} is now a separate entry")
  0
}

fn run(command: Command) -> u8 {
  // A text is approved only by the code that the secretary typed, and only one at a time.
  claim before Register.approve(_, _, code, _) {
    command is :approve(_, typed, _) and typed == code and not Register.approve called
  }

  match command {
    :watch(folder, timing) => watch(folder.path(), timing.settle)
    :once(folder, timing) => run_once(folder.path(), timing.settle, :routine)
    :close(folder, timing) => run_once(folder.path(), timing.settle, :close)
    :reopen(folder) => reopen(folder.path())
    :booklet(folder, judge, timing) => run_once(folder.path(), timing.settle, :booklet(judge))
    :approve(folder, code, ruling) => approve(folder.path(), code, ruling.kinship())
    :separate(folder, poet, file) => separate(folder.path(), poet, file)
  }
}

fn main() -> u8 {
  command = cli.read<Command>("blind-copies") catch e { return cli.report(e) }
  run(command) catch e { io.report(1, "blind-copies: {e}") }
}
