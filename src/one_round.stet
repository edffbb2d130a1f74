// The way to a round for `once`, `close` and `booklet`: wait for the folders to settle, do one
// round, and say how it went. `watch` comes to its rounds by watcher.stet.
import io
import sockets
import system
import tasks
import zone { Zone }
import ./competition
import ./inbox { Inbox }
import ./office { Office }
import ./register { AlreadyClosed }
import ./report
import ./round { NotAJudge, Outcome, Printing, Purpose }

// Returns the exit code.
pub fn run(folder: Path, settle_time: Duration, purpose: Purpose) -> u8 {
  (exit_code, received) = {
    refuse_early(folder, purpose)
    sockets.until_signal(round.stop_signals, round.grace, () => {
      var inbox = Inbox(settle_time, :one_round)
      _ = inbox.look(io.Folder.open_to_read(folder))
      if tasks.sleep(settle_time) is not :woke { return 1 }

      // A signal mustn't leave the judges with part of a batch.
      tasks.uncanceled(forever, () => work(folder, edit inbox, purpose))
    })
  } catch e {
    // A refusal is no sign that anything is wrong with the competition.
    if e is not AlreadyClosed(_) | NotAJudge(_) { amend_any_report(folder, "{e}") }
    fail e
  }

  if received is some(signal) { Signals.exit_with_signal(signal) }
  exit_code
}

// The round would refuse too, but only after the settling time, and if nothing else stopped it.
fn refuse_early(folder: Path, purpose: Purpose) {
  match purpose {
    :routine => {}
    :close => if is_closed(folder) { fail AlreadyClosed {} }
    :booklet(name) => if not competition.load(folder).rules.is_judge(name) {
      fail NotAJudge { name }
    }
  }
}

fn is_closed(folder: Path) -> Bool {
  var office = Office.open(folder)
  office.sync()
  office.load().closed_at is not none
}

fn work(folder: Path, edit inbox: Inbox, purpose: Purpose) -> u8 {
  local = zone.local(system.time_zone())
  _ = inbox.look(io.Folder.open_to_read(folder))
  outcome = round.run(folder, inbox, Clock.now(), local, purpose) else {
    amend_any_report(folder, report.changing_settings)
    return io.report(1, "blind-copies: the settings are being changed, so nothing was done")
  }

  announce(outcome, purpose)
  if outcome.troubles.is_empty() and outcome.booklet is none | some(:written(_)) { 0 } else { 1 }
}

fn announce(outcome: Outcome, purpose: Purpose) {
  Console.line("{outcome.tally}")
  if purpose is :close { Console.line("entries are closed") }
  for trouble in outcome.troubles { Log.line("blind-copies: {trouble.error}") }
  if purpose is :booklet(judge) and outcome.booklet is some(printing) {
    announce_booklet(judge, printing)
  }
}

fn announce_booklet(judge: Str, printing: Printing) {
  match printing {
    :written(count) =>
      Console.print("booklet for {judge}: {count} {if count == 1 { "poem" } else { "poems" }}")
    :no_poems => Log.line("blind-copies: {judge} has no poems")
    :prevented => Log.line("blind-copies: trouble with the folder prevented a booklet for {judge}")
  }
}

// With no report, there's none to mislead the secretary, and the folder may not be a competition.
fn amend_any_report(folder: Path, reason: Str) {
  // If the time zone is what's wrong, the reason says so.
  local = zone.local(system.time_zone()) catch _ { Zone.new_utc() }
  (if office.has_report(folder) { round.report_stoppage(folder, reason, local) }) catch e {
    Log.line("blind-copies: the report can't be saved: {e}")
  }
}
