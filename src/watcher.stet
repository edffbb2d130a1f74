// The event loop. The system's events only say when to look, and what's found decides the rest, so
// a lost event delays the work but can't change it.
import file_watch
import io
import sockets
import system
import tasks
import zone { Zone }
import ./inbox { Inbox }
import ./office
import ./report
import ./round

// A round is run at least this often. That notices closing day, retries what failed, mends copies
// and covers disks that send no events.
const round_interval = 1m

// Events are gathered for this long, so that a long upload doesn't cause a look at every write.
const gathering_time = 1s

// What has gone this many settling times without settling is reported.
const overdue_settling_times = 10

type Watcher {
  folder: Path,
  local: Zone,
  inbox: Inbox,
  next_round: MonotonicTime,
  has_look_failed: Bool = false,
  last_logged: Text = "",
}

// Runs until a signal stops it, or the competition's folder goes away. Returns the exit code.
pub fn run(folder: Path, settle_time: Duration) -> u8 {
  local = zone.local(system.time_zone())
  _ = sockets.until_signal(round.stop_signals, round.grace, () => watch(folder, settle_time, local))
  0
}

fn watch(folder: Path, settle_time: Duration, local: Zone) {
  // The watch begins before the first look, so that nothing can change unseen between the two.
  var events = file_watch.watch_tree_filtered(folder, ["/judges"], is_too_deep)
  inbox = Inbox(settle_time, :watching(settle_time * overdue_settling_times))
  var watcher = Watcher { folder, local, inbox, next_round: Clock.monotonic() }
  Log.line("watching {folder.display()}")

  while not tasks.is_canceled() {
    // A signal mustn't leave the judges with part of a batch.
    tasks.uncanceled(forever, () => watcher.work() catch e { watcher.hold_up("{e}") })
    _ = tasks.sleep(min(gathering_time, settle_time))

    wake = min(watcher.next_round, watcher.inbox.next_news() else watcher.next_round)
    patience = max(wake - Clock.monotonic(), 1ms)
    changes = tasks.limit_waits(patience, () => events.next_skipping(is_too_deep)) catch e {
      if e.reason is :closed { fail e }
      if e.reason is not :canceled { Log.line("changes may be noticed late: {e}") }
      continue
    }

    for change in changes else [] {
      if change.kind is :watch_ended { fail io.error(folder, :missing) }

      // This is how another run's approval arrives.
      if change.name == office.register_file.bytes { watcher.next_round = Clock.monotonic() }
    }
  }
}

// Nothing below a poet's folder is read, and a poet mustn't be able to use up the system's watches.
fn is_too_deep(path: [u8], is_folder: Bool) -> Bool {
  is_folder and path.count(byte => byte == '/') >= 2
}

fn Watcher.work(edit self) {
  is_due = Clock.monotonic() >= @next_round
  if is_due { @next_round = Clock.monotonic() + round_interval }
  has_news = @inbox.look(io.Folder.open_to_read(@folder)) catch e {
    @has_look_failed = true
    fail e
  }

  // A look that failed may have missed news, and has left its failure in the report.
  has_recovered = replace(edit @has_look_failed, false)
  if not (has_news or is_due or has_recovered) { return }

  outcome = round.run(@folder, @inbox, Clock.now(), @local, :routine) else {
    if @inbox.are_settings_overdue() { @hold_up(report.changing_settings) }
    return
  }

  lines = ["{outcome.tally}"] + outcome.troubles.map(trouble => "{trouble.error}")
  @log_if_new(lines.join("; "))
}

// Says why there was no round, in the report and in the log.
fn Watcher.hold_up(edit self, reason: Str) {
  message = report.held_up(reason)
  round.report_stoppage(@folder, reason, @local) catch e {
    return @log_if_new("{message}; nor can the report be saved: {e}")
  }

  @log_if_new(message)
}

fn Watcher.log_if_new(edit self, message: Str) {
  if message != @last_logged { Log.line(system.unquoted_line(message)) }
  @last_logged = message
}
