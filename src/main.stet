// blind-copies: passes a competition's poems to its judges under numbers. README.md is the manual.
import cli
import io
import system
import tasks
import zone
import ./inbox { Inbox }
import ./round

// Passes the poems in FOLDER/entries to FOLDER/judges, under numbers that hide who wrote them.
type Command =
  | once(folder: cli.File, Timing)  // deal with what's there now, and exit

data Timing {
  settle: SettleTime = 30s,  // how long a folder has to be still before it's read
}

type SettleTime = Duration where it > 0s, "has to be above zero"

Command is cli.Cli
Timing is cli.Cli { settle as "--settle DURATION" }

fn run_once(folder: Path, settle_time: Duration) -> u8 {
  local = zone.local(system.time_zone())
  var inbox = Inbox(settle_time)
  _ = inbox.look(io.Folder.open_to_read(folder))
  _ = tasks.sleep(settle_time)
  _ = inbox.look(io.Folder.open_to_read(folder))
  outcome = round.run(folder, inbox, local.to_local(Clock.now()).date)
    else return io.report(1, "blind-copies: the settings are being changed, so nothing was done")

  Console.line("{outcome.tally}")
  for trouble in outcome.troubles { Log.line("blind-copies: {trouble}") }
  if outcome.troubles.is_empty() { 0 } else { 1 }
}

fn run(command: Command) -> u8 {
  match command {
    :once(folder, timing) => run_once(folder.path(), timing.settle)
  }
}

fn main() -> u8 {
  command = cli.read<Command>("blind-copies") catch e { return cli.report(e) }
  run(command) catch e { io.report(1, "blind-copies: {e}") }
}
