// blind-copies: passes a competition's poems to its judges under numbers. README.md is the manual.
import cli
import io
import ./booklet_file
import ./competition
import ./copies
import ./kinship { Kinship }
import ./office { Office }
import ./one_round
import ./portfolio { Portfolio }
import ./register { Register }
import ./removal
import ./round
import ./watcher

// Only a round decides what the judges should have, and changes their folders.
claim never uses Register.release except [round.run]
claim never uses Register.confirm except [round.run]
claim never uses copies.deliver except [round.run]
claim never uses removal.take_back except [round.run]
claim never uses booklet_file.write except [round.run]

// Only the approve command approves anything.
claim never uses Portfolio.approve except [approve]

// Only a round closes the entries, and only the reopen command undoes that.
claim never uses Portfolio.close except [round.run]
claim never uses Portfolio.reopen except [reopen]

// A fresh register would number every poem again.
claim never uses Register.new except [Office.load]

claim never uses files except [
  files.read,
  io.Folder.open_to_edit,
  copies.deliver,
  removal.take_back,
  booklet_file.write,
  Office.add_reminder,
  Office.drop_reminder,
  Office.open,
  Office.save,
  Office.save_report,
  Office.sync,
]

// Passes the poems in FOLDER/entries to FOLDER/judges, under numbers that hide who wrote them.
type Command =
  // keep the judges' folders up to date, until stopped
  | watch(folder: cli.File, Timing)
  // deal with what's there now, and exit
  | once(folder: cli.File, Timing)
  // do the same, and then hold whatever comes later for the secretary
  | close(folder: cli.File, Timing)
  // undo a close
  | reopen(folder: cli.File)
  // do a round, and put a judge's poems in one file to print
  | booklet(folder: cli.File, judge: Text, Timing)
  // let a held poem through, by its code in the report
  | approve(folder: cli.File, code: Text, Ruling)
  // make a new entry of a file that was taken for a revision
  | separate(folder: cli.File, poet: Text, file: Text)

data Timing {
  settle: SettleTime = 30s,  // how long a folder has to be still before it's read
}

data Ruling {
  is_new: Bool,            // it's a separate entry
  revises: EntryOrdinal?,  // it's a revision of this one of its poet's entries
} where not (is_new and revises is not none), "--new and --revises can't both be right"

type EntryOrdinal = Int where it >= 1
type SettleTime = Duration where it > 0s, "has to be above zero"

Command is cli.Cli
Timing is cli.Cli { settle as "--settle DURATION" }
Ruling is cli.Cli { is_new as "--new", revises as "--revises ENTRY" }

fn Ruling.kinship(self) -> Kinship? {
  if @revises is some(ordinal) {
    :revises(ordinal - 1)
  } else if @is_new {
    :new_entry
  } else {
    none
  }
}

fn reopen(folder: Path) -> u8 {
  var office = Office.open(folder)
  var register = office.load()
  register.reopen() catch e {
    office.sync()
    fail e
  }

  office.save(register)
  Console.line("entries are open")
  0
}

fn approve(folder: Path, code: Str, ruling: Kinship?) -> u8 {
  settings = competition.load(folder)
  var office = Office.open(folder)
  var register = office.load()
  path = register.approve(settings, code, ruling)
  office.save(register)
  Console.line("approved {path}")
  0
}

fn separate(folder: Path, poet: Str, file: Str) -> u8 {
  var office = Office.open(folder)
  var register = office.load()
  register.separate(poet, file)
  office.save(register)
  Console.line("{file} is now a separate entry")
  0
}

fn run(command: Command) -> u8 {
  // A text is approved only by the code that the secretary typed, and only one at a time.
  claim before Register.approve(_, _, code, _) {
    command is :approve(_, typed, _) and typed == code and not Register.approve called
  }

  match command {
    :watch(folder, timing) => watcher.run(folder.path(), timing.settle)
    :once(folder, timing) => one_round.run(folder.path(), timing.settle, :routine)
    :close(folder, timing) => one_round.run(folder.path(), timing.settle, :close)
    :reopen(folder) => reopen(folder.path())
    :booklet(folder, judge, timing) => one_round.run(folder.path(), timing.settle, :booklet(judge))
    :approve(folder, code, ruling) => approve(folder.path(), code, ruling.kinship())
    :separate(folder, poet, file) => separate(folder.path(), poet, file)
  }
}

fn main() -> u8 {
  command = cli.read<Command>("blind-copies") catch e { return cli.report(e) }
  run(command) catch e { io.report(1, "blind-copies: {e}") }
}
