// What the tests in scenes/ share. They run the real main on a simulated machine, where the date is
// 1 March 2027 and the competition's folder is c.
import file_details
import server/scenarios {
  CommandResult, main_host, read_file, read_file_bytes, run_command, start_command, wait,
  write_file,
}
import ./samples { hill, sea, tide }

// The settings

pub const rules = """
  \{"closing_day": "2027-03-10", "minimum_batch": 2,
   "judges": [\{"folder": "menna"}, \{"folder": "alun", "conflicts": ["gwen"]}]}
  """

// Replaces competition.json with one that has a single judge.
pub fn write_rules(
  minimum_batch: Int = 1,
  closing_day: Str = "2099-03-01",
  judge: Str = "menna",
  largest_poem_bytes: Int? = none,
) {
  limit = largest_poem_bytes.map(size => ", \"largest_poem_bytes\": {size}") else ""
  write_file(
    "c/competition.json",
    """
      \{"closing_day": "{closing_day}", "minimum_batch": {minimum_batch},
       "judges": [\{"folder": "{judge}"}]{limit}}
      """,
  )
}

pub const entrants = """
  folder,names,contacts
  gwen,Gwen Tomos,gwen@example.org
  tegid,Tegid ap Siôn,01632 960123
  mair,Mair Huws,
  """

pub const only_gwen = "folder,names,contacts\ngwen,Gwen Tomos,\n"

pub const gwen_and_tegid = "folder,names,contacts\ngwen,Gwen Mair Tomos,\ntegid,Tegid Huws,\n"

// Starting a competition

// Starts with a full batch waiting: `sea` from tegid, and `hill` from mair.
pub fn with_competition(scene: fn()) {
  files: [(Str, [u8])] = [
    ("c/competition.json", rules),
    ("c/entrants.csv", entrants),
    ("c/entries/tegid/mor.txt", sea),
    ("c/entries/mair/mynydd.txt", hill),
  ]

  scenarios.run(main, autostart: false, files: files, scene)
}

// Starts with one judge and no batching. Each poem is a path below entries/, and its text.
pub fn with_entrants(list: Str, poems: [(Str, Str)], scene: fn()) {
  files: [(Str, [u8])] = [("c/entrants.csv", list)]
  scenarios.run(main, autostart: false, files: files, () => {
    write_rules(minimum_batch: 1)
    for (path, text) in poems { write_file("c/entries/{path}", text) }
    scene()
  })
}

// Starts with a minimum of two, and `tide` from gwen.
pub fn with_half_a_batch(scene: fn()) {
  list = "folder,names,contacts\ngwen,Gwen Tomos,\ntegid,Tegid Huws,\n"
  with_entrants(list, [("gwen/mor.txt", tide)], () => {
    write_rules(minimum_batch: 2)
    scene()
  })
}

// Running the commands

pub fn once() { expect run_command("once c").exit_code == 0 }

pub fn expect_round(released: Int, held: Int, waiting: Int = 0) {
  tally = "{released} released, {waiting} waiting for a batch, {held} for the secretary\n"
  expect run_command("once c --settle 10ms") == CommandResult { stdout: tally }
}

// Approves the held file whose line in the report has `path`.
pub fn approve_file(path: Str, ruling: Str = "") {
  expect run_command("approve c {code_for(path)} {ruling}".trim()).exit_code == 0
}

pub fn close_entries() {
  result = run_command("close c")
  expect result.exit_code == 0 and result.stdout.ends_with("\nentries are closed\n")
}

pub fn reopen_entries() {
  expect run_command("reopen c") == CommandResult { stdout: "entries are open\n" }
}

pub fn make_booklet(judge: Str) -> Text {
  expect run_command("booklet c {judge}").exit_code == 0
  expect booklet_of(judge) == booklet_from_copies(judge)
  booklet_from_copies(judge)
}

// What the judges have

// Returns the text of each file in a judge's folder but the booklet, by its name.
pub fn copies_of(judge: Str) -> Map<Text, Text> {
  var found = Map<Text, Text>()
  for path in main_host().edit_disk(disk => disk.files.keys()) {
    name = path.strip_prefix("c/judges/{judge}/") else continue
    if not name.has('/') and name != "booklet.txt" {
      found[name] = read_file(path) else panic("it was just listed")
    }
  }

  found
}

pub fn has_exactly(judge: Str, texts: [Text]) -> Bool {
  copies_of(judge).values().sorted() == texts.sorted()
}

pub fn name_of(text: Str) -> Text {
  copies_of("menna").entry_list().first_where(each => each.value == text)?.key
    else panic("menna has no such copy")
}

pub fn booklet_of(judge: Str) -> Text? { read_file("c/judges/{judge}/booklet.txt") }

// Returns the booklet that README.md describes, of the copies that the judge has now.
pub fn booklet_from_copies(judge: Str) -> Text {
  copies_of(judge)
    .entry_list()
    .sorted_by(each => (each.key.size, each.key[..]))
    .map(each => "{each.key.trim_suffix(".txt")}\n\n{each.value}")
    .join("\n\u{c}")
}

// What the secretary has

pub fn report() -> Text {
  read_file("c/secretary/report.txt") else panic("there's no report")
}

pub fn entries_in(text: Str) -> Text {
  "\nEntries\n{text.cut_text("\nEntries\n").1 else panic("it has no entries")}"
}

pub fn code_for(path: Str) -> Text {
  text = report()
  line = text.lines().first_where(line => line.contains(path) and line.contains("held as "))
  copy (line?.cut_text("held as ").1 else panic("it isn't held")).cut(':').0
}

pub fn is_reported_closed() -> Bool {
  report().lines().get(1)?.starts_with("Entries closed") == true
}

pub fn is_reminded_of(judge: Str) -> Bool {
  report().contains("\n  {judge}: booklet.txt was removed, so run booklet again\n")
}

pub fn back_up() -> List<u8> {
  read_file_bytes("c/secretary/register") else panic("there's no register")
}

pub fn restore(backup: [u8]) { write_file("c/secretary/register", backup) }

// Getting in the program's way

pub fn chmod(path: Path, mode: Int) {
  main_host().run_function(() => file_details.chmod(path, mode))
}

// Calls `change` twice in each settling time, until `time` has passed.
pub fn keep_changing(time: Duration, settle_time: Duration, change: fn()) {
  var left = time
  while left > 0s {
    change()
    step = min(left, settle_time / 2)
    wait(step)
    left -= step
  }
}

pub fn write_log(poet: Str) {
  write_file("c/entries/{poet}/sync.log", "uploaded one file\n")
}

pub fn once_while_writing(poet: Str) -> CommandResult {
  command = start_command("once c --settle 1s")
  keep_changing(3s, 1s, () => write_log(poet))
  exit_code = command.wait_for_exit(1m) else panic("it never ended")
  CommandResult { exit_code, stdout: command.stdout(), stderr: command.stderr() }
}
