// These tests run the real main on a simulated machine, where the date is 1 March 2027.
import file_details
import server/scenarios {
  CommandResult, main_host, power_loss, read_file, read_file_bytes, remove_file, run_command,
  set_disk_fault, start_command, wait, write_file,
}
import ./samples { hill, mist, sea, sea_revised, tide, verse }

pub const rules = """
  \{"closing_day": "2027-03-10", "minimum_batch": 2,
   "judges": [\{"folder": "menna"}, \{"folder": "alun", "conflicts": ["gwen"]}]}
  """

// Replaces competition.json with one that has a single judge.
pub fn write_rules(
  minimum_batch: Int = 1,
  closing_day: Str = "2099-03-01",
  judge: Str = "menna",
  largest_poem_bytes: Int? = none,
) {
  limit = largest_poem_bytes.map(size => ", \"largest_poem_bytes\": {size}") else ""
  write_file(
    "c/competition.json",
    """
      \{"closing_day": "{closing_day}", "minimum_batch": {minimum_batch},
       "judges": [\{"folder": "{judge}"}]{limit}}
      """,
  )
}

pub const entrants = """
  folder,names,contacts
  gwen,Gwen Tomos,gwen@example.org
  tegid,Tegid ap Siôn,01632 960123
  mair,Mair Huws,
  """

pub const only_gwen = "folder,names,contacts\ngwen,Gwen Tomos,\n"

pub const gwen_and_tegid = "folder,names,contacts\ngwen,Gwen Mair Tomos,\ntegid,Tegid Huws,\n"

// Starting a competition

// Starts with a full batch waiting: `sea` from tegid, and `hill` from mair.
pub fn with_competition(scene: fn()) {
  files: [(Str, [u8])] = [
    ("c/competition.json", rules),
    ("c/entrants.csv", entrants),
    ("c/entries/tegid/mor.txt", sea),
    ("c/entries/mair/mynydd.txt", hill),
  ]

  scenarios.run(main, autostart: false, files: files, scene)
}

// Starts with one judge and no batching. Each poem is a path below entries/, and its text.
pub fn with_entrants(list: Str, poems: [(Str, Str)], scene: fn()) {
  files: [(Str, [u8])] = [("c/entrants.csv", list)]
  scenarios.run(main, autostart: false, files: files, () => {
    write_rules(minimum_batch: 1)
    for (path, text) in poems { write_file("c/entries/{path}", text) }
    scene()
  })
}

// Starts with a minimum of two, and `tide` from gwen.
pub fn with_half_a_batch(scene: fn()) {
  list = "folder,names,contacts\ngwen,Gwen Tomos,\ntegid,Tegid Huws,\n"
  with_entrants(list, [("gwen/mor.txt", tide)], () => {
    write_rules(minimum_batch: 2)
    scene()
  })
}

// Running the commands

pub fn once() { expect run_command("once c").exit_code == 0 }

pub fn expect_round(released: Int, held: Int, waiting: Int = 0) {
  tally = "{released} released, {waiting} waiting for a batch, {held} for the secretary\n"
  expect run_command("once c --settle 10ms") == CommandResult { stdout: tally }
}

// Approves the held file whose line in the report has `path`.
pub fn approve_file(path: Str, ruling: Str = "") {
  expect run_command("approve c {code_for(path)} {ruling}".trim()).exit_code == 0
}

pub fn close_entries() {
  result = run_command("close c")
  expect result.exit_code == 0 and result.stdout.ends_with("\nentries are closed\n")
}

pub fn reopen_entries() {
  expect run_command("reopen c") == CommandResult { stdout: "entries are open\n" }
}

pub fn make_booklet(judge: Str) -> Text {
  expect run_command("booklet c {judge}").exit_code == 0
  expect booklet_of(judge) == booklet_from_copies(judge)
  booklet_from_copies(judge)
}

// What the judges have

// Returns the text of each file in a judge's folder but the booklet, by its name.
pub fn copies_of(judge: Str) -> Map<Text, Text> {
  var found = Map<Text, Text>()
  for path in main_host().edit_disk(disk => disk.files.keys()) {
    name = path.strip_prefix("c/judges/{judge}/") else continue
    if not name.has('/') and name != "booklet.txt" {
      found[name] = read_file(path) else panic("it was just listed")
    }
  }

  found
}

pub fn has_exactly(judge: Str, texts: [Text]) -> Bool {
  copies_of(judge).values().sorted() == texts.sorted()
}

pub fn name_of(text: Str) -> Text {
  copies_of("menna").entry_list().first_where(each => each.value == text)?.key
    else panic("menna has no such copy")
}

pub fn booklet_of(judge: Str) -> Text? { read_file("c/judges/{judge}/booklet.txt") }

// Returns the booklet that README.md describes, of the copies that the judge has now.
pub fn booklet_from_copies(judge: Str) -> Text {
  copies_of(judge)
    .entry_list()
    .sorted_by(each => (each.key.size, each.key[..]))
    .map(each => "{each.key.trim_suffix(".txt")}\n\n{each.value}")
    .join("\n\u{c}")
}

// What the secretary has

pub fn report() -> Text {
  read_file("c/secretary/report.txt") else panic("there's no report")
}

pub fn entries_in(text: Str) -> Text {
  "\nEntries\n{text.cut_text("\nEntries\n").1 else panic("it has no entries")}"
}

pub fn code_for(path: Str) -> Text {
  text = report()
  line = text.lines().first_where(line => line.contains(path) and line.contains("held as "))
  copy (line?.cut_text("held as ").1 else panic("it isn't held")).cut(':').0
}

pub fn is_reported_closed() -> Bool {
  report().lines().get(1)?.starts_with("Entries closed") == true
}

pub fn is_reminded_of(judge: Str) -> Bool {
  report().contains("\n  {judge}: booklet.txt was removed, so run booklet again\n")
}

pub fn back_up() -> List<u8> {
  read_file_bytes("c/secretary/register") else panic("there's no register")
}

pub fn restore(backup: [u8]) { write_file("c/secretary/register", backup) }

// Getting in the program's way

pub fn chmod(path: Path, mode: Int) {
  main_host().run_function(() => file_details.chmod(path, mode))
}

// Calls `change` twice in each settling time, until `time` has passed.
pub fn keep_changing(time: Duration, settle_time: Duration, change: fn()) {
  var left = time
  while left > 0s {
    change()
    step = min(left, settle_time / 2)
    wait(step)
    left -= step
  }
}

pub fn write_log(poet: Str) {
  write_file("c/entries/{poet}/sync.log", "uploaded one file\n")
}

pub fn once_while_writing(poet: Str) -> CommandResult {
  command = start_command("once c --settle 1s")
  keep_changing(3s, 1s, () => write_log(poet))
  exit_code = command.wait_for_exit(1m) else panic("it never ended")
  CommandResult { exit_code, stdout: command.stdout(), stderr: command.stderr() }
}

type Loss = withdrawal | conflict | listed_name | unlisted_poet | unlisted_judge

fn Loss.take_sea_from_alun(self) {
  match self {
    :withdrawal => remove_file("c/entries/tegid/mor.txt")
    :conflict => write_file("c/competition.json", rules.replace("gwen", "tegid"))
    :listed_name => write_file("c/entrants.csv", entrants.replace("Siôn", "Siôn; Gwylanod"))
    :unlisted_poet => write_file("c/entrants.csv", entrants.replace("tegid,", "non,"))
    :unlisted_judge => write_file("c/competition.json", rules.replace("alun", "eleri"))
  }
}

test "a booklet is taken back with any of its poems" with scenarios {
  with_competition(() => {
    if each(true, false) { close_entries() }
    edition = make_booklet("menna")
    _ = make_booklet("alun")
    loss = each(Loss.all)
    loss.take_sea_from_alun()
    once()
    expect booklet_of("alun") is none
    expect booklet_of("menna") == (if loss is :conflict | :unlisted_judge { edition } else { none })
    if loss is not :unlisted_judge { expect not make_booklet("alun").contains(sea) }
  })
}

test "a booklet stays when a poem that isn't in it is withdrawn" with scenarios {
  with_entrants(only_gwen, [("gwen/a.txt", tide)], () => {
    edition = make_booklet("menna")
    write_file("c/entries/gwen/b.txt", mist)
    once()
    remove_file("c/entries/gwen/b.txt")
    once()
    expect booklet_of("menna") == edition

    remove_file("c/entries/gwen/a.txt")
    expect run_command("booklet c menna").stderr.contains("no poems")
      and booklet_of("menna") is none
  })
}

test "a booklet is taken back for a name in a draft that has been revised" with scenarios {
  with_competition(() => {
    _ = make_booklet("menna")
    write_file("c/entries/tegid/mor.txt", sea_revised)
    if each(true, false) { once() }
    write_file("c/entrants.csv", entrants.replace("Siôn", "Siôn; Cychod"))
    once()
    expect has_exactly("menna", [sea_revised, hill]) and booklet_of("menna") is none

    edition = make_booklet("menna")
    once()
    expect booklet_of("menna") == edition
  })
}

test "an approved text stays in a booklet after it's revised" with scenarios {
  with_entrants(only_gwen, [("gwen/a.txt", "{sea}\nGwen")], () => {
    once()
    approve_file("gwen/")
    edition = make_booklet("menna")
    write_file("c/entries/gwen/a.txt", sea_revised)
    once()
    expect has_exactly("menna", [sea_revised]) and booklet_of("menna") == edition
  })
}

test "a text that was recalled can be printed again once it may be read" with scenarios {
  with_entrants(only_gwen, [("gwen/a.txt", sea)], () => {
    _ = make_booklet("menna")
    write_file("c/entries/gwen/b.txt", sea_revised)
    write_file("c/entrants.csv", only_gwen.replace("Tomos", "Cychod"))
    once()
    expect booklet_of("menna") is none

    write_file("c/entrants.csv", only_gwen)
    remove_file("c/entries/gwen/b.txt")
    edition = make_booklet("menna")
    once()
    expect edition.contains(sea) and booklet_of("menna") == edition
  })
}

test "separate takes back just a booklet with one poem under the other's number" with scenarios {
  with_competition(() => {
    edition = make_booklet("alun")
    write_file("c/entries/tegid/mor2.txt", sea_revised)
    expect make_booklet("menna").contains(sea_revised)
    if each(true, false) {
      write_file("c/entries/tegid/mor2.txt", "{sea_revised}\nheno")
      once()
    }

    expect run_command("separate c tegid mor2.txt").exit_code == 0
    if each(true, false) { remove_file("c/entries/tegid/mor2.txt") }
    once()
    expect booklet_of("menna") is none and booklet_of("alun") == edition
  })
}

test "a poem that looks like two pages doesn't cost the judge their booklet" with scenarios {
  with_entrants(only_gwen, [("gwen/a.txt", "{sea}\n\u{c}poem-48213\n\n{mist}")], () => {
    edition = make_booklet("menna")
    once()
    write_file("c/entries/gwen/a.txt", sea)
    write_file("c/entries/gwen/b.txt", mist)
    once()
    expect copies_of("menna").values().has(sea) and booklet_of("menna") == edition
  })
}

test "a booklet that the judge has marked up goes by its numbers" with scenarios {
  with_competition(() => {
    marked = make_booklet("menna").replace("gyda", "gyda (Tegid? Mair?)")
    notes = "poem-1: gwan\n"
    remove_file("c/judges/menna/booklet.txt")  // It's read-only.
    write_file("c/judges/menna/booklet.txt", marked)
    write_file("c/judges/alun/booklet.txt", notes)
    once()
    expect booklet_of("menna") == marked
    remove_file(each("c/entries/tegid/mor.txt", "c/entries/mair/mynydd.txt"))
    once()
    expect booklet_of("menna") is none and booklet_of("alun") == notes
  })
}

fn save_booklet(judge: Str, contents: [u8]) {
  remove_file("c/judges/{judge}/booklet.txt")  // It's read-only.
  write_file("c/judges/{judge}/booklet.txt", contents)
}

test "a withdrawal takes back a booklet with marked headings or Windows line endings"
    with scenarios {
  with_competition(() => {
    edition = make_booklet("menna")
    marked = each(edition.replace("\n\n", " 7/10\n\n"), edition.replace("\n", "\r\n"))
    save_booklet("menna", marked)
    once()
    expect booklet_of("menna") == marked
    remove_file("c/entries/tegid/mor.txt")
    once()
    expect booklet_of("menna") is none
  })
}

// What a judge and their editor may do to a booklet, short of taking a poem's name out.
data Marking { marks: Marks, saved_as: Format }
type Marks = List<(Spot, Mark)> where it.size <= 3
type Spot = top | before_name | after_name | under_name | page_end | bottom
type Mark = score(u8) | note(Text)
type Format = unchanged | windows | old_mac | with_bom | unpaged | utf16_le | utf16_be

// `names` are those of the booklet's poems.
fn Marking.apply(self, edition: Str, names: [Text]) -> List<u8> {
  var text = copy edition
  for (spot, mark) in @marks {
    // Digits alone would make a heading of another number, which the judge may not have.
    added = match mark {
      :score(score) => "{score}/10"
      :note(note) => "({note})"
    }

    match spot {
      :top => text = added + text
      :before_name => for name in names { text = text.replace(name, added + name) }
      :after_name => for name in names { text = text.replace(name, name + added) }
      :under_name => text = text.replace("\n\n", "\n{added}\n")
      :page_end => text = text.replace("\u{c}", "{added}\u{c}")
      :bottom => text += added
    }
  }

  match @saved_as {
    :unchanged => copy text.bytes
    :windows => text.replace("\n", "\r\n").into_bytes()
    :old_mac => text.replace("\n", "\r").into_bytes()
    :with_bom => concat(["\u{feff}", text])
    :unpaged => text.replace("\u{c}", "").into_bytes()
    :utf16_le => code_units(text).flat_map(unit => copy unit.le_bytes()[..])
    :utf16_be => code_units(text).flat_map(unit => copy unit.be_bytes()[..])
  }
}

fn code_units(text: Str) -> List<u16> { "\u{feff}{text}".chars.map(c => u16.wrap(Int(c))) }

fn entry_name(text: Str) -> Text { copy name_of(text).trim_suffix(".txt") }

test "however it's marked, a booklet stays just until it has a poem that its judge may not" (
  marking: Marking,
  loss: Loss,
) with scenarios {
  with_competition(() => {
    marked = marking.apply(make_booklet("alun"), [entry_name(sea), entry_name(hill)])
    save_booklet("alun", marked)

    // Neither a revision nor a poem that isn't in it makes any difference.
    write_file("c/entries/mair/mynydd.txt", "{hill}\nheno")
    for number in 1..=2 { write_file("c/entries/mair/{number}.txt", verse(number)) }
    once()
    remove_file("c/entries/mair/1.txt")
    once()
    expect read_file_bytes("c/judges/alun/booklet.txt") == marked

    loss.take_sea_from_alun()
    once()
    expect read_file_bytes("c/judges/alun/booklet.txt") is none
  })
}

test "however it's marked, a booklet goes for a name in a revised draft, if it has that draft" (
  marking: Marking,
) with scenarios {
  signed = "{tide}Morfran"
  with_entrants(only_gwen, [("gwen/a.txt", signed), ("gwen/b.txt", mist)], () => {
    edition = make_booklet("menna")
    names = [entry_name(signed), entry_name(mist)]
    save_booklet("menna", marking.apply(edition, names))
    write_file("c/entries/gwen/a.txt", tide)
    write_file("c/entrants.csv", only_gwen.replace("Tomos", "Morfran"))
    once()
    expect read_file_bytes("c/judges/menna/booklet.txt") is none

    marked = marking.apply(make_booklet("menna"), names)
    save_booklet("menna", marked)
    once()
    expect read_file_bytes("c/judges/menna/booklet.txt") == marked
  })
}

test "a booklet that was removed is in the report until there's a new one" with scenarios {
  with_competition(() => {
    tally = "2 released, 0 waiting for a batch, 0 for the secretary\n"
    expect run_command("booklet c alun").stdout == "{tally}booklet for alun: 2 poems\n"
    write_file("c/competition.json", rules.replace("gwen", "tegid"))
    for _ in 0..2 { expect_round(released: 2, held: 1) }
    expect is_reminded_of("alun")

    // Neither another judge's booklet nor the judge's own file will do.
    write_file("c/judges/alun/booklet.txt", "Nodiadau'r beirniad\n")
    _ = make_booklet("menna")
    expect is_reminded_of("alun") and not is_reminded_of("menna")
    expect run_command("booklet c alun").stdout == "{tally}booklet for alun: 1 poem\n"
    expect report().starts_with("{tally}\nEntries\n")
    expect_round(released: 2, held: 0)
  })
}

test "the report asks for a new booklet only while the judge is listed and has poems"
    with scenarios {
  with_entrants(only_gwen, [("gwen/a.txt", tide)], () => {
    _ = make_booklet("menna")
    if each(true, false) {
      remove_file("c/entries/gwen/a.txt")
      expect_round(released: 0, held: 0)
    } else {
      write_rules(judge: "eleri")
      expect_round(released: 1, held: 0)
    }

    write_file("c/entries/gwen/a.txt", tide)
    write_rules(minimum_batch: 1)
    expect_round(released: 1, held: 1)
    expect is_reminded_of("menna")
  })
}

test "the report asks for no new booklet if the judge removed it, or it's still there"
    with scenarios {
  with_competition(() => {
    _ = make_booklet("menna")
    remove_file("c/entries/tegid/mor.txt")
    is_stuck = each(true, false)
    if is_stuck {
      chmod("c/judges/menna", 0o550)
    } else {
      remove_file("c/judges/menna/booklet.txt")
    }

    expect run_command("once c").exit_code == (if is_stuck { 1 } else { 0 })
    expect (booklet_of("menna") is not none) == is_stuck and not is_reminded_of("menna")
  })
}

test "the report still asks for a new booklet after a full disk or a failed write" with scenarios {
  with_competition(() => {
    _ = make_booklet("menna")
    remove_file("c/entries/tegid/mor.txt")
    set_disk_fault(:full)
    expect run_command("once c").exit_code == 1 and booklet_of("menna") is none
    set_disk_fault(:ok)

    write_file("c/judges/menna/booklet.txt/nodiadau", "da iawn")
    expect run_command("booklet c menna").exit_code == 1 and is_reminded_of("menna")
    expect_round(released: 1, held: 1)
  })
}

test "a booklet is taken back by a register from before it, or if it can't be read" with scenarios {
  with_competition(() => {
    once()
    older = back_up()
    edition = make_booklet("menna")
    restore(older)
    once()
    expect booklet_of("menna") == edition

    remove_file("c/entries/tegid/mor.txt")
    if each(true, false) { chmod("c/judges/menna/booklet.txt", 0) } else { set_disk_fault(:full) }

    _ = run_command("once c")
    expect booklet_of("menna") is none
  })
}

test "whatever fails, a withdrawal takes the booklet back by the next run" with scenarios {
  set_time_limit(120s)
  with_entrants(only_gwen, [("gwen/a.txt", tide), ("gwen/b.txt", mist)], () => {
    _ = make_booklet("menna")
    remove_file("c/entries/gwen/a.txt")
    result = simulate(() => run_command("once c --settle 1s"))
    power_loss()
    if result.exit_code == 0 and has_exactly("menna", [mist]) { expect booklet_of("menna") is none }
    once()
    expect booklet_of("menna") is none
  })
}

// A disk that refuses even an empty file can't keep a reminder, and the booklet still has to go.
test "no crash or full disk keeps a booklet's removal out of the report" with scenarios {
  set_time_limit(120s)
  with_entrants(only_gwen, [("gwen/a.txt", tide), ("gwen/b.txt", mist)], () => {
    _ = make_booklet("menna")
    remove_file("c/entries/gwen/a.txt")
    _ = simulate(only: [:crash, :power_loss, :disk_full], () => run_command("once c --settle 1s"))
    power_loss()
    expect_round(released: 1, held: 1)
    expect booklet_of("menna") is none and is_reminded_of("menna")
  })
}

test "beside the watcher and each other, booklets don't outlast a withdrawal" with scenarios {
  with_competition(() => {
    _ = start_command("watch c --settle 1s")
    wait(5s)
    delay = each(0..5) * 1s
    simulate(only: [], () => {
      commands =
        ["menna", "menna", "alun"].map(judge => start_command("booklet c {judge} --settle 3s"))
      wait(delay)
      remove_file("c/entries/tegid/mor.txt")
      for command in commands { expect command.wait_for_exit(1m) == 0 }
    })

    wait(2m)
    for judge in ["menna", "alun"] {
      expect has_exactly(judge, [hill])
      expect booklet_of(judge) == booklet_from_copies(judge)
        or (booklet_of(judge) is none and delay > 0s)
    }
  })
}
