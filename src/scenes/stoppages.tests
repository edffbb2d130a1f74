// What stops the work, and how the secretary hears of it.
import io
import server/scenarios {
  CommandResult, HostProcess, main_host, read_file, read_file_bytes, remove_file, run_command,
  set_disk_fault, start_command, wait, write_file,
}
import ../main {
  back_up, booklet_of, close_entries, entrants, entries_in, has_exactly, is_reported_closed,
  keep_changing, make_booklet, once, report, restore, rules, with_competition, with_entrants,
}
import ../samples { hill, sea, sea_revised, tide, verse }

// What keeps a round from being done. `reason` is part of what the secretary is told, and is none
// if that can't reach the report.
table Stoppage      | is_in_settings: Bool | reason: Str? {
  mistake           | true                 | "entrants.csv: mair is listed twice"
  cut_short         | true                 | "competition.json"
  no_settings       | true                 | "entrants.csv"
  changing_settings | false                | "the settings are still changing"
  no_entries        | false                | "entries"
  lost_register     | false                | "it's missing"
  damaged_register  | false                | "it's damaged"
  older_register    | false                | "it's out of date"
  full_disk         | false                | none
  signal            | false                | none
}

// A signal has to wait for a command, and an older register only shows if a poet has `verse(1)`.
fn Stoppage.begin(self) {
  match self {
    :mistake => write_file("c/entrants.csv", "{entrants}\nmair,Mair,")
    :cut_short => write_file("c/competition.json", rules[..20])
    :no_settings => remove_file("c/entrants.csv")
    :changing_settings => write_file("c/entrants.csv", entrants)
    :no_entries => main_host().run_function(() => io.rename("c/entries", "c/away"))
    :lost_register => remove_file("c/secretary/register")
    :damaged_register => restore("rubbish")
    :older_register => write_file("c/judges/menna/poem-1.txt", verse(1))
    :full_disk => set_disk_fault(:full)
    :signal => {}
  }
}

// Starts the command, and returns a second into its settling time, with the stoppage begun. A
// fault in the settings comes first, or they'd only be found to be changing.
fn Stoppage.overtake(self, line: Str) -> HostProcess {
  if @is_in_settings { @begin() }
  command = start_command("{line} --settle 5s")
  wait(1s)
  if not @is_in_settings { @begin() }
  if self is :signal { command.signal(:term) }
  command
}

fn Stoppage.expect_to_end(self, command: HostProcess) {
  expect command.wait_for_exit(1m) == (if self is :signal { 143 } else { 1 })
  expect command.stdout() == ""
}

// Runs the command to its end, with the stoppage already begun.
fn Stoppage.run(self, line: Str) {
  command = start_command("{line} --settle 2s")
  keep_changing(30s, 2s, () => if self is :changing_settings { @begin() })

  if line.starts_with("watch") { command.signal(:term) }
  expect command.wait_for_exit(1m) == (if line.starts_with("watch") { 0 } else { 1 })
}

const round_commands: List<Text> = ["once c", "close c", "booklet c menna", "watch c"]

test "a mistake in the settings stops everything" with scenarios {
  with_competition(() => {
    write_file("c/entrants.csv", "{entrants}\nmair,Mair,")
    expect run_command("once c") == CommandResult {
      exit_code: 1,
      stderr: "blind-copies: entrants.csv: mair is listed twice\n",
    }

    expect has_exactly("menna", [])
    expect run_command("once elsewhere").exit_code == 1
    expect run_command("once c --settle 0s").exit_code == 2
  })
}

test "a conflict with a misspelled poet stops the work" with scenarios {
  with_competition(() => {
    write_file("c/competition.json", rules.replace("gwen", "gwenn"))
    result = run_command("once c")
    expect result.exit_code == 1 and result.stdout == "" and result.stderr.contains("gwenn")
  })
}

test "details in another column stop the work" with scenarios {
  list = "folder,names,contacts,email\ngwen,Gwen Tomos,,awen77@example.org\n"
  with_entrants(list, [("gwen/a.txt", "{tide}awen77@example.org\n")], () => {
    result = run_command("once c --settle 10ms")
    expect result.exit_code == 1 and result.stdout == "" and result.stderr.contains("email")
    expect has_exactly("menna", [])
  })
}

test "details in a row of their own stop the work" with scenarios {
  list = "folder,names,contacts\ngwen,Gwen Tomos,\n,,awen77@example.org\n"
  with_entrants(list, [("gwen/a.txt", "{tide}awen77@example.org\n")], () => {
    result = run_command("once c --settle 10ms")
    expect result.exit_code == 1 and result.stderr.contains("awen77@example.org")
    expect has_exactly("menna", [])
  })
}

test "nothing is closed while the work is stopped" with scenarios {
  with_competition(() => {
    once()
    before = back_up()
    write_file("c/entries/gwen/a.txt", verse(1))
    stoppage = each(Stoppage.all)
    stoppage.expect_to_end(stoppage.overtake("close c"))
    match stoppage {
      :lost_register => expect read_file_bytes("c/secretary/register") is none
      :damaged_register => expect back_up() == "rubbish"
      else => expect back_up() == before
    }
  })
}

test "no booklet is written while the work is stopped" with scenarios {
  with_competition(() => {
    edition = make_booklet("menna")
    write_file("c/entries/tegid/mor.txt", sea_revised)
    write_file("c/entries/gwen/a.txt", verse(1))
    stoppage = each(Stoppage.all)
    command = stoppage.overtake("booklet c menna")

    // It reads the settings at once, so it needn't wait to find a fault in them.
    if stoppage.is_in_settings and stoppage.reason is some(reason) {
      expect command.stderr().contains(reason)
    }

    stoppage.expect_to_end(command)
    expect booklet_of("menna") == edition
  })
}

test "once says in the report that the work is held up, and keeps the list of entries"
    with scenarios {
  with_competition(() => {
    once()
    entries = entries_in(report())
    write_file("c/competition.json", rules[..20])
    result = run_command("once c")
    reason = result.stderr.trim_prefix("blind-copies: ")
    expect result.exit_code == 1 and reason.starts_with("competition.json")
    expect report() == "the work is held up: {reason}{entries}"
  })
}

test "whatever stops whichever command, the report says why and keeps its entries" with scenarios {
  with_competition(() => {
    write_file("c/entries/gwen/a.txt", "Gwen")
    line = each(round_commands)
    is_closed = line != "close c" and each(false, true)
    if is_closed { close_entries() } else { once() }
    was = report()

    (stoppage, reason) = each(Stoppage.all.filter_map(kind => (kind, try kind.reason)))
    if stoppage is :older_register { write_file("c/entries/gwen/b.txt", verse(1)) }
    stoppage.begin()
    for _ in 0..2 {
      stoppage.run(line)
      now = report()
      first = now.cut('\n').0
      expect first.starts_with("the work is held up: ") and first.contains(reason)
      is_known = is_closed and stoppage is not :lost_register | :damaged_register
      expect now == "{first}\n{if is_known { "{was.lines()[1]}\n" } else { "" }}{entries_in(was)}"
    }
  })
}

test "only the watcher starts a report for a stoppage, and a refusal isn't a stoppage"
    with scenarios {
  with_competition(() => {
    if each(true, false) {
      stoppage: Stoppage = each(:mistake, :no_entries, :damaged_register)
      stoppage.begin()
      stoppage.run(each(round_commands[..3]))
      expect read_file("c/secretary/report.txt") is none
    } else {
      close_entries()
      was = report()
      expect run_command(each("close c", "booklet c gwen")).exit_code == 1 and report() == was
    }
  })
}

test "the watcher reports a mistake in the settings, and goes on when it's mended" with scenarios {
  with_competition(() => {
    write_file("c/entrants.csv", "{entrants}\nmair,Mair,")
    watcher = start_command("watch c --settle 5s")
    wait(3m)
    message = "the work is held up: entrants.csv: mair is listed twice\n"
    expect report() == message and watcher.stderr().count(message) == 1
    write_file("c/entrants.csv", entrants)
    wait(8s)
    expect has_exactly("menna", [sea, hill])
    expect run_command("watch elsewhere").exit_code == 1
  })
}

test "the watcher reports settings that never settle, which hold up everything" with scenarios {
  with_competition(() => {
    _ = start_command("watch c --settle 5s")
    wait(10s)
    before = report()
    keep_changing(49s, 5s, () => write_file("c/entrants.csv", entrants))
    expect report() == before
    keep_changing(61s, 5s, () => write_file("c/entrants.csv", entrants))
    expect report() == "the work is held up: the settings are still changing\n{entries_in(before)}"
    wait(8s)
    expect report() == before
  })
}

test "the watcher reports the close, even while the work is held up" with scenarios {
  with_competition(() => {
    _ = start_command("watch c --settle 5s")
    close_entries()
    wait(2m)
    expect is_reported_closed()
    entries = entries_in(report())
    write_file("c/entrants.csv", "{entrants}\nmair,Mair,")
    wait(10s)
    expect report().starts_with("the work is held up") and is_reported_closed()

    write_file("c/secretary/register", "rubbish")
    write_file("c/entrants.csv", entrants)
    wait(10s)
    expect report() == "the work is held up: secretary/register: it's damaged\n{entries}"
  })
}

test "nothing is withdrawn while entries/ is away, and the work resumes with it" with scenarios {
  with_competition(() => {
    _ = start_command("watch c --settle 5s")
    wait(10s)
    before = report()
    main_host().run_function(() => io.rename("c/entries", "c/away"))
    wait(10s)
    expect report().starts_with("the work is held up") and has_exactly("menna", [sea, hill])
    main_host().run_function(() => io.rename("c/away", "c/entries"))
    wait(3s)
    expect report() == before
  })
}

test "the watcher waits for an entries/ that's away when it starts" with scenarios {
  with_competition(() => {
    main_host().run_function(() => io.rename("c/entries", "c/away"))
    watcher = start_command("watch c --settle 5s")
    wait(10s)
    expect watcher.exit_code() is none
  })
}

test "whatever is missing, and whenever, the watcher reports it and then goes on" with scenarios {
  with_competition(() => {
    once()
    name = each("entries", "entrants.csv", "competition.json", "secretary/register")
    path = Path.inside("c", name) else panic("that's inside it")
    is_missing_at_start = each(true, false)
    if is_missing_at_start { main_host().run_function(() => io.rename(path, "away")) }
    _ = start_command("watch c --settle 5s")
    wait(10s)
    if not is_missing_at_start { main_host().run_function(() => io.rename(path, "away")) }
    wait(70s)
    expect report().starts_with("the work is held up") and report().contains(name)

    main_host().run_function(() => io.rename("away", path))
    remove_file("c/entries/mair/mynydd.txt")
    wait(10s)
    expect has_exactly("menna", [sea]) and report().starts_with("1 released")
  })
}

test "a competition's folder that's mistyped or removed isn't made again" with scenarios {
  with_competition(() => {
    expect run_command("separate cc tegid mor.txt").exit_code == 1
    expect not main_host().run_function(() => io.exists("cc"))

    watcher = start_command("watch c --settle 5s")
    wait(10s)
    main_host().run_function(() => io.remove("c/competition.json"))
    wait(500ms)
    main_host().run_function(() => io.remove_tree("c"))
    expect watcher.wait_for_exit(10s) == 1
    expect not main_host().run_function(() => io.exists("c"))
  })
}
