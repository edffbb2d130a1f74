// Closing and reopening the entries.
import io
import tasks
import server/scenarios {
  CommandResult, main_host, move_clock, power_loss, remove_file, run_command, start_command, wait,
  write_file,
}
import ../main {
  approve_file, back_up, chmod, close_entries, code_for, copies_of, entrants, expect_round,
  gwen_and_tegid, has_exactly, is_reported_closed, keep_changing, name_of, once, only_gwen,
  reopen_entries, report, rules, with_competition, with_entrants, with_half_a_batch, write_rules,
}
import ../samples { cysgu, hill, leaves, mist, sea, sea_revised, siglo, tide }

fn expect_close(tally: Str) {
  expect run_command("close c --settle 10ms")
    == CommandResult { stdout: "{tally}\nentries are closed\n" }
}

test "close does a round, and the report gives its local time until reopen" with scenarios {
  with_competition(() => {
    tally = "2 released, 0 waiting for a batch, 0 for the secretary"
    expect run_command("TZ=EET-2 close c --settle 1m")
      == CommandResult { stdout: "{tally}\nentries are closed\n" }
    expect has_exactly("menna", [sea, hill])
    expect report().starts_with("{tally}\nEntries closed at 2027-03-01 11:01\n\nEntries\n")

    move_clock(24h)
    once()
    expect report().starts_with("{tally}\nEntries closed at 2027-03-01 09:01\n")
    reopen_entries()
    once()
    expect report().starts_with("{tally}\n\nEntries\n")
  })
}

test "closing again changes nothing, and nor does reopening what's open" with scenarios {
  with_competition(() => {
    expect run_command("reopen c")
      == CommandResult { exit_code: 1, stderr: "blind-copies: the entries are not closed\n" }
    close_entries()
    before = (back_up(), report(), copies_of("menna"))
    remove_file(each("c/entries/mair/mynydd.txt", "c/entrants.csv"))
    expect run_command("close c")
      == CommandResult { exit_code: 1, stderr: "blind-copies: the entries are already closed\n" }
    expect (back_up(), report(), copies_of("menna")) == before
  })
}

test "late poems and revisions are held, until the entries are reopened" with scenarios {
  poems: [(Str, Str)] = [
    ("gwen/mor.txt", siglo),
    ("tegid/niwl.txt", mist),
    ("tegid/seren.txt", "Seren fach uwch y cwm yn crynu\nTegid Huws\n"),
  ]
  with_entrants("{only_gwen}tegid,Tegid Huws,\n", poems, () => {
    write_rules(minimum_batch: 2, closing_day: "2020-03-01")
    expect_close("2 released, 0 waiting for a batch, 1 for the secretary")
    name = name_of(siglo)

    write_file("c/entries/gwen/mor.txt", cysgu)
    write_file("c/entries/tegid/dail.txt", leaves)
    expect_round(released: 2, held: 3)
    expect report().contains("gwen/mor.txt: held as {code_for("gwen/")}: came after the close\n")
    expect run_command("close c --settle 10ms").stderr.contains("already")

    write_rules(minimum_batch: 1)
    write_file("c/entries/tegid/copi.txt", mist)
    expect_round(released: 2, held: 3)
    expect has_exactly("menna", [siglo, mist]) and name_of(siglo) == name

    reopen_entries()
    expect_round(released: 3, held: 1)
    expect has_exactly("menna", [cysgu, mist, leaves]) and name_of(cysgu) == name
  })
}

test "a late poem fills no batch, and a small batch still waits for closing day" with scenarios {
  with_half_a_batch(() => {
    expect_close("0 released, 1 waiting for a batch, 0 for the secretary")
    write_file("c/entries/tegid/niwl.txt", mist)
    expect_round(released: 0, held: 1, waiting: 1)

    write_file("c/entries/gwen/mor.txt", "{tide}heno\n")
    write_rules(minimum_batch: 2, closing_day: "2020-03-01")
    expect_round(released: 1, held: 2)
    expect has_exactly("menna", [tide])
  })
}

test "a poet who's first listed after the close is late, beside any other reason" with scenarios {
  with_entrants(only_gwen, [("tegid/a.txt", "{mist}Tegid\n")], () => {
    close_entries()
    write_file("c/entrants.csv", gwen_and_tegid)
    expect_round(released: 0, held: 1)
    expect report().contains(": came after the close; has all or part of the name")
    approve_file("tegid/")
    expect_round(released: 1, held: 0)
  })
}

test "a code from before the close works, unless the text has become late" with scenarios {
  with_entrants(only_gwen, [("gwen/mor", tide)], () => {
    once()
    shown = code_for("gwen/")
    close_entries()
    if each(true, false) {
      main_host().run_function(() => io.rename("c/entries/gwen/mor", "c/entries/gwen/mor.txt"))
      expect_round(released: 0, held: 1)
      expect run_command("approve c {shown}").exit_code == 1
      approve_file("gwen/")
    } else {
      expect run_command("approve c {shown}").exit_code == 0
    }

    expect_round(released: 1, held: 0)
  })
}

test "what was last read stands, if a folder can't be taken in at the close" with scenarios {
  with_entrants(only_gwen, [("gwen/mor.txt", siglo)], () => {
    once()
    write_file("c/entries/gwen/mor.txt", cysgu)
    command = start_command("close c --settle 1s")
    if each(true, false) {
      keep_changing(3s, 1s, () => write_file("c/entries/gwen/mor.txt", cysgu))
    } else {
      chmod("c/entries/gwen", 0)
    }

    expect command.wait_for_exit(1m) == 0 and is_reported_closed()
    chmod("c/entries/gwen", 0o755)
    expect_round(released: 1, held: 1)
    expect has_exactly("menna", [siglo])
  })
}

test "after the close, a poem is withdrawn, screened and judged under its number" with scenarios {
  with_competition(() => {
    close_entries()
    before = copies_of("menna")
    remove_file("c/entries/tegid/mor.txt")
    write_file("c/entrants.csv", entrants.replace("Huws", "Bugail"))
    expect_round(released: 0, held: 1)
    expect has_exactly("menna", []) and not report().contains("came after the close")

    write_file("c/entries/tegid/eto", sea)
    if each(true, false) { approve_file("mair/") } else { write_file("c/entrants.csv", entrants) }

    write_file("c/competition.json", rules.replace("alun", "eleri"))
    expect_round(released: 2, held: 0)
    expect copies_of("menna") == before and copies_of("eleri") == before
  })
}

test "trouble with a judge's folder doesn't prevent the close" with scenarios {
  with_competition(() => {
    once()
    if each(true, false) {
      chmod("c/judges/alun", 0)
    } else {
      main_host().run_function(() => io.remove_tree("c/judges/alun"))
      write_file("c/judges/alun", "a plain file")
    }

    result = run_command("close c")
    expect result.exit_code == 1 and result.stdout.ends_with("\nentries are closed\n")
    expect result.stderr.contains("alun") and is_reported_closed()
    reopen_entries()
  })
}

test "of two closes at once, just one succeeds" with scenarios {
  with_competition(() => {
    results = simulate(only: [], () => tasks.map_index(2, _ => run_command("close c")))
    expect results.count(result => result.exit_code == 0) == 1
    expect results.count(result => result.stderr.contains("already closed")) == 1
  })
}

test "beside the watcher, what's sent around the close is either judged or late" with scenarios {
  with_competition(() => {
    _ = start_command("watch c --settle 1s")
    wait(5s)
    delay = each(0..6) * 1s
    simulate(only: [], () => {
      command = start_command("close c --settle 4s")
      wait(delay)
      write_file("c/entries/tegid/mor.txt", sea_revised)
      expect command.wait_for_exit(1m) == 0
    })

    at_close = copies_of("menna")
    wait(2m)
    expect copies_of("menna") == at_close and is_reported_closed()
    expect report().contains("came after the close") == at_close.values().has(sea)

    reopen_entries()
    wait(3s)
    expect has_exactly("menna", [sea_revised, hill]) and not is_reported_closed()
  })
}

test "whatever fails, a close that succeeded lasts, and any other can be run again" with scenarios {
  set_time_limit(120s)
  with_half_a_batch(() => {
    // A fault can make a folder unreadable, and then only what was read before is on time.
    once()
    write_rules(minimum_batch: 1)
    result = simulate(() => run_command("close c --settle 1s"))
    if each(true, false) { power_loss() }
    if not result.stdout.contains("entries are closed") {
      again = run_command("close c")
      expect again.exit_code == 0 or again.stderr.contains("already closed")
    }

    power_loss()
    write_file("c/entries/gwen/mor.txt", "{tide}heno\n")
    expect_round(released: 1, held: 1)
    expect has_exactly("menna", [tide]) and is_reported_closed()
  })
}

test "whatever fails, entries that are said to be open stay open" with scenarios {
  with_entrants(only_gwen, [("gwen/mor.txt", siglo)], () => {
    close_entries()
    if simulate(() => run_command("reopen c")).exit_code != 0 {
      again = run_command("reopen c")
      expect again.exit_code == 0 or again.stderr.contains("not closed")
    }

    power_loss()
    once()
    expect not is_reported_closed()
  })
}
