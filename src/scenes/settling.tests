// When a poet's folder is read, and what else makes the watcher run a round.
import io
import system { FileTime }
import server/scenarios {
  CommandResult, main_host, move_clock, read_file_bytes, remove_file, start_command, wait,
  write_file,
}
import ../main {
  approve_file, copies_of, expect_round, has_exactly, keep_changing, once, once_while_writing,
  only_gwen, report, with_competition, with_entrants, write_log,
}
import ../samples { hill, sea, sea_revised, tide, verse }

test "the watcher acts when a folder has settled, and stops at SIGTERM" with scenarios {
  with_competition(() => {
    watcher = start_command("watch c --settle 5s")
    wait(4s)
    expect has_exactly("menna", [])
    wait(3s)
    expect has_exactly("menna", [sea, hill])

    remove_file("c/entries/mair/mynydd.txt")

    // This upload takes longer than the settling time, but never pauses for that long.
    for line_count in 1..=4 {
      write_file("c/entries/tegid/mor.txt", sea_revised.lines()[..line_count].join("\n"))
      wait(3s)
      expect copies_of("menna").values().has(sea)
    }

    wait(5s)
    expect has_exactly("menna", [sea_revised])
    watcher.signal(:term)
    expect watcher.wait_for_exit(1s) == 0
  })
}

fn still_changing(poet: Str) -> Text {
  "  {poet}: still changing, so its entries and withdrawals are waiting\n"
}

test "a folder that doesn't settle is reported, and its withdrawal waits" with scenarios {
  with_entrants(only_gwen, [("gwen/a.txt", tide)], () => {
    once()
    remove_file("c/entries/gwen/a.txt")
    tally = "1 released, 0 waiting for a batch, 1 for the secretary\n"
    expect once_while_writing("gwen") == CommandResult { stdout: tally }
    expect report().contains(still_changing("gwen")) and has_exactly("menna", [tide])

    remove_file("c/entries/gwen/sync.log")
    expect_round(released: 0, held: 0)
  })
}

test "once names just the listed folders that didn't settle" with scenarios {
  with_competition(() => {
    busy = each("tegid", "gwen", "stranger")
    expect once_while_writing(busy).exit_code == 0
    expect report().count("still changing") == (if busy == "stranger" { 0 } else { 1 })
    expect report().contains(still_changing(busy)) == (busy != "stranger")
  })
}

type SettleSeconds = Int where 4 <= it <= 200

type Seconds = Int where 0 <= it <= 100

test "the watcher reports a folder after ten settling times, until it settles" (
  settle: SettleSeconds,
  quiet: Seconds,
) with scenarios {
  with_competition(() => {
    settle_time = settle * 1s
    _ = start_command("watch c --settle {settle}s")
    wait(settle_time + 3s + quiet * 1s)

    // The second time, the count has to start again.
    for _ in 0..2 {
      keep_changing(settle_time * 10 - 1s, settle_time, () => write_log("tegid"))
      expect not report().contains("still changing")
      keep_changing(61s, settle_time, () => write_log("tegid"))
      expect report().contains(still_changing("tegid"))
      expect report().starts_with("2 released, 0 waiting for a batch, 1 for the secretary")

      remove_file("c/entries/tegid/sync.log")
      wait(settle_time + 3s)
      expect report().starts_with("2 released, 0 waiting for a batch, 0 for the secretary")
    }
  })
}

test "the watcher notices an approval, and closing day" with scenarios {
  with_competition(() => {
    write_file("c/entries/tegid/mor.txt", "{sea}\nTegid")
    _ = start_command("watch c --settle 5s")
    wait(10s)
    approve_file("tegid/")
    wait(3s)
    expect copies_of("menna").size == 2

    write_file("c/entries/mair/b.txt", verse(1))
    wait(2m)
    expect copies_of("menna").size == 2
    move_clock(9 * 24h)
    wait(62s)
    expect copies_of("menna").size == 3
  })
}

fn register_time() -> FileTime? {
  main_host().run_function(() => io.stat("c/secretary/register")?.modified)
}

test "an idle watcher doesn't keep saving the register" with scenarios {
  with_competition(() => {
    write_file("c/entries/gwen/a.txt", "{verse(1)}Gwen")
    if each(true, false) {
      write_file("c/judges/alun", "a plain file, so the batch is tried again")
    }

    _ = start_command("watch c --settle 5s")
    wait(10s)
    saved = read_file_bytes("c/secretary/register")
    saved_at = register_time()
    wait(3m)
    expect read_file_bytes("c/secretary/register") == saved and register_time() == saved_at
  })
}
