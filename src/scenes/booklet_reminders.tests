// The report's request for a new booklet, after one has been removed.
import server/scenarios { power_loss, remove_file, run_command, set_disk_fault, write_file }
import ../main {
  booklet_of, chmod, expect_round, is_reminded_of, make_booklet, once, only_gwen, report, rules,
  with_competition, with_entrants, write_rules,
}
import ../samples { mist, tide }

test "a booklet that was removed is in the report until there's a new one" with scenarios {
  with_competition(() => {
    tally = "2 released, 0 waiting for a batch, 0 for the secretary\n"
    expect run_command("booklet c alun").stdout == "{tally}booklet for alun: 2 poems\n"
    write_file("c/competition.json", rules.replace("gwen", "tegid"))
    for _ in 0..2 { expect_round(released: 2, held: 1) }
    expect is_reminded_of("alun")

    // Neither another judge's booklet nor the judge's own file will do.
    write_file("c/judges/alun/booklet.txt", "Nodiadau'r beirniad\n")
    _ = make_booklet("menna")
    expect is_reminded_of("alun") and not is_reminded_of("menna")
    expect run_command("booklet c alun").stdout == "{tally}booklet for alun: 1 poem\n"
    expect report().starts_with("{tally}\nEntries\n")
    expect_round(released: 2, held: 0)
  })
}

test "the report asks for a new booklet only while the judge is listed and has poems"
    with scenarios {
  with_entrants(only_gwen, [("gwen/a.txt", tide)], () => {
    _ = make_booklet("menna")
    if each(true, false) {
      remove_file("c/entries/gwen/a.txt")
      expect_round(released: 0, held: 0)
    } else {
      write_rules(judge: "eleri")
      expect_round(released: 1, held: 0)
    }

    write_file("c/entries/gwen/a.txt", tide)
    write_rules(minimum_batch: 1)
    expect_round(released: 1, held: 1)
    expect is_reminded_of("menna")
  })
}

test "the report asks for no new booklet if the judge removed it, or it's still there"
    with scenarios {
  with_competition(() => {
    _ = make_booklet("menna")
    remove_file("c/entries/tegid/mor.txt")
    is_stuck = each(true, false)
    if is_stuck {
      chmod("c/judges/menna", 0o550)
    } else {
      remove_file("c/judges/menna/booklet.txt")
    }

    expect run_command("once c").exit_code == (if is_stuck { 1 } else { 0 })
    expect (booklet_of("menna") is not none) == is_stuck and not is_reminded_of("menna")
  })
}

test "the report still asks for a new booklet after a full disk or a failed write" with scenarios {
  with_competition(() => {
    _ = make_booklet("menna")
    remove_file("c/entries/tegid/mor.txt")
    set_disk_fault(:full)
    expect run_command("once c").exit_code == 1 and booklet_of("menna") is none
    set_disk_fault(:ok)

    write_file("c/judges/menna/booklet.txt/nodiadau", "da iawn")
    expect run_command("booklet c menna").exit_code == 1 and is_reminded_of("menna")
    expect_round(released: 1, held: 1)
  })
}

// A disk that refuses even an empty file can't keep a reminder, and the booklet still has to go.
test "no crash or full disk keeps a booklet's removal out of the report" with scenarios {
  set_time_limit(120s)
  with_entrants(only_gwen, [("gwen/a.txt", tide), ("gwen/b.txt", mist)], () => {
    _ = make_booklet("menna")
    remove_file("c/entries/gwen/a.txt")
    _ = simulate(only: [:crash, :power_loss, :disk_full], () => run_command("once c --settle 1s"))
    power_loss()
    expect_round(released: 1, held: 1)
    expect booklet_of("menna") is none and is_reminded_of("menna")
  })
}
