// What a code in the report approves, and what it doesn't.
import tasks
import server/scenarios { CommandResult, move_clock, run_command, write_file }
import ../main {
  approve_file, code_for, entrants, expect_round, has_exactly, once, only_gwen, report,
  with_competition, with_entrants, write_rules,
}
import ../samples { hill, mist, sail, sea, tide, verse }

test "an approved poem goes out unchanged, unless the poet has changed it since" with scenarios {
  with_competition(() => {
    write_file("c/entries/tegid/mor.txt", "{sea}\nTegid")
    once()
    stale = code_for("tegid/")
    expect run_command("approve c {stale}") == CommandResult { stdout: "approved tegid/mor.txt\n" }
    signed = "{sea}\nTegid ap Siôn"
    write_file("c/entries/tegid/mor.txt", signed)
    once()
    expect has_exactly("menna", []) and run_command("approve c {stale}").exit_code == 1

    approve_file("tegid/")
    once()
    expect has_exactly("menna", [signed, hill])
  })
}

test "a code doesn't approve a doubt that was raised after it was shown" with scenarios {
  with_competition(() => {
    write_file("c/entries/tegid/mor.txt", "{sea}\nTegid")
    once()
    shown = code_for("tegid/")
    write_file("c/entrants.csv", entrants.replace("Siôn", "Siôn; Bardd y Traeth"))
    once()
    expect run_command("approve c {shown}").exit_code == 1
    once()
    expect has_exactly("menna", [])
  })
}

test "a code doesn't approve the same text from another poet" with scenarios {
  list = "folder,names,contacts\ngwen,Haf,\nmair,Haf,\n"
  with_entrants(list, [("gwen/a.txt", sail), ("mair/a.txt", sail)], () => {
    expect_round(released: 0, held: 2)
    expect run_command("approve c {code_for("mair/")}").stdout == "approved mair/a.txt\n"
    expect_round(released: 1, held: 1)
    expect report().contains("gwen/a.txt: held as")
  })
}

// Returns a line of spaces and tabs, which a reader doesn't see.
fn hidden(number: Int) -> Text { number.to_radix(2, 48).replace("0", " ").replace("1", "\t") }

test "a code doesn't approve another text that was made to share it" with scenarios {
  // These two were found in seconds, by a search for hashes that start with the same 12 digits.
  harmless = "{sea}\nMae gwên ar y don\n{hidden(144390702889105)}\n"
  signed = "{sea}\ngan Gwen Tomos\n{hidden(279164300018006)}\n"
  with_entrants(only_gwen, [("gwen/a.txt", harmless)], () => {
    expect_round(released: 0, held: 1)
    shown = code_for("gwen/")
    write_file("c/entries/gwen/a.txt", signed)
    expect_round(released: 0, held: 1)
    expect run_command("approve c {shown}").exit_code == 1
    expect_round(released: 0, held: 1)
  })
}

test "approvals that are made at the same time as a round are all kept" with scenarios {
  with_competition(() => {
    write_file("c/entries/tegid/mor.txt", "{sea}\nTegid")
    write_file("c/entries/mair/mynydd.txt", "{hill}\nMair")
    once()
    write_file("c/entries/gwen/a.txt", verse(1))
    commands: List<Text> = [
      "approve c {code_for("tegid/")}",
      "approve c {code_for("mair/")}",
      "once c --settle 1ms",
    ]
    results = simulate(only: [], () => tasks.map_index(3, at => run_command(commands[at])))
    expect results.all(result => result.exit_code == 0)
    move_clock(10 * 24h)  // A round between the two approvals leaves the second short of a batch.
    once()
    expect has_exactly("alun", ["{sea}\nTegid", "{hill}\nMair"])
  })
}

test "a code or a poet that isn't known is refused by name" with scenarios {
  with_competition(() => {
    once()
    (line, message) = each(
      ("approve c 0123", "nothing is held as 0123, so see the report"),
      ("separate c nest mor.txt", "nest has no entries"),
      ("separate c llŷr mor.txt", "\"llŷr\" has no entries"),
      ("separate c tegid mor.txt", "that file isn't one of several drafts of an entry"),
    )

    expect run_command(line) == CommandResult { exit_code: 1, stderr: "blind-copies: {message}\n" }
  })
}

// The code is written out, since one in a secretary's report has to outlast an update.
test "an approval and a separation together fill a batch" with scenarios {
  niwl = "{mist}cysgod y cwm ar lwybr hen"
  poems: [(Str, Str)] = [
    ("gwen/mor.txt", "{tide}gan Gwen\n"),
    ("gwen/gwag.txt", " \n"),
    ("tegid/niwl.txt", "{niwl} fugail\n"),
    ("tegid/niwl2.txt", "{niwl} borthmon\n"),
  ]
  with_entrants("{only_gwen}tegid,Tegid Huws,\n", poems, () => {
    write_rules(minimum_batch: 2)
    expect_round(released: 0, held: 2, waiting: 1)
    expect run_command("approve c {"0".repeat(32)}").stderr.contains("nothing is held")
    expect run_command("approve c 6e3ce2b0d2e3a562c4f8d855c2611300")
      == CommandResult { stdout: "approved gwen/mor.txt\n" }
    expect run_command("separate c tegid niwl2.txt")
      == CommandResult { stdout: "\"niwl2.txt\" is now a separate entry\n" }
    expect_round(released: 3, held: 1)
    expect run_command("reopen c").stderr.contains("not closed")
  })
}
