// Making a booklet.
import file_details
import io
import server/scenarios {
  CommandResult, main_host, power_loss, read_file, run_command, set_disk_fault, start_command, wait,
  write_file,
}
import ../main {
  booklet_from_copies, booklet_of, close_entries, expect_round, has_exactly, make_booklet, name_of,
  once, only_gwen, rules, with_competition, with_entrants,
}
import ../samples { cysgu, hill, leaves, mist, sea, siglo }

test "a booklet has a judge's poems, and outlasts later batches and revisions" with scenarios {
  poems: [(Str, Str)] = [
    ("gwen/mor.txt", siglo),
    ("tegid/niwl.txt", mist),
    ("tegid/seren.txt", "Seren fach uwch y cwm yn crynu\nTegid Huws\n"),
  ]
  with_entrants("{only_gwen}tegid,Tegid Huws,\n", poems, () => {
    write_file("c/competition.json", rules)
    tally = "2 released, 0 waiting for a batch, 1 for the secretary\n"
    expect run_command("booklet c menna --settle 10ms")
      == CommandResult { stdout: "{tally}booklet for menna: 2 poems\n" }
    edition = booklet_from_copies("menna")
    expect has_exactly("menna", [siglo, mist]) and booklet_of("menna") == edition

    expect run_command("booklet c alun --settle 10ms")
      == CommandResult { exit_code: 1, stdout: tally, stderr: "blind-copies: alun has no poems\n" }
    expect run_command("booklet c gwen --settle 10ms")
      == CommandResult { exit_code: 1, stderr: "blind-copies: gwen is not a judge\n" }
    expect booklet_of("alun") is none and booklet_of("gwen") is none

    write_file("c/entries/tegid/dail.txt", leaves)
    expect run_command("booklet c menna --settle 10ms") == CommandResult {
      stdout: "2 released, 1 waiting for a batch, 1 for the secretary\nbooklet for menna: 2 poems\n",
    }

    write_file("c/competition.json", rules.replace("2027", "2020"))
    write_file("c/entries/gwen/mor.txt", cysgu)
    expect_round(released: 3, held: 1)
    expect run_command("booklet c alun --settle 10ms") == CommandResult {
      stdout: "3 released, 0 waiting for a batch, 1 for the secretary\nbooklet for alun: 2 poems\n",
    }

    expect has_exactly("alun", [mist, leaves]) and booklet_of("alun") == booklet_from_copies("alun")
    expect booklet_of("menna") == edition
    expect make_booklet("menna").contains(cysgu)
  })
}

test "a booklet is read-only, dated like a copy, and replaces whatever file is there"
    with scenarios {
  with_entrants(only_gwen, [("gwen/mor.txt", siglo)], () => {
    if each(true, false) { close_entries() }
    write_file("c/judges/menna/booklet.txt", "Nodiadau'r beirniad\n")
    expect run_command("booklet c menna --settle 10ms") == CommandResult {
      stdout: "1 released, 0 waiting for a batch, 0 for the secretary\nbooklet for menna: 1 poem\n",
    }

    details = ["booklet.txt", name_of(siglo), ""].map(name => main_host().run_function(() => {
      file_details.metadata_in(io.Folder.open_to_read("c/judges/menna"), name)
        else panic("it's gone")
    }))

    expect details[0].mode == 0o444 and details.all(each => each.modified == details[1].modified)
    expect booklet_of("menna") == booklet_from_copies("menna")
  })
}

test "no round is done for someone who isn't a judge, or stops being one" with scenarios {
  with_competition(() => {
    write_file("c/judges/eleri/nodiadau.txt", "")
    for name in ["eleri", "gwen", "Menna", "../judges/menna"] {
      expect run_command("booklet c {name}").stderr.contains("not a judge")
    }

    // The settings change while it's starting.
    command = start_command("booklet c menna --settle 5s")
    write_file("c/competition.json", rules.replace("menna", "eleri"))
    expect command.wait_for_exit(1m) == 1 and command.stdout() == ""
    expect has_exactly("alun", []) and read_file("c/secretary/register") is none
  })
}

type Blockage = unreadable | plain_file | stuck_copy | blocked_copy

test "only trouble with the judge's own folder prevents a booklet" with scenarios {
  with_competition(() => {
    once()
    name = name_of(sea)
    main_host().run_function(() => match each(Blockage.all) {
      :unreadable => file_details.chmod("c/judges/alun", 0)
      :plain_file => {
        io.remove_tree("c/judges/alun")
        io.save("c/judges/alun", "a plain file")
      }
      :stuck_copy => io.make_folders("c/judges/alun/poem-1.txt/nodiadau")
      :blocked_copy => {
        io.remove("c/judges/alun/{name}")
        io.make_folders("c/judges/alun/{name}/nodiadau")
      }
    })

    own = run_command("booklet c alun")
    expect own.exit_code == 1 and own.stdout.lines().size == 1 and booklet_of("alun") is none
    expect own.stderr.contains("prevented a booklet for alun")

    other = run_command("booklet c menna")
    expect other.exit_code == 1 and other.stdout.ends_with("\nbooklet for menna: 2 poems\n")
    expect other.stderr.contains("alun") and booklet_of("menna") == booklet_from_copies("menna")
  })
}

test "a folder in the booklet's place is reported, and holds up nothing else" with scenarios {
  with_competition(() => {
    write_file("c/judges/menna/booklet.txt/nodiadau", "da iawn")
    result = run_command("booklet c menna")
    expect result.exit_code == 1 and result.stdout.lines().size == 1
    expect result.stderr.contains("booklet.txt") and has_exactly("menna", [sea, hill])
    expect_round(released: 2, held: 0)
  })
}

test "whatever fails, a booklet is whole, and one that was announced lasts" with scenarios {
  set_time_limit(120s)
  with_entrants(only_gwen, [("gwen/mor.txt", siglo)], () => {
    older = make_booklet("menna")
    write_file("c/entries/gwen/mor.txt", cysgu)
    once()
    newer = booklet_from_copies("menna")
    result = simulate(() => run_command("booklet c menna --settle 1s"))
    if each(true, false) { power_loss() }
    is_announced = result.stdout.contains("booklet for menna")
    expect booklet_of("menna") == newer or (booklet_of("menna") == older and not is_announced)
    expect make_booklet("menna") == newer
  })
}

test "a judge who keeps looking never sees part of a booklet" with scenarios {
  with_competition(() => {
    once()
    whole = booklet_from_copies("menna")
    set_disk_fault(:slow(1s))
    command = start_command("booklet c menna --settle 1s")
    while command.exit_code() is none {
      wait(300ms)
      expect booklet_of("menna") is none or booklet_of("menna") == whole
    }

    expect booklet_of("menna") == whole
  })
}
