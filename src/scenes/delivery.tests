// Batches, and getting the copies into the judges' folders whatever goes wrong.
import file_details
import io
import tasks
import unix { SignalKind }
import server/scenarios {
  main_host, move_clock, power_loss, read_file, read_file_bytes, remove_file, run_command,
  set_disk_fault, start_command, wait, write_file,
}
import ../main {
  approve_file, back_up, chmod, copies_of, has_exactly, name_of, once, only_gwen, report, restore,
  rules, with_competition, with_entrants, write_rules,
}
import ../samples { hill, sea, sea_revised, verse }

// Starts with a minimum of three, and three poems from gwen that are waiting for menna.
fn with_three_poems(scene: fn()) {
  with_entrants(only_gwen, [], () => {
    write_rules(minimum_batch: 3, closing_day: "2027-03-10")
    send([1, 2, 3])
    scene()
  })
}

fn send(numbers: [Int]) {
  for number in numbers { write_file("c/entries/gwen/{number}.txt", verse(number)) }
}

fn withdraw(numbers: [Int]) {
  for number in numbers { remove_file("c/entries/gwen/{number}.txt") }
}

fn has_verses(numbers: [Int]) -> Bool { has_exactly("menna", numbers.map(number => verse(number))) }

fn fail_to_deliver() {
  write_file("c/judges/menna", "a plain file")
  expect run_command("once c").exit_code == 1
  remove_file("c/judges/menna")
}

type AnyBytes = List<u8> where it.size <= 20

test "whatever is around a poem, the judge gets its very bytes" (start: AnyBytes, end: AnyBytes)
    with scenarios {
  with_entrants(only_gwen, [], () => {
    text = concat([start, each("", "\u{feff} \r\n"), sea, " \r\n", end])
    write_file("c/entries/gwen/a.txt", text)
    once()
    if report().contains("held as ") {
      approve_file("gwen/")
      once()
    }

    paths =
      main_host().edit_disk(disk => disk.files.keys()).filter(path => path.starts_with("c/judges/"))
    expect paths.filter_map(path => read_file_bytes(path)) == [text]
  })
}

test "a judge who's taken off the list keeps no copies" with scenarios {
  with_competition(() => {
    once()
    write_file("c/competition.json", rules.replace("alun", "eleri"))
    once()
    expect has_exactly("alun", []) and has_exactly("eleri", [sea, hill])
  })
}

test "a judge's folder that the secretary made is closed to the other judges" with scenarios {
  with_competition(() => {
    main_host().run_function(() => io.make_folders("c/judges/menna"))
    chmod("c/judges/menna", 0o755)
    once()
    mode = main_host().run_function(() => file_details.metadata("c/judges/menna", false)?.mode)
    expect mode == 0o750 and has_exactly("menna", [sea, hill])
  })
}

test "a short batch waits for closing day, by the local date" with scenarios {
  with_competition(() => {
    once()
    write_file("c/entries/gwen/a.txt", verse(1))
    move_clock(8 * 24h + 14h)  // It's 23:00 UTC on the day before.
    once()
    expect has_exactly("menna", [sea, hill])
    expect run_command("TZ=EET-2 once c").exit_code == 0
    expect has_exactly("menna", [sea, hill, verse(1)]) and has_exactly("alun", [sea, hill])
  })
}

test "a batch that wasn't delivered goes out in the next round" with scenarios {
  with_three_poems(() => {
    fail_to_deliver()
    once()
    expect has_verses([1, 2, 3])
  })
}

test "what's left of a batch that wasn't delivered waits for another" with scenarios {
  with_three_poems(() => {
    fail_to_deliver()
    withdraw([1, 2])
    once()
    expect has_verses([])

    // The two come back, or a new batch comes, or closing day does.
    sent: List<Int> = each([1, 2], [4, 5, 6], [])
    if sent.is_empty() { move_clock(9 * 24h) } else { send(sent) }
    once()
    expect has_verses(sent + [3])
  })
}

test "a copy that the judge removes is put back, though its batch has shrunk" with scenarios {
  with_three_poems(() => {
    once()
    for name, _ in copies_of("menna") { remove_file("c/judges/menna/{name}") }
    withdraw([1, 2])
    once()
    expect has_verses([3])
  })
}

test "a batch stays unconfirmed while the judge's folder can't be read" with scenarios {
  with_three_poems(() => {
    // This leaves things as a crash does that comes just before a delivery is recorded.
    fail_to_deliver()
    unconfirmed = back_up()
    once()
    restore(unconfirmed)

    chmod("c/judges/menna", 0)
    withdraw([1])
    expect run_command("once c").exit_code == 1
    chmod("c/judges/menna", 0o750)
    once()
    expect has_verses([2, 3])
  })
}

test "a signal doesn't stop the watcher partway through a round" with scenarios {
  with_three_poems(() => {
    set_disk_fault(:slow(1s))
    watcher = start_command("watch c --settle 5s")
    wait(5500ms + each(0..10) * 1s)
    watcher.signal(:term)
    expect watcher.wait_for_exit(1m) == 0
    expect has_verses([1, 2, 3]) and report().starts_with("3 released")
  })
}

test "no signal stops a round that has begun, or begins one" with scenarios {
  with_three_poems(() => {
    set_disk_fault(:slow(1s), optional: true)
    is_watch = each(false, true)
    command = start_command(if is_watch { "watch c --settle 5s" } else { "once c --settle 5s" })
    signal_time = each(2s, 5500ms, 7500ms, 9500ms, 11500ms)
    wait(signal_time)
    signal: SignalKind = each(:int, :term, :hup)
    command.signal(signal)
    expect command.wait_for_exit(1m) == (if is_watch { 0 } else { signal.exit_code() })
    if signal_time < 5s {
      expect has_verses([]) and read_file("c/secretary/report.txt") is none
    } else {
      expect has_verses([1, 2, 3]) and report().starts_with("3 released")
    }
  })
}

test "a full disk doesn't hold up a withdrawal" with scenarios {
  with_competition(() => {
    once()
    remove_file("c/entries/mair/mynydd.txt")
    set_disk_fault(:full)
    expect run_command("once c").exit_code == 1
    expect has_exactly("menna", [sea]) and has_exactly("alun", [sea])
  })
}

test "two runs at once agree on the numbers" with scenarios {
  with_competition(() => {
    _ = simulate(only: [], () => tasks.map_index(2, _ => once()))
    expect has_exactly("menna", [sea, hill]) and copies_of("alun") == copies_of("menna")
  })
}

test "whatever fails, copies are whole and keep their numbers" with scenarios {
  with_competition(() => {
    _ = simulate(() => run_command("once c --settle 1s"))
    seen = copies_of("menna").entry_list() + copies_of("alun").entry_list()
    if each(true, false) { power_loss() }
    once()
    expect has_exactly("menna", [sea, hill]) and copies_of("alun") == copies_of("menna")
    expect seen.all(each => each.key == name_of(each.value))
  })
}

test "whatever fails, a revision and a withdrawal are finished by the next run" with scenarios {
  with_competition(() => {
    once()
    name = name_of(sea)
    write_file("c/entries/tegid/mor.txt", sea_revised)
    remove_file("c/entries/mair/mynydd.txt")
    _ = simulate(() => run_command("once c --settle 1s"))
    expect copies_of("menna").get(name) is some(text) and (text == sea or text == sea_revised)
    once()
    expect copies_of("menna").keys() == [name] and name_of(sea_revised) == name
    expect copies_of("alun") == copies_of("menna")
  })
}

test "whatever fails, a batch that has shrunk since brings nothing new" with scenarios {
  set_time_limit(120s)
  with_three_poems(() => {
    _ = simulate(() => run_command("once c --settle 1s"))
    if each(true, false) { power_loss() }
    had = copies_of("menna").values()
    gone = each(1..=3)
    withdraw([gone])
    once()
    expect has_exactly("menna", had.filter(text => text != verse(gone)))
  })
}
