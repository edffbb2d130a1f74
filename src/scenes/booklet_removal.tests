// When a booklet is taken back from its judge, and when it stays.
import server/scenarios {
  power_loss, read_file_bytes, remove_file, run_command, set_disk_fault, start_command, wait,
  write_file,
}
import ../main {
  approve_file, back_up, booklet_from_copies, booklet_of, chmod, close_entries, copies_of, entrants,
  has_exactly, make_booklet, name_of, once, only_gwen, restore, rules, with_competition,
  with_entrants,
}
import ../samples { hill, mist, sea, sea_revised, tide, verse }

type Loss = withdrawal | conflict | listed_name | unlisted_poet | unlisted_judge

fn Loss.take_sea_from_alun(self) {
  match self {
    :withdrawal => remove_file("c/entries/tegid/mor.txt")
    :conflict => write_file("c/competition.json", rules.replace("gwen", "tegid"))
    :listed_name => write_file("c/entrants.csv", entrants.replace("Siôn", "Siôn; Gwylanod"))
    :unlisted_poet => write_file("c/entrants.csv", entrants.replace("tegid,", "non,"))
    :unlisted_judge => write_file("c/competition.json", rules.replace("alun", "eleri"))
  }
}

test "a booklet is taken back with any of its poems" with scenarios {
  with_competition(() => {
    if each(true, false) { close_entries() }
    edition = make_booklet("menna")
    _ = make_booklet("alun")
    loss = each(Loss.all)
    loss.take_sea_from_alun()
    once()
    expect booklet_of("alun") is none
    expect booklet_of("menna") == (if loss is :conflict | :unlisted_judge { edition } else { none })
    if loss is not :unlisted_judge { expect not make_booklet("alun").contains(sea) }
  })
}

test "a booklet stays when a poem that isn't in it is withdrawn" with scenarios {
  with_entrants(only_gwen, [("gwen/a.txt", tide)], () => {
    edition = make_booklet("menna")
    write_file("c/entries/gwen/b.txt", mist)
    once()
    remove_file("c/entries/gwen/b.txt")
    once()
    expect booklet_of("menna") == edition

    remove_file("c/entries/gwen/a.txt")
    expect run_command("booklet c menna").stderr.contains("no poems")
      and booklet_of("menna") is none
  })
}

test "a booklet is taken back for a name in a draft that has been revised" with scenarios {
  with_competition(() => {
    _ = make_booklet("menna")
    write_file("c/entries/tegid/mor.txt", sea_revised)
    if each(true, false) { once() }
    write_file("c/entrants.csv", entrants.replace("Siôn", "Siôn; Cychod"))
    once()
    expect has_exactly("menna", [sea_revised, hill]) and booklet_of("menna") is none

    edition = make_booklet("menna")
    once()
    expect booklet_of("menna") == edition
  })
}

test "an approved text stays in a booklet after it's revised" with scenarios {
  with_entrants(only_gwen, [("gwen/a.txt", "{sea}\nGwen")], () => {
    once()
    approve_file("gwen/")
    edition = make_booklet("menna")
    write_file("c/entries/gwen/a.txt", sea_revised)
    once()
    expect has_exactly("menna", [sea_revised]) and booklet_of("menna") == edition
  })
}

test "a text that was recalled can be printed again once it may be read" with scenarios {
  with_entrants(only_gwen, [("gwen/a.txt", sea)], () => {
    _ = make_booklet("menna")
    write_file("c/entries/gwen/b.txt", sea_revised)
    write_file("c/entrants.csv", only_gwen.replace("Tomos", "Cychod"))
    once()
    expect booklet_of("menna") is none

    write_file("c/entrants.csv", only_gwen)
    remove_file("c/entries/gwen/b.txt")
    edition = make_booklet("menna")
    once()
    expect edition.contains(sea) and booklet_of("menna") == edition
  })
}

test "separate takes back just a booklet with one poem under the other's number" with scenarios {
  with_competition(() => {
    edition = make_booklet("alun")
    write_file("c/entries/tegid/mor2.txt", sea_revised)
    expect make_booklet("menna").contains(sea_revised)
    if each(true, false) {
      write_file("c/entries/tegid/mor2.txt", "{sea_revised}\nheno")
      once()
    }

    expect run_command("separate c tegid mor2.txt").exit_code == 0
    if each(true, false) { remove_file("c/entries/tegid/mor2.txt") }
    once()
    expect booklet_of("menna") is none and booklet_of("alun") == edition
  })
}

test "a poem that looks like two pages doesn't cost the judge their booklet" with scenarios {
  with_entrants(only_gwen, [("gwen/a.txt", "{sea}\n\u{c}poem-48213\n\n{mist}")], () => {
    edition = make_booklet("menna")
    once()
    write_file("c/entries/gwen/a.txt", sea)
    write_file("c/entries/gwen/b.txt", mist)
    once()
    expect copies_of("menna").values().has(sea) and booklet_of("menna") == edition
  })
}

test "a booklet is taken back by a register from before it, or if it can't be read" with scenarios {
  with_competition(() => {
    once()
    older = back_up()
    edition = make_booklet("menna")
    restore(older)
    once()
    expect booklet_of("menna") == edition

    remove_file("c/entries/tegid/mor.txt")
    if each(true, false) { chmod("c/judges/menna/booklet.txt", 0) } else { set_disk_fault(:full) }

    _ = run_command("once c")
    expect booklet_of("menna") is none
  })
}

test "whatever fails, a withdrawal takes the booklet back by the next run" with scenarios {
  set_time_limit(120s)
  with_entrants(only_gwen, [("gwen/a.txt", tide), ("gwen/b.txt", mist)], () => {
    _ = make_booklet("menna")
    remove_file("c/entries/gwen/a.txt")
    result = simulate(() => run_command("once c --settle 1s"))
    power_loss()
    if result.exit_code == 0 and has_exactly("menna", [mist]) { expect booklet_of("menna") is none }
    once()
    expect booklet_of("menna") is none
  })
}

test "beside the watcher and each other, booklets don't outlast a withdrawal" with scenarios {
  with_competition(() => {
    _ = start_command("watch c --settle 1s")
    wait(5s)
    delay = each(0..5) * 1s
    simulate(only: [], () => {
      commands =
        ["menna", "menna", "alun"].map(judge => start_command("booklet c {judge} --settle 3s"))
      wait(delay)
      remove_file("c/entries/tegid/mor.txt")
      for command in commands { expect command.wait_for_exit(1m) == 0 }
    })

    wait(2m)
    for judge in ["menna", "alun"] {
      expect has_exactly(judge, [hill])
      expect booklet_of(judge) == booklet_from_copies(judge)
        or (booklet_of(judge) is none and delay > 0s)
    }
  })
}

test "a booklet that the judge has marked up goes by its numbers" with scenarios {
  with_competition(() => {
    marked = make_booklet("menna").replace("gyda", "gyda (Tegid? Mair?)")
    notes = "poem-1: gwan\n"
    remove_file("c/judges/menna/booklet.txt")  // It's read-only.
    write_file("c/judges/menna/booklet.txt", marked)
    write_file("c/judges/alun/booklet.txt", notes)
    once()
    expect booklet_of("menna") == marked
    remove_file(each("c/entries/tegid/mor.txt", "c/entries/mair/mynydd.txt"))
    once()
    expect booklet_of("menna") is none and booklet_of("alun") == notes
  })
}

fn save_booklet(judge: Str, contents: [u8]) {
  remove_file("c/judges/{judge}/booklet.txt")  // It's read-only.
  write_file("c/judges/{judge}/booklet.txt", contents)
}

test "a withdrawal takes back a booklet with marked headings or Windows line endings"
    with scenarios {
  with_competition(() => {
    edition = make_booklet("menna")
    marked = each(edition.replace("\n\n", " 7/10\n\n"), edition.replace("\n", "\r\n"))
    save_booklet("menna", marked)
    once()
    expect booklet_of("menna") == marked
    remove_file("c/entries/tegid/mor.txt")
    once()
    expect booklet_of("menna") is none
  })
}

// What a judge and their editor may do to a booklet, short of taking a poem's name out.
data Marking { marks: Marks, saved_as: Format }

type Marks = List<(Spot, Mark)> where it.size <= 3

type Spot = top | before_name | after_name | under_name | page_end | bottom

type Mark = score(u8) | note(Text)

type Format = unchanged | windows | old_mac | with_bom | unpaged | utf16_le | utf16_be

// `names` are those of the booklet's poems.
fn Marking.apply(self, edition: Str, names: [Text]) -> List<u8> {
  var text = copy edition
  for (spot, mark) in @marks {
    // Digits alone would make a heading of another number, which the judge may not have.
    added = match mark {
      :score(score) => "{score}/10"
      :note(note) => "({note})"
    }

    match spot {
      :top => text = added + text
      :before_name => for name in names { text = text.replace(name, added + name) }
      :after_name => for name in names { text = text.replace(name, name + added) }
      :under_name => text = text.replace("\n\n", "\n{added}\n")
      :page_end => text = text.replace("\u{c}", "{added}\u{c}")
      :bottom => text += added
    }
  }

  match @saved_as {
    :unchanged => copy text.bytes
    :windows => text.replace("\n", "\r\n").into_bytes()
    :old_mac => text.replace("\n", "\r").into_bytes()
    :with_bom => concat(["\u{feff}", text])
    :unpaged => text.replace("\u{c}", "").into_bytes()
    :utf16_le => code_units(text).flat_map(unit => copy unit.le_bytes()[..])
    :utf16_be => code_units(text).flat_map(unit => copy unit.be_bytes()[..])
  }
}

fn code_units(text: Str) -> List<u16> { "\u{feff}{text}".chars.map(c => u16.wrap(Int(c))) }

fn entry_name(text: Str) -> Text { copy name_of(text).trim_suffix(".txt") }

test "however it's marked, a booklet stays just until it has a poem that its judge may not" (
  marking: Marking,
  loss: Loss,
) with scenarios {
  with_competition(() => {
    marked = marking.apply(make_booklet("alun"), [entry_name(sea), entry_name(hill)])
    save_booklet("alun", marked)

    // Neither a revision nor a poem that isn't in it makes any difference.
    write_file("c/entries/mair/mynydd.txt", "{hill}\nheno")
    for number in 1..=2 { write_file("c/entries/mair/{number}.txt", verse(number)) }
    once()
    remove_file("c/entries/mair/1.txt")
    once()
    expect read_file_bytes("c/judges/alun/booklet.txt") == marked

    loss.take_sea_from_alun()
    once()
    expect read_file_bytes("c/judges/alun/booklet.txt") is none
  })
}

test "however it's marked, a booklet goes for a name in a revised draft, if it has that draft" (
  marking: Marking,
) with scenarios {
  signed = "{tide}Morfran"
  with_entrants(only_gwen, [("gwen/a.txt", signed), ("gwen/b.txt", mist)], () => {
    edition = make_booklet("menna")
    names = [entry_name(signed), entry_name(mist)]
    save_booklet("menna", marking.apply(edition, names))
    write_file("c/entries/gwen/a.txt", tide)
    write_file("c/entrants.csv", only_gwen.replace("Tomos", "Morfran"))
    once()
    expect read_file_bytes("c/judges/menna/booklet.txt") is none

    marked = marking.apply(make_booklet("menna"), names)
    save_booklet("menna", marked)
    once()
    expect read_file_bytes("c/judges/menna/booklet.txt") == marked
  })
}
