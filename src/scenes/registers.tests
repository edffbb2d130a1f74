// Registers that an earlier version saved, and ones that are lost, damaged or restored.
import codec
import io
import server/scenarios {
  main_host, move_clock, read_file, remove_file, run_command, start_command, wait, write_file,
}
import ../main {
  approve_file, back_up, booklet_of, chmod, close_entries, copies_of, entrants, expect_round,
  has_exactly, is_reported_closed, make_booklet, name_of, once, once_while_writing, only_gwen,
  report, restore, with_competition, with_entrants, with_half_a_batch, write_rules,
}
import ../samples { hill, leaves, mist, sea, sea_revised, tide, verse }

// This was saved while any file could be an entry. It has gwen's desktop.ini, her "mor" and her
// signed a.txt, which was approved.
const earlier_register = """
  gpzo8PJiRGd3ZW6FD6B/qJW3XOyr7WBiWEA5OGIxMjI5YjhjZTQ3NTdlMDVhMmQzZWZlMDEyODhhOWQwN2RlMWUzZjVi
  OGVhMWNhNjg0OTA5ZGIyMjkxZDEyYcHfMEpHd2VuIFRvbW9zA2CjA79iLXXqoIPKm9jzqf0CUlsuU2hlbGxDbGFzc0lu
  Zm9dCktkZXNrdG9wLmluaQBgg8qb2POp/QNHWSBtw7RyCkNtb3IAYIPKm9jzqf0BSWdhbiBHd2VuCkVhLnR4dABghLo5
  nU54Uh12ZoKSVkXdRGd3ZW4AGkp5AYKSVkXdRGd3ZW4BGsiDAYKSVkXdRGd3ZW4CGol7AWJFbWVubmFjGkp5ARrIgwEa
  iXsBZhpKeQGCklZF3URnd2VuABrIgwGCklZF3URnd2VuARqJewGCklZF3URnd2VuAmA=
  """

test "an earlier register keeps its numbers and approvals, but not a stray entry" with scenarios {
  poems: [(Str, Str)] = [
    ("gwen/desktop.ini", "[.ShellClassInfo]\n"),
    (each("gwen/mor", "gwen/mor.doc"), "Y môr\n"),
    ("gwen/a.txt", "gan Gwen\n"),
  ]
  with_entrants(only_gwen, poems, () => {
    saved = codec.from_base64(earlier_register) else panic("that's base64")
    write_file("c/secretary/register", saved)
    write_file("c/judges/menna/poem-96586.txt", "[.ShellClassInfo]\n")
    expect_round(released: 2, held: 0)
    expect copies_of("menna")
      == Map.of_pairs([("poem-99272.txt", "Y môr\n"), ("poem-97161.txt", "gan Gwen\n")])
    expect report().contains("desktop.ini is poem-96586.txt, withdrawn\n")
    expect not is_reported_closed()
  })
}

// This was saved while a backup could be a draft. It has "mor.bak (revises mor.txt)".
const register_with_backup = """
  hN5KnOjw8lX9gbp9YGJEZ3dlboaJSw+gf6iVt1zsq+3gYGACYKEEWUe/Yi116qAAhCdHypvY86n9AAJXdW4gZGF1IHRy
  aSBwZWR3YXIKcHVtcApHbW9yLmJhawChBCdHypvY86n9AAFSdW4gZGF1IHRyaSBwZWR3YXIKR21vci50eHSEujmdTnhS
  HXZigpJWRd1EZ3dlbgAazIQBYkVtZW5uYWEazIQBYhrMhAGCklZF3URnd2VuAGDg
  """

test "a draft that's already in a backup counts as removed" with scenarios {
  poem = "un dau tri pedwar\n"
  with_entrants(only_gwen, [("gwen/mor.bak", "{poem}pump\n")], () => {
    restore(codec.from_base64(register_with_backup) else panic("that's base64"))
    has_poem = each(true, false)
    if has_poem { write_file("c/entries/gwen/mor.txt", poem) }
    expect_round(released: if has_poem { 1 } else { 0 }, held: 0)
    if has_poem { expect name_of(poem) == "poem-99532.txt" }
  })
}

// This was saved by an earlier version. A booklet was made of "un dau tri Awen", which was then
// revised, and it remembers its answers about b.txt, which is held.
const register_with_booklet = """
  hN5KnOjw8lX9gbp9YhkGbqECvovY8wBQdW4gZGF1IHRyaSBBd2VuCmJEZ3dlbolyJiRLiUsdTg+gf6iVt1zsq+1kRWEu
  dHh0WB45OTc4NDUxIDExIDE3OTk1MDk2MjMwMzI2ODY1MTRFYi50eHRYHTk5Nzg0NzAgNSAxNzk5NTA5NjIzMDMyNjg2
  NTE0gSzrYlhAMDhkZWQ0NDhkMTQ5NGFjYjliZWRmYzYyYjdmYTFiY2QzZjQ0NGI1Yzk0YjI2OTE3YzQ0NmUzMGFhNDU4
  ZmMwY2HAx6PgZFhAMDZiMzA3Yjc4YzRiNjQ4MDAzZTA4ZGY5ZTYzMGIxYTY4ZTk1MWU3ZGI5ZmNhN2I1M2I1OGI1NmY4
  YThkNjU5NMCGL1hAODcxYWUxODlkNDhiM2U0NGFmYmI0OTBiY2EzYmQ1YzI0Njg4YzVmYzc1ODRhNjQ1M2FlOWEzODQ2
  ZTdjOWRkY8CGL6EGbzrdQsqb+aws66n9QOADWEA3M2Q4NjQ5YTQ5Y2Y3ZTEzYzdkMjU3ZjU5YWM1NjM1YTQ2MWRmN2Uz
  ZjBjNTgxNGZlMTgzZGJmMzg3NTgyMzQ2YcDHo0ViLnR4dGADYKEEWUe/Yi116qAAhUAMJ0fKm9jzqf1gAAJLdW4gZGF1
  IHRyaQpFYS50eHQAYIS6OZ1OeFIddmKCklZF3URnd2VuABkGbmJFbWVubmFhGQZuYhkGboKSVkXdRGd3ZW4AYOA=
  """

test "an earlier register keeps its codes, and the drafts that are in its booklets" with scenarios {
  with_entrants(only_gwen, [("gwen/a.txt", "un dau tri\n"), ("gwen/b.txt", "llun\0")], () => {
    restore(codec.from_base64(register_with_booklet) else panic("that's base64"))
    write_file("c/judges/menna/booklet.txt", "poem-28166\n\nun dau tri Awen\n")
    expect run_command("approve c 6fb57e8950fc1e8e88dd778797fbfa15").exit_code == 0
    expect_round(released: 2, held: 0)
    expect name_of("un dau tri\n") == "poem-28166.txt" and booklet_of("menna") is not none

    write_file("c/entrants.csv", only_gwen.replace("Tomos", "Awen"))
    once()
    expect booklet_of("menna") is none
  })
}

test "a lost or damaged register doesn't renumber the poems" with scenarios {
  with_competition(() => {
    once()
    before = copies_of("menna")
    path = "c/secretary/register"
    if each(true, false) { remove_file(path) } else { write_file(path, each("", "rubbish")) }
    result = run_command("once c")
    expect result.exit_code == 1 and result.stderr.contains("secretary/register")
    expect copies_of("menna") == before
  })
}

test "an older register stops the work, until it's replaced or the copies go" with scenarios {
  with_entrants(only_gwen, [("gwen/a.txt", tide), ("gwen/b.txt", leaves)], () => {
    once()
    older = back_up()
    write_file("c/entries/gwen/c.txt", mist)
    once()
    newer = back_up()
    before = copies_of("menna")
    path = "judges/menna/{name_of(mist)}"

    restore(older)
    remove_file("c/entries/gwen/b.txt")
    result = run_command("once c")
    expect result.exit_code == 1 and result.stdout == ""
    expect result.stderr.contains("out of date") and result.stderr.contains(path)
    expect copies_of("menna") == before and back_up() == older

    is_replaced = each(true, false)
    if is_replaced { restore(newer) } else { remove_file("c/{path}") }
    expect_round(released: 2, held: 0)
    expect has_exactly("menna", [tide, mist]) and before[name_of(tide)] == tide
    if is_replaced { expect before[name_of(mist)] == mist }
  })
}

test "an unknown copy stops the work only while it has a poet's bytes" with scenarios {
  with_half_a_batch(() => {
    expect_round(released: 0, held: 0, waiting: 1)
    write_file("c/entries/tegid/mynydd.txt", mist)
    write_file("c/judges/menna/poem-48213.txt", mist)
    result = run_command("once c --settle 10ms")
    expect result.exit_code == 1 and result.stdout == ""
    expect result.stderr.contains("poem-48213.txt")

    write_file("c/judges/menna/poem-48213.txt", "Nodiadau'r beirniad\n")
    expect_round(released: 2, held: 0)
    expect has_exactly("menna", [tide, mist])
  })
}

// Starts with `tide` released. Then `mist` is released from this file of tegid's, and the register
// is put back as it was before that.
fn with_older_register(file: Str, scene: fn()) {
  with_half_a_batch(() => {
    write_file("c/entries/gwen/dail.txt", leaves)
    once()
    is_sent_before_backup = each(false, true)
    if is_sent_before_backup { write_file("c/entries/tegid/{file}", mist) }
    once()
    older = back_up()

    write_file("c/entries/tegid/{file}", mist)
    write_rules(minimum_batch: 1)
    once()
    if report().contains("held as ") {
      approve_file("tegid/")
      once()
    }

    restore(older)
    scene()
  })
}

type Circumstance = plain | renamed | redrafted | changing | unlisted | signed | twinned

test "an older register is noticed, whatever has become of the poet's file" with scenarios {
  with_older_register(each("mynydd.txt", "mynydd"), () => {
    list = read_file("c/entrants.csv") else panic("it was just written")
    circumstance = each(Circumstance.all)
    match circumstance {
      :plain | :changing => {}
      :renamed => {
        main_host().run_function(() => io.remove_tree("c/entries/tegid"))
        write_file("c/entries/tegid/niwl.txt", mist)
      }
      :redrafted => write_file("c/entries/tegid/niwl.txt", "{mist}heno\n")
      :unlisted => write_file("c/entrants.csv", only_gwen)
      :signed => write_file("c/entrants.csv", list.replace("Huws", "Niwl"))
      :twinned => write_file("c/judges/menna/poem-007.txt", mist)
    }

    had = copies_of("menna")
    result = if circumstance is :changing {
      once_while_writing("tegid")
    } else {
      run_command("once c")
    }

    expect result.exit_code == 1 and result.stderr.contains("out of date")
    for name, text in had { expect result.stderr.contains(name) == (text == mist) }
    expect copies_of("menna") == had and had.values().has(mist)
  })
}

test "an older register is noticed when a held text has overwritten its waiting poem"
    with scenarios {
  with_half_a_batch(() => {
    once()
    write_file("c/judges/menna/poem-48213.txt", tide)
    write_file("c/entries/gwen/mor.txt", "{tide}Gwen\n")
    write_file("c/entries/tegid/mynydd.txt", mist)
    expect run_command("once c").stderr.contains("out of date")
    expect copies_of("menna").keys() == ["poem-48213.txt"]
  })
}

test "an older register is noticed if it would take a separated poem for a revision"
    with scenarios {
  with_entrants(only_gwen, [("gwen/a.txt", sea)], () => {
    once()
    older = back_up()
    write_file("c/entries/gwen/b.txt", sea_revised)
    once()
    expect run_command("separate c gwen b.txt").exit_code == 0
    once()
    before = copies_of("menna")
    restore(older)
    expect run_command("once c").stderr.contains("out of date") and copies_of("menna") == before
  })
}

test "a booklet shows that the register is out of date, even with the copies gone" with scenarios {
  with_entrants(only_gwen, [("gwen/a.txt", tide)], () => {
    once()
    older = back_up()
    write_file("c/entries/gwen/b.txt", mist)
    edition = make_booklet("menna")
    remove_file("c/judges/menna/{name_of(mist)}")
    restore(older)
    result = run_command(each("once c", "booklet c menna"))
    expect result.exit_code == 1 and result.stderr.contains("out of date")
    expect result.stderr.ends_with(": judges/menna/booklet.txt\n")
    expect booklet_of("menna") == edition and back_up() == older

    // If the poem has been withdrawn, there's no number to save, and the booklet has to go.
    remove_file(each("c/judges/menna/booklet.txt", "c/entries/gwen/b.txt"))
    once()
    expect booklet_of("menna") is none
  })
}

test "whatever fails, an older register changes no copy" with scenarios {
  set_time_limit(120s)
  with_older_register(each("mynydd.txt", "mynydd"), () => {
    before = copies_of("menna")
    _ = simulate(() => run_command("once c --settle 1s"))
    expect run_command("once c").stderr.contains("out of date") and copies_of("menna") == before
  })
}

test "no poem gets a number while a judge's folder can't be checked" with scenarios {
  with_competition(() => {
    once()
    write_file("c/entries/gwen/a.txt", verse(1))
    write_file("c/judges/alun/poem-48213.txt", verse(1))
    write_file("c/entries/tegid/mor.txt", sea_revised)
    remove_file("c/entries/mair/mynydd.txt")
    move_clock(9 * 24h)
    chmod("c/judges/alun", each(0, 0o600))
    expect run_command("once c").exit_code == 1 and has_exactly("menna", [sea_revised])
    expect report().contains("judges/alun: can't be checked, so no new poem gets a number\n")

    chmod("c/judges/alun", 0o750)
    expect run_command("once c").stderr.contains("out of date")
  })
}

test "the watcher reports an older register, and goes on when the copy is removed" with scenarios {
  with_older_register("mynydd.txt", () => {
    path = "judges/menna/{name_of(mist)}"
    _ = start_command("watch c --settle 5s")
    wait(10s)
    expect report().starts_with("the work is held up") and report().contains(path)
    remove_file("c/{path}")
    wait(1m)
    expect report().starts_with("3 released") and has_exactly("menna", [tide, leaves, mist])
  })
}

test "nothing that a judge has been given, or could guess, stops the work" with scenarios {
  with_competition(() => {
    write_file("c/entries/gwen/gwag.txt", "")
    write_file("c/entries/gwen/bwlch.txt", "\u{feff} \n")
    once()
    file = each("mor.txt", "mor2.txt")
    write_file("c/entries/tegid/{file}", sea_revised)
    if file == "mor2.txt" { once() }
    write_file("c/entries/gwen/a.txt", verse(1))
    if each(true, false) {
      write_file("c/entrants.csv", entrants.replace("mair,", "non,"))
    }

    write_file("c/judges/eleri/poem-1.txt", verse(1))  // She isn't a listed judge.
    texts: List<Text> = [sea, sea_revised, hill, "", "\u{feff} \n", verse(2), verse(1).trim()]
    for at, text in texts { write_file("c/judges/menna/poem-{at}.txt", text) }
    chmod("c/judges/menna/poem-5.txt", 0)
    once()
    expect copies_of("menna") == copies_of("alun") and copies_of("eleri").is_empty()
    expect copies_of("menna").values().has(sea_revised)
  })
}

test "restoring a register from before the close reopens the entries" with scenarios {
  with_competition(() => {
    once()
    older = back_up()
    close_entries()
    write_file("c/entries/tegid/mor.txt", sea_revised)
    restore(older)
    once()
    expect has_exactly("menna", [sea_revised, hill]) and not is_reported_closed()
  })
}
