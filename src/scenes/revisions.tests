// Revisions, second entries, withdrawals and renames.
import io
import server/scenarios { main_host, remove_file, run_command, wait, write_file }
import ../main {
  approve_file, booklet_of, chmod, close_entries, code_for, copies_of, expect_round, has_exactly,
  make_booklet, name_of, once, only_gwen, report, with_competition, with_entrants, write_rules,
}
import ../samples {
  cysgu, heading, hill, mist, nonsense, sail, sea, sea_revised, siglo, tide, verse, wave,
}

test "a poem is released, revised and withdrawn under one number" with scenarios {
  with_competition(() => {
    once()
    expect has_exactly("menna", [sea, hill]) and copies_of("alun") == copies_of("menna")
    name = name_of(sea)

    write_file("c/entries/tegid/mor (terfynol).txt", sea_revised)
    once()
    expect has_exactly("alun", [sea_revised, hill]) and name_of(sea_revised) == name

    for file in ["mor.txt", "mor (terfynol).txt"] { remove_file("c/entries/tegid/{file}") }
    once()
    expect has_exactly("menna", [hill]) and has_exactly("alun", [hill])
  })
}

test "a folder that goes away and comes back has the same draft judged" with scenarios {
  with_competition(() => {
    once()
    wait(1m)
    write_file("c/entries/tegid/mor2.txt", sea_revised)
    once()
    before = copies_of("menna")

    main_host().run_function(() => io.rename("c/entries/tegid", "c/away"))
    once()
    expect has_exactly("menna", [hill])
    main_host().run_function(() => io.rename("c/away", "c/entries/tegid"))
    once()
    expect has_exactly("menna", [sea_revised, hill]) and copies_of("menna") == before
  })
}

test "a new draft with another title is a revision" with scenarios {
  retitled = "Hiraeth\n\n{wave}\n{sail}"
  poems: [(Str, Str)] = [("gwen/a.txt", "Y Môr\n\n{wave}\n{sail}"), ("gwen/b.txt", retitled)]
  with_entrants(only_gwen, poems, () => {
    expect_round(released: 1, held: 0)
    expect has_exactly("menna", [retitled])
  })
}

test "a poem that overwrites another keeps the number only if it's a revision" with scenarios {
  with_competition(() => {
    once()
    name = name_of(sea)
    write_file("c/entries/tegid/mor.txt", verse(1))
    once()
    approve = "approve c {code_for("tegid/")}"
    expect run_command(approve).stderr.contains("add --new or --revises")
    expect run_command("{approve} --new --revises 1").exit_code == 2
    expect has_exactly("menna", [sea, hill])

    is_new = each(true, false)
    expect run_command(approve + if is_new { " --new" } else { " --revises 1" }).exit_code == 0
    once()
    expect if is_new { has_exactly("menna", [hill]) } else { name_of(verse(1)) == name }
  })
}

test "a second entry that was taken for a revision can be separated" with scenarios {
  with_competition(() => {
    once()
    name = name_of(sea)
    write_file("c/entries/tegid/mor2.txt", sea_revised)
    write_file("c/entries/mair/b.txt", verse(1))
    once()
    expect run_command("separate c tegid mor2.txt").exit_code == 0
    once()
    expect has_exactly("menna", [sea, sea_revised, hill, verse(1)]) and name_of(sea) == name

    for wrong in ["tegid mor2.txt", "tegid other.txt", "nobody mor.txt"] {
      expect run_command("separate c {wrong}").exit_code == 1
    }
  })
}

test "a second poem in Hebrew letters doesn't replace the first" with scenarios {
  poems = [1, 2].map(seed => nonsense("אבגדהוזחטיכלמנסעפצקרשת", seed))
  with_entrants(only_gwen, [("gwen/a.txt", poems[0]), ("gwen/b.txt", poems[1])], () => {
    expect_round(released: 2, held: 0)
    expect has_exactly("menna", poems)
  })
}

test "a second couplet under the same heading is held, and a mended one isn't" with scenarios {
  first = "{heading}\n\n{wave}"
  with_entrants(only_gwen, [("gwen/ton.txt", first)], () => {
    expect_round(released: 1, held: 0)
    name = name_of(first)

    second = "{heading}\n\n{sail}"
    write_file("c/entries/gwen/hwyl.txt", second)
    expect_round(released: 1, held: 1)
    expect has_exactly("menna", [first]) and report().contains("may revise entry 1 (ton.txt)")

    mended = first.replace("mêl", "fêl")
    write_file("c/entries/gwen/ton2.txt", mended)
    expect_round(released: 1, held: 1)
    expect name_of(mended) == name

    approve_file("gwen/hwyl", "--new")
    expect_round(released: 2, held: 0)
    expect has_exactly("menna", [mended, second])
  })
}

test "a second couplet is held when its lines end in paragraph marks" with scenarios {
  first = "{heading}\n\n{wave}".replace("\n", "\u{2029}")
  second = "{heading}\n\n{sail}".replace("\n", "\u{2029}")
  with_entrants(only_gwen, [("gwen/a.txt", first), ("gwen/b.txt", second)], () => {
    expect_round(released: 1, held: 1)
    expect has_exactly("menna", [first])
  })
}

fn rename(from: Str, to: Str) {
  main_host().run_function(() => io.rename("c/entries/gwen/{from}", "c/entries/gwen/{to}"))
}

type Hindrance = signed | unrelated | late | too_large | denied

test "renaming a file doesn't withdraw its poem, though its revision is held or unread"
    with scenarios {
  with_entrants(only_gwen, [("gwen/mor.txt", siglo)], () => {
    write_rules(largest_poem_bytes: 99)
    edition = make_booklet("menna")
    hindrance = each(Hindrance.all)
    if hindrance is :late { close_entries() }
    write_file("c/entries/gwen/mor.txt", match hindrance {
      :signed => "{siglo}gan Gwen\n"
      :unrelated => mist
      :late | :denied => cysgu
      :too_large => siglo.repeat(2)
    })

    if hindrance is :denied { chmod("c/entries/gwen/mor.txt", 0) }

    expect_round(released: 1, held: 1)
    for (from, to) in [("mor.txt", "y-mor.txt"), ("y-mor.txt", "mor"), ("mor", "mor.txt")] {
      rename(from, to)
      expect_round(released: 1, held: 1)
      expect has_exactly("menna", [siglo]) and booklet_of("menna") == edition
    }

    rename("mor.txt", "mor.old")
    expect_round(released: 0, held: 0)
  })
}

test "a file that can't be read only keeps a poem in if it's that poem's file" with scenarios {
  with_entrants(only_gwen, [("gwen/mor.txt", tide)], () => {
    once()
    is_renamed = each(true, false)
    if is_renamed {
      rename("mor.txt", "llun.jpg")
    } else {
      remove_file("c/entries/gwen/mor.txt")
      write_file("c/entries/gwen/llun.jpg", "x".repeat(tide.size))
    }

    chmod("c/entries/gwen/llun.jpg", 0)
    expect_round(released: if is_renamed { 1 } else { 0 }, held: 1)
  })
}
