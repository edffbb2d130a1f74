// What the report says about each poem.
import server/scenarios { CommandResult, run_command, write_file }
import ../main {
  code_for, entrants, expect_round, gwen_and_tegid, name_of, once, report, rules, with_competition,
  with_entrants, write_rules,
}
import ../samples { hill, mist, sea, sea_revised, tide, verse }

test "the report says where each poem is, and what's held and why" with scenarios {
  with_competition(() => {
    once()
    write_file("c/entries/tegid/mor2.txt", sea_revised)
    write_file("c/entries/tegid/hir.txt", "x".repeat((1 << 20) + 1))
    write_file("c/entries/mair/mynydd.txt", verse(3))
    write_file("c/entries/gwen/a.txt", verse(1))
    write_file("c/entries/gwen/b\n.txt", "{verse(2)}gwen@example.org")
    write_file("c/entries/stranger/a.txt", verse(1))
    tally = "2 released, 1 waiting for a batch, 4 for the secretary"
    expect run_command("once c") == CommandResult { stdout: "{tally}\n" }
    expect report() == """
      {tally}

      For the secretary
        stranger: not in entrants.csv, so nothing of theirs is shown
        tegid/hir.txt: larger than largest_poem_bytes
        gwen/b\u{fffd}.txt: held as {code_for("gwen/b")}: has all or part of the name "Gwen Tomos"; has all or part of the contact "gwen@example.org"
        mair/mynydd.txt: held as {code_for("mair/")}: may revise entry 1 (mynydd.txt)

      Entries
        gwen, entry 1: a.txt, waiting for a batch
        mair, entry 1: mynydd.txt is {name_of(hill)}, with menna, alun
        tegid, entry 1: mor2.txt (revises mor.txt) is {name_of(sea_revised)}, with menna, alun

      """
  })
}

test "the report shows a poem that was taken back, and one that nobody may judge" with scenarios {
  with_competition(() => {
    once()
    name = name_of(sea)
    write_file("c/entrants.csv", entrants.replace("Siôn", "Siôn; Bardd y Traeth"))
    write_file("c/competition.json", rules.replace(`{"folder": "menna"}, `, ""))
    write_file("c/entries/gwen/a.txt", verse(1))
    once()
    expect report().contains("tegid, entry 1: mor.txt is {name}, held\n")
    expect report().contains("gwen/a.txt: there's no judge who may read it\n")
  })
}

test "a file over the limit, a subfolder and an unlisted poet are each reported" with scenarios {
  poems: [(Str, Str)] = [
    ("gwen/mor.txt", tide),
    ("tegid/niwl.txt", "{mist.trim()}..\n"),
    ("tegid/hen/dail.txt", "Dail yr hydref\n"),
    ("nest/hwyr.txt", "Hwyr y dydd a haul ar fryn\n"),
  ]
  with_entrants(gwen_and_tegid, poems, () => {
    write_rules(largest_poem_bytes: tide.size)
    expect_round(released: 1, held: 3)
  })
}
