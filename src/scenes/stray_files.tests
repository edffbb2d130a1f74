// Files that aren't poems, such as logs and an editor's backups.
import io
import server/scenarios { main_host, remove_file, write_file }
import ../main {
  approve_file, code_for, expect_round, gwen_and_tegid, has_exactly, only_gwen, report,
  with_entrants, with_half_a_batch,
}
import ../samples { leaves, mist, sea, siglo, tide }

test "a stray file isn't judged, and doesn't fill a batch" with scenarios {
  with_half_a_batch(() => {
    write_file("c/entries/gwen/Desktop.ini", "[.ShellClassInfo]\r\nIconResource=shell32.dll,3\r\n")
    write_file("c/entries/gwen/mor.txt:Zone.Identifier", "[ZoneTransfer]\r\nZoneId=3\r\n")
    write_file("c/entries/tegid/Thumbs.db", "thumbnail cache\n")
    expect_round(released: 0, held: 0, waiting: 1)

    write_file("c/entries/gwen/sync.log", "uploaded one file, no errors\n")
    write_file("c/entries/gwen/mor.doc", tide)
    expect_round(released: 0, held: 1, waiting: 1)
    expect report().contains("gwen/sync.log: held as {code_for("gwen/")}: isn't named .txt\n")

    write_file("c/entries/tegid/MYNYDD.TXT", mist)
    expect_round(released: 2, held: 1)
    expect has_exactly("menna", [tide, mist])
  })
}

test "a poem that isn't named .txt goes out once it's approved or renamed" with scenarios {
  with_entrants(only_gwen, [("gwen/mor", tide)], () => {
    expect_round(released: 0, held: 1)
    if each(true, false) {
      approve_file("gwen/")
    } else {
      main_host().run_function(() => io.rename("c/entries/gwen/mor", "c/entries/gwen/mor.Txt"))
    }

    expect_round(released: 1, held: 0)
    expect has_exactly("menna", [tide])
  })
}

test "an editor's backup isn't judged in place of the poem" with scenarios {
  poems: [(Str, Str)] = [
    ("gwen/mor.txt", siglo),
    ("tegid/niwl.txt", mist),
    ("tegid/dail.BAK", leaves),
    ("tegid/seren.txt.old", "Seren fach uwch y cwm yn crynu\n"),
    ("tegid/hwyr.doc", "Hwyr y dydd a haul ar fryn\n"),
  ]
  with_entrants(gwen_and_tegid, poems, () => {
    expect_round(released: 2, held: 1)
    longer = "{siglo}dan olau'r lloer\n"
    write_file("c/entries/gwen/mor.bak", siglo)
    write_file("c/entries/gwen/mor.txt", longer)
    expect_round(released: 2, held: 1)

    write_file("c/entries/gwen/mor.bak", longer)
    write_file("c/entries/gwen/mor.txt", siglo)
    if each(true, false) {
      write_file("c/entrants.csv", gwen_and_tegid.replace("Mair", "Lloer"))
    }

    expect_round(released: 2, held: 1)
    expect has_exactly("menna", [siglo, mist])

    remove_file("c/entries/gwen/mor.txt")
    expect_round(released: 1, held: 1)
  })
}

type BackupKind = bak | backup | old | orig | save

data Editor { kind: BackupKind, capitals: [Bool; 6], keeps_txt: Bool }

fn Editor.backup_path(self) -> Text {
  var path = if @keeps_txt { "c/entries/gwen/mor.txt." } else { "c/entries/gwen/mor." }
  for at, c in @kind.name.char_list() {
    path.add(if @capitals[at] { "{c}".upper_ascii() } else { "{c}" })
  }

  path
}

// Which of a few endings the poem has each time that it's saved, and whether a round follows.
type Saves = List<(Ending, Bool)> where it.size <= 5

type Ending = Int where 1 <= it <= 3

test "whatever her editor backs up, the judges have what the poet last saved" (
  editor: Editor,
  saves: Saves,
) with scenarios {
  with_entrants(only_gwen, [("gwen/mor.txt", sea)], () => {
    var saved = copy sea
    for (ending, is_read) in saves + [(1, true)] {
      write_file(editor.backup_path(), saved)
      saved = "{sea}\ndiwedd {ending}"
      write_file("c/entries/gwen/mor.txt", saved)
      if is_read {
        expect_round(released: 1, held: 0)
        expect has_exactly("menna", [saved])
      }
    }

    remove_file("c/entries/gwen/mor.txt")
    expect_round(released: 0, held: 0)
  })
}
