// Which names and contacts hold a poem back.
import server/scenarios { write_file }
import ../main {
  approve_file, expect_round, gwen_and_tegid, has_exactly, once, only_gwen, report,
  with_competition, with_entrants,
}
import ../samples { leaves, mist, sea, tide, verse }

test "signed poems and unlisted poets are held back, and don't fill a batch" with scenarios {
  with_competition(() => {
    write_file("c/entries/tegid/mor.txt", "{sea}\ngan Degid")
    write_file("c/entries/stranger/a.txt", verse(1))
    once()
    expect has_exactly("menna", [])
  })
}

test "a name that's listed later takes back a bulky file that has it" with scenarios {
  text = each("{tide}\0Morfran", "{tide}{" ".repeat(1 << 16)}Morfran")
  with_entrants(only_gwen, [("gwen/llun.jpg", text)], () => {
    once()
    approve_file("gwen/")
    for _ in 0..2 { expect_round(released: 1, held: 0) }
    write_file(
      "c/entrants.csv",
      each("{only_gwen.trim()}Morfran", only_gwen.replace("Tomos", "Morfran")),
    )
    expect_round(released: 0, held: 1)
    expect has_exactly("menna", []) and report().contains("Morfran")
  })
}

test "a whole name inside a longer word holds a poem, and a part of one doesn't" with scenarios {
  bees = "Gwenyn yn suo drwy'r prynhawn\n"
  poems: [(Str, Str)] = [
    ("gwen/a.txt", "{tide}www.gwentomospoetry.com\n"),
    ("gwen/b.txt", "{mist}@gwentomosbardd\n"),
    ("gwen/c.txt", bees),
  ]
  with_entrants(only_gwen, poems, () => {
    expect_round(released: 1, held: 2)
    expect has_exactly("menna", [bees])
  })
}

test "a name in a longer word holds a poem when it's mutated or lacks its middle name"
    with scenarios {
  poems: [(Str, Str)] = [
    ("gwen/a.txt", "{tide}@gwentomosbardd\n"),
    ("gwen/c.txt", "Gwenyn yn suo drwy'r prynhawn\n"),
    ("tegid/a.txt", "{mist}cerddidegidhuws\n"),
  ]
  with_entrants(gwen_and_tegid, poems, () => expect_round(released: 1, held: 2))
}

test "a name holds a poem when it has a symbol beside it" with scenarios {
  poems: [(Str, Str)] = [("gwen/b.txt", "{leaves}Gwen™\n")]
  with_entrants(gwen_and_tegid, poems, () => expect_round(released: 0, held: 1))
}

test "a name holds a poem when it's written without its hyphen or apostrophe" with scenarios {
  list = "folder,names,contacts\nsian,Siân Parry-Jones,\nsean,Sean O'Brien,\nmari,Mari-Ann Huws,\n"
  poems: [(Str, Str)] = [
    ("sian/a.txt", "{tide}S. ParryJones\n"),
    ("sean/a.txt", "{mist}S. OBrien\n"),
    ("mari/a.txt", "{leaves}Mariann\n"),
  ]
  with_entrants(list, poems, () => expect_round(released: 0, held: 3))
}

test "one word of a name in Arabic letters holds a poem" with scenarios {
  list = "folder,names,contacts\nahmed,Ahmed Ali; أحمد علي,\n"
  with_entrants(list, [("ahmed/a.txt", "{tide}أحمد\n")], () => expect_round(released: 0, held: 1))
}

test "the first of two phone numbers in a contact holds a poem" with scenarios {
  list = """
    folder,names,contacts
    gwen,Gwen Tomos,01632 960123 / 07700 900456
    tegid,Tegid Huws,"01632 960777, 07700 900888"
    mair,Mair Prys,01632 960555 07700 900222
    """
  poems: [(Str, Str)] = [
    ("gwen/a.txt", "{tide}01632 960123\n"),
    ("tegid/a.txt", "{mist}+44 1632 960777\n"),
    ("mair/a.txt", "{leaves}960555\n"),
    ("mair/b.txt", "{tide}1 Mawrth 2027\n"),
  ]
  with_entrants(list, poems, () => {
    expect_round(released: 1, held: 3)
    expect has_exactly("menna", ["{tide}1 Mawrth 2027\n"])
  })
}

test "an e-mail address holds a poem when its contact has more in it" with scenarios {
  list = """
    folder,names,contacts
    gwen,Gwen Tomos,Gwen Tomos <awen77@example.org>
    tegid,Tegid Huws,e-bost: bardd9@example.org
    mair,Mair Prys,"01632 960555, odlau3@example.org"
    """
  poems: [(Str, Str)] = [
    ("gwen/a.txt", "{tide}awen77@example.org\n"),
    ("tegid/a.txt", "{mist}bardd9@example.org\n"),
    ("mair/a.txt", "{leaves}odlau3\n"),
    ("mair/b.txt", mist),
  ]
  with_entrants(list, poems, () => {
    expect_round(released: 1, held: 3)
    expect has_exactly("menna", [mist])
  })
}

test "a web address, a handle or a street holds a poem when it's listed after a label"
    with scenarios {
  list = """
    folder,names,contacts
    gwen,Gwen Tomos,gwefan: cerddi.example
    tegid,Tegid Huws,Instagram @odlau77
    mair,Mair Prys,"Cyfeiriad: 3 Stryd Fawr, Nefyn"
    """
  poems: [(Str, Str)] = [
    ("gwen/a.txt", "{tide}cerddi.example\n"),
    ("tegid/a.txt", "{mist}@odlau77\n"),
    ("mair/a.txt", "{leaves}3 Stryd Fawr\n"),
  ]
  with_entrants(list, poems, () => expect_round(released: 0, held: 3))
}

test "a part of a web address holds a poem when the address has a port, a ~ or a %" with scenarios {
  list = """
    folder,names,contacts
    gwen,Gwen Tomos,https://example.org/~barddllyn
    tegid,Tegid Huws,https://example.org:8080/hafodwen
    nest,Nest Prys,https://example.org/si%C3%B4n/eosnefyn
    """
  evening = "Hwyr y dydd a haul ar fryn\n"
  poems: [(Str, Str)] = [
    ("gwen/mor.txt", "{tide}barddllyn\n"),
    ("tegid/niwl.txt", "{mist}hafodwen\n"),
    ("nest/dail.txt", "{leaves}eosnefyn\n"),
    ("nest/seren.txt", "Seren fach uwch y cwm yn crynu\nSiôn\n"),
    ("nest/hwyr.txt", evening),
  ]
  with_entrants(list, poems, () => {
    expect_round(released: 1, held: 4)
    expect has_exactly("menna", [evening])
  })
}

test "a postcode or a town holds a poem when no comma is listed between them" with scenarios {
  list = "folder,names,contacts\ngwen,Gwen Tomos,\"3 Stryd Fawr, Nefyn LL53 6HD\"\n"
  district = "Hwyl goch ymhell o gychod\nLL53\n"
  poems: [(Str, Str)] = [
    ("gwen/a.txt", "{tide}ll536hd\n"),
    ("gwen/b.txt", "{leaves}Nefyn\n"),
    ("gwen/c.txt", district),
  ]
  with_entrants(list, poems, () => {
    expect_round(released: 1, held: 2)
    expect has_exactly("menna", [district])
  })
}

test "a line of an address is found when a bare CR ends it in the list" with scenarios {
  list = "folder,names,contacts\ngwen,Gwen Tomos,\"3 Stryd Fawr\rNefyn\"\n"
  poems: [(Str, Str)] = [("gwen/a.txt", "{tide}3 Stryd Fawr\n")]
  with_entrants(list, poems, () => expect_round(released: 0, held: 1))
}
