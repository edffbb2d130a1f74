import time

const header = "folder,names,contacts\n"

fn rules_with(judges: Str) -> Text {
  `{"closing_day": "2027-03-01", "minimum_batch": 3, "judges": [` + judges + "]}"
}

fn problem_in(rules: Str, rows: Str) -> Text {
  _ = parse(rules, header + rows) catch e { return "{e.file}: {e.problem}" }
  "none"
}

fn problem_in_list(list: Str) -> Text {
  _ = parse_entrants(list) catch e { return e.problem }
  "none"
}

test "a cell can list several names or contacts, and empty rows are skipped" {
  rows = "gwen, Gwen Tomos; Awen Llŷn ;,\"gwen@example.org;3 Stryd Fawr, Nefyn\"\r\n,,\r\n"
  read = parse(rules_with(`{"folder": "menna", "conflicts": ["gwen"]}`), "\u{feff}{header}{rows}")
  expect read.entrants.keys() == ["gwen"]
  expect read.entrants["gwen"].names == ["Gwen Tomos", "Awen Llŷn"]
  expect read.entrants["gwen"].contacts == ["gwen@example.org", "3 Stryd Fawr, Nefyn"]
  expect read.rules.judges == [Judge { folder: "menna", conflicts: ["gwen"] }]
}

test "a misspelled conflict is refused" {
  expect problem_in(rules_with(`{"folder": "menna", "conflicts": ["gwenn"]}`), "gwen,Gwen,\n")
    == "competition.json: menna has a conflict with gwenn, who isn't in entrants.csv"
  expect problem_in(rules_with(`{"folder": "menna", "conflict": ["gwen"]}`), "gwen,Gwen,\n")
    .contains("conflict")
}

test "each judge has a folder of their own" {
  expect problem_in(rules_with(`{"folder": "menna"}, {"folder": "menna"}`), "")
    == "competition.json: the judge menna is listed twice"
  folder = each("", "..", "../entries", ".hidden")
  expect problem_in(rules_with("\{\"folder\": \"{folder}\"}"), "").ends_with("can't name a folder")
}

test "each entrant is listed once, with a name" {
  expect problem_in(rules_with(""), "gwen,Gwen,\ngwen,Awen,\n")
    == "entrants.csv: gwen is listed twice"
  expect problem_in(rules_with(""), "gwen, ; ,\n") == "entrants.csv: gwen has no name to look for"
  expect problem_in(rules_with(""), ",Gwen,\n") == `entrants.csv: "" can't name a folder`
  expect problem_in(rules_with(""), "gwen,Gwen\n").starts_with("entrants.csv: ")
}

test "another column is refused by its name and place, unless it's empty" {
  heading = each("email", "", "contacts")
  list = "folder,names,contacts,{heading}\ngwen,Gwen,, \n\n"
  expect parse_entrants(list).keys() == ["gwen"]
  problem = "column 4 (\"{heading}\") isn't read, so move what's in it to names or contacts"
  expect problem_in_list("{list}mair,Mair,,odlau3@example.org\n") == problem
}

test "a batch has at least one poem" {
  expect problem_in(rules_with("").replace(": 3", ": 0"), "").contains("minimum_batch")
}

test "the minimum applies until the day before closing day" {
  rules = parse(rules_with(""), header).rules
  (day, smallest) = each(("2027-02-28", 3), ("2027-03-01", 1), ("9999-12-31", 1))
  expect rules.smallest_batch(time.Date.read(day) else panic("that's a date")) == smallest
}

type Heading = folder | names | contacts | email | unnamed

// Up to three more columns go anywhere among the usual ones. Each row is a poet's or is left
// empty, and then has something more put in some of its cells.
type Extras = List<(Heading, u8)> where it.size <= 3
type Rows = List<(Bool, List<u8>)> where it.size <= 3

test "a list is refused unless all that's in it is read" (extras: Extras, rows: Rows) {
  var headings: List<Heading> = [:folder, :names, :contacts]
  for (heading, at) in extras { headings.insert(Int(at) % (headings.size + 1), heading) }

  var lines: List<List<Text>> = [
    headings.map(each => if each is :unnamed { "" } else { each.name }),
  ]
  for number, (is_poet, filled) in rows {
    var cells = List<Text>.filled(headings.size, "")
    var columns = filled.first_items(2).map(at => Int(at) % headings.size)
    if is_poet {
      columns += [Heading.folder, :names].filter_map(each => headings.find(each))
    }

    for column in columns { cells[column] = "cell {number}-{column}" }
    lines.push(cells)
  }

  entrants = parse_entrants(lines.map(cells => cells.join(",")).join("\n")) catch _ {
    // Empty columns and rows are never the reason.
    expect rows.any(((_, filled)) => not filled.is_empty())
    return
  }

  read = entrants.keys() + entrants.values().flat_map(each => each.names + each.contacts)
  expect read.sorted() == lines[1..].flatten().filter(cell => not cell.is_empty()).sorted()
}
