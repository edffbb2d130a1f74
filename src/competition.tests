import time

const header = "folder,names,contacts\n"

fn rules_with(judges: Str) -> Text {
  `{"closing_day": "2027-03-01", "minimum_batch": 3, "judges": [` + judges + "]}"
}

fn problem_in(rules: Str, rows: Str) -> Text {
  _ = parse(rules, header + rows) catch e { return "{e.file}: {e.problem}" }
  "none"
}

test "a cell can list several names or contacts, and empty rows are skipped" {
  rows = "gwen, Gwen Tomos; Awen Llŷn ;,\"gwen@example.org;3 Stryd Fawr, Nefyn\"\r\n,,\r\n"
  read = parse(rules_with(`{"folder": "menna", "conflicts": ["gwen"]}`), "\u{feff}{header}{rows}")
  expect read.entrants.keys() == ["gwen"]
  expect read.entrants["gwen"].names == ["Gwen Tomos", "Awen Llŷn"]
  expect read.entrants["gwen"].contacts == ["gwen@example.org", "3 Stryd Fawr, Nefyn"]
  expect read.rules.judges == [Judge { folder: "menna", conflicts: ["gwen"] }]
}

test "a misspelled conflict is refused" {
  expect problem_in(rules_with(`{"folder": "menna", "conflicts": ["gwenn"]}`), "gwen,Gwen,\n")
    == "competition.json: menna has a conflict with gwenn, who isn't in entrants.csv"
  expect problem_in(rules_with(`{"folder": "menna", "conflict": ["gwen"]}`), "gwen,Gwen,\n")
    .contains("conflict")
}

test "each judge has a folder of their own" {
  expect problem_in(rules_with(`{"folder": "menna"}, {"folder": "menna"}`), "")
    == "competition.json: the judge menna is listed twice"
  folder = each("", "..", "../entries", ".hidden")
  expect problem_in(rules_with("\{\"folder\": \"{folder}\"}"), "").ends_with("can't name a folder")
}

test "each entrant is listed once, with a name" {
  expect problem_in(rules_with(""), "gwen,Gwen,\ngwen,Awen,\n")
    == "entrants.csv: gwen is listed twice"
  expect problem_in(rules_with(""), "gwen, ; ,\n") == "entrants.csv: gwen has no name to look for"
  expect problem_in(rules_with(""), ",Gwen,\n") == `entrants.csv: "" can't name a folder`
  expect problem_in(rules_with(""), "gwen,Gwen\n").starts_with("entrants.csv: ")
}

test "a batch has at least one poem" {
  expect problem_in(rules_with("").replace(": 3", ": 0"), "").contains("minimum_batch")
}

test "the minimum applies until the day before closing day" {
  rules = parse(rules_with(""), header).rules
  (day, smallest) = each(("2027-02-28", 3), ("2027-03-01", 1), ("9999-12-31", 1))
  expect rules.smallest_batch(time.Date.read(day) else panic("that's a date")) == smallest
}
