// What the secretary has written down: the rules and judges in competition.json, and the entrants
// in entrants.csv.
import csv
import io
import json { Json }
import system
import time
import ./analysis/screening { Entrant }

pub const rules_file = "competition.json"
pub const entrants_file = "entrants.csv"

pub type Positive = Int where it >= 1

pub data Judge {
  folder: Text,
  conflicts: List<Text> = [],  // the folders of the poets whom this judge mustn't read
}

pub data Rules {
  closing_day: time.Date,
  minimum_batch: Positive,
  judges: List<Judge>,
  // Poets can send anything, and a larger file is held without being read into memory.
  largest_poem_bytes: Positive = 1 << 20,
}

Rules is Json

// The entrants are keyed by the names of their folders.
pub data Competition { rules: Rules, entrants: Map<Text, Entrant> }

// A mistake that the secretary has to mend.
pub data Mistake { file: Text, problem: Text }

pub Mistake is Shown {
  fn text(self) -> LogLine { system.unquoted_line("{@file}: {@problem}") }
}

data Row { folder: Text, names: Text, contacts: Text }
Row is csv.Csv

// Reads the settings as they are now. A round waits for them to settle, and so asks its Inbox.
pub fn load(folder: Path) -> Competition {
  parse(io.read("{folder}/{rules_file}"), io.read_text("{folder}/{entrants_file}"))
}

pub fn parse(rules_json: [u8], entrants_csv: Str) -> Competition {
  entrants = parse_entrants(entrants_csv)
  rules = json.decode_strict<Rules>(rules_json) catch e { fail in_rules("{e}") }

  var folders = Set<Text>()
  for judge in rules.judges {
    if not is_folder_name(judge.folder) { fail in_rules("\"{judge.folder}\" can't name a folder") }
    if folders.has(judge.folder) { fail in_rules("the judge {judge.folder} is listed twice") }
    folders.add(judge.folder)

    // A misspelled conflict would keep nothing from the judge.
    if judge.conflicts.first_where(poet => not entrants.has(poet)) is some(poet) {
      fail in_rules("{judge.folder} has a conflict with {poet}, who isn't in {entrants_file}")
    }
  }

  Competition { rules, entrants }
}

fn parse_entrants(text: Str) -> Map<Text, Entrant> {
  var entrants = Map<Text, Entrant>()
  for row in read_rows(text) {
    entrant = Entrant { names: split_cell(row.names), contacts: split_cell(row.contacts) }

    // Spreadsheets leave rows of empty cells behind.
    if row.folder.is_empty() and entrant.names.is_empty() {
      contact = entrant.contacts.first() else continue
      fail in_entrants("\"{contact}\" is in a row with no folder or name")
    }

    if not is_folder_name(row.folder) { fail in_entrants("\"{row.folder}\" can't name a folder") }
    if entrants.has(row.folder) { fail in_entrants("{row.folder} is listed twice") }
    if entrant.names.is_empty() { fail in_entrants("{row.folder} has no name to look for") }
    entrants[row.folder] = entrant
  }

  entrants
}

// Refuses a list with anything in another column, since it may be a detail that should be looked
// for.
fn read_rows(text: Str) -> List<Row> {
  options = csv.Options {
    header_rules: csv.HeaderRules { duplicate_names: :first },
    max_row_bytes: text.size,
  }

  rows = csv.decode_with<Row>(text, options, records: csv.RecordOptions {
    trim_cells: true,
  }) catch e {
    fail in_entrants("{e}")
  }

  lines = csv.rows(text, ',') catch e { fail in_entrants("{e}") }
  headings = lines[0].map(heading => copy heading.trim())
  known = csv.column_names<Row>().filter_map(name => headings.find(name))
  for column, heading in headings {
    if not known.has(column) and lines[1..].any(cells => not cells[column].is_blank()) {
      fail in_entrants(
        "column {column + 1} (\"{heading}\") isn't read, so move what's in it to names or contacts"
      )
    }
  }

  rows
}

fn split_cell(cell: Str) -> List<Text> {
  cell.split(';').filter(part => not part.is_blank()).map(part => copy part.trim())
}

fn is_folder_name(name: Str) -> Bool {
  not (name.is_empty() or name.starts_with(".") or name.has('/') or name.has('\0'))
}

fn in_rules(problem: Str) -> Mistake { Mistake { file: rules_file, problem } }
fn in_entrants(problem: Str) -> Mistake { Mistake { file: entrants_file, problem } }

// Returns the fewest new entries that may be released together today.
pub fn Rules.smallest_batch(self, today: time.Date) -> Positive {
  if today < @closing_day { @minimum_batch } else { 1 }
}

pub fn Rules.is_judge(self, name: Str) -> Bool { @judges.any(listed => listed.folder == name) }

pub fn Rules.may_read(self, judge: Str, poet: Str) -> Bool {
  @is_judge(judge)
    and not @judges.any(listed => listed.folder == judge and listed.conflicts.has(poet))
}
