// The secretary's report. It ties numbers to poets, so it's only ever saved in the private folder.
import printf
import zone { Zone }
import ./analysis/screening { Doubt, Screen }
import ./booklet
import ./competition { Competition }
import ./entry { Entry, Position }
import ./held { Held }
import ./inbox { Obstacle }
import ./judge_folder { Trouble }
import ./ledger { EntryId }
import ./naming { copy_name }
import ./portfolio { Portfolio }
import ./register { Register, Released }

// Something in the poets' folders that wasn't taken in, or in a judge's that needs the secretary.
pub type Problem =
  | unlisted(poet: Text)
  | changing(poet: Text)
  | unreadable(poet: Text, reason: Text)
  | unread(poet: Text, file: Text, obstacle: Obstacle)
  | unchecked(judge: Text)
  | booklet_removed(judge: Text)

pub data Tally { released: Int = 0, waiting: Int = 0, needs_attention: Int = 0 }

pub Tally is Shown {
  fn text(self) -> LogLine {
    "{@released} released, {@waiting} waiting for a batch, {@needs_attention} for the secretary"
  }
}

pub data Report { tally: Tally, text: Text }

pub fn write(
  competition: Competition,
  register: Register,
  released: [Released],
  problems: [Problem],
  troubles: [Trouble],
  local: Zone,
) -> Report {
  var attention = problems.map(problem => describe_problem(problem))
  for trouble in troubles {
    attention.push("A judge's folder is out of date: {trouble.error}")
  }

  var entries = List<Text>(), waiting = 0
  out = Map.of(released, poem => (poem.id, poem.judges))
  for poet in competition.entrants.keys().sorted() {
    portfolio = register.portfolios.get(poet) else continue
    questions = portfolio.questions(Screen(competition.entrants[poet]))
    for held in questions { attention.push(describe_held(poet, held, portfolio)) }

    for position, entry in portfolio.entries {
      id = EntryId { poet, position }
      status = if entry.is_withdrawn {
        "withdrawn"
      } else if out.get(id) is some(judges) {
        if judges.is_empty() { "with no judge" } else { "with {judges.join(", ")}" }
      } else if questions.any(held => held.arrival == entry.current.arrival) {
        "held"
      } else {
        waiting += 1
        "waiting for a batch"
      }

      entries.push(describe_entry(id, entry, register.ledger.numbers.get(id), status))
      if not entry.is_withdrawn
          and not competition.rules.judges.any(
            judge => competition.rules.may_read(judge.folder, poet)
          ) {
        attention.push("{poet}/{entry.current.file}: there's no judge who may read it")
      }
    }
  }

  tally = Tally { released: released.size, waiting, needs_attention: attention.size }
  top = heading("{tally}", register.closed_at, local)
  Report {
    tally,
    text: top + section("For the secretary", attention) + section(entries_title, entries),
  }
}

pub fn held_up(reason: Str) -> Text { "the work is held up: {reason}" }

pub const changing_settings = "the settings are still changing"

// Returns the report for while the work is stopped. It keeps the `last` one's list of entries,
// which is the only record of whose each number is if the register has been lost.
pub fn write_stoppage(reason: Str, closed_at: Moment?, local: Zone, last: [u8]) -> Text {
  start = last.find_bytes("\n{entries_title}\n") else last.size
  heading(held_up(reason), closed_at, local) + last[start..].utf8_lossy()
}

const entries_title = "Entries"

// Returns the lines that every report starts with.
fn heading(summary: Str, closed_at: Moment?, local: Zone) -> Text {
  at = closed_at else return "{summary}\n"
  "{summary}\nEntries closed at {local.format("%Y-%m-%d %H:%M", at)}\n"
}

// Poets choose their files' names, which mustn't be able to add a line or control a terminal.
fn section(title: Str, lines: [Text]) -> Text {
  if lines.is_empty() { return "" }
  "\n{title}\n{lines.map(line => "  {printf.replace_control_chars(line)}\n").join("")}"
}

fn describe_problem(problem: Problem) -> Text {
  match problem {
    :unlisted(poet) => "{poet}: not in {competition.entrants_file}, so nothing of theirs is shown"
    :changing(poet) => "{poet}: still changing, so its entries and withdrawals are waiting"
    :unreadable(poet, reason) => "{poet}: the folder can't be read: {reason}"
    :unread(poet, file, obstacle) => "{poet}/{file}: {describe_obstacle(obstacle)}"
    :unchecked(judge) => "judges/{judge}: can't be checked, so no new poem gets a number"
    :booklet_removed(judge) => "{judge}: {booklet.file_name} was removed, so run booklet again"
  }
}

fn describe_obstacle(obstacle: Obstacle) -> Text {
  match obstacle {
    :being_written => "still open for writing"
    :too_large => "larger than largest_poem_bytes"
    :not_a_file => "not an ordinary file"
    :failed(reason) => "can't be read: {reason}"
  }
}

fn describe_held(poet: Str, held: Held, portfolio: Portfolio) -> Text {
  var reasons = held.doubts.map(doubt => describe_doubt(doubt)) + held.resembles.map(position => {
    "may revise entry {ordinal(position)} ({portfolio.entries[position].current.file})"
  })

  if held.missed_close is not none { reasons.insert(0, "came after the close") }

  "{poet}/{held.file}: held as {held.code(poet)}: {reasons.join("; ")}"
}

fn describe_doubt(doubt: Doubt) -> Text {
  match doubt {
    :name(name) => "has all or part of the name \"{name}\""
    :contact(contact) => "has all or part of the contact \"{contact}\""
    :not_plain_text => "isn't plain UTF-8 text, so it can't be checked"
    :blank => "is blank"
    :not_named_txt => "isn't named .txt"
  }
}

fn describe_entry(id: EntryId, entry: Entry, number: Int?, status: Str) -> Text {
  var line = "{id.poet}, entry {ordinal(id.position)}: {entry.current.file}"
  if not entry.earlier.is_empty() {
    line.add(" (revises {entry.earlier.map(draft => draft.file).join(", ")})")
  }

  if number is some(issued) { line.add(" is {copy_name(issued)}") }
  "{line}, {status}"
}

// The secretary counts a poet's entries from 1.
fn ordinal(position: Position) -> Int { position + 1 }
