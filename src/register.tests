import bytes
import time
import ./analysis/screening { Entrant, Screen }
import ./competition { Competition, Judge, Rules }
import ./entry { Upload }
import ./samples { sea, sea_revised, verse }

fn date(text: Str) -> time.Date { time.Date.read(text) else panic("that's a date") }

// The judge alun has a conflict with gwen.
type Office { register: Register, competition: Competition, today: time.Date, settled: Set<Text> }

fn Office.new() -> Office {
  poets: List<Text> = ["gwen", "tegid", "mair"]
  judges: List<Judge> = [Judge { folder: "menna" }, Judge { folder: "alun", conflicts: ["gwen"] }]
  Office {
    register: Register(),
    competition: Competition {
      rules: Rules { closing_day: date("2027-03-01"), minimum_batch: 3, judges },
      entrants: Map.of(poets, poet => (poet, Entrant { names: [poet], contacts: [] })),
    },
    today: date("2027-02-28"),
    settled: Set.of(poets),
  }
}

fn Office.receive(edit self, poet: Str, texts: [Text]) {
  uploads =
    List.filled_by(texts.size, at => { Upload { file: "{at}.txt", text: copy texts[at].bytes } })

  screen = Screen(@competition.entrants[poet])
  @register.take_in(poet, uploads, [], screen)
}

// Every delivery succeeds.
fn Office.release(edit self) -> List<Released> {
  arrived = Map.of(@competition.rules.judges, judge => (judge.folder, Set<Int>()))
  released = @register.release(@competition, @today, @settled, arrived, may_number: true)
  for judge, _ in arrived { _ = @register.confirm(judge) }
  released
}

// Returns how many poems menna and alun should have.
fn Office.counts(edit self) -> (Int, Int) {
  poems = @release()
  (poems.count(poem => poem.judges.has("menna")), poems.count(poem => poem.judges.has("alun")))
}

fn with_full_batch() -> Office {
  var office = Office()
  office.receive("tegid", [sea, verse(1)])
  office.receive("mair", [verse(2)])
  expect office.counts() == (3, 3)
  office
}

test "a short batch waits for closing day" {
  var office = with_full_batch()
  office.receive("mair", [verse(2), verse(3), verse(4)])
  expect office.counts() == (3, 3)
  office.today = date("2027-03-01")
  expect office.counts() == (5, 5)
}

test "a conflict keeps a poem from a judge, and doesn't leave them a short batch" {
  var office = Office()
  office.receive("gwen", [verse(1), verse(2)])
  office.receive("mair", [verse(3)])
  expect office.counts() == (3, 0)
  office.receive("tegid", [verse(4), verse(5), verse(6)])
  expect office.counts() == (6, 4)
}

test "a new conflict takes copies back" {
  var office = with_full_batch()
  office.competition.rules.judges[0].conflicts.push("tegid")
  expect office.counts() == (1, 3)
}

test "lifting a conflict doesn't single out that poet's poem" {
  var office = with_full_batch()
  office.receive("gwen", [verse(3)])
  office.receive("mair", [verse(2), verse(4), verse(5), verse(6)])
  expect office.counts() == (7, 6)
  office.competition.rules.judges[1].conflicts.clear()
  expect office.counts() == (7, 6)
}

test "a revision goes out at once under its number, even after a withdrawal" {
  var office = with_full_batch()
  number = office.release().first_where(poem => poem.text == sea)?.number
  if each(true, false) {
    office.receive("tegid", [verse(1)])
    expect office.counts() == (2, 2)
  }

  office.receive("tegid", [sea_revised, verse(1)])
  expect office.release().first_where(poem => poem.text == sea_revised)?.number == number
  expect office.counts() == (3, 3)
}

test "a name that's listed late, or an entrant who's struck off, takes copies back" {
  var office = with_full_batch()
  office.competition.entrants["tegid"].names.push("Gwylanod")
  expect office.counts() == (2, 2)
  _ = office.competition.entrants.swap_remove("mair")
  expect office.counts() == (1, 1)
}

test "a folder that's changing doesn't fill a batch, and keeps what it has out" {
  var office = with_full_batch()
  office.receive("mair", [verse(2), verse(3), verse(4), verse(5)])
  office.settled.swap_remove("mair")
  expect office.counts() == (3, 3)
}

test "poems come in the order of their numbers" {
  var office = Office()
  office.receive("mair", List.filled_by(20, number => verse(number)))
  expect office.release().map(poem => poem.number).is_sorted()
}

test "a saved register reads back" {
  register = with_full_batch().register
  saved = bytes.encode(register)
  expect bytes.encode(bytes.try_decode<Register>(saved) else panic("it was just saved")) == saved
}
