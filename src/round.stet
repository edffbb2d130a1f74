// One round of work: take in what has settled, and bring the judges' folders up to date.
import io
import time
import ./copies
import ./inbox { Inbox }
import ./office { Office }
import ./portfolio { Portfolio }
import ./screening { Screen }

// `troubles` has what couldn't be done in the judges' folders. The next round tries again.
pub data Outcome { troubles: List<io.Error> }

// Returns none, and does nothing, while the settings are changing.
pub fn run(folder: Path, inbox: Inbox, today: time.Date) -> Outcome? {
  // No judge sees a number that a crash could take back.
  claim before copies.deliver(_, _, _) { Office.save returned _ }

  top = io.Folder.open_to_edit(folder)
  var office = Office.open(folder)
  competition = try inbox.read_settings(top)
  var register = office.load()

  var settled = Set<Text>()
  for poet, entrant in competition.entrants {
    contents = inbox.read_folder(top, poet, competition.rules.largest_poem_bytes)
    if contents is :settled(uploads, unread) {
      edit portfolio = register.portfolios.get_or_insert(poet, Portfolio())
      portfolio.take_in(uploads, unread.map(each => each.file), Screen(entrant))
      settled.add(poet)
    }
  }

  released = register.release(competition, today, settled)

  // Copies are taken back first, so that a full disk can't hold up a withdrawal.
  var troubles = List<io.Error>()
  copies.take_back(top, released, edit troubles)
  office.save(register)
  for judge in competition.rules.judges {
    copies.deliver(top, judge.folder, released) catch e { troubles.push(e) }
  }

  Outcome { troubles }
}
