// Notices that an older register has been put back, from the copies that it doesn't know.
import io
import ./competition { Competition, Mistake }
import ./copies { Trouble }
import ./inbox { Inbox, peek }
import ./naming { copy_name }
import ./office
import ./register { Register }
import ./screening

// Fails if a listed judge has a poem that has no number yet, under one that the register doesn't
// know. Returns the judges whose folders couldn't be checked, and adds the reasons to `troubles`.
// `register` has taken in the settled folders since it was `loaded`.
pub fn check(
  top: io.Folder,
  inbox: Inbox,
  competition: Competition,
  loaded: Register,
  register: Register,
  edit troubles: List<Trouble>,
) -> Set<Text> {
  // New poems are never kept waiting in silence.
  claim if succeeds { result.is_empty() or troubles.size > (old troubles).size }

  var unknown = Map<Text, List<Text>>(), unchecked = Set<Text>()
  known = Set.of(register.ledger.numbers.map((_, number) => copy_name(number)))
  for judge in competition.rules.judges {
    names = copies.list_unknown(top, judge.folder, known, register.archive) catch e {
      troubles.push(Trouble { judge: judge.folder, error: e })
      unchecked.add(judge.folder)
      continue
    }

    if not names.is_empty() { unknown[judge.folder] = names }
  }

  // Nearly every round ends here, without reading the poets' files again.
  if unknown.is_empty() { return unchecked }

  texts = unnumbered_texts(top, inbox, competition, loaded, register)
  var stale = List<Text>()
  for judge, names in unknown {
    stale += copies.find_texts(top, judge, names, texts, known, register.archive) catch e {
      troubles.push(Trouble { judge, error: e })
      unchecked.add(judge)
      continue
    }
  }

  if not stale.is_empty() { fail out_of_date(stale) }
  unchecked
}

// Blank texts are left out, since a judge could guess one.
fn unnumbered_texts(
  top: io.Folder,
  inbox: Inbox,
  competition: Competition,
  loaded: Register,
  register: Register,
) -> Set<List<u8>> {
  // An entry can get a number while its text is in no file, as when that has been overwritten.
  var texts = register.awaiting_numbers(competition)

  // A copy that's removed now would be missed later, so this can't wait for a folder to settle or
  // to be listed.
  for poet in inbox.poets() {
    for upload in peek(top, poet, competition.rules.largest_poem_bytes) {
      // A new file that has just been taken for a revision may be an entry in a newer register.
      is_known = loaded.portfolios.get(poet)?.knows(upload) == true
      if not (is_known and register.has_number(poet, upload.text)) { texts.add(upload.text) }
    }
  }

  texts.filter(text => not screening.is_blank(text))
}

fn out_of_date(paths: [Text]) -> Mistake {
  Mistake {
    file: office.register_file,
    problem: "it's out of date, so restore a newer one, or remove these copies and accept new "
      + "numbers for their poems: {paths.join(", ")}",
  }
}
