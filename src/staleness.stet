// Notices that an older register has been put back, from the copies that it doesn't know.
import io
import ./analysis/screening
import ./booklet { Archive, Page }
import ./booklet_file
import ./competition { Competition, Mistake }
import ./copies
import ./inbox { Inbox, peek }
import ./judge_folder { Trouble }
import ./naming { copy_name, is_copy_name }
import ./office
import ./register { Register }

// Fails if a listed judge has a poem that has no number yet, under one that the register doesn't
// know. Returns the judges whose folders couldn't be checked, and adds the reasons to `troubles`.
// `register` has taken in the settled folders since it was `loaded`.
pub fn check(
  top: io.Folder,
  inbox: Inbox,
  competition: Competition,
  loaded: Register,
  register: Register,
  edit troubles: List<Trouble>,
) -> Set<Text> {
  // New poems are never kept waiting in silence.
  claim if succeeds { result.is_empty() or troubles.size > (old troubles).size }

  var unknown = Map<Text, Unknown>(), unchecked = Set<Text>()
  known = Set.of(register.ledger.numbers.map((_, number) => copy_name(number)))
  for judge in competition.rules.judges {
    found = find_unknown(top, judge.folder, known, register.archive) catch e {
      troubles.push(Trouble { judge: judge.folder, error: e })
      unchecked.add(judge.folder)
      continue
    }

    if not found.is_empty() { unknown[judge.folder] = found }
  }

  // Nearly every round ends here, without reading the poets' files again.
  if unknown.is_empty() { return unchecked }

  texts = unnumbered_texts(top, inbox, competition, loaded, register)
  var stale = List<Text>()
  for judge, found in unknown {
    stale += found.paths_with(top, judge, texts) catch e {
      troubles.push(Trouble { judge, error: e })
      unchecked.add(judge)
      continue
    }
  }

  if not stale.is_empty() { fail out_of_date(stale) }
  unchecked
}

// What a judge has under numbers that the register doesn't know.
type Unknown { copy_names: List<Text>, pages: List<Page> }

// `known` has the names of the copies of the register's entries.
fn find_unknown(top: io.Folder, judge: Str, known: Set<Text>, archive: Archive) -> Unknown {
  names = judge_folder.names_in(top, judge)
  pages = if names.has(booklet.file_name) {
    booklet_file.read_pages(top, judge, archive)
  } else {
    []
  }

  Unknown {
    copy_names: names.filter(name => is_copy_name(name) and not known.has(name)),
    pages: pages.filter(page => not known.has(copy_name(page.number))),
  }
}

fn Unknown.is_empty(self) -> Bool { @copy_names.is_empty() and @pages.is_empty() }

// Returns the paths of the judge's files that have exactly one of `texts`.
fn Unknown.paths_with(self, top: io.Folder, judge: Str, texts: Set<List<u8>>) -> List<Text> {
  var paths = List<Text>()
  if @pages.any(page => texts.has(page.text)) { paths.push(booklet_file.path_of(judge)) }
  paths + copies.find_texts(top, judge, @copy_names, texts)
}

// Blank texts are left out, since a judge could guess one.
fn unnumbered_texts(
  top: io.Folder,
  inbox: Inbox,
  competition: Competition,
  loaded: Register,
  register: Register,
) -> Set<List<u8>> {
  // An entry can get a number while its text is in no file, as when that has been overwritten.
  var texts = register.awaiting_numbers(competition)

  // A copy that's removed now would be missed later, so this can't wait for a folder to settle or
  // to be listed.
  for poet in inbox.poets() {
    for upload in peek(top, poet, competition.rules.largest_poem_bytes) {
      // A new file that has just been taken for a revision may be an entry in a newer register.
      is_known = loaded.portfolios.get(poet)?.knows(upload) == true
      if not (is_known and register.has_number(poet, upload.text)) { texts.add(upload.text) }
    }
  }

  texts.filter(text => not screening.is_blank(text))
}

fn out_of_date(paths: [Text]) -> Mistake {
  Mistake {
    file: office.register_file,
    problem: "it's out of date, so restore a newer one, or remove these copies and accept new "
      + "numbers for their poems: {paths.join(", ")}",
  }
}
