// Clears every judge's folder of the poems that its judge shouldn't have.
import io
import ./booklet
import ./booklet_file { Booklets }
import ./copies
import ./judge_folder { Trouble, folder_of, judges_on_disk, staging_folder }
import ./naming { copy_name, is_copy_name }
import ./register { Released }

// Removes every copy that its judge shouldn't have, and any booklet that has such a poem. A failure
// doesn't stop the other removals, and is added to `troubles`. The `unchecked` judges are left for
// a later round, since one of their copies may be all that shows that the register is out of date.
pub fn take_back(
  top: io.Folder,
  released: [Released],
  booklets: Booklets,
  edit troubles: List<Trouble>,
  unchecked: Set<Text> = Set(),
) {
  claim every trouble in old troubles { troubles.has(trouble) }
  claim before take_back_from(_, _, poems, known, _) {
    poems == released
      and identical(known.archive, booklets.archive)
      and identical(known.issued, booklets.issued)
  }

  claim if succeeds {
    any judges_on_disk(_) returned judges {
      every name in judges { unchecked.has(name) or take_back_from(judge: name) called }
    }
  }

  on_disk = judges_on_disk(top)
  for at, judge in on_disk {
    invariant every done in on_disk[..at] {
      unchecked.has(done) or take_back_from(judge: done) called
    }

    if unchecked.has(judge) { continue }
    take_back_from(top, judge, released, booklets, edit troubles) catch e {
      troubles.push(Trouble { judge, error: e })
    }
  }
}

spec fn is_due_to(judge: Str, name: Str, released: [Released]) -> Bool {
  any poem in released { poem.judges.has(judge) and copy_name(poem.number) == name }
}

fn take_back_from(
  top: io.Folder,
  judge: Str,
  released: [Released],
  booklets: Booklets,
  edit troubles: List<Trouble>,
) {
  claim every trouble in old troubles { troubles.has(trouble) }
  claim before io.Folder.subfolder(_, path) { path == folder_of(judge) }
  claim before io.Folder.remove(_, name, _) {
    name == booklet.file_name or (is_copy_name(name) and not is_due_to(judge, name, released))
  }

  // Unless it reports trouble, every other copy that it found has been removed.
  claim if succeeds and troubles.size == (old troubles).size {
    any io.Folder.list_names(_, _) returned found {
      every name in found {
        not is_copy_name(name)
          or is_due_to(judge, name, released)
          or io.Folder.remove(path: name) returned _
      }
    }
  }

  // The same goes for a booklet, by the poems that the judge should have.
  claim before Booklets.take_back(_, _, reader, kept) {
    reader == judge and every name: Text { kept.has(name) == is_due_to(judge, name, released) }
  }

  claim if succeeds and troubles.size == (old troubles).size {
    any io.Folder.list_names(_, _) returned found {
      not found.has(booklet.file_name) or Booklets.take_back returned _
    }
  }

  folder = top.subfolder(folder_of(judge))
  theirs = released.filter(poem => poem.judges.has(judge))
  keep = Set.of(theirs.map(poem => copy_name(poem.number)))
  names = folder.list_names()
  copies.take_back(folder, judge, names, keep, edit troubles)
  if names.has(booklet.file_name) {
    booklets.take_back(folder, judge, keep) catch e { troubles.push(Trouble { judge, error: e }) }
  }

  // An interrupted delivery may have left a poem here that has since been withdrawn.
  if names.has(staging_folder) { folder.remove_tree(staging_folder) }

  // This is needed even if nothing was removed, since an earlier run may have failed to sync.
  folder.sync()
}
