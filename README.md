# Blind Copies for Judges

A Linux watcher that passes a poetry competition's entries to its judges under random, stable numbers. It holds back poems that may name their poets, releases the rest in shuffled batches with neutral names and times, follows revisions and withdrawals, and keeps poems from judges with conflicts. Once the entries are closed, it holds whatever comes late for the secretary. It can put each judge's poems in one file to print.

## Try it
Build it with `stet release -o out/blind-copies`, and put out/ on your PATH.

```sh
mkdir -p demo/entries/gwen demo/entries/tegid
cat > demo/competition.json <<'END'
{"closing_day": "2099-03-01", "minimum_batch": 2,
 "judges": [{"folder": "menna"}, {"folder": "alun", "conflicts": ["gwen"]}]}
END
cat > demo/entrants.csv <<'END'
folder,names,contacts
gwen,Gwen Tomos; Awen Llŷn,gwen@example.org
tegid,Tegid ap Siôn,"01632 960123; 3 Stryd Fawr, Nefyn"
END
echo "Mae'r llanw'n dod yn araf dros y traeth" > demo/entries/gwen/mor.txt
echo "Niwl ar y mynydd, a'r defaid dan y wal" > demo/entries/tegid/mynydd.txt
echo "Englyn i'r hydref, gan Degid" > demo/entries/tegid/englyn.txt

blind-copies once demo --settle 1s
ls -l demo/judges/menna
cat demo/secretary/report.txt
```

Two poems have gone out, and the englyn is held for Tegid's name. Until the deadline, a revision replaces the judges' copy. Then the secretary closes the entries, and decides any exceptions.

```sh
echo "a'r cychod bach yn siglo yn y bae" >> demo/entries/gwen/mor.txt
blind-copies close demo --settle 1s    # This revision is in time.

echo "dan olau'r lloer" >> demo/entries/gwen/mor.txt
blind-copies once demo --settle 1s     # This one is held: "came after the close".
cat demo/secretary/report.txt

code=$(sed -n 's/.*mor.txt: held as \([0-9a-f]*\):.*/\1/p' demo/secretary/report.txt)
blind-copies approve demo "$code"
blind-copies once demo --settle 1s     # Now it's judged, under the same number.

blind-copies booklet demo menna --settle 1s
cat demo/judges/menna/booklet.txt
```

| Command | What it does |
|-|-|
| `watch FOLDER` | Keeps the judges' folders up to date, until it's stopped |
| `once FOLDER` | Does one round, and exits with 1 if it couldn't finish |
| `close FOLDER` | Does one round, and closes the entries |
| `reopen FOLDER` | Opens them again. From the next round, late texts are treated like any others |
| `booklet FOLDER JUDGE` | Does one round, and writes booklet.txt in that judge's folder |
| `approve FOLDER CODE` | Lets a held or late text through, by its code in the report. If it may be a revision, add `--new`, or `--revises 2` for that poet's entry 2 |
| `separate FOLDER POET FILE` | Makes a new entry of a file that was wrongly taken for a revision |

A poet's folder is read once it has been still for 30 seconds, or for `--settle DURATION`. If something keeps changing it, such as a sync program's log, that poet's entries and withdrawals wait, and the report says so. Changes to the two settings files are picked up in the same way. `close` and `booklet` can be run beside the watcher. So can `approve`, `separate` and `reopen`, which take effect in the next round.

If the work is stopped, as by a mistake in the settings, `watch`, `once`, `close` and `booklet` head the report with "the work is held up", and why. The last list of entries stays below that, since it's the only record of whose each number is if the register is lost.

Closing day goes by the machine's time zone, or by TZ. From its first minute each poem goes out as soon as it settles, so a judge who watches can see that day's order of arrival. To avoid that, set `closing_day` to the day after the deadline. Closing day only ends the batching, so entries and revisions are still taken after it, until you run `close`.

## Closing the entries
**The deadline is when `close` is run.** No date in competition.json closes or reopens anything, and files' dates don't matter. `close` waits for the settling time, does its round, and closes at that moment, which the report's second line then gives. If a poet's folder is changing or unreadable, or a file is open for writing, what was last read from it stands. **A poem that was sent in time but never read is then held as late,** so keep the watcher running up to the deadline.

The entries are closed if it prints "entries are closed", even when trouble with a judge's folder makes it exit with 1. If the work is stopped, as by a mistake in the settings, nothing is closed. After a crash or a disk error, run it again, and it either closes them or says "already closed".

Each entry's current draft at the close is its judged text, even if it's waiting for a batch. A late text is held, counts toward no batch, and becomes the judged text if you approve it.

| After the close | What happens |
|-|-|
| A new poem or a revision comes, or a poem that was withdrawn at the close returns | It's late. The judges keep the judged text |
| The judged draft is removed, and an earlier one remains | The judged text stands, and the earlier one is late |
| Every accepted draft is removed | The poem is withdrawn, **even if a late revision is there,** unless a round has read that under the accepted draft's name. It returns under its number if its judged text does |
| The judged text is renamed or copied, or a late revision that has overwritten it is renamed | Nothing |
| A text that was held at the close is still held | It isn't late, and its code still works. If its reasons lapse without approval, it's late, and has a new code |

Closing doesn't end the batching, so a small batch still waits for closing day.

## Booklets
A booklet has the poems that the judge has at that moment, lowest number first. Each starts a new page, with a line such as "poem-48213", an empty line and its text. For a poem that isn't plain UTF-8 text, it has "See poem-48213.txt".

Later batches and revisions don't alter it, so **run `booklet` again after the close** if you want it to have the judged texts. That replaces any booklet.txt that's there.

**A booklet that's made after `close`, but before closing day, leaves out that judge's waiting share.** The minimum applies to each judge, so one with a conflict can still be waiting for poems that the others have. The round says "0 waiting" all the same, since that only counts poems with no number. So make the final booklets on or after closing day, or check that the report lists the judge beside each entry that they should have.

**A booklet is removed when its judge may no longer have one of its poems,** as after a withdrawal, a conflict or a name that you list later, or when `separate` shows that it has one poem under another's number. Until you make a new one, the report has "menna: booklet.txt was removed, so run booklet again" for the secretary, whenever that judge is listed and has poems. Tell the judge too, if they've printed the old one.

**Judges should keep their marks in another file,** since the whole booklet goes, marks and all. One that a judge has changed also counts as having each entry whose name, such as poem-48213, is anywhere in it. That's the limit: **a poem whose name the judge has deleted or altered can stay** after it's withdrawn. So can a name that you list later, if it's only in a draft that has since been revised, and the judge has written inside that draft.

`booklet` writes no booklet, and exits with 1, if the judge isn't listed or has no poems, the work is stopped, or there's trouble with that judge's folder. Trouble with another judge's folder only makes it exit with 1, so the booklet is there if it prints "booklet for".

A text is never changed, so a poem that has a form feed takes more than one page, and could imitate another's heading. The copies show which numbers are real.

## The folders
| In FOLDER | Who should have access | What it has |
|-|-|-|
| entries/POET/ | that poet | A UTF-8 file for each poem, which is held unless it's named .txt. Change it or add a new draft to revise, and remove every draft to withdraw |
| judges/JUDGE/ | that judge | Read-only copies such as poem-48213.txt, and any booklet.txt, all dated 1 January 2000 |
| competition.json, entrants.csv | the secretary | As above. Semicolons separate a poet's names or contacts. Anything in another column is a mistake, and stops the work |
| secretary/ | the secretary | report.txt, which says what's held and whose each number is, the register, which needs backing up, and an empty file for each booklet that has to be made again |

The program keeps its files in secretary/ private, and closes each judge's folder to all but its owner and group. If it isn't allowed to close one, it reports that and delivers nothing there until you do, by `chmod o=`. The other permissions are yours to set: **give a judge their own folder and nothing else.**

**A file whose name begins with a dot is ignored, with no line in the report,** even if it's a poem that's named after its title, as in "...a'r môr.txt". An editor's backups are ignored if their names end in ~, .bak, .backup, .old, .orig or .save, in any case. **A backup under any other name can count as a draft,** and be judged in place of the poem, or keep it from being withdrawn.

**Every folder in judges/ is taken for a judge's,** so keep no archive there. Any file in one that's named like a copy, such as poem-1.txt, is deleted with no line in the report unless it's one of that judge's copies. Subfolders aren't looked at, so a withdrawn poem stays if the judge has moved it into one.

**Don't rename a poet's folder.** Their poems would be withdrawn, and entered again under new numbers.

It can't recognize a poet's style or an acrostic, or take back a copy that a judge has printed or saved under another name. A judge who keeps watch sees when a batch or a revision comes, and so does one who reads the files' birth times or inode numbers, which Linux doesn't let a program set. Those don't show the order of arrival within a batch. NOTES.md has the finer rules.

## Restoring the register
**Restoring a register from before the close reopens the entries,** and the next round lets the late texts in. So back it up just after `close`, and again after you approve anything.

If a listed judge has a poem that the restored register has no number for, the work stops before any copy changes. The message says that the register is "out of date", and names each such copy or booklet. Restore a newer register, or remove those copies and accept new numbers for their poems.

That's told by comparing the judges' copies with the poets' files, byte for byte. So **an old register can go unnoticed**, and a poem's copies are then removed and it gets a new number, if:
- the poet has since changed or removed the file, or it can't be read;
- no listed judge has it in a copy or a booklet, as when the poem is withdrawn or held, or the judges have moved theirs;
- the poem is blank; or
- the old register already has it as a revision, which you've separated since. It then replaces that entry again.

Approvals that were made since the backup are lost too, so those poems are held again. A booklet that was made since then is still taken back with its poems, but not for a name in a draft that has been revised, or by `separate`, or for a poem under a marked heading whose number the register doesn't know. So make it again.

## What's found, and what isn't
A poem is held for these details of its own poet, whatever their case, accents, spacing or punctuation, and whatever symbols stand beside them. If a released poem turns out to have one, it's taken back until it's approved.

| Listed | Found | Not found |
|-|-|-|
| A name | Any word of it, mutated or not, and words of it that are run together, as in OBrien or ParryJones. All of a name of two or more words, or its first and last, mutated or not, even inside a longer word, as in gwentomospoetry.com | Any other part of it that has letters joined on, as in "gwenyn", or "gwenmairbardd" for Gwen Mair Tomos. A single letter, or a particle such as "ap". A nickname or a misspelling |
| A phone number | Any six digits in a row from a contact | Fewer digits, unless they're the whole contact. A number that's written in words, or with letters among its digits |
| An e-mail address | The address or the part before its @, whatever stands around it in the contact | Its domain alone. The part before the @ inside a longer word, or on its own if a label is joined to it in the list, as in e-bost-awen@example.org |
| A web address or an @handle | The handle, the address's host or a part of its path, wherever it is in the contact and whatever else the address has. A part with % escapes is also found as the letters that they stand for | One that's inside a longer word, or has a label joined to it in the list. A part of a host, such as "Bardd Llŷn" for barddllyn.wordpress.com. A part of a path that's under three letters. A query, such as ?user=awen. What follows a space or a semicolon, which end an address, so write those as %20 and %3B |
| Any other contact | All of it, a whole British postcode, or a part between commas, line breaks or postcodes, with or without a label that ends in a colon | Anything less, such as half of a postcode, or a town that has no comma between it and the street. What follows a second label with no comma before it, as "Hafod Isaf" does in "Ffôn: 01632 960123 Cyfeiriad: Hafod Isaf" |

**Leave titles out of the list.** A title counts as a name's first or last word, so "Mrs Gwen Tomos" or "Gwen Tomos MBE" lets "gwentomospoetry.com" through, where "Gwen Tomos" holds it.

A poem that names another entrant isn't held. Lookalike letters aren't found, such as small capitals or a Cyrillic "е" in a Latin name.

List each form of a name, and anything else that should be looked for, on its own between semicolons.

A file is also held if it's blank, or isn't plain UTF-8 text, as RTF and HTML aren't. Most control characters count as not plain text, but **DEL and U+0080 to U+009F pass,** and so reach the copies and booklets.

## Revision or second entry?
A new file revises an entry if it's a close match, and is held as "may revise entry 1" if that's doubtful. A heading or footer that two poems share doesn't make one a revision of the other, within these limits:
- A heading with no blank line after it counts as part of the poem. So does a footer with none before it, and a paragraph that differs by even one word.
- A text with fewer than two lines of its own can still replace another, or be replaced. So can one whose own lines have a fifth of their pairs of words in common with the other's.
- When a file is overwritten, the heading counts toward the match. Send a second entry in a new file.

The report shows which file revises which, and `separate` undoes a wrong match, unless the file was overwritten. Drafts that have been accepted aren't sorted again.

While a revision that overwrote its poem is held, the judges keep the last accepted text, even if the poet then renames the file. **Approving such a file with `--new` withdraws the first poem,** since that's no longer in the folder. If the poet meant to enter both, ask them to send the first again.

Sending an earlier draft again changes nothing, even under a new name, and the report doesn't mention it. To go back to one, the poet has to remove the later drafts.

Poems are only compared with their own poet's. So a poem that's in two poets' folders goes out twice, under two numbers, and the report doesn't point that out.

## What's proved
A *round* reads the poets' folders, decides which poems are *assigned* to each judge, and makes the judges' folders match. Three gaps are shared by the rules below:
- **They trust the register.** Restoring an old one can undo them, and so can losing it or damaging it. See "What's checked at run time".
- **They start from what a round has read and taken in.** That it takes in every settled folder, and every poem there, is only tested.
- **They stop at the calls that the program makes.** What the disk does with those, in a crash or while someone else changes a folder, is only tested.

**What each judge should have**
- A released text is, byte for byte, the current draft of an entry that isn't withdrawn and whose poet is listed. Each draft that's taken in is exactly what was read from a file in that poet's folder. Choosing the current draft, and how `separate` divides an entry's drafts, is only tested.
- A new text is entered only if it was in a .txt file, or the secretary approved it. Telling a .txt file by its name, and ignoring desktop.ini and the like, is only tested.
- If screening finds a name, a contact or another reason to hold a text, it isn't released unless the secretary has approved that reason for that text. That screening finds names and contacts is only tested. For a file that's 16 KiB or more, or isn't plain text, the reasons may be ones that screening found in an earlier round. They're filed in the register by a SHA-256 of the text and its poet's listed details.
- Only the `approve` command sets such a reason aside, or rules on a doubtful revision. It sets aside just the reasons that are held under the code that was typed. Texts are told apart by SHA-256. That a code changes with its text, poet and reasons is only tested.
- No poem is assigned to a judge who has declared a conflict with its poet.
- An entry's number never changes, and no two entries share one. A new entry never takes an old one's place, even a withdrawn one's.
- A text never becomes a revision of an entry that it was measured as unrelated to, unless the secretary ruled so. The measuring is only tested.
- A round releases nothing until its register has passed the check for being out of date, and numbers nothing if that check had to skip a judge. The check itself is only tested.
- Before closing day, a round numbers either no new entries or at least `minimum_batch`. The same minimum holds for each judge's batch. Poems that they've had before don't count toward it, except in finishing a batch whose delivery wasn't confirmed. That a full batch does go out is only tested.
- A poem counts as given only if its delivery succeeded, or it was sent and then found in the judge's folder. Finding it there is only tested.
- From closing day, each entry in a settled folder that isn't held or withdrawn is assigned to every judge who may read it. The exception is a listed judge's folder that can't be checked: that judge may have to wait, and so may any entry that has no number yet. That only a conflict keeps a listed judge from reading a poem is only tested.
- Poems are handed over for delivery in the order of their numbers. That the numbers are random, and that the copies are made in that order, is only tested.
- Once a folder has been taken in, an entry is withdrawn if none of its drafts is still there, either by its text or by its file's name. An entry whose current text is there stays in. A draft whose text has gone only takes the name of its own file, going by inode, size and date, or of one with a text that was held in its place. That it does follow every rename is only tested.

**The close**
- While the entries are closed, no poem is added and no entry's judged text changes, except by `separate`, or to a text that the secretary has approved. That includes a poem that was withdrawn at the close, and a poet who's listed later.
- That approval is either a code that was typed after the close, or an earlier one for a text that was still held at the close. Recognizing an earlier one is only tested. So is that an approval does let a late text in, and only once, and that late texts are reported.
- Closing withdraws no entry and changes no entry's text. A poem that's withdrawn afterward is back once its judged text is read again, unless another entry has that text.
- Only a round that was asked to closes the entries, and if it finishes, it has saved that. While that register is kept, only the `reopen` command opens them.

**That the copies follow that decision**
- A round decides once, from the time that it's given and the settings that it has just read, and uses that decision for removing and writing copies, and for any booklet. Nothing else writes a file, apart from the code that keeps secretary/.
- Each copy that's made for a judge is of a poem that's assigned to them. It's named by the poem's number, and the poem's bytes are all that's written to it.
- If a delivery succeeds, each of the judge's poems was found there with the right bytes, or was moved in.
- A round that finishes has tried to deliver to each listed judge, and to take copies back from every judge's folder that it found, apart from folders that it couldn't check. Unless it noted trouble, it has removed each copy that it found and that isn't assigned to that judge. Finding the folders, and telling a copy by its name, is only tested.
- A copy's number is saved in the register before the copy is written.

**Booklets**
- A booklet is only written by a round that was asked for that judge's, after delivering their copies, and with no trouble noted for their folder.
- It's made from each poem that's assigned to that judge, once, lowest number first, and from no other. Laying those out as pages is only tested.
- It's written in a private subfolder, and only moved into that judge's folder once all of it has been written and synced.
- When a round takes copies back without trouble, it removes the judge's booklet if it recognizes a page there whose number isn't assigned to them. Recognizing pages, and the names in a changed booklet, is only tested. So is removing a booklet for an old draft's name or for `separate`.

## What's checked at run time
When the register is read, it's refused if two entries share a number, or it's closed for only some of the poets. So is one that can't be decoded, as when it's cut short. **Other damage can go unnoticed,** and after the close, a text that has been altered in the register goes to the judges.

A missing register stops the work if a judge has a copy. **If none has, the program can start afresh, with the entries open.**

## What's only tested
Besides what's named above: reading the settings, the date and the register, settling, the times and permissions of copies and booklets, the report, which includes asking for a new booklet and saying that the work is held up, and taking back part of a batch when its delivery fails. Finding names and contacts, refusing a list with details that wouldn't be read, and telling a second entry from a revision are all tried on generated layouts.

The tests run the whole program on a simulated machine, against a model of the rules and through signals, kills, power cuts, disk errors, blocked judges' folders, restored registers and runs at the same time. The scripts in test/ run it on a real disk, with up to 4,300 poems, where an idle round takes about a second, with or without booklets. slow/photos.sh adds 300 files of a megabyte, held or approved, and a round with nothing new then takes 2 to 5 seconds. Screening those takes over a minute, when they arrive and whenever their poet's listed details change.
