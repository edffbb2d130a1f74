# Blind Copies for Judges

This Linux program is for the secretary of a poetry competition whose judges mustn't know who wrote what. Each poet puts their poems in a folder of their own. The program watches those folders, and gives each judge a copy of each poem under a random number, such as poem-48213.txt.

It holds back a poem in which it finds its poet's name or contact details, until you have looked at it. It sends the others out in batches, so that a judge can't tell who wrote a poem from when it came. A revision keeps its poem's number, a withdrawal removes the copies, and a judge gets nothing by a poet with whom they've declared a conflict.

## Running a competition
Build the program with `stet release -o out/blind-copies`, and put out/ on your PATH. Then run this example in an empty folder.

First write down the rules and the entrants. Here two poets have each sent a poem.

```sh
mkdir -p demo/entries/gwen demo/entries/tegid
cat > demo/competition.json <<'END'
{"closing_day": "2099-03-01", "minimum_batch": 2, "judges": [{"folder": "menna"}]}
END
cat > demo/entrants.csv <<'END'
folder,names,contacts
gwen,Gwen Tomos; Awen Llŷn,awen77@example.org
tegid,Tegid ap Siôn,"01632 960123; 3 Stryd Fawr, Nefyn"
END
echo "Mae gwên ar y don heno" > demo/entries/gwen/mor.txt
echo "Niwl ar y mynydd, a'r defaid dan y wal" > demo/entries/tegid/mynydd.txt
```

Start the watcher, which you would leave running for the whole competition, and read its report. The example has it wait one second for a folder to be still, where it would usually wait 30.

```sh
blind-copies watch demo --settle 1s 2> watch.log &
sleep 4
cat demo/secretary/report.txt
```
```text
0 released, 1 waiting for a batch, 1 for the secretary

For the secretary
  gwen/mor.txt: held as c54f507d8fc44a7d40fa8d7cf6260aba: has all or part of the name "Gwen Tomos"

Entries
  tegid, entry 1: mynydd.txt, waiting for a batch
```

Tegid's poem is waiting, because a batch needs two. Gwen's is held because "gwên", a smile, looks like her name. That gives nothing away, so approve it by its code. Both poems then go to Menna, under numbers that will differ from these.

```sh
blind-copies approve demo c54f507d8fc44a7d40fa8d7cf6260aba
sleep 4
ls -1 demo/judges/menna
```
```text
approved gwen/mor.txt
poem-48213.txt
poem-70956.txt
```

At the deadline, close the entries, so that anything later is held for you. You can then make each judge a booklet to print, and stop the watcher.

```sh
blind-copies close demo --settle 1s
blind-copies booklet demo menna --settle 1s
kill $!
```
```text
2 released, 0 waiting for a batch, 0 for the secretary
entries are closed
2 released, 0 waiting for a batch, 0 for the secretary
booklet for menna: 2 poems
```

Menna's booklet is demo/judges/menna/booklet.txt. Back up demo/secretary/register now, since that's the program's record of the competition.

## What's proved
The program works in *rounds*. Each round reads the poets' folders, decides which poems each judge should have, and makes the judges' folders match. These rules are proved:

- A copy has exactly the bytes of a draft that was read from its poet's folder. Choosing the latest draft is only tested.
- While the search for names and contacts finds a reason to hold a text, that text isn't released unless you have approved it for that reason. **That the search finds them is only tested.**
- No judge is given a poem by a poet with whom they've declared a conflict.
- A poem's number never changes, and no two poems share one. Telling a revision from a second poem is only tested.
- Before closing day, each judge's batch has at least the minimum number of poems. They're all new to that judge, except when an interrupted batch is being finished. That a full batch does go out is only tested.
- When a round takes in a poet's folder, it withdraws each poem that has neither the text nor the file of any draft left there. A round that finishes without trouble has removed every copy that it found and that its judge shouldn't have. Finding the copies is only tested.
- While the entries are closed, no poem is added and no judged text changes, except through your `approve` or `separate`. Closing takes no poem away.
- A booklet is made from each of that judge's poems once, and from no other, and is only put in their folder when it's whole. Laying out its pages is only tested.

The proofs trust the register, so restoring an old one, or losing or damaging it, can undo them. They start from what a round has read, and end at what it asks the disk to do. Programmers can see these claims and the finer ones with `stet prove --list-claims`.

## What's only tested
Besides the jobs named above, these are tested but not proved:

- A round takes in every poem in every folder that has settled, and follows renamed files.
- The settings, the date and the register are read correctly, and an out-of-date register is noticed within the limits below.
- The numbers are random, and every copy has the same date and permissions.
- A code changes with its text, its poet and the reasons for holding it.
- A booklet's poems are recognized, so that it can be taken back, even after a judge has marked it.
- The report says what's held, what has stopped the work, and which booklets to make again.
- The next round finishes the work after a crash, a power cut or a disk error.

The tests run the whole program on a simulated machine, with such faults and with several commands at once, and compare it with a model of the rules. Scripts also run it on a real disk with 4,300 poems, where a round with nothing new takes about a second.

## The commands
| Command | What it does |
|-|-|
| `watch FOLDER` | Keeps the judges' folders up to date, until it's stopped |
| `once FOLDER` | Does one round, and exits with 1 if it couldn't finish |
| `close FOLDER` | Does one round, and closes the entries |
| `reopen FOLDER` | Opens them again. From the next round, late texts are treated like any others |
| `booklet FOLDER JUDGE` | Does one round, and writes booklet.txt in that judge's folder |
| `approve FOLDER CODE` | Lets a held or late text through, by its code in the report. If it may be a revision, add `--new`, or `--revises 2` for that poet's entry 2 |
| `separate FOLDER POET FILE` | Makes a new entry of a file that was wrongly taken for a revision |

A poet's folder is read once it has been still for 30 seconds, or for `--settle DURATION`. If something keeps changing it, such as a sync program's log, that poet's entries and withdrawals wait, and the report says so. Changes to the two settings files are picked up in the same way. `close` and `booklet` can be run beside the watcher. So can `approve`, `separate` and `reopen`, which take effect in the next round.

If the work is stopped, as by a mistake in the settings, `watch`, `once`, `close` and `booklet` head the report with "the work is held up", and why. The last list of entries stays below that, since it's the only record of whose each number is if the register is lost.

## The settings
entrants.csv has a row for each poet, with their folder, their names and their contacts. Semicolons separate several names or contacts. Anything in another column is a mistake, and stops the work.

| In competition.json | What it means |
|-|-|
| `closing_day` | Poems go out in batches until this day |
| `minimum_batch` | A batch needs this many new poems |
| `judges` | Each judge has a folder, and may list poets' folders as conflicts, as in `{"folder": "alun", "conflicts": ["gwen"]}` |
| `largest_poem_bytes` | A larger file is reported and not read. This is 1 MiB unless you set it |

Closing day goes by the machine's time zone, or by TZ. From its first minute each poem goes out as soon as it settles, so a judge who watches can see that day's order of arrival. To avoid that, set `closing_day` to the day after the deadline. Closing day only ends the batching, so entries and revisions are still taken after it, until you run `close`.

## The folders
| In FOLDER | Who should have access | What it has |
|-|-|-|
| entries/POET/ | that poet | A UTF-8 file for each poem, which is held unless it's named .txt. Change it or add a new draft to revise, and remove every draft to withdraw |
| judges/JUDGE/ | that judge | Read-only copies such as poem-48213.txt, and any booklet.txt, all dated 1 January 2000 |
| competition.json, entrants.csv | the secretary | The settings |
| secretary/ | the secretary | report.txt, which says what's held and whose each number is, the register, which needs backing up, and an empty file for each booklet that has to be made again |

The program keeps its files in secretary/ private, and closes each judge's folder to all but its owner and group. If it isn't allowed to close one, it reports that and delivers nothing there until you do, by `chmod o=`. The other permissions are yours to set: **give a judge their own folder and nothing else.**

**A file whose name begins with a dot is ignored, with no line in the report,** even if it's a poem that's named after its title, as in "...a'r môr.txt". An editor's backups are ignored if their names end in ~, .bak, .backup, .old, .orig or .save, in any case. **A backup under any other name can count as a draft,** and be judged in place of the poem, or keep it from being withdrawn.

**Every folder in judges/ is taken for a judge's,** so keep no archive there. Any file in one that's named like a copy, such as poem-1.txt, is deleted with no line in the report unless it's one of that judge's copies. Subfolders aren't looked at, so a withdrawn poem stays if the judge has moved it into one.

**Don't rename a poet's folder.** Their poems would be withdrawn, and entered again under new numbers.

The program can't recognize a poet's style or an acrostic, or take back a copy that a judge has printed or saved under another name. A judge who keeps watch sees when a batch or a revision comes, and so does one who reads the files' birth times or inode numbers, which Linux doesn't let a program set. Those don't show the order of arrival within a batch.

## What's found, and what isn't
A poem is held for these details of its own poet, whatever their case, accents, spacing or punctuation, and whatever symbols stand beside them. If a released poem turns out to have one, it's taken back until it's approved.

| Listed | Found | Not found |
|-|-|-|
| A name | Any word of it, mutated or not, and words of it that are run together, as in OBrien or ParryJones. All of a name of two or more words, or its first and last, mutated or not, even inside a longer word, as in gwentomospoetry.com | Any other part of it that has letters joined on, as in "gwenyn", or "gwenmairbardd" for Gwen Mair Tomos. A single letter, or a particle such as "ap". A nickname or a misspelling |
| A phone number | Any six digits in a row from a contact | Fewer digits, unless they're the whole contact. A number that's written in words, or with letters among its digits |
| An e-mail address | The address or the part before its @, whatever stands around it in the contact | Its domain alone. The part before the @ inside a longer word, or on its own if a label is joined to it in the list, as in e-bost-awen@example.org |
| A web address or an @handle | The handle, the address's host or a part of its path, wherever it is in the contact and whatever else the address has. A part with % escapes is also found as the letters that they stand for | One that's inside a longer word, or has a label joined to it in the list. A part of a host, such as "Bardd Llŷn" for barddllyn.wordpress.com. A part of a path that's under three letters. A query, such as ?user=awen. What follows a space or a semicolon, which end an address, so write those as %20 and %3B |
| Any other contact | All of it, a whole British postcode, or a part between commas, line breaks or postcodes, with or without a label that ends in a colon | Anything less, such as half of a postcode, or a town that has no comma between it and the street. What follows a second label with no comma before it, as "Hafod Isaf" does in "Ffôn: 01632 960123 Cyfeiriad: Hafod Isaf" |

**Leave titles out of the list.** A title counts as a name's first or last word, so "Mrs Gwen Tomos" or "Gwen Tomos MBE" lets "gwentomospoetry.com" through, where "Gwen Tomos" holds it.

A poem that names another entrant isn't held. Lookalike letters aren't found, such as small capitals or a Cyrillic "е" in a Latin name.

List each form of a name, and anything else that should be looked for, on its own between semicolons.

A file is also held if it's blank, or isn't plain UTF-8 text, as RTF and HTML aren't. Most control characters count as not plain text, but **DEL and U+0080 to U+009F pass,** and so reach the copies and booklets.

The register remembers what was found in a file of 16 KiB or more, or one that isn't plain text, since searching those is slow. With 300 photos of a megabyte each, the first round takes over a minute, and one with nothing new takes a few seconds. They're searched again when their poet's listed details change, or when an update to the program changes the search.

## Revision or second entry?
A new file revises an entry if it's a close match, and is held as "may revise entry 1" if that's doubtful. A heading or footer that two poems share doesn't make one a revision of the other, within these limits:
- A heading with no blank line after it counts as part of the poem. So does a footer with none before it, and a paragraph that differs by even one word.
- A text with fewer than two lines of its own can still replace another, or be replaced. So can one whose own lines have a fifth of their pairs of words in common with the other's.
- When a file is overwritten, the heading counts toward the match. Send a second entry in a new file.

The report shows which file revises which, and `separate` undoes a wrong match, unless the file was overwritten. Drafts that have been accepted aren't compared again.

While a revision that overwrote its poem is held, the judges keep the last accepted text, even if the poet then renames the file. **Approving such a file with `--new` withdraws the first poem,** since that's no longer in the folder. If the poet meant to enter both, ask them to send the first again.

Sending an earlier draft again changes nothing, even under a new name, and the report doesn't mention it. To go back to one, the poet has to remove the later drafts.

Poems are only compared with their own poet's. So a poem that's in two poets' folders goes out twice, under two numbers, and the report doesn't point that out.

## Closing the entries
**The deadline is when `close` is run.** No date in competition.json closes or reopens anything, and files' dates don't matter. `close` waits for the settling time, does its round, and closes at that moment, which the report's second line then gives. If a poet's folder is changing or unreadable, or a file is open for writing, what was last read from it stands. **A poem that was sent in time but never read is then held as late,** so keep the watcher running up to the deadline.

The entries are closed if it prints "entries are closed", even when trouble with a judge's folder makes it exit with 1. If the work is stopped, as by a mistake in the settings, nothing is closed. After a crash or a disk error, run it again, and it either closes them or says "already closed".

Each entry's current draft at the close is its judged text, even if it's waiting for a batch. A late text is held, counts toward no batch, and becomes the judged text if you approve it.

| After the close | What happens |
|-|-|
| A new poem or a revision comes, or a poem that was withdrawn at the close returns | It's late. The judges keep the judged text |
| The judged draft is removed, and an earlier one remains | The judged text stands, and the earlier one is late |
| Every accepted draft is removed | The poem is withdrawn, **even if a late revision is there,** unless a round has read that under the accepted draft's name. It returns under its number if its judged text does |
| The judged text is renamed or copied, or a late revision that has overwritten it is renamed | Nothing |
| A text that was held at the close is still held | It isn't late, and its code still works. If its reasons lapse without approval, it's late, and has a new code |

Closing doesn't end the batching, so a small batch still waits for closing day.

## Booklets
A booklet has the poems that the judge has at that moment, lowest number first. Each starts a new page, with a line such as "poem-48213", an empty line and its text. For a poem that isn't plain UTF-8 text, it has "See poem-48213.txt".

Later batches and revisions don't alter it, so **run `booklet` again after the close** if you want it to have the judged texts. That replaces any booklet.txt that's there.

**A booklet that's made after `close`, but before closing day, leaves out that judge's waiting share.** The minimum applies to each judge, so one with a conflict can still be waiting for poems that the others have. The round says "0 waiting" all the same, since that only counts poems with no number. So make the final booklets on or after closing day, or check that the report lists the judge beside each entry that they should have.

**A booklet is removed when its judge may no longer have one of its poems,** as after a withdrawal, a conflict or a name that you list later, or when `separate` shows that it has one poem under another's number. Until you make a new one, the report has "menna: booklet.txt was removed, so run booklet again" for the secretary, whenever that judge is listed and has poems. Tell the judge too, if they've printed the old one.

**Judges should keep their marks in another file,** since the whole booklet goes, marks and all. One that a judge has changed also counts as having each entry whose name, such as poem-48213, is anywhere in it. That's the limit: **a poem whose name the judge has deleted or altered can stay** after it's withdrawn. So can a name that you list later, if it's only in a draft that has since been revised, and the judge has written inside that draft.

`booklet` writes no booklet, and exits with 1, if the judge isn't listed or has no poems, the work is stopped, or there's trouble with that judge's folder. Trouble with another judge's folder only makes it exit with 1, so the booklet is there if it prints "booklet for".

A text is never changed, so a poem that has a form feed takes more than one page, and could imitate another's heading. The copies show which numbers are real.

## Losing or restoring the register
A register that can't be decoded, as when it's cut short, stops the work. So does one in which two entries share a number, or that's closed for only some of the poets. **Other damage can go unnoticed,** and after the close, a text that has been altered in the register goes to the judges.

A missing register stops the work if a judge has a copy. **If none has, the program can start afresh with the entries open,** and write over the report.

**Restoring a register from before the close reopens the entries,** and the next round lets the late texts in. So back it up just after `close`, and again after you approve anything.

If a listed judge has a poem that the restored register has no number for, the work stops before any copy changes. The message says that the register is "out of date", and names each such copy or booklet. Restore a newer register, or remove those copies and accept new numbers for their poems.

That's told by comparing the judges' copies with the poets' files, byte for byte. So **an old register can go unnoticed**, and a poem's copies are then removed and it gets a new number, if:
- the poet has since changed or removed the file, or it can't be read;
- no listed judge has it in a copy or a booklet, as when the poem is withdrawn or held, or the judges have moved theirs;
- the poem is blank; or
- the old register already has it as a revision, which you've separated since. It then replaces that entry again.

Approvals that were made since the backup are lost too, so those poems are held again. A booklet that was made since then is still taken back with its poems, but not for a name in a draft that has been revised, or by `separate`, or for a poem under a marked heading whose number the register doesn't know, since such a name doesn't count. So make it again.

## For programmers
NOTES.md has the rules that must always hold, and the finer ones that aren't given here.

src/main.stet reads the command. `watch` goes on to watcher.stet, and `once`, `close` and `booklet` to one_round.stet. Both call `round.run`, which is the place to start reading. The tests in src/scenes/ run the whole program, with a file for each topic, and src/main.tests has their helpers.

Check a change with `stet prove --thorough` and `stet test --thorough --scripts`. slow/photos.sh times the 300 photos, and is run by hand.
