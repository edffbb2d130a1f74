# Reviews

## 2027-01-09, at ea51acf
I read all of the code, and tried the built program on odd file names and dates, links, malformed settings, 32 layouts of names and contacts, shared headings, edited booklets, a write that's cut off, damaged, lost and restored registers, and `booklet` and `close` at once beside the watcher. Nothing panicked. No round took over 4 seconds, with 1,500 poems from one poet, or ten of nearly 1 MiB. I didn't try it as any user but root, or on a full disk.

Each case starts afresh from this folder, and each round is run with `--settle 20ms`.

```sh
mkdir -p entries/gwen entries/tegid
echo '{"closing_day": "2099-03-01", "minimum_batch": 2, "judges": [{"folder": "menna"}]}' > competition.json
printf 'folder,names,contacts\ngwen,Gwen Tomos,gwen@example.org\ntegid,Tegid ap Siôn,01632 960123\n' > entrants.csv
printf "Mae'r llanw'n dod yn araf dros y traeth\na'r cychod bach yn siglo yn y bae\n" > entries/gwen/mor.txt
printf "Niwl ar y mynydd, a'r defaid dan y wal\ncysgod y cwm ar lwybr hen fugail\n" > entries/tegid/niwl.txt
```

### Bugs, worst first
**1. A withdrawn poem stays in a booklet that the judge has marked or saved again.**
- Input: run `booklet . menna`. Put a mark beside each heading, by `sed -i 's/poem-[0-9]*$/& 7\/10/' judges/menna/booklet.txt`. Remove entries/gwen/mor.txt, and run `once`.
- Right answer: the booklet is removed. SPEC.md has a withdrawal remove every judge's copy, and so does rule 6. NOTES.md says that a changed booklet "goes by the numbers that head its pages", and each page is still headed by its number.
- It did: removed the copy, exited with 0 and reported the poem as withdrawn, with "0 for the secretary". booklet.txt still has the whole poem under its number.
- The same happens if the file is only saved with Windows line endings (`sed -i 's/$/\r/'`), and then it survives a conflict too, against rule 7. A note on the empty line under a heading hides that page. A byte order mark, or a line of notes at the top of the file, hides the first page. The judge has to be able to write in their folder.

**2. After the close, a damaged register gives the judges a text that the poet never sent.**
- Input: run `close`. Change one byte of the register, by `sed -i 's/llanw/llanx/' secretary/register`. Run `booklet . menna`.
- Right answer: the work stops with "it's damaged", as it does for a register that's cut short, and the copies stay. NOTES.md says that nothing is released while the register is damaged, and SPEC.md that a text reaches the judges byte for byte or is held back.
- It did: exited with 0, and replaced Menna's correct copy with one that reads "Mae'r llanx'n dod", which is in the booklet too. Gwen's untouched file is held as "came after the close". While entries are open, the same damage leaves the copy correct.

**3. A register that's lost before any copy has gone out reopens the entries, without a word.**
- Input: set `minimum_batch` to 3, and run `close`, which leaves both poems waiting. Remove secretary/register, but leave report.txt. Add a new poem as entries/gwen/hwyr.txt, and run `once`.
- Right answer: the work stops. NOTES.md says that nothing is released if the register is lost, and rule 11 keeps a late poem out. README.md warned only of restoring an old register.
- It did: printed "3 released, 0 waiting for a batch, 0 for the secretary", exited with 0, gave Menna the late poem, and wrote over the report that said when the entries were closed.

**4. A part of a listed web address's path isn't found if a ~ or a % comes before it.**
- Input: list Gwen's contact as `https://example.org/~barddllyn`, or as `https://example.org/si%C3%B4n/barddllyn`, which is how a browser copies "siôn". Add the line `~barddllyn` to her poem, and run `once`.
- Right answer: it's held, as it is when the contact is `https://example.org/barddllyn`. README.md says that a part of the path is found, whatever symbols stand beside it.
- It did: released the poem.

### Gaps for the owner to decide
README.md or NOTES.md allows each of these. I tried them, and each could hurt someone.
- **An entry that was on time can be ruled late.** With no watcher running, I wrote a sync.log in Gwen's folder during `close`'s settling time. It closed and exited with 0. From the next round her mor.txt, which was there before, is held as "came after the close".
- **A poem can be ignored with no line in the report,** if its file is named after a title such as "...a'r môr.txt", which begins with a dot.
- **A judge's notes can be deleted unreported.** That happens to notes inside booklet.txt when any one of its poems is withdrawn, and to a file of their own that's named like poem-1.txt.
- **A name can stay in a booklet.** Gwen signed a draft "Awen" and then revised that out, and the judge added a note on its page. Listing "Awen" afterward left the booklet, with the name in it.
- **A poet who learns another poem's number can forge its page,** by a form feed and a heading in their own text. It isn't held, and the booklet has that number twice.
- **A poem that names another entrant goes out,** as with "i Tegid ap Siôn, fy ngŵr" in Gwen's.
- **Restoring a register from before the close** sent a late revision to the judge, with "0 for the secretary".

## 2027-01-09, a second look, at d3522d9
The code is as it was for the review above, so that one's bugs still stand. I read all of it again, and tried the built program on large files that aren't text, editors' backups, renames of held files, about 70 more spellings of names and contacts, file names that aren't UTF-8, a booklet sent as a poem, file leases, time zones, the largest settings, a limit of 64 open files, and moving folders under the watcher. In 300 steps of random edits, with the watcher and two runs of `booklet` being killed at random, no judge was left with a wrong copy or page, and no number changed. Nothing panicked. I didn't try it as any user but root, or on a full disk.

Each case starts afresh from the folder above, again with `--settle 20ms`.

### Bugs, worst first
**5. The judges keep a line that the poet has taken out, if her editor makes backups.**
- Input: run `once`. In entries/gwen, copy mor.txt to mor.bak and add the line "dan olau'r lloer" to mor.txt, as such an editor does when it saves. Run `once`. Copy mor.txt to mor.bak again, take that line out of mor.txt, and run `once`.
- Right answer: Menna has the text of mor.txt, which is Gwen's only .txt file and the last that she saved. NOTES.md says that "the draft that was sent last is the one that's judged". It also says that an accepted text's name doesn't matter, so two rules meet here, but nobody would want the backup judged.
- It did: kept the line in Menna's copy, with "0 for the secretary". The list of entries has "mor.bak (revises mor.txt)".

**6. Renaming a file while its revision is held withdraws the poem.**
- Input: run `booklet . menna`. Add the line "gan Gwen" to mor.txt and run `once`, which holds the revision and leaves Menna's copy. Rename mor.txt to y-mor.txt, and run `once`.
- Right answer: Menna keeps her copy and booklet. NOTES.md says that "a rename changes nothing", and that the last accepted text stands while an overwritten file is held.
- It did: withdrew the poem, and removed the copy and the booklet. Under "For the secretary" there's still only the held revision. Renaming the file back doesn't restore the poem. After the close, renaming a late revision does the same to an entry that was on time, though the owner's rule on swapping files may cover that.

**7. Held photos and PDFs slow every round, until a withdrawal takes minutes.**
- Input: run `once`. Put 300 files that aren't text in Gwen's folder, by `for i in $(seq 300); do head -c 1000000 /dev/urandom > entries/gwen/llun$i.jpg; done`. Each is under `largest_poem_bytes`. Run `once` twice.
- Right answer: the second round, with nothing new, takes a few seconds. `sha256sum` reads all of those files in one second.
- It did: took 68 seconds, and then 75. `watch --settle 1s` then kept a core busy for as long as it ran. Beside it, one `approve` waited 58 seconds, and Tegid's withdrawal took three minutes to be reported.
- With one PDF of 500 kB from each of 300 poets, an idle round took 43 seconds, and 52 once a hundred had been approved.

**8. Some control characters pass as plain text.**
- Input: run `printf 'Glaw \xc2\x9b2J \x7f heno\n' > entries/gwen/glaw.txt` in bash, and then `booklet . menna`. That has U+009B, which can start a terminal's command, and DEL.
- Right answer: it's held, as it is with ESC. NOTES.md counts control characters as not plain text, and keeps them out of a booklet.
- It did: released the poem, and put those bytes in the booklet.

**Bug 4 is wider than a ~ or a %.** The line "barddllyn" also goes out if the contact is `https://example.org:8080/barddllyn`.

### Gaps for the owner to decide
README.md or NOTES.md allows each of these. I tried them, and each could hurt someone.
- **A booklet that's made after the close can lack an entry, with no warning.** Alun had a conflict with Gwen, and two of Tegid's poems. One more came from each poet before `close`. `booklet . alun` said "0 waiting for a batch, 0 for the secretary", and left out Tegid's third, since Alun's share waits for closing day.
- **An editor's backup defeats a withdrawal.** Gwen removed mor.txt, her only .txt file, and the judges got the old draft from mor.bak.
- **A poet can't go back to a draft by sending it again.** After mor.txt and mor2.txt, Gwen sent mor.txt's text as terfynol.txt ("final"). The judges kept mor2.txt, and the report doesn't mention the new file.
- **A title in the list weakens the search for a name.** A poem with "gwentomospoetry.com" is held for "Gwen Tomos", but goes out for "Mrs Gwen Tomos" or "Gwen Tomos MBE".
- **So can the layout of a contact.** "Hafod Isaf" goes out for "Ffôn: 01632 960123 Cyfeiriad: Hafod Isaf, Nefyn", and "Bardd Llŷn" for `https://barddllyn.wordpress.com`.
- **`approve --new` can withdraw a poem.** Gwen sent a second poem under the first one's file name. Approving it as a separate entry printed only "approved", and the next round took the first from the judges.
- **A file that's open for writing at the close becomes late,** though it was whole, and doesn't change afterward.
- **A withdrawn poem stays in a judge's subfolder,** such as a shortlist that they've moved the copy into.
- **Every folder in judges/ is taken for a judge's.** A poem-11111.txt that the secretary had kept in judges/2026 was deleted, with no line in the report.
- **A poem that's in two poets' folders goes out twice,** under two numbers, and the report doesn't point that out.
