# Notes

## Rules that must always hold
1. A judge reads exactly the bytes that the poet sent, or nothing.
2. No poem with its poet's listed name or contact details reaches a judge, however the list was laid out, unless the secretary has approved that very text. A name that's listed later takes back a file that has it, however large.
3. A copy's name, its times and its place in its batch say nothing about who sent it or when.
4. Before closing day, no judge is given fewer new poems at once than the minimum batch. The exception is that a crash, or a disk that won't undo a failed delivery, may leave part of a batch, and the rest may then follow.
5. A poem keeps its number through every revision, and no other poem ever gets that number.
6. No judge's folder has a withdrawn poem, or one by a poet with whom that judge has declared a conflict. That includes any booklet that still has its name, however that's been marked.
7. A shared heading or footer never lets one poem replace another without the secretary's say, except where:
   - the new poem overwrites the other's file;
   - no blank line sets the heading or footer off from the poem;
   - its paragraph isn't the same in both, as when each poem's title is in it;
   - either poem is only one line long; or
   - the poems' own lines share 20% or more of their pairs of words.
8. No new text reaches a judge or counts toward a batch unless it came in a .txt file or the secretary approved it.
9. No poem, unless blank, gets a number while a listed judge has its very bytes under one that the register doesn't know. So new poems wait while a listed judge's folder can't be checked, even after closing day. A text that two poets sent counts too, if either one's has no number.
10. While entries are closed, nothing that a poet does adds a poem or changes the text that's judged under a number, unless the secretary approves that very text. Closing never takes an accepted entry away, or keeps its poet from withdrawing it.
11. A new booklet has each of that judge's poems once, under its own number, and no other poem. A judge never sees it half written.
12. Renaming a file never withdraws a poem, unless the new name is ignored.

## Other rules
These are the ones that neither SPEC.md nor README.md gives.

**Holding**
- Two words of a name, or a stretch of them, are found run together if they're within ten words in the list. Each Chinese character counts as a word.
- Only a space ends the longer word in which a name is looked for. The name may be mutated, so "olwentomos" holds Gwen Tomos's poem. Its first and last words leave out initials and particles, and "Parry-Jones" counts both as one word and as two. Bare initials, such as "G. T.", aren't such a name.
- A name that's listed with commas, slashes or brackets is also looked for piece by piece, and with its pieces reversed, as "Tomos, Gwen" needs.
- Six digits in a row are also looked for if they're listed among the names.
- The two words on either side of a contact's @ are found together.
- The start of a part of a web address's path is found, up to a mark such as a comma. An escape that isn't UTF-8 is read as Latin-1.
- A symbol such as ™ beside a detail in the list doesn't hide it.
- Tabs, line ends and form feeds are plain text. The other control characters below U+0020 aren't.
- An approval covers that text and the doubts shown.

**Which files are read**
- Nothing is shown from a folder that isn't in entrants.csv, so removing a row takes back that poet's copies.
- Links, subfolders and files that are open for writing are reported and not read. Linux only tells root that another user's file is open, so otherwise an upload that stalls for the settling time is read as it stands.
- Names that begin with ~$, or end in .tmp, .part, .filepart or .crdownload, are ignored. So are desktop.ini, Thumbs.db and names that end in :Zone.Identifier, in any case. A draft that's only in an ignored file counts as removed.
- A new text needs just one file whose name ends in .txt, in any case, and renaming it so lifts the hold. Once a text has been accepted any name that isn't ignored will do, even if it's withdrawn and comes back, but each revision is a new text.
- The report lists a listed poet's folder as "still changing" if it didn't settle during `once`, which still exits with 0. `watch` lists it within a minute of its going ten settling times without settling, until it settles. It waits as long before it reports settings that keep changing.

**Revisions and withdrawals**
- A new file revises an entry if 60% of their pairs of neighboring words match, and that's true of no other entry. It's a second entry if it shares under 20% of the shorter text's pairs with each one. Otherwise it's held.
- Before a new file counts as a 60% match with a draft, the paragraphs that both have word for word are set aside, whatever their case, accents and punctuation. If each text has two or more lines left, and those share under 20% of the shorter remainder's pairs, the match is only a doubtful one. So is a match with an earlier draft, if the new file differs in that way from the current one, and its remainder is unrelated to the earlier draft too.
- A file that's overwritten is a revision from 20% up, unless it has become a near match for another entry. Otherwise it's held.
- While entries are open, the draft that was sent last is the one that's judged, or of those that arrive together, the one modified last. A copy or a rename doesn't count as sending. The drafts of a withdrawn poem count as sent when they come back.
- The last accepted text stands while its file or its folder can't be read. A file that can't be read is followed through a rename by its inode, size and date. One that's both renamed and changed between two rounds counts as a new file.
- Once a round has read a held or late text that overwrote a poem, a rename makes the renamed file count as the overwritten one, and frees the old name. But a new text under the old name that's a 20% match still counts as overwriting the poem. If the accepted text itself comes back, the held one is treated like any new file.
- A revision, or a withdrawn poem that comes back, goes at once to the judges who had it. A withdrawn poem's last drafts are kept for as long as the register is, so that it gets its number back.

**Closing**
- What was last read from a folder that's unlisted at the close stands. A draft that screening has taken back is still its entry's judged text.
- When the judged draft is removed, only the latest of the earlier ones is held as late. Each draft that comes back of a withdrawn poem is, unless the judged text is back too. Approving a late revision of a withdrawn poem returns it under its number.
- A text that was held at the close isn't late, even if it goes away and comes back, or was approved too recently to have been taken in.
- A late text that's approved becomes the judged text even over one that was sent after it. That approval lets it in once, so it's late again if it has been replaced and would return. Its code is only good for that close.
- `approve` takes no `--new` or `--revises` for a late text that's already a draft of an entry.
- `separate` leaves each of the two entries with a judged text. A judged draft whose file has been removed doesn't count as one of the several drafts that it needs.
- After `reopen`, a late text stays held until its folder has been read.

**Judges**
- The minimum counts poems, so one poet may fill a batch. A poem doesn't join one until its poet's whole folder has settled. The minimum applies to a new judge too, and to one whose conflict is lifted.
- A judge who's taken off the list loses their copies.
- A copy that's changed or removed is put back within a minute. Files that aren't named like a copy or the booklet are left alone.
- A poem counts as given to a judge only once it has reached their folder. A delivery that fails takes back the new copies that it had made. The next run finishes a batch if it's still full, and otherwise the judge keeps any part that arrived, and the rest waits. What arrived is told from the folder, so copies that the judge has removed by then count as new again.

**Booklets**
- A booklet is also removed when its judge, or one of its poets, is taken off the list. It doesn't return if the poem does.
- Removing one for a draft that has since been revised, or for `separate`, takes a register that was saved since the booklet was made. The judge may have changed that draft's line endings, but no other byte of it.
- In a booklet.txt that the judge has written or changed, an entry's name counts in UTF-8 or UTF-16, even with a digit after it. So does any number that heads a page. It's left alone if it has neither.
- A booklet.txt that the program isn't allowed to read is removed, and so is one that's 64 MiB larger than all the texts that have gone into booklets.
- The report asks for a new booklet after any booklet.txt that a round has removed, but not one that the judge has. Restoring the register doesn't affect that. If the disk refuses even the empty file that remembers it, the booklet still goes, and only that round reports the trouble.
- `booklet` checks that the judge is listed both before and after the settling time. If it can't write the booklet, it says why and exits with 1, and the report doesn't mention that.

**Stopping the work**
- Nothing is released, withdrawn or closed while a settings file is changing, is open for writing or has a mistake, or while entries/ is missing. The watcher goes on when that's mended.
- A conflict with an unlisted poet is a mistake, and so is a contact in a row with no folder or name. An empty column or row is harmless.
- While the work is stopped, the report has only the reason, the time of any close if the register can be read, and the last list of entries. `once`, `close` and `booklet` make no report just for that. Nor do they change it when they refuse, as for "already closed" or "not a judge", or when a signal ends the settling time.
- In telling that the register is out of date, a poet's file counts even if it's held, or in a folder that's changing or unlisted. So does the accepted text of a waiting entry whose file has been overwritten. A revision that overwrites its file has its poem's number at once, and one in a new file from the round after it's accepted.
- If a listed judge's folder can't be checked for unknown copies, the report says so, and nothing is removed from it. An unknown copy that the program isn't allowed to read counts as the judge's own, and is removed. A disk error while the poets' files are being compared ends the round, with nothing changed.
- Only a round makes that check, so `approve`, `separate` and `reopen` still work with an out-of-date register, and change no copy.
- Ctrl-C, SIGTERM and SIGHUP give a round that has begun a minute to finish. A second Ctrl-C ends it as a crash would.
