# Notes

## Rules that must always hold
1. A judge reads exactly the bytes that the poet sent, or nothing.
2. No poem with its poet's listed name or contact details reaches a judge, however the list was laid out, unless the secretary has approved that very text.
3. A copy's name, its times and its place in its batch say nothing about who sent it or when.
4. Before closing day, no judge is given fewer new poems at once than the minimum batch. The exception is that a crash, or a disk that won't undo a failed delivery, may leave part of a batch, and the rest may then follow.
5. A poem keeps its number through every revision, and no other poem ever gets that number.
6. A withdrawn poem is left in no judge's folder. That includes any booklet that still has its name, however that's been marked.
7. No judge has a poem by a poet with whom they've declared a conflict, even in such a booklet.
8. A shared heading or footer never lets one poem replace another without the secretary's say, except where:
   - the new poem overwrites the other's file;
   - no blank line sets the heading or footer off from the poem;
   - its paragraph isn't the same in both, as when each poem's title is in it;
   - either poem is only one line long; or
   - the poems' own lines share 20% or more of their pairs of words.
9. No new text reaches a judge or counts toward a batch unless it came in a .txt file or the secretary approved it.
10. No poem, unless blank, gets a number while a listed judge has its very bytes under one that the register doesn't know. So new poems wait while a listed judge's folder can't be checked, even after closing day. A text that two poets sent counts too, if either one's has no number.
11. While entries are closed, nothing that a poet does adds a poem or changes the text that's judged under a number, unless the secretary approves that very text.
12. Closing never takes an accepted entry away, or keeps its poet from withdrawing it.
13. A new booklet has each of that judge's poems once, under its own number, and no other poem.
14. A judge never sees a half-written booklet.
15. Renaming a file never withdraws a poem, unless the new name is ignored.
16. A name that's listed later takes back a file that has it, however large.

## Other rules
**Holding**
- Any word of a listed name holds a poem, whatever its case, accents, spacing or Welsh mutation. Single letters and particles such as "ap" don't. So a poet called Haf will have her summer poems held.
- So do any two of its words, or a stretch of them, that are run together, if they're within ten words in the list. Each Chinese character counts as a word.
- So does a name of two or more words that's all inside one longer word, which only a space ends, and so do its first and last words together, leaving out initials and particles. Either may begin with a mutation, so "olwentomos" holds Gwen Tomos's poem. "Parry-Jones" counts both as one word and as two. Bare initials, such as "G. T.", aren't such a name. A name that's listed with commas, slashes or brackets is also looked for piece by piece, and with its pieces reversed, as "Tomos, Gwen" needs.
- So does a listed contact, or a line of an address. A whole British postcode in a contact is also read as if it had commas around it. Only the poet's own details are looked for.
- So does each e-mail address in a contact, whatever stands around it, or the part of it before the @, or the two words on either side of the @ together.
- So does each part of a web address's path, or the start of one up to a mark such as a comma. An escape that isn't UTF-8 is read as Latin-1.
- So do any six digits in a row from a contact or a name, disregarding spaces and punctuation in both.
- A symbol such as ™ beside a name or a contact doesn't hide it, in the poem or in the list.
- A blank file is held, and so is one that isn't plain UTF-8 text. If it's approved, it goes out unchanged.
- An approval covers that text and the doubts shown. If the secretary later lists a name that's in a released poem, the copies are taken back until it's approved.
- Nothing is shown from a folder that isn't in entrants.csv, so removing a row takes back that poet's copies.
- Links, subfolders, files that are open for writing, and files over `largest_poem_bytes` in competition.json (1 MiB unless it's set) are reported and not read. Linux only tells root that another user's file is open, so otherwise an upload that stalls for the settling time is read as it stands.
- Names that begin with . or ~$, or end in ~, .tmp, .part, .filepart or .crdownload, are ignored. So are desktop.ini, Thumbs.db and names that end in :Zone.Identifier, .bak, .backup, .old, .orig or .save, in any case. A draft that's only in such a file counts as removed.
- A new text that's only in files whose names don't end in .txt, in any case, is held until it's approved or renamed. Once a text has been accepted any name that isn't ignored will do, even if it's withdrawn and comes back, but each revision is a new text.

**Revisions and withdrawals**
- A new file revises an entry if 60% of their pairs of neighboring words match, and that's true of no other entry. It's a second entry if it shares under 20% of the shorter text's pairs with each one. Otherwise it's held.
- Before a new file counts as a 60% match with a draft, the paragraphs that both have word for word are set aside, whatever their case, accents and punctuation. If each text has two or more lines left, and those share under 20% of the shorter remainder's pairs, the match is only a doubtful one.
- So is a match with an earlier draft, if the new file differs in that way from the current one, and its remainder is unrelated to the earlier draft too.
- A file that's overwritten is a revision from 20% up, heading included, unless it has become a near match for another entry. Otherwise it's held.
- A draft that has been accepted isn't sorted again.
- An exact copy or a rename changes nothing.
- While entries are open, the draft that was sent last is the one that's judged, or of those that arrive together, the one modified last. If it's removed, the one before it returns. The drafts of a withdrawn poem count as sent when they come back.
- While an overwritten file is held or can't be read, its last accepted text stands. So do the entries of a folder that can't be read.
- It still stands once a round has read that held or late text, while that's in the folder under any name that isn't ignored. The renamed file then counts as the overwritten one, and its old name is free. But a new text under the old name that's a 20% match still counts as overwriting the poem. If the accepted text itself comes back, the held one is sorted like any new file.
- A file that can't be read is followed through a rename by its inode, size and date. One that's both renamed and changed between two rounds counts as a new file.
- A revision, or a withdrawn poem that comes back, goes at once to the judges who had it.
- A withdrawn poem's last drafts are kept for as long as the register is, so that it gets its number back if it returns.
- A poet's folder settles as a whole. Until it has, its withdrawals wait, and its poems join no batch.
- The report lists a listed poet's folder as "still changing", for the secretary, if it didn't settle during `once`, which still exits with 0. `watch` lists it within a minute of its going ten settling times without settling, until it settles.

**Closing**
- The close is at the end of `close`'s own round, so after its settling time. What was last read from a folder that's changing, unreadable or unlisted stands.
- An entry's judged text is its current draft at the close, even if it's waiting for a batch, or screening has taken it back. Any other text that would become an entry or change one is late, whatever its file's date.
- If the judged draft is removed, it stands while an earlier one remains, and the latest of those is held as late. Each draft that comes back of a withdrawn poem is held as late, unless the judged text is back too. A poem that was withdrawn at the close has no judged text.
- A poet who swaps their file for a revision that no round has read under the old name has removed every accepted draft, so the poem is withdrawn, and the revision is held as late. Approving it, or putting the judged text back, returns the poem under its number.
- `approve` takes no `--new` or `--revises` for a late text that's already a draft of an entry.
- A text that was held at the close isn't late, even if it goes away and comes back, or was approved too recently to have been taken in. If its reasons lapse without approval, it's late from then on.
- A late text that's approved becomes the judged text, even over one that was sent after it. That approval lets it in once, so it's late again if it has been replaced and would return.
- A late text's code is only good for that close.
- `separate` leaves each of the two entries with a judged text. A judged draft whose file has been removed doesn't count as one of the several drafts that it needs.
- While closed, the report's second line says when that was, even if the work is held up, so long as the register can be read. After `reopen`, the report changes in the next round, and a late text stays held until its folder has been read.

**Judges**
- The minimum counts poems, so one poet may fill a batch.
- The minimum applies to each judge too, including a new judge or one whose conflict is lifted. A smaller share waits for more poems, or for closing day.
- A judge who declares a conflict, or is taken off the list, loses those copies.
- A copy that's changed or removed is put back within a minute. Any other file named poem-DIGITS.txt is removed, unless it shows that the register is out of date. Apart from a booklet, the rest are left alone.
- A poem counts as given to a judge only once it has reached their folder. If a batch isn't delivered and then falls below the minimum, what's left waits like any smaller share.
- A delivery that fails takes back the new copies that it had made. A crash, or a disk that won't remove them, can leave part of a batch in a judge's folder. The next run adds the rest if the batch is still full, and otherwise the judge keeps that part and the rest waits. What arrived is told from the folder, so copies that the judge has removed by then count as new again.

**Booklets**
- A booklet has "See poem-48213.txt", and a line break, for just the texts that screening holds as not plain UTF-8 text. That includes RTF, HTML and the control characters below U+0020, apart from tabs, line ends and form feeds.
- Batches, revisions and the close leave a booklet as it is. Any round removes it once it has a poem that the judge may no longer have, as after a withdrawal, a conflict, a name that's listed later, or the poet or the judge being taken off the list. It doesn't return if the poem does.
- It's also removed if it has a draft that has since been revised, and that would now be held for a name or a contact, or that `separate` has left out of its entry. Telling that takes a register that was saved since the booklet was made, and a draft whose own bytes the judge hasn't changed, apart from their line endings.
- A booklet.txt that the judge has written or changed has the numbers that head its pages, and each entry whose name is anywhere in it, in UTF-8 or UTF-16, even with a digit after it. A name that the register doesn't know doesn't count. It's left alone if it has neither. One that the program isn't allowed to read is removed, and so is one that's 64 MiB larger than all the texts that have gone into booklets.
- The report asks for a new booklet after any booklet.txt that a round has removed, but not one that the judge has. An empty file, secretary/JUDGE.booklet-removed, remembers that, so restoring the register doesn't affect it. If the disk refuses even that file, the booklet still goes, and only that round reports the trouble.
- `booklet` checks that the judge is listed both before and after the settling time. If it can't write the booklet, it says why and exits with 1, and the report doesn't mention that.

**Stopping the work**
- Nothing is released, withdrawn or closed while a settings file is changing, is open for writing or has a mistake, such as a conflict with an unlisted poet. The same goes if entries/ is missing, or the register is damaged, lost or out of date. The watcher goes on when it's mended. Of settings that keep changing, it says so after ten settling times.
- While the work is stopped, the report has only the reason, the time of any close and the last list of entries. `once`, `close` and `booklet` make no report just for that. Nor do they change it when they refuse, as for "already closed" or "not a judge", or when a signal ends the settling time.
- The register is out of date if a listed judge has a copy, or a page of a booklet, under a number that it doesn't know, with exactly the bytes of a poet's file that isn't blank and has no number yet. That includes a file that's held, or in a folder that's changing or unlisted, and the accepted text of a waiting entry whose file has been overwritten. A revision that overwrites its file has its poem's number at once, and one in a new file from the round after it's accepted.
- If a listed judge's folder can't be checked for such copies, the report says so, nothing is removed from it, and no new poem gets a number. An unknown copy that the program isn't allowed to read counts as the judge's own, and is removed. A disk error while the poets' files are being compared ends the round, with nothing changed.
- Only a round makes that check, so `approve`, `separate` and `reopen` still work, and change no copy.
- Ctrl-C, SIGTERM and SIGHUP give a round that has begun a minute to finish. A second Ctrl-C ends it as a crash would.
- It's a mistake for entrants.csv to have anything in a column besides its three, or a contact in a row with no folder or name. An empty column or row is harmless.
