# Blind Copies for Judges

A Linux watcher that passes a poetry competition's entries to its judges under random, stable numbers. It holds back poems that may name their poets, releases the rest in shuffled batches with neutral names and times, follows revisions and withdrawals, and keeps poems from judges with conflicts.

## Try it
Build it with `stet release -o out/blind-copies`, and put out/ on your PATH.

```sh
mkdir -p demo/entries/gwen demo/entries/tegid
cat > demo/competition.json <<'END'
{"closing_day": "2099-03-01", "minimum_batch": 2,
 "judges": [{"folder": "menna"}, {"folder": "alun", "conflicts": ["gwen"]}]}
END
cat > demo/entrants.csv <<'END'
folder,names,contacts
gwen,Gwen Tomos; Awen Llŷn,gwen@example.org
tegid,Tegid ap Siôn,"01632 960123; 3 Stryd Fawr, Nefyn"
END
echo "Mae'r llanw'n dod yn araf dros y traeth" > demo/entries/gwen/mor.txt
echo "Niwl ar y mynydd, a'r defaid dan y wal" > demo/entries/tegid/mynydd.txt
echo "Englyn i'r hydref, gan Degid" > demo/entries/tegid/englyn.txt

blind-copies once demo --settle 1s
ls -l demo/judges/menna
cat demo/secretary/report.txt
```

| Command | What it does |
|-|-|
| `watch FOLDER` | Keeps the judges' folders up to date, until it's stopped |
| `once FOLDER` | Does one round, and exits with 1 if it couldn't finish |
| `approve FOLDER CODE` | Lets a held text through, by its code in the report. If it may be a revision, add `--new`, or `--revises 2` for that poet's entry 2 |
| `separate FOLDER POET FILE` | Makes a new entry of a file that was wrongly taken for a revision |

A poet's folder is read once it has been still for 30 seconds, or for `--settle DURATION`. Changes to the two settings files are picked up in the same way. `approve` and `separate` can be run beside the watcher, and take effect in the next round. Closing day goes by the machine's time zone, or by TZ.

## The folders
| In FOLDER | Who should have access | What it has |
|-|-|-|
| entries/POET/ | that poet | A UTF-8 text file for each poem. Change it or add a new draft to revise, and remove every draft to withdraw |
| judges/JUDGE/ | that judge | Read-only copies such as poem-48213.txt, all dated 1 January 2000 |
| competition.json, entrants.csv | the secretary | As above. Semicolons separate a poet's names or contacts |
| secretary/ | the secretary | report.txt, which says what's held and whose each number is, and the register, which needs backing up |

The program makes secretary/ private, and closes each judge's folder to all but its owner and group. The other permissions are yours to set: **give a judge their own folder and nothing else.**

It can't recognize a poet's style or an acrostic, or take back a copy that a judge has saved under another name. A judge who keeps watch sees when a batch or a revision comes, and so does one who reads the files' birth times or inode numbers, which Linux doesn't let a program set. Those don't show the order of arrival within a batch. NOTES.md has the finer rules.

## What's proved
These are about the decision of what each judge should have.
- A released text is, byte for byte, the current draft of an entry that isn't withdrawn and whose poet is listed.
- Screening raised no doubt about that text, apart from those that the secretary waived for it. That screening finds names and contacts is only tested.
- No poem is assigned to a judge who has declared a conflict with its poet.
- An entry's number never changes, and no two entries share one. Matching a revision to its entry is only tested.
- Before closing day, a round numbers either no new entries or at least the minimum. Each judge's share is also none or at least the minimum that the ledger is given. That it's given the right one, and that the copies follow the ledger, is only tested.
- Poems are handed over for delivery in the order of their numbers. That the numbers are random is only tested.
- Once a folder has been read, an entry is withdrawn unless its text, or a file of its name, is still there.

It's also proved that a round saves the register before it writes any copy.

## What's only tested
That poems do get released, and everything that touches the disk: settling, reading the poems, writing and removing copies, and their times. The tests run the whole program on a simulated machine, against a model of the rules and through kills, power cuts, disk errors and runs at the same time. The scripts in test/ run it on a real disk, with up to 4,300 poems, where an idle round takes under half a second.
