#!/bin/sh
# Runs a competition far larger than a real one through the built program, $PROGRAM: 2,000 poets
# with two poems each, one poem of the largest size, one poet with 300 poems, and three judges.
set -eu

python3 - <<'END'
import json, os, random
random.seed(1)
syllables = "ba ce di fo gw llŷ ma ne rhô su twy chwa ddu".split()
def poem(lines):
    word = lambda: "".join(random.choices(syllables, k=3))
    return "".join(" ".join(word() for _ in range(7)) + "\n" for _ in range(lines)).encode()

rows = ["folder,names,contacts"]
for poet in range(2000):
    os.makedirs(f"c/entries/p{poet}")
    rows.append(f"p{poet},Elin Prys Jones,elin{poet}@example.org;01632 96{poet:04}")
    for number in range(300 if poet == 0 else 2):
        with open(f"c/entries/p{poet}/{number}.txt", "wb") as out:
            out.write(poem(40))
with open("c/entries/p1/0.txt", "wb") as out:
    text = poem(20000)[:1 << 20].decode(errors="ignore").encode()
    out.write(text.ljust(1 << 20))
with open("c/entrants.csv", "w") as out:
    out.write("\n".join(rows))
judges = [{"folder": "a"}, {"folder": "b"}, {"folder": "c", "conflicts": ["p0"]}]
with open("c/competition.json", "w") as out:
    json.dump({"closing_day": "9999-01-01", "minimum_batch": 10, "judges": judges}, out)
END

digests() { sha256sum "$@" | cut -d ' ' -f 1 | sort; }

"$PROGRAM" once c --settle 10ms
test "$(digests c/judges/a/*)" = "$(digests c/entries/*/*)"
test "$(ls c/judges/c | wc -l)" = 3998

# Of these booklets, only a's has the poems that are then withdrawn.
ls c/judges/a > before
"$PROGRAM" booklet c a --settle 10ms | grep -x 'booklet for a: 4298 poems'
"$PROGRAM" booklet c c --settle 10ms | grep -x 'booklet for c: 3998 poems'
python3 - <<'END'
import glob, pathlib
copies = [pathlib.Path(path) for path in sorted(glob.glob("c/judges/a/poem-*"))]
pages = [copy.stem.encode() + b"\n\n" + copy.read_bytes() for copy in copies]
assert pathlib.Path("c/judges/a/booklet.txt").read_bytes() == b"\n\f".join(pages)
END
edition=$(digests c/judges/c/booklet.txt)

echo 'un llinell arall' >> c/entries/p7/0.txt
mv c/entries/p0 withdrawn
"$PROGRAM" once c --settle 10ms
test "$(digests c/judges/a/*)" = "$(digests c/entries/*/*)"
test -z "$(ls c/judges/a | comm -23 - before)"

# A new draft of the largest poem, and then another poem that shares all but two of its lines.
ls c/judges/a > before
head -c 1000000 c/entries/p1/0.txt | sed '$d' > body
rm c/entries/p1/0.txt
{ cat body; printf '\nun dau tri\npedwar pump\n'; } > c/entries/p1/draft.txt
"$PROGRAM" once c --settle 10ms
{ cat body; printf '\nchwech saith\nwyth naw deg\n'; } > c/entries/p1/other.txt
"$PROGRAM" once c --settle 10ms
grep -q 'p1/other.txt: held as .*: may revise entry' c/secretary/report.txt
rm c/entries/p1/other.txt
test "$(digests c/judges/a/*)" = "$(digests c/entries/*/*)"
test "$(ls c/judges/a)" = "$(cat before)"

# After the close every poem is revised, and the 300 that were withdrawn come back.
"$PROGRAM" close c --settle 10ms
judged=$(digests c/judges/a/*)
for poem in c/entries/*/*; do echo 'yn rhy hwyr' >> "$poem"; done
mv withdrawn c/entries/p0
"$PROGRAM" once c --settle 10ms
test "$(grep -c 'came after the close$' c/secretary/report.txt)" = 4298
test "$(digests c/judges/a/*)" = "$judged"

rm -r c/entries/p0
"$PROGRAM" reopen c
"$PROGRAM" once c --settle 10ms
test "$(digests c/judges/a/*)" = "$(digests c/entries/*/*)"
test "$(ls c/judges/a)" = "$(cat before)"

test "$(digests c/judges/c/booklet.txt)" = "$edition"
rm -f c/judges/c/booklet.txt

# A register from before any of that knows none of the copies, and each of them is named.
mkdir -p empty/entries
cp c/competition.json c/entrants.csv empty
"$PROGRAM" once empty --settle 10ms
cp empty/secretary/register c/secretary/register
if "$PROGRAM" once c --settle 10ms 2> message; then echo "an old register was used"; exit 1; fi
test "$(grep -o 'judges/[abc]/poem-[0-9]*.txt' message | sort)" = "$(cd c; ls judges/*/* | sort)"
test "$(ls c/judges/a)" = "$(cat before)"
