#!/bin/sh
# Runs the built program, $PROGRAM, on a real disk. It starts in an empty folder.
set -eu

mkdir -p c/entries/gwen c/entries/tegid
cat > c/competition.json <<'END'
{"closing_day": "9999-01-01", "minimum_batch": 2,
 "judges": [{"folder": "menna"}, {"folder": "alun", "conflicts": ["gwen"]}]}
END
printf 'folder,names,contacts\ngwen,Gwen Tomos,\ntegid,Tegid ap Siôn,\n' > c/entrants.csv

# copy_of FILE: prints the path of menna's copy of FILE, and fails if she has none.
copy_of() {
  for copy in c/judges/menna/*; do
    if cmp -s "$1" "$copy"; then echo "$copy"; return; fi
  done
  return 1
}

# A byte-order mark, CR LF, trailing spaces and a file name that isn't UTF-8.
odd=$(printf 'c/entries/gwen/m\364r\n.txt')
printf '\357\273\277Y môr  \r\nyn fawr' > "$odd"
printf 'Mae niwl ar y mynydd heno\n' > c/entries/tegid/mynydd.txt
mkfifo c/entries/tegid/pipe
ln -s ../../entrants.csv c/entries/tegid/link

"$PROGRAM" once c --settle 100ms
test "$(stat -c '%a %X %Y' c/judges/menna/* | sort -u)" = '444 946728000 946728000'
test "$(stat -c %a c/secretary c/secretary/register | tr "\n" " ")" = "700 600 "
copy_of "$odd"
copy_of c/entries/tegid/mynydd.txt
test "$(ls -A c/judges/menna | grep -c '^poem-[0-9]\{5\}\.txt$')" = 2
test "$(ls -A c/judges/menna | wc -l)" = 2
test -z "$(ls -A c/judges/alun)"

# wait_for TEST...: waits up to twenty seconds for the test to pass.
wait_for() {
  for _ in $(seq 200); do
    if "$@" > /dev/null; then return; fi
    sleep 0.1
  done
  echo "still not true: $*"
  exit 1
}

"$PROGRAM" watch c --settle 200ms &
watcher=$!
trap 'kill $watcher 2> /dev/null || true' EXIT
poem=c/entries/tegid/mynydd.txt
copy=$(copy_of $poem)

# A file that's open isn't taken, however long its writer pauses.
exec 3>> $poem
echo "a'r defaid" >&3
wait_for grep 'mynydd.txt: still open for writing' c/secretary/report.txt
test "$(cat "$copy")" = 'Mae niwl ar y mynydd heno'
exec 3>&-
wait_for cmp -s $poem "$copy"

# A signed revision waits for the secretary.
echo Tegid >> $poem
wait_for grep 'held as' c/secretary/report.txt
if grep -q Tegid "$copy"; then echo "a name got through"; exit 1; fi
"$PROGRAM" approve c "$(sed -n 's/.*held as \([0-9a-f]*\):.*/\1/p' c/secretary/report.txt)"
wait_for cmp -s $poem "$copy"

# So does any revision after the close, however old its file looks.
"$PROGRAM" close c --settle 200ms
echo 'yn rhy hwyr' >> $poem
touch -d 2001-01-01 $poem
wait_for grep 'came after the close' c/secretary/report.txt
if grep -q hwyr "$copy"; then echo "a late revision got through"; exit 1; fi
"$PROGRAM" approve c "$(sed -n 's/.*held as \([0-9a-f]*\):.*/\1/p' c/secretary/report.txt)"
wait_for cmp -s $poem "$copy"

# A booklet is made beside the watcher, which takes it back with a withdrawn poem.
booklet=c/judges/menna/booklet.txt
"$PROGRAM" booklet c menna --settle 200ms
test "$(stat -c '%a %Y' $booklet)" = '444 946728000'
grep -q hwyr $booklet
"$PROGRAM" booklet c alun --settle 200ms > said 2>&1 || true
test "$(sed -n 2p said)" = 'blind-copies: alun has no poems'

rm -r c/entries/tegid
wait_for test ! -e "$copy"
wait_for test ! -e $booklet

# A huge file in its place isn't read.
truncate -s 100G $booklet
"$PROGRAM" once c --settle 200ms
test ! -e $booklet

kill -TERM $watcher
wait $watcher
trap - EXIT
