#!/bin/sh
# Sends SIGTERM to the built program, $PROGRAM, just as the first copy of a batch reaches a judge.
# The simulated disk doesn't pause between two renames, so this needs a real one.
set -eu

mkdir -p c/entries/gwen
for number in $(seq 500); do echo "cerdd $number" > "c/entries/gwen/$number.txt"; done
printf 'folder,names,contacts\ngwen,Gwen Tomos,\n' > c/entrants.csv
cat > c/competition.json <<'END'
{"closing_day": "9999-01-01", "minimum_batch": 500, "judges": [{"folder": "menna"}]}
END

python3 - <<'END'
import glob, os, subprocess
run = subprocess.Popen([os.environ["PROGRAM"], "once", "c", "--settle", "10ms"])
while run.poll() is None and not glob.glob("c/judges/menna/poem-*"):
    pass
run.terminate()
run.wait()
count = len(glob.glob("c/judges/menna/poem-*"))
assert count == 500, f"the judge has {count} of a batch of 500"
END
