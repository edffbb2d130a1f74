#!/bin/sh
# Times rounds with nothing new, while a poet has $PHOTOS files of a million random bytes. It counts
# the processor's time, and compares that with the first round's, so a slow machine will do.
set -eu

python3 - <<'END'
import os, pathlib, random, resource, subprocess
random.seed(1)
count = int(os.environ.get("PHOTOS", 20))
gwen = pathlib.Path("c/entries/gwen")
gwen.mkdir(parents=True)
pathlib.Path("c/competition.json").write_text(
    '{"closing_day": "9999-01-01", "minimum_batch": 1, "judges": [{"folder": "menna"}]}')
pathlib.Path("c/entrants.csv").write_text("folder,names,contacts\ngwen,Gwen Tomos,\n")

def run(command, *args):
    timing = [] if command == "approve" else ["--settle", "10ms"]
    used = lambda: sum(resource.getrusage(resource.RUSAGE_CHILDREN)[:2])
    before = used()
    subprocess.run([os.environ["PROGRAM"], command, "c", *args, *timing], check=True,
                   stdout=subprocess.DEVNULL)
    return used() - before

def expect_quick(state, seconds):
    print(f"{state}: {seconds:.2f} s")
    assert seconds < first_round / 15, f"the first round took {first_round:.2f} s"

for number in range(count):
    (gwen / f"llun{number}.jpg").write_bytes(random.randbytes(1_000_000))
(gwen / "mor.txt").write_text("Mae'r llanw'n dod yn araf dros y traeth\n")
first_round = run("once")
expect_quick("held", run("once"))
END
