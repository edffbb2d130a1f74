#!/bin/sh
# Times rounds with nothing new, while a poet has $PHOTOS files of a million random bytes. It counts
# the processor's time, and compares that with the first round's, so a slow machine will do.
set -eu

python3 - <<'END'
import os, pathlib, random, re, resource, subprocess, time
random.seed(1)
count = int(os.environ.get("PHOTOS", 16))
gwen = pathlib.Path("c/entries/gwen")
gwen.mkdir(parents=True)
pathlib.Path("c/competition.json").write_text(
    '{"closing_day": "9999-01-01", "minimum_batch": 1, "judges": [{"folder": "menna"}]}')
pathlib.Path("c/entrants.csv").write_text("folder,names,contacts\ngwen,Gwen Tomos,\n")

def seconds_used():
    return sum(resource.getrusage(resource.RUSAGE_CHILDREN)[:2])

def start(command, *args):
    timing = [] if command == "approve" else ["--settle", "10ms"]
    return subprocess.Popen([os.environ["PROGRAM"], command, "c", *args, *timing],
                            stdout=subprocess.DEVNULL)

def run(*args):
    assert start(*args).wait() == 0

def timed(work):
    before = seconds_used()
    work()
    return seconds_used() - before

def expect_quick(state, work, rounds=1):
    seconds = timed(work)
    print(f"{state}: {seconds:.2f} s", flush=True)
    assert seconds < rounds * first_round / 8, f"the first round took {first_round:.2f} s"

report = lambda: pathlib.Path("c/secretary/report.txt").read_text()
copies = lambda: len(list(pathlib.Path("c/judges/menna").glob("poem-*")))

def expect_idle(state, tally):
    run("once")
    expect_quick(state, lambda: run("once"))
    assert report().startswith(tally), report()

def approve(names, *ruling):
    codes = dict(re.findall(r"gwen/(\S+): held as (\w+)", report()))
    for name in names:
        run("approve", codes[name], *ruling)

def tally(released, held):
    return f"{released} released, 0 waiting for a batch, {held} for the secretary"

photos = [f"llun{number}.jpg" for number in range(count)]
for name in photos:
    (gwen / name).write_bytes(random.randbytes(1_000_000))
(gwen / photos[0]).write_bytes(random.randbytes(999_000) + b" Morfran y Glannau ")
poem = gwen / "mor.txt"
poem.write_text("Mae'r llanw'n dod yn araf dros y traeth\n")
first_round = timed(lambda: run("once"))
expect_quick("held", lambda: run("once"))

def withdraw_beside_watcher():
    poem.unlink()
    watcher = start("watch")
    deadline = time.monotonic() + 300
    while copies() > 0 and time.monotonic() < deadline:
        time.sleep(0.05)
    watcher.terminate()
    assert watcher.wait() == 0 and copies() == 0

# Saving the register can wake the watcher for a second round.
expect_quick("a withdrawal under watch", withdraw_beside_watcher, rounds=2)

# Each photo that's still held is compared with each one that has been approved.
few = photos[:count // 4]
approve(few, "--new")
expect_idle("some approved", tally(len(few), count - len(few)))

approve(photos[len(few):], "--new")
expect_idle("all approved", tally(count, 0))

# A booklet's drafts are screened even once they've been revised.
run("booklet", "menna")
run("close")
for name in few[1:]:
    with open(gwen / name, "ab") as photo:
        photo.write(b"wedi'i docio")
expect_idle("revised too late", tally(count, len(few) - 1))
approve(few[1:])
expect_idle("revised", tally(count, 0))

# A name that's listed later takes back the one that has it, even from a folder that can't be read.
gwen.rename("away")
gwen.symlink_to("../../away")
pathlib.Path("c/entrants.csv").write_text("folder,names,contacts\ngwen,Gwen Tomos; Morfran,\n")
expect_idle("a name listed later", tally(count - 1, 3))  # the file, the folder and the booklet
assert f"gwen/{photos[0]}: held as" in report() and copies() == count - 1
END
