#!/usr/bin/env python3
# Kills the built program, $PROGRAM, at random moments as it undeletes a folder. Now and then it
# goes on in a hard-linked copy.
import os
import random
import subprocess
import time

PROGRAM = os.environ["PROGRAM"]


def run(*words, script=None):
    return subprocess.run(
        [PROGRAM, *words], input=script, stdout=subprocess.PIPE, text=True, check=True
    ).stdout


def listing_of(store):
    assert run(store, "check").startswith("ok: ")
    assert run(store, "list", "-r", "/", "--at", "x") == kept
    return run(store, "list", "-r", "/")


store = "s"
run(store, "init")
files = "".join(f"create /work/lib/file{number}\n" for number in range(2000))
run(store, "batch", script="mkdir /work\nmkdir /work/lib\n" + files)
kept = run(store, "list", "-r", "/")
run(store, "checkpoint", "x")
run(store, "delete", "-r", "@2")
started = time.monotonic()
run(store, "undelete", "x", "/work/lib")
change_seconds = time.monotonic() - started

rng = random.Random(1)
kills, left_behind = 0, {}
for attempt in range(200):
    assert run(store, "mkdir", f"/new{attempt}") == f"@{2003 + attempt}\n"
    run(store, "move", "@1", f"/new{attempt}")
    after = listing_of(store)
    run(store, "delete", "-r", "@2")
    before = listing_of(store)

    if attempt % 10 == 9:
        left_behind[store] = before
        subprocess.run(["flock", store, "cp", "-al", store, f"copy{attempt}"], check=True)
        store = f"copy{attempt}"

    words = [store, "undelete", "x", "/work/lib"]
    process = subprocess.Popen([PROGRAM, *words], stdout=subprocess.DEVNULL)
    time.sleep(rng.uniform(0, 1.2 * min(change_seconds, 0.05)))
    process.kill()
    code = process.wait()
    assert code in (0, -9), code
    kills += code != 0

    if code != 0 and listing_of(store) == before:
        assert run(*words) == f"@2\tfolder\t/new{attempt}/work/lib\n"
    assert listing_of(store) == after, f"attempt {attempt}"

assert all(listing_of(copy) == listing for copy, listing in left_behind.items())
assert kills > 0
print(f"{kills} of 200 runs were killed")
