#!/usr/bin/env python3
# Kills the built program, $PROGRAM, at random moments as it undeletes a folder. Now and then it
# goes on in a hard-linked copy.
import random

from helpers import link_copy, run, run_and_kill, state_of, time_change


def listing_of(store):
    today, checkpoints = state_of(store)
    assert checkpoints == [("x", kept)]
    return today


store = "s"
run(store, "init")
files = [f"create /work/lib/file{number}" for number in range(2000)]
run(store, "batch", lines=["mkdir /work", "mkdir /work/lib"] + files)
kept = run(store, "list", "-r", "/")
run(store, "checkpoint", "x")
run(store, "delete", "-r", "@2")
seconds = time_change(store, "undelete", "x", "/work/lib")

rng = random.Random(1)
kills, left_behind = 0, {}
for attempt in range(200):
    assert run(store, "mkdir", f"/new{attempt}") == f"@{2003 + attempt}\n"
    run(store, "move", "@1", f"/new{attempt}")
    after = listing_of(store)
    run(store, "delete", "-r", "@2")
    before = listing_of(store)

    if attempt % 10 == 9:
        left_behind[store] = before
        store = link_copy(store, f"copy{attempt}")

    words = [store, "undelete", "x", "/work/lib"]
    is_confirmed = run_and_kill(*words, after=rng.uniform(0, seconds))
    kills += not is_confirmed

    if not is_confirmed and listing_of(store) == before:
        assert run(*words) == f"@2\tfolder\t/new{attempt}/work/lib\n"
    assert listing_of(store) == after, f"attempt {attempt}"

assert all(listing_of(copy) == listing for copy, listing in left_behind.items())
assert kills > 0
print(f"{kills} of 200 runs were killed")
