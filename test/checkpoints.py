#!/usr/bin/env python3
# Kills the built program, $PROGRAM, at random moments as it makes, restores and forgets
# checkpoints, and compacts the store. Now and then it goes on in a hard-linked copy.
import os
import random
import subprocess
import time

PROGRAM = os.environ["PROGRAM"]


def run(*words, script=None):
    return subprocess.run(
        [PROGRAM, *words], input=script, stdout=subprocess.PIPE, text=True, check=True
    ).stdout


# Today's listing, and each checkpoint's name and listing, oldest first.
def state_of(store):
    assert run(store, "check").startswith("ok: ")
    names = run(store, "checkpoints").splitlines()
    kept = [(name, run(store, "list", "-r", "/", "--at", name)) for name in names]
    return run(store, "list", "-r", "/"), kept


store = "s"
run(store, "init")
run(store, "batch", script="".join(f"create /file{number}\n" for number in range(2000)))
started = time.monotonic()
run(store, "compact")
change_seconds = time.monotonic() - started

rng = random.Random(1)
today, kept = state_of(store)
next_id, kills, left_behind = 2001, 0, {}
for attempt in range(300):
    if attempt % 25 == 24:
        left_behind[store] = (today, kept)
        subprocess.run(["flock", store, "cp", "-al", store, f"copy{attempt}"], check=True)
        store = f"copy{attempt}"

    if rng.random() < 0.5:
        assert run(store, "mkdir", f"/new{attempt}") == f"@{next_id}\n"
        next_id += 1
        today = run(store, "list", "-r", "/")

    name = rng.choice("abc")
    if rng.random() < 0.2:
        words, after = ["compact"], (today, kept)
    elif name not in dict(kept):
        words, after = ["checkpoint", name], (today, kept + [(name, today)])
    elif rng.random() < 0.5:
        words, after = ["restore", name], (dict(kept)[name], kept)
    else:
        words, after = ["forget", name], (today, [one for one in kept if one[0] != name])

    process = subprocess.Popen([PROGRAM, store, *words])
    time.sleep(rng.uniform(0, 1.2 * min(change_seconds, 0.05)))
    process.kill()
    code = process.wait()
    assert code in (0, -9), code
    kills += code != 0

    found = state_of(store)
    assert found == after or (code != 0 and found == (today, kept)), f"attempt {attempt}: {words}"
    today, kept = found

assert all(state_of(copy) == state for copy, state in left_behind.items())
assert kills > 0
print(f"{kills} of 300 runs were killed")
