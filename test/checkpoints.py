#!/usr/bin/env python3
# Kills the built program, $PROGRAM, at random moments as it makes, restores and forgets
# checkpoints, and compacts the store. Now and then it goes on in a hard-linked copy.
import random

from helpers import link_copy, run, run_and_kill, state_of, time_change

store = "s"
run(store, "init")
run(store, "batch", lines=[f"create /file{number}" for number in range(2000)])
seconds = time_change(store, "compact")

rng = random.Random(1)
today, kept = state_of(store)
next_id, kills, left_behind = 2001, 0, {}
for attempt in range(300):
    if attempt % 25 == 24:
        left_behind[store] = (today, kept)
        store = link_copy(store, f"copy{attempt}")

    if rng.random() < 0.5:
        assert run(store, "mkdir", f"/new{attempt}") == f"@{next_id}\n"
        next_id += 1
        today = run(store, "list", "-r", "/")

    name = rng.choice("abc")
    if rng.random() < 0.2:
        words, after = ["compact"], (today, kept)
    elif name not in dict(kept):
        words, after = ["checkpoint", name], (today, kept + [(name, today)])
    elif rng.random() < 0.5:
        words, after = ["restore", name], (dict(kept)[name], kept)
    else:
        words, after = ["forget", name], (today, [one for one in kept if one[0] != name])

    is_confirmed = run_and_kill(store, *words, after=rng.uniform(0, seconds))
    kills += not is_confirmed

    found = state_of(store)
    allowed = [after] if is_confirmed else [after, (today, kept)]
    assert found in allowed, f"attempt {attempt}: {words}"
    today, kept = found

assert all(state_of(copy) == state for copy, state in left_behind.items())
assert kills > 0
print(f"{kills} of 300 runs were killed")
