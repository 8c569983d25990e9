#!/usr/bin/env python3
# Kills the built program, $PROGRAM, at random moments as it moves a subtree back and forth. Most
# runs start from what a killed one left, so recoveries and compactions are killed too.
import random

from helpers import run, run_and_kill, time_change

run("s", "init")
files = [f"create /left/top/file{number}" for number in range(2000)]
run("s", "batch", lines=["mkdir /left", "mkdir /right", "mkdir /left/top"] + files)

listings = {"/left": run("s", "list", "-r", "/")}
seconds = time_change("s", "move", "@3", "/right")
listings["/right"] = run("s", "list", "-r", "/")
assert listings["/right"].count("/right/top/") == 2000 and "/left/" not in listings["/right"]

rng = random.Random(1)
here, there = "/right", "/left"
kills = 0
for attempt in range(400):
    is_move = attempt % 5 != 0
    words = ["move", "@3", there] if is_move else ["compact"]
    is_confirmed = run_and_kill("s", *words, after=rng.uniform(0, seconds))
    kills += not is_confirmed

    listing = run("s", "list", "-r", "/")
    if is_move and (is_confirmed or listing != listings[here]):
        here, there = there, here
    assert listing == listings[here], f"attempt {attempt} left the wrong tree"
    assert run("s", "check") == "ok: 2,003 entries\n"

assert kills > 0
print(f"{kills} of 400 runs were killed")
