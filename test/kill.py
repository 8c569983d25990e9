#!/usr/bin/env python3
# Kills the built program, $PROGRAM, at random moments as it moves a subtree back and forth. Most
# runs start from what a killed one left, so recoveries and compactions are killed too.
import os
import random
import subprocess
import time

COMMAND = [os.environ["PROGRAM"], "s"]


def run(*words, script=None):
    done = subprocess.run(COMMAND + list(words), input=script, stdout=subprocess.PIPE, text=True)
    assert done.returncode == 0, words
    return done.stdout


run("init")
files = "".join(f"create /left/top/file{number}\n" for number in range(2000))
run("batch", script="mkdir /left\nmkdir /right\nmkdir /left/top\n" + files)

listings = {"/left": run("list", "-r", "/")}
started = time.monotonic()
run("move", "@3", "/right")
move_seconds = time.monotonic() - started
listings["/right"] = run("list", "-r", "/")
assert listings["/right"].count("/right/top/") == 2000 and "/left/" not in listings["/right"]

rng = random.Random(1)
here, there = "/right", "/left"
kills = 0
for attempt in range(400):
    is_move = attempt % 5 != 0
    process = subprocess.Popen(COMMAND + (["move", "@3", there] if is_move else ["compact"]))
    time.sleep(rng.uniform(0, 1.2 * min(move_seconds, 0.05)))
    process.kill()
    code = process.wait()
    assert code in (0, -9), code
    kills += code != 0

    listing = run("list", "-r", "/")
    if is_move and (code == 0 or listing != listings[here]):
        here, there = there, here
    assert listing == listings[here], f"attempt {attempt} left the wrong tree"
    assert run("check") == "ok: 2,003 entries\n"

assert kills > 0
print(f"{kills} of 400 runs were killed")
