#!/usr/bin/env python3
# Runs the built program, $PROGRAM, on several hard-linked copies of a store at once, and kills some
# of the runs. Each round's copies are made from one of the last round's, with what a kill left.
import os
import random
import shutil
import subprocess
import time
from concurrent.futures import ThreadPoolExecutor

PROGRAM = os.environ["PROGRAM"]


def run(*words, script=None):
    return subprocess.run(
        [PROGRAM, *words], input=script, stdout=subprocess.PIPE, text=True, check=True
    ).stdout


def paths_in(store):
    assert run(store, "check").startswith("ok: ")
    return {line.split("\t")[2] for line in run(store, "list", "/").splitlines()}


# Returns the paths that the store should have afterwards.
def work_on(store, paths):
    rng = random.Random(f"{store} {len(paths)}")
    for _ in range(3):
        new = f"/{len(paths)}-{store}"
        is_change = rng.random() < 0.7
        words = ["mkdir", new] if is_change else ["compact"]
        process = subprocess.Popen([PROGRAM, store, *words], stdout=subprocess.DEVNULL)
        if rng.random() < 0.5:
            time.sleep(rng.uniform(0, 1.5 * min(change_seconds, 0.05)))
            process.kill()
        code = process.wait()
        assert code in (0, -9), code
        if is_change and (code == 0 or new in paths_in(store)):
            paths = paths | {new}
    return paths


run("s", "init")
run("s", "batch", script="".join(f"create /file{number}\n" for number in range(2000)))
started = time.monotonic()
run("s", "compact")
change_seconds = time.monotonic() - started

source, paths = "s", paths_in("s")
for round in range(40):
    stores = [source] + [f"copy{round}-{number}" for number in range(3)]
    for store in stores[1:]:
        subprocess.run(["flock", source, "cp", "-al", source, store], check=True)

    with ThreadPoolExecutor(len(stores)) as pool:
        expected = list(pool.map(lambda store: work_on(store, paths), stores))
    assert [paths_in(store) for store in stores] == expected, f"round {round} left a wrong tree"

    source, paths = stores.pop(), expected.pop()
    for store in stores:
        shutil.rmtree(store)
