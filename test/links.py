#!/usr/bin/env python3
# Runs the built program, $PROGRAM, on several hard-linked copies of a store at once, and kills some
# of the runs. Each round's copies are made from one of the last round's, with what a kill left.
import random
import shutil
from concurrent.futures import ThreadPoolExecutor

from helpers import link_copy, run, run_and_kill, time_change


def paths_in(store):
    assert run(store, "check").startswith("ok: ")
    return {line.split("\t")[2] for line in run(store, "list", "/").splitlines()}


# Returns the paths that the store should have afterwards.
def work_on(store, paths):
    rng = random.Random(f"{store} {len(paths)}")
    for _ in range(3):
        new = f"/{len(paths)}-{store}"
        is_change = rng.random() < 0.7
        words = ["mkdir", new] if is_change else ["compact"]
        if rng.random() < 0.5:
            is_confirmed = run_and_kill(store, *words, after=rng.uniform(0, seconds))
        else:
            run(store, *words)
            is_confirmed = True
        if is_change and (is_confirmed or new in paths_in(store)):
            paths = paths | {new}
    return paths


run("s", "init")
run("s", "batch", lines=[f"create /file{number}" for number in range(2000)])
seconds = time_change("s", "compact", margin=1.5)

source, paths = "s", paths_in("s")
for round in range(40):
    stores = [source] + [link_copy(source, f"copy{round}-{number}") for number in range(3)]
    with ThreadPoolExecutor(len(stores)) as pool:
        expected = list(pool.map(lambda store: work_on(store, paths), stores))
    assert [paths_in(store) for store in stores] == expected, f"round {round} left a wrong tree"

    source, paths = stores.pop(), expected.pop()
    for store in stores:
        shutil.rmtree(store)
