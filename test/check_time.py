#!/usr/bin/env python3
# Compares the time that the built program, $PROGRAM, takes to check a store with the time that its
# trees take alone. It counts processor time, which other programs hardly affect.
import random
import resource
import shutil
import tempfile

from helpers import run

FILES, FOLDERS = 50_000, 500
rng = random.Random(1)


def seconds_to_check(stores):
    started = resource.getrusage(resource.RUSAGE_CHILDREN)
    for store in stores:
        run(store, "check")
    ended = resource.getrusage(resource.RUSAGE_CHILDREN)
    return ended.ru_utime + ended.ru_stime - started.ru_utime - started.ru_stime


# Makes a store from these batches, with a checkpoint between each two. Checking it may take `limit`
# times as long as checking each of its trees in a store with no checkpoints.
def is_quick(limit, title, batches):
    with tempfile.TemporaryDirectory(dir=".") as folder:
        store, plain, trees = f"{folder}/store", f"{folder}/plain", []
        run(store, "init")
        run(plain, "init")
        for number, lines in enumerate(batches):
            if number > 0:
                run(store, "checkpoint", f"c{number}")
            run(store, "batch", lines=lines)
            run(plain, "batch", lines=lines)
            trees.append(shutil.copytree(plain, f"{folder}/tree{number}"))

        # The middle one of three isn't swayed by a burst of other work.
        ratio = sorted(seconds_to_check([store]) / seconds_to_check(trees) for _ in range(3))[1]

    print(f"{title}: {ratio:.2f} times as long as the trees alone")
    return ratio <= limit


def any_folder():
    return f"@{rng.randint(1, FOLDERS)}"


def scattered_tree():
    folders = [f"mkdir /d{number}" for number in range(FOLDERS)]
    return folders + [f"create {any_folder()}/f{number}" for number in range(FILES)]


def moves(count):
    return [f"move @{FOLDERS + rng.randint(1, FILES)} {any_folder()}" for _ in range(count)]


def chain(first_id):
    return ["mkdir /top"] + [f"mkdir @{id}/d" for id in range(first_id, first_id + FILES - 1)]


flat = ["mkdir /top"] + [f"create /top/f{number}" for number in range(FILES)]
delete = ["delete -r /top"]

# Checkpoints that are nearly alike have to be far quicker than their trees.
results = [is_quick(0.4, "2 moves apart", [scattered_tree()] + [moves(2) for _ in range(15)])]
for count in (15, 50, 150, 500, 15_000):
    batches = [scattered_tree()] + [moves(count) for _ in range(5)]
    results.append(is_quick(1.5, f"{count} moves apart", batches))

results.append(is_quick(1.5, "emptied and filled", [flat, delete, flat, delete, []]))
results.append(is_quick(1.5, "deep chains", [chain(1), delete + chain(FILES + 1), delete]))
assert all(results)
