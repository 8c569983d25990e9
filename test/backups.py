#!/usr/bin/env python3
# Runs the commands under "Backups" in README.md, as they're printed, with the built program.
import fcntl
import os
import random
import re
import shutil
import subprocess
import tempfile
import time
from pathlib import Path

from helpers import README, code_blocks, put_on_path, run, state_of

COMMANDS = code_blocks(README.split("\n## Backups\n")[1].split("\n## ")[0])
TOP = os.getcwd()

put_on_path()


# Runs a command with `name` as the backup's, and returns whether it worked. If not, it must say so.
def succeeds(command, name):
    done = subprocess.run(re.sub(r"(?<= )backup\b", name, command), shell=True, capture_output=True)
    assert (done.returncode == 0) == (done.stderr == b""), done
    return done.returncode == 0


def back_up(name="backup", hard_links=False):
    return succeeds(COMMANDS[0].replace("cp -a ", "cp -al ") if hard_links else COMMANDS[0], name)


def put_back(name="backup"):
    return succeeds(COMMANDS[1], name)


# Goes to a new folder, and makes the store demo there.
def start(is_link):
    os.chdir(tempfile.mkdtemp(prefix="my stores ", dir=TOP))
    if is_link:
        os.makedirs("elsewhere/real")
        os.symlink("elsewhere/real", "demo")
    run("demo", "init")
    run("demo", "mkdir", "/precious")
    run("demo", "checkpoint", "first")


def test_backup_is_kept(is_link, hard_links):
    start(is_link)
    then = state_of("demo")
    assert back_up(hard_links=hard_links)
    run("demo", "delete", "/precious")
    assert state_of("backup") == then
    assert not back_up(hard_links=hard_links)
    assert state_of("backup") == then


def test_other_backups_are_kept(is_link, hard_links):
    start(is_link)
    states = {}
    for name in ("mon", "tue"):
        run("demo", "mkdir", f"/{name}")
        assert back_up(name, hard_links)
        states[name] = state_of("demo")

    assert any(file.stat().st_nlink > 1 for file in Path("tue").iterdir()) == hard_links
    assert put_back("mon") and state_of("demo") == states["mon"]
    assert state_of(os.path.realpath("demo") + ".~1~") == states["tue"]
    run("demo", "delete", "/precious")
    assert {name: state_of(name) for name in states} == states


def test_only_a_sound_backup_is_put_back(is_link):
    start(is_link)
    os.chmod("demo", 0o750)
    then = state_of("demo")
    assert back_up() and back_up("damaged")
    data = Path("damaged/data.1")
    data.write_bytes(data.read_bytes().replace(b"precious", b"previous"))
    os.mkdir("empty")
    for name in ("damaged", "empty", "missing"):
        assert not put_back(name) and state_of("demo") == then

    for lose in (lambda: os.remove("demo/head"), lambda: shutil.rmtree(os.path.realpath("demo"))):
        lose()
        assert not back_up("lost")
        shutil.rmtree("lost")
        assert put_back() and state_of("demo") == then
        assert os.stat("demo").st_mode & 0o777 == 0o750


def test_backup_waits_for_a_writer_and_keeps_to_its_store(is_link):
    start(is_link)
    then = state_of("demo")
    lock = os.open("demo", os.O_RDONLY)
    fcntl.flock(lock, fcntl.LOCK_EX)

    # This flock says when it's been reached, and then runs the real one.
    command = 'flock() { echo; command flock "$@"; }\n' + COMMANDS[0]
    process = subprocess.Popen(command, shell=True, stdout=subprocess.PIPE)
    process.stdout.readline()
    time.sleep(0.3)
    assert process.poll() is None
    os.rename("demo", "moved")
    run("demo", "init")
    os.close(lock)
    assert process.wait() == 0 and state_of("backup") == then


# After any step, each backup has what the store had when it was made.
def test_random_steps(is_link, rng):
    start(is_link)
    backups = {}
    for step in range(60):
        today, kept = state = state_of("demo")
        name, action = f"backup{rng.randrange(1 + step // 10)}", rng.randrange(8)
        if action < 2:
            assert back_up(name, hard_links=rng.random() < 0.7) == (name not in backups)
            backups.setdefault(name, state)
            assert state_of("demo") == state
        elif action < 4:
            assert put_back(name) == (name in backups)
            assert state_of("demo") == backups.get(name, state)
        else:
            changes = [["mkdir", f"/d{step}"], ["checkpoint", f"c{step}"], ["compact"]] * 2
            changes += [["delete", line.split("\t")[0]] for line in today.splitlines()[:1]]
            changes += [[verb, one[0]] for one in kept[:1] for verb in ("restore", "forget")]
            run("demo", *rng.choice(changes))

        assert {name: state_of(name) for name in backups} == backups, f"step {step}"
        assert os.path.islink("demo") == is_link


rng = random.Random(1)
for is_link in (False, True):
    test_random_steps(is_link, rng)
    test_only_a_sound_backup_is_put_back(is_link)
    test_backup_waits_for_a_writer_and_keeps_to_its_store(is_link)
    for hard_links in (False, True):
        test_backup_is_kept(is_link, hard_links)
        test_other_backups_are_kept(is_link, hard_links)
