#!/usr/bin/env python3
# Runs the commands under "Backups" in README.md, as they're printed, with the built program.
import os
import re
import subprocess
import tempfile
from pathlib import Path

README = (Path(__file__).resolve().parent.parent / "README.md").read_text()
COMMANDS = re.findall(r"(?:^    .*\n)+", README.split("\n## Backups\n")[1].split("\n## ")[0], re.M)
TOP = os.getcwd()

os.symlink(os.environ["PROGRAM"], "subtree")
os.environ["PATH"] = TOP + os.pathsep + os.environ["PATH"]


def run(*words):
    return subprocess.run(["subtree", *words], stdout=subprocess.PIPE, text=True, check=True).stdout


# Today's listing, and each checkpoint's name and listing.
def state_of(store):
    assert run(store, "check").startswith("ok: ")
    names = run(store, "checkpoints").splitlines()
    kept = [(name, run(store, "list", "-r", "/", "--at", name)) for name in names]
    return run(store, "list", "-r", "/"), kept


# Runs a command with `name` as the backup's, and returns whether it worked. If not, it must say so.
def succeeds(command, name):
    done = subprocess.run(re.sub(r"(?<= )backup\b", name, command), shell=True, capture_output=True)
    assert (done.returncode == 0) == (done.stderr == b""), done
    return done.returncode == 0


def back_up(name="backup", hard_links=False):
    return succeeds(COMMANDS[0].replace("cp -a ", "cp -al ") if hard_links else COMMANDS[0], name)


# Goes to a new folder, and makes the store demo there.
def start(is_link):
    os.chdir(tempfile.mkdtemp(prefix="my stores ", dir=TOP))
    if is_link:
        os.makedirs("elsewhere/real")
        os.symlink("elsewhere/real", "demo")
    run("demo", "init")
    run("demo", "mkdir", "/precious")
    run("demo", "checkpoint", "first")


def test_backup_is_kept(is_link, hard_links):
    start(is_link)
    then = state_of("demo")
    assert back_up(hard_links=hard_links)
    run("demo", "delete", "/precious")
    assert state_of("backup") == then
    assert not back_up(hard_links=hard_links)
    assert state_of("backup") == then


for is_link in (False, True):
    for hard_links in (False, True):
        test_backup_is_kept(is_link, hard_links)
