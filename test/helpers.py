# What the scripts share, to run the built program, $PROGRAM, and to kill it.
import os
import re
import subprocess
import time
from pathlib import Path

PROGRAM = os.environ["PROGRAM"]
README = (Path(__file__).resolve().parent.parent / "README.md").read_text()


# Runs a command that has to succeed, with these lines as its input, and returns what it prints.
def run(*words, lines=()):
    script = "".join(f"{line}\n" for line in lines)
    return subprocess.run(
        [PROGRAM, *words], input=script, stdout=subprocess.PIPE, text=True, check=True
    ).stdout


# Checks the store, and returns today's listing, and each checkpoint's name and listing in order.
def state_of(store):
    assert run(store, "check").startswith("ok: ")
    names = run(store, "checkpoints").splitlines()
    kept = [(name, run(store, "list", "-r", "/", "--at", name)) for name in names]
    return run(store, "list", "-r", "/"), kept


def link_copy(store, copy):
    subprocess.run(["flock", store, "cp", "-al", store, copy], check=True)
    return copy


# Runs a change, and returns the time within which to kill others like it. With a `margin` above 1,
# some of those get to finish.
def time_change(*words, margin=1.2):
    started = time.monotonic()
    run(*words)
    return margin * min(time.monotonic() - started, 0.05)


# Starts a change, and kills it after this many seconds. Returns whether it was confirmed first.
def run_and_kill(*words, after):
    process = subprocess.Popen([PROGRAM, *words], stdout=subprocess.DEVNULL)
    time.sleep(after)
    process.kill()
    code = process.wait()
    assert code in (0, -9), code
    return code == 0


def code_blocks(markdown):
    return re.findall(r"(?:^    .*\n)+", markdown, re.M)


# Lets a shell run the program by the name that README.md gives it.
def put_on_path():
    os.symlink(PROGRAM, "subtree")
    os.environ["PATH"] = os.getcwd() + os.pathsep + os.environ["PATH"]
