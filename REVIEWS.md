# Reviews

## 2027-01-06, of 9529afc
No command gave a wrong tree, lost a confirmed change or panicked. Two things are wrong: the
README's way to back up a store, and the time that `check` takes with checkpoints.

### Bugs, worst first
**1. The README's backup of a store that's reached by a link is the store itself.**

    subtree real init
    ln -s real demo
    subtree demo mkdir /precious
    flock demo cp -a demo backup
    subtree backup delete -r /precious
    subtree demo find /precious

The last command should print `@1 folder /precious`. NOTES.md says that STORE may be a link,
README.md that a copy made this way "is a store of its own", and rule 8 that nothing done to one
copy changes another. It said "/precious doesn't exist". `backup` is just another link to `real`,
as it is with `cp -al`, so there's no backup at all. Nothing warns: the copy exits with 0, and
`subtree backup check` says ok. This is in the instructions, and no command misbehaved.

**2. `check` takes minutes on a million entries with twenty checkpoints.**

    subtree s init
    awk 'BEGIN { for (i = 1; i <= 10000; i++) print "mkdir /d" i
      for (i = 0; i < 1000000; i++) print "create @" int(rand() * 10000) + 1 "/f" i }' |
      subtree s batch > /dev/null
    for k in $(seq 20); do
      subtree s checkpoint c$k
      awk -v k=$k 'BEGIN { srand(k); for (i = 0; i < 10000; i++)
        print "move @" int(rand() * 1000000) + 10001, "@" int(rand() * 10000) + 1 }' |
        subtree s batch
    done
    subtree s compact
    time subtree s check

It should take seconds. A checkpoint before each batch is the intended use, each batch moves just
1% of the files, and README.md says that a checkpoint is verified where it differs from the one
before. It printed the right answer after 265 s, and after 186 s with other random moves. The tree
alone takes 3 to 4 s, so that's about three times as long as checking all 21 trees from scratch.
`compact` read and rewrote the whole store in 2 s.

### For the owner to decide
Each of these was tried. They look deliberate, or follow from a stated rule, but could hurt a user.
- **`restore` of a damaged checkpoint gives up a sound tree.** Make /d with 3,000 files,
  `checkpoint c`, `delete -r /d`, `mkdir /work`, and flip a bit in one of those files' names in
  data.1. `list -r /` still works. `restore c` exits with 0, and then `list -r /` and `find /work`
  report damage, with no way back. Should README.md advise a `check` or a checkpoint first?
- **Scattered changes make a checkpoint large.** NOTES.md says that one "needs room only for what
  was changed". In bug 2, the first 10,000 moves took the compacted store from 65 MB to 106 MB, and
  all twenty batches took it to 889 MB. README.md only gives the figure for single moves, 4%.
- **A second backup doesn't replace the first.** Run `flock demo cp -a demo backup` again after more
  changes. The new copy lands in backup/demo, and `backup` still passes `check` with the old tree.
- **`undelete` doesn't say when it leaves something out.** Checkpoint /a/b/c, then `move /a/b /k`,
  `delete /k/b/c` and `delete -r /a`. `undelete` of /a prints its usual line, and c stays deleted.
  That's the second open question in NOTES.md. Undeleting c by itself works.
- **A name of `-h` or `--help` gives exit code 0 with no change.** A script that runs `checkpoint
  "$name"` or `rename /a "$name"` takes that as confirmed. README.md warns of it.
- **Renames in a very deep tree are slow.** Renaming each folder of a chain 20,000 deep, in one
  batch, took 33 s. README.md gives the cost of one.

### What else was tried, with no fault found
- 12,000 random steps against a separate model, with odd and long names: every command, batches,
  checkpoints and hard-linked copies. About 1,600 were undeletes that went through.
- 1,416 runs of `move`, `undelete`, `restore`, `forget`, `checkpoint` and `compact`, with a kill or
  an I/O error at each write, sync, rename, cut and removal, and at some reads. The stores were
  plain, hard-linked, due for a compaction, or left by a killed one. Power cuts weren't tried.
- Nine callers at once for 40 s: opposite moves, creates, deletes, undeletes, readers, copies and
  compactions.
- 600 flipped bits and cut files, a zeroed head, and another store's data file.
- Every non-ASCII character in a name, shell quoting and `#` in a batch, and very large ids.
- A store inside a store, closed and full output, and a listing piped into changes to its store.
- A million entries with random names and parents: 300,000 moves, `diff`, `delete -r` and
  `undelete` each took under 10 s.

## 2027-01-06, of 45a26ee
A second review of the same code, looking where the first didn't. It found one new bug. The two
above weren't tried again.

### Bug
**A batch changes the wrong store if STORE is switched while it's still reading its script.**

    subtree a init; subtree a mkdir /scratch
    subtree b init; subtree b mkdir /precious
    ln -s a current
    { echo 'delete -r @1'; sleep 2; echo end; } | subtree current batch --require-end &
    sleep 1; ln -sfn b current; wait $!
    subtree a list /
    subtree b list /

The batch should delete /scratch from `a`, and leave `b` alone. NOTES.md says that "a command keeps
to the store that STORE named when it began, even if that folder is then renamed or a link to it is
switched". It deleted /precious from `b`, left /scratch in `a`, and exited with 0 and no warning.
The same happens with no link, if the store's folder is renamed and another takes its name. The
switch can come at any time while the script's generator runs. A `mkdir` that was waiting for the
lock during such a switch did keep to its store.

### For the owner to decide
Each of these was tried. They follow from a stated rule or from another tool, but could hurt a user.
- **Two checkpoints with the same damage can't be forgotten.** Make /d with 3,000 files in a batch,
  and note the size of data.1. Run `checkpoint one`, `checkpoint two` and `mkdir /work`, and change
  the fifth byte before that size. Today's tree still lists in full, but `forget one`, `forget two`
  and `compact` all exit with 3. So space is never reclaimed again: 500 renames took the store from
  0.2 MB to 4.3 MB, with a warning. After a `cp -al` of it, `mkdir` fails too. NOTES.md says that a
  `forget` may fail, but not that there may be no way out. Should it work here?
- **Copying one hard-linked backup back can ruin another.** With `flock demo cp -al`, make the
  backup `mon`, change `demo`, and make `tue`. After `flock demo cp mon/* demo`, `tue` reports
  "data.1 is missing", since `cp` wrote over the head that it shared. `cp -a mon/. demo` did no
  harm. NOTES.md says to restore from a backup. Should README.md say how?
- **A hard-linked backup shares any damage.** After `cp -al`, one changed byte in the store's data.1
  made the backup fail `check` too. README.md offers it as a backup with no such warning.
- **An empty variable deletes the parent.** With `name` empty, `delete -r "/a/$name"` deletes all of
  /a, as `rm -r` would, since a trailing slash is ignored.

### What else was tried, with no fault found
- 2,640 simulated power cuts, made by replaying the built program's traced file operations, and
  losing or garbling at random what wasn't synced. They covered eight commands, on stores that were
  plain, hard-linked or due for a compaction. Each reopened wholly before or after, kept a confirmed
  change, and took another.
- A 5.6 GB data file of 1.2 million long names, through `checkpoint`, `compact`, `undelete`, `diff`
  and `check`, which took 60 s. One name of 100 MB.
- 3,000 checkpoints, one move apart, of 200,000 files: `check` took 4 s, and a `forget` 0.1 s.
  Thirty rounds of `delete -r`, `undelete`, `checkpoint`, `restore` and `forget` leaked no space.
- Stores made by the version before checkpoints, and that version on today's stores.
- A batch whose input is non-blocking, closed, a folder or a terminal that hangs up, or that gets a
  signal while reading. Lines with CRLF, a byte-order mark, NUL, `$'…'` or `-h`.
- Odd names for STORE, non-blocking output, and low limits on open files and on file size.
- 33 writers at once for 25 s. None waited as long as a second.
