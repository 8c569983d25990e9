# subtree

`subtree` is for a developer who has to reorganize a large tree safely. It keeps a made-up tree of
folders and files in its own data files, and never touches the real ones on your disk. It moves a
subtree of any size in one step, and refuses a move that would make a cycle or give two siblings the
same name. If it's killed, a change is either wholly made or not made at all. Checkpoints let you
review a reorganization and take it back, or bring back one deleted folder.

## Reorganize a tree
Build the program with `stet build -o tmp/subtree`, and put that tmp/ folder on your PATH. The
examples on this page follow on from each other, starting in an empty folder.

Make a store, which is a folder that's named `demo` here, and load a tree into it. A batch makes all
of a script's changes or none, and prints the permanent id of each entry that it creates.

    $ subtree demo init
    $ printf '%s\n' 'mkdir /src' 'mkdir /src/lib' "create '/src/lib/read me'" 'mkdir /tmp' > load
    $ subtree demo batch < load
    @1
    @2
    @3
    @4

Make a checkpoint, and then reorganize the tree. A move that would break it is refused.

    $ subtree demo checkpoint before
    $ subtree demo mkdir /old
    @5
    $ subtree demo move /src /old --as v1
    $ subtree demo delete /tmp
    $ subtree demo move /old /old/v1/lib
    subtree: a folder can't be moved inside itself

Review the result. `diff` says what has changed since the checkpoint, and `list -r` shows the tree.

    $ subtree demo diff before
    moved	@1	folder	/src	/old/v1
    deleted	@4	folder	/tmp
    added	@5	folder	/old
    $ subtree demo list -r /
    @5	folder	/old
    @1	folder	/old/v1
    @2	folder	/old/v1/lib
    @3	file	/old/v1/lib/read me

Take it back. A `restore` discards the changes that no checkpoint has, so make another one first.

    $ subtree demo checkpoint after
    $ subtree demo restore before
    $ subtree demo list -r /
    @1	folder	/src
    @2	folder	/src/lib
    @3	file	/src/lib/read me
    @4	folder	/tmp

## Commands
"Today's tree" is the tree as it is now, as opposed to a checkpoint's.

| `subtree STORE …` | What it does |
|-|-|
| `init` | Makes an empty store, in a new or empty folder |
| `mkdir PATH`, `create PATH` | Adds a folder or a file, and prints its id |
| `find ENTRY` | Prints the entry's id, kind and path, with tabs between them |
| `list [-r] FOLDER` | Prints the same for what's in the folder, or with `-r` all that's beneath it |
| `search FOLDER NAME` | Prints the same for each entry beneath the folder that has the name |
| `rename ENTRY NAME` | Gives the entry another name in its folder |
| `move ENTRY FOLDER [--as NAME]` | Moves the entry, and all beneath it, into the folder |
| `delete [-r] ENTRY` | Deletes a file or an empty folder, or with `-r` a whole subtree |
| `batch [--require-end]` | Makes the changes on standard input, all or nothing. Each is a line, quoted as in a shell |
| `checkpoint NAME` | Keeps today's tree under a name that no other checkpoint has |
| `checkpoints` | Prints their names, oldest first |
| `diff NAME [OTHER]` | Prints what differs from checkpoint NAME to today's tree, or to checkpoint OTHER |
| `restore NAME` | Makes today's tree just what the checkpoint has |
| `undelete NAME ENTRY` | Brings the entry back from the checkpoint, with what was beneath it, and prints it as `find` does |
| `forget NAME` | Removes the checkpoint |
| `check` | Reads the whole store, with its checkpoints, and reports any damage. It counts today's entries |
| `compact` | Reclaims unused space now. That also happens by itself |

Refer to an entry by its path (`/a/b`), by its id (`@7`), or by a path from an id (`@7/b`).
A NAME that may begin with a dash goes after `--`, or is joined to its option, as in `--as=-x`.
Otherwise it's read as an option, and `-h` just prints the help and exits with 0.

Exit code 0 confirms that a change is on the disk. 1 is a refusal and 2 a bad command line, and
neither changes anything. 3 is a damaged store or a failed read or write, 101 is output that
couldn't be written, and 141 is a closed pipe. After those, or a kill, a change is either wholly
made or not made at all.

### Batches
A batch takes only `mkdir`, `create`, `rename`, `move` and `delete`. A plain `batch` can't tell that
its input stopped between two lines, and commits the lines that it got. So for a generated script,
use `batch --require-end`, and have the generator print the line `end` last. If it dies before that,
the batch is refused as incomplete.

    $ printf '%s\n' 'rename /tmp scratch' | subtree demo batch --require-end
    subtree: the script is incomplete: it has no whole end line
    $ printf '%s\n' 'rename /tmp scratch' 'mkdir /new' end | subtree demo batch --require-end
    @6

### Checkpoints
`find`, `list` and `search` take `--at NAME`, and then answer as they would have when that
checkpoint was made.

    $ subtree demo find @3 --at after
    @3	file	/old/v1/lib/read me

`diff` matches entries by id, and prints them in that order. An entry is `moved` if its own name or
its parent's id differs, so one that was only carried along has no line.

`restore` brings entries back with their old ids, and never lets an id be given out again. It keeps
every checkpoint, so you can go forward again, but changes that no checkpoint has are lost.

`checkpoint`, `restore`, `undelete` and `forget` are all or nothing, like any other change.
**Checkpoints can take a lot of room,** as "Time and room" explains, so `forget` those that you no
longer need.

A store from before there were checkpoints opens as it is. Once this version has changed or
compacted it, earlier versions can't read its head, and call it damaged.

### Bringing back one folder
`undelete` brings back one file or folder, and keeps all the work that's been done since. ENTRY is
looked up in the checkpoint. It goes into the folder that held it then, wherever that is now, and
all that comes back has its old id, kind and name.

    $ printf '%s\n' 'delete -r /src/lib' 'move /src /new' | subtree demo batch
    $ subtree demo undelete before /src/lib
    @2	folder	/new/src/lib

It's refused, in this order, if there's no such checkpoint, the checkpoint lacks the entry, the
entry still exists at any path, its parent is gone, or another entry there has taken its name. If
the parent is gone, undelete that. If the name is taken, rename the other entry first. Anything that
was moved out of the folder and still exists stays where it is, with just what it holds today.

### Damaged checkpoints
To be as quick as a move, **`restore` doesn't verify the checkpoint**. It can exit with 0 and leave
you with a damaged tree. So make a checkpoint first, and if the restored tree turns out to be
damaged, `restore safe` brings the sound one back.

    $ subtree demo checkpoint safe && subtree demo restore before
    $ subtree demo restore safe

`check` names the oldest damaged checkpoint, if today's tree is sound. While there's one, `check`
and `compact` exit with 3, and no space is reclaimed. You can `forget` them in any order, and then
the store is sound again.

## Backups
These commands use GNU coreutils and `flock`, and `demo` may be a link. The first copies the store
under its lock, so it can be in use, to a new folder named `backup`:

    mkdir backup && to=$(realpath backup) && (cd demo && flock . cp -a . "$to") &&
      sync "$to"/* "$to" "$to/.." && subtree "$to" check

It fails if the name is taken, and leaves what's there. If it fails later, or is interrupted, don't
rely on the new folder. A backup is a store of its own, with that moment's tree and checkpoints.

To put one back, copy it afresh and switch the folders. Never copy files into a store, since that
writes over files that a backup may share.

    store=$(realpath demo) && new=$(mktemp -d "$store.XXXXXX") &&
      (cd backup && flock . cp -a . "$new") && sync "$new"/* "$new" && subtree "$new" check &&
      mv -vT --backup=numbered "$new" "$store" && sync "$store/.."

That changes no backup, and leaves the store alone unless the copy passes `check`. The folder that
it replaces is kept under the name that it prints, such as `demo.~1~`, and a copy that fails is left
as `demo.XXXXXX`, both for you to remove. Stop your writers first: a command that has already begun
keeps to the old folder. Ids that were given out since the backup will be given out again.

To make a backup with hard links, write `cp -al` for `cp -a` in the first command. That takes no
room, and no command on the store changes it. But **a hard-linked copy shares damage to the data**:
a byte that goes bad in the shared file is bad in both, so keep a full copy too. The first change to
a store that shares its data takes the time and the room of a compaction. If there isn't room, it
fails with exit code 3, and every copy's tree is as it was.

## Time and room
These figures are from one machine, and for a million entries, which took 68 to 75 MB.

Loading them took 2 s and 370 MB of memory, since a batch is held in memory until it commits. A move
took under 10 ms, and a compaction 0.14 s. A move or a rename reads each folder above its
destination, which takes about 3 ms at a depth of 10,000.

`checkpoint` and `restore` took as long as a move, and checkpoints don't slow other changes.
`forget` reads the branches of all the other trees, which took 4 ms with a hundred checkpoints, one
move apart. `undelete` holds the subtree in memory. It took 4 ms for a hundred entries, and 1.4 s
and 350 MB for them all.

**The room that a checkpoint takes depends on how scattered the later changes are.** Entries are
stored in nodes of up to about 4 KB, each with dozens of them. A change to one entry writes a new
copy of each node that it touches, and the checkpoint keeps the whole of the old one. Those hundred
checkpoints, one move apart, added only 4% to the compacted store. But 10,000 scattered moves touch
most of the nodes, though they move just 1% of the files. The store in slow/check_time.sh has twenty
checkpoints that are that far apart. It takes 931 MB, even compacted, where its tree alone takes
68 MB. Only `forget` frees that room.

`check` took 0.5 s for a tree that was loaded in order, and 3 s for a million files in random
folders. A checkpoint adds at most about its own tree's time, and little if it's a few moves from
the one before. With those twenty checkpoints, the 3 s became a minute.

## How it works
Each entry's record has its parent's id and its own name, and an index maps a parent and a name to
a child (src/records.stet). A move rewrites one record and its index key, whatever is beneath it.

Both are kept in a copy-on-write B+ tree with checksummed nodes (src/btree.stet). A change appends
new nodes to `data.N`, syncs them, and commits by renaming a new `head` file into place
(src/store.stet). Recovery just discards what the head doesn't point to, and the next writer does
it. Once over half of the data file, and over 256 KB, is garbage, the change that finds this also
copies the live nodes to `data.N+1`. A data file that has another hard link is only read: a change
writes the whole tree to `data.N+1` instead. Writers take turns, and readers see a snapshot without
waiting.

No node is overwritten, so a checkpoint is just the root that the tree had, kept by name in a second
B+ tree (src/forest.stet). The trees share the nodes that no change has touched, and a compaction
copies each of those once. `diff` skips the nodes that two trees share, and `check` verifies each
checkpoint where it differs from the one before, or whole if they differ widely. With checkpoints,
the amount of garbage is an estimate, so a compaction may come early, but never late
(src/usage.stet).

## What's proved, and what's tested
The program is written in Stet, whose compiler can prove a claim for every input, where a test only
tries some. `stet prove --thorough` runs the proofs, and `stet test --thorough --scripts` the tests.

**It's proved** that no create, move, rename or delete makes a cycle, gives two siblings the same
name or reuses an id, whatever the size and shape of the tree, and that one which is refused isn't
saved. After a move, everything beneath the folder is at its new path, and every other entry is
where it was. An `undelete` moves and removes nothing that's already there. New data is flushed to
the disk before the store is switched over to it.

**The proofs about the tree assume** that it was in good order before the change, and that the
storage beneath it gives back what was put in.

**It's only tested** that the storage does so, that a store survives a kill or a power cut, and that
a checkpoint keeps its tree as time goes on. So is the command line, with all that it prints, and
that a valid change goes through at all. The rest of this section has the details.

### Proved of the tree
A tree is *sound* if its index agrees with its records, and each entry is in a folder, can be
reached from the root, and has an id that was given out (src/tree_laws.stet). So it has no cycle,
and no two siblings share a name. An empty tree is sound. Starting from any sound tree:
- Every change and every batch that succeeds leaves a sound tree. Nothing else writes to it, but
  `restore` and `undelete`, which are below.
- A move or a rename is refused just when the entry or the folder isn't there, the entry is the
  root, the folder is the entry or is beneath it, or another entry there has the name. Otherwise all
  that was beneath the entry is at its new path, nothing is at the old one (unless they're the
  same), and every other entry is where it was. Each keeps its id and its kind.
- Creating is refused just when the path has no name, the folder isn't there or the name is taken.
  Otherwise it adds that one entry, with an id that was never given out, even to a deleted entry.
- Deleting is refused just when the entry isn't there, is the root, or has children and there's no
  `-r`. Otherwise it removes the entry and all that's beneath it, and nothing else.
- A change that's refused isn't committed, and nor is any of a batch that it's in.
- Looking up a path finds just the entry whose records spell it. Keys never collide, and a record
  reads back as it was written.

### Proved of checkpoints (src/forest.stet)
- `checkpoint` is refused just when the name is taken. Otherwise it saves today's tree under that
  name. `forget` is refused just when the name isn't there, and otherwise removes it. Neither
  touches another checkpoint or today's tree.
- `restore` of a sound checkpoint gives a sound tree with just that checkpoint's entries, and every
  id that was given out stays used up. It touches no checkpoint. That the result becomes today's
  tree is only tested.

### Proved of `undelete` (src/tree.stet and src/undelete_laws.stet)
- Every entry that today's tree had keeps its id and its path, whatever the checkpoint holds.
- No checkpoint is added, removed or replaced.

The rest assume that both trees are sound, and that every id in the checkpoint is still used up
today. `check` verifies both.
- It's refused if the checkpoint lacks the entry, the entry still exists, its parent is gone, or
  another entry there has its name.
- If it succeeds, the entry comes back as the checkpoint has it. So does each missing entry whose
  folder came back, and nothing else. The tree stays sound, and no id is used up.
- After a checkpoint and one `delete -r`, none of those refusals applies to that entry, and
  undeleting it leaves just the checkpoint's entries.

Reading the entries and putting them back are each proved to refuse for no other reason, but for the
command as a whole that's only tested. So are the order of the refusals and the time that it takes.

### Proved of the order of the file operations (src/store.stet)
- A commit syncs its nodes before it saves a head with the new root, and only succeeds once that's
  saved. No id is printed before then. In the current data file, it writes only past the committed
  end.
- A compaction, or a commit to a store that shares its data, writes only to the next data file, and
  syncs that and its name before it saves a head that names it.
- A data file is only written to or cut if this run made it, or found that it has just one name.
- A new head names the data file that was written, and ends where the writing did. It reads back as
  it was saved.
- Recovery removes only a later data file, and cuts the current one only to its committed end.
- A change or a compaction only removes a data file that's older than a head that it has made
  durable, or newer than any that it has read or tried to save. It removes or cuts nothing unless
  the current one was found to be there, and long enough.
- Each writer takes the lock before it reads the head or lists the folder.
- The store's files are only reached through an open folder, and never by a path. A command opens
  that once, before it reads any input or asks for the lock, and reads no input after asking.

These don't model a crash. That they add up to surviving one is only tested, and so is that the lock
is kept to the end. That `init` never replaces a store or removes its data is only tested too.

### Proved of `batch --require-end` (src/batch.stet)
With that option, a batch is only committed if it has a line whose only word is `end`, with its
newline, and just blank lines and comments after it. Such a batch is never called incomplete.
Reading the option, how a line is split into words, and which fault is reported are only tested.

### What the proofs assume, and where they stop
- The proofs of the tree, checkpoints and `undelete` assume that the storage gives back what was put
  in it. That's only tested, and has three parts:
  - The B+ tree answers as a map does (`acts_as_map` in src/btree.stet).
  - A folder's listing is right (`lists_truly` in src/tables.stet).
  - Each change starts from what the last one committed. So it's only tested that a checkpoint is
    still there, with the same tree, after later changes, compactions and kills.
- They let any change end with a failed read or a report of damage, and don't rule out a panic or a
  loop that never ends.
- They cover the operations, and not the command line. It's only tested that a command runs the
  right operation and no other, and that a batch runs all its lines. So are output and exit codes.

As it runs, the program checks the checksum of the head and of each node that it reads, and that
following parents or children doesn't go round in a loop. Only `check` verifies that a whole stored
tree is sound.

### Only tested
- **Crashes.** Changes meet simulated kills, power cuts and disk failures, also during recovery and
  compaction. They have to be all or nothing, and to stay once they're confirmed. test/kill.py,
  test/checkpoints.py and test/undelete.py do the same with real kills.
- **Storage.** The B+ tree is compared with a plain map, also after a compaction. Other tests
  measure the room that checkpoints take, and see that it's reclaimed.
- **Answers.** Examples cover parsing, the reason that a refusal gives, `list`, `search` and
  `check`. Every kind of change is compared with a model that stores whole paths. `diff`, `--at`,
  `checkpoints`, `restore`, `undelete` and `forget` are compared with one that copies whole trees.
- **Damage.** Flipped bits, short or missing files, values that can't be decoded, and loops in the
  records or the index have to be reported. `check` has to find in a checkpoint what it would in
  today's tree. Damaged checkpoints are forgotten, and a sound one is restored, also in a
  hard-linked copy.
- **Sharing.** Commands run at the same time, and have to keep to one store while another takes its
  name. Hard-linked copies have to keep their own trees, whether they're changed and compacted in
  any order, at the same time, killed or out of room. Files have to keep their permissions.
- **Size.** test/large.sh tries trees that are large, wide or deep, and test/check_time.py times
  `check`.
- **This page.** test/readme.py and test/backups.py run its examples and its backup commands as
  they're printed.
