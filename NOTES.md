# Notes

## Open questions about the spec
None.

## Rules that must always hold
1. No folder is ever inside itself: every entry can be reached from the root.
2. No two entries in a folder have the same name.
3. A change that's refused changes nothing.
4. After a move, everything beneath the folder is at its new path, and nothing is at the old one.
5. An entry keeps its id for life, and no other entry ever gets that id, whatever is restored or
   undeleted.
6. Whenever the process is killed, even during recovery, the store reopens wholly before or wholly
   after the interrupted change, and every confirmed change is still there.
7. Damaged data is reported, and is never passed off as the tree.
8. A command only reads or changes the store that STORE named when it began, however long it waits
   for input, even if that folder is then renamed or a link to it is switched.
9. Nothing that's done to one copy of a store changes or damages the tree or the checkpoints in
   another, even if they share files by hard links. A copy has to be made under the store's lock.
   So a backup made as README.md says keeps that moment's trees, whichever backup is put back.
10. With `--require-end`, a batch changes nothing unless its script closes with a whole line whose
    only word is `end`. One that's cut off at any byte before that line's newline is refused as
    incomplete, unless an earlier whole line has a fault. `end` with more words is a bad line, and
    so is any line after `end` but a blank one or a comment.
11. Until it's forgotten, a checkpoint shows exactly the tree that it was made from, whatever is
    changed, restored, undeleted, compacted or killed.
12. After `restore NAME`, every entry is where that checkpoint has it, with the same id, and there
    are no others.
13. Every entry that today's tree had before an `undelete` has the same id and path after it.
14. A `delete -r`, made straight after a checkpoint, is wholly taken back by an `undelete` of that
    entry: `diff` then prints nothing.
15. If only checkpoints' trees are damaged, forgetting those checkpoints, in any order, leaves a
    sound store, with today's tree and every other checkpoint unchanged. Such damage stops no
    `forget`, and no `restore` of a sound checkpoint, even in a store that shares its data file. A
    failed read does stop them, and so may damage to today's tree or to the list of checkpoints.

## Other rules
### Entries
- A file has no contents. It's just an entry that can't have children.
- The name of an entry or a checkpoint is UTF-8 of any length, with no slash, control character or
  text-direction mark, and isn't empty, `.` or `..`. Any other is a bad command line.
- Names are compared and sorted byte by byte, so case and accents matter.
- Doubled and trailing slashes in a path are ignored.
- The root is `@0`. It can't be moved, renamed or deleted, and an `undelete` of it is refused with
  "still exists".
- A move or a rename to where the entry already is succeeds.
- Ids count up from 1, and a change that's refused doesn't use any up.

### Batches
- Each line sees the earlier lines' changes, and blank lines and `#` comments are skipped.
- A line that can't be parsed refuses the batch, and so does a last line with no newline, even a
  comment. The first fault is the one reported.
- A batch that's waiting for input holds up no writer, and builds on what they confirm meanwhile.
  If STORE doesn't exist, it's refused without reading any.

### Checkpoints
- A name that's forgotten and used again is listed as the newest.
- A checkpoint needs room for each whole node that has changed since, even after a compaction. So
  scattered changes can make it take most of the room of a full copy (see README.md).
- Unless they set off a compaction, `checkpoint` and `restore` take about as long as a move. The
  time of an `undelete` depends on the size of the subtree in the checkpoint, even if it's refused,
  and not on that of the store.
- `undelete` doesn't verify that what it brings back is sound.

### The store's files
- STORE may be a link, but the files in it may not be symbolic links. A store is known by its
  folder, so a waiting command can't tell if the files in that are replaced by hand.
- They keep their mode and group, and their owner if the command is run as root.
- A change that was killed before it was confirmed may be seen, and then be taken back whole by a
  power cut. The next change or compaction that's confirmed makes it durable.
- A delete on a full disk fails and changes nothing, since every change has to write first.
- If a change is committed but space can't be reclaimed after it, that's a warning, and the exit
  code is 0. The next change tries again.
- The first change to a store that shares its data file copies every tree, even if it changes
  nothing, unless it's refused. So it fails with exit code 3 if any node is damaged, except that
  `forget` and `restore` go on past the damage of other checkpoints, which stay damaged.
- A command reports the damage that it meets, so a listing may already have printed some lines.
- Damage isn't repaired or salvaged. Unless `restore` and `forget` can leave it behind, a backup has
  to be put back. A store that has lost its `head` is damaged, and `init` won't write over its data.
