# Notes

## Open questions about the spec
None.

## Rules that must always hold
1. No folder is ever inside itself: every entry can be reached from the root.
2. No two entries in a folder have the same name.
3. A change that's refused changes nothing.
4. After a move, everything beneath the folder is at its new path, and nothing is at the old one.
5. An entry keeps its id for life, and no other entry ever gets that id, whatever is restored or
   undeleted.
6. Whenever the process is killed, even during recovery, the store reopens wholly before or wholly
   after the interrupted change, and every confirmed change is still there.
7. Damaged data is reported, and is never passed off as the tree.
8. Nothing that's done to one copy of a store changes or damages the tree or the checkpoints in
   another, even if they share files by hard links. A copy has to be made under the store's lock.
9. With `--require-end`, a script that's cut off at any byte before the newline of its `end` line
   changes nothing.
10. Until it's forgotten, a checkpoint shows exactly the tree that it was made from, whatever is
    changed, restored, undeleted, compacted or killed.
11. After `restore NAME`, every entry is where that checkpoint has it, with the same id, and there
    are no others.
12. Every entry that today's tree had before an `undelete` has the same id and path after it.
13. A `delete -r`, made straight after a checkpoint, is wholly taken back by an `undelete` of that
    entry: `diff` then prints nothing.
14. A command only reads or changes the store that STORE named when it began, however long it waits
    for input, even if that folder is then renamed or a link to it is switched.
15. A backup made as README.md says keeps the tree and checkpoints of that moment, whatever commands
    are later run on the store, and whichever backup is put back.
16. If only checkpoints' trees are damaged, forgetting those checkpoints, in any order, leaves a
    sound store, with today's tree and every other checkpoint unchanged.

## Other rules
- A file has no contents. It's just an entry that can't have children.
- Names are compared and sorted byte by byte, so case and accents matter.
- A name is UTF-8 with no slash, control character or text-direction mark, and isn't `.` or `..`.
  There's no limit on its length.
- Doubled and trailing slashes in a path are ignored.
- The root is `@0`, and can't be moved, renamed or deleted.
- A move or a rename to where the entry already is succeeds. One never replaces another entry.
- A folder that has entries is only deleted with `-r`.
- A delete on a full disk fails and changes nothing, since every change has to write first.
- Ids count up from 1, and a change that's refused doesn't use any up.
- In a batch, each line sees the earlier lines' changes, and blank lines and `#` comments are
  skipped. A line that can't be parsed refuses the batch, and so does a last line with no newline.
- With `--require-end`, a script has to close with a line whose only word is `end`, which is read
  like any other line. `end` with more words is a bad line, and so is any line after `end` but a
  blank one or a comment. Even a comment there needs its newline. Without the option, `end` is an
  unknown command.
- A script that stops before its `end` line is refused as incomplete, whatever is in a line that it
  stops partway through. A batch's first fault is the one reported, and a missing `end` comes last.
- A change that was killed before it was confirmed may be seen, and then be taken back whole by a
  power cut. The next change or compaction that's confirmed makes it durable.
- If a change is committed but space can't be reclaimed after it, that's a warning, and the exit
  code is 0. The next change tries again.
- A command reports the damage that it meets, and only `check` reads the whole store. A listing
  that meets damage may already have printed some lines.
- Damage isn't repaired or salvaged. Unless `restore` and `forget` can leave it behind, a backup has
  to be put back. A store that has lost its `head` is damaged, and `init` won't write over its data.
- STORE may be a link, but the files in it may not be symbolic links. A store is known by its
  folder, so a waiting command can't tell if the files in that are replaced by hand.
- A batch that's waiting for input holds up no writer, and builds on what they confirm meanwhile.
  If STORE doesn't exist, it's refused without reading any.
- The first change to a store that shares its data file copies the whole tree, even if it changes
  nothing. So, like `compact`, it fails with exit code 3 if any node is damaged. But `forget` and
  `restore` go on past damage that only other checkpoints have, which stay damaged. A change that's
  refused copies nothing.
- The store's files keep their mode and group, and their owner if the command is run as root.
- A checkpoint's name follows the rules for an entry's, so a bad one is a bad command line. A name
  that's forgotten and used again is listed as the newest.
- `checkpoint` and `restore` take about as long as a move, and checkpoints don't slow other changes.
  A checkpoint needs room only for what was changed, even after a compaction.
- `checkpoint`, `restore` and `undelete` may set off a compaction, like any other change. That one
  run then takes longer.
- Apart from that, the time of an `undelete` depends on the size of the subtree in the checkpoint,
  even if it's refused, and not on that of the store.
- The root is in every tree, so an `undelete` of it is refused with "still exists".
- A damaged checkpoint is damage to the store: `check` and `compact` exit with 3, and no space is
  reclaimed, until the last one is forgotten. It stops no `forget`, though a failed read does, and
  so may damage to today's tree or to the list of checkpoints.
- `restore` and `undelete` don't verify that what they bring back is sound. After the `restore` of a
  damaged checkpoint, restoring a sound one brings that one's tree back.
- A checkpoint adds no more time to `check` than about what its tree would take alone, and far less
  if it's a few moves from the one before.
