# Notes

## Open questions about the spec
- The spec gives a file no contents, so here a file is just an entry that can't have children.
- It doesn't say what a name may be. Names that a path couldn't spell, or that would break a line
  of output, are refused. There's no limit on a name's length.
- It doesn't say what deleting a folder with entries in it does. That's refused unless asked for.

## Rules that must always hold
1. No folder is ever inside itself: every entry can be reached from the root.
2. No two entries in a folder have the same name.
3. A change that's refused changes nothing.
4. After a move, everything beneath the folder is at its new path, and nothing is at the old one.
5. An entry keeps its id for life, and no other entry ever gets that id.
6. Whenever the process is killed, even during recovery, the store reopens wholly before or wholly
   after the interrupted change, and every confirmed change is still there.
7. Damaged data is reported, and is never passed off as the tree.
