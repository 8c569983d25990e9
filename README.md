# subtree

A storage engine for a made-up tree of folders and files, with a command that drives it. It moves a
subtree of any size in one step, refuses cycles and duplicate names, and survives being killed.

Build it with `stet build -o tmp/subtree`, and put tmp/ on your PATH. `demo` below is the folder
that holds the store.

    $ subtree demo init
    $ subtree demo mkdir /src
    @1
    $ printf '%s\n' 'mkdir /src/lib' "create '/src/lib/read me'" 'mkdir /old' | subtree demo batch
    @2
    @3
    @4
    $ subtree demo move /src /src/lib
    subtree: a folder can't be moved inside itself
    $ subtree demo move /src /old --as v1
    $ subtree demo find @3
    @3	file	/old/v1/lib/read me

| `subtree STORE …` | What it does |
|-|-|
| `init` | Makes an empty store, in a new or empty folder |
| `mkdir PATH`, `create PATH` | Adds a folder or a file, and prints its id |
| `find ENTRY` | Prints the entry's id, kind and path, with tabs between them |
| `list [-r] FOLDER` | Prints the same for what's in the folder, or with `-r` all that's beneath it |
| `search FOLDER NAME` | Prints the same for each entry beneath the folder that has the name |
| `rename ENTRY NAME` | Gives the entry another name in its folder |
| `move ENTRY FOLDER [--as NAME]` | Moves the entry, and all beneath it, into the folder |
| `delete [-r] ENTRY` | Deletes a file or an empty folder, or with `-r` a whole subtree |
| `batch` | Makes the changes on standard input, all or nothing. Each is a line, quoted as in a shell |
| `check` | Reads the whole store, and reports any damage |
| `compact` | Reclaims unused space now. That also happens by itself |

Refer to an entry by its path (`/a/b`), by its id (`@7`), or by a path from an id (`@7/b`).

Exit code 0 confirms that a change is on the disk. 1 is a refusal and 2 a bad command line, and
neither changes anything. 3 is a damaged store or a failed read or write, and 101 is output that
couldn't be written. After those two, or a kill, a change is either wholly made or not made at all.

## How it works
Each entry's record has its parent's id and its own name, and an index maps a parent and a name to
a child (src/records.stet). A move rewrites one record and its index key, whatever is beneath it.

Both are kept in a copy-on-write B+ tree with checksummed nodes (src/btree.stet). A change appends
new nodes to `data.N`, syncs them, and commits by renaming a new `head` file into place
(src/store.stet). Recovery just discards what the head doesn't point to, and the next writer does
it. Once over half of the data file, and over 256 KB, is garbage, the change that finds this also
copies the live nodes to `data.N+1`. Writers take turns, and readers see a snapshot without waiting.

On one machine, a million entries took 75 MB. Loading them took 2 s and 370 MB of memory, since a
batch is held in memory until it commits. A move took under 10 ms, and a compaction 0.14 s.

## What's proved, and what's tested
Proved of the rule that decides a move or a rename, for any tree (src/move_laws.stet):
- It refuses just when the folder is the entry or is beneath it, or another entry there has the name.
- After a move that it allows, all that was beneath the entry is at its new path, nothing is at the
  old one (unless they're the same), and every other entry is where it was. So there's no cycle.
- Siblings' names stay unique.

These assume that the ancestors and the name's occupant were looked up correctly, and that records
read back as they were written. That, and the B+ tree, are only tested.

Proved of the code around the rule:
- A move writes no record unless the rule allowed it, and then only the moved entry's, with the same
  id and kind.
- A commit syncs its new nodes before it saves the head, and only succeeds once that's saved.

Only tested:
- Creating, deleting, listing and ids, against a model that stores whole paths.
- That a change is all or nothing, and stays once it's confirmed: with simulated kills, power cuts
  and disk failures, also during recovery and compaction, and with real kills (test/kill.py).
- Commands that run at the same time, and trees that are large, wide or deep (test/large.sh).

Checked at run time: the checksum of the head, and of each node as it's read.
