// The commands, which have the same form on the command line and on a line of a batch.
import cli
import ./btree { BTree, Contents }
import ./entries { Address, Id, Name }
import ./records { lists_truly, tables }
import ./tree
import ./tree_laws { is_given, is_safe_change, starts_sound }

pub type Command =
  | init                            // make an empty store
  | mkdir(path: Address)            // add a folder, and print its id
  | create(path: Address)           // add a file, and print its id
  | find(entry: Address, Viewing)   // print an entry's id, kind and path
  | list(folder: Address, Listing)  // print the entries in a folder, as find does
  // print every entry beneath a folder that has this name
  | search(folder: Address, name: Name, Viewing)
  | rename(entry: Address, name: Name)  // give an entry another name in its folder
  | move(entry: Address, folder: Address, Moving)  // move an entry and all beneath it into a folder
  | delete(entry: Address, Deleting)  // delete a file or an empty folder
  | batch(Batching)  // make the changes on standard input, one to a line, all or nothing
  | checkpoint(name: Name)  // keep today's tree under this name
  | checkpoints  // print the checkpoints' names, oldest first
  | diff(name: Name, other: Name?)  // print what differs from a checkpoint to today, or to another
  | restore(name: Name)  // make today's tree what this checkpoint has
  // bring back an entry that this checkpoint has, with what was beneath it
  | undelete(name: Name, entry: Address)
  | forget(name: Name)  // remove this checkpoint
  | check               // read the whole store, and report any damage
  | compact             // reclaim unused space now, without waiting for that to happen by itself

pub data Viewing {
  at: Name?,  // look in this checkpoint, and not in today's tree
}

pub data Listing {
  recursive: Bool,  // print everything beneath the folder
  at: Name?,        // look in this checkpoint, and not in today's tree
}

pub data Moving {
  name: Name?,  // rename the entry in the same step
}

pub data Deleting {
  recursive: Bool,  // delete everything beneath the folder too
}

pub data Batching {
  require_end: Bool,  // refuse a script that doesn't close with the line `end`
}

pub Command is cli.Cli
Viewing is cli.Cli { at as "--at NAME" }
Listing is cli.Cli { recursive as "-r --recursive", at as "--at NAME" }
Moving is cli.Cli { name as "--as NAME" }
Deleting is cli.Cli { recursive as "-r --recursive" }
Batching is cli.Cli { require_end as "--require-end" }

// Makes a command's change to the tree, and returns the id of the entry that it created, if any.
pub fn apply(edit db: BTree, command: Command) -> Id? {
  claim if fails tree.Refusal(_) { db.writes == old db.writes }
  claim every saved: Contents {
    before = tables(old db, saved)
    after = tables(db, saved)
    if succeeds and starts_sound(old db, saved) and lists_truly(saved) {
      is_safe_change(before, after)
        and (if result is some(id) { not is_given(before, id) and is_given(after, id) })
    }
  }

  match command {
    :mkdir(path) => return tree.create(edit db, path, :folder)
    :create(path) => return tree.create(edit db, path, :file)
    :rename(entry, name) => tree.rename(edit db, entry, name)
    :move(entry, folder, moving) => tree.move(edit db, entry, folder, moving.name)
    :delete(entry, deleting) => tree.delete(edit db, entry, deleting.recursive)
    else => panic("only a change is applied")
  }

  none
}

// Whether it's one of the changes that `apply` makes, which are all that a batch takes.
pub fn Command.is_change(self) -> Bool {
  self is :mkdir(_) | :create(_) | :rename(_, _) | :move(_, _, _) | :delete(_, _)
}
