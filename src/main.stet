// The command line: subtree STORE COMMAND ...
import cli
import io
import system
import ./entries { Address, Id, Kind, Name }
import ./nodes { Damaged }
import ./records
import ./store
import ./tree
import ./walk { Walk }

// Keeps a tree of folders and files in the folder STORE. Refer to an entry by its path (/a/b), by
// its id (@7) or by a path from an id (@7/b).
data Options { store: cli.File, command: Command }

type Command =
  | init  // make an empty store
  | mkdir(path: Address)  // add a folder, and print its id
  | create(path: Address)  // add a file, and print its id
  | find(entry: Address)  // print an entry's id, kind and path
  | list(folder: Address, Listing)  // print the entries in a folder, as find does
  | search(folder: Address, name: Name)  // print every entry beneath a folder that has this name
  | rename(entry: Address, name: Name)  // give an entry another name in its folder
  | move(entry: Address, folder: Address, Moving)  // move an entry and all beneath it into a folder
  | delete(entry: Address, Deleting)  // delete a file or an empty folder

data Listing {
  recursive: Bool,  // print everything beneath the folder
}

data Moving {
  name: Name?,  // rename the entry in the same step
}

data Deleting {
  recursive: Bool,  // delete everything beneath the folder too
}

Options is cli.Cli { store as "STORE", command as "COMMAND" }
Listing is cli.Cli { recursive as "-r --recursive" }
Moving is cli.Cli { name as "--as NAME" }
Deleting is cli.Cli { recursive as "-r --recursive" }

const exit_refused: u8 = 1
const exit_failed: u8 = 3

fn create(store_path: Path, path: Address, kind: Kind) {
  id = store.change(store_path, (edit db) => tree.create(edit db, path, kind))
  Console.print("@{id}")
}

fn print_entry(id: Id, kind: Kind, path: Str) { Console.print("@{id}\t{kind.name}\t{path}") }

fn find(store_path: Path, address: Address) {
  var db = store.snapshot(store_path)
  target = tree.resolve(edit db, address)
  print_entry(target.id, target.kind, tree.path_of(edit db, target.id))
}

fn list_children(store_path: Path, address: Address) {
  var db = store.snapshot(store_path)
  folder = tree.resolve_folder(edit db, address)
  prefix = tree.path_of(edit db, folder).trim_suffix("/")
  for entry in records.children(edit db, folder) {
    print_entry(entry.id, entry.kind, "{prefix}/{entry.name}")
  }
}

fn list_subtree(store_path: Path, address: Address, only_name: Name?) {
  var db = store.snapshot(store_path)
  folder = tree.resolve_folder(edit db, address)
  prefix = tree.path_of(edit db, folder).trim_suffix("/")
  var walk = Walk(edit db, folder)
  while walk.next(edit db) is some(entry) {
    if only_name is none or only_name == entry.name {
      print_entry(entry.id, entry.kind, "{prefix}{walk.path}")
    }
  }
}

fn run(store_path: Path, command: Command) {
  match command {
    :init => store.create(store_path)
    :mkdir(path) => create(store_path, path, :folder)
    :create(path) => create(store_path, path, :file)
    :find(entry) => find(store_path, entry)
    :list(folder, listing) if listing.recursive => list_subtree(store_path, folder, none)
    :list(folder, _) => list_children(store_path, folder)
    :search(folder, name) => list_subtree(store_path, folder, name)
    :rename(entry, name) => store.change(store_path, (edit db) => tree.rename(edit db, entry, name))
    :move(entry, folder, moving) => {
      store.change(store_path, (edit db) => tree.move(edit db, entry, folder, moving.name))
    }
    :delete(entry, deleting) => {
      store.change(store_path, (edit db) => tree.delete(edit db, entry, deleting.recursive))
    }
  }
}

fn report(exit_code: u8, message: Str) -> u8 {
  io.report(exit_code, "subtree: {system.unquoted_line(message)}")
}

fn main() -> u8 {
  options = cli.read<Options>("subtree") catch e { return cli.report(e) }
  run(options.store.path(), options.command) catch e {
    return match e {
      tree.Refusal(refusal) => report(exit_refused, refusal.message())
      store.Problem(problem) => report(exit_refused, "{options.store.text()}: {problem.message}")
      Damaged(damage) => report(exit_failed, "the store is damaged: {damage.reason}")
      io.Error(error) => report(exit_failed, "{error}")
    }
  }

  0
}
