// The command line: subtree STORE COMMAND ...
import cli
import io
import system
import ./entries { Address, Id, Kind }
import ./nodes { Damaged }
import ./store
import ./tree

// Keeps a tree of folders and files in the folder STORE. Refer to an entry by its path (/a/b), by
// its id (@7) or by a path from an id (@7/b).
data Options { store: cli.File, command: Command }

type Command =
  | init                   // make an empty store
  | mkdir(path: Address)   // add a folder, and print its id
  | create(path: Address)  // add a file, and print its id
  | find(entry: Address)   // print an entry's id, kind and path

Options is cli.Cli { store as "STORE", command as "COMMAND" }

const exit_refused: u8 = 1
const exit_failed: u8 = 3

fn create(folder: Path, path: Address, kind: Kind) {
  id = store.change(folder, (edit db) => tree.create(edit db, path, kind))
  Console.print("@{id}")
}

fn print_entry(id: Id, kind: Kind, path: Str) { Console.print("@{id}\t{kind.name}\t{path}") }

fn find(folder: Path, address: Address) {
  var db = store.snapshot(folder)
  target = tree.resolve(edit db, address)
  print_entry(target.id, target.kind, tree.path_of(edit db, target.id))
}

fn run(folder: Path, command: Command) {
  match command {
    :init => store.create(folder)
    :mkdir(path) => create(folder, path, :folder)
    :create(path) => create(folder, path, :file)
    :find(entry) => find(folder, entry)
  }
}

fn report(exit_code: u8, message: Str) -> u8 {
  io.report(exit_code, "subtree: {system.unquoted_line(message)}")
}

fn main() -> u8 {
  options = cli.read<Options>("subtree") catch e { return cli.report(e) }
  run(options.store.path(), options.command) catch e {
    return match e {
      tree.Refusal(refusal) => report(exit_refused, refusal.message())
      store.Problem(problem) => report(exit_refused, "{options.store.text()}: {problem.message}")
      Damaged(damage) => report(exit_failed, "the store is damaged: {damage.reason}")
      io.Error(error) => report(exit_failed, "{error}")
    }
  }

  0
}
