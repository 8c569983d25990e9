// The command line: subtree STORE COMMAND ...
import cli
import file_details
import io
import system
import ./batch
import ./btree { BTree }
import ./check
import ./commands { Command }
import ./diff
import ./entries { Address, Id, Kind, Name }
import ./forest { Forest }
import ./nodes { Damaged }
import ./records
import ./store
import ./tree
import ./walk { Walk }

// Keeps a tree of folders and files in the folder STORE. Refer to an entry by its path (/a/b), by
// its id (@7) or by a path from an id (@7/b).
data Options { store: cli.File, command: Command }

Options is cli.Cli { store as "STORE", command as "COMMAND" }

// There's no way to change the tree or the files but through the functions that have the proofs.
claim never uses BTree.put except [commands.apply, Forest.save, records.retire_ids, tree.put_back]
claim never uses BTree.remove except [commands.apply, Forest.forget]
claim never uses records.retire_ids except [Forest.restore]
claim never uses tree.put_back except [Forest.undelete]
claim never uses Forest.save except [Forest.keep, Forest.write_all]
claim never uses BTree.switch_to except [Forest.restore, check_store]
claim never uses BTree.new except [Forest.new, Forest.open, Forest.write_all, store.Snapshot.tree]

claim never uses files except [
  files.read,
  store.create,
  store.open_to_edit,
  store.change,
  store.compact,
]

// Only `remove_data` removes a file, only `recover` cuts one, and only `save_head` replaces one.
claim never uses files except [
  files.read,
  io.Folder.open_to_edit,
  io.Folder.open_or_create,
  io.Folder.lock,
  io.Folder.open_to_write,
  io.Folder.create_new,
  io.Folder.sync,
  io.File.write_at,
  io.File.sync,
  store.recover,
  store.remove_data,
  store.save_head,
]

// A file that another store may have is never written to or cut.
claim before io.File.write_at(file, _, _) { store.is_unshared(file) }
claim before io.File.resize(file, _) { store.is_unshared(file) }

// The store's path is only used to open its folder, since by the next call it may lead to another.
claim never uses files except [
  io.Folder.open_to_read,
  io.Folder.open_to_edit,
  io.Folder.open_or_create,
  io.Folder.lock,
  io.Folder.list,
  io.Folder.exists,
  io.Folder.read,
  io.Folder.save,
  io.Folder.remove,
  io.Folder.open,
  io.Folder.open_to_write,
  io.Folder.create_new,
  io.Folder.sync,
  file_details.metadata_of,
  io.File.size,
  io.File.read_exact,
  io.File.write_at,
  io.File.resize,
  io.File.sync,
]

const exit_refused: u8 = 1
const exit_failed: u8 = 3

// Ids are only printed once their entries have been committed.
fn make_change(store_path: Path, command: Command) {
  claim before store.commit(_, _, _, _) { commands.apply returned _ }
  claim before Console.print(_) { store.change returned _ }
  claim if succeeds { store.change returned _ }

  folder = store.open_to_edit(store_path)
  created = store.change(folder, (edit trees) => commands.apply(edit trees.today, command))
  if created is some(id) { Console.print("@{id}") }
}

fn run_batch(store_path: Path, require_end: Bool) {
  claim before store.commit(_, _, _, _) { batch.apply returned _ }
  claim before Console.print(_) { store.change returned _ }
  claim if succeeds { store.change returned _ }
  claim store.change.calls.size <= 1
  claim before batch.apply(_, given, is_end_required) {
    last io.read_stdin returned input and given == input and is_end_required == require_end
  }

  folder = store.open_to_edit(store_path)
  script = io.read_stdin()
  created = store.change(folder, (edit trees) => batch.apply(edit trees.today, script, require_end))
  for id in created { Console.print("@{id}") }
}

// The path is looked up under the lock, since the next change may move the entry.
fn undelete(store_path: Path, name: Name, address: Address) {
  claim before store.commit(_, _, _, _) { Forest.undelete returned _ }
  claim before Console.print(_) { store.change returned _ }
  claim if succeeds { store.change returned _ }

  (entry, path) = store.change(store.open_to_edit(store_path), (edit trees) => {
    top = trees.undelete(name, address)
    (top, tree.path_of(edit trees.today, top.id))
  })

  print_entry(entry.id, entry.kind, path)
}

fn make_checkpoint(store_path: Path, name: Name) {
  store.change(store.open_to_edit(store_path), (edit trees) => trees.keep(name))
}

// A command stops at any damaged node that it reads, and `check`, `compact` and a change to a
// shared store read them all. But `restore` and `forget` are the ways out of a damaged checkpoint,
// so they go on past damage that only other checkpoints have. Those stay damaged.
fn change_past_damage<E>(store_path: Path, apply: fn(edit Forest) fails E) {
  store.change(store.open_to_edit(store_path), apply, on_checkpoint_damage: :go_on)
}

fn list_checkpoints(store_path: Path) {
  snapshot = store.snapshot(store_path)
  var trees = snapshot.trees()
  for checkpoint in trees.checkpoints() { Console.print(checkpoint.name) }
}

fn print_entry(id: Id, kind: Kind, path: Str) { Console.print("@{id}\t{kind.name}\t{path}") }

fn find(store_path: Path, address: Address, at: Name?) {
  snapshot = store.snapshot(store_path)
  var db = snapshot.tree(at)
  target = tree.resolve(edit db, address)
  print_entry(target.id, target.kind, tree.path_of(edit db, target.id))
}

fn list_children(store_path: Path, address: Address, at: Name?) {
  snapshot = store.snapshot(store_path)
  var db = snapshot.tree(at)
  folder = tree.resolve_folder(edit db, address)
  prefix = tree.path_of(edit db, folder).trim_suffix("/")
  for entry in records.children(edit db, folder) {
    print_entry(entry.id, entry.kind, "{prefix}/{entry.name}")
  }
}

fn list_subtree(store_path: Path, address: Address, only_name: Name?, at: Name?) {
  snapshot = store.snapshot(store_path)
  var db = snapshot.tree(at)
  folder = tree.resolve_folder(edit db, address)
  prefix = tree.path_of(edit db, folder).trim_suffix("/")
  var walk = Walk(edit db, folder)
  while walk.next(edit db) is some(entry) {
    if only_name is none or only_name == entry.name {
      print_entry(entry.id, entry.kind, "{prefix}{walk.path}")
    }
  }
}

fn print_differences(store_path: Path, name: Name, other: Name?) {
  snapshot = store.snapshot(store_path)
  var before = snapshot.tree(name), after = snapshot.tree(other)
  diff.describe(edit before, edit after, line => Console.print(line))
}

fn check_store(store_path: Path) {
  claim never uses files except [files.read]

  snapshot = store.snapshot(store_path)
  count = check.check_forest(snapshot.trees())
  Console.print("ok: {count.with_noun("entry", "entries")}")
}

spec fn has_opened_store() -> Bool {
  io.Folder.open_to_read returned _
    or io.Folder.open_to_edit returned _
    or io.Folder.open_or_create returned _
}

fn run(store_path: Path, command: Command) {
  // By the end of a wait, the path may lead to another store. So it's followed once, before any.
  claim if command is not :init {  // `store.create` has its own count.
    io.Folder.open_to_read.calls.size + io.Folder.open_to_edit.calls.size <= 1
  }

  claim before Stdin.read(_) { has_opened_store() }
  claim before io.Folder.lock(_, _, _) { has_opened_store() }

  // A slow pipe doesn't hold up other writers.
  claim before Stdin.read(_) { io.Folder.lock never called }

  match command {
    :init => store.create(store_path)
    :find(entry, viewing) => find(store_path, entry, viewing.at)
    :list(folder, listing) if listing.recursive =>
      list_subtree(store_path, folder, none, listing.at)
    :list(folder, listing) => list_children(store_path, folder, listing.at)
    :search(folder, name, viewing) => list_subtree(store_path, folder, name, viewing.at)
    :mkdir(_) | :create(_) | :rename(_, _) | :move(_, _, _) | :delete(_, _) => {
      make_change(store_path, command)
    }
    :batch(batching) => run_batch(store_path, batching.require_end)
    :checkpoint(name) => make_checkpoint(store_path, name)
    :checkpoints => list_checkpoints(store_path)
    :diff(name, other) => print_differences(store_path, name, other)
    :restore(name) => change_past_damage(store_path, (edit trees) => trees.restore(name))
    :undelete(name, entry) => undelete(store_path, name, entry)
    :forget(name) => change_past_damage(store_path, (edit trees) => trees.forget(name))
    :check => check_store(store_path)
    :compact => store.compact(store_path)
  }
}

fn report(exit_code: u8, message: Str) -> u8 {
  io.report(exit_code, "subtree: {system.unquoted_line(message)}")
}

fn main() -> u8 {
  options = cli.read<Options>("subtree") catch e { return cli.report(e) }
  run(options.store.path(), options.command) catch e {
    return match e {
      tree.Refusal(refusal) => report(exit_refused, refusal.message())
      forest.Refusal(refusal) => report(exit_refused, refusal.message())
      batch.BadLine(line) => report(exit_refused, "line {line.number}: {line.reason}")
      batch.Incomplete(_) =>
        report(exit_refused, "the script is incomplete: it has no whole end line")
      store.Problem(problem) => report(exit_refused, "{options.store.text()}: {problem.message}")
      Damaged(damage) => report(exit_failed, "the store is damaged: {damage.reason}")
      io.Error(error) => report(exit_failed, "{error}")
    }
  }

  0
}
