// Compares the tree with a model that stores every entry's whole path, and rewrites them in a move.
import io
import random
import system { FakeDisk }
import ./check
import ./store

with Fs, Disk, FileInfo, FileControl = FakeDisk.new()

type Names = List<Name>
type Model { entries: Map<Names, Target> = Map.of_pairs([([], root_target)]), last_id: Id = 0 }

const root_target = Target { id: 0, kind: :folder }

// A number picks one of the model's paths. With few names, steps often collide.
type Word = a | ab | long
type Step = create(u8, Word, Kind) | move(u8, u8, Word?) | rename(u8, Word) | delete(u8, Bool)

// The long name makes the B-tree split and merge its nodes.
fn Word.spelled(self) -> Name {
  if self is :long { "x".repeat(900) } else { @name }
}

fn Model.pick(self, choice: u8) -> Names { @entries.key_at(Int(choice) % @entries.size) }

fn Model.is_folder(self, path: Names) -> Bool { @entries.get(path)?.kind == :folder }

fn is_within(path: Names, top: Names) -> Bool { path.first_items(top.size) == top }

// Each of these returns whether the step is allowed.
fn Model.create(edit self, folder: Names, name: Name, kind: Kind) -> Bool {
  if not @is_folder(folder) or @entries.has(folder + [name]) { return false }
  @last_id += 1
  @entries[folder + [name]] = Target { id: @last_id, kind }
  true
}

fn Model.move(edit self, from: Names, folder: Names, name: Name?) -> Bool {
  old_name = from.last() else return false
  to = folder + [name else old_name]
  if not @is_folder(folder) or is_within(folder, from) { return false }
  if to != from and @entries.has(to) { return false }

  @entries = Map.of_pairs(@entries.map((path, target) => {
    (if is_within(path, from) { to + path[from.size..] } else { copy path }, target)
  }))

  true
}

fn Model.delete(edit self, top: Names, is_recursive: Bool) -> Bool {
  count = @entries.count((path, _) => is_within(path, top))
  if top.is_empty() or (count > 1 and not is_recursive) { return false }
  @entries.retain((path, _) => not is_within(path, top))
  true
}

// A refusal is caught inside the change, so anything that it left behind would be committed.
fn is_accepted(apply: fn(edit BTree) fails Refusal | Damaged | io.Error) -> Bool {
  store.change_today("store", (edit db) => {
    apply(edit db) catch Refusal(_) { return false }
    true
  })
}

fn take_step(edit model: Model, step: Step) {
  match step {
    :create(choice, word, kind) => {
      folder = model.pick(choice)
      address = Address { names: folder + [word.spelled()] }
      expect is_accepted((edit db) => _ = create(edit db, address, kind))
        == model.create(folder, word.spelled(), kind)
    }
    :move(source, destination, word) => {
      (from, folder) = (model.pick(source), model.pick(destination))
      name = word.map(given => given.spelled())
      by_id = Address { start: model.entries[from].id }
      expect is_accepted((edit db) => move(edit db, by_id, Address { names: folder }, name))
        == model.move(from, folder, name)
    }
    :rename(choice, word) => {
      from = model.pick(choice)
      expect is_accepted((edit db) => rename(edit db, Address { names: from }, word.spelled()))
        == (not from.is_empty() and model.move(from, copy from[..from.size - 1], word.spelled()))
    }
    :delete(choice, is_recursive) => {
      top = model.pick(choice)
      expect is_accepted((edit db) => delete(edit db, Address { names: top }, is_recursive))
        == model.delete(top, is_recursive)
    }
  }
}

fn expect_agreement(model: Model) {
  snapshot = store.snapshot("store")
  var db = snapshot.tree()
  expect check.check(edit db) == model.entries.size - 1
  for path, target in model.entries {
    expect resolve(edit db, Address { names: path }) == target
    expect path_of(edit db, target.id) == "/" + path.join("/")
  }

  for id in 0..=model.last_id {
    if not model.entries.any((_, target) => target.id == id) {
      expect resolve(edit db, Address { start: id }) fails Refusal.missing(_)
    }
  }

  var walk = Walk(edit db, root), walked = List<Text>()
  while walk.next(edit db) is not none { walked.push(walk.path) }
  expect walked == model.entries.keys().sorted()[1..].map(path => "/" + path.join("/"))
}

test "the tree agrees with the model" (steps: List<Step>) {
  store.create("store")
  var model = Model {}
  for step in steps {
    take_step(edit model, step)
    expect_agreement(model)
  }
}

test "a tree that grows large agrees with the model" {
  store.create("store")
  var model = Model {}, rng = random.new(each(1, 2, 3))
  for round in 1..=300 {
    (first, second) = (u8(rng.below(256)), u8(rng.below(256)))
    word = Word.all[rng.below(3)]
    take_step(edit model, match rng.below(20) {
      0 => :delete(first, second < 128)
      1..=2 => :rename(first, word)
      3..=8 => :move(first, second, word)
      else => :create(first, word, if second < 200 { :folder } else { :file })
    })

    if round % 50 == 0 { expect_agreement(model) }
  }
}

// A store with these entries, written as they are. Its checksums are right even if they're no tree.
fn store_with(written: [Entry]) -> store.Snapshot {
  store.create("store")
  store.change_today(
    "store",
    (edit db) => for entry in written {
      _ = records.allocate_id(edit db)
      records.add(edit db, entry)
    },
  )

  store.snapshot("store")
}

fn folder_in(parent: Id, id: Id) -> Entry { Entry { id, kind: :folder, parent, name: "d{id}" } }

test "records that form a loop are reported, and nothing is moved into them" {
  size = each(1, 2, 5)
  in_loop = List.filled_by(size, index => folder_in((index + 1) % size + 1, index + 1))
  snapshot = store_with(in_loop + [folder_in(root, size + 1)])
  var db = snapshot.tree()

  expect path_of(edit db, 1) fails Damaged(damage) and damage.reason.ends_with("is inside itself")
  expect move(edit db, Address { start: size + 1 }, Address { start: 1 }, none) fails Damaged { .. }
}

test "a chain that has every id given so far isn't taken for a loop" {
  snapshot = store_with([folder_in(root, 1), folder_in(1, 2), folder_in(2, 3)])
  var db = snapshot.tree()
  expect path_of(edit db, 3) == "/d1/d2/d3"
}

test "a parent that has no record is reported" {
  snapshot = store_with([folder_in(7, 1)])
  var db = snapshot.tree()
  expect path_of(edit db, 1) fails Damaged { reason: "@7 has no record" }
}

test "a walk reports an index that leads back to a folder that it's in" {
  snapshot = store_with([folder_in(root, 1), folder_in(1, 2), folder_in(2, 1)])
  var db = snapshot.tree()
  var walk = Walk(edit db, root)
  for id in [1, 2] { expect walk.next(edit db)?.id == id }
  expect walk.next(edit db) fails Damaged { reason: "the index leads to @1 more than once" }
}
