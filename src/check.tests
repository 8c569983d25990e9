import io
import random
import system { FakeDisk }
import ./entries { Name }
import ./store
import ./test_files { with_bit_flipped }

with Fs, Disk, FileInfo, FileControl = FakeDisk.new()

const outer = Entry { id: 1, kind: :folder, parent: root, name: "outer" }
const inner = Entry { id: 2, kind: :folder, parent: 1, name: "inner" }

fn checked(written: [Entry]) -> Int {
  file = io.open_to_write("data")
  var db = BTree(file, none)
  for _ in 0..2 { _ = records.allocate_id(edit db) }
  for entry in written { records.add(edit db, entry) }
  check(edit db)
}

test "a sound tree passes" { expect checked([]) == 0 and checked([outer, inner]) == 2 }

test "a cycle, an orphan, a file's child or a shared name is found" {
  written: List<Entry> = each(
    [Entry { ..outer, parent: 2 }, inner],
    [inner],
    [Entry { ..outer, kind: :file }, inner],
    [outer, Entry { ..outer, id: 2 }],
  )
  expect checked(written) fails Damaged { reason: "some entries can't be reached from the root" }
}

test "an old path that was left in the index is found" {
  expect checked([outer, Entry { ..outer, name: "renamed" }]) fails Damaged {
    reason: "the index and the record of @1 disagree",
  }
}

test "an id that could be given out again is found" {
  expect checked([Entry { ..outer, id: 3 }]) fails Damaged { reason: "@3 was never given out" }
}

fn check_store() -> Int {
  snapshot = store.snapshot("store")
  check_forest(snapshot.trees())
}

// Long names put each record and each key of the index in a leaf with few others.
fn long_name(number: Int) -> Name { "{number}{"-".repeat(1100)}" }

// Makes a sound tree of 30 entries, with a checkpoint named sound, and returns the entries.
fn create_sound(edit rng: random.Rng, has_bulk: Bool) -> List<Entry> {
  var written = List<Entry>(), folders: List<Id> = [root]
  store.create("store")
  store.change_today(
    "store",
    (edit db) => for _ in 0..30 {
      id = records.allocate_id(edit db)
      kind: entries.Kind = if rng.below(2) == 0 { :folder } else { :file }
      entry = Entry { id, kind, parent: folders[rng.below(folders.size)], name: long_name(id) }
      if kind is :folder { folders.push(id) }
      records.add(edit db, entry)
      written.push(entry)
    },
  )

  if has_bulk { add_bulk() }
  store.keep("sound")
  written
}

// Adds so many files that a few changes leave nearly all of the tree's leaves as they were.
fn add_bulk() {
  store.change_today(
    "store",
    (edit db) => for _ in 0..200 {
      id = records.allocate_id(edit db)
      records.add(edit db, Entry { id, kind: :file, parent: root, name: long_name(id) })
    },
  )
}

// Writes to the records and the index without the rules, so the result may or may not be a tree.
fn meddle(edit db: BTree, entry: Entry, edit rng: random.Rng) {
  other = Id(rng.below(33))
  changed = match rng.below(4) {
    0 => Entry { ..entry, id: other }
    1 => Entry { ..entry, kind: if entry.kind is :file { :folder } else { :file } }
    2 => Entry { ..entry, parent: other }
    else => Entry { ..entry, name: long_name(other) }
  }

  if rng.below(2) == 0 { records.remove(edit db, entry) }
  match rng.below(4) {
    0 => {}
    1 => records.remove(edit db, changed)
    else => records.add(edit db, changed)
  }
}

fn passes(work: fn() -> Int fails store.Problem | Damaged | io.Error) -> Bool {
  _ = work() catch Damaged(_) { return false }
  true
}

test "a checkpoint passes just if its tree would pass as today's" (seed: u32, has_bulk: Bool) {
  var rng = random.new(seed)
  written = create_sound(edit rng, has_bulk)
  for _ in 0..10 {
    store.change_today(
      "store",
      (edit db) => for _ in 0..=rng.below(2) {
        meddle(edit db, written[rng.below(written.size)], edit rng)
      },
    )

    snapshot = store.snapshot("store")
    var db = snapshot.tree()
    is_sound = passes(() => check(edit db))
    store.keep("meddled")
    store.restore("sound")
    expect passes(check_store) == is_sound
    store.forget("meddled")
  }
}

test "a checkpoint that has given out an id which today's tree could give again is found" {
  store.create("store")
  store.change_today("store", (edit db) => _ = records.allocate_id(edit db))
  store.keep("ahead")
  store.change_today("store", (edit db) => db.switch_to(none))
  expect check_store() fails Damaged { reason: "in checkpoint ahead, the next id is out of order" }
}

test "damage to any node of the catalog, a checkpoint or today's tree is found" {
  var rng = random.new(1)
  written = create_sound(edit rng, false)
  for entry in written.reversed().first_items(3) {
    store.change_today("store", (edit db) => records.remove(edit db, entry))
    store.keep(entry.name)
  }

  store.compact("store")  // Every byte of the file is now in use.
  expect check_store() == 27
  intact = io.read("store/data.2")
  for at in 0..intact.size by 499 {
    io.save("store/data.2", with_bit_flipped(intact, at))
    expect check_store() fails Damaged { .. }
    expect store.compact("store") fails Damaged { .. }
  }
}

test "a cycle that only a checkpoint has is found" {
  store.create("store")
  store.change_today(
    "store",
    (edit db) => for entry in [outer, inner] {
      _ = records.allocate_id(edit db)
      records.add(edit db, entry)
    },
  )

  if each(false, true) { add_bulk() }
  store.keep("sound")
  store.change_today("store", (edit db) => {
    records.remove(edit db, outer)
    records.add(edit db, Entry { ..outer, parent: each(1, 2) })
  })

  store.keep("looped")
  store.restore("sound")
  expect check_store() fails Damaged {
    reason: "in checkpoint looped, some entries can't be reached from the root",
  }
}

test "a key that's no record and no part of the index is found in a checkpoint" {
  var rng = random.new(1)
  _ = create_sound(edit rng, each(false, true))
  store.change_today("store", (edit db) => db.put(each("", "d", "next", "x12345678name"), "?"))
  store.keep("stray")
  store.restore("sound")
  expect check_store() fails Damaged { .. }
}

test "damage is found in each node that a checkpoint doesn't share with the one before" {
  var rng = random.new(1)
  written = create_sound(edit rng, true)
  start = io.read("store/data.1").size.round_up(4096)  // Each change starts on a new block.
  store.change_today("store", (edit db) => records.remove(edit db, written[29]))
  end = io.read("store/data.1").size
  store.keep("alike")
  store.restore("sound")
  expect check_store() == 230 and start < end

  intact = io.read("store/data.1")
  for at in start..end by 499 {
    io.save("store/data.1", with_bit_flipped(intact, at))
    expect check_store() fails Damaged { .. }
  }
}
