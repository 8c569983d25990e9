import codec
import file_details
import random
import system { FakeDisk }
import ./test_files { flip_bit, flip_bit_in, link_copy, with_bit_flipped }

with Fs, Disk, FileInfo, FileControl = FakeDisk.new()

// ---- Helpers that several subjects share, and other modules' tests too

data Refused {}

type Pairs = List<(List<u8>, List<u8>)>

pub fn change_today<R: Owned, E>(store: Path, apply: fn(edit BTree) -> R fails E) -> R {
  change(open_to_edit(store), (edit trees) => apply(edit trees.today))
}

pub fn keep(name: Name, store: Path = "store") {
  change(open_to_edit(store), (edit trees) => trees.keep(name))
}

pub fn restore(name: Name, store: Path = "store") {
  change(open_to_edit(store), (edit trees) => trees.restore(name), on_checkpoint_damage: :go_on)
}

pub fn forget(name: Name, store: Path = "store") {
  change(open_to_edit(store), (edit trees) => trees.forget(name), on_checkpoint_damage: :go_on)
}

// Gives two keys, in different leaves, the same value in one change.
fn set_both(value: Str, store: Path = "store") {
  change_today(store, (edit tree) => for key in ["a", "z"] { tree.put(key, value) })
}

fn change_and_refuse() {
  change_today("store", (edit tree) => {
    tree.put("a", "new")
    if tree.get("a") is not none { fail Refused {} }
  })
}

fn create_filled() {
  create("store")
  change_today(
    "store",
    (edit tree) => for number in 0..8 { tree.put("m{number}", "-".repeat(1500)) },
  )
  set_both("old")
}

// The value that both keys have in a checkpoint, or today if there's no name.
fn Snapshot.both(self, at: Name? = none) -> Text? {
  var tree = @tree(at)
  value = tree.get("a")
  expect tree.get("z") == value
  (try value).utf8_lossy()
}

fn both(store: Path = "store") -> Text { snapshot(store).both() else panic("the keys are there") }

fn value_at(name: Name, store: Path = "store") -> Text? { snapshot(store).both(name) }

fn everything(at: Name? = none) -> Pairs {
  now = snapshot("store")
  var tree = now.tree(at), found = Pairs()
  tree.scan("", (key, value) => {
    found.push((copy key, copy value))
    true
  })

  found
}

fn checkpoints(store: Path = "store") -> List<forest.Checkpoint> {
  now = snapshot(store)
  var trees = now.trees()
  trees.checkpoints()
}

fn checkpoint_names(store: Path = "store") -> List<Name> { checkpoints(store).map(one => one.name) }

fn current_head() -> Head { read_head(open_to_edit("store")) }

fn data_path() -> Path { "store/{data_name(current_head().generation)}" }

fn nodes_beneath(roots: [Extent?]) -> Set<Extent> {
  var pending = roots.filter_map(root => root), found = Set<Extent>()
  file = io.open(data_path())
  reader = nodes.Reader(file)
  while pending.pop() is some(extent) {
    found.add(extent)
    for child in reader.read(extent).children {
      if child is :saved(below) { pending.push(below) }
    }
  }

  found
}

// Reads every node that the head or a checkpoint leads to, and counts each once.
fn room_needed() -> Int {
  head = current_head()
  roots = [head.root, head.checkpoints?.catalog] + checkpoints().map(one => one.root)
  nodes_beneath(roots).keys().sum(extent => extent.size)
}

// Stops `work` at each of its changes to the disk in turn. Unlike a power cut, that keeps what it
// hadn't synced, so the next run sees files that a later power cut can still take back.
fn kill_during(work: fn() fails Problem | Damaged | io.Error) {
  Fs.failing_changes = [each(0..14), 0, 0, 0, 0]  // The zeros keep it from clearing up.
  work() catch _ {}
  Fs.failing_changes = []
  Fs.kill_process()
}

// ---- Making a store, changing it and reading it back

test "a store isn't made over other files, or over one that has lost its head" {
  create_filled()
  expect create("store") fails Problem.not_empty
  io.remove("store/head")
  expect create("store") fails Problem.not_empty
  expect snapshot("store") fails Damaged { reason: "the head file is missing" }
  expect change_today("elsewhere", (edit _) => {}) fails Problem.no_store
}

test "a folder that never had a head is no store, and isn't taken for a damaged one" {
  (name, contents) = each(("data.1", ""), ("data.csv", "a,b"), ("data.", "a"), ("notes.1", "a"))
  io.make_folders("store")
  io.save("store/{name}", contents)
  expect snapshot("store") fails Problem.no_store
  expect set_both("new") fails Problem.no_store
}

test "a change that does nothing leaves the store readable" {
  create_filled()
  change_today("store", (edit _) => {})
  expect both() == "old"
}

test "a change that fails leaves the files alone" {
  create_filled()
  before = copy Fs.files
  expect change_and_refuse() fails Refused {}
  expect Fs.files == before
}

// The proofs are about one change at a time, so they rely on each starting from what the last left.
test "a tree of many levels reopens as it was committed, or as it was compacted" {
  create("store")
  var rng = random.new(each(1, 2, 3)), model = Map<List<u8>, List<u8>>()
  for round in 0..30 {
    change_today(
      "store",
      (edit tree) => for _ in 0..20 {
        key = concat(["{rng.below(150)}", "-".repeat(900)])
        if rng.below(30) < round {
          tree.remove(key)
          model.swap_remove(key)
        } else {
          tree.put(key, "{round}")
          model[key] = concat(["{round}"])
        }
      },
    )

    if rng.below(4) == 0 { compact("store") }
    expect everything() == model.map((key, value) => (copy key, copy value)).sorted()
  }
}

test "a checkpoint keeps its tree through changes and compactions, even one that was never written" {
  create("store")
  keep("empty")
  names = List.filled_by(12, number => Name("{12 - number}{"-".repeat(900)}"))
  for number, name in names {
    set_both("{number}")
    keep(name)
    if number % 5 == 0 { compact("store") }
  }

  expect checkpoint_names() == ["empty"] + names and value_at("empty") is none
  for number, name in names { expect value_at(name) == "{number}" }
  expect keep("empty") fails forest.Refusal.name_taken("empty")
  expect value_at("full") fails forest.Refusal.missing("full")
}

test "a head that was saved before there were checkpoints still reads" {
  saved = codec.from_hex(
    "6724d70b833604241fb82e021b20d59d0384ad42b89787abfcfa1b8cbc9d031b02199d031b199adca0199418"
  ) else panic("it's hex")
  expect decode_head(saved) is some(head)
    and head.generation == 2
    and head.end == 60_675_360
    and head.root is not none
    and head.checkpoints is none
}

// ---- Other runs at the same time

test "a snapshot shows earlier changes, and no later ones" {
  create_filled()
  earlier = snapshot("store")
  set_both("new")
  expect earlier.both() == "old" and both() == "new"
}

test "a change leaves alone a store that takes its store's name while it's under way" {
  create_filled()
  change_today("store", (edit tree) => {
    io.rename("store", "moved")
    create_filled()
    set_both("confirmed")
    for key in ["a", "z"] { tree.put(key, "new") }
  })

  expect both() == "confirmed" and both("moved") == "new"
}

// ---- Power cuts and kills

test "a power cut during a change, and another during recovery, leave a whole change" {
  create_filled()
  Fs.garbles_torn_writes = true
  for value in ["second", "third"] {
    before = both()
    var is_confirmed = true
    Disk.power_loss_after = each(0..10)
    set_both(value) catch _ { is_confirmed = false }
    Disk.restart(each(0..3))
    expect both() == value or (both() == before and not is_confirmed)
  }
}

test "a power cut during a compaction loses nothing, and the next change clears up" {
  create_filled()
  Disk.power_loss_after = each(0..20)
  compact("store") catch _ {}
  Disk.restart(each(0..6))
  expect both() == "old"

  set_both("new")
  expect both() == "new" and io.list_names("store").count(name => name.starts_with("data")) == 1
}

test "a power cut loses nothing, even if it follows a compaction that was killed" {
  create_filled()
  kill_during(() => compact("store"))

  Disk.power_loss_after = each(0..8)
  (if each(true, false) { compact("store") } else { set_both("old") }) catch _ {}
  Disk.restart(each(0..4))
  expect both() == "old"
}

// ---- Reclaiming space

type Label = a | b | c
type Use = fill(u8) | clear(u8) | keep(Label) | restore(Label) | forget(Label) | compact

// Fills in a run of large values, or removes them if there's no mark.
fn set_range(first: Int, count: Int, mark: Str?) {
  change_today(
    "store",
    (edit tree) => for number in first..first + count {
      key = "m{number.zero_pad(3)}"
      if mark is some(text) { tree.put(key, text.repeat(1500)) } else { tree.remove(key) }
    },
  )
}

test "space is reclaimed as changes go on, and an open snapshot outlives its file" {
  create_filled()
  earlier = snapshot("store")
  for round in 0..100 {
    set_both("{round}")
    files = io.list("store")
    expect files.size == 2 and files.sum(file => file.stat.size) < min_garbage + 20_000
  }

  expect both() == "99" and not io.exists("store/data.1")
  expect earlier.both() == "old"
}

test "a change succeeds even if there's no room to compact" {
  create_filled()
  change_today("store", (edit tree) => tree.put("m4", "-".repeat(100_000)))
  for round in 0..40 {
    Fs.free_bytes = 50_000
    set_both("{round}")
  }

  expect both() == "39" and io.list_names("store") == ["data.1", "head"]
  expect current_head().is_mostly_garbage()

  Fs.free_bytes = 1_000_000
  set_both("new")
  expect both() == "new" and io.list_names("store") == ["data.2", "head"]
}

test "checkpoints that are one change apart take little room, even after a compaction" {
  create_filled()
  set_range(0, 900, "-")
  compact("store")
  alone = current_head().end
  for number in 0..10 {
    keep("{number}")
    set_both("{number}")
  }

  compact("store")
  expect current_head().end < alone * 11 / 10 and current_head().live_size() == current_head().end
}

test "room that a checkpoint holds isn't taken for garbage, and the rest is still reclaimed" {
  create_filled()
  set_range(0, 300, "-")
  keep("full")
  set_range(0, 300, none)
  for round in 0..10 { set_both("{round}") }
  expect current_head().generation == 1

  for round in 0..100 { set_both("{round}") }
  expect current_head().generation == 2 and value_at("full") == "old"
}

test "going back and forth between checkpoints makes no garbage, but what's lost is reclaimed" {
  create_filled()
  keep("small")
  set_range(0, 200, "-")
  keep("large")
  for _ in 0..5 {
    restore("small")
    restore("large")
  }

  expect current_head().generation == 1

  set_range(200, 300, "-")
  restore("large")
  expect current_head().generation == 2 and current_head().end < 220 * 1500
}

test "room is reclaimed once the last checkpoint that needs it is forgotten" {
  create_filled()
  keep("small")
  set_range(0, 300, "-")
  for name in ["large", "twin"] { keep(name) }
  set_range(0, 300, none)
  forget("large")
  expect current_head().generation == 1

  earlier = snapshot("store")
  forget("twin")
  expect current_head().generation == 2 and current_head().end < 30_000
  expect value_at("small") == "old"

  var twin = earlier.tree("twin")
  expect twin.get("m299") is not none
}

test "room that today's tree shared with a forgotten checkpoint is reclaimed when it's freed" {
  create_filled()
  keep("small")
  set_range(0, 300, "-")
  keep("large")
  forget("large")
  set_range(0, 300, none)
  expect current_head().generation == 2 and current_head().end < 30_000
}

test "the room in use is never overstated, and is exact after a forget" (steps: List<Use>) {
  create_filled()
  for one in steps {
    var is_exact = one is :forget(_) | :compact
    match one {
      :fill(first) => set_range(first % 32, 8, "-")
      :clear(first) => set_range(first % 32, 8, none)
      :keep(label) => keep(label.name) catch forest.Refusal(_) {}
      :restore(label) => restore(label.name) catch forest.Refusal(_) {}
      :forget(label) => forget(label.name) catch forest.Refusal(_) { is_exact = false }
      :compact => compact("store")
    }

    needed = room_needed()
    expect if is_exact {
      current_head().live_size() == needed
    } else {
      current_head().live_size() <= needed
    }
  }
}

// ---- Damage

// Makes five checkpoints of a tree of many levels, which share some or all of their nodes.
fn create_with_history(edit rng: random.Rng) -> List<forest.Checkpoint> {
  create("store")
  keys = List.filled_by(30, number => "{number}{"-".repeat(900)}")
  change_today("store", (edit tree) => for key in keys { tree.put(key, "first") })
  for round in 0..5 {
    keep("{round}")
    if round == 4 or rng.below(4) > 0 {
      change_today(
        "store",
        (edit tree) => for _ in 0..3 { tree.put(keys[rng.below(30)], "{round}") },
      )
    }
  }

  if rng.below(2) == 0 { compact("store") }
  checkpoints()
}

// Flips a bit in each of a few nodes that today's tree doesn't have, and returns the names of the
// checkpoints that have any of them.
fn damage_checkpoints(kept: [forest.Checkpoint], edit rng: random.Rng) -> List<Name> {
  var chosen =
    nodes_beneath(kept.map(one => one.root)).difference(nodes_beneath([current_head().root])).keys()
  rng.shuffle(edit chosen)
  chosen.truncate(1 + rng.below(3))
  damaged = kept.filter(one => nodes_beneath([one.root]).any(extent => chosen.has(extent)))

  for extent in chosen { flip_bit(data_path(), extent.at + rng.below(extent.size)) }
  damaged.map(one => one.name)
}

test "a damaged head is reported, and isn't taken for an older one" {
  create_filled()
  intact = io.read("store/head")
  for at in 0..intact.size {
    flipped = with_bit_flipped(intact, at)
    for contents in [flipped[..], intact[..at]] {
      io.save("store/head", contents)
      expect snapshot("store") fails Damaged { .. }
    }
  }
}

test "a data file that's cut short or missing is reported" {
  create_filled()
  io.open_to_write("store/data.1").resize(100)
  expect set_both("new") fails Damaged { reason: "data.1 is cut short" }
  io.remove("store/data.1")
  expect snapshot("store") fails Damaged { reason: "data.1 is missing" }
}

test "no file is touched while the one that the head names is missing or cut short" {
  create_filled()
  compact("store")
  for spare in ["data.1", "data.3"] { io.copy_file("store/data.2", "store/{spare}") }
  if each(true, false) { io.remove("store/data.2") } else { io.save("store/data.2", "short") }

  before = copy Fs.files
  expect compact("store") fails Damaged { .. }
  expect set_both("new") fails Damaged { .. }
  expect Fs.files == before
}

test "damage to any node is reported, and a compaction doesn't give it a new checksum" {
  create_filled()
  compact("store")  // Every byte of the file is now in use.
  intact = io.read("store/data.2")
  for at in 0..intact.size by 97 {
    flipped = with_bit_flipped(intact, at)
    io.save("store/data.2", flipped)
    expect everything() fails Damaged { .. }
    expect compact("store") fails Damaged { .. }
    expect io.list_names("store") == ["data.2", "head"] and io.read("store/data.2") == flipped
  }
}

test "a change succeeds even if its compaction meets damage, which is still reported" {
  create_filled()
  change_today("store", (edit tree) => tree.put("m4", "marked".repeat(250)))
  flip_bit_in(data_path(), "marked")

  for round in 0..50 { set_both("{round}") }
  expect current_head().is_mostly_garbage() and io.list_names("store") == ["data.1", "head"]
  expect both() == "49"
  expect everything() fails Damaged { .. }
}

test "whatever damage only checkpoints have, they can be forgotten in any order" (seed: u32) {
  var rng = random.new(seed)
  kept = create_with_history(edit rng)
  today = everything()
  var left = kept.map(one => (one.name, everything(one.name)))
  damaged = damage_checkpoints(kept, edit rng)
  rng.shuffle(edit left)
  while left.pop() is some((forgotten, _)) {
    if rng.below(2) == 0 { link_copy("store", "copy{forgotten}") }
    forget(forgotten)

    expect everything() == today and checkpoint_names().size == left.size
    for (name, pairs) in left {
      if damaged.has(name) {
        expect everything(name) fails Damaged { .. }
      } else {
        expect everything(name) == pairs
      }
    }

    if left.any(((name, _)) => damaged.has(name)) {
      expect compact("store") fails Damaged { .. }
    } else {
      expect current_head().live_size() == room_needed()
    }
  }
}

test "room is reclaimed by itself once the last damaged checkpoint is forgotten" {
  var rng = random.new(each(1..=5))
  damaged = damage_checkpoints(create_with_history(edit rng), edit rng)
  generation = current_head().generation
  for value in ["-".repeat(min_garbage), "new"] { set_both(value) }
  for name in damaged {
    expect current_head().generation == generation
    forget(name)
  }

  expect current_head().generation == generation + 1 and current_head().end == room_needed()
}

test "a forget still reports a damaged branch that today's tree shares with the checkpoints" {
  var rng = random.new(1)
  _ = create_with_history(edit rng)
  keep("twin")
  branches = nodes_beneath([current_head().root]).keys().filter(one => one.subtree_size > one.size)
  flip_bit(data_path(), branches[each(0, branches.size - 1)].at)

  if each(true, false) { link_copy("store", "copy") }
  expect forget("0") fails Damaged { .. }
}

test "a shared store isn't copied with damage in today's tree, even if a checkpoint has it too" {
  create_filled()
  set_both("marked")
  for name in ["one", "two"] { keep(name) }
  flip_bit_in(data_path(), "marked")

  link_copy("store", "copy")
  expect forget("one") fails Damaged { .. }
  expect checkpoint_names() == ["one", "two"] and io.list_names("store") == ["data.1", "head"]
}

// ---- Hard-linked copies

type Action = link_copy | change | compact
type Fault = no_fault | kill(after: FaultPoint) | power_cut(after: FaultPoint, seed: u8)
type FaultPoint = Int where 0 <= it < 24
data Step { choice: u8, action: Action, fault: Fault }

// Returns whether the work was confirmed, as it has to be if there's no fault.
fn run_with(fault: Fault, work: fn() fails Problem | Damaged | io.Error) -> Bool {
  if fault is :kill(after) { Fs.failing_changes = [after, 0, 0, 0, 0] }
  if fault is :power_cut(after, _) { Disk.power_loss_after = after }

  var is_confirmed = true
  work() catch _ { is_confirmed = false }
  Fs.failing_changes = []
  Fs.kill_process()
  if fault is :power_cut(_, seed) { Disk.restart(seed) }

  expect is_confirmed or fault is not :no_fault
  is_confirmed
}

fn check_copies(steps: [Step]) {
  create_filled()
  for name in ["copy0", "copy1"] { link_copy("store", "./{name}") }
  io.remove_tree("store")

  // Each copy's values, from the last that's sure to be durable to the one that it has now.
  var histories: List<List<Text>> = [["old"], ["old"]]
  for number, step in steps {
    chosen = Int(step.choice) % histories.size
    store: Path = "copy{chosen}"
    if step.action is :link_copy {
      link_copy(store, "copy{histories.size}")
      histories.push([both(store)])
    } else {
      value = if step.action is :change { "step {number}" } else { both(store) }
      is_confirmed = run_with(step.fault, () => {
        if step.action is :change { set_both(value, store) } else { compact(store) }
      })

      if is_confirmed { histories[chosen].clear() }
      if is_confirmed or both(store) == value { histories[chosen].push(value) }
    }

    has_lost_power = step.action is not :link_copy and step.fault is :power_cut(_, _)
    for index, edit history in histories {
      found = both("copy{index}")
      if has_lost_power and history.has(found) { history = [copy found] }
      expect history.last() == found
    }
  }
}

test "whatever is done to one hard-linked copy, each has just its own changes" (steps: [Step]) {
  check_copies(steps)
}

test "a power cut may take back a copy's killed change, but not the confirmed one before it" {
  faults: List<Fault> = [:no_fault, :kill(each(0..12)), :power_cut(0, 0)]
  check_copies(faults.map(fault => Step { choice: 0, action: :change, fault }))
}

test "only the first change to a shared store copies it, and a refused one doesn't" {
  create_filled()
  link_copy("store", "copy")
  before = copy Fs.files
  expect change_and_refuse() fails Refused {}
  expect Fs.files == before

  for value in ["second", "third"] {
    set_both(value)
    set_both(value, "copy")
    expect io.list_names("store") == ["data.2", "head"] and everything().size == 10
    expect io.list_names("copy") == ["data.1", "head"]  // It has that file to itself by now.
  }
}

test "with no room to copy a shared store, a change fails and leaves nothing behind" {
  create_filled()
  link_copy("store", "copy")
  Fs.free_bytes = each(0, 100, 10_000)
  expect set_both("new") fails io.Error { reason: :full, .. }
  expect both() == "old" and both("copy") == "old" and io.list_names("store") == ["data.1", "head"]

  Fs.free_bytes = 20_000
  set_both("new")
  expect both() == "new" and both("copy") == "old"
}

test "a store that's copied after a killed compaction is left with one data file" {
  create_filled()
  kill_during(() => compact("store"))
  link_copy("store", "copy")

  Disk.power_loss_after = each(0..20)
  set_both("new") catch _ {}
  Disk.restart(each(0..3))
  expect both() is "old" | "new" and both("copy") == "old"

  set_both("newer")
  expect io.list_names("store").count(name => is_data_name(name)) == 1
}

// Earlier versions added to a shared file, and a power cut can take back just one copy's head.
test "a copy that's behind doesn't cut the other's changes off their shared file" {
  create_filled()
  older_head = io.read("store/head")
  set_both("ahead")
  link_copy("store", "copy")
  io.save("copy/head", older_head)

  if each(true, false) { compact("copy") } else { set_both("old", "copy") }
  expect both() == "ahead" and both("copy") == "old"
}

test "a hard-linked copy starts with the same checkpoints, and then keeps its own" {
  create_filled()
  keep("both")
  link_copy("store", "copy")
  set_both("new")
  keep("mine")
  keep("mine", "copy")
  keep("more", "copy")

  expect checkpoint_names() == ["both", "mine"]
  expect checkpoint_names("copy") == ["both", "mine", "more"]
  expect value_at("both") == "old" and value_at("mine") == "new"
  expect value_at("both", "copy") == "old" and value_at("mine", "copy") == "old"
}

// ---- Permissions

type Access { mode: Int, user: Int, group: Int }
type Work = change | change_when_shared | compact | compact_by_itself

fn access_to(name: Str) -> Access {
  file = file_details.metadata("store/{name}", false) else panic("the file was listed")
  Access { mode: file.mode, user: file.user, group: file.group }
}

test "a private data file is still private after a compaction" {
  create_filled()
  file_details.chmod("store/data.1", 0o600)
  compact("store")
  expect file_details.metadata("store/data.2", false) is some(file) and file.mode & 0o777 == 0o600
}

test "who may read or write the store's files never changes" (shared: u8, user: u8, group: u8) {
  create_filled()
  access = Access { mode: 0o600 | (Int(shared) & 0o066), user, group }
  for name in io.list_names("store") {
    file_details.chown("store/{name}", access.user, access.group)
    file_details.chmod("store/{name}", access.mode)
  }

  work = each(Work.all)
  match work {
    :change => set_both("new")
    :change_when_shared => {
      link_copy("store", "copy")
      set_both("new")
    }
    :compact => compact("store")
    :compact_by_itself => for value in ["-".repeat(min_garbage), "new"] { set_both(value) }
  }

  expect io.exists("store/data.1") == (work is :change)
  expect io.list_names("store").map(name => access_to(name)) == [access, access]
}
