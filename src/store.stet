// A B-tree and its checkpoints, which are kept in a folder, and changed all or nothing.
//
// The folder has a data file, which only grows, and a small file named head, which says where the
// roots are. A change adds its nodes to the data file, syncs them, and then replaces the head by a
// rename. That rename is the commit: until then, nothing points to the new nodes.
//
// To reclaim space, the nodes still in use are copied to the next generation's data file, which is
// committed in the same way.
//
// A copy of the store that was made with hard links has the same data file, under another lock. So
// a data file with more than one name is only read, and a change goes to the next generation's.
//
// A run opens the folder once, and finds every file through it. So if the folder is renamed, or a
// link to it is switched, the run keeps to the store that it has locked and read.
import bytes { Bytes }
import crc
import file_details
import file_trees
import io
import system
import ./btree { BTree }
import ./entries { Name }
import ./forest { Forest }
import ./nodes { Damaged, Extent, OnDamage }

// Each change starts on a new block, so a write that's torn can't harm an earlier change's bytes.
const block_size = 4096

// A small store isn't worth compacting after every few changes.
const min_garbage = 256 << 10

data Head {
  generation: Size = 1,  // The number in the data file's name.
  root: Extent? = none,
  end: Size = 0,  // Whatever the data file has past this offset was never committed.
  checkpoints: forest.Summary? = none,
}

Head is Bytes { is_saved = true }

pub table Problem | message: Str {
  no_store        | "there's no store here (make one with init)"
  not_empty       | "a new store needs an empty folder"
}

fn data_name(generation: Int) -> Text { "data.{generation}" }

fn is_data_name(name: Str) -> Bool { name.strip_prefix("data.")?.parse_digits(10) is not none }

spec fn is_data_file(file: io.File, folder: io.Folder, generation: Int) -> Bool {
  file.name == folder.name_of(data_name(generation))
}

pub proof fn generations_have_their_own_files(one: Size, other: Size) {
  claim if data_name(one) == data_name(other) { one == other }
}

fn remove_data(folder: io.Folder, generation: Int) {
  claim before io.Folder.remove(_, name, _) { name == data_name(generation) }

  folder.remove(data_name(generation), durable: false)
}

// Whether this run has read this head, and has found that its data file is all there.
spec fn is_current(head: Head) -> Bool {
  last read_head returned found and found == head and open_data(_, head) returned _
}

// Whether, going by this run's calls so far, no head that a crash could leave names this file. It
// has to be older than a head that's durable, or newer than any that may have been saved.
spec fn may_remove(generation: Int) -> Bool {
  last read_head returned found
    and is_current(found)
    and ((last save_head(_, durable) returned _ and generation < durable.generation)
      or (generation > found.generation
        and save_head never failed
        and every save_head(_, saved) returned _ { generation > saved.generation }))
}

// Whether this run made the file, or has found that it has no other name, in a copy of the store.
pub spec fn is_unshared(file: io.File) -> Bool {
  any io.Folder.create_new returned made { made.name == file.name }
    or any file_details.metadata_of<io.File>(seen) returned found {
      seen.name == file.name and found.links <= 1
    }
}

fn encode_head(head: Head) -> List<u8> {
  claim decode_head(result) == head

  encoded = bytes.encode(head)
  concat([crc.crc32c(0, encoded).le_bytes(), encoded])
}

fn decode_head(saved: [u8]) -> Head? {
  if (try saved.le32(0)) != crc.crc32c(0, saved[4..]) { return none }
  bytes.try_decode<Head>(saved[4..])
}

fn read_head(folder: io.Folder) -> Head {
  claim if succeeds {
    last io.Folder.read(_, name) returned found and name == "head" and decode_head(found) == result
  }

  saved = folder.read("head") catch io.Error { reason: :missing, .. } {
    if has_lost_head(folder) { fail Damaged { reason: "the head file is missing" } }
    fail Problem.no_store
  }

  decode_head(saved) else fail Damaged { reason: "the head file can't be read" }
}

// The head is looked for last, since a store may be made and changed while a reader is looking.
fn has_lost_head(folder: io.Folder) -> Bool {
  // The folder itself may have been removed since it was opened.
  listed = folder.list() catch io.Error { reason: :missing, .. } { return false }
  listed.any(entry => is_data_name(entry.name) and not is_blank_data(entry))
    and not folder.exists("head")
}

// This is the only data file that's ever made before there's a head.
fn is_blank_data(entry: io.Entry) -> Bool {
  entry.name == data_name(Head {}.generation) and entry.stat.size == 0
}

fn save_head(folder: io.Folder, head: Head) {
  claim if succeeds { io.Folder.save(durable: true) returned _ }
  claim before io.Folder.save(_, name, saved, _, _) {
    name == "head" and decode_head(saved) == head
  }

  folder.save("head", encode_head(head))
}

// The run that wrote this head may have been killed before it synced it, and then a power cut would
// bring back the one before. Saving it again rules that out, so that an older data file can go.
fn make_durable(folder: io.Folder, head: Head) { save_head(folder, head) }

// Writers take turns.
fn lock(folder: io.Folder) -> io.Lock {
  claim if succeeds { io.Folder.lock(shared: false) returned _ }

  folder.lock()
}

pub fn open_to_edit(path: Path) -> io.Folder {
  io.Folder.open_to_edit(path) catch io.Error { reason: :missing, .. } { fail Problem.no_store }
}

// Makes an empty store, in a folder that's new or has only what an interrupted `create` left.
pub fn create(path: Path) {
  claim before io.Folder.list(_, _) { lock returned _ }
  claim before save_head(_, _) { io.Folder.list returned _ and io.File.sync returned _ }
  claim io.Folder.open_or_create.calls.size <= 1

  folder = io.Folder.open_or_create(path)
  _lock = lock(folder)
  for entry in folder.list() {
    if not is_blank_data(entry) and not file_trees.is_unfinished(entry.name) {
      fail Problem.not_empty
    }
  }

  head = Head {}
  folder.open_to_write(data_name(head.generation)).sync()
  save_head(folder, head)
}

fn open_data(folder: io.Folder, head: Head) -> io.File {
  claim if succeeds {
    is_data_file(result, folder, head.generation)
      and last io.File.size returned size
      and size >= head.end
  }

  file = folder.open(data_name(head.generation)) catch io.Error { reason: :missing, .. } {
    fail Damaged { reason: "{data_name(head.generation)} is missing" }
  }

  if file.size() < head.end {
    fail Damaged { reason: "{data_name(head.generation)} is cut short" }
  }

  file
}

// The trees that this head points to, in its data file.
fn Head.trees(self, file: io.File) -> Forest { Forest(file, @root, @checkpoints) }

// A store as it was at one commit. Its data file is held open, so a compaction can't take it away.
pub type Snapshot { head: Head, file: io.File }

pub fn Snapshot.trees(self) -> Forest { @head.trees(@file) }

// A checkpoint's tree, or today's if there's no name.
pub fn Snapshot.tree(self, at: Name? = none) -> BTree {
  var trees = @trees()
  BTree(@file, if at is some(name) { trees.find(name).root } else { @head.root })
}

// Returns the store as it was last committed. Later changes don't show in it, or wait for it.
pub fn snapshot(path: Path) -> Snapshot {
  claim io.Folder.open_to_read.calls.size <= 1

  folder = io.Folder.open_to_read(path) catch io.Error { reason: :missing, .. } {
    fail Problem.no_store
  }

  loop {
    head = read_head(folder)
    file = open_data(folder, head) catch Damaged(damage) {
      // A compaction may have removed that file since the head was read.
      if read_head(folder).generation != head.generation { continue }
      fail damage
    }

    return Snapshot { head, file }
  }
}

// Commits all that `apply` does to the trees, or nothing if `apply` fails. It starts from what's in
// the folder now, however long that has been open. `on_checkpoint_damage` is for a shared store,
// whose trees all have to be copied.
pub fn change<R: Owned, E>(
  folder: io.Folder,
  apply: fn(edit Forest) -> R fails E,
  on_checkpoint_damage: OnDamage = :stop,
) -> R {
  claim before read_head(_) { lock returned _ } except [apply]
  claim before recover(_, head) { is_current(head) } except [apply]
  claim before remove_data(_, generation) { may_remove(generation) } except [apply]
  claim if succeeds { commit returned _ } except [apply]
  claim io.Folder.open_to_edit never called except [apply]

  _lock = lock(folder)
  head = read_head(folder)
  file = open_data(folder, head)
  var trees = head.trees(file)
  outcome = apply(edit trees)
  committed = commit(folder, head, trees, on_checkpoint_damage)

  // The change has been made by now, so it mustn't be reported as a failure.
  {
    remove_previous_data(folder, committed)
    if committed.is_mostly_garbage() { compact_data(folder, committed) }
  } catch e {
    reason = match e {
      Damaged(damage) => damage.reason
      io.Error(error) => "{error}"
    }

    Log.line("warning: couldn't reclaim the store's unused space: {system.unquoted_line(reason)}")
  }

  outcome
}

// Reclaims all the unused space now.
pub fn compact(path: Path) {
  claim before read_head(_) { lock returned _ }
  claim before recover(_, head) { is_current(head) }
  claim before remove_data(_, generation) { may_remove(generation) }
  claim io.Folder.open_to_edit.calls.size <= 1

  folder = open_to_edit(path)
  _lock = lock(folder)
  head = read_head(folder)
  _ = open_data(folder, head)  // If it's lost, the files beside it may be all that there is.
  _ = recover(folder, head)
  make_durable(folder, head)
  remove_previous_data(folder, head)
  compact_data(folder, head)
}

// Discards what an interrupted run left uncommitted, and returns the data file, ready to be added
// to, or none if it's shared. It touches nothing that the head points to, so it's safe to interrupt
// in turn.
fn recover(folder: io.Folder, head: Head) -> io.File? {
  claim before remove_data(_, generation) { generation > head.generation }
  claim before io.File.resize(file, size) {
    is_data_file(file, folder, head.generation) and size == head.end
  }

  claim never uses files except [
    files.read,
    remove_data,
    io.Folder.open_to_write,
    io.File.resize,
    io.File.sync,
  ]
  claim if succeeds and result is some(file) { is_data_file(file, folder, head.generation) }

  remove_data(folder, head.generation + 1)

  // A copy is made under the lock, so a file that has one name can't gain another during this run.
  file = folder.open_to_write(data_name(head.generation), create: false)
  if file_details.metadata_of(file).links > 1 { return none }

  // Writing over the leftovers wouldn't do: a block whose sync failed can stay lost until it's cut.
  if file.size() > head.end {
    file.resize(head.end)
    file.sync()
  }

  file
}

fn commit(
  folder: io.Folder,
  head: Head,
  take trees: Forest,
  on_checkpoint_damage: OnDamage,
) -> Head {
  claim never uses io.File.write_at except [commit_in_place, commit_next_generation]
  claim before commit_in_place(_, given, file, _) {
    given == head and is_data_file(file, folder, head.generation)
  }

  claim before commit_next_generation(_, given, _, _) { given == head }
  claim before save_head(_, saved) { saved == head or nodes.Writer.finish returned _ }
  claim if succeeds { last save_head(_, saved) returned _ and saved == result }
  claim if succeeds {
    (last commit_in_place(_, _, _, _) returned added and result == added)
      or (last commit_next_generation(_, _, _, _) returned copied and result == copied)
  }

  if recover(folder, head) is some(file) { return commit_in_place(folder, head, file, trees) }

  // The data file is shared. One that's older still has to go first, or nothing would remove it.
  make_durable(folder, head)
  remove_previous_data(folder, head)
  commit_next_generation(folder, head, trees, on_checkpoint_damage)
}

fn commit_in_place(folder: io.Folder, head: Head, take file: io.File, take trees: Forest) -> Head {
  // The head never points to nodes that a power cut could lose.
  claim before io.Folder.save(_, _, _, _, _) { nodes.Writer.finish returned _ }
  claim before io.File.write_at(_, _, _) { nodes.Writer.finish never returned _ }
  claim if succeeds {
    io.Folder.save returned _ and save_head(_, result) returned _
  }

  claim if succeeds {
    last Forest.write_changes returned written and result.checkpoints == written.checkpoints
  }

  claim if succeeds {
    last BTree.write_changes returned root and result.root == root
  }

  // A new head names the same file, and ends where the nodes do, so recovery won't cut them off.
  // If there were none to write, it ends where it did.
  claim if succeeds {
    result.generation == head.generation
      and last nodes.Writer.finish returned end
      and result.end == if end == head.end.round_up(block_size) { head.end } else { end }
  }

  // What's been committed is never written over.
  claim before io.File.write_at(_, at, _) { at >= head.end }

  start = head.end.round_up(block_size)
  var writer = nodes.Writer(file, start)
  forest.Written { root, checkpoints } = trees.write_changes(edit writer)
  end = writer.finish()

  // The head is saved even if nothing changed, for the reason that `make_durable` gives.
  // A restore may change the root and write nothing, and then the file doesn't reach `start`.
  committed = Head { ..head, root, checkpoints, end: if end == start { head.end } else { end } }
  save_head(folder, committed)
  committed
}

fn Head.live_size(self) -> Int {
  tree_size = nodes.tree_size(@root)
  if @checkpoints is some(summary) { summary.live_size(tree_size) } else { tree_size }
}

// A compaction then copies no more bytes than it frees, unless usage.stet has counted too few.
fn Head.is_mostly_garbage(self) -> Bool { @end - @live_size() > max(@live_size(), min_garbage) }

// A commit to a new data file leaves the old one behind, as does a compaction that's interrupted.
// The head has to be durable, or a power cut could bring back one that names the removed file.
fn remove_previous_data(folder: io.Folder, head: Head) { remove_data(folder, head.generation - 1) }

// Moves the nodes that are in use to the next generation's data file.
fn compact_data(folder: io.Folder, head: Head) {
  claim never uses files except [files.read, remove_data, commit_next_generation]
  claim before commit_next_generation(_, given, _, _) { given == head }

  _ = commit_next_generation(folder, head, head.trees(open_data(folder, head)), :stop)
  remove_data(folder, head.generation)
}

fn commit_next_generation(
  folder: io.Folder,
  head: Head,
  take trees: Forest,
  on_checkpoint_damage: OnDamage,
) -> Head {
  claim before io.Folder.save(_, _, _, _, _) { nodes.Writer.finish returned _ }
  claim before save_head(_, saved) {
    last write_next_generation returned copied and saved == copied
  }

  claim before io.File.write_at(file, _, _) {
    is_data_file(file, folder, head.generation + 1) and nodes.Writer.finish never returned _
  }

  claim if succeeds {
    io.Folder.save returned _ and save_head(_, result) returned _
  }

  claim if succeeds { last BTree.write_all returned root and result.root == root }
  claim if succeeds {
    last Forest.write_all returned written and result.checkpoints == written.checkpoints
  }

  committed = write_next_generation(folder, head, trees, on_checkpoint_damage) catch e {
    remove_data(folder, head.generation + 1)  // The disk may be full.
    fail e
  }

  save_head(folder, committed)
  committed
}

fn write_next_generation(
  folder: io.Folder,
  head: Head,
  take trees: Forest,
  on_checkpoint_damage: OnDamage,
) -> Head {
  claim if succeeds {
    result.generation == head.generation + 1
      and last nodes.Writer.finish returned end
      and result.end == end
  }

  // The new file's name is durable before a head can have it.
  claim if succeeds { io.Folder.sync(path: "") returned _ }
  claim before io.Folder.sync(_, _) { io.Folder.create_new returned _ }

  generation = head.generation + 1

  // It takes the permissions of the file that it replaces.
  file = folder.create_new(data_name(generation), replacing: data_name(head.generation))
  folder.sync()

  var writer = nodes.Writer(file, 0)
  forest.Written { root, checkpoints } = trees.write_all(edit writer, on_checkpoint_damage)
  Head { generation, root, end: writer.finish(), checkpoints }
}
