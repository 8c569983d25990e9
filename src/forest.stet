// Today's tree and the checkpoints' trees, which share their nodes in one data file.
//
// No node is ever overwritten, so a checkpoint is just the root that the tree had when it was made.
// Those are kept by name in the catalog, a B-tree of its own, which other changes needn't read.
import bytes { Bytes }
import io
import ./btree { BTree, Contents, acts_as_map }
import ./entries { Address, Entry, Name }
import ./nodes { Damaged, Extent, OnDamage }
import ./records
import ./tree
import ./usage { Usage }

pub type Refusal = missing(Name) | name_taken(Name)

pub fn Refusal.message(self) -> Text {
  match self {
    :missing(name) => "there's no checkpoint named {name}"
    :name_taken(name) => "there's already a checkpoint named {name}"
  }
}

pub data Checkpoint { name: Name, number: Size, root: Extent? }  // A later one has a higher number.

data SavedCheckpoint { number: Size, root: Extent? }
SavedCheckpoint is Bytes { is_saved = true }

// What a store's head says about its checkpoints, if it has any.
pub data Summary { catalog: Extent, next_number: Size, usage: Usage }

// The bytes that the catalog and all the trees need, or fewer, if today's tree has this size.
pub fn Summary.live_size(self, tree_size: Size) -> Int {
  @catalog.subtree_size + @usage.total(tree_size)
}

pub type Forest {
  pub today: BTree,
  catalog: BTree,
  file: read io.File,
  next_number: Size,
  usage: Usage,
}

pub fn Forest.new(file: io.File, root: Extent?, summary: Summary?) -> Forest {
  Forest {
    today: BTree(file, root),
    catalog: BTree(file, summary?.catalog),
    file,
    next_number: summary?.next_number else 0,
    usage: summary?.usage else Usage {},
  }
}

// The checkpoint that has this name, if the catalog held `saved` when it was opened.
spec fn Forest.named(self, saved: Contents, name: Name) -> SavedCheckpoint? {
  bytes.try_decode<SavedCheckpoint>(try @catalog.contents(saved).get(name.bytes))
}

spec fn Forest.has_name(self, saved: Contents, name: Name) -> Bool {
  @catalog.contents(saved).get(name.bytes) is not none
}

// Whether the catalog is as it was under every name but this one.
spec fn keeps_others(before: Forest, after: Forest, saved: Contents, name: Name) -> Bool {
  after.catalog.contents(saved).without(name.bytes)
    == before.catalog.contents(saved).without(name.bytes)
}

fn decode(name: Name, value: [u8]) -> Checkpoint {
  saved = bytes.try_decode<SavedCheckpoint>(value)
    else fail Damaged { reason: "checkpoint {name} can't be decoded" }
  Checkpoint { name, number: saved.number, root: saved.root }
}

fn Forest.save(edit self, checkpoint: Checkpoint) {
  claim identical(@today, old @today)

  Checkpoint { name, number, root } = checkpoint
  @catalog.put(name, bytes.encode(SavedCheckpoint { number, root }))
}

pub fn Forest.find(edit self, name: Name) -> Checkpoint {
  claim identical(@today, old @today) and @catalog.writes == old @catalog.writes
  claim every saved: Contents {
    if acts_as_map(saved) {
      (if succeeds {
        @named(saved, name) is some(kept) and result.root == kept.root
      }) and (if fails Refusal(_) { not @has_name(saved, name) })
    }
  }

  value = @catalog.get(name) else fail Refusal.missing(name)
  decode(name, value)
}

// Returns the checkpoints, oldest first.
pub fn Forest.checkpoints(edit self) -> List<Checkpoint> {
  claim identical(@today, old @today) and @catalog.writes == old @catalog.writes

  var found = List<Checkpoint>()
  @catalog.scan("", (key, value) => {
    name = name_in(key) else fail Damaged { reason: "a checkpoint's name can't be decoded" }
    found.push(decode(name, value))
    true
  })

  found.sort_by_int(checkpoint => checkpoint.number)
  found
}

fn name_in(key: [u8]) -> Name? { Name.of(try key.utf8()) }

// Opens the tree that has this root, or an empty one, to be read. It borrows from the forest, so it
// can't take the place of today's tree.
pub fn Forest.open(self, root: Extent?) -> BTree { BTree(@file, root) }

// Makes a checkpoint of today's tree, which mustn't have changes that are still to be written.
pub fn Forest.keep(edit self, name: Name) {
  claim identical(@today, old @today)
  claim every saved: Contents {
    if acts_as_map(saved) {
      if (old self).has_name(saved, name) { fails } else { never fails Refusal(_) }
    }
  }

  claim every saved: Contents {
    if succeeds {
      keeps_others(old self, self, saved, name)
        and @named(saved, name) is some(kept)
        and kept.root == (old self).today.saved_root()
    }
  }

  if @catalog.get(name) is not none { fail Refusal.name_taken(name) }

  root = @today.saved_root()
  @save(Checkpoint { name, number: @next_number, root })
  @next_number += 1
  @usage = @usage.after_checkpoint(nodes.tree_size(root))
}

// Makes today's tree the checkpoint's, except that the ids given out since then stay used up.
pub fn Forest.restore(edit self, name: Name) {
  claim @catalog.writes == old @catalog.writes

  // These are the steps that `restoring_is_safe` is about.
  claim before BTree.switch_to(_, root) {
    last Forest.find(_, asked) returned found and asked == name and root == found.root
  }

  claim before records.retire_ids(_, first_free) {
    BTree.switch_to called
      and records.next_id.calls.size == 1
      and last records.next_id returned next
      and first_free == next
  }

  claim before BTree.switch_to(_, _) { records.next_id returned _ }
  claim if succeeds {
    records.retire_ids returned _ and BTree.switch_to.calls.size == 1
  }

  claim never uses BTree.put except [records.retire_ids]

  root = @find(name).root
  first_free = records.next_id(edit @today)
  @today.switch_to(root)
  records.retire_ids(edit @today, first_free)
  @usage = @usage.after_restore(nodes.tree_size(root))
}

// Puts an entry that a checkpoint has back in today's tree, with what was beneath it, and returns
// it.
pub fn Forest.undelete(edit self, name: Name, address: Address) -> Entry {
  claim @catalog.writes == old @catalog.writes

  // What's read from the checkpoint is what's put back, and nothing else is written.
  claim before tree.put_back(_, given) {
    last Forest.read_subtree(_, name, address) returned found and given == found
  }

  claim if succeeds {
    last tree.put_back(_, given) returned _ and result == given.top
  }

  claim never uses BTree.put except [tree.put_back]

  subtree = @read_subtree(name, address)
  tree.put_back(edit @today, subtree)
  subtree.top
}

fn Forest.read_subtree(edit self, name: Name, address: Address) -> tree.Subtree {
  claim identical(@today, old @today) and @catalog.writes == old @catalog.writes
  claim before tree.read_subtree(db, given) {
    last Forest.find(_, name) returned found and db.saved_root() == found.root and given == address
  }

  claim if succeeds { last tree.read_subtree returned found and result == found }
  claim BTree.put never called and BTree.remove never called

  root = @find(name).root
  var kept = @open(root)
  tree.read_subtree(edit kept, address)
}

// Removes a checkpoint. Only a walk over the other trees can tell how much room that frees.
pub fn Forest.forget(edit self, name: Name) {
  claim identical(@today, old @today)
  claim every saved: Contents {
    if succeeds {
      keeps_others(old self, self, saved, name) and not @has_name(saved, name)
    }
  }

  claim every saved: Contents {
    if acts_as_map(saved) {
      if (old self).has_name(saved, name) { never fails Refusal(_) } else { fails }
    }
  }

  _ = @find(name)
  @catalog.remove(name)

  roots = @checkpoints().map(checkpoint => checkpoint.root)
  reader = nodes.Reader(@file)
  held = reader.nodes_of(roots, :go_on)  // The others may be damaged too.
  todays = reader.nodes_of([@today.saved_root()], :stop)
  @usage = Usage.exact(total_size(held), total_size(todays), total_size(todays.difference(held)))
}

fn total_size(extents: Set<Extent>) -> Size { extents.keys().sum(extent => extent.size) }

// Where today's tree and the checkpoints were written.
pub data Written { root: Extent, checkpoints: Summary? }

// Writes the nodes that have changed.
pub fn Forest.write_changes(take self, edit writer: nodes.Writer) -> Written {
  Forest { today, catalog, next_number, usage, .. } = take self
  catalog_root = write_catalog(catalog, edit writer)

  start = writer.position()
  root = today.write_changes(edit writer)
  updated = usage.after_change(root.subtree_size, writer.position() - start)
  Written { root, checkpoints: summarize(catalog_root, next_number, updated) }
}

// Writes every tree, with its changes, to another file. Damage to today's tree or to the catalog
// always stops it, even in a node that a checkpoint has too.
pub fn Forest.write_all(
  take self,
  edit writer: nodes.Writer,
  on_checkpoint_damage: OnDamage,
) -> Written {
  kept = @checkpoints()
  @catalog = BTree(@file, none)
  source = nodes.Reader(@file)
  start = writer.position()
  for checkpoint in kept {
    root = checkpoint.root.map(extent => writer.copy_subtree(source, extent, on_checkpoint_damage))
    @save(Checkpoint { ..checkpoint, root })
  }

  held = writer.position() - start
  Forest { today, catalog, next_number, .. } = take self
  root = today.write_all(edit writer)
  usage = Usage.exact(held, root.subtree_size, writer.position() - start - held)
  Written { root, checkpoints: summarize(write_catalog(catalog, edit writer), next_number, usage) }
}

fn write_catalog(take catalog: BTree, edit writer: nodes.Writer) -> Extent? {
  if catalog.is_blank() { none } else { catalog.write_changes(edit writer) }
}

fn summarize(catalog: Extent?, next_number: Size, usage: Usage) -> Summary? {
  Summary { catalog: try catalog, next_number, usage }
}
