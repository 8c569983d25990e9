import random
import system { FakeDisk }

with Fs, Disk, FileInfo, FileControl = FakeDisk.new()

type Model = Map<List<u8>, List<u8>>
type Step = put(u8, List<u8>) | remove(u8) | reopen

// Writes the tree's changes to its file, and returns the new root.
fn written(take tree: BTree) -> Extent {
  var writer = nodes.Writer(io.open_to_write("data"), io.open("data").size())
  root = tree.write_changes(edit writer)
  _ = writer.finish()
  root
}

// Most of these keys are long, so that a few of them make a tree of several levels.
fn key_for(number: Int) -> List<u8> { concat(["{number}", "-".repeat(number % 4 * 500)]) }

// Returns the node's height. Its keys have to be in order from `low` to below `high`, and its
// leaves all equally deep.
fn checked_height(link: Link, reader: nodes.Reader, low: [u8], high: [u8]?) -> Int {
  node = match link {
    :changed(loaded) => copy loaded
    :saved(extent) => reader.read(extent)
  }

  keys = List.filled_by(node.cells.count(), index => copy node.cells.key(index))
  expect keys.is_sorted() and Set.of(keys).size == keys.size
  expect keys.all(key => not key.less(low) and (high.map(limit => key.less(limit)) else true))
  if node.is_leaf() { return 1 }

  expect keys.size >= 2 and node.children.size == keys.size and keys[0] == low
  var heights = Set<Int>()
  for index, child in node.children {
    limit: [u8]? = if index + 1 < keys.size { keys[index + 1][..] } else { high }
    heights.add(checked_height(child, reader, keys[index], limit))
  }

  [height] = heights.keys() else panic("the leaves aren't all equally deep")
  height + 1
}

fn expect_agreement(edit tree: BTree, model: Model) {
  _ = checked_height(tree.root, tree.reader, [], none)
  for key, value in model { expect tree.get(key) == value }
  expect tree.get("absent") is none

  for prefix in ["", "1", "25", "x"] {
    var found = List<(List<u8>, List<u8>)>()
    tree.scan(prefix, (key, value) => {
      found.push((copy key, copy value))
      true
    })

    expect found == model.filter((key, _) => key.starts_with(prefix)).into_list().sorted()
  }
}

fn take_steps(steps: [Step]) {
  file = io.open_to_write("data")
  var tree = BTree(file, none), model = Model()
  for step in steps {
    match step {
      :put(number, value) => {
        expect tree.get(key_for(number)) == model.get(key_for(number))
        tree.put(key_for(number), value)
        expect tree.get(key_for(number)) == value
        model[key_for(number)] = value
      }
      :remove(number) => {
        expect tree.get(key_for(number)) == model.get(key_for(number))
        tree.remove(key_for(number))
        model.swap_remove(key_for(number))
        expect tree.get(key_for(number)) is none
      }
      :reopen => tree = BTree(file, written(tree))
    }
  }

  expect_agreement(edit tree, model)
}

test "a tree agrees with a Map" (steps: List<Step>) { take_steps(steps) }

test "a tree of many levels agrees with a Map" {
  var rng = random.new(each(1, 2, 3))
  take_steps(List.filled_by(600, index => {
    if rng.below(40) == 0 { Step.reopen } else { :put(u8(rng.below(256)), concat(["{index}"])) }
  }))
}

test "a tree of many levels agrees with a Map as puts and removals are mixed" (seed: u32) {
  var rng = random.new(seed)
  take_steps(
    List.filled_by(256, number => Step.put(u8(number), [])) + List.filled_by(400, index => {
      number = u8(rng.below(256))
      match rng.below(40) {
        0 => Step.reopen
        1..=15 => :put(number, List.filled(rng.below(3) * 700, u8.wrap(index)))
        else => :remove(number)
      }
    })
  )
}

test "a scan stops when it's told to" {
  file = io.open_to_write("data")
  var tree = BTree(file, none), visits = 0
  for number in 0..50 { tree.put(key_for(number), "") }
  tree.scan("", (_, _) => {
    visits += 1
    visits < 20
  })

  expect visits == 20
}

test "a tree of many levels agrees with a Map as it shrinks" {
  var rng = random.new(each(1, 2, 3)), numbers = List.filled_by(256, number => u8(number))
  var steps = numbers.map(number => Step.put(number, [number]))
  rng.shuffle(edit numbers)
  for index, number in numbers[..each(100, 230, 256)] {
    if index % 30 == 0 { steps.push(:reopen) }
    steps.push(:remove(number))
  }

  take_steps(steps)
}

test "removing every key leaves one empty leaf" {
  file = io.open_to_write("data")
  var tree = BTree(file, none)
  for number in 0..100 { tree.put(key_for(number), "") }
  tree = BTree(file, written(tree))
  for number in 0..100 { tree.remove(key_for(number)) }
  expect tree.root == :changed(Node {})
}

test "trees that share nodes still share them when they're copied to another file" {
  file = io.open_to_write("data")
  var tree = BTree(file, none), model = Model()
  for number in 0..100 {
    tree.put(key_for(number), [])
    model[key_for(number)] = []
  }

  tree = BTree(file, written(tree))
  original = tree.saved_root() else panic("the tree has been saved")
  tree.remove(key_for(7))

  var writer = nodes.Writer(io.open_to_write("copy"), 0)
  older = writer.copy_subtree(tree.reader, original, :stop)
  newer = tree.write_all(edit writer)
  expect writer.finish() < older.subtree_size * 5 / 4

  other_file = io.open("copy")
  var copied = BTree(other_file, older)
  expect_agreement(edit copied, model)
  copied.switch_to(newer)
  model.swap_remove(key_for(7))
  expect_agreement(edit copied, model)
}

test "a scan of what two trees don't share finds all that differs, and skips most else" (
  seed: u32,
) {
  file = io.open_to_write("data")
  var rng = random.new(seed), tree = BTree(file, none)
  for number in 0..256 { tree.put(key_for(number), "old") }
  tree = BTree(file, written(tree))
  original = tree.saved_root()

  (removed, changed) = (key_for(rng.below(128)), key_for(128 + rng.below(200)))
  tree.remove(removed)
  tree.put(changed, "new")

  var visited = List<(List<u8>, Text)>()
  tree = BTree(file, written(tree))
  leaves = tree.unshared_leaves(original)
  tree.scan_leaves(leaves, (key, value) => visited.push((copy key, value.utf8_lossy())))
  expect visited.has((removed, "old")) and visited.has((changed, "new")) and visited.size < 64
}
