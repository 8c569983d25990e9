import random
import system { FakeDisk }

with Fs, Disk, FileInfo, FileControl = FakeDisk.new()

type Model = Map<List<u8>, List<u8>>
type Step = put(u8, List<u8>) | remove(u8) | reopen

fn empty_tree() -> BTree { BTree(io.open_to_write("data"), none) }

fn reopened(take tree: BTree) -> BTree {
  var writer = nodes.Writer(io.open_to_write("data"), io.open("data").size())
  root = tree.write_changes(edit writer)
  _ = writer.finish()
  BTree(io.open("data"), root)
}

// Most of these keys are long, so that a few of them make a tree of several levels.
fn key_for(number: Int) -> List<u8> { concat(["{number}", "-".repeat(number % 4 * 500)]) }

fn expect_agreement(edit tree: BTree, model: Model) {
  for key, value in model { expect tree.get(key) == value }
  expect tree.get("absent") is none

  for prefix in ["", "1", "25", "x"] {
    var found = List<(List<u8>, List<u8>)>()
    tree.scan(prefix, (key, value) => {
      found.push((copy key, copy value))
      true
    })

    expect found == model.filter((key, _) => key.starts_with(prefix)).into_list().sorted()
  }
}

fn take_steps(steps: [Step]) {
  var tree = empty_tree(), model = Model()
  for step in steps {
    match step {
      :put(number, value) => {
        tree.put(key_for(number), value)
        model[key_for(number)] = value
      }
      :remove(number) => {
        tree.remove(key_for(number))
        model.swap_remove(key_for(number))
        expect tree.get(key_for(number)) is none
      }
      :reopen => tree = reopened(tree)
    }
  }

  expect_agreement(edit tree, model)
}

test "a tree agrees with a Map" (steps: List<Step>) { take_steps(steps) }

test "a tree of many levels agrees with a Map" {
  var rng = random.new(each(1, 2, 3))
  take_steps(List.filled_by(600, index => {
    if rng.below(40) == 0 { Step.reopen } else { :put(u8(rng.below(256)), concat(["{index}"])) }
  }))
}

test "a scan stops when it's told to" {
  var tree = empty_tree(), visits = 0
  for number in 0..50 { tree.put(key_for(number), "") }
  tree.scan("", (_, _) => {
    visits += 1
    visits < 20
  })

  expect visits == 20
}

test "a tree of many levels agrees with a Map as it shrinks" {
  var rng = random.new(each(1, 2, 3)), numbers = List.filled_by(256, number => u8(number))
  var steps = numbers.map(number => Step.put(number, [number]))
  rng.shuffle(edit numbers)
  for index, number in numbers[..each(100, 230, 256)] {
    if index % 30 == 0 { steps.push(:reopen) }
    steps.push(:remove(number))
  }

  take_steps(steps)
}

test "removing every key leaves one empty leaf" {
  var tree = empty_tree()
  for number in 0..100 { tree.put(key_for(number), "") }
  tree = reopened(tree)
  for number in 0..100 { tree.remove(key_for(number)) }
  expect tree.root == :changed(Node {})
}
