// Each change is tried with a kill, a power cut and a failing disk at each of its file operations.
import server/scenarios { check_all_or_nothing }
import /src/main { data_bytes, output_of, swap_names, with_no_store, with_sample }

test "whatever fails, a store is made whole or not at all" with scenarios {
  with_no_store(() => check_all_or_nothing("s init", reads: ["s find /"]))
}

test "whatever fails, an entry is created whole or not at all" with scenarios {
  with_sample(() => check_all_or_nothing("s mkdir /c/d", reads: ["s find /c/d", "s find @5"]))
}

test "whatever fails, a move is made whole or not at all" with scenarios {
  command = each("s move /a /c --as d", "s move @1 /c", "s rename /a z")
  with_sample(() => check_all_or_nothing(command, reads: ["s list -r /", "s find @3", "s check"]))
}

test "whatever fails, a subtree is deleted whole or not at all" with scenarios {
  with_sample(() => check_all_or_nothing("s delete -r /a", reads: [
    "s list -r /", "s find @3", "s check",
  ]))
}

test "whatever fails, a batch is made whole or not at all" with scenarios {
  script = "{swap_names}delete /c/b/f\n"
  with_sample(() => check_all_or_nothing("s batch", input: script, reads: ["s list -r /"]))
}

test "whatever fails, a compaction keeps the tree" with scenarios {
  with_sample(() => check_all_or_nothing("s compact", reads: [
    "s list -r /", "s find @3", "s check",
  ]))
}

test "whatever fails, a move that sets off a compaction is whole or not made" with scenarios {
  with_sample(() => {
    // Each change takes a block of 4 KB, and 256 KB of garbage are allowed.
    for _ in 0..30 { _ = output_of("rename /c d") + output_of("rename /d c") }
    _ = output_of("rename /a/b/f g")
    expect data_bytes().size > 256 << 10

    // If only the compaction fails, the move still succeeds, so the tree may be in either file.
    either_file: List<Text> = ["s/data.1", "s/data.2"]
    check_all_or_nothing("s move /a /c", reads: ["s list -r /"], ignored_files: either_file)
  })
}

test "whatever fails, a checkpoint is made whole or not at all" with scenarios {
  with_sample(() => check_all_or_nothing("s checkpoint x", reads: [
    "s checkpoints", "s list -r / --at x", "s list -r /",
  ]))
}

test "whatever fails, a change or a compaction keeps a checkpoint" with scenarios {
  command = each("s delete -r /a", "s compact")
  with_sample(() => {
    _ = output_of("checkpoint x") + output_of("rename /c d")
    check_all_or_nothing(command, reads: ["s list -r / --at x", "s list -r /"])
  })
}

test "whatever fails, a restore is made whole or not at all" with scenarios {
  change = each("move /a /c", "mkdir /d")
  with_sample(() => {
    _ = output_of("checkpoint x") + output_of(change) + output_of("checkpoint y")
    check_all_or_nothing("s restore x", reads: ["s list -r /", "s list -r / --at y", "s check"])
  })
}

test "whatever fails, a checkpoint is forgotten whole or not at all" with scenarios {
  with_sample(() => {
    _ = output_of("checkpoint x") + output_of("delete -r /a")
    if each(true, false) { _ = output_of("checkpoint y") }
    check_all_or_nothing("s forget x", reads: ["s checkpoints", "s list -r / --at x", "s check"])
  })
}

test "whatever fails, a subtree is undeleted whole or not at all" with scenarios {
  with_sample(() => {
    _ = output_of("checkpoint x") + output_of("batch", "delete -r /a\nmkdir /d\n")
    check_all_or_nothing("s undelete x /a", reads: ["s list -r /", "s list -r / --at x", "s check"])
  })
}
