// Stores that share their data file by a hard link. damage.tests has those that are damaged too.
import server/scenarios { CommandResult, check_all_or_nothing, check_concurrent, run_command }
import /src/main { link_copy, listing_of, output_of, with_no_store, with_sample }

test "a store and its hard-linked copy each keep their own change" with scenarios {
  changes = each(["s mkdir /kept", "b mkdir /x"], ["b mkdir /x", "s mkdir /kept"])
  with_no_store(() => {
    _ = output_of("init") + output_of("mkdir /a")
    link_copy()
    for command in changes {
      expect run_command(command) == CommandResult { exit_code: 0, stdout: "@2\n" }
    }

    for (store, name) in [("s", "kept"), ("b", "x")] {
      expect run_command("{store} list /")
        == CommandResult { exit_code: 0, stdout: "@1\tfolder\t/a\n@2\tfolder\t/{name}\n" }
      expect run_command("{store} check").stdout == "ok: 2 entries\n"
    }
  })
}

test "hard-linked copies can be read, changed and compacted at the same time" with scenarios {
  first = each("s mkdir /kept", "s compact", "s list -r /")
  second = each("b delete -r /a", "b compact", "s mkdir /too")
  with_sample(() => {
    link_copy()
    check_concurrent(first, second, reads: ["s list -r /", "b list -r /"])
  })
}

test "whatever fails, a shared store is changed whole or not at all, and alone" with scenarios {
  // It's b that's changed, since the fake disk keeps the shared bytes under the name s/data.1. If
  // that name were left over, `check_all_or_nothing` would take the bytes away with it.
  command = each("b move /a /c", "b compact")
  with_sample(() => {
    link_copy()
    before = listing_of("s")

    // If only removing the old file fails, that's a warning, and the next change removes it.
    reads: List<Text> = ["s list -r /", "s check", "b list -r /", "b check"]
    check_all_or_nothing(command, reads: reads, ignored_files: ["b/data.1"])
    expect listing_of("s") == before
  })
}

test "whatever fails, a shared store's checkpoints are changed whole or not at all" with scenarios {
  command = each("b checkpoint y", "b restore x", "b forget x")
  with_sample(() => {
    _ = output_of("checkpoint x") + output_of("mkdir /d")
    link_copy()
    reads: List<Text> = ["s checkpoints", "s diff x", "b checkpoints", "b diff x", "b check"]
    check_all_or_nothing(command, reads: reads, ignored_files: ["b/data.1"])
    expect output_of("checkpoints") == "x\n" and output_of("diff x") == "added\t@5\tfolder\t/d\n"
  })
}
