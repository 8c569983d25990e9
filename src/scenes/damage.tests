// What the commands report of a damaged store, and the ways out of a damaged checkpoint.
import server/scenarios { CommandResult, check_all_or_nothing, run_command }
import /src/main { data_bytes, link_copy, output_of, store_files, with_no_store, with_sample }
import /src/test_files { with_bit_flipped }

fn flip_data_bit(at: Int) {
  scenarios.write_file("s/data.1", with_bit_flipped(data_bytes(), at))
}

fn create_with_files(count: Int) {
  files = List.filled_by(count, number => "create /d/file{number}\n").join("")
  _ = output_of("init") + output_of("batch", "mkdir /d\n{files}")
}

// Runs a test on a store whose checkpoints, one and two, share a damaged root. Today's tree is
// sound.
fn with_shared_damage(file_count: Int, scene: fn()) {
  with_no_store(() => {
    create_with_files(file_count)
    root_end = data_bytes().size
    _ = output_of("checkpoint one") + output_of("checkpoint two") + output_of("mkdir /work")
    flip_data_bit(root_end - 5)
    scene()
  })
}

test "check counts the entries, or reports damage, which no change builds on" with scenarios {
  with_sample(() => {
    expect output_of("check") == "ok: 4 entries\n"

    flip_data_bit(data_bytes().size - 20)
    before = store_files()
    for command in ["s check", "s list /", "s move /a /c", "s compact"] {
      expect run_command(command) == CommandResult {
        exit_code: 3,
        stderr: "subtree: the store is damaged: the node at byte 12288 has the wrong checksum\n",
      }
    }

    expect store_files() == before
  })
}

test "check counts today's entries, and reports damage that only a checkpoint has" with scenarios {
  with_sample(() => {
    _ = output_of("checkpoint x") + output_of("delete -r /a")
    expect output_of("check") == "ok: 1 entry\n"

    flip_data_bit(12288 + 20)
    expect output_of("list /") == "@4\tfolder\t/c\n"
    for command in ["list / --at x", "diff x", "restore x", "undelete x /a", "compact"] {
      expect run_command("s {command}").exit_code == 3
    }

    damage = "in checkpoint x, the node at byte 12288 has the wrong checksum"
    expect run_command("s check")
      == CommandResult { exit_code: 3, stderr: "subtree: the store is damaged: {damage}\n" }
  })
}

test "check reports a store that has lost its head as damaged" with scenarios {
  with_sample(() => {
    scenarios.remove_file("s/head")
    expect run_command("s check") == CommandResult {
      exit_code: 3,
      stderr: "subtree: the store is damaged: the head file is missing\n",
    }
  })
}

test "whichever file a store loses, every command reports damage" with scenarios {
  command = each(
    "find /a",
    "list /",
    "list -r /",
    "search / f",
    "check",
    "mkdir /d",
    "create /d",
    "rename /a d",
    "move /a /c",
    "delete /c",
    "batch",
    "compact",
    "checkpoint x",
    "checkpoints",
    "diff x",
    "restore x",
    "undelete x /a",
    "forget x",
  )
  with_sample(() => {
    compactions = each(0, 1)
    for _ in 0..compactions { _ = output_of("compact") }
    (head, data) = ("s/head", "s/data.{compactions + 1}")
    (lost, kept) = if each(true, false) { (head, data[..]) } else { (data[..], head) }
    scenarios.remove_file(lost)

    before = scenarios.read_file_bytes(kept)
    outcome = run_command("s {command}")
    expect outcome.exit_code == 3 and outcome.stderr.starts_with("subtree: the store is damaged: ")
    expect scenarios.read_file_bytes(kept) == before and scenarios.read_file_bytes(lost) is none
  })
}

test "two checkpoints that share damage can be forgotten" with scenarios {
  (names, is_linked) = (each(["one", "two"], ["two", "one"]), each(false, true))
  with_shared_damage(3000, () => {
    before = output_of("list -r /")
    if is_linked { link_copy() }
    for name in names {
      expect run_command("s check").exit_code == 3 and run_command("s compact").exit_code == 3
      expect output_of("forget {name}") == ""
    }

    expect output_of("check") == "ok: 3,002 entries\n" and output_of("compact") == ""
    expect output_of("list -r /") == before
  })
}

test "a damaged checkpoint stops a shared store's other changes, but no other store's"
    with scenarios {
  command = each("mkdir /x", "batch", "checkpoint x", "undelete sound /gone")
  is_linked = each(false, true)
  with_shared_damage(100, () => {
    _ = output_of("mkdir /gone") + output_of("checkpoint sound") + output_of("delete /gone")
    if is_linked { link_copy() }
    expect run_command("s {command}").exit_code == if is_linked { 3 } else { 0 }
  })
}

test "whatever fails, a shared store forgets a damaged checkpoint whole or not at all"
    with scenarios {
  with_shared_damage(100, () => {
    link_copy()
    reads: List<Text> = ["s checkpoints", "b checkpoints", "b list -r /"]
    check_all_or_nothing("b forget one", reads: reads, ignored_files: ["b/data.1"])
  })
}

test "a checkpoint that's made first takes back the restore of a damaged one" with scenarios {
  with_no_store(() => {
    create_with_files(3000)
    _ = output_of("checkpoint c") + output_of("batch", "delete -r /d\nmkdir /work\n")
    flip_data_bit(data_bytes().find_bytes("file1500") else panic("the name was written"))

    _ = output_of("checkpoint safe") + output_of("restore c")
    expect run_command("s list -r /").exit_code == 3
    if each(false, true) { link_copy() }
    expect output_of("restore safe") == "" and output_of("list -r /") == "@3002\tfolder\t/work\n"
    expect output_of("forget c") == "" and output_of("check") == "ok: 1 entry\n"
  })
}

test "wherever a restored checkpoint is damaged, a sound one can be restored" (
  place: u16,
  is_changed: Bool,
  is_linked: Bool,
) with scenarios {
  with_no_store(() => {
    create_with_files(200)
    tree_size = data_bytes().size
    _ = output_of("checkpoint c") + output_of("batch", "delete -r /d\nmkdir /work\n")
    flip_data_bit(Int(place) % tree_size)
    sound = output_of("list -r /") + output_of("checkpoint safe")

    // Either of these may meet the damage, and then it changes nothing.
    _ = run_command("s restore c")
    has_used_id = is_changed and run_command("s mkdir /later").exit_code == 0
    if is_linked { link_copy() }

    expect output_of("restore safe") == "" and output_of("list -r /") == sound
    expect run_command("s check").exit_code == 3
    expect output_of("mkdir /new") == if has_used_id { "@204\n" } else { "@203\n" }
  })
}
