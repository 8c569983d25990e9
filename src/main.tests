// These tests run the real main on a simulated machine.
import io
import server/scenarios { CommandResult, run_command }
import ./test_files

// Runs a command that has to succeed on the store named s, and returns what it prints.
pub fn output_of(command: Str, input: Str = "") -> Text {
  outcome = run_command("s {command}", input: input)
  expect outcome.exit_code == 0 and outcome.stderr == ""
  outcome.stdout
}

pub fn with_no_store(scene: fn()) { scenarios.run(main, autostart: false, scene) }

// Runs a test on a store that has /a (@1), /a/b (@2), /a/b/f (@3, a file) and /c (@4).
pub fn with_sample(scene: fn()) {
  with_no_store(() => {
    for command in ["init", "mkdir /a", "mkdir /a/b", "create /a/b/f", "mkdir /c"] {
      _ = output_of(command)
    }

    scene()
  })
}

pub fn store_files() -> List<List<u8>?> {
  ["s/head", "s/data.1"].map(path => scenarios.read_file_bytes(path))
}

pub fn expect_refusal(command: Str, message: Str, input: [u8] = []) {
  before = store_files()
  expect run_command("s {command}", input: input)
    == CommandResult { exit_code: 1, stderr: "subtree: {message}\n" }
  expect store_files() == before
}

test "a new entry is found by its path and by its id" with scenarios {
  with_sample(() => {
    expect output_of("create @2/g") == "@5\n"
    for address in ["/a/b/g", "@5", "@1/b/g"] {
      expect output_of("find {address}") == "@5\tfile\t/a/b/g\n"
    }

    expect output_of("find /") == "@0\tfolder\t/\n"
    expect_refusal("find /a/g", "/a/g doesn't exist")
    expect_refusal("find @6", "@6 doesn't exist")
  })
}

test "an entry needs a folder to go in, and a name that's free" with scenarios {
  with_sample(() => {
    expect_refusal("mkdir /x/y", "/x doesn't exist")
    expect_refusal("create /a/b/f/g", "/a/b/f isn't a folder")
    expect_refusal("create /a/b", "the folder already has an entry named b")
    expect_refusal("mkdir /", "the path has to end with the new entry's name")
    expect_refusal("init", "s: a new store needs an empty folder")
  })
}

test "a folder is listed in the order of its names, with or without what's beneath" with scenarios {
  with_sample(() => {
    _ = output_of("create /a/a")
    expect output_of("list /") == "@1\tfolder\t/a\n@4\tfolder\t/c\n"
    expect output_of("list @1") == "@5\tfile\t/a/a\n@2\tfolder\t/a/b\n"
    expect output_of("list -r /a") == "@5\tfile\t/a/a\n@2\tfolder\t/a/b\n@3\tfile\t/a/b/f\n"
    expect output_of("list /c") == ""
    expect_refusal("list /a/a", "/a/a isn't a folder")
  })
}

test "a search finds a name at every depth beneath a folder" with scenarios {
  with_sample(() => {
    _ = output_of("mkdir /c/f")
    expect output_of("search / f") == "@3\tfile\t/a/b/f\n@5\tfolder\t/c/f\n"
    expect output_of("search /a f") == "@3\tfile\t/a/b/f\n"
    expect output_of("search /a a") == ""
  })
}

test "a moved subtree keeps its ids, and is only at its new path" with scenarios {
  with_sample(() => {
    expect output_of("move /a /c") == ""
    expect output_of("list -r /c") == "@1\tfolder\t/c/a\n@2\tfolder\t/c/a/b\n@3\tfile\t/c/a/b/f\n"
    for path in ["/a", "/a/b", "/a/b/f"] { expect_refusal("find {path}", "{path} doesn't exist") }

    expect output_of("move @2 / --as d") == "" and output_of("rename /d/f g") == ""
    expect output_of("find @3") == "@3\tfile\t/d/g\n"
  })
}

test "a move into itself, or onto a sibling's name, is refused" with scenarios {
  with_sample(() => {
    for command in ["move /a /a", "move /a /a/b", "move @1 @2 --as x"] {
      expect_refusal(command, "a folder can't be moved inside itself")
    }

    for command in ["move /a/b / --as c", "rename /a c"] {
      expect_refusal(command, "the folder already has an entry named c")
    }

    expect_refusal("move /c /a/b/f", "/a/b/f isn't a folder")
    expect_refusal("move /c /x", "/x doesn't exist")
    expect_refusal("move / /c", "the root can't be moved, renamed or deleted")
    expect run_command("s rename /a x/y").exit_code == 2
  })
}

test "a move to where the entry already is succeeds" with scenarios {
  with_sample(() => {
    before = output_of("list -r /")
    expect output_of(each("move /a/b /a", "rename /a a")) == "" and output_of("list -r /") == before
  })
}

test "a folder that isn't empty is only deleted with -r, and its ids aren't reused" with scenarios {
  with_sample(() => {
    expect_refusal("delete /a", "/a isn't empty (-r deletes what's in it too)")
    expect_refusal("delete -r /", "the root can't be moved, renamed or deleted")
    expect output_of("delete /c") == "" and output_of("delete -r /a") == ""
    expect output_of("list -r /") == ""
    expect_refusal("find @3", "@3 doesn't exist")
    expect output_of("mkdir /a") == "@5\n"
  })
}

pub const swap_names = "rename /a spare\nrename /c a\nrename /spare c\n"

test "a bad command line exits with 2, and a damaged store with 3" with scenarios {
  with_sample(() => {
    expect run_command("s mkdir a").exit_code == 2
    expect run_command("t find /").stderr
      == "subtree: t: there's no store here (make one with init)\n"
    scenarios.write_file("s/head", "junk")
    expect run_command("s find /") == CommandResult {
      exit_code: 3,
      stderr: "subtree: the store is damaged: the head file can't be read\n",
    }
  })
}

pub fn remove_store(store: Path) {
  scenarios.main_host().run_function(() => io.remove_tree(store) catch e { panic("{e}") })
}

pub fn listing_of(store: Str) -> Text {
  expect run_command("{store} check").exit_code == 0
  run_command("{store} list -r /").stdout
}

// Copies the store s as `cp -al s b` does.
pub fn link_copy() {
  scenarios.main_host().run_function(() => test_files.link_copy("s", "b") catch e { panic("{e}") })
}

test "checkpoints are listed oldest first, and each needs a good name that's free" with scenarios {
  with_sample(() => {
    expect output_of("checkpoints") == ""
    for name in ["z", "'é 1'", "-- -a"] { expect output_of("checkpoint {name}") == "" }
    expect output_of("checkpoints") == "z\né 1\n-a\n"
    expect output_of("find /c --at=-a") == "@4\tfolder\t/c\n"

    expect_refusal("checkpoint z", "there's already a checkpoint named z")
    for name in ["a/b", "..", "''"] { expect run_command("s checkpoint {name}").exit_code == 2 }
  })
}

test "with --at, a command answers as it did when the checkpoint was made" with scenarios {
  questions = ["find @3", "find /c/a", "find @5", "list /a", "list @3", "list -r /", "search / f"]
  with_sample(() => {
    answers = questions.map(question => run_command("s {question}"))
    _ = output_of("checkpoint then") + output_of("batch", "move /a /c\ndelete @3\ncreate /f\n")
    if each(true, false) { _ = output_of("compact") }

    for index, question in questions {
      expect run_command("s {question} --at then") == answers[index]
      expect run_command("s {question}") != answers[index]
    }
  })
}

test "naming a checkpoint that isn't there is refused" with scenarios {
  with_sample(() => {
    if each(true, false) { _ = output_of("checkpoint other") }
    for command in [
      "find / --at x",
      "list / --at x",
      "list -r / --at x",
      "search / f --at x",
      "restore x",
      "forget x",
      "diff x",
      "diff x x",
      "undelete x /a",
      "undelete x /nowhere",
    ] {
      expect_refusal(command, "there's no checkpoint named x")
    }
  })
}

test "a restore goes back or forward, with the old ids, and gives none out again" with scenarios {
  with_sample(() => {
    before = output_of("list -r /") + output_of("checkpoint before")
    expect output_of("batch", "delete -r /a\nmkdir /a\n") == "@5\n"
    after = output_of("list -r /") + output_of("checkpoint after")
    expect output_of("mkdir /lost") == "@6\n"

    expect output_of("restore before") == "" and output_of("list -r /") == before
    expect_refusal("find @5", "@5 doesn't exist")
    expect output_of("create @2/g") == "@7\n"
    expect output_of("restore after") == "" and output_of("list -r /") == after
    expect output_of("mkdir /d") == "@8\n" and output_of("checkpoints") == "before\nafter\n"
  })
}

test "a restore that has no node to write leaves a store that opens" with scenarios {
  with_sample(() => {
    before = output_of("list -r /") + output_of("checkpoint x")
    _ = output_of("move /a /c")
    for _ in 0..2 {
      expect output_of("restore x") == "" and output_of("list -r /") == before
    }

    expect output_of("mkdir /d") == "@5\n"
  })
}

test "a checkpoint of a new store can be restored" with scenarios {
  with_no_store(() => {
    _ = output_of("init") + output_of("checkpoint new") + output_of("restore new")
    expect output_of("mkdir /a") == "@1\n" and output_of("restore new") == ""
    expect output_of("list /") == "" and output_of("mkdir /a") == "@2\n"
  })
}

test "forget removes just that checkpoint, and frees its name" with scenarios {
  with_sample(() => {
    before = output_of("list -r /") + output_of("checkpoint x") + output_of("checkpoint y")
    _ = output_of("delete -r /a")
    expect output_of("forget x") == "" and output_of("checkpoints") == "y\n"
    expect_refusal("restore x", "there's no checkpoint named x")
    expect output_of("list -r / --at y") == before

    expect output_of("checkpoint x") == "" and output_of("checkpoints") == "y\nx\n"
    expect output_of("list -r / --at x") == "@4\tfolder\t/c\n"
    expect output_of("forget y") + output_of("forget x") + output_of("checkpoints") == ""
    expect output_of("check") == "ok: 1 entry\n"
  })
}

test "a reorganization is reviewed and taken back" with scenarios {
  with_no_store(() => {
    _ = output_of("init")
    setup = """
      mkdir /src
      mkdir /src/lib
      create /src/lib/a
      mkdir /tmp
      create /tmp/x
      create /notes
      mkdir /doc
      create /doc/d

      """
    expect output_of("batch", setup) == "@1\n@2\n@3\n@4\n@5\n@6\n@7\n@8\n"
    expect output_of("checkpoint before") == ""

    reorganization = """
      mkdir /new
      move /src /new --as v1
      delete -r /tmp
      rename /notes n
      rename /n notes
      rename /doc old
      mkdir /doc
      move /old/d /doc
      delete /old

      """
    expect output_of("batch", reorganization) == "@9\n@10\n"
    expect output_of("diff before") == """
      moved\t@1\tfolder\t/src\t/new/v1
      deleted\t@4\tfolder\t/tmp
      deleted\t@5\tfile\t/tmp/x
      deleted\t@7\tfolder\t/doc
      moved\t@8\tfile\t/doc/d\t/doc/d
      added\t@9\tfolder\t/new
      added\t@10\tfolder\t/doc

      """

    expect output_of("restore before") == "" and output_of("create @4/y") == "@11\n"
    expect output_of("list -r / --at before") == """
      @7\tfolder\t/doc
      @8\tfile\t/doc/d
      @6\tfile\t/notes
      @1\tfolder\t/src
      @2\tfolder\t/src/lib
      @3\tfile\t/src/lib/a
      @4\tfolder\t/tmp
      @5\tfile\t/tmp/x

      """
  })
}

test "two checkpoints can be compared in either order" with scenarios {
  with_sample(() => {
    _ = output_of("checkpoint x") + output_of("batch", "rename /a z\ndelete @3\n")
    _ = output_of("checkpoint y") + output_of("delete /c")
    expect output_of("diff x y") == "moved\t@1\tfolder\t/a\t/z\ndeleted\t@3\tfile\t/a/b/f\n"
    expect output_of("diff y x") == "moved\t@1\tfolder\t/z\t/a\nadded\t@3\tfile\t/a/b/f\n"
    expect output_of("diff x x") == ""
    expect_refusal("diff x z", "there's no checkpoint named z")
  })
}

pub fn data_bytes() -> List<u8> {
  scenarios.read_file_bytes("s/data.1") else panic("the store has a data file")
}

test "a deleted folder comes back to its parent, and later work is kept" with scenarios {
  with_no_store(() => {
    _ = output_of("init")
    setup = """
      mkdir /src
      mkdir /src/lib
      create /src/lib/a
      mkdir /src/lib/deep
      create /src/lib/deep/b
      create /src/main
      create /src/junk

      """
    expect output_of("batch", setup) == "@1\n@2\n@3\n@4\n@5\n@6\n@7\n"
    expect output_of("checkpoint monday") == ""

    later_work = """
      delete -r /src/lib
      delete /src/junk
      rename /src app
      mkdir /src
      move /app/main /src

      """
    expect output_of("batch", later_work) == "@8\n"
    expect_refusal("undelete monday @4", "the entry's parent is gone: it was in @2")
    expect_refusal("undelete monday /src/main", "@6 still exists")
    expect output_of("undelete monday /src/lib") == "@2\tfolder\t/app/lib\n"
    expect output_of("list -r /") == """
      @1\tfolder\t/app
      @2\tfolder\t/app/lib
      @3\tfile\t/app/lib/a
      @4\tfolder\t/app/lib/deep
      @5\tfile\t/app/lib/deep/b
      @8\tfolder\t/src
      @6\tfile\t/src/main

      """
  })
}

test "an undelete takes back a whole delete, and uses up no id" with scenarios {
  address = each("/a", "/a/b", "@1/b/f", "@4")
  with_sample(() => {
    before = output_of("list -r /") + output_of("checkpoint x")
    found = output_of("find {address}") + output_of("delete -r {address}")
    if each(true, false) { _ = output_of("compact") }

    expect output_of("undelete x {address}") == found
    expect output_of("diff x") == "" and output_of("list -r /") == before
    expect output_of("mkdir /d") == "@5\n" and output_of("list -r / --at x") == before
  })
}

test "an undelete gives the first of its reasons to refuse" with scenarios {
  with_sample(() => {
    _ = output_of("checkpoint x")
    _ = output_of("batch", "move /a/b/f /c\ndelete -r /a\nmkdir /a\nmkdir /a/b\n")

    expect_refusal("undelete x /c/f", "/c/f doesn't exist")
    expect_refusal("undelete x @5", "@5 doesn't exist")
    expect_refusal("undelete x /", "@0 still exists")
    expect_refusal("undelete x /c", "@4 still exists")
    expect_refusal("undelete x /a/b/f", "@3 still exists")
    expect_refusal("undelete x /a/b", "the entry's parent is gone: it was in @1")
    expect_refusal("undelete x /a", "the folder already has an entry named a")

    expect output_of("rename /a new") == "" and output_of("undelete x /a") == "@1\tfolder\t/a\n"
  })
}

test "an undelete leaves a folder that was moved out as it is now" with scenarios {
  with_sample(() => {
    _ = output_of("create /a/g") + output_of("checkpoint x")
    _ = output_of("batch", "move /a/b /c\ndelete /c/b/f\ndelete -r /a\n")

    expect output_of("undelete x /a") == "@1\tfolder\t/a\n"
    expect output_of("list -r /")
      == "@1\tfolder\t/a\n@5\tfile\t/a/g\n@4\tfolder\t/c\n@2\tfolder\t/c/b\n"
    expect output_of("undelete x /a/b/f") == "@3\tfile\t/c/b/f\n"
    expect output_of("check") == "ok: 5 entries\n"
  })
}

test "an undelete needs its name to be free, and refills no folder that moved out" with scenarios {
  with_no_store(() => {
    expect output_of("init") == ""
    setup = "mkdir /a\nmkdir /a/b\ncreate /a/b/c\ncreate /a/f\nmkdir /k\n"
    expect output_of("batch", setup) == "@1\n@2\n@3\n@4\n@5\n"
    expect output_of("checkpoint before") == ""

    later_work = "move /a/b /k\ndelete /k/b/c\ndelete -r /a\nmkdir /a\nend\n"
    expect output_of("batch --require-end", later_work) == "@6\n"
    expect_refusal("undelete before /a", "the folder already has an entry named a")
    expect output_of("rename /a other") == ""
    expect output_of("undelete before /a") == "@1\tfolder\t/a\n"
    expect output_of("diff before")
      == "moved\t@2\tfolder\t/a/b\t/k/b\ndeleted\t@3\tfile\t/a/b/c\nadded\t@6\tfolder\t/other\n"
  })
}

test "an entry can come back beneath a folder that it used to hold" with scenarios {
  with_sample(() => {
    _ = output_of("mkdir /a/b/d") + output_of("checkpoint x")
    _ = output_of("batch", "move /a/b/d /\nmove /a /d\ndelete -r /d/a/b\n")
    expect output_of("undelete x /a/b") == "@2\tfolder\t/d/a/b\n"
    expect output_of("list -r /d") == "@1\tfolder\t/d/a\n@2\tfolder\t/d/a/b\n@3\tfile\t/d/a/b/f\n"
    expect output_of("check") == "ok: 5 entries\n"
  })
}

test "what a restore took away can be undeleted from a later checkpoint" with scenarios {
  with_sample(() => {
    _ = output_of("checkpoint x") + output_of("mkdir /c/d") + output_of("checkpoint y")
    _ = output_of("restore x")
    expect output_of("undelete y /c/d") == "@5\tfolder\t/c/d\n"
    expect output_of("mkdir /e") == "@6\n" and output_of("check") == "ok: 6 entries\n"
  })
}
