// These tests run the real main on a simulated machine. They cover the commands about entries, and
// scenes/ has a file for each other subject, which uses the helpers here.
import io
import server/scenarios { CommandResult, run_command }
import ./test_files

// A batch that swaps the names of the sample's /a and /c.
pub const swap_names = "rename /a spare\nrename /c a\nrename /spare c\n"

pub fn with_no_store(scene: fn()) { scenarios.run(main, autostart: false, scene) }

// Runs a test on a store that has /a (@1), /a/b (@2), /a/b/f (@3, a file) and /c (@4).
pub fn with_sample(scene: fn()) {
  with_no_store(() => {
    for command in ["init", "mkdir /a", "mkdir /a/b", "create /a/b/f", "mkdir /c"] {
      _ = output_of(command)
    }

    scene()
  })
}

// Runs a command that has to succeed on the store named s, and returns what it prints.
pub fn output_of(command: Str, input: Str = "") -> Text {
  outcome = run_command("s {command}", input: input)
  expect outcome.exit_code == 0 and outcome.stderr == ""
  outcome.stdout
}

pub fn expect_refusal(command: Str, message: Str, input: [u8] = []) {
  before = store_files()
  expect run_command("s {command}", input: input)
    == CommandResult { exit_code: 1, stderr: "subtree: {message}\n" }
  expect store_files() == before
}

pub fn listing_of(store: Str) -> Text {
  expect run_command("{store} check").exit_code == 0
  run_command("{store} list -r /").stdout
}

pub fn store_files() -> List<List<u8>?> {
  ["s/head", "s/data.1"].map(path => scenarios.read_file_bytes(path))
}

pub fn data_bytes() -> List<u8> {
  scenarios.read_file_bytes("s/data.1") else panic("the store has a data file")
}

pub fn remove_store(store: Path) {
  scenarios.main_host().run_function(() => io.remove_tree(store) catch e { panic("{e}") })
}

// Copies the store s as `cp -al s b` does.
pub fn link_copy() {
  scenarios.main_host().run_function(() => test_files.link_copy("s", "b") catch e { panic("{e}") })
}

test "a new entry is found by its path and by its id" with scenarios {
  with_sample(() => {
    expect output_of("create @2/g") == "@5\n"
    for address in ["/a/b/g", "@5", "@1/b/g"] {
      expect output_of("find {address}") == "@5\tfile\t/a/b/g\n"
    }

    expect output_of("find /") == "@0\tfolder\t/\n"
    expect_refusal("find /a/g", "/a/g doesn't exist")
    expect_refusal("find @6", "@6 doesn't exist")
  })
}

test "an entry needs a folder to go in, and a name that's free" with scenarios {
  with_sample(() => {
    expect_refusal("mkdir /x/y", "/x doesn't exist")
    expect_refusal("create /a/b/f/g", "/a/b/f isn't a folder")
    expect_refusal("create /a/b", "the folder already has an entry named b")
    expect_refusal("mkdir /", "the path has to end with the new entry's name")
    expect_refusal("init", "s: a new store needs an empty folder")
  })
}

test "a folder is listed in the order of its names, with or without what's beneath" with scenarios {
  with_sample(() => {
    _ = output_of("create /a/a")
    expect output_of("list /") == "@1\tfolder\t/a\n@4\tfolder\t/c\n"
    expect output_of("list @1") == "@5\tfile\t/a/a\n@2\tfolder\t/a/b\n"
    expect output_of("list -r /a") == "@5\tfile\t/a/a\n@2\tfolder\t/a/b\n@3\tfile\t/a/b/f\n"
    expect output_of("list /c") == ""
    expect_refusal("list /a/a", "/a/a isn't a folder")
  })
}

test "a search finds a name at every depth beneath a folder" with scenarios {
  with_sample(() => {
    _ = output_of("mkdir /c/f")
    expect output_of("search / f") == "@3\tfile\t/a/b/f\n@5\tfolder\t/c/f\n"
    expect output_of("search /a f") == "@3\tfile\t/a/b/f\n"
    expect output_of("search /a a") == ""
  })
}

test "a moved subtree keeps its ids, and is only at its new path" with scenarios {
  with_sample(() => {
    expect output_of("move /a /c") == ""
    expect output_of("list -r /c") == "@1\tfolder\t/c/a\n@2\tfolder\t/c/a/b\n@3\tfile\t/c/a/b/f\n"
    for path in ["/a", "/a/b", "/a/b/f"] { expect_refusal("find {path}", "{path} doesn't exist") }

    expect output_of("move @2 / --as d") == "" and output_of("rename /d/f g") == ""
    expect output_of("find @3") == "@3\tfile\t/d/g\n"
  })
}

test "a move into itself, or onto a sibling's name, is refused" with scenarios {
  with_sample(() => {
    for command in ["move /a /a", "move /a /a/b", "move @1 @2 --as x"] {
      expect_refusal(command, "a folder can't be moved inside itself")
    }

    for command in ["move /a/b / --as c", "rename /a c"] {
      expect_refusal(command, "the folder already has an entry named c")
    }

    expect_refusal("move /c /a/b/f", "/a/b/f isn't a folder")
    expect_refusal("move /c /x", "/x doesn't exist")
    expect_refusal("move / /c", "the root can't be moved, renamed or deleted")
    expect run_command("s rename /a x/y").exit_code == 2
  })
}

test "a move to where the entry already is succeeds" with scenarios {
  with_sample(() => {
    before = output_of("list -r /")
    expect output_of(each("move /a/b /a", "rename /a a")) == "" and output_of("list -r /") == before
  })
}

test "a folder that isn't empty is only deleted with -r, and its ids aren't reused" with scenarios {
  with_sample(() => {
    expect_refusal("delete /a", "/a isn't empty (-r deletes what's in it too)")
    expect_refusal("delete -r /", "the root can't be moved, renamed or deleted")
    expect output_of("delete /c") == "" and output_of("delete -r /a") == ""
    expect output_of("list -r /") == ""
    expect_refusal("find @3", "@3 doesn't exist")
    expect output_of("mkdir /a") == "@5\n"
  })
}

test "refused moves leave no trace, and one by id is found after a compaction" with scenarios {
  with_no_store(() => {
    expect output_of("init") == ""
    setup = """
      mkdir /a
      mkdir /a/b
      create /a/b/x
      mkdir /k
      create /k/x
      mkdir '/a/My work'
      mkdir @6/x
      create /a/X

      """
    expect output_of("batch", setup) == "@1\n@2\n@3\n@4\n@5\n@6\n@7\n@8\n"
    expect_refusal("move /a /a/b", "a folder can't be moved inside itself")
    expect_refusal("move /a /k --as x", "the folder already has an entry named x")
    expect output_of("move @1 //k/ --as z") == "" and output_of("compact") == ""
    expect output_of("search / x")
      == "@5\tfile\t/k/x\n@7\tfolder\t/k/z/My work/x\n@3\tfile\t/k/z/b/x\n"
    expect output_of("check") == "ok: 8 entries\n"
  })
}

test "a bad command line exits with 2, and a damaged store with 3" with scenarios {
  with_sample(() => {
    expect run_command("s mkdir a").exit_code == 2
    expect run_command("t find /").stderr
      == "subtree: t: there's no store here (make one with init)\n"
    scenarios.write_file("s/head", "junk")
    expect run_command("s find /") == CommandResult {
      exit_code: 3,
      stderr: "subtree: the store is damaged: the head file can't be read\n",
    }
  })
}
