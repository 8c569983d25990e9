// Bringing back a deleted entry from a checkpoint.
import server/scenarios
import /src/main { expect_refusal, output_of, with_no_store, with_sample }

test "a deleted folder comes back to its parent, and later work is kept" with scenarios {
  with_no_store(() => {
    _ = output_of("init")
    setup = """
      mkdir /src
      mkdir /src/lib
      create /src/lib/a
      mkdir /src/lib/deep
      create /src/lib/deep/b
      create /src/main
      create /src/junk

      """
    expect output_of("batch", setup) == "@1\n@2\n@3\n@4\n@5\n@6\n@7\n"
    expect output_of("checkpoint monday") == ""

    later_work = """
      delete -r /src/lib
      delete /src/junk
      rename /src app
      mkdir /src
      move /app/main /src

      """
    expect output_of("batch", later_work) == "@8\n"
    expect_refusal("undelete monday @4", "the entry's parent is gone: it was in @2")
    expect_refusal("undelete monday /src/main", "@6 still exists")
    expect output_of("undelete monday /src/lib") == "@2\tfolder\t/app/lib\n"
    expect output_of("list -r /") == """
      @1\tfolder\t/app
      @2\tfolder\t/app/lib
      @3\tfile\t/app/lib/a
      @4\tfolder\t/app/lib/deep
      @5\tfile\t/app/lib/deep/b
      @8\tfolder\t/src
      @6\tfile\t/src/main

      """
  })
}

test "an undelete takes back a whole delete, and uses up no id" with scenarios {
  address = each("/a", "/a/b", "@1/b/f", "@4")
  with_sample(() => {
    before = output_of("list -r /") + output_of("checkpoint x")
    found = output_of("find {address}") + output_of("delete -r {address}")
    if each(true, false) { _ = output_of("compact") }

    expect output_of("undelete x {address}") == found
    expect output_of("diff x") == "" and output_of("list -r /") == before
    expect output_of("mkdir /d") == "@5\n" and output_of("list -r / --at x") == before
  })
}

test "an undelete gives the first of its reasons to refuse" with scenarios {
  with_sample(() => {
    _ = output_of("checkpoint x")
    _ = output_of("batch", "move /a/b/f /c\ndelete -r /a\nmkdir /a\nmkdir /a/b\n")

    expect_refusal("undelete x /c/f", "/c/f doesn't exist")
    expect_refusal("undelete x @5", "@5 doesn't exist")
    expect_refusal("undelete x /", "@0 still exists")
    expect_refusal("undelete x /c", "@4 still exists")
    expect_refusal("undelete x /a/b/f", "@3 still exists")
    expect_refusal("undelete x /a/b", "the entry's parent is gone: it was in @1")
    expect_refusal("undelete x /a", "the folder already has an entry named a")

    expect output_of("rename /a new") == "" and output_of("undelete x /a") == "@1\tfolder\t/a\n"
  })
}

test "an undelete leaves a folder that was moved out as it is now" with scenarios {
  with_sample(() => {
    _ = output_of("create /a/g") + output_of("checkpoint x")
    _ = output_of("batch", "move /a/b /c\ndelete /c/b/f\ndelete -r /a\n")

    expect output_of("undelete x /a") == "@1\tfolder\t/a\n"
    expect output_of("list -r /")
      == "@1\tfolder\t/a\n@5\tfile\t/a/g\n@4\tfolder\t/c\n@2\tfolder\t/c/b\n"
    expect output_of("undelete x /a/b/f") == "@3\tfile\t/c/b/f\n"
    expect output_of("check") == "ok: 5 entries\n"
  })
}

test "an undelete needs its name to be free, and refills no folder that moved out" with scenarios {
  with_no_store(() => {
    expect output_of("init") == ""
    setup = "mkdir /a\nmkdir /a/b\ncreate /a/b/c\ncreate /a/f\nmkdir /k\n"
    expect output_of("batch", setup) == "@1\n@2\n@3\n@4\n@5\n"
    expect output_of("checkpoint before") == ""

    later_work = "move /a/b /k\ndelete /k/b/c\ndelete -r /a\nmkdir /a\nend\n"
    expect output_of("batch --require-end", later_work) == "@6\n"
    expect_refusal("undelete before /a", "the folder already has an entry named a")
    expect output_of("rename /a other") == ""
    expect output_of("undelete before /a") == "@1\tfolder\t/a\n"
    expect output_of("diff before")
      == "moved\t@2\tfolder\t/a/b\t/k/b\ndeleted\t@3\tfile\t/a/b/c\nadded\t@6\tfolder\t/other\n"
  })
}

test "an entry can come back beneath a folder that it used to hold" with scenarios {
  with_sample(() => {
    _ = output_of("mkdir /a/b/d") + output_of("checkpoint x")
    _ = output_of("batch", "move /a/b/d /\nmove /a /d\ndelete -r /d/a/b\n")
    expect output_of("undelete x /a/b") == "@2\tfolder\t/d/a/b\n"
    expect output_of("list -r /d") == "@1\tfolder\t/d/a\n@2\tfolder\t/d/a/b\n@3\tfile\t/d/a/b/f\n"
    expect output_of("check") == "ok: 5 entries\n"
  })
}

test "what a restore took away can be undeleted from a later checkpoint" with scenarios {
  with_sample(() => {
    _ = output_of("checkpoint x") + output_of("mkdir /c/d") + output_of("checkpoint y")
    _ = output_of("restore x")
    expect output_of("undelete y /c/d") == "@5\tfolder\t/c/d\n"
    expect output_of("mkdir /e") == "@6\n" and output_of("check") == "ok: 6 entries\n"
  })
}
