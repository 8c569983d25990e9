// Making, reading, comparing, restoring and forgetting checkpoints.
import server/scenarios { run_command }
import /src/main { expect_refusal, output_of, with_no_store, with_sample }

test "checkpoints are listed oldest first, and each needs a good name that's free" with scenarios {
  with_sample(() => {
    expect output_of("checkpoints") == ""
    for name in ["z", "'é 1'", "-- -a"] { expect output_of("checkpoint {name}") == "" }
    expect output_of("checkpoints") == "z\né 1\n-a\n"
    expect output_of("find /c --at=-a") == "@4\tfolder\t/c\n"

    expect_refusal("checkpoint z", "there's already a checkpoint named z")
    for name in ["a/b", "..", "''"] { expect run_command("s checkpoint {name}").exit_code == 2 }
  })
}

test "with --at, a command answers as it did when the checkpoint was made" with scenarios {
  questions = ["find @3", "find /c/a", "find @5", "list /a", "list @3", "list -r /", "search / f"]
  with_sample(() => {
    answers = questions.map(question => run_command("s {question}"))
    _ = output_of("checkpoint then") + output_of("batch", "move /a /c\ndelete @3\ncreate /f\n")
    if each(true, false) { _ = output_of("compact") }

    for index, question in questions {
      expect run_command("s {question} --at then") == answers[index]
      expect run_command("s {question}") != answers[index]
    }
  })
}

test "naming a checkpoint that isn't there is refused" with scenarios {
  with_sample(() => {
    if each(true, false) { _ = output_of("checkpoint other") }
    for command in [
      "find / --at x",
      "list / --at x",
      "list -r / --at x",
      "search / f --at x",
      "restore x",
      "forget x",
      "diff x",
      "diff x x",
      "undelete x /a",
      "undelete x /nowhere",
    ] {
      expect_refusal(command, "there's no checkpoint named x")
    }
  })
}

test "a reorganization is reviewed and taken back" with scenarios {
  with_no_store(() => {
    _ = output_of("init")
    setup = """
      mkdir /src
      mkdir /src/lib
      create /src/lib/a
      mkdir /tmp
      create /tmp/x
      create /notes
      mkdir /doc
      create /doc/d

      """
    expect output_of("batch", setup) == "@1\n@2\n@3\n@4\n@5\n@6\n@7\n@8\n"
    expect output_of("checkpoint before") == ""

    reorganization = """
      mkdir /new
      move /src /new --as v1
      delete -r /tmp
      rename /notes n
      rename /n notes
      rename /doc old
      mkdir /doc
      move /old/d /doc
      delete /old

      """
    expect output_of("batch", reorganization) == "@9\n@10\n"
    expect output_of("diff before") == """
      moved\t@1\tfolder\t/src\t/new/v1
      deleted\t@4\tfolder\t/tmp
      deleted\t@5\tfile\t/tmp/x
      deleted\t@7\tfolder\t/doc
      moved\t@8\tfile\t/doc/d\t/doc/d
      added\t@9\tfolder\t/new
      added\t@10\tfolder\t/doc

      """

    expect output_of("restore before") == "" and output_of("create @4/y") == "@11\n"
    expect output_of("list -r / --at before") == """
      @7\tfolder\t/doc
      @8\tfile\t/doc/d
      @6\tfile\t/notes
      @1\tfolder\t/src
      @2\tfolder\t/src/lib
      @3\tfile\t/src/lib/a
      @4\tfolder\t/tmp
      @5\tfile\t/tmp/x

      """
  })
}

test "two checkpoints can be compared in either order" with scenarios {
  with_sample(() => {
    _ = output_of("checkpoint x") + output_of("batch", "rename /a z\ndelete @3\n")
    _ = output_of("checkpoint y") + output_of("delete /c")
    expect output_of("diff x y") == "moved\t@1\tfolder\t/a\t/z\ndeleted\t@3\tfile\t/a/b/f\n"
    expect output_of("diff y x") == "moved\t@1\tfolder\t/z\t/a\nadded\t@3\tfile\t/a/b/f\n"
    expect output_of("diff x x") == ""
    expect_refusal("diff x z", "there's no checkpoint named z")
  })
}

test "a restore goes back or forward, with the old ids, and gives none out again" with scenarios {
  with_sample(() => {
    before = output_of("list -r /") + output_of("checkpoint before")
    expect output_of("batch", "delete -r /a\nmkdir /a\n") == "@5\n"
    after = output_of("list -r /") + output_of("checkpoint after")
    expect output_of("mkdir /lost") == "@6\n"

    expect output_of("restore before") == "" and output_of("list -r /") == before
    expect_refusal("find @5", "@5 doesn't exist")
    expect output_of("create @2/g") == "@7\n"
    expect output_of("restore after") == "" and output_of("list -r /") == after
    expect output_of("mkdir /d") == "@8\n" and output_of("checkpoints") == "before\nafter\n"
  })
}

test "a restore that has no node to write leaves a store that opens" with scenarios {
  with_sample(() => {
    before = output_of("list -r /") + output_of("checkpoint x")
    _ = output_of("move /a /c")
    for _ in 0..2 {
      expect output_of("restore x") == "" and output_of("list -r /") == before
    }

    expect output_of("mkdir /d") == "@5\n"
  })
}

test "a checkpoint of a new store can be restored" with scenarios {
  with_no_store(() => {
    _ = output_of("init") + output_of("checkpoint new") + output_of("restore new")
    expect output_of("mkdir /a") == "@1\n" and output_of("restore new") == ""
    expect output_of("list /") == "" and output_of("mkdir /a") == "@2\n"
  })
}

test "forget removes just that checkpoint, and frees its name" with scenarios {
  with_sample(() => {
    before = output_of("list -r /") + output_of("checkpoint x") + output_of("checkpoint y")
    _ = output_of("delete -r /a")
    expect output_of("forget x") == "" and output_of("checkpoints") == "y\n"
    expect_refusal("restore x", "there's no checkpoint named x")
    expect output_of("list -r / --at y") == before

    expect output_of("checkpoint x") == "" and output_of("checkpoints") == "y\nx\n"
    expect output_of("list -r / --at x") == "@4\tfolder\t/c\n"
    expect output_of("forget y") + output_of("forget x") + output_of("checkpoints") == ""
    expect output_of("check") == "ok: 1 entry\n"
  })
}
