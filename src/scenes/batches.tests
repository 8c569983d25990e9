// Batches, with and without an end line.
import server/scenarios
import /src/main { expect_refusal, output_of, swap_names, with_no_store, with_sample }

const incomplete = "the script is incomplete: it has no whole end line"
const after_end = "only blank lines and comments may follow end"

test "a batch makes its changes in order, and prints the new ids" with scenarios {
  with_sample(() => {
    script = "# Swap them.\n{swap_names}\nmkdir '/a/my work'\r\ncreate @5/g\ndelete -r /c/b\n"
    expect output_of("batch", script) == "@5\n@6\n" and output_of("batch", "") == ""
    expect output_of("list -r /")
      == "@4\tfolder\t/a\n@5\tfolder\t/a/my work\n@6\tfile\t/a/my work/g\n@1\tfolder\t/c\n"
  })
}

test "one bad line refuses the whole batch" with scenarios {
  with_sample(() => {
    for (line, reason) in [
      ("move /c /c/d\n", "a folder can't be moved inside itself"),
      ("list /\n", "a batch takes only mkdir, create, rename, move and delete"),
      ("frob /a\n", "unknown command frob"),
      ("mkdir '/x\n", "it has an open quote, or ends with a backslash"),
      ("delete -r /a", "it has no newline, so it may have been cut short"),
    ] {
      expect_refusal("batch", "line 2: {reason}", "mkdir /c/d\n{line}")
    }

    expect_refusal("batch", "line 1: it isn't UTF-8", [0xff, '\n'])
  })
}

test "a batch takes no command about checkpoints" with scenarios {
  with_sample(() => {
    _ = output_of("checkpoint x")
    for line in [
      "checkpoint y", "checkpoints", "diff x", "restore x", "forget x", "undelete x /a",
    ] {
      message = "line 1: a batch takes only mkdir, create, rename, move and delete"
      expect_refusal("batch", message, "{line}\n")
    }
  })
}

test "a batch that requires an end line is only made if it has one" with scenarios {
  with_no_store(() => {
    _ = output_of("init")
    script =
      "mkdir /live\nmkdir /next\ncreate /next/end\n  end  # all there\n\n# made by a script\n"
    expect output_of("batch --require-end", script) == "@1\n@2\n@3\n"

    expect_refusal("batch --require-end", incomplete, "mkdir /spare\nrename /live old\n")
    expect_refusal("batch --require-end", incomplete, "")
    two_ends = "rename /live old\nend\nrename /next live\nend\n"
    expect_refusal("batch --require-end", "line 3: {after_end}", two_ends)
    expect_refusal("batch", "line 2: unknown command end", "delete -r /next\nend\n")

    swap = "rename /live old\nrename /next live\nmkdir /next\nend\n"
    expect output_of("batch --require-end", swap) == "@4\n"
    expect output_of("list -r /")
      == "@2\tfolder\t/live\n@3\tfile\t/live/end\n@4\tfolder\t/next\n@1\tfolder\t/old\n"
  })
}

test "an end line is read like any other, and may be all that there is" with scenarios {
  with_sample(
    () => for script in ["end\n", "end\r\n\r\n", "\n\t'end' #\n  \n# end\n"] {
      expect output_of("batch --require-end", script) == ""
    }
  )
}

test "a script's first fault is reported, and a missing end line comes last" with scenarios {
  with_sample(
    () => for (lines, message) in [
      ("end\nend\n", "line 3: {after_end}"),
      ("end\n\n# more\nfrob\n", "line 5: {after_end}"),
      ("end\n'open\n", "line 3: it has an open quote, or ends with a backslash"),
      ("end\ndelete /c/d", "line 3: it has no newline, so it may have been cut short"),
      ("end\n# more", "line 3: it has no newline, so it may have been cut short"),
      ("end now\nend\n", "line 2: end has to be alone on its line"),
      ("end ''\n", "line 2: end has to be alone on its line"),
      ("end#x\n", "line 2: unknown command \"end#x\""),
      ("frob\n", "line 2: unknown command frob"),
      ("delete /x\nend\nend\n", "line 2: /x doesn't exist"),
      ("delete /x\nmkdir /cut", "line 2: /x doesn't exist"),
      ("delete /x", "{incomplete}"),
      ("# end\n", "{incomplete}"),
    ] {
      expect_refusal("batch --require-end", message, "mkdir /c/d\n{lines}")
    }
  )
}

test "a script that's cut at any byte before its end line's newline is refused" with scenarios {
  script = "{swap_names}\n# end\ncreate '/a/é end'\r\nrename @5 end\n end # done\r\n"
  with_sample(() => {
    for size in 0..script.size {
      expect_refusal("batch --require-end", incomplete, script.bytes[..size])
    }

    expect output_of("batch --require-end", script) == "@5\n"
  })
}
