// Commands that run at the same time, and stores that are replaced while a command is under way.
import io
import sim
import server/scenarios { CommandResult, check_concurrent, run_command }
import /src/main { listing_of, output_of, remove_store, with_no_store, with_sample }

// Gives the sample's name, s, to the store t, as someone who restores a backup would.
fn replace_sample() {
  scenarios.main_host().run_function(() => {
    for (from, to) in [("s", "moved"), ("t", "s")] {
      io.rename("./{from}", "./{to}") catch e { panic("{e}") }
    }
  })
}

// Starts a batch on the store named s, and runs `meanwhile` before the batch's input ends.
fn slow_batch(script: Str, meanwhile: fn()) -> CommandResult {
  process = scenarios.start_command("s batch")
  process.type_text(script)
  _ = process.wait_for_exit(1m)
  meanwhile()
  process.close_input()
  exit_code = process.wait_for_exit(1m) else panic("a batch ends once its input has")
  CommandResult { exit_code, stdout: process.stdout(), stderr: process.stderr() }
}

test "only one of two inits at once makes the store" with scenarios {
  with_no_store(() => { check_concurrent("s init", "s init", reads: ["s check"]) })
}

test "a change that's made while a store is being created isn't lost" with scenarios {
  with_no_store(() => {
    check_concurrent("s init", "s mkdir /a", reads: ["s list /"])
  })
}

test "a store that's made and changed while a reader looks isn't taken for damaged" with scenarios {
  operation = each(1..=20)
  with_no_store(() => {
    scenarios.write_file("s/data.1", "")  // An init has got this far.
    (outcome, made) = sim.pause_at_file_operation(
      operation,
      1m,
      () => run_command("s check"),
      _ => output_of("init") + output_of("mkdir /a"),
    )

    if operation == 20 { expect made is none }  // So no operation was left out.
    expect outcome == CommandResult { exit_code: 0, stdout: "ok: 1 entry\n" }
      or outcome == CommandResult {
        exit_code: 1,
        stderr: "subtree: s: there's no store here (make one with init)\n",
      }
  })
}

test "two commands at once act as if one ran after the other" with scenarios {
  first = each("s mkdir /c/d", "s find /c/d")
  second = each("s create /c/d", "s create /c/e")
  with_sample(() => check_concurrent(first, second, reads: ["s find @5", "s find @6"]))
}

test "two moves at once can't make a cycle or share a name" with scenarios {
  second = each("s move @4 @2", "s move @3 @4 --as a")
  with_sample(() => check_concurrent("s move @1 @4", second, reads: ["s list -r /"]))
}

test "a compaction can run beside a reader or a writer" with scenarios {
  (first, second) = each(
    ("s list -r /", "s compact"),
    ("s compact", "s list -r /"),
    ("s compact", "s move /a /c"),
    ("s move /a /c", "s compact"),
    ("s compact", "s compact"),
  )
  with_sample(() => check_concurrent(first, second, reads: ["s list -r /"]))
}

test "a checkpoint can be made beside another, a change or a compaction" with scenarios {
  other = each("s checkpoint x", "s checkpoint y", "s move /a /c", "s compact")
  with_sample(() => {
    check_concurrent("s checkpoint x", other, reads: ["s checkpoints", "s list -r / --at x"])
  })
}

test "a restore can run beside a reader, a change or a checkpoint" with scenarios {
  other = each("s list -r /", "s mkdir /e", "s checkpoint y", "s compact")
  (first, second) = each(("s restore x", other), (other, "s restore x"))
  with_sample(() => {
    _ = output_of("checkpoint x") + output_of("mkdir /d")
    check_concurrent(first, second, reads: ["s list -r /", "s list -r / --at y"])
  })
}

test "a checkpoint can be forgotten while it's being read or restored" with scenarios {
  first = each("s list -r / --at x", "s restore x", "s forget x", "s compact")
  with_sample(() => {
    _ = output_of("checkpoint x") + output_of("delete -r /a")
    check_concurrent(first, "s forget x", reads: ["s checkpoints", "s list -r /"])
  })
}

test "an undelete can run beside any change that it depends on" with scenarios {
  other = each(
    "s undelete x /a/b",
    "s undelete x /a/b/f",
    "s mkdir /a/b",
    "s move /a /c",
    "s delete /a",
    "s forget x",
    "s compact",
  )
  with_sample(() => {
    _ = output_of("checkpoint x") + output_of("delete -r /a/b")
    check_concurrent("s undelete x /a/b", other, reads: ["s list -r /", "s check"])
  })
}

test "a batch that waits for input holds up no writer, and keeps their changes" with scenarios {
  with_sample(() => {
    outcome = slow_batch("mkdir /d/late\n", () => {
      _ = output_of("mkdir /d") + output_of("checkpoint x") + output_of("compact")
    })

    expect outcome == CommandResult { exit_code: 0, stdout: "@6\n" }
    expect output_of("diff x") == "added\t@6\tfolder\t/d/late\n"
  })
}

test "a command keeps to one store, whenever another takes that one's name" with scenarios {
  sample = "@1\tfolder\t/a\n@2\tfolder\t/a/b\n@3\tfile\t/a/b/f\n@4\tfolder\t/c\n"
  other = "@1\tfolder\t/b\n"

  // What's printed and what each store has, if the command is wholly before or wholly after that.
  (command, before, after): (Str, List<Text>, List<Text>) = each(
    (
      "mkdir /d",
      ["@5\n", "{sample}@5\tfolder\t/d\n", other],
      ["@2\n", sample, "{other}@2\tfolder\t/d\n"],
    ),
    ("compact", ["", sample, other], ["", sample, other]),
    ("list -r /", [sample, sample, other], [other, sample, other]),
  )
  operation = each(1..=80)
  with_sample(() => {
    for setup in ["t init", "t mkdir /b"] { expect run_command(setup).exit_code == 0 }
    (printed, replacement) =
      sim.pause_at_file_operation(operation, 1m, () => output_of(command), _ => replace_sample())
    if operation == 80 { expect replacement is none }  // So no operation was left out.
    if replacement is none { replace_sample() }

    outcome: List<Text> = [printed, listing_of("moved"), listing_of("s")]
    expect outcome == before or outcome == after
  })
}

test "a batch keeps to its store if another takes the name before its input ends" with scenarios {
  with_sample(() => {
    for setup in ["t init", "t mkdir /precious"] { expect run_command(setup).exit_code == 0 }
    expect slow_batch("delete -r @1\n", replace_sample) == CommandResult { exit_code: 0 }
    expect listing_of("s") == "@1\tfolder\t/precious\n"
    expect listing_of("moved") == "@4\tfolder\t/c\n"
  })
}

test "a batch leaves alone a store that's made after its own is gone" with scenarios {
  is_gone_at_start = each(true, false)
  with_sample(() => {
    if is_gone_at_start { remove_store("s") }
    outcome = slow_batch("delete -r @1\n", () => {
      remove_store("s")
      _ = output_of("init") + output_of("mkdir /precious")
    })

    expect listing_of("s") == "@1\tfolder\t/precious\n"
    expect outcome == CommandResult {
      exit_code: 1,
      stderr: "subtree: s: there's no store here (make one with init)\n",
    }
  })
}
