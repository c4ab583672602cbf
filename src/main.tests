// These tests run the real main on a simulated machine.
import server/scenarios { CommandResult, read_file, run_command }

fn with_files(contents: [(Str, [u8])], scene: fn()) {
  scenarios.run(main, autostart: false, files: contents, scene)
}

fn refused(message: Str) -> CommandResult {
  CommandResult { exit_code: 2, stderr: "field-numbers: {message}\n" }
}

test "the files below a folder are numbered in place, once" with scenarios {
  with_files([("car/body/a.proto", `message A { bool on; }`), ("car/notes.txt", "?")], () => {
    expect run_command("car/")
      == CommandResult { stdout: "car/body/a.proto:1: A.on = 16: new field\n" }
    expect read_file("car/body/a.proto") == `message A { bool on = 16; }`
    expect run_command("car") == CommandResult {}
  })
}

test "a mistake in one file leaves them all as they were" with scenarios {
  with_files(
    [("a.proto", `message A { bool on; }`), ("b.proto", `message B { bool x; bool x; }`)],
    () => {
      expect run_command("a.proto b.proto") == refused("b.proto:1: B has two fields named x")
      expect read_file("a.proto") == `message A { bool on; }`
    },
  )
}

test "a path with nothing to read is refused" with scenarios {
  with_files([("car/notes.txt", "")], () => {
    expect run_command("car") == refused(`"car" has no .proto files`)
    expect run_command("x") == refused(`"x": no such file or folder`)
  })
}
