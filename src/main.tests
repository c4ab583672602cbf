// Runs the real main on a simulated machine, to try its flags, and how it finds and saves files.
import server/scenarios {
  CommandResult, check_all_or_nothing, check_concurrent, read_file, run_command, write_file,
}
import ./commands { refused, with_files }

test "the files below a folder are numbered in place, once" with scenarios {
  with_files([("car/body/a.proto", `message A { bool on; }`), ("car/notes.txt", "?")], () => {
    expect run_command("--first-release car/")
      == CommandResult { stdout: "car/body/a.proto:1: A.on = 16: new field\n" }
    expect read_file("car/body/a.proto") == `message A { bool on = 16; }`
    expect run_command("--first-release car") == CommandResult {}
  })
}

test "a mistake in one file leaves all the files as they were" with scenarios {
  with_files(
    [("a.proto", `message A { bool on; }`), ("b.proto", `message B { bool x; bool x; }`)],
    () => {
      expect run_command("--first-release a.proto b.proto")
        == refused("b.proto:1: B has two fields named x")
      expect read_file("a.proto") == `message A { bool on; }`
    },
  )
}

test "a path with nothing to read is refused" with scenarios {
  with_files([("car/notes.txt", "")], () => {
    expect run_command("--first-release car") == refused(`"car" has no .proto files`)
    expect run_command("--first-release x") == refused(`"x": no such file or folder`)
  })
}

fn with_two_releases(scene: fn()) {
  with_files(
    [
      ("shipped/v1/a.proto", `message A { bool old = 16; }`),
      ("shipped/v1/vendor/a.proto", `message A { bool old = 16; }`),
      ("shipped/v2.proto", `message A { bool on = 17; }`),
      ("shipped/README.md", ""),
      ("moved.proto", `message A { bool on = 1; bool off; }`),
    ],
    scene,
  )
}

test "releases are given one by one, or as an archive" with scenarios {
  releases = each("--archive shipped", "--release shipped/v2.proto --release shipped/v1")
  with_two_releases(() => {
    expect run_command("moved.proto {releases}").exit_code == 0
    expect read_file("moved.proto")
      == `message A { bool on = 17; bool off = 18; reserved 16; /* was old */ }`
  })
}

test "the releases can't be forgotten, passed over or edited" with scenarios {
  with_two_releases(() => {
    for flags in ["", "--first-release --archive shipped"] {
      result = run_command("moved.proto {flags}")
      expect result.exit_code == 2 and result.stderr.contains("give every shipped release")
    }

    expect run_command("shipped/v1 --archive shipped")
      == refused(`"shipped/v1/a.proto" is part of a release, so it can't be edited`)
    expect run_command("moved.proto --release shipped")
      == refused("shipped/v2.proto:1: A is defined twice")
    write_file("shipped/v3.tar", "")
    expect run_command("moved.proto --archive shipped")
      == refused(`"shipped/v3.tar" isn't a release: it's not a folder or a .proto file`)
  })
}

test "a release that can't be parsed, or an archive without one, is refused" with scenarios {
  with_two_releases(() => {
    write_file("empty/README.md", "")
    expect run_command("moved.proto --archive empty") == refused(`"empty" has no releases`)
    write_file("shipped/v1/b.proto", `message B { bool on = 1;`)
    expect run_command("moved.proto --archive shipped")
      == refused("shipped/v1/b.proto:1: this bracket is never closed")
    expect read_file("moved.proto") == `message A { bool on = 1; bool off; }`
  })
}

test "a crash or a failing disk never leaves a file half written" with scenarios {
  // A run doesn't sync a file that needs no change. So if a run failed to sync, a power loss even
  // after the next one may bring back the file as its author wrote it.
  with_two_releases(
    () => check_all_or_nothing("moved.proto --archive shipped", second_run_lasts: false)
  )
}

test "two runs at once don't undo each other's work" with scenarios {
  with_two_releases(
    () => check_concurrent(
      "moved.proto --release shipped/v1",
      "moved.proto --release shipped/v2.proto",
      busy: ["changed"],
    )
  )
}

test "a release's file is read even if its name is in capitals" with scenarios {
  with_two_releases(() => {
    write_file("shipped/v1/B.PROTO", `message B { bool old = 16; }`)
    write_file("b.proto", `message B { bool on; }`)
    expect run_command("b.proto --archive shipped").exit_code == 0
    expect read_file("b.proto") == `message B { bool on = 17; reserved 16; /* was old */ }`
  })
}

test "when the disk fills, the report has just the files that were saved" with scenarios {
  long = `message B { bool on; }` + " ".repeat(100_000)
  with_files([("a.proto", `message A { bool on; }`), ("b.proto", long)], () => {
    scenarios.main_host().edit_disk(disk => { disk.free_bytes = 50_000 })
    result = run_command("--first-release a.proto b.proto")
    expect result.exit_code == 2 and result.stderr.contains("b.proto")
    expect result.stdout == "a.proto:1: A.on = 16: new field\n"
    expect read_file("b.proto") == long
  })
}
