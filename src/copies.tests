// Runs the real main on releases that hold exact copies of a file.
import server/scenarios { CommandResult, run_command, write_file }
import ./commands { with_files }

// The door's T is the inner one, which it reaches through all.proto.
const door_files: [(Str, Str); 4] = [
  ("body/all.proto", `import public "body/types.proto";`),
  ("body/types.proto", `package car.body; message T {}`),
  (
    "door.proto",
    `package car.body; import "types.proto"; import "body/all.proto"; message Door { T t = 1; }`,
  ),
  ("types.proto", `package car; message T {}`),
]

// The edited files are just as they shipped, and the release also has a copy of one of them.
fn expect_no_change_with_copy(original: Size, copy_path: Str) {
  with_files([], () => {
    for (path, text) in door_files {
      write_file("edited/{path}", text)
      write_file("v1/{path}", text)
    }

    write_file("v1/{copy_path}", door_files[original].1)
    expect run_command("edited --release v1") == CommandResult {}
  })
}

test "a release's file can be imported even if it has a copy under another name" with scenarios {
  expect_no_change_with_copy(0, "api.proto")
}

test "a copy of any file of a release changes nothing, wherever it is" with scenarios {
  folder = each("a", "a/body", "z", "z/body")
  expect_no_change_with_copy(each(0..4), "{folder}/{each("copy", "types", "all")}.proto")
}

test "an imported file isn't taken as given just because its copy is" with scenarios {
  with_files([], () => {
    for (path, text) in door_files { write_file("v1/{path}", text) }
    for (path, text) in door_files[1..] { write_file("edited/{path}", text) }
    for side in ["v1", "edited"] { write_file("{side}/api.proto", door_files[0].1) }
    expect run_command("edited --release v1").stderr.contains("give the imported all.proto too")
  })
}

test "a release's own files pass as a fix even if they have copies" with scenarios {
  copied = door_files[each(0..4)].1
  with_files([], () => {
    for side in ["v1", "edited"] {
      for (path, text) in door_files { write_file("{side}/{path}", text) }
      write_file("{side}/api.proto", copied)
    }

    expect run_command("edited --release v1 --fix-of v1") == CommandResult {}
  })
}

test "a release passes as a fix whichever of two identical forwarding files is given first"
    with scenarios {
  order = each("edited/api.proto edited/body", "edited/body edited/api.proto")
  with_files([], () => {
    for side in ["v1", "edited"] {
      for (path, text) in door_files { write_file("{side}/{path}", text) }
      write_file("{side}/api.proto", door_files[0].1)
    }

    expect run_command("{order} edited/door.proto edited/types.proto --release v1 --fix-of v1")
      == CommandResult {}
  })
}
