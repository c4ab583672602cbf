// Runs the real main on one set of files, whose paths are spelled, grouped and ordered in any way.
import server/scenarios { CommandResult, read_file, run_command, write_file }
import ./commands { proto3, with_files }
import ./main

// How a path to something in /here/car begins.
table Spelling | start: Str {
  plain        | "car/"
  dotted       | "./car/./"
  doubled      | "car//"
  roundabout   | "v1/body/../../car/"
  from_above   | "../here/car/"
  absolute     | "/here/car/"
}

// Which types.proto the status imports, and so which package its Pos is in. One folder has the name
// of the edited folder, and two files have one name and one package.
table Imported | path: Str          | package: Str {
  top          | "types.proto"      | "p"
  by_package   | "p/types.proto"    | "p"
  namesake     | "car/types.proto"  | "p.q"
  body         | "body/types.proto" | "p.q.r"
}

fn files_with(imported: Imported) -> List<(Text, Text)> {
  [
    ("types.proto", `package p; message Pos {}`),
    ("car/types.proto", `package p.q; message Pos {}`),
    ("body/types.proto", `package p.q.r; message Pos {}`),
    ("body/more/types.proto", `package p; message Other {}`),
    ("body/status.proto", "package p.q.r; import '{imported.path}'; message S \{ Pos pos = 1; }"),
  ]
}

const groupings: List<List<Text>> = [
  [""],
  ["types.proto", "car", "body"],
  ["types.proto", "car/types.proto", "body/types.proto", "body/more", "body/status.proto"],
]

data Given { spelling: Spelling, rank: u8 }

test "a field keeps its number just when its type is the same, however the paths are given" (
  shipped: Imported,
  edited: Imported,
  grouping: u8,
  given: [Given; 5],
  release: Spelling,
) with scenarios {
  paths = groupings[Int(grouping) % groupings.size]
  arguments = List
    .filled_by(paths.size, at => at)
    .sorted_by(at => given[at].rank)
    .map(at => "{given[at].spelling.start}{paths[at]}")
  scenarios.run(main.main, autostart: false, () => {
    for (path, text) in files_with(shipped) { write_file("v1/{path}", text) }
    for (path, text) in files_with(edited) { write_file("car/{path}", text) }
    result = run_command("--release {release.start}../v1 {arguments.join(" ")}")
    expect result.exit_code == 0
    expect read_file("car/body/status.proto")?.contains("pos = 1;")
      == (edited.package == shipped.package)
  })
}

test "a ./ before one path doesn't change a number" with scenarios {
  with_files([], () => {
    for side in ["shipped/2025.1", "messages"] {
      write_file("{side}/types.proto", proto3(`package car;||message Pos {|  int32 x = 1;|}`))
      write_file(
        "{side}/body/types.proto",
        proto3(`package car.body;||message Pos {|  int32 tilt = 1;|}`),
      )
      write_file(
        "{side}/body/status.proto",
        proto3(`package car.body;|import "types.proto";||message Status {|  Pos pos = 1;|}`),
      )
    }

    expect run_command("--archive shipped ./messages/types.proto messages/body") == CommandResult {}
  })
}
