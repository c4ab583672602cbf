// Runs on only the files that have changed. The status's file hasn't, so it's left out, but the
// others decide what its field's type is.
import server/scenarios { CommandResult, read_file, run_command, write_file }
import ./commands { proto3, refused, with_files }
import ./definitions { Source }
import ./main
import ./runs { source_file }
import ./update

table Declared | declaration: Str {
  message      | "message T \{} // @not-renamed"
  enum         | "enum T \{}"
}

// How the status's file leads to the inner T, if it doesn't import that file itself.
type Relay = nothing | private_import | public_import

// What the other files say. T is declared in car, and may be in car.body too.
data Version { outer: Declared, inner: Declared?, relay: Relay }

// The # is the type's name.
table Place | text: Str {
  single    | "message Status \{ # t = 1; }"
  repeated  | "message Status \{ repeated # t = 1; }"
  map       | "message Status \{ map<bool, #> t = 1; }"
  nested    | "message Status \{ message Inner \{ oneof o \{ # t = 1; } } }"
  extended  | "message Status \{ extensions 1; } extend Status \{ optional # t = 1; }"
}

data Status { place: Place, is_qualified: Bool, imports_inner: Bool }

fn Version.files(self, status: Status) -> List<(Text, Text)> {
  relayed = match @relay {
    :nothing => ""
    :private_import => "import 'body/types.proto';"
    :public_import => "import public 'body/types.proto';"
  }

  inner = if @inner is some(kind) { kind.declaration } else { "" }
  direct = if status.imports_inner { "import 'body/types.proto';" } else { "" }
  field = status.place.text.replace("#", if status.is_qualified { ".car.T" } else { "T" })
  [
    ("types.proto", "package car; {@outer.declaration}"),
    ("body/types.proto", "package car.body; {inner}"),
    ("relay.proto", "package car; {relayed}"),
    (
      "status.proto",
      "package car.body; import 'types.proto'; import 'relay.proto'; {direct} {field}",
    ),
  ]
}

// Returns whether the field has the inner T, and what kind of type it has.
fn Version.field_type(self, status: Status) -> (Bool, Declared) {
  sees_inner = not status.is_qualified and (status.imports_inner or @relay == :public_import)
  if sees_inner and @inner is some(kind) { (true, kind) } else { (false, @outer) }
}

test "a run on some of the files is refused just when a field that's left out would change type" (
  shipped: Version,
  edited: Version,
  status: Status,
  is_given_anyway: [Bool; 3],
  is_fix: Bool,
) with scenarios {
  (before, after) = (shipped.files(status), edited.files(status))
  given = [0, 1, 2].filter(at => is_given_anyway[at] or before[at] != after[at])
  paths = given.map(at => "m/{after[at].0}").join(" ")
  scenarios.run(main.main, autostart: false, files: [("m/new.proto", "")], () => {
    for (path, text) in before { write_file("v1/{path}", text) }
    for (path, text) in after { write_file("m/{path}", text) }
    result =
      run_command("--release v1 {if is_fix { "--fix-of v1" } else { "" }} m/new.proto {paths}")
    if edited.field_type(status) == shipped.field_type(status) {
      expect result == CommandResult {}
    } else {
      expect result.exit_code == 2 and result.stderr.contains("v1/status.proto:1:")
    }
  })
}

// Takes files that are each a name, a colon and a text.
fn sources(files: [Text]) -> List<Source> {
  files.map(file => {
    (name, text) = file.cut(':')
    source_file(text else panic("it has a colon"), "{name}.proto")
  })
}

fn is_refused(given: [Text], shipped: [List<Text>], fix_of: Size? = none) -> Bool {
  releases = shipped.map(files => definitions.parse_all(sources(files)))
  _ = update.run(sources(given), releases, fix_of, is_complete: false) catch e {
    expect e.path == "status.proto" and e.problem.message.ends_with("Give the whole folder")
    return true
  }

  false
}

const as_enum = `gear: enum Gear {}`
const as_message = `gear: message Gear {}`

fn status(body: Str) -> Text { "status: import 'gear.proto'; message Status \{ {body} }" }

const first: List<Text> = [as_enum, status("Gear gear = 1;")]
const second: List<Text> = [as_message, status("Gear gear = 16; reserved 1;")]

test "a left-out field that has shipped with its new type may have been renamed too" {
  renamed: List<Text> = [as_enum, status("Gear mode = 1; /* @renamed-from gear */")]
  retyped: List<Text> = [as_message, status("Gear box = 16; /* @renamed-from mode */ reserved 1;")]
  expect not is_refused([as_message], [first, renamed, retyped])
  expect not is_refused([as_message], [first, second, [as_message, status("reserved 1, 16;")]])
}

test "a left-out field can't change type just because another field has shipped with that type" {
  expect is_refused([as_message], [first, [as_message, status("Gear box = 16; reserved 1;")]])
}

test "a left-out field's new type doesn't count on a number that it has left, or that a fix lacks" {
  expect is_refused([as_enum], [first, second])
  expect is_refused([as_message], [first, second], fix_of: 0)
  expect not is_refused([as_enum], [first, second], fix_of: 0)
}

test "a left-out field's type may be renamed, unless it changes kind" {
  expect not is_refused([`gear: enum Mode { /* @renamed-from Gear */ }`], [first])
  expect is_refused([`gear: message Mode { /* @renamed-from Gear */ }`], [first])
}

test "a file that has changed is given under any name, but not by one type that has left it" {
  together: List<Text> = [`status: enum Gear {} enum Mode {} message Status { Gear gear = 1; }`]
  expect not is_refused([`status: message Gear {}`], [together])
  expect not is_refused([`all: message Gear {} enum Mode {}`], [together])
  expect not is_refused([as_message, `status: message Other {}`], [first])
  expect is_refused([as_message], [together])
  expect is_refused([as_message, `body/status: package body;`], [first])
}

test "a message that has moved to a given file is numbered there" {
  expect not is_refused([`gear: message Gear {} message Status { Gear gear = 1; }`], [first])
}

test "an old release doesn't stop a run once a type that hid another has been renamed or deleted" {
  (outer, start) = (
    `outer: package p; enum T {}`,
    `status: package p.q; import "outer.proto"; import "inner.proto";`,
  )
  before: List<Text> = [outer, `inner: package p.q; enum T {}`, start + `message S { T t = 1; }`]
  (inner, body) = each(
    (`inner: package p.q; enum U { /* @renamed-from T */ }`, "U t = 1;"),
    (`inner: package p.q;`, "reserved 1;"),
  )
  expect is_refused([inner], [before])
  expect not is_refused([inner], [before, [outer, inner, "{start} message S \{ {body} }"]])
}

const enum_gear = proto3(`|enum Gear {|  PARK = 0;|}`)
const message_gear = proto3(`|message Gear {|  int32 ratio = 1;|}`)
const gear_status = proto3(`import "gear.proto";||message Status {|  Gear gear = 1;|}`)
const moved_gear_status = gear_status.replace("= 1;", "= 16;\n  reserved 1;  // was gear")

fn write_gear(folder: Str, gear: Str, status: Str) {
  write_file("{folder}/gear.proto", gear)
  write_file("{folder}/status.proto", status)
}

test "a field in a file that's left out doesn't change type unnoticed" with scenarios {
  with_files([], () => {
    write_gear("shipped/2025.1", enum_gear, gear_status)
    write_gear("messages", message_gear, gear_status)
    expect run_command("--archive shipped messages/gear.proto") == refused(
      "shipped/2025.1/status.proto:5: the given files would change the type of Status.gear to the "
        + "message Gear, but this file is left out. Give the whole folder"
    )
    expect read_file("messages/gear.proto") == message_gear
    expect read_file("messages/status.proto") == gear_status
  })
}

test "a file may be left out once its field has shipped with its new type" with scenarios {
  edited = message_gear.replace("}", "  bool locked;\n}")
  with_files([], () => {
    write_gear("shipped/2025.1", enum_gear, gear_status)
    write_gear("shipped/2026.1", message_gear, moved_gear_status)
    write_gear("messages", edited, moved_gear_status)
    expect run_command("--archive shipped messages/gear.proto")
      == CommandResult { stdout: "messages/gear.proto:5: Gear.locked = 16: new field\n" }
    expect read_file("messages/gear.proto") == edited.replace("locked", "locked = 16")
  })
}

test "a run on folders alone takes a missing file as deleted" with scenarios {
  with_files([("messages/gear.proto", message_gear), ("b.proto", `message B {}`)], () => {
    write_gear("shipped/2025.1", enum_gear, gear_status)
    expect run_command("--archive shipped messages") == CommandResult {}
    expect run_command("--archive shipped messages b.proto").exit_code == 2
  })
}
