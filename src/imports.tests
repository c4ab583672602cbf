// Whole runs in which a field's type is declared both in car and in car.body.
import server/scenarios { read_file, run_command, write_file }
import ./commands { main_line, proto3, refused, with_releases }
import ./definitions { Source }
import ./runs { source_file }
import ./update

fn outer() -> Source { source_file(`package car; message T {}`, "outer.proto") }
fn inner() -> Source { source_file(`package car.body; message T {}`, "inner.proto") }

fn door(statements: Str, type_name: Str = "T") -> Source {
  source_file("package car.body; {statements} message Door \{ {type_name} t = 1; }", "door.proto")
}

const imports_outer = `import "outer.proto";`
const imports_both = `import "outer.proto"; import "inner.proto";`

// The door's file comes first.
fn keeps_number(edited: [Source], shipped: [Source]) -> Bool {
  update.run(edited, [definitions.parse_all(shipped)])[0].bytes == edited[0].bytes
}

test "a new type in a file that isn't imported changes nothing" {
  expect keeps_number([door(imports_outer), outer(), inner()], [door(imports_outer), outer()])
}

test "an import that changes a field's type gives it a fresh number" {
  expect not keeps_number(
    [door(imports_both), outer(), inner()],
    [door(imports_outer), outer(), inner()],
  )
}

test "a type that depends on a file that wasn't given isn't guessed" {
  shipped = [door(imports_both, each("T", "car.T")), outer(), inner()]
  expect keeps_number([door(imports_both), outer()], shipped) fails definitions.Refusal { .. }
}

// How the door's file leads to the inner T. It always imports the outer one.
type Route = not_imported | direct | public_import | private_import

// The files' paths in a tree, and in an import. The command may be run from any folder.
table Layout  | outer_path: Str      | inner_path: Str {
  as_imported | "car/types.proto"    | "car/body/types.proto"
  from_above  | "v1/car/types.proto" | "v1/car/body/types.proto"
  from_car    | "./types.proto"      | "./body/types.proto"
  from_body   | "../types.proto"     | "types.proto"
}

data Version { route: Route, layout: Layout, is_qualified: Bool }

fn Version.means_inner(self) -> Bool { not @is_qualified and @route is :direct | :public_import }

fn Version.files(self) -> List<Source> {
  direct = if @route == :direct { `import "car/body/types.proto";` } else { "" }
  relayed = match @route {
    :public_import => `import public "car/body/types.proto";`
    :private_import => `import "car/body/types.proto";`
    else => ""
  }

  statements = "import 'car/types.proto'; import 'relay.proto'; {direct}"
  [
    door(statements, if @is_qualified { ".car.T" } else { "T" }),
    Source { ..outer(), path: @layout.outer_path },
    Source { ..inner(), path: @layout.inner_path },
    source_file(relayed, "relay.proto"),
  ]
}

test "a field keeps its number just when its type is the same, whichever files are given" (
  shipped: Version,
  edited: Version,
  is_left_out: [Bool; 3],
) {
  var given = edited.files()
  for index in reverse 0..3 {
    if is_left_out[index] { _ = given.remove(index + 1) }
  }

  is_kept = keeps_number(given, shipped.files()) catch _ {
    expect is_left_out.has(true) and not edited.is_qualified
    return
  }

  expect is_kept == (edited.means_inner() == shipped.means_inner())
}

test "an imported file that's missing makes a name unclear, even in a run on a folder"
    with scenarios {
  types = proto3(`package car;||message Pos {|  int32 x = 1;|}`)
  status = proto3(
    `package car.body;|import "types.proto";|import "seat.proto";||`
      + `message Status {|  Pos pos = 1;|}`
  )
  with_releases([status], status, () => {
    for folder in ["shipped/2024.1", "messages"] { write_file("{folder}/types.proto", types) }
    write_file(
      "shipped/2024.1/seat.proto",
      proto3(`package car.body;||message Pos {|  int32 tilt = 1;|}`),
    )
    expect run_command(main_line) == refused(
      "messages/status.proto:7: Pos could be .car.body.Pos or .car.Pos. "
        + "Write the one that you mean, or give the imported seat.proto too"
    )
    expect read_file("messages/status.proto") == status
  })
}
