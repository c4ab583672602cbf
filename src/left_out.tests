// Runs the real main on the files that have changed. The status's file hasn't, so it's left out,
// but the others decide what its field's type is.
import server/scenarios { CommandResult, run_command, write_file }
import ./main

table Kind | declaration: Str {
  message  | "message T \{} // @not-renamed"
  enum     | "enum T \{}"
}

// How the status's file leads to the inner T, if it doesn't import that file itself.
type Relay = nothing | private_import | public_import

// What the other files say. T is declared in car, and may be in car.body too.
data Version { outer: Kind, inner: Kind?, relay: Relay }

// The # is the type's name.
table Use  | text: Str {
  single   | "message Status \{ # t = 1; }"
  repeated | "message Status \{ repeated # t = 1; }"
  map      | "message Status \{ map<bool, #> t = 1; }"
  nested   | "message Status \{ message Inner \{ oneof o \{ # t = 1; } } }"
  extended | "message Status \{ extensions 1; } extend Status \{ optional # t = 1; }"
}

data Status { use: Use, is_qualified: Bool, imports_inner: Bool }

fn Version.files(self, status: Status) -> List<(Text, Text)> {
  relayed = match @relay {
    :nothing => ""
    :private_import => "import 'body/types.proto';"
    :public_import => "import public 'body/types.proto';"
  }

  inner = if @inner is some(kind) { kind.declaration } else { "" }
  direct = if status.imports_inner { "import 'body/types.proto';" } else { "" }
  field = status.use.text.replace("#", if status.is_qualified { ".car.T" } else { "T" })
  [
    ("types.proto", "package car; {@outer.declaration}"),
    ("body/types.proto", "package car.body; {inner}"),
    ("relay.proto", "package car; {relayed}"),
    (
      "status.proto",
      "package car.body; import 'types.proto'; import 'relay.proto'; {direct} {field}",
    ),
  ]
}

// Returns whether the field has the inner T, and what kind of type it has.
fn Version.field_type(self, status: Status) -> (Bool, Kind) {
  sees_inner = not status.is_qualified and (status.imports_inner or @relay == :public_import)
  if sees_inner and @inner is some(kind) { (true, kind) } else { (false, @outer) }
}

test "a run on some of the files is refused just when a field that's left out would change type" (
  shipped: Version,
  edited: Version,
  status: Status,
  is_given_anyway: [Bool; 3],
  is_fix: Bool,
) with scenarios {
  (before, after) = (shipped.files(status), edited.files(status))
  given = [0, 1, 2].filter(at => is_given_anyway[at] or before[at] != after[at])
  paths = given.map(at => "m/{after[at].0}").join(" ")
  scenarios.run(main.main, autostart: false, files: [("m/new.proto", "")], () => {
    for (path, text) in before { write_file("v1/{path}", text) }
    for (path, text) in after { write_file("m/{path}", text) }
    result =
      run_command("--release v1 {if is_fix { "--fix-of v1" } else { "" }} m/new.proto {paths}")
    if edited.field_type(status) == shipped.field_type(status) {
      expect result == CommandResult {}
    } else {
      expect result.exit_code == 2 and result.stderr.contains("v1/status.proto:1:")
    }
  })
}
