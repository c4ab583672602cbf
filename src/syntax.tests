const sample = """
  syntax = "proto2";
  import public "other.proto";
  option (my.file).limit = -1.5e-3;
  message Status \{
    option (doc) = \{ text: "}" inner \{ id: 3 } };
    required int32 speed = 0x1 [default = 5, (tags) = \{ of: [1, 2] }];
    repeated .other.Fault faults;
    map<string, Wheel> wheels = 3;
    oneof power \{ float fuel = 4; float charge; }
    message Wheel \{ enum Side \{ LEFT = 0; BOTH = -1; RIGHT; reserved 2; } optional Side message = 1; }
    optional group Trip = 6 \{ optional int32 km; }
    reserved 2, 9 to 11;
    reserved "old";
    extensions 100 to max;
    extend Other \{ optional int32 extra = 100; }
  };
  service Car \{ rpc Get(Status) returns (Status) \{} }
  package car.v1;
  """

fn outline(message: Message) -> Text {
  fields = message.fields.map(field => "{field.type_name} {field.name}={field.number else 0}")
  "{message.name}: {fields.join(", ")}"
}

fn problem_in(source: Str) -> Text {
  _ = parse(source) catch e { return "{e.line}: {e.message}" }
  "none"
}

test "every kind of statement is read" {
  file = parse(sample)
  expect file.messages.map(outline) == [
    "car.v1.Status: int32 speed=1, .other.Fault faults=0, Wheel wheels=3, float fuel=4, "
      + "float charge=0, Trip trip=6",
    "car.v1.Status.Wheel: Side message=1",
    "car.v1.Status.Trip: int32 km=0",
  ]
  expect file.enums.map(each => each.name) == ["car.v1.Status.Wheel.Side"]

  status = file.messages[0]
  expect status.fields[..3].map(field => field.shape) == [:single, :repeated, :map("string")]
  expect status.reserved == [Range { first: 2, last: 2 }, Range { first: 9, last: 11 }]
  expect status.extensions == [Range { first: 100, last: numbers.max_number }]
}

test "an enum's values, reservations and marks are read" {
  file = parse(
    `enum E { /* @renamed-from D */ option (allow_alias) = true; A = 0;; B [(x) = { y: [1] }]; `
      + `message = -0x80000000; /* @renamed-from M */ enum = 2147483647; F = - 010 [a = -1]; `
      + `reserved -5 to -3, 0, 19000 to max; reserved "OLD"; }`
  )
  expect file.mark_problems == []
  declared = file.enums[0]
  expect declared.former_names == ["D"] and not declared.allows_aliases
  expect declared.fields.map(value => value.name) == ["A", "B", "message", "enum", "F"]
  expect declared.fields.map(value => value.number) == [0, none, -2_147_483_648, 2_147_483_647, -8]
  expect declared.fields.flat_map(value => value.marks.former_names) == ["M"]
  expect declared.reserved.map(range => (range.first, range.last))
    == [(-5, -3), (0, 0), (19_000, 2_147_483_647)]
}

test "an enum allows aliases only if its option is true" {
  setting = each("true", "false")
  expect parse("enum E \{ A; option allow_alias = {setting}; }").enums[0].allows_aliases
    == (setting == "true")
}

test "a value's number has to fit in an int32" {
  number = each("2147483648", "-2147483649", "0xffffffff", "99999999999999999999", "B", "-")
  expect problem_in("enum E \{\n A = {number}; }")
    == "2: A's number has to be from -2147483648 to 2147483647"
}

test "a missing semicolon, an open brace and a bad range in an enum are reported" {
  expect problem_in("enum E \{\n A\n B; }") == "3: expected `;`, but found `B`"
  expect problem_in("enum E \{\n A;") == "1: this bracket is never closed"
  expect problem_in(`enum E { reserved 1 to 2147483648; }`)
    == "1: a range has to run upward, within -2147483648 to 2147483647"
}

test "a field is required by its label, or by an edition's option" {
  file = parse(
    `message A { required bool a; optional bool b; bool required; repeated bool c; `
      + `required group D {} bool e [packed = false, features.field_presence = LEGACY_REQUIRED]; `
      + `bool f [features = { field_presence: LEGACY_REQUIRED }]; `
      + `bool g [features.field_presence = EXPLICIT]; E h [default = LEGACY_REQUIRED]; }`
  )
  expect file.messages[0].fields.filter(field => field.is_required).map(field => field.name)
    == ["a", "d", "e", "f"]
}

test "mistakes are reported with their lines" {
  expect problem_in("message A \{\n int32 a\n int32 b; }") == "3: expected `;`, but found `int32`"
  expect problem_in(`message A { option a = b int32 c = 1; }`)
    == "1: expected `;`, but found `int32`"
  expect problem_in(`message A { int32 a = -1; }`) == "1: expected a field number, but found `-`"
  expect problem_in("message A \{\n int32 a;") == "1: this bracket is never closed"
  expect problem_in(`message A { reserved 5 to 4; }`)
    == "1: a range has to run upward, within 1 to 536870911"
  expect problem_in(`extend A { int32 a; }`) == "1: the extension a has to be numbered by hand"
  expect problem_in("<<<<<<< HEAD") == "1: expected a definition, but found `<`"
}

test "a file that's cut off or damaged is read or reported" (position: u16, byte: u8?) {
  var source = copy sample.bytes
  at = Int(position) % source.size
  if byte is some(other) { source[at] = other } else { source.truncate(at) }
  _ = parse(source) catch _ { return }
}
