// Whole runs that reserve a number, or are refused for retiring one.
import server/scenarios { CommandResult }
import ./commands { expect_refused, expect_run, proto3 }
import ./runs { field_changes, refusal_in_a, refusal_of, updated }

// A fix to the first release shipped after the second, with the second's new number reserved.
const branched: List<Text> = [
  proto3(`message Status {|  uint32 speed = 1;|}`),
  proto3(`message Status {|  uint32 speed = 1;|  reserved 2;|}`),
  proto3(`message Status {|  uint32 speed = 1;|  uint32 range = 2;|}`),
]

test "a field isn't renumbered just because a release has reserved its number" with scenarios {
  expect_refused(
    branched,
    branched[2],
    4,
    "range has shipped as 2, but a release has reserved 2. To give it a fresh number, remove its "
      + "number. If the reservation is a mistake, take it out of that release",
  )
}

test "a field whose number a release has reserved gets a fresh one once its own is removed"
    with scenarios {
  stdout = "messages/status.proto:4: Status.range = 16: a release has reserved 2\n"
    + "messages/status.proto:2: Status reserves 2: reserved in a release\n"
  expect_run(
    branched,
    proto3(`message Status {|  uint32 speed = 1;|  uint32 range;|}`),
    CommandResult { stdout },
    proto3(
      `message Status {|  uint32 speed = 1;|  uint32 range = 16;|`
        + `  reserved 2;  // reserved in a release|}`
    ),
  )
}

test "a value isn't renumbered just because a release has reserved its number" with scenarios {
  shipped =
    ["", `  reserved 1;|`, `  SPORT = 1;|`].map(rest => proto3("enum Gear \{|  PARK = 0;|{rest}}"))
  expect_refused(
    shipped,
    shipped[2],
    4,
    "SPORT has shipped as 1, but a release has reserved 1. To give it a fresh number, remove its "
      + "number. If the reservation is a mistake, take it out of that release",
  )
}

fn odometer(rest: Str) -> Text {
  "syntax = \"proto2\";\nmessage Status \{\n  required {rest}\n}\n"
}

test "a required field doesn't lose its number" with scenarios {
  expect_refused(
    [odometer("int32 odometer = 1;")],
    odometer("int64 odometer = 1;"),
    3,
    "Status would retire 1 (odometer), which has shipped as required, so old cars would reject "
      + "every such message. Keep the field and its type, and mark any rename. "
      + "To override this, reserve 1 by hand",
  )
}

test "a required field's number can be reserved by hand" with scenarios {
  stdout = "messages/status.proto:3: Status.odometer = 16: "
    + "a car that knows it as 1 would misread its new type\n"
  expect_run(
    [odometer("int32 odometer = 1;")],
    odometer("int64 odometer = 1;\n  reserved 1;"),
    CommandResult { stdout },
    odometer("int64 odometer = 16;\n  reserved 1;"),
  )
}

test "a shipped 0 isn't retired" with scenarios {
  expect_refused(
    [proto3(`enum Door {|  UNKNOWN = 0;|  OPEN = 1;|}`)],
    proto3(`enum Door {|  UNSPECIFIED = 0;|  OPEN = 1;|}`),
    2,
    "Door would retire 0 (UNKNOWN), which cars take a missing value for. "
      + "Keep the value, and mark any rename. To override this, reserve 0 by hand",
  )
}

test "a reserved number isn't brought back" {
  expect field_changes(each("bool a;", "bool a = 1; reserved 1;"), [
    "bool a = 1;", "reserved 1;",
  ])[0] == "A.a = 16: a release has reserved 1"
  expect field_changes(each("bool a = 1; reserved 1;", "bool a = 16; reserved 1;"), ["bool a = 1;"])
    == ["A.a = 16: its shipped number 1 is reserved here"]
}

test "a field that only a release's reservation keeps from its written number is refused" {
  (edited, other) = each(
    ("int32 a = 1;", "int64 a = 1;"),
    ("int64 a = 1;", "string a = 2;"),
    ("int64 a = 1; reserved 2;", "int64 a = 2;"),
    ("int64 b = 1;", "int64 b = 1; /* @renamed-from a */"),
    ("int64 b = 1; /* @renamed-from a */", "string b = 2; /* @renamed-from a */"),
  )
  expect refusal_in_a(edited, ["int64 a = 1;", "reserved 1 to 1;", other])
    .contains(" has shipped as 1, but a release has reserved 1.")
}

test "a release's reservation refuses no field that has another number, or couldn't have kept it" {
  shipped: List<Str> = ["bool a = 1;", "reserved 1;"]
  expect field_changes("bool a = 1;", shipped + ["bool a = 2;"])[0]
    == "A.a = 2: restored its shipped number"
  expect field_changes("string a = 1;", shipped)[0] == "A.a = 16: a release has reserved 1"
  expect field_changes("bool a = 1;", shipped + ["bool b = 1;"])[0]
    == "A.a = 16: a release has reserved 1"
  expect field_changes("bool b = 1;", shipped)[0] == "A.b = 16: new field, and 1 has shipped as a"
}

test "a deleted field's number is reserved, in a nested message too" {
  expect updated(
    [`message A { message B { bool c; } }`],
    [`message A { bool a = 2; oneof o { bool b = 1; } message B { bool d = 16; } }`],
  ).0
    == `message A { message B { bool c = 17; reserved 16; /* was d */ } `
      + `reserved 1; /* was b */ reserved 2; /* was a */ }`
}

test "a field whose type changed has its old number reserved" {
  expect field_changes("repeated bool a = 1; /* @frequent */", ["bool a = 1;"])
    == ["A.a = 2: a car that knows it as 1 would misread its new type", "A reserves 1: was a"]
}

test "a number that any release has as required is only retired by hand" {
  (edited, names) = each(
    ("", "a"),
    ("optional int64 a = 1;", "a"),
    ("required int32 b = 1;", "a"),
    ("required int64 b = 1; /* @renamed-from a */", "a, b"),
  )
  shipped: List<Str> = ["optional int32 a = 1;", "required int32 a = 1;", "optional int32 a = 1;"]
  expect refusal_in_a(edited, shipped)
    .starts_with("A would retire 1 ({names}), which has shipped as required")
  expect field_changes("{edited} reserved 1 to 3;", shipped).all(line => line.contains(" = 16: "))
}

test "a required number that a release has reserved is reserved again" {
  expect field_changes("", ["required bool a = 1;", "reserved 1;"])
    == ["A reserves 1: reserved in a release"]
}

test "a required field may be renamed, narrowed, relabeled or restored" {
  edited = each(
    "required int64 b = 1; /* @renamed-from a */",
    "required int32 a = 1;",
    "optional int64 a = 1;",
  )
  shipped: List<Str> = ["required int64 a = 1;"]
  expect field_changes(edited, shipped) == []
  expect field_changes(edited.replace("1;", "7;"), shipped)[0]
    .ends_with("= 1: restored its shipped number")
}

test "a message with required fields may be deleted, but they follow it through a rename" {
  shipped: List<Str> = [`message A { message B { required bool b = 1; } }`]
  expect updated([each("", `message A {}`)], shipped).1 == []
  expect refusal_of([`message C { /* @renamed-from A */ message B {} }`], shipped)
    .starts_with("0.proto:1: C.B would retire 1 (b),")
}

test "a release's reservations are put back, without overlapping" {
  expect field_changes("reserved 5 to 6;", [
    "bool a = 4;", "reserved 3 to 9;", "reserved 8 to max;",
  ])
    == [
      "A reserves 3 to 4: reserved in a release",
      "A reserves 7 to 9: reserved in a release",
      "A reserves 10 to max: reserved in a release",
    ]
}

test "an extension range can't grow over a shipped number" {
  expect refusal_in_a("extensions 5 to 20;", [
    each("bool a = 9;", "reserved 1 to 5;"),
    "extensions 10 to 20;",
  ]) == "A gives 5 to 9 to extensions, but a release has used or reserved a number there"
  expect field_changes("extensions 5 to 20;", ["bool a = 9;", "extensions 5 to 10;"]) == []
}
