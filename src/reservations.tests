// Whole runs that reserve a number, or are refused for retiring one.
import server/scenarios { CommandResult }
import ./commands { expect_refused, expect_run, proto3 }

// A fix to the first release shipped after the second, with the second's new number reserved.
const branched: List<Text> = [
  proto3(`message Status {|  uint32 speed = 1;|}`),
  proto3(`message Status {|  uint32 speed = 1;|  reserved 2;|}`),
  proto3(`message Status {|  uint32 speed = 1;|  uint32 range = 2;|}`),
]

test "a field isn't renumbered just because a release has reserved its number" with scenarios {
  expect_refused(
    branched,
    branched[2],
    4,
    "range has shipped as 2, but a release has reserved 2. To give it a fresh number, remove its "
      + "number. If the reservation is a mistake, take it out of that release",
  )
}

test "such a field gets a fresh number once its own is removed" with scenarios {
  stdout = "messages/status.proto:4: Status.range = 16: a release has reserved 2\n"
    + "messages/status.proto:2: Status reserves 2: reserved in a release\n"
  expect_run(
    branched,
    proto3(`message Status {|  uint32 speed = 1;|  uint32 range;|}`),
    CommandResult { stdout },
    proto3(
      `message Status {|  uint32 speed = 1;|  uint32 range = 16;|`
        + `  reserved 2;  // reserved in a release|}`
    ),
  )
}

test "a value isn't renumbered just because a release has reserved its number" with scenarios {
  shipped =
    ["", `  reserved 1;|`, `  SPORT = 1;|`].map(rest => proto3("enum Gear \{|  PARK = 0;|{rest}}"))
  expect_refused(
    shipped,
    shipped[2],
    4,
    "SPORT has shipped as 1, but a release has reserved 1. To give it a fresh number, remove its "
      + "number. If the reservation is a mistake, take it out of that release",
  )
}

fn odometer(rest: Str) -> Text {
  "syntax = \"proto2\";\nmessage Status \{\n  required {rest}\n}\n"
}

test "a required field doesn't lose its number" with scenarios {
  expect_refused(
    [odometer("int32 odometer = 1;")],
    odometer("int64 odometer = 1;"),
    3,
    "Status would retire 1 (odometer), which has shipped as required, so old cars would reject "
      + "every such message. Keep the field and its type, and mark any rename. "
      + "To override this, reserve 1 by hand",
  )
}

test "a required field's number can be reserved by hand" with scenarios {
  stdout = "messages/status.proto:3: Status.odometer = 16: "
    + "a car that knows it as 1 would misread its new type\n"
  expect_run(
    [odometer("int32 odometer = 1;")],
    odometer("int64 odometer = 1;\n  reserved 1;"),
    CommandResult { stdout },
    odometer("int64 odometer = 16;\n  reserved 1;"),
  )
}

test "a shipped 0 isn't retired" with scenarios {
  expect_refused(
    [proto3(`enum Door {|  UNKNOWN = 0;|  OPEN = 1;|}`)],
    proto3(`enum Door {|  UNSPECIFIED = 0;|  OPEN = 1;|}`),
    2,
    "Door would retire 0 (UNKNOWN), which cars take a missing value for. "
      + "Keep the value, and mark any rename. To override this, reserve 0 by hand",
  )
}
