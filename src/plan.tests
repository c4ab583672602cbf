// Whole runs that number a message's fields, when none of them is renamed.
import server/scenarios
import ./commands { expect_run, proto3, reported }
import ./runs { field_changes, refusal_in_a, updated }

test "each message has numbers of its own, which its oneofs share" {
  expect updated([
    `message A { bool a; oneof o { bool b = 16; bool c = 16; } message B { bool d; } }`,
  ]).0
    == `message A { bool a = 17; oneof o { bool b = 16; bool c = 18; } message B { bool d = 16; } }`
}

test "frequent fields get the short numbers while they last" {
  (text, lines) =
    updated([`message A { extensions 2 to 15; bool a; /* @frequent */ bool b; /* @frequent */ }`])
  expect text.contains("bool a = 1;")
  expect lines
    == ["0.proto:1: A.a = 1: new field", "0.proto:1: A.b = 16: new field (no short number is left)"]
}

test "numbers that were swapped or dropped are restored" {
  expect field_changes("bool a = 2; bool b = 1; bool c;", ["bool a = 1; bool b = 2; bool c = 3;"])
    == [
      "A.a = 1: restored its shipped number",
      "A.b = 2: restored its shipped number",
      "A.c = 3: restored its shipped number",
    ]
}

test "a shipped field stays where it is when it becomes frequent" {
  expect field_changes("bool a = 40; /* @frequent */", ["bool a = 40;"]) == []
}

test "a new field can't have a number from any release" {
  expect field_changes("bool d = 16; reserved 16;", [
    "bool a = 16;",
    "reserved 17; extensions 18 to 20;",
    "bool c = 21;",
  ])[0] == "A.d = 22: new field, and 16 has shipped as a"
}

test "a type is compared with every release" {
  expect field_changes("int32 a = 1;", ["int64 a = 1;"]) == []
  expect field_changes("int64 a = 1;", ["int64 a = 1;", "int32 a = 1;", "int64 a = 1;"])[0]
    == "A.a = 16: a car that knows it as 1 would misread its new type"
}

test "a type may be spelled another way, but may not be another type" {
  shipped = `package car; message A { T a = 1; } message T {}`
  expect updated([`package car; message A { .car.T a = 1; }`], [shipped]).1 == []
  expect updated([`package car; message A { T a = 1; message T {} }`], [shipped]).0
    .contains("T a = 16;")
}

test "a field that has shipped with two numbers keeps the one that's written" {
  shipped: List<Str> = ["bool a = 1;", "bool a = 5;"]
  expect field_changes("bool a = 5; reserved 1;", shipped) == []
  expect refusal_in_a("bool a;", shipped)
    == "a has shipped as each of [1, 5]. Write the number that it should keep"
}

test "a number that has shipped as two fields goes to neither" {
  expect field_changes("bool b;", ["bool a = 1;", "bool b = 1;"])[0]
    == "A.b = 16: 1 has shipped as a"
}

test "fields that shipped with one number aren't aliases" {
  expect refusal_in_a("bool a = 1;", ["bool a = 1; bool b = 1;"])
    .starts_with("a and b have both shipped as 1.")
}

test "a oneof's field and a nested one are numbered when few numbers are left" with scenarios {
  edited = proto3(
    `|message Status {|  reserved 2 to 18998;|  uint32 speed;  // @frequent|`
      + `  uint32 charge;  // @frequent|  oneof drive {|    bool parked = 0;|  }|`
      + `  message Wheel {|    uint32 pressure;|  }|}`
  )
  expect_run(
    [],
    edited,
    reported([
      "5: Status.speed = 1: new field",
      "6: Status.charge = 18999: new field (no short number is left)",
      "8: Status.parked = 20000: new field",
      "11: Status.Wheel.pressure = 16: new field",
    ]),
    edited
      .replace("speed;", "speed = 1;")
      .replace("charge;", "charge = 18999;")
      .replace("= 0;", "= 20000;")
      .replace("pressure;", "pressure = 16;"),
    "--first-release messages",
  )
}

test "a narrower type keeps its number, and a wider or a repeated one doesn't" with scenarios {
  start = `|message Status {|  int32 odo = 1;|  string vin = 2;|`
  expect_run(
    [
      proto3(
        `|message Status {|  int64 odo = 1;|  bytes vin = 2;|`
          + `  string key = 3;|  uint32 fault = 4;|}`
      ),
    ],
    proto3(start + `  bytes key = 3;|  repeated uint32 fault = 4;  // @frequent|}`),
    reported([
      "6: Status.key = 16: a car that knows it as 3 would misread its new type",
      "7: Status.fault = 5: a car that knows it as 4 would misread its new type",
      "3: Status reserves 3: was key",
      "3: Status reserves 4: was fault",
    ]),
    proto3(
      start
        + `  bytes key = 16;|  repeated uint32 fault = 5;  // @frequent|`
        + `  reserved 3;  // was key|  reserved 4;  // was fault|}`
    ),
  )
}
