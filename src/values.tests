// Whole runs that number an enum's values. aliases.tests has those that share a number.
import server/scenarios { CommandResult, read_file, run_command }
import ./commands { expect_run, proto3, reported, with_files }
import ./runs { updated, value_changes }

test "a shipped value gets its number back, whatever is written on it" {
  number = each("0", "-2147483648", "19000", "2147483647")
  expect value_changes("A{each("", " = 5", " = -5")};", ["A = {number};"])
    == ["E.A = {number}: restored its shipped number"]
}

test "a new value can't have a number from any release" {
  expect value_changes("Z = 0; C = 1; D = 2; F = 5;", ["Z = 0; A = 1;", "Z = 0; reserved 2 to 3;"])
    == [
      "E.C = 4: new value, and 1 has shipped as A",
      "E.D = 6: new value",
      "E reserves 1: was A",
      "E reserves 2 to 3: reserved in a release",
    ]
}

test "a value doesn't get a number back that's reserved" {
  expect value_changes("Z = 0; A = 1; reserved 1;", ["Z = 0; A = 1;"])
    == ["E.A = 2: its shipped number 1 is reserved here"]
  expect value_changes("Z = 0; A;", ["Z = 0; A = 1;", "reserved 1;"])
    == ["E.A = 2: a release has reserved 1", "E reserves 1: reserved in a release"]
}

test "in an enum, max is the greatest int32" {
  expect value_changes("", ["reserved -9 to -1, 5 to 536870911, 600000000 to max;"]) == [
    "E reserves -9 to -1: reserved in a release",
    "E reserves 5 to 536870911: reserved in a release",
    "E reserves 600000000 to max: reserved in a release",
  ]
  expect value_changes("A; reserved 0 to max;") == ["refused: there's no number left for A"]
}

test "a declared rename keeps a value's number, and leaves its old name to a new value" {
  expect value_changes("B; ~A A = 1;", ["A = 1;"])
    == ["E.B = 1: restored its shipped number", "E.A = 2: new value, and 1 has shipped as A"]
  expect value_changes("B = 1;", ["A = 1;", "B = 1; ~A"]) == []
  expect value_changes("Z = 0; B = 1;", ["A = 1;"])
    == ["E.B = 2: new value, and 1 has shipped as A", "E reserves 1: was A"]
}

test "a shipped 0 is only retired by hand" {
  edited = each("", "A = 1;", "Y = 0; A = 1;")
  expect value_changes(edited, ["Z = 0; A = 1;"])[0].starts_with("refused: E would retire 0 (Z),")
  expect value_changes("Y; ~Z", ["Z = 0;"]) == ["E.Y = 0: restored its shipped number"]
  expect value_changes("Y = 0; reserved 0;", ["Z = 0;"])
    == ["E.Y = 1: new value, and 0 has shipped as Z"]
  expect value_changes("", ["Z = 0;", "reserved 0;"]) == ["E reserves 0: reserved in a release"]
}

test "a release's values have to be numbered" {
  expect value_changes("A = 0;", ["A = 0; B;"])
    == ["refused: B has no valid number, so this file can't have shipped"]
}

test "what's refused for a field is refused for a value" {
  expect value_changes("B; ~X", ["A = 1;"])
    == ["refused: B can't be renamed from X, which hasn't shipped or has been retired"]
  expect value_changes("B; ~A C; ~A", ["A = 1;"])[0]
    .starts_with("refused: C and B can't both be the value that shipped as 1.")
  expect value_changes("B = 0;", ["A = 0;", "B = 0;"]) == [
    "refused: B and A have both shipped as 0. "
      + "If they're one value, mark it @renamed-from A. If not, remove its number",
  ]
  expect value_changes("B = 0; ~A", ["A = 0;", "B = 0;"]) == []
}

test "values that were swapped are restored" with scenarios {
  expect_run(
    [proto3(`package car;|enum Gear {|  PARK = 0;|  REVERSE = 1;|  DRIVE = 2;|}`)],
    proto3(`package car;|enum Gear {|  PARK = 0;|  DRIVE = 1;|  NEUTRAL = 2;|  REVERSE = 3;|}`),
    reported([
      "5: car.Gear.DRIVE = 2: restored its shipped number",
      "6: car.Gear.NEUTRAL = 3: new value, and 2 has shipped as DRIVE",
      "7: car.Gear.REVERSE = 1: restored its shipped number",
    ]),
    proto3(`package car;|enum Gear {|  PARK = 0;|  DRIVE = 2;|  NEUTRAL = 3;|  REVERSE = 1;|}`),
  )
}

test "a nested enum is looked after in a renamed message" with scenarios {
  start = `message Status {|  enum Gear {|    PARK = 0;|    REVERSE = 1;|    LOW = 2;|`
  renamed = `message State {  // @renamed-from Status|  enum Gear {|    PARK = 0;|`
  expect_run(
    [
      proto3(start + `    TOW = 3;|  }|  Gear gear = 1;|}`),
      proto3(start + `    reserved 3;|  }|  Gear gear = 1;|}`),
    ],
    proto3(
      renamed
        + `    BACK;  // @renamed-from REVERSE|    SPORT;|  }|`
        + `  Gear gear = 1;|  uint32 charge;|}`
    ),
    reported([
      "9: State.charge = 16: new field",
      "5: State.Gear.BACK = 1: restored its shipped number",
      "6: State.Gear.SPORT = 4: new value",
      "3: State.Gear reserves 2: was LOW",
      "3: State.Gear reserves 3: reserved in a release",
    ]),
    proto3(
      renamed
        + `    BACK = 1;  // @renamed-from REVERSE|    SPORT = 4;|`
        + `    reserved 2;  // was LOW|    reserved 3;  // reserved in a release|  }|`
        + `  Gear gear = 1;|  uint32 charge = 16;|}`
    ),
  )
}

test "a first release's values are numbered, once" with scenarios {
  edited = proto3(
    `enum Door {|  UNKNOWN;|  OPEN;|  SHUT = 1;|  FAULT = -1;|  AJAR = 1;|`
      + `  LOCKED [deprecated = true];|  STUCK = 19000;|  reserved 3 to 4;|}`
  )
  with_files([("messages/status.proto", edited)], () => {
    expect run_command("--first-release messages") == reported([
      "3: Door.UNKNOWN = 0: new value",
      "4: Door.OPEN = 2: new value",
      "7: Door.AJAR = 5: new value",
      "8: Door.LOCKED = 6: new value",
    ])
    expect read_file("messages/status.proto") == proto3(
      `enum Door {|  UNKNOWN = 0;|  OPEN = 2;|  SHUT = 1;|  FAULT = -1;|  AJAR = 5;|`
        + `  LOCKED = 6 [deprecated = true];|  STUCK = 19000;|  reserved 3 to 4;|}`
    )
    expect run_command("--first-release messages") == CommandResult {}
  })
}

test "0 and negative numbers are real ones" with scenarios {
  expect_run(
    [proto3(`enum Door {|  UNKNOWN = 0;|  FAULT = -1;|  OPEN = 1;|}`)],
    proto3(`enum Door {|  UNKNOWN = 0;|  OPEN = 0;|  JAMMED = -1;|}`),
    reported([
      "4: Door.OPEN = 1: restored its shipped number",
      "5: Door.JAMMED = 2: new value, and -1 has shipped as FAULT",
      "2: Door reserves -1: was FAULT",
    ]),
    proto3(`enum Door {|  UNKNOWN = 0;|  OPEN = 1;|  JAMMED = 2;|  reserved -1;  // was FAULT|}`),
  )
}

test "a whole enum may be deleted, and has its history if it comes back" {
  shipped: List<Str> = [`message M { enum E { Z = 0; A = 1; } }`, `message M {}`]
  expect updated([each("", `message M {}`)], shipped).1 == []
  expect updated([`message M { enum E { Z; B; } }`], shipped).0
    == `message M { enum E { Z = 0; B = 2; reserved 1; /* was A */ } }`
}
