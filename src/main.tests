// These tests run the real main on a simulated machine.
import server/scenarios {
  CommandResult, check_all_or_nothing, check_concurrent, read_file, run_command, write_file,
}
import ./commands {
  as_fix, expect_refused, expect_run, proto3, refused, reported, status_with, with_files,
  with_releases,
}

test "the files below a folder are numbered in place, once" with scenarios {
  with_files([("car/body/a.proto", `message A { bool on; }`), ("car/notes.txt", "?")], () => {
    expect run_command("--first-release car/")
      == CommandResult { stdout: "car/body/a.proto:1: A.on = 16: new field\n" }
    expect read_file("car/body/a.proto") == `message A { bool on = 16; }`
    expect run_command("--first-release car") == CommandResult {}
  })
}

test "a mistake in one file leaves them all as they were" with scenarios {
  with_files(
    [("a.proto", `message A { bool on; }`), ("b.proto", `message B { bool x; bool x; }`)],
    () => {
      expect run_command("--first-release a.proto b.proto")
        == refused("b.proto:1: B has two fields named x")
      expect read_file("a.proto") == `message A { bool on; }`
    },
  )
}

test "a path with nothing to read is refused" with scenarios {
  with_files([("car/notes.txt", "")], () => {
    expect run_command("--first-release car") == refused(`"car" has no .proto files`)
    expect run_command("--first-release x") == refused(`"x": no such file or folder`)
  })
}

fn with_two_releases(scene: fn()) {
  with_files(
    [
      ("shipped/v1/a.proto", `message A { bool old = 16; }`),
      ("shipped/v1/vendor/a.proto", `message A { bool old = 16; }`),
      ("shipped/v2.proto", `message A { bool on = 17; }`),
      ("shipped/README.md", ""),
      ("moved.proto", `message A { bool on = 1; bool off; }`),
    ],
    scene,
  )
}

test "releases are given one by one, or as an archive" with scenarios {
  releases = each("--archive shipped", "--release shipped/v2.proto --release shipped/v1")
  with_two_releases(() => {
    expect run_command("moved.proto {releases}").exit_code == 0
    expect read_file("moved.proto")
      == `message A { bool on = 17; bool off = 18; reserved 16; /* was old */ }`
  })
}

test "the releases can't be forgotten, passed over or edited" with scenarios {
  with_two_releases(() => {
    for flags in ["", "--first-release --archive shipped"] {
      result = run_command("moved.proto {flags}")
      expect result.exit_code == 2 and result.stderr.contains("give every shipped release")
    }

    expect run_command("shipped/v1 --archive shipped")
      == refused(`"shipped/v1/a.proto" is part of a release, so it can't be edited`)
    expect run_command("moved.proto --release shipped")
      == refused("shipped/v2.proto:1: A is defined twice")
    write_file("shipped/v3.tar", "")
    expect run_command("moved.proto --archive shipped")
      == refused(`"shipped/v3.tar" isn't a release: it's not a folder or a .proto file`)
  })
}

test "a release that can't be parsed, or an archive without one, is refused" with scenarios {
  with_two_releases(() => {
    write_file("empty/README.md", "")
    expect run_command("moved.proto --archive empty") == refused(`"empty" has no releases`)
    write_file("shipped/v1/b.proto", `message B { bool on = 1;`)
    expect run_command("moved.proto --archive shipped")
      == refused("shipped/v1/b.proto:1: this bracket is never closed")
    expect read_file("moved.proto") == `message A { bool on = 1; bool off; }`
  })
}

test "a crash or a failing disk never leaves a file half written" with scenarios {
  // A run doesn't sync a file that needs no change. So if a run failed to sync, a power loss even
  // after the next one may bring back the file as its author wrote it.
  with_two_releases(
    () => check_all_or_nothing("moved.proto --archive shipped", second_run_lasts: false)
  )
}

test "two runs at once don't undo each other's work" with scenarios {
  with_two_releases(
    () => check_concurrent(
      "moved.proto --release shipped/v1",
      "moved.proto --release shipped/v2.proto",
      busy: ["changed"],
    )
  )
}

test "a release's file is read even if its name is in capitals" with scenarios {
  with_two_releases(() => {
    write_file("shipped/v1/B.PROTO", `message B { bool old = 16; }`)
    write_file("b.proto", `message B { bool on; }`)
    expect run_command("b.proto --archive shipped").exit_code == 0
    expect read_file("b.proto") == `message B { bool on = 17; reserved 16; /* was old */ }`
  })
}

test "when the disk fills, the report has just the files that were saved" with scenarios {
  long = `message B { bool on; }` + " ".repeat(100_000)
  with_files([("a.proto", `message A { bool on; }`), ("b.proto", long)], () => {
    scenarios.main_host().edit_disk(disk => { disk.free_bytes = 50_000 })
    result = run_command("--first-release a.proto b.proto")
    expect result.exit_code == 2 and result.stderr.contains("b.proto")
    expect result.stdout == "a.proto:1: A.on = 16: new field\n"
    expect read_file("b.proto") == long
  })
}

// The door's T is the inner one, which it reaches through all.proto.
const door_files: [(Str, Str); 4] = [
  ("body/all.proto", `import public "body/types.proto";`),
  ("body/types.proto", `package car.body; message T {}`),
  (
    "door.proto",
    `package car.body; import "types.proto"; import "body/all.proto"; message Door { T t = 1; }`,
  ),
  ("types.proto", `package car; message T {}`),
]

// The edited files are just as they shipped, and the release also has a copy of one of them.
fn expect_no_change_with_copy(original: Size, copy_path: Str) {
  with_files([], () => {
    for (path, text) in door_files {
      write_file("edited/{path}", text)
      write_file("v1/{path}", text)
    }

    write_file("v1/{copy_path}", door_files[original].1)
    expect run_command("edited --release v1") == CommandResult {}
  })
}

test "a release's file can be imported even if it has a copy under another name" with scenarios {
  expect_no_change_with_copy(0, "api.proto")
}

test "a copy of any file of a release changes nothing, wherever it is" with scenarios {
  folder = each("a", "a/body", "z", "z/body")
  expect_no_change_with_copy(each(0..4), "{folder}/{each("copy", "types", "all")}.proto")
}

test "an imported file isn't taken as given just because its copy is" with scenarios {
  with_files([], () => {
    for (path, text) in door_files { write_file("v1/{path}", text) }
    for (path, text) in door_files[1..] { write_file("edited/{path}", text) }
    for side in ["v1", "edited"] { write_file("{side}/api.proto", door_files[0].1) }
    expect run_command("edited --release v1").stderr.contains("give the imported all.proto too")
  })
}

const car_status =
  proto3(`package car.body;|message Status {|  uint32 speed = 1;|  bool choke = 2;|}`)

test "a message whose package is renamed without a mark is refused" with scenarios {
  expect_refused(
    [car_status],
    proto3(
      `package vehicle.body;|message Status {|  uint32 speed = 1;|  uint32 charge;  // @frequent|}`
    ),
    3,
    "vehicle.body.Status is new, but looks like car.body.Status. "
      + "If it was renamed, mark it @renamed-from .car.body.Status. If not, mark it @not-renamed",
  )
}

test "a message that's renamed without a mark is refused" with scenarios {
  expect_refused(
    [car_status],
    proto3(
      `package car.body;|message State {|  uint32 speed = 1;|  bool choke = 2;|`
        + `  uint32 charge;  // @frequent|}`
    ),
    3,
    "car.body.State is new, but looks like car.body.Status. "
      + "If it was renamed, mark it @renamed-from .car.body.Status. If not, mark it @not-renamed",
  )
}

test "a message that's marked @not-renamed is numbered as new" with scenarios {
  edited = proto3(
    `package truck.body;|message Status {  // @not-renamed|  uint32 speed = 1;|  bool choke = 2;|`
      + `  uint32 load;  // @frequent|}`
  )
  stdout = "messages/status.proto:6: truck.body.Status.load = 3: new field\n"
  expect_run([car_status], edited, CommandResult { stdout }, edited.replace("load;", "load = 3;"))
}

test "a rename to a deleted type's name is refused" with scenarios {
  expect_refused(
    [
      proto3(
        `enum Gear {|  PARK = 0;|  REVERSE = 1;|}|enum Mode {|  ECO = 0;|  SPORT = 1;|}|`
          + `message Status {|  Gear gear = 1;|  Mode mode = 2;|}`
      ),
    ],
    proto3(
      `enum Gear {  // @renamed-from Mode|  ECO = 0;|  SPORT = 1;|}|`
        + `message Status {|  Gear gear = 1;|  Gear mode = 2;|}`
    ),
    2,
    "Gear can't be renamed from Mode, since that would make one type of Gear and Mode, "
      + "which have shipped side by side",
  )
}

// A fix to the first release shipped after the second, with the second's new number reserved.
const branched: List<Text> = [
  proto3(`message Status {|  uint32 speed = 1;|}`),
  proto3(`message Status {|  uint32 speed = 1;|  reserved 2;|}`),
  proto3(`message Status {|  uint32 speed = 1;|  uint32 range = 2;|}`),
]

test "a field isn't renumbered just because a release has reserved its number" with scenarios {
  expect_refused(
    branched,
    branched[2],
    4,
    "range has shipped as 2, but a release has reserved 2. To give it a fresh number, remove its "
      + "number. If the reservation is a mistake, take it out of that release",
  )
}

test "such a field gets a fresh number once its own is removed" with scenarios {
  stdout = "messages/status.proto:4: Status.range = 16: a release has reserved 2\n"
    + "messages/status.proto:2: Status reserves 2: reserved in a release\n"
  expect_run(
    branched,
    proto3(`message Status {|  uint32 speed = 1;|  uint32 range;|}`),
    CommandResult { stdout },
    proto3(
      `message Status {|  uint32 speed = 1;|  uint32 range = 16;|`
        + `  reserved 2;  // reserved in a release|}`
    ),
  )
}

fn odometer(rest: Str) -> Text {
  "syntax = \"proto2\";\nmessage Status \{\n  required {rest}\n}\n"
}

test "a required field doesn't lose its number" with scenarios {
  expect_refused(
    [odometer("int32 odometer = 1;")],
    odometer("int64 odometer = 1;"),
    3,
    "Status would retire 1 (odometer), which has shipped as required, so old cars would reject "
      + "every such message. Keep the field and its type, and mark any rename. "
      + "To override this, reserve 1 by hand",
  )
}

test "a required field's number can be reserved by hand" with scenarios {
  stdout = "messages/status.proto:3: Status.odometer = 16: "
    + "a car that knows it as 1 would misread its new type\n"
  expect_run(
    [odometer("int32 odometer = 1;")],
    odometer("int64 odometer = 1;\n  reserved 1;"),
    CommandResult { stdout },
    odometer("int64 odometer = 16;\n  reserved 1;"),
  )
}

test "values that were swapped are restored" with scenarios {
  expect_run(
    [proto3(`package car;|enum Gear {|  PARK = 0;|  REVERSE = 1;|  DRIVE = 2;|}`)],
    proto3(`package car;|enum Gear {|  PARK = 0;|  DRIVE = 1;|  NEUTRAL = 2;|  REVERSE = 3;|}`),
    reported([
      "5: car.Gear.DRIVE = 2: restored its shipped number",
      "6: car.Gear.NEUTRAL = 3: new value, and 2 has shipped as DRIVE",
      "7: car.Gear.REVERSE = 1: restored its shipped number",
    ]),
    proto3(`package car;|enum Gear {|  PARK = 0;|  DRIVE = 2;|  NEUTRAL = 3;|  REVERSE = 1;|}`),
  )
}

test "a nested enum is looked after in a renamed message" with scenarios {
  start = `message Status {|  enum Gear {|    PARK = 0;|    REVERSE = 1;|    LOW = 2;|`
  renamed = `message State {  // @renamed-from Status|  enum Gear {|    PARK = 0;|`
  expect_run(
    [
      proto3(start + `    TOW = 3;|  }|  Gear gear = 1;|}`),
      proto3(start + `    reserved 3;|  }|  Gear gear = 1;|}`),
    ],
    proto3(
      renamed
        + `    BACK;  // @renamed-from REVERSE|    SPORT;|  }|`
        + `  Gear gear = 1;|  uint32 charge;|}`
    ),
    reported([
      "9: State.charge = 16: new field",
      "5: State.Gear.BACK = 1: restored its shipped number",
      "6: State.Gear.SPORT = 4: new value",
      "3: State.Gear reserves 2: was LOW",
      "3: State.Gear reserves 3: reserved in a release",
    ]),
    proto3(
      renamed
        + `    BACK = 1;  // @renamed-from REVERSE|    SPORT = 4;|`
        + `    reserved 2;  // was LOW|    reserved 3;  // reserved in a release|  }|`
        + `  Gear gear = 1;|  uint32 charge = 16;|}`
    ),
  )
}

test "a first release's values are numbered, once" with scenarios {
  edited = proto3(
    `enum Door {|  UNKNOWN;|  OPEN;|  SHUT = 1;|  FAULT = -1;|  AJAR = 1;|`
      + `  LOCKED [deprecated = true];|  STUCK = 19000;|  reserved 3 to 4;|}`
  )
  with_files([("messages/status.proto", edited)], () => {
    expect run_command("--first-release messages") == reported([
      "3: Door.UNKNOWN = 0: new value",
      "4: Door.OPEN = 2: new value",
      "7: Door.AJAR = 5: new value",
      "8: Door.LOCKED = 6: new value",
    ])
    expect read_file("messages/status.proto") == proto3(
      `enum Door {|  UNKNOWN = 0;|  OPEN = 2;|  SHUT = 1;|  FAULT = -1;|  AJAR = 5;|`
        + `  LOCKED = 6 [deprecated = true];|  STUCK = 19000;|  reserved 3 to 4;|}`
    )
    expect run_command("--first-release messages") == CommandResult {}
  })
}

test "0 and negative numbers are real ones" with scenarios {
  expect_run(
    [proto3(`enum Door {|  UNKNOWN = 0;|  FAULT = -1;|  OPEN = 1;|}`)],
    proto3(`enum Door {|  UNKNOWN = 0;|  OPEN = 0;|  JAMMED = -1;|}`),
    reported([
      "4: Door.OPEN = 1: restored its shipped number",
      "5: Door.JAMMED = 2: new value, and -1 has shipped as FAULT",
      "2: Door reserves -1: was FAULT",
    ]),
    proto3(`enum Door {|  UNKNOWN = 0;|  OPEN = 1;|  JAMMED = 2;|  reserved -1;  // was FAULT|}`),
  )
}

test "a value isn't renumbered just because a release has reserved its number" with scenarios {
  shipped =
    ["", `  reserved 1;|`, `  SPORT = 1;|`].map(rest => proto3("enum Gear \{|  PARK = 0;|{rest}}"))
  expect_refused(
    shipped,
    shipped[2],
    4,
    "SPORT has shipped as 1, but a release has reserved 1. To give it a fresh number, remove its "
      + "number. If the reservation is a mistake, take it out of that release",
  )
}

test "a shipped 0 isn't retired" with scenarios {
  expect_refused(
    [proto3(`enum Door {|  UNKNOWN = 0;|  OPEN = 1;|}`)],
    proto3(`enum Door {|  UNSPECIFIED = 0;|  OPEN = 1;|}`),
    2,
    "Door would retire 0 (UNKNOWN), which cars take a missing value for. "
      + "Keep the value, and mark any rename. To override this, reserve 0 by hand",
  )
}

test "aliases are kept, added and retired" with scenarios {
  start = `enum Gear {|  option allow_alias = true;|  PARK = 0;|`
  expect_run(
    [proto3(start + `  REVERSE = 1;|  DRIVE = 2;|  FORWARD = 2;|  CRAWL = 3;|  LOW = 3;|}`)],
    proto3(start + `  STOP = 0;|  NEUTRAL = 1;|  REVERSE = 5;|  FORWARD = 2;|}`),
    reported([
      "6: Gear.NEUTRAL = 4: new value, and 1 has shipped as REVERSE",
      "7: Gear.REVERSE = 1: restored its shipped number",
      "2: Gear reserves 3: was CRAWL, LOW",
    ]),
    proto3(
      start
        + `  STOP = 0;|  NEUTRAL = 4;|  REVERSE = 1;|  FORWARD = 2;|`
        + `  reserved 3;  // was CRAWL, LOW|}`
    ),
  )
}

const old_status = status_with(`  int32 odometer = 16;|  bool choke = 17;|  string vin = 18;|`)
const later_status = old_status.replace("}", "  uint32 charge = 2;  // @frequent\n}")
const with_recall = old_status.replace("}", "  bool recall;\n}")

test "a fix's new field is numbered, and a later one isn't reserved" with scenarios {
  spelling = each("./shipped/2024.1/", "messages/../shipped//2024.1/.")
  with_releases([old_status, later_status], with_recall, () => {
    expect run_command(as_fix)
      == CommandResult { stdout: "messages/status.proto:8: Status.recall = 19: new field\n" }
    expect run_command("--archive shipped --fix-of {spelling} messages") == CommandResult {}
    expect read_file("messages/status.proto") == with_recall.replace("recall", "recall = 19")
  })
}

test "a fix gets back only the reservations of its own release" with scenarios {
  with_files(
    [
      ("old.proto", status_with(`  reserved 5;|`)),
      ("new.proto", status_with(`  reserved 5;|  reserved 40 to 49;|`)),
      ("status.proto", status_with("")),
    ],
    () => {
      expect run_command("--release new.proto --release old.proto --fix-of old.proto status.proto")
        == CommandResult { stdout: "status.proto:3: Status reserves 5: reserved in a release\n" }
      expect read_file("status.proto") == status_with(`  reserved 5;  // reserved in a release|`)
    },
  )
}

test "a fix retires a number only if it's reserved by hand" with scenarios {
  edited = status_with(`  int32 odometer = 16;|  string vin = 18;|`)
  with_releases([old_status, later_status], edited, () => {
    expect run_command(as_fix) == refused(
      "messages/status.proto:3: Status would retire 17 (choke), which a fix can't do, as the main line "
        + "may still use it. Keep the field and its type, and mark any rename. "
        + "To override this, reserve 17 by hand"
    )
    expect read_file("messages/status.proto") == edited

    by_hand = edited.replace("}", "  reserved 17;\n}")
    write_file("messages/status.proto", by_hand)
    expect run_command(as_fix) == CommandResult {}
    expect read_file("messages/status.proto") == by_hand
  })
}

test "a fix has to be of one of the given releases" with scenarios {
  path = each(
    "drafts/2024.2",
    "shipped/2023.1",
    "shipped/2024.1/status.proto",
    "./shipped",
    "./messages",
  )
  releases = each("--archive shipped", "--first-release")
  with_releases([old_status, later_status], with_recall, () => {
    write_file("drafts/2024.2/status.proto", old_status)
    expect run_command("{releases} --fix-of {path} messages")
      == refused("\"{path}\" isn't one of the releases given by --release or --archive")
    expect read_file("messages/status.proto") == with_recall
  })
}

test "a fix's fields keep their numbers, whatever a later release did with them" with scenarios {
  later = proto3(
    `|message Status {|  uint32 speed_kmh = 1;  // @renamed-from speed|  int64 odometer = 19;|`
      + `  string vin = 18;|  reserved 16;  // was odometer|  reserved 17;  // was choke|}`
  )
  edited = old_status.replace("}", "  uint32 heat;  // @frequent\n}")
  with_releases([old_status, later], edited.replace("17", "30"), () => {
    stdout = "messages/status.proto:6: Status.choke = 17: restored its shipped number\n"
      + "messages/status.proto:8: Status.heat = 2: new field\n"
    expect run_command(as_fix) == CommandResult { stdout }
    expect read_file("messages/status.proto") == edited.replace("heat", "heat = 2")
  })
}

test "so do its values, and it doesn't need a later required field" with scenarios {
  start = `syntax = "proto2";||message Status {|  required uint32 speed = 1;|`
  gear = `}||enum Gear {|  PARK = 0;|`
  base = (start + gear + `  REVERSE = 1;|  DRIVE = 2;|}|`).replace("|", "\n")
  later = start
    + `  required string vin = 16;|`
    + gear
    + `  BACK = 1;  // @renamed-from REVERSE|  SPORT = 10;|  reserved 2;  // was DRIVE|}|`
  edited = base.replace("DRIVE = 2;", "DRIVE = 2;\n  LIMP;")
  with_releases([base, later.replace("|", "\n")], edited, () => {
    expect run_command(as_fix)
      == CommandResult { stdout: "messages/status.proto:11: Gear.LIMP = 3: new value\n" }
    expect read_file("messages/status.proto") == edited.replace("LIMP", "LIMP = 3")
  })
}

test "a file or a type that only a later release has doesn't make a fix unclear" with scenarios {
  door = `package car.body; import "types.proto"; message Door { T t = 1; }`
  gives_types = each(false, true)
  with_releases([door, door], door, () => {
    write_file("shipped/2024.1/types.proto", `package car; message T {}`)
    write_file("shipped/2025.1/types.proto", `package car.body; message T {}`)
    if gives_types {
      write_file("messages/types.proto", `package car; message T {}`)
    }

    expect run_command(as_fix) == CommandResult {}
  })
}

test "a release's own files pass as a fix even if they have copies" with scenarios {
  copied = door_files[each(0..4)].1
  with_files([], () => {
    for side in ["v1", "edited"] {
      for (path, text) in door_files { write_file("{side}/{path}", text) }
      write_file("{side}/api.proto", copied)
    }

    expect run_command("edited --release v1 --fix-of v1") == CommandResult {}
  })
}

test "they pass whichever of two forwarding files that are alike is given first" with scenarios {
  order = each("edited/api.proto edited/body", "edited/body edited/api.proto")
  with_files([], () => {
    for side in ["v1", "edited"] {
      for (path, text) in door_files { write_file("{side}/{path}", text) }
      write_file("{side}/api.proto", door_files[0].1)
    }

    expect run_command("{order} edited/door.proto edited/types.proto --release v1 --fix-of v1")
      == CommandResult {}
  })
}

test "a mistaken mark in a release is refused only once a fix edits its file" with scenarios {
  base =
    old_status.replace("Status \{", "Status \{  // {each("@frequent", "@renamed-from Nothing")}")
  with_releases([base, later_status], base, () => {
    expect run_command(as_fix) == CommandResult {}
    write_file("messages/status.proto", base.replace("}", "bool recall; }"))
    result = run_command(as_fix)
    expect result.exit_code == 2 and result.stderr.contains("messages/status.proto:3:")
  })
}

test "a commented-out field's mark doesn't go to its neighbor" with scenarios {
  expect_refused(
    [status_with("")],
    proto3(`|message Status {|  uint32 heat; /* uint32 speed_kmh = 1; // @renamed-from speed */|}`),
    4,
    "this mark follows a commented-out declaration. If it's meant for the live one, put it first. "
      + "If not, remove it, or give the comment a line of its own",
  )
}

test "a release may have such a mark, and one after ordinary words counts" with scenarios {
  edited = proto3(
    `|message Status {|  uint32 speed_kmh;  // 0 when parked; @renamed-from speed|`
      + `  uint32 charge;  // in percent // @frequent|  // bool cold = 16;  // @renamed-from choke|`
      + `  uint32 heat;  // uint32 warmth;|}`
  )
  expect_run(
    [status_with(`  bool choke = 16;  // bool cold = 17;  // @frequent|`)],
    edited,
    reported([
      "4: Status.speed_kmh = 1: restored its shipped number",
      "5: Status.charge = 2: new field",
      "7: Status.heat = 17: new field",
      "3: Status reserves 16: was choke",
    ]),
    edited
      .replace("speed_kmh;", "speed_kmh = 1;")
      .replace("charge;", "charge = 2;")
      .replace("heat;", "heat = 17;")
      .replace("}", "  reserved 16;  // was choke\n}"),
  )
}

test "in a release, such a mark doesn't make one field of two" with scenarios {
  heat = status_with("").replace("speed", "heat")
  expect_refused(
    [status_with(""), heat.replace("1;", "1;  // uint32 speed_kmh = 1;  // @renamed-from speed")],
    heat,
    4,
    "heat and speed have both shipped as 1. If they're one field, mark it @renamed-from speed. "
      + "If not, remove its number",
  )
}

test "a fix's field doesn't get a number that has only shipped with a wider type" with scenarios {
  expect_run(
    [
      status_with(""),
      status_with(`  int64 odo = 16;|  uint64 trip = 2;|`),
      status_with(`  int64 odo = 16;|  uint32 trip = 2;|`),
    ],
    status_with(`  int32 odo;|  uint32 trip;|`),
    reported([
      "5: Status.odo = 17: a car that knows it as 16 would misread its new type",
      "6: Status.trip = 2: restored its shipped number",
    ]),
    status_with(`  int32 odo = 17;|  uint32 trip = 2;|`),
    as_fix,
  )
}

test "a fix can't narrow a field of its base" with scenarios {
  base = proto3(`|message Status {|  int64 odo = 16;|}`)
  expect_refused(
    [base, base.replace("}", "  bool choke = 17;\n}")],
    base.replace("int64", "int32"),
    4,
    "Status would retire 16 (odo), which a fix can't do, as the main line may still use it. "
      + "Keep the field and its type, and mark any rename. To override this, reserve 16 by hand",
    as_fix,
  )
}

test "a fix follows the renames of later releases" with scenarios {
  start = `|message Status {|  bool open = 1;|`
  gear = `}||enum Gear {|  PARK = 0;|`
  expect_run(
    [
      proto3(start + gear + `  REVERSE = 1;|}`),
      proto3(start + `  int32 speed = 16;|` + gear + `  BACK = 1;  // @renamed-from REVERSE|}`),
      proto3(
        start
          + `  int32 speed_kmh = 16;  // @renamed-from speed|`
          + gear
          + `  reserved 1;  // was BACK|}`
      ),
    ],
    proto3(start + `  int32 speed;|` + gear + `  BACK;|}`),
    reported([
      "5: Status.speed = 16: restored its shipped number",
      "10: Gear.BACK = 1: restored its shipped number",
    ]),
    proto3(start + `  int32 speed = 16;|` + gear + `  BACK = 1;|}`),
    as_fix,
  )
}

test "a ./ before one path doesn't change a number" with scenarios {
  with_files([], () => {
    for side in ["shipped/2025.1", "messages"] {
      write_file("{side}/types.proto", proto3(`package car;||message Pos {|  int32 x = 1;|}`))
      write_file(
        "{side}/body/types.proto",
        proto3(`package car.body;||message Pos {|  int32 tilt = 1;|}`),
      )
      write_file(
        "{side}/body/status.proto",
        proto3(`package car.body;|import "types.proto";||message Status {|  Pos pos = 1;|}`),
      )
    }

    expect run_command("--archive shipped ./messages/types.proto messages/body") == CommandResult {}
  })
}

const enum_gear = proto3(`|enum Gear {|  PARK = 0;|}`)
const message_gear = proto3(`|message Gear {|  int32 ratio = 1;|}`)
const gear_status = proto3(`import "gear.proto";||message Status {|  Gear gear = 1;|}`)
const moved_gear_status = gear_status.replace("= 1;", "= 16;\n  reserved 1;  // was gear")

fn write_gear(folder: Str, gear: Str, status: Str) {
  write_file("{folder}/gear.proto", gear)
  write_file("{folder}/status.proto", status)
}

test "a field in a file that's left out doesn't change type unnoticed" with scenarios {
  with_files([], () => {
    write_gear("shipped/2025.1", enum_gear, gear_status)
    write_gear("messages", message_gear, gear_status)
    expect run_command("--archive shipped messages/gear.proto") == refused(
      "shipped/2025.1/status.proto:5: the given files would change the type of Status.gear to the "
        + "message Gear, but this file is left out. Give the whole folder"
    )
    expect read_file("messages/gear.proto") == message_gear
    expect read_file("messages/status.proto") == gear_status
  })
}

test "that file may be left out once the field has shipped with its new type" with scenarios {
  edited = message_gear.replace("}", "  bool locked;\n}")
  with_files([], () => {
    write_gear("shipped/2025.1", enum_gear, gear_status)
    write_gear("shipped/2026.1", message_gear, moved_gear_status)
    write_gear("messages", edited, moved_gear_status)
    expect run_command("--archive shipped messages/gear.proto")
      == CommandResult { stdout: "messages/gear.proto:5: Gear.locked = 16: new field\n" }
    expect read_file("messages/gear.proto") == edited.replace("locked", "locked = 16")
  })
}

test "a run on folders alone takes a missing file as deleted" with scenarios {
  with_files([("messages/gear.proto", message_gear), ("b.proto", `message B {}`)], () => {
    write_gear("shipped/2025.1", enum_gear, gear_status)
    expect run_command("--archive shipped messages") == CommandResult {}
    expect run_command("--archive shipped messages b.proto").exit_code == 2
  })
}
