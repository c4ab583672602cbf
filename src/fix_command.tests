// Runs the real main with --fix-of.
import server/scenarios { CommandResult, read_file, run_command, write_file }
import ./commands {
  as_fix, expect_refused, expect_run, proto3, refused, reported, status_with, with_files,
  with_releases,
}

const old_status = status_with(`  int32 odometer = 16;|  bool choke = 17;|  string vin = 18;|`)
const later_status = old_status.replace("}", "  uint32 charge = 2;  // @frequent\n}")
const with_recall = old_status.replace("}", "  bool recall;\n}")

test "a fix's new field is numbered, and a later one isn't reserved" with scenarios {
  spelling = each("./shipped/2024.1/", "messages/../shipped//2024.1/.")
  with_releases([old_status, later_status], with_recall, () => {
    expect run_command(as_fix)
      == CommandResult { stdout: "messages/status.proto:8: Status.recall = 19: new field\n" }
    expect run_command("--archive shipped --fix-of {spelling} messages") == CommandResult {}
    expect read_file("messages/status.proto") == with_recall.replace("recall", "recall = 19")
  })
}

test "a fix gets back only the reservations of its own release" with scenarios {
  with_files(
    [
      ("old.proto", status_with(`  reserved 5;|`)),
      ("new.proto", status_with(`  reserved 5;|  reserved 40 to 49;|`)),
      ("status.proto", status_with("")),
    ],
    () => {
      expect run_command("--release new.proto --release old.proto --fix-of old.proto status.proto")
        == CommandResult { stdout: "status.proto:3: Status reserves 5: reserved in a release\n" }
      expect read_file("status.proto") == status_with(`  reserved 5;  // reserved in a release|`)
    },
  )
}

test "a fix retires a number only if it's reserved by hand" with scenarios {
  edited = status_with(`  int32 odometer = 16;|  string vin = 18;|`)
  with_releases([old_status, later_status], edited, () => {
    expect run_command(as_fix) == refused(
      "messages/status.proto:3: Status would retire 17 (choke), which a fix can't do, as the "
        + "main line may still use it. Keep the field and its type, and mark any rename. "
        + "To override this, reserve 17 by hand"
    )
    expect read_file("messages/status.proto") == edited

    by_hand = edited.replace("}", "  reserved 17;\n}")
    write_file("messages/status.proto", by_hand)
    expect run_command(as_fix) == CommandResult {}
    expect read_file("messages/status.proto") == by_hand
  })
}

test "a fix has to be of one of the given releases" with scenarios {
  path = each(
    "drafts/2024.2",
    "shipped/2023.1",
    "shipped/2024.1/status.proto",
    "./shipped",
    "./messages",
  )
  releases = each("--archive shipped", "--first-release")
  with_releases([old_status, later_status], with_recall, () => {
    write_file("drafts/2024.2/status.proto", old_status)
    expect run_command("{releases} --fix-of {path} messages")
      == refused("\"{path}\" isn't one of the releases given by --release or --archive")
    expect read_file("messages/status.proto") == with_recall
  })
}

test "a fix's fields keep their numbers, whatever a later release did with them" with scenarios {
  later = proto3(
    `|message Status {|  uint32 speed_kmh = 1;  // @renamed-from speed|  int64 odometer = 19;|`
      + `  string vin = 18;|  reserved 16;  // was odometer|  reserved 17;  // was choke|}`
  )
  edited = old_status.replace("}", "  uint32 heat;  // @frequent\n}")
  with_releases([old_status, later], edited.replace("17", "30"), () => {
    stdout = "messages/status.proto:6: Status.choke = 17: restored its shipped number\n"
      + "messages/status.proto:8: Status.heat = 2: new field\n"
    expect run_command(as_fix) == CommandResult { stdout }
    expect read_file("messages/status.proto") == edited.replace("heat", "heat = 2")
  })
}

test "a fix's values keep their numbers, and it doesn't need a later required field"
    with scenarios {
  start = `syntax = "proto2";||message Status {|  required uint32 speed = 1;|`
  gear = `}||enum Gear {|  PARK = 0;|`
  base = (start + gear + `  REVERSE = 1;|  DRIVE = 2;|}|`).replace("|", "\n")
  later = start
    + `  required string vin = 16;|`
    + gear
    + `  BACK = 1;  // @renamed-from REVERSE|  SPORT = 10;|  reserved 2;  // was DRIVE|}|`
  edited = base.replace("DRIVE = 2;", "DRIVE = 2;\n  LIMP;")
  with_releases([base, later.replace("|", "\n")], edited, () => {
    expect run_command(as_fix)
      == CommandResult { stdout: "messages/status.proto:11: Gear.LIMP = 3: new value\n" }
    expect read_file("messages/status.proto") == edited.replace("LIMP", "LIMP = 3")
  })
}

test "a fix's field doesn't get a number that has only shipped with a wider type" with scenarios {
  expect_run(
    [
      status_with(""),
      status_with(`  int64 odo = 16;|  uint64 trip = 2;|`),
      status_with(`  int64 odo = 16;|  uint32 trip = 2;|`),
    ],
    status_with(`  int32 odo;|  uint32 trip;|`),
    reported([
      "5: Status.odo = 17: a car that knows it as 16 would misread its new type",
      "6: Status.trip = 2: restored its shipped number",
    ]),
    status_with(`  int32 odo = 17;|  uint32 trip = 2;|`),
    as_fix,
  )
}

test "a fix can't narrow a field of its base" with scenarios {
  base = proto3(`|message Status {|  int64 odo = 16;|}`)
  expect_refused(
    [base, base.replace("}", "  bool choke = 17;\n}")],
    base.replace("int64", "int32"),
    4,
    "Status would retire 16 (odo), which a fix can't do, as the main line may still use it. "
      + "Keep the field and its type, and mark any rename. To override this, reserve 16 by hand",
    as_fix,
  )
}

test "a fix follows the renames of later releases" with scenarios {
  start = `|message Status {|  bool open = 1;|`
  gear = `}||enum Gear {|  PARK = 0;|`
  expect_run(
    [
      proto3(start + gear + `  REVERSE = 1;|}`),
      proto3(start + `  int32 speed = 16;|` + gear + `  BACK = 1;  // @renamed-from REVERSE|}`),
      proto3(
        start
          + `  int32 speed_kmh = 16;  // @renamed-from speed|`
          + gear
          + `  reserved 1;  // was BACK|}`
      ),
    ],
    proto3(start + `  int32 speed;|` + gear + `  BACK;|}`),
    reported([
      "5: Status.speed = 16: restored its shipped number",
      "10: Gear.BACK = 1: restored its shipped number",
    ]),
    proto3(start + `  int32 speed = 16;|` + gear + `  BACK = 1;|}`),
    as_fix,
  )
}

test "a file or a type that only a later release has doesn't make a fix unclear" with scenarios {
  door = `package car.body; import "types.proto"; message Door { T t = 1; }`
  gives_types = each(false, true)
  with_releases([door, door], door, () => {
    write_file("shipped/2024.1/types.proto", `package car; message T {}`)
    write_file("shipped/2025.1/types.proto", `package car.body; message T {}`)
    if gives_types {
      write_file("messages/types.proto", `package car; message T {}`)
    }

    expect run_command(as_fix) == CommandResult {}
  })
}

test "a mistaken mark in a release is refused only once a fix edits its file" with scenarios {
  base =
    old_status.replace("Status \{", "Status \{  // {each("@frequent", "@renamed-from Nothing")}")
  with_releases([base, later_status], base, () => {
    expect run_command(as_fix) == CommandResult {}
    write_file("messages/status.proto", base.replace("}", "bool recall; }"))
    result = run_command(as_fix)
    expect result.exit_code == 2 and result.stderr.contains("messages/status.proto:3:")
  })
}

test "a fix can't write a field of its base under a name that it only had in between"
    with scenarios {
  shipped = [
    "speed = 1;",
    "speed_kmh = 1;  // @renamed-from speed",
    "ground_speed = 1;  // @renamed-from speed_kmh",
  ].map(field => proto3("|message Status \{|  uint32 {field}|}"))
  expect_refused(
    shipped,
    proto3(`|message Status {|  uint32 speed_kmh;|}`),
    3,
    "Status would retire 1 (speed), which a fix can't do, as the main line may still use it. "
      + "Keep the field and its type, and mark any rename. To override this, reserve 1 by hand",
    as_fix,
  )
}
