// Marks that follow a commented-out declaration, or words that resemble one.
import server/scenarios
import ./commands { expect_refused, expect_run, proto3, reported, status_with }
import ./runs { field_changes }

test "a commented-out field's mark doesn't go to its neighbor" with scenarios {
  expect_refused(
    [status_with("")],
    proto3(`|message Status {|  uint32 heat; /* uint32 speed_kmh = 1; // @renamed-from speed */|}`),
    4,
    "this mark follows a commented-out declaration. If it's meant for the live one, put it first. "
      + "If not, remove it, or give the comment a line of its own",
  )
}

test "a release may have such a mark, and one after ordinary words counts" with scenarios {
  edited = proto3(
    `|message Status {|  uint32 speed_kmh;  // 0 when parked; @renamed-from speed|`
      + `  uint32 charge;  // in percent // @frequent|  // bool cold = 16;  // @renamed-from choke|`
      + `  uint32 heat;  // uint32 warmth;|}`
  )
  expect_run(
    [status_with(`  bool choke = 16;  // bool cold = 17;  // @frequent|`)],
    edited,
    reported([
      "4: Status.speed_kmh = 1: restored its shipped number",
      "5: Status.charge = 2: new field",
      "7: Status.heat = 17: new field",
      "3: Status reserves 16: was choke",
    ]),
    edited
      .replace("speed_kmh;", "speed_kmh = 1;")
      .replace("charge;", "charge = 2;")
      .replace("heat;", "heat = 17;")
      .replace("}", "  reserved 16;  // was choke\n}"),
  )
}

test "in a release, such a mark doesn't make one field of two" with scenarios {
  heat = status_with("").replace("speed", "heat")
  expect_refused(
    [status_with(""), heat.replace("1;", "1;  // uint32 speed_kmh = 1;  // @renamed-from speed")],
    heat,
    4,
    "heat and speed have both shipped as 1. If they're one field, mark it @renamed-from speed. "
      + "If not, remove its number",
  )
}

test "the mark of a field that's commented out doesn't pass to the field before it" {
  edited = "bool a = 1; /* Not yet:\nbool b = 2; // @renamed-from c\n*/"
  expect field_changes(edited, ["bool a = 1; bool c = 2;"]) == ["A reserves 2: was c"]
}
