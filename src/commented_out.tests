// Marks that follow a commented-out declaration, or words that resemble one.
import server/scenarios
import ./commands { expect_refused, expect_run, proto3, reported, status_with }
import ./marks { Marks, frequent_in, in_message }
import ./runs { field_changes }
import ./syntax

test "a commented-out field's mark doesn't go to its neighbor" with scenarios {
  expect_refused(
    [status_with("")],
    proto3(`|message Status {|  uint32 heat; /* uint32 speed_kmh = 1; // @renamed-from speed */|}`),
    4,
    "this mark follows a commented-out declaration. If it's meant for the live one, put it first. "
      + "If not, remove it, or give the comment a line of its own",
  )
}

test "a release may have a commented-out field's mark, and one after ordinary words counts"
    with scenarios {
  edited = proto3(
    `|message Status {|  uint32 speed_kmh;  // 0 when parked; @renamed-from speed|`
      + `  uint32 charge;  // in percent // @frequent|  // bool cold = 16;  // @renamed-from choke|`
      + `  uint32 heat;  // uint32 warmth;|}`
  )
  expect_run(
    [status_with(`  bool choke = 16;  // bool cold = 17;  // @frequent|`)],
    edited,
    reported([
      "4: Status.speed_kmh = 1: restored its shipped number",
      "5: Status.charge = 2: new field",
      "7: Status.heat = 17: new field",
      "3: Status reserves 16: was choke",
    ]),
    edited
      .replace("speed_kmh;", "speed_kmh = 1;")
      .replace("charge;", "charge = 2;")
      .replace("heat;", "heat = 17;")
      .replace("}", "  reserved 16;  // was choke\n}"),
  )
}

test "in a release, a commented-out field's mark doesn't make one field of two" with scenarios {
  heat = status_with("").replace("speed", "heat")
  expect_refused(
    [status_with(""), heat.replace("1;", "1;  // uint32 speed_kmh = 1;  // @renamed-from speed")],
    heat,
    4,
    "heat and speed have both shipped as 1. If they're one field, mark it @renamed-from speed. "
      + "If not, remove its number",
  )
}

test "the mark of a field that's commented out doesn't pass to the field before it" {
  edited = "bool a = 1; /* Not yet:\nbool b = 2; // @renamed-from c\n*/"
  expect field_changes(edited, ["bool a = 1; bool c = 2;"]) == ["A reserves 2: was c"]
}

test "commenting a marked line out is the same as deleting it" {
  line = each("bool b;", "message B \{") + each(" // ", "//") + each("@frequent", "@renamed-from c")
  around = each("\n// #", "\n/* # */", "\n/*\n#\n*/", " /*\n#\n*/", " /* Not yet:\n * #\n */")
  file = in_message("bool a;{around.replace("#", line)}")
  expect file.mark_problems == []
  expect file.messages[0].fields.map(field => field.marks) == [Marks {}]
}

// The # is where a comment goes, at the end of a declaration's line.
table Live  | text: Str {
  field     | "message A \{ Gear gear;\nbool a; #\n}"
  inner     | "message A \{ Gear gear;\nbool a; # bool z;\n}"
  value     | "message A \{ Gear gear; } enum E \{\nV; #\n}"
  message   | "message A \{ Gear gear; }\nmessage B \{ #\n}"
  enum      | "message A \{ Gear gear; }\nenum E \{ #\n}"
  package   | "message A \{ Gear gear; }\npackage p; #"
  extension | "message A \{ Gear gear; } extend A \{\nbool a = 1; #\n}"
}

// Returns the file with a comment, and without it. The comment's text may close and open others.
fn Live.parse(self, comment: Str, is_block: Bool) -> (syntax.File, syntax.File) {
  written = if is_block or self == :inner { "/* {comment} */" } else { "// {comment}" }
  (syntax.parse(@text.replace("#", written)), syntax.parse(@text.replace("#", "")))
}

fn all_marks(file: syntax.File) -> List<Marks> {
  declared = file.messages + file.enums
  fields = declared.flat_map(each => each.fields) + file.extensions.map(each => each.field)
  [Marks { former_names: file.former_packages }]
    + declared.map(each => Marks {
      former_names: each.former_names,
      is_not_renamed: each.is_not_renamed,
    })
    + fields.map(field => field.marks)
}

const declarations: List<Text> = [
  "uint32 b;",
  "uint32 b=0x1F ;",
  "Gear b;",
  "Mode b = 2;",
  "repeated mode b;",
  "optional .car.Mode b = 2 [deprecated = true];",
  `string b = 2 [default = "a;b"];`,
  "map<string, Mode> b;",
  "optional group B = 2 \{",
  "LOW = -3;",
  "message B \{",
  "enum B\{",
  "package car.body;",
]

// These read as words too, unless a comment of their own follows.
const bare_declarations: List<Text> = ["Mode b;", "mode b;", "LOW;", "low;", "low = 3;"]

const every_mark: List<Text> = ["@frequent", "@renamed-from c", "@not-renamed"]

fn expect_refused_and_unused(live: Live, comment: Str, is_block: Bool) {
  (file, plain) = live.parse(comment, is_block)
  expect all_marks(file) == all_marks(plain)
  expect file.mark_problems.map(problem => problem.line) == [2 + comment.count("\n")]
}

test "a mark after a commented-out declaration is refused, and marks nothing" (
  live: Live,
  is_block: Bool,
  pick: [u8; 4],
) {
  all = declarations + bare_declarations
  before = ["", "Not yet: ", "bool y; ", "In km/h. // "][Int(pick[0]) % 4]
  between = [" // ", "//", " /* ", " // In °C, it's "][Int(pick[1]) % 4]
  comment = before + all[Int(pick[2]) % all.size] + between + every_mark[Int(pick[3]) % 3]
  expect_refused_and_unused(live, comment, is_block)
}

test "a mark is refused however far it comes after a commented-out declaration" {
  between = each(" ", " */ /* ", "\n * ", " // In km/h.\n")
  comment = "{each(declarations)}{between}{each(every_mark)}"
  expect_refused_and_unused(each(Live.field, Live.value), comment, is_block: true)
}

test "a lone name in capitals is a value only in an enum" {
  expect_refused_and_unused(:value, "LOW; @renamed-from c", is_block: false)
  expect frequent_in("bool a; // RPM; @frequent") == ["a"]
}

test "a mark after ordinary words counts, as does one before a commented-out declaration" {
  comment = each(
    "0 when parked; #",
    "0 when parked; // #",
    "in percent // #",
    "in percent; #",
    "Wheel speed; #",
    "message counter; #",
    "deprecated; #",
    "0 = off; 1 = on; #",
    "in km/h, max = 250; #",
    "sent as a string value; #",
    "speed in [km/h] // #",
    "see http://wiki/speed; #",
    "one of \{on, off} // #",
    "# // uint32 b = 1;",
  )
  (file, _) = each(Live.all).parse(comment.replace("#", "@renamed-from c"), each(false, true))
  expect file.mark_problems == []
  expect all_marks(file).flat_map(marks => marks.former_names) == ["c"]
}

test "a commented-out declaration before a live one takes nothing from it" {
  expect frequent_in("bool a; /* bool b = 1; */ bool c; // @frequent") == ["c"]
}

test "a field that's commented out with its mark leaves the old number to be reserved"
    with scenarios {
  start = `|message Status {|  bool open = 1;`
  commented = start + `  /* Not yet:|  bool cold = 2;  // @renamed-from choke|  */|`
  expect_run(
    [proto3(start + `|  bool choke = 2;|}`)],
    proto3(commented + `}`),
    reported(["3: Status reserves 2: was choke"]),
    proto3(commented + `  reserved 2;  // was choke|}`),
  )
}
