import ./runs { refusal_in_a, refusal_of }
import ./syntax

fn in_message(body: Str) -> syntax.File { syntax.parse("message A \{\n{body}\n}") }

fn frequent_in(body: Str) -> List<Text> {
  file = in_message(body)
  expect file.mark_problems == []
  file.messages[0].fields.filter(field => field.marks.is_frequent).map(field => field.name)
}

test "a mark belongs to the field that it follows on its line" {
  expect frequent_in("bool a; // In km/h (@frequent).\nbool b;") == ["a"]
  expect frequent_in("bool a; bool b; /*@frequent*/ bool c;") == ["b"]
  expect frequent_in("bool a [ //@frequent\n x = 1];\nbool b;") == ["a"]
}

test "prose and fields that are commented out mark nothing" {
  expect frequent_in("// Mark a busy field as @frequent.\nbool a; // @frequency 10 Hz") == []
  expect frequent_in("// `@frequent` is one mark, and so is \"@renamed-from OLD\"\nbool a;") == []
  expect frequent_in("bool a;\n// bool b; // @frequent\nbool c;") == []
}

test "a mark anywhere else is a problem" {
  body = each(
    "// @frequent\nbool a;",
    "reserved 1; // @frequent\nbool a;",
    `oneof o {} // @frequent`,
    "message B \{ // @frequent\n}",
    "enum E \{ V; // @frequent\n}",
  )
  expect in_message(body).mark_problems
    == [Problem { line: 2, message: "@frequent has to be at the end of a field's line" }]
}

test "a field may have several former names" {
  file = in_message("bool c; /* @renamed-from: b, @frequent, @renamed-from a.*/")
  expect file.messages[0].fields[0].marks == Marks { is_frequent: true, former_names: ["b", "a"] }
}

test "a misspelled rename is a problem" {
  mark = each("@renamed-from", "@renamed_from a", "@renamed-from(a)", "@rename a", "renamed-from a")
  expect in_message("bool b; // {mark}").mark_problems
    == [Problem { line: 2, message: "expected @renamed-from and a name" }]
}

type Slip = dropped | doubled | swapped | capital | replaced

fn mistyped(word: Str, at: Size, slip: Slip) -> Text {
  (before, letter, after) = (word[..at], word[at..at + 1], word[at + 1..])
  match slip {
    :dropped => "{before}{after}"
    :doubled => "{before}{letter}{letter}{after}"
    :swapped => "{before}{after.first_bytes(1)}{letter}{after[min(1, after.size)..]}"
    :capital => "{before}{letter.upper_ascii()}{after}"
    :replaced => "{before}x{after}"
  }
}

// The # is where the mark of b goes.
table Spot     | body: Str {
  beside       | "bool b; // #"
  bracketed    | "bool b; // [#]"
  run_together | "bool b; // In km/h,#"
  second_line  | "bool b; /* Speed.\n * # */"
  above        | "// #\nbool b;"
  after_a_stop | "// Speed. #, since May.\nbool b;"
  after_a_word | "// Speed #\nbool b;"
  in_a_block   | "/**\n * Speed\n * # since May\n */\nbool b;"
  below        | "bool b; // Speed,\n// in km/h (#)."
}

test "a mark works or is refused, wherever and however it's written" (
  spot: Spot,
  is_rename: Bool,
  slip: Slip?,
  position: u8,
) {
  var mark: Text = if is_rename { "@renamed-from" } else { "@frequent" }
  if slip is some(kind) {
    mark = mistyped(mark, 1 + Int(position) % (mark.size - 1), kind)
  }

  if is_rename { mark.add(" old") }
  file = in_message("bool a;\n{spot.body.replace("#", mark)}")
  meant = if is_rename { Marks { former_names: ["old"] } } else { Marks { is_frequent: true } }
  expect not file.mark_problems.is_empty()
    or file.messages[0].fields.map(field => field.marks) == [Marks {}, meant]
}

test "commenting a marked line out is the same as deleting it" {
  line = each("bool b;", "message B \{") + each(" // ", "//") + each("@frequent", "@renamed-from c")
  around = each("\n// #", "\n/* # */", "\n/*\n#\n*/", " /*\n#\n*/", " /* Not yet:\n * #\n */")
  file = in_message("bool a;{around.replace("#", line)}")
  expect file.mark_problems == []
  expect file.messages[0].fields.map(field => field.marks) == [Marks {}]
}

// The # is where a comment goes, at the end of a declaration's line.
table Live  | text: Str {
  field     | "message A \{ Gear gear;\nbool a; #\n}"
  inner     | "message A \{ Gear gear;\nbool a; # bool z;\n}"
  value     | "message A \{ Gear gear; } enum E \{\nV; #\n}"
  message   | "message A \{ Gear gear; }\nmessage B \{ #\n}"
  enum      | "message A \{ Gear gear; }\nenum E \{ #\n}"
  package   | "message A \{ Gear gear; }\npackage p; #"
  extension | "message A \{ Gear gear; } extend A \{\nbool a = 1; #\n}"
}

// Returns the file with a comment, and without it. The comment's text may close and open others.
fn Live.parse(self, comment: Str, is_block: Bool) -> (syntax.File, syntax.File) {
  written = if is_block or self == :inner { "/* {comment} */" } else { "// {comment}" }
  (syntax.parse(@text.replace("#", written)), syntax.parse(@text.replace("#", "")))
}

fn all_marks(file: syntax.File) -> List<Marks> {
  declared = file.messages + file.enums
  fields = declared.flat_map(each => each.fields) + file.extensions.map(each => each.field)
  [Marks { former_names: file.former_packages }]
    + declared.map(each => Marks {
      former_names: each.former_names,
      is_not_renamed: each.is_not_renamed,
    })
    + fields.map(field => field.marks)
}

const declarations: List<Text> = [
  "uint32 b;",
  "uint32 b=0x1F ;",
  "Gear b;",
  "Mode b = 2;",
  "repeated mode b;",
  "optional .car.Mode b = 2 [deprecated = true];",
  `string b = 2 [default = "a;b"];`,
  "map<string, Mode> b;",
  "optional group B = 2 \{",
  "LOW = -3;",
  "message B \{",
  "enum B\{",
  "package car.body;",
]

// These read as words too, unless a comment of their own follows.
const bare_declarations: List<Text> = ["Mode b;", "mode b;", "LOW;", "low;", "low = 3;"]

const every_mark: List<Text> = ["@frequent", "@renamed-from c", "@not-renamed"]

fn expect_refused_and_unused(live: Live, comment: Str, is_block: Bool) {
  (file, plain) = live.parse(comment, is_block)
  expect all_marks(file) == all_marks(plain)
  expect file.mark_problems.map(problem => problem.line) == [2 + comment.count("\n")]
}

test "a mark after a commented-out declaration is refused, and marks nothing" (
  live: Live,
  is_block: Bool,
  pick: [u8; 4],
) {
  all = declarations + bare_declarations
  before = ["", "Not yet: ", "bool y; ", "In km/h. // "][Int(pick[0]) % 4]
  between = [" // ", "//", " /* ", " // In °C, it's "][Int(pick[1]) % 4]
  comment = before + all[Int(pick[2]) % all.size] + between + every_mark[Int(pick[3]) % 3]
  expect_refused_and_unused(live, comment, is_block)
}

test "that holds wherever the mark is after it" {
  between = each(" ", " */ /* ", "\n * ", " // In km/h.\n")
  comment = "{each(declarations)}{between}{each(every_mark)}"
  expect_refused_and_unused(each(Live.field, Live.value), comment, is_block: true)
}

test "a lone name in capitals is a value only in an enum" {
  expect_refused_and_unused(:value, "LOW; @renamed-from c", is_block: false)
  expect frequent_in("bool a; // RPM; @frequent") == ["a"]
}

test "a mark after ordinary words counts, as does one before a commented-out declaration" {
  comment = each(
    "0 when parked; #",
    "0 when parked; // #",
    "in percent // #",
    "in percent; #",
    "Wheel speed; #",
    "message counter; #",
    "deprecated; #",
    "0 = off; 1 = on; #",
    "in km/h, max = 250; #",
    "sent as a string value; #",
    "speed in [km/h] // #",
    "see http://wiki/speed; #",
    "one of \{on, off} // #",
    "# // uint32 b = 1;",
  )
  (file, _) = each(Live.all).parse(comment.replace("#", "@renamed-from c"), each(false, true))
  expect file.mark_problems == []
  expect all_marks(file).flat_map(marks => marks.former_names) == ["c"]
}

test "a commented-out declaration before a live one takes nothing from it" {
  expect frequent_in("bool a; /* bool b = 1; */ bool c; // @frequent") == ["c"]
}

test "@not-renamed belongs to the message whose first line it ends" {
  body = each(
    "message B \{ // @not-renamed\n}",
    "message B // Its own (@not-renamed).\n\{}",
    `message B { bool b; } // @not-renamed`,
    "optional group B \{ // @frequent @not-renamed\n}",
  )
  file = in_message("{body}\nmessage C \{}")
  expect file.mark_problems == []
  expect file.messages.map(message => message.is_not_renamed) == [false, true, false]
}

test "@not-renamed is a problem anywhere else" {
  text = each(
    "\n// @not-renamed\nmessage A \{}",
    "\npackage p; // @not-renamed",
    "\nenum E \{ // @not-renamed\n}",
    "enum E \{\nV; // @not-renamed\n}",
    "message A \{\n} // @not-renamed",
    "message A \{\n// @not-renamed\n}",
    "message A \{\nbool a; // @not-renamed\n}",
    "message A \{\noneof o \{ // @not-renamed\n} }",
    "extend A \{\nbool a = 1; // @not-renamed\n}",
  )
  expect syntax.parse(text).mark_problems
    == [Problem { line: 2, message: "@not-renamed has to be at the end of a message's first line" }]
}

test "@not-renamed is a problem beside @renamed-from" {
  body = each(
    "message B \{ // @not-renamed @renamed-from C\n}",
    "group B \{ // @renamed-from C, @not-renamed\n}",
    `message B { /* @renamed-from C */ } // @not-renamed`,
  )
  expect in_message(body).mark_problems
    == [Problem { line: 2, message: "a message can't have both @not-renamed and @renamed-from" }]
}

fn expect_misspelled(mark: Str) {
  expect in_message("message B \{ // {mark}\n}").mark_problems
    == [Problem { line: 2, message: "expected @not-renamed" }]
}

test "a misspelled @not-renamed is a problem" {
  expect_misspelled(
    each(
      "@not_renamed",
      "@not renamed",
      "@NotRenamed",
      "not-renamed",
      "@not-renamed-from C",
      "[@not-renamed]",
    )
  )
}

test "so is @not-renamed with any one slip" {
  mark = mistyped("@not-renamed", each(1..12), each(Slip.all))
  if mark != "@not-renamed" { expect_misspelled(mark) }
}

test "other tags and prose aren't taken for @not-renamed" {
  comment = each(
    "// @note renamed soon",
    "// @not_null, @not null",
    "// It was not renamed.",
    "\n// Mark it `@not-renamed`",
    "\n// Mark a copy as @not-renamed.",
    "\n// message C \{ // @not-renamed",
  )
  file = in_message("message B \{ {comment}\n}")
  expect file.mark_problems == []
  expect not file.messages.any(message => message.is_not_renamed)
}

test "a rename in a block comment above its message is refused" {
  edited = "/**\n * Doors.\n * @renamed-from A\n */\nmessage B \{ string z; bool a; }"
  expect refusal_of([edited], [`message A { bool a = 16; }`])
    == "0.proto:3: @renamed-from has to be at the end of the line that has the new name"
}

test "a rename with a typo is refused" {
  expect refusal_in_a("bool b = 1; /* @renmaed-from a */", ["bool a = 1;"])
    == "expected @renamed-from and a name"
}
