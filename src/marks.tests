// Which declaration a mark belongs to, and the refusal of one that's misplaced or misspelled.
import ./runs { refusal_in_a, refusal_of }
import ./syntax

pub fn in_message(body: Str) -> syntax.File { syntax.parse("message A \{\n{body}\n}") }

pub fn frequent_in(body: Str) -> List<Text> {
  file = in_message(body)
  expect file.mark_problems == []
  file.messages[0].fields.filter(field => field.marks.is_frequent).map(field => field.name)
}

test "a mark belongs to the field that it follows on its line" {
  expect frequent_in("bool a; // In km/h (@frequent).\nbool b;") == ["a"]
  expect frequent_in("bool a; bool b; /*@frequent*/ bool c;") == ["b"]
  expect frequent_in("bool a [ //@frequent\n x = 1];\nbool b;") == ["a"]
}

test "prose and fields that are commented out mark nothing" {
  expect frequent_in("// Mark a busy field as @frequent.\nbool a; // @frequency 10 Hz") == []
  expect frequent_in("// `@frequent` is one mark, and so is \"@renamed-from OLD\"\nbool a;") == []
  expect frequent_in("bool a;\n// bool b; // @frequent\nbool c;") == []
}

test "@frequent is a problem anywhere but at the end of a field's line" {
  body = each(
    "// @frequent\nbool a;",
    "reserved 1; // @frequent\nbool a;",
    `oneof o {} // @frequent`,
    "message B \{ // @frequent\n}",
    "enum E \{ V; // @frequent\n}",
  )
  expect in_message(body).mark_problems
    == [Problem { line: 2, message: "@frequent has to be at the end of a field's line" }]
}

test "a field may have several former names" {
  file = in_message("bool c; /* @renamed-from: b, @frequent, @renamed-from a.*/")
  expect file.messages[0].fields[0].marks == Marks { is_frequent: true, former_names: ["b", "a"] }
}

test "a misspelled rename is a problem" {
  mark = each("@renamed-from", "@renamed_from a", "@renamed-from(a)", "@rename a", "renamed-from a")
  expect in_message("bool b; // {mark}").mark_problems
    == [Problem { line: 2, message: "expected @renamed-from and a name" }]
}

type Slip = dropped | doubled | swapped | capital | replaced

fn mistyped(word: Str, at: Size, slip: Slip) -> Text {
  (before, letter, after) = (word[..at], word[at..at + 1], word[at + 1..])
  match slip {
    :dropped => "{before}{after}"
    :doubled => "{before}{letter}{letter}{after}"
    :swapped => "{before}{after.first_bytes(1)}{letter}{after[min(1, after.size)..]}"
    :capital => "{before}{letter.upper_ascii()}{after}"
    :replaced => "{before}x{after}"
  }
}

// The # is where the mark of b goes.
table Spot     | body: Str {
  beside       | "bool b; // #"
  bracketed    | "bool b; // [#]"
  run_together | "bool b; // In km/h,#"
  second_line  | "bool b; /* Speed.\n * # */"
  above        | "// #\nbool b;"
  after_a_stop | "// Speed. #, since May.\nbool b;"
  after_a_word | "// Speed #\nbool b;"
  in_a_block   | "/**\n * Speed\n * # since May\n */\nbool b;"
  below        | "bool b; // Speed,\n// in km/h (#)."
}

test "a mark works or is refused, wherever and however it's written" (
  spot: Spot,
  is_rename: Bool,
  slip: Slip?,
  position: u8,
) {
  var mark: Text = if is_rename { "@renamed-from" } else { "@frequent" }
  if slip is some(kind) {
    mark = mistyped(mark, 1 + Int(position) % (mark.size - 1), kind)
  }

  if is_rename { mark.add(" old") }
  file = in_message("bool a;\n{spot.body.replace("#", mark)}")
  meant = if is_rename { Marks { former_names: ["old"] } } else { Marks { is_frequent: true } }
  expect not file.mark_problems.is_empty()
    or file.messages[0].fields.map(field => field.marks) == [Marks {}, meant]
}

test "@not-renamed belongs to the message whose first line it ends" {
  body = each(
    "message B \{ // @not-renamed\n}",
    "message B // Its own (@not-renamed).\n\{}",
    `message B { bool b; } // @not-renamed`,
    "optional group B \{ // @frequent @not-renamed\n}",
  )
  file = in_message("{body}\nmessage C \{}")
  expect file.mark_problems == []
  expect file.messages.map(message => message.is_not_renamed) == [false, true, false]
}

test "@not-renamed is a problem anywhere but at the end of a message's first line" {
  text = each(
    "\n// @not-renamed\nmessage A \{}",
    "\npackage p; // @not-renamed",
    "\nenum E \{ // @not-renamed\n}",
    "enum E \{\nV; // @not-renamed\n}",
    "message A \{\n} // @not-renamed",
    "message A \{\n// @not-renamed\n}",
    "message A \{\nbool a; // @not-renamed\n}",
    "message A \{\noneof o \{ // @not-renamed\n} }",
    "extend A \{\nbool a = 1; // @not-renamed\n}",
  )
  expect syntax.parse(text).mark_problems
    == [Problem { line: 2, message: "@not-renamed has to be at the end of a message's first line" }]
}

test "@not-renamed is a problem beside @renamed-from" {
  body = each(
    "message B \{ // @not-renamed @renamed-from C\n}",
    "group B \{ // @renamed-from C, @not-renamed\n}",
    `message B { /* @renamed-from C */ } // @not-renamed`,
  )
  expect in_message(body).mark_problems
    == [Problem { line: 2, message: "a message can't have both @not-renamed and @renamed-from" }]
}

fn expect_misspelled(mark: Str) {
  expect in_message("message B \{ // {mark}\n}").mark_problems
    == [Problem { line: 2, message: "expected @not-renamed" }]
}

test "a misspelled @not-renamed is a problem" {
  expect_misspelled(
    each(
      "@not_renamed",
      "@not renamed",
      "@NotRenamed",
      "not-renamed",
      "@not-renamed-from C",
      "[@not-renamed]",
    )
  )
}

test "@not-renamed with any one slip is a problem" {
  mark = mistyped("@not-renamed", each(1..12), each(Slip.all))
  if mark != "@not-renamed" { expect_misspelled(mark) }
}

test "other tags and prose aren't taken for @not-renamed" {
  comment = each(
    "// @note renamed soon",
    "// @not_null, @not null",
    "// It was not renamed.",
    "\n// Mark it `@not-renamed`",
    "\n// Mark a copy as @not-renamed.",
    "\n// message C \{ // @not-renamed",
  )
  file = in_message("message B \{ {comment}\n}")
  expect file.mark_problems == []
  expect not file.messages.any(message => message.is_not_renamed)
}

test "a rename in a block comment above its message is refused" {
  edited = "/**\n * Doors.\n * @renamed-from A\n */\nmessage B \{ string z; bool a; }"
  expect refusal_of([edited], [`message A { bool a = 16; }`])
    == "0.proto:3: @renamed-from has to be at the end of the line that has the new name"
}

test "a rename with a typo is refused" {
  expect refusal_in_a("bool b = 1; /* @renmaed-from a */", ["bool a = 1;"])
    == "expected @renamed-from and a name"
}
