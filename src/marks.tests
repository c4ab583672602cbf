import ./syntax

fn in_message(body: Str) -> syntax.File { syntax.parse("message A \{\n{body}\n}") }

fn frequent_in(body: Str) -> List<Text> {
  file = in_message(body)
  expect file.mark_problems == []
  file.messages[0].fields.filter(field => field.marks.is_frequent).map(field => field.name)
}

test "a mark belongs to the field that it follows on its line" {
  expect frequent_in("bool a; // In km/h (@frequent).\nbool b;") == ["a"]
  expect frequent_in("bool a; bool b; /*@frequent*/ bool c;") == ["b"]
  expect frequent_in("bool a [ //@frequent\n x = 1];\nbool b;") == ["a"]
}

test "prose and fields that are commented out mark nothing" {
  expect frequent_in("// Mark a busy field as @frequent.\nbool a; // @frequency 10 Hz") == []
  expect frequent_in("bool a;\n// bool b; // @frequent\nbool c;") == []
}

test "a mark anywhere else is a problem" {
  body = each(
    "// @frequent\nbool a;",
    "reserved 1; // @frequent\nbool a;",
    `oneof o {} // @frequent`,
    "message B \{ // @frequent\n}",
  )
  expect in_message(body).mark_problems
    == [Problem { line: 2, message: "@frequent has to be at the end of a field's line" }]
}

test "a field may have several former names" {
  file = in_message("bool c; /* @renamed-from: b, @frequent, @renamed-from a.*/")
  expect file.messages[0].fields[0].marks == Marks { is_frequent: true, former_names: ["b", "a"] }
}

test "a misspelled rename is a problem" {
  mark = each("@renamed-from", "@renamed_from a", "@renamed-from(a)", "@rename a")
  expect in_message("bool b; // {mark}").mark_problems
    == [Problem { line: 2, message: "expected @renamed-from and a name" }]
}
