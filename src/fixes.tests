// Whole runs of a fix: which numbers its fields keep, and which they may leave. The first release
// is the base. fix_renames.tests and backports.tests have the fields that go by other names.
import ./runs { answer, fixed_fields, fixed_values, is_refused }

test "a field of the base gets its number back, whatever else that number has been" {
  later = each(
    "int32 a = 1;",
    "string a = 2; reserved 1;",
    "int64 b = 1; /* @renamed-from a */ int64 a = 2;",
    "bool b = 1; int64 a = 2;",
    "extensions 1 to 9;",
  )
  expect fixed_fields("int64 a = 1;", ["int64 a = 1;", later]) == []
  expect fixed_fields("int64 a{each("", " = 2")};", ["int64 a = 1;", later])
    == ["A.a = 1: restored its shipped number"]
}

test "a fix can't delete a field or widen its type, even if a later release did" {
  shipped = ["int32 a = 1;", "int64 a = 2; reserved 1;"]
  expect is_refused(
    fixed_fields(each("", "int64 a;", "int32 b = 1;"), shipped),
    "A would retire 1 (a),",
  )
  expect is_refused(fixed_values("", ["V = 1;", "reserved 1;"]), "E would retire 1 (V),")
}

test "a fix may narrow a type only as a release has, even if another did it in another way" {
  expect fixed_fields("int32 a = 1;", ["int64 a = 1;", "uint32 a = 1;", "int32 a = 1;"]) == []
  expect is_refused(
    fixed_fields("int32 a = 1;", ["int64 a = 1;", "uint32 a = 1;"]),
    "A would retire 1",
  )
  expect is_refused(
    fixed_fields("string b; /* @renamed-from a */", ["bytes a = 1;"]),
    "A would retire 1",
  )
  expect is_refused(
    fixed_fields("map<int32, bool> a = 1;", ["map<int64, bool> a = 1;"]),
    "A would retire 1",
  )
}

test "a fix's field that leaves its number doesn't take a later one with a wider type" {
  expect fixed_fields("int32 a; reserved 1;", ["int32 a = 1;", "int64 a = 2; reserved 1;"])
    == ["A.a = 16: its shipped number 1 is reserved here"]
}

test "a fix's narrowed field isn't refused for a number that it couldn't have kept anyway" {
  expect fixed_fields("int32 a = 5;", ["", "int64 a = 5;", "reserved 5;"])
    == ["A.a = 16: a release has reserved 5"]
  expect fixed_fields("int32 a = 5;", ["", "int64 a = 5;", "int64 b = 5;"])
    == ["A.a = 16: 5 has shipped as b"]
}

test "a fix's new field avoids what any release has used, reserved or given to extensions" {
  expect fixed_fields("bool n = 16;", ["", "bool a = 16; reserved 17; extensions 18 to 20;"])
    == ["A.n = 21: new field, and 16 has shipped as a"]
}

test "aliases of the base keep their number, and one of them may go" {
  shipped = ["V = 1; W = 1;", "V = 2; reserved 1;"]
  expect fixed_values("V; W = 1;", shipped) == ["E.V = 1: restored its shipped number"]
  expect fixed_values("W = 1;", shipped) == []
}

test "a type that the base lacks needs neither its required fields nor its 0" {
  expect answer(
    "message A \{} enum E \{ V; }",
    ["", "message A \{ required bool a = 1; } enum E \{ Z = 0; }"],
    fix_of: 0,
  ) == ["E.V = 1: new value"]
}

test "a fix's field whose number is reserved by hand gets a fresh one, whatever came later" {
  shipped = ["int32 a = 1;", each("reserved 1;", "int32 z = 1; /* @renamed-from a */ int32 a = 2;")]
  expect fixed_fields("int32 a = 1; reserved 1;", shipped)
    == ["A.a = 16: its shipped number 1 is reserved here"]
  expect fixed_fields("int64 b = 1; /* @renamed-from a */ reserved 1;", shipped)
    == ["A.b = 16: a car that knows it as 1 would misread its new type"]
  expect fixed_values("V; reserved 1;", ["V = 1;", "W = 1; /* @renamed-from V */ V = 2;"])
    == ["E.V = 3: its shipped number 1 is reserved here"]
}

test "a fix's change of type that a later release made too leads to that release's number" {
  retyped = ["int32 a = 1;", "int64 a = 2; reserved 1;"]
  expect fixed_fields("int64 a = 1; reserved 1;", retyped)
    == ["A.a = 2: restored its shipped number"]
  renamed = ["int32 a = 1;", "int64 b = 2; /* @renamed-from a */ reserved 1;"]
  expect fixed_fields("int64 b; /* @renamed-from a */ reserved 1;", each(retyped, renamed))
    == ["A.b = 2: restored its shipped number"]
}

test "if a fix's retyped field fits several later numbers, only a written one is taken" {
  shipped = ["int32 a = 1;", "int64 a = 2; reserved 1;", "int64 a = 3; reserved 1;"]
  expect fixed_fields("int64 a = 3; reserved 1;", shipped) == []
  expect fixed_fields("int64 a; reserved 1;", shipped)
    == ["A.a = 16: a car that knows it as 1 would misread its new type"]
}

// A value's name, its number and the name in its mark.
type Small = Int where 0 <= it <= 3
data Line { name: Small, number: Small, mark: Small? }
type Releases = List<List<Line>> where 1 <= it.size <= 4

fn Line.text(self) -> Text {
  mark = if @mark is some(former) { " /* @renamed-from V{former} */" } else { "" }
  "V{@name} = {@number};{mark}"
}

test "a release's aliases pass as a fix, however other releases have tangled them" (
  releases: Releases,
) {
  bodies = releases.map(lines => Map.of(lines, line => (line.name, line.text())).values().join(" "))
  expect fixed_values(bodies[0], bodies.map(body => body[..])) == []
}

test "a fix's value that leaves its number is refused if a release reserved the written one" {
  expect is_refused(
    fixed_values("V = 2; reserved 1;", ["V = 1;", "V = 2; reserved 1;", "reserved 1, 2;"]),
    "V has shipped as 2, but a release has reserved 2.",
  )
}
