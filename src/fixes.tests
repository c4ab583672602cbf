// Whole runs of a fix, on text. Each release is one file, and the first is the fix's base.
import ./runs { answer, fixed_fields, fixed_values, is_refused }

test "a field of the base gets its number back, whatever else that number has been" {
  later = each(
    "int32 a = 1;",
    "string a = 2; reserved 1;",
    "int64 b = 1; /* @renamed-from a */ int64 a = 2;",
    "bool b = 1; int64 a = 2;",
    "extensions 1 to 9;",
  )
  expect fixed_fields("int64 a = 1;", ["int64 a = 1;", later]) == []
  expect fixed_fields("int64 a{each("", " = 2")};", ["int64 a = 1;", later])
    == ["A.a = 1: restored its shipped number"]
}

test "a fix can't delete a field or widen its type, even if a later release did" {
  shipped = ["int32 a = 1;", "int64 a = 2; reserved 1;"]
  expect is_refused(
    fixed_fields(each("", "int64 a;", "int32 b = 1;"), shipped),
    "A would retire 1 (a),",
  )
  expect is_refused(fixed_values("", ["V = 1;", "reserved 1;"]), "E would retire 1 (V),")
}

test "a fix may narrow a type only as a release has, even if another did it in another way" {
  expect fixed_fields("int32 a = 1;", ["int64 a = 1;", "uint32 a = 1;", "int32 a = 1;"]) == []
  expect is_refused(
    fixed_fields("int32 a = 1;", ["int64 a = 1;", "uint32 a = 1;"]),
    "A would retire 1",
  )
  expect is_refused(
    fixed_fields("string b; /* @renamed-from a */", ["bytes a = 1;"]),
    "A would retire 1",
  )
  expect is_refused(
    fixed_fields("map<int32, bool> a = 1;", ["map<int64, bool> a = 1;"]),
    "A would retire 1",
  )
}

test "a field that leaves its number doesn't take a later one with a wider type" {
  expect fixed_fields("int32 a; reserved 1;", ["int32 a = 1;", "int64 a = 2; reserved 1;"])
    == ["A.a = 16: its shipped number 1 is reserved here"]
}

test "a narrowed field isn't refused for a number that it couldn't have kept anyway" {
  expect fixed_fields("int32 a = 5;", ["", "int64 a = 5;", "reserved 5;"])
    == ["A.a = 16: a release has reserved 5"]
  expect fixed_fields("int32 a = 5;", ["", "int64 a = 5;", "int64 b = 5;"])
    == ["A.a = 16: 5 has shipped as b"]
}

test "a new field avoids what any release has used, reserved or given to extensions" {
  expect fixed_fields("bool n = 16;", ["", "bool a = 16; reserved 17; extensions 18 to 20;"])
    == ["A.n = 21: new field, and 16 has shipped as a"]
}

test "a field that's taken from a later release has its number, if it can" {
  expect fixed_fields("bool a;", ["", "bool a = 5;"]) == ["A.a = 5: restored its shipped number"]
  expect fixed_fields("string a;", ["", "required bool a = 5;"])
    == ["A.a = 16: a car that knows it as 5 would misread its new type"]
  expect fixed_fields("bool a;", ["", "bool a = 5;", "reserved 5;"])
    == ["A.a = 16: a release has reserved 5"]
}

test "a later name of a field is a new field while that one is in the fix" {
  shipped = ["bool a = 1;", "bool b = 1; /* @renamed-from a */"]
  expect fixed_fields("bool b;", shipped) == ["A.b = 1: restored its shipped number"]
  expect fixed_fields(each("bool b; bool a = 1;", "bool a = 1; bool b;"), shipped)
    == ["A.b = 16: new field"]
}

test "the same goes for a value, though a later alias is still one" {
  shipped = ["V = 1;", "W = 1; /* @renamed-from V */ X = 1;", "V = 2; Y = 2;"]
  expect fixed_values(each("W; V = 1;", "V = 1; W;"), shipped[..2]) == ["E.W = 2: new value"]
  expect fixed_values("V = 1; W = 1;", shipped) == []
  expect fixed_values("V = 1; X;", shipped) == ["E.X = 1: restored its shipped number"]
  expect is_refused(
    fixed_values("N; /* @renamed-from W */ V = 1;", shipped[..2]),
    "V and N can't both be",
  )
}

const renamed_later: [Str; 3] = ["", "bool a = 5;", "bool b = 5; /* @renamed-from a */"]

test "a field from a later release has its number though a still later one renamed it" {
  expect fixed_fields("bool a;", renamed_later) == ["A.a = 5: restored its shipped number"]
  expect fixed_fields("bool a = 5;", renamed_later) == []
}

test "but not if the fix or its base has that field under another name" {
  expect fixed_fields(each("bool a; bool b = 5;", "bool b = 5; bool a;"), renamed_later)
    == ["A.a = 16: 5 has shipped as b"]
  expect fixed_fields("bool a; bool c = 5; /* @renamed-from b */", renamed_later)
    == ["A.a = 16: new field"]
  expect fixed_fields("bool a; reserved 5;", renamed_later.reversed())
    == ["A.a = 16: 5 has shipped as b"]
  expect fixed_fields("bool a; {each("string z = 1;", "reserved 1;")}", [
    "string z = 1;",
    "bool a = 5; /* @renamed-from z */ reserved 1;",
    renamed_later[2],
  ]) == ["A.a = 16: 5 has shipped as b"]
}

test "nor if its name has had another number, or its number is reserved or was another field's" {
  for (last, why) in [
    ("bool b = 5; string a = 6;", "a car that knows it as 6 would misread its new type"),
    ("reserved 5;", "a release has reserved 5"),
    ("bool c = 5;", "5 has shipped as b"),
  ] {
    var shipped = copy renamed_later[..]
    shipped.push(last)
    expect fixed_fields("bool a;", shipped) == ["A.a = 16: {why}"]
  }

  expect fixed_fields(each("bool a; reserved 5;", "string a;"), renamed_later)
    == ["A.a = 16: 5 has shipped as b"]
}

test "a field of the base may have the name that another field was later renamed to" {
  expect fixed_fields("bool b = 1; bool a;", [
    "bool b = 1;",
    "bool z = 1; /* @renamed-from b */ bool a = 5;",
    "bool z = 1; bool b = 5; /* @renamed-from a */",
  ]) == ["A.a = 5: restored its shipped number"]
}

test "a later value has its number too, beside its aliases" {
  shipped = ["", "V = 5;", "W = 5; /* @renamed-from V */ X = 5;"]
  expect fixed_values("V;{each("", " X = 5;")}", shipped)
    == ["E.V = 5: restored its shipped number"]
  expect fixed_values("V; W = 5;", shipped) == ["E.V = 1: 5 has shipped as W"]
}

test "a field of the base keeps its number under a later name, though that number was reserved" {
  last = each("reserved 1;", "int64 b = 2; reserved 1;")
  shipped = ["int32 a = 1;", "int32 b = 1; /* @renamed-from a */", last]
  expect fixed_fields("int32 b = 1;", shipped) == []
  expect fixed_fields("int32 b{each("", " = 2")};", shipped)
    == ["A.b = 1: restored its shipped number"]
  expect fixed_fields("int32 a = 1; int32 b;", shipped) is [line] and line.starts_with("A.b = 16:")
  expect is_refused(fixed_fields("string b;", shipped), "A would retire 1 (a),")
}

test "of two later names for it, the last one has the number" {
  expect fixed_fields(each("bool b; bool c = 1;", "bool c = 1; bool b;"), [
    "bool a = 1;",
    "bool b = 1; /* @renamed-from a */",
    "bool c = 1; /* @renamed-from b */",
    "reserved 1;",
  ]) == ["A.b = 16: a release has reserved 1"]
}

test "a later name that's written as another field isn't taken for the base's" {
  shipped = ["bool a = 1;", "bool b = 1; /* @renamed-from a */", "reserved 1;", "bool b = 2;"]
  expect is_refused(fixed_fields("bool b = 2;", shipped), "A would retire 1 (a),")
}

test "aliases of the base keep their number, and one of them may go" {
  shipped = ["V = 1; W = 1;", "V = 2; reserved 1;"]
  expect fixed_values("V; W = 1;", shipped) == ["E.V = 1: restored its shipped number"]
  expect fixed_values("W = 1;", shipped) == []
}

test "a type that the base lacks needs neither its required fields nor its 0" {
  expect answer(
    "message A \{} enum E \{ V; }",
    ["", "message A \{ required bool a = 1; } enum E \{ Z = 0; }"],
    fix_of: 0,
  ) == ["E.V = 1: new value"]
}

test "a fix may rename a field or a value, whatever a later release did with it" {
  later =
    each("reserved 1;", "bool z = 1; /* @renamed-from a */", "bool b = 1; /* @renamed-from a */")
  expect fixed_fields("bool a; bool b; /* @renamed-from a */", ["bool a = 1;", later])
    == ["A.a = 16: new field", "A.b = 1: restored its shipped number"]
  expect fixed_values("V; W; /* @renamed-from V */", [
    "V = 1;",
    later.replace("bool ", "").replace("from a", "from V"),
  ]) == ["E.V = 2: new value", "E.W = 1: restored its shipped number"]
}

test "a field's earlier mark may stay beside its new one" {
  shipped = ["bool b = 1; /* @renamed-from a */ bool a = 2;", "bool a = 1;", "reserved 1, 2;"]
  expect fixed_fields(
    "bool c; /* @renamed-from a @renamed-from b */{each(" bool a = 2;", " reserved 2;")}",
    shipped,
  ) == ["A.c = 1: restored its shipped number"]
}

test "a marked line from another release doesn't take the number of the base's field" {
  line = "bool b = 5; /* @renamed-from a */"
  shipped = ["bool a = 1;", "bool z = 1; /* @renamed-from a */ bool a = 5;", line]
  expect fixed_fields("bool a = 1; {line}", shipped) == []
  expect fixed_fields("bool a = 1; {line.replace(" = 5", "")}", shipped)
    == ["A.b = 5: restored its shipped number"]
}

test "a new field with a renamed one's name has a later number of that name only if it's written" {
  shipped = ["int32 a = 1;", "int64 a = 2; reserved 1;"]
  expect fixed_fields("int32 b = 1; /* @renamed-from a */ int32 a;", shipped)
    == ["A.a = 16: new field"]
  expect fixed_fields("int32 b = 1; /* @renamed-from a */ int64 a = 2;", shipped) == []
}

test "a fix's marks are refused as the main line's are" {
  shipped = ["bool a = 1;"]
  expect is_refused(
    fixed_fields("bool a = 1; /* @renamed-from x */", shipped),
    "a can't be renamed from x,",
  )
  expect is_refused(
    fixed_fields("bool b; /* @renamed-from a */ reserved 1;", shipped),
    "b is renamed, but",
  )
  expect is_refused(
    fixed_values("X; /* @renamed-from V */ Y; /* @renamed-from V */", ["V = 1;"]),
    "Y and X can't both be",
  )
  expect is_refused(
    fixed_fields("bool b = 2; /* @renamed-from a */ reserved 1;", [
      "bool b = 1; /* @renamed-from a */ bool a = 2;",
    ]),
    "b has a mark that has already shipped",
  )
}

test "a field whose number is reserved by hand gets a fresh one, whatever a later release did" {
  shipped = ["int32 a = 1;", each("reserved 1;", "int32 z = 1; /* @renamed-from a */ int32 a = 2;")]
  expect fixed_fields("int32 a = 1; reserved 1;", shipped)
    == ["A.a = 16: its shipped number 1 is reserved here"]
  expect fixed_fields("int64 b = 1; /* @renamed-from a */ reserved 1;", shipped)
    == ["A.b = 16: a car that knows it as 1 would misread its new type"]
  expect fixed_values("V; reserved 1;", ["V = 1;", "W = 1; /* @renamed-from V */ V = 2;"])
    == ["E.V = 3: its shipped number 1 is reserved here"]
}

test "a change of type that a later release made too leads to that release's number" {
  retyped = ["int32 a = 1;", "int64 a = 2; reserved 1;"]
  expect fixed_fields("int64 a = 1; reserved 1;", retyped)
    == ["A.a = 2: restored its shipped number"]
  renamed = ["int32 a = 1;", "int64 b = 2; /* @renamed-from a */ reserved 1;"]
  expect fixed_fields("int64 b; /* @renamed-from a */ reserved 1;", each(retyped, renamed))
    == ["A.b = 2: restored its shipped number"]
}

test "of several such numbers, only a written one is taken" {
  shipped = ["int32 a = 1;", "int64 a = 2; reserved 1;", "int64 a = 3; reserved 1;"]
  expect fixed_fields("int64 a = 3; reserved 1;", shipped) == []
  expect fixed_fields("int64 a; reserved 1;", shipped)
    == ["A.a = 16: a car that knows it as 1 would misread its new type"]
}

fn extended(extensions: Str) -> Text {
  "message A \{ extensions 100 to 199; } extend A \{ {extensions} }"
}

test "an extension of the base is compared with the base alone" {
  later = each("int64 y = 100; /* @renamed-from x */", "int32 x = 100;")
  shipped = [extended("int64 x = 100;"), extended("{later} bool z = 101;")]
  expect answer(shipped[0], shipped, fix_of: 0) == []
  expect is_refused(
    answer(extended("string x = 100;"), shipped, fix_of: 0),
    "a car that knows the extension x",
  )
  expect is_refused(
    answer(extended("bool n = 101;"), shipped, fix_of: 0),
    "the extension n has 101,",
  )
}

// The claims leave out extensions.
test "a fix's extension passes only with a type that has shipped on its number" {
  types = ["int64", "int32", "uint32", "bytes", "string"]
  (first, later, edited) = (each(types), each(types), each(types))
  is_in_base = each(false, true)
  shipped = [
    extended(if is_in_base { "{first} x = 100;" } else { "" }),
    extended("{first} x = 100;"),
    extended("{later} x = 100;"),
  ]
  lines = answer(extended("{edited} x = 100;"), shipped, fix_of: 0)
  if edited != first and edited != later {
    expect is_refused(lines, "a car that knows the extension x")
  } else if edited == later and (edited == first or (first, later) == ("int64", "int32")) {
    expect lines == []
  }
}

test "a new message seems renamed only from one of the base" {
  shipped: List<Text> = ["message A \{ bool a = 1; }", "message B \{ bool b = 1; }"]
  expect is_refused(
    answer("message N \{ bool a = 1; }", shipped, fix_of: 0),
    "N is new, but looks like A.",
  )
  expect is_refused(
    answer("package p; message A \{}", shipped, fix_of: 0),
    "p.A is new, but looks like A.",
  )
  expect answer("message N \{ bool b = 1; message M \{ bool b = 1; } }", shipped, fix_of: 0) == []
  expect answer("package p; message B \{}", shipped, fix_of: 0) == []
}

test "a message is still the base's after a later release renamed or moved it" {
  shipped: List<Text> = [
    `package p; message A { E e = 1; enum E { Z = 0; } }`,
    `package q; /* @renamed-from p */ message B { /* @renamed-from A */ bool n = 16; reserved 1; }`,
  ]
  expect answer(shipped[0].replace("E e = 1;", "E e; bool x;"), shipped, fix_of: 0)
    == ["p.A.e = 1: restored its shipped number", "p.A.x = 17: new field"]
}

test "a field and a value are refused alike for a number that the base gives to another" {
  line = "d = 1; /* @renamed-from a */"
  expect is_refused(
    fixed_values("{line} c; /* @renamed-from d */", [line]),
    "c and d can't both be",
  )
  expect is_refused(
    fixed_fields("bool {line} bool c; /* @renamed-from d */", ["bool {line}"]),
    "c and d can't both be",
  )
}

// A value's name, its number and the name in its mark.
type Small = Int where 0 <= it <= 3
data Line { name: Small, number: Small, mark: Small? }
type Releases = List<List<Line>> where 1 <= it.size <= 4

fn Line.text(self) -> Text {
  mark = if @mark is some(former) { " /* @renamed-from V{former} */" } else { "" }
  "V{@name} = {@number};{mark}"
}

test "a release's aliases pass as a fix, however other releases have tangled them" (
  releases: Releases,
) {
  bodies = releases.map(lines => Map.of(lines, line => (line.name, line.text())).values().join(" "))
  expect fixed_values(bodies[0], bodies.map(body => body[..])) == []
}

test "a value that leaves its number is refused if a release reserved the written one" {
  expect is_refused(
    fixed_values("V = 2; reserved 1;", ["V = 1;", "V = 2; reserved 1;", "reserved 1, 2;"]),
    "V has shipped as 2, but a release has reserved 2.",
  )
}
