// Whole runs of a fix in which a field of the base has another name, by a mark or from a later
// release. The first release is the base.
import ./runs { answer, fixed_fields, fixed_values, is_refused }

test "a later name of a field is a new field while that one is in the fix" {
  shipped = ["bool a = 1;", "bool b = 1; /* @renamed-from a */"]
  expect fixed_fields("bool b;", shipped) == ["A.b = 1: restored its shipped number"]
  expect fixed_fields(each("bool b; bool a = 1;", "bool a = 1; bool b;"), shipped)
    == ["A.b = 16: new field"]
}

test "a later name of a value is a new value while that one is in the fix, unless it's an alias" {
  shipped = ["V = 1;", "W = 1; /* @renamed-from V */ X = 1;", "V = 2; Y = 2;"]
  expect fixed_values(each("W; V = 1;", "V = 1; W;"), shipped[..2]) == ["E.W = 2: new value"]
  expect fixed_values("V = 1; W = 1;", shipped) == []
  expect fixed_values("V = 1; X;", shipped) == ["E.X = 1: restored its shipped number"]
  expect is_refused(
    fixed_values("N; /* @renamed-from W */ V = 1;", shipped[..2]),
    "V and N can't both be",
  )
}

test "a field of the base keeps its number under a later name, though that number was reserved" {
  last = each("reserved 1;", "int64 b = 2; reserved 1;")
  shipped = ["int32 a = 1;", "int32 b = 1; /* @renamed-from a */", last]
  expect fixed_fields("int32 b = 1;", shipped) == []
  expect fixed_fields("int32 b{each("", " = 2")};", shipped)
    == ["A.b = 1: restored its shipped number"]
  expect fixed_fields("int32 a = 1; int32 b;", shipped) is [line] and line.starts_with("A.b = 16:")
  expect is_refused(fixed_fields("string b;", shipped), "A would retire 1 (a),")
}

test "of two later names for a field of a fix's base, the last one has the number" {
  expect fixed_fields(each("bool b; bool c = 1;", "bool c = 1; bool b;"), [
    "bool a = 1;",
    "bool b = 1; /* @renamed-from a */",
    "bool c = 1; /* @renamed-from b */",
    "reserved 1;",
  ]) == ["A.b = 16: a release has reserved 1"]
}

test "a later name that's written as another field isn't taken for the base's" {
  shipped = ["bool a = 1;", "bool b = 1; /* @renamed-from a */", "reserved 1;", "bool b = 2;"]
  expect is_refused(fixed_fields("bool b = 2;", shipped), "A would retire 1 (a),")
}

test "a fix may rename a field or a value, whatever a later release did with it" {
  later =
    each("reserved 1;", "bool z = 1; /* @renamed-from a */", "bool b = 1; /* @renamed-from a */")
  expect fixed_fields("bool a; bool b; /* @renamed-from a */", ["bool a = 1;", later])
    == ["A.a = 16: new field", "A.b = 1: restored its shipped number"]
  expect fixed_values("V; W; /* @renamed-from V */", [
    "V = 1;",
    later.replace("bool ", "").replace("from a", "from V"),
  ]) == ["E.V = 2: new value", "E.W = 1: restored its shipped number"]
}

test "in a fix, a field's earlier mark may stay beside its new one" {
  shipped = ["bool b = 1; /* @renamed-from a */ bool a = 2;", "bool a = 1;", "reserved 1, 2;"]
  expect fixed_fields(
    "bool c; /* @renamed-from a @renamed-from b */{each(" bool a = 2;", " reserved 2;")}",
    shipped,
  ) == ["A.c = 1: restored its shipped number"]
}

test "a marked line from another release doesn't take the number of the base's field" {
  line = "bool b = 5; /* @renamed-from a */"
  shipped = ["bool a = 1;", "bool z = 1; /* @renamed-from a */ bool a = 5;", line]
  expect fixed_fields("bool a = 1; {line}", shipped) == []
  expect fixed_fields("bool a = 1; {line.replace(" = 5", "")}", shipped)
    == ["A.b = 5: restored its shipped number"]
}

test "a fix's new field with a renamed one's name gets that name's later number only if written" {
  shipped = ["int32 a = 1;", "int64 a = 2; reserved 1;"]
  expect fixed_fields("int32 b = 1; /* @renamed-from a */ int32 a;", shipped)
    == ["A.a = 16: new field"]
  expect fixed_fields("int32 b = 1; /* @renamed-from a */ int64 a = 2;", shipped) == []
}

test "a fix's marks are refused as the main line's are" {
  shipped = ["bool a = 1;"]
  expect is_refused(
    fixed_fields("bool a = 1; /* @renamed-from x */", shipped),
    "a can't be renamed from x,",
  )
  expect is_refused(
    fixed_fields("bool b; /* @renamed-from a */ reserved 1;", shipped),
    "b is renamed, but",
  )
  expect is_refused(
    fixed_values("X; /* @renamed-from V */ Y; /* @renamed-from V */", ["V = 1;"]),
    "Y and X can't both be",
  )
  expect is_refused(
    fixed_fields("bool b = 2; /* @renamed-from a */ reserved 1;", [
      "bool b = 1; /* @renamed-from a */ bool a = 2;",
    ]),
    "b has a mark that has already shipped",
  )
}

test "a field and a value are refused alike for a number that the base gives to another" {
  line = "d = 1; /* @renamed-from a */"
  expect is_refused(
    fixed_values("{line} c; /* @renamed-from d */", [line]),
    "c and d can't both be",
  )
  expect is_refused(
    fixed_fields("bool {line} bool c; /* @renamed-from d */", ["bool {line}"]),
    "c and d can't both be",
  )
}

test "a message is still the base's after a later release renamed or moved it" {
  shipped: List<Text> = [
    `package p; message A { E e = 1; enum E { Z = 0; } }`,
    `package q; /* @renamed-from p */ message B { /* @renamed-from A */ bool n = 16; reserved 1; }`,
  ]
  expect answer(shipped[0].replace("E e = 1;", "E e; bool x;"), shipped, fix_of: 0)
    == ["p.A.e = 1: restored its shipped number", "p.A.x = 17: new field"]
}
