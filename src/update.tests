// Whole runs, on text. A test's files are named by their positions, as in 0.proto.
import ./runs { field_changes, refusal_in_a, refusal_of, source_files, updated }

test "each message has numbers of its own, which its oneofs share" {
  expect updated([
    `message A { bool a; oneof o { bool b = 16; bool c = 16; } message B { bool d; } }`,
  ]).0
    == `message A { bool a = 17; oneof o { bool b = 16; bool c = 18; } message B { bool d = 16; } }`
}

test "frequent fields get the short numbers while they last" {
  (text, lines) =
    updated([`message A { extensions 2 to 15; bool a; /* @frequent */ bool b; /* @frequent */ }`])
  expect text.contains("bool a = 1;")
  expect lines
    == ["0.proto:1: A.a = 1: new field", "0.proto:1: A.b = 16: new field (no short number is left)"]
}

test "a misplaced mark and a full message are refused" {
  expect refusal_of(["// @frequent"])
    == "0.proto:1: @frequent has to be at the end of a field's line"
  expect refusal_of([`message A { reserved 1 to max; bool a; }`])
    == "0.proto:1: there's no number left for a"
}

test "numbers that were swapped or dropped are restored" {
  expect field_changes("bool a = 2; bool b = 1; bool c;", ["bool a = 1; bool b = 2; bool c = 3;"])
    == [
      "A.a = 1: restored its shipped number",
      "A.b = 2: restored its shipped number",
      "A.c = 3: restored its shipped number",
    ]
}

test "a shipped field stays where it is when it becomes frequent" {
  expect field_changes("bool a = 40; /* @frequent */", ["bool a = 40;"]) == []
}

test "a new field can't have a number from any release" {
  expect field_changes("bool d = 16; reserved 16;", [
    "bool a = 16;",
    "reserved 17; extensions 18 to 20;",
    "bool c = 21;",
  ])[0] == "A.d = 22: new field, and 16 has shipped as a"
}

test "a type is compared with every release" {
  expect field_changes("int32 a = 1;", ["int64 a = 1;"]) == []
  expect field_changes("int64 a = 1;", ["int64 a = 1;", "int32 a = 1;", "int64 a = 1;"])[0]
    == "A.a = 16: a car that knows it as 1 would misread its new type"
}

test "a type may be spelled another way, but may not be another type" {
  shipped = `package car; message A { T a = 1; } message T {}`
  expect updated([`package car; message A { .car.T a = 1; }`], [shipped]).1 == []
  expect updated([`package car; message A { T a = 1; message T {} }`], [shipped]).0
    .contains("T a = 16;")
}

test "a reserved number isn't brought back" {
  expect field_changes(each("bool a;", "bool a = 1; reserved 1;"), [
    "bool a = 1;", "reserved 1;",
  ])[0] == "A.a = 16: a release has reserved 1"
  expect field_changes(each("bool a = 1; reserved 1;", "bool a = 16; reserved 1;"), ["bool a = 1;"])
    == ["A.a = 16: its shipped number 1 is reserved here"]
}

test "a field that only a release's reservation keeps from its written number is refused" {
  (edited, other) = each(
    ("int32 a = 1;", "int64 a = 1;"),
    ("int64 a = 1;", "string a = 2;"),
    ("int64 a = 1; reserved 2;", "int64 a = 2;"),
    ("int64 b = 1;", "int64 b = 1; /* @renamed-from a */"),
    ("int64 b = 1; /* @renamed-from a */", "string b = 2; /* @renamed-from a */"),
  )
  expect refusal_in_a(edited, ["int64 a = 1;", "reserved 1 to 1;", other])
    .contains(" has shipped as 1, but a release has reserved 1.")
}

test "a field isn't refused if it has another number, or couldn't have kept that one anyway" {
  shipped: List<Str> = ["bool a = 1;", "reserved 1;"]
  expect field_changes("bool a = 1;", shipped + ["bool a = 2;"])[0]
    == "A.a = 2: restored its shipped number"
  expect field_changes("string a = 1;", shipped)[0] == "A.a = 16: a release has reserved 1"
  expect field_changes("bool a = 1;", shipped + ["bool b = 1;"])[0]
    == "A.a = 16: a release has reserved 1"
  expect field_changes("bool b = 1;", shipped)[0] == "A.b = 16: new field, and 1 has shipped as a"
}

test "a field that has shipped with two numbers keeps the one that's written" {
  shipped: List<Str> = ["bool a = 1;", "bool a = 5;"]
  expect field_changes("bool a = 5; reserved 1;", shipped) == []
  expect refusal_in_a("bool a;", shipped)
    == "a has shipped as each of [1, 5]. Write the number that it should keep"
}

test "a number that has shipped as two fields goes to neither" {
  expect field_changes("bool b;", ["bool a = 1;", "bool b = 1;"])[0]
    == "A.b = 16: 1 has shipped as a"
}

test "a release has to be numbered" {
  expect refusal_in_a("", ["bool a;"]) == "a has no valid number, so this file can't have shipped"
}

test "a deleted field's number is reserved, in a nested message too" {
  expect updated(
    [`message A { message B { bool c; } }`],
    [`message A { bool a = 2; oneof o { bool b = 1; } message B { bool d = 16; } }`],
  ).0
    == `message A { message B { bool c = 17; reserved 16; /* was d */ } `
      + `reserved 1; /* was b */ reserved 2; /* was a */ }`
}

test "a field whose type changed has its old number reserved" {
  expect field_changes("repeated bool a = 1; /* @frequent */", ["bool a = 1;"])
    == ["A.a = 2: a car that knows it as 1 would misread its new type", "A reserves 1: was a"]
}

test "a number that any release has as required is only retired by hand" {
  (edited, names) = each(
    ("", "a"),
    ("optional int64 a = 1;", "a"),
    ("required int32 b = 1;", "a"),
    ("required int64 b = 1; /* @renamed-from a */", "a, b"),
  )
  shipped: List<Str> = ["optional int32 a = 1;", "required int32 a = 1;", "optional int32 a = 1;"]
  expect refusal_in_a(edited, shipped)
    .starts_with("A would retire 1 ({names}), which has shipped as required")
  expect field_changes("{edited} reserved 1 to 3;", shipped).all(line => line.contains(" = 16: "))
}

test "a required number that a release has reserved is reserved again" {
  expect field_changes("", ["required bool a = 1;", "reserved 1;"])
    == ["A reserves 1: reserved in a release"]
}

test "a required field may be renamed, narrowed, relabeled or restored" {
  edited = each(
    "required int64 b = 1; /* @renamed-from a */",
    "required int32 a = 1;",
    "optional int64 a = 1;",
  )
  shipped: List<Str> = ["required int64 a = 1;"]
  expect field_changes(edited, shipped) == []
  expect field_changes(edited.replace("1;", "7;"), shipped)[0]
    .ends_with("= 1: restored its shipped number")
}

test "a message with required fields may be deleted, but they follow it through a rename" {
  shipped: List<Str> = [`message A { message B { required bool b = 1; } }`]
  expect updated([each("", `message A {}`)], shipped).1 == []
  expect refusal_of([`message C { /* @renamed-from A */ message B {} }`], shipped)
    .starts_with("0.proto:1: C.B would retire 1 (b),")
}

test "a release's reservations are put back, without overlapping" {
  expect field_changes("reserved 5 to 6;", [
    "bool a = 4;", "reserved 3 to 9;", "reserved 8 to max;",
  ])
    == [
      "A reserves 3 to 4: reserved in a release",
      "A reserves 7 to 9: reserved in a release",
      "A reserves 10 to max: reserved in a release",
    ]
}

test "an extension range can't grow over a shipped number" {
  expect refusal_in_a("extensions 5 to 20;", [
    each("bool a = 9;", "reserved 1 to 5;"),
    "extensions 10 to 20;",
  ]) == "A gives 5 to 9 to extensions, but a release has used or reserved a number there"
  expect field_changes("extensions 5 to 20;", ["bool a = 9;", "extensions 5 to 10;"]) == []
}

test "a declared rename keeps its number, and an undeclared one doesn't" {
  shipped: List<Str> = ["bool a = 1;"]
  expect field_changes("bool b = 1; /* @renamed-from a */", shipped) == []
  expect field_changes("bool b; /* @renamed-from a */", shipped)
    == ["A.b = 1: restored its shipped number"]
  expect field_changes("bool b = 1;", shipped)
    == ["A.b = 16: new field, and 1 has shipped as a", "A reserves 1: was a"]
}

test "a mark can be removed once it has shipped" {
  shipped: List<Str> = ["bool a = 1;", "bool b = 1; /* @renamed-from a */"]
  expect field_changes("bool b = 1;", shipped) == []
  expect field_changes(
    each("bool c = 1; /* @renamed-from b */", "bool a = 1; /* @renamed-from b */"),
    shipped,
  ) == []
}

test "a new field with a renamed one's old name doesn't get its number" {
  expect field_changes("bool a = 1; bool b; /* @renamed-from a */", ["bool a = 1;"])
    == ["A.a = 16: new field, and 1 has shipped as a", "A.b = 1: restored its shipped number"]
  renamed: List<Str> = ["bool a = 1;", "bool b = 1; /* @renamed-from a */"]
  expect field_changes(each("bool a;", "string a = 1;"), renamed)
    == ["A.a = 16: 1 has shipped as b", "A reserves 1: was a, b"]
  expect field_changes("bool a = 1; bool b = 1;", renamed) == ["A.a = 16: 1 has shipped as b"]
  expect field_changes("bool a; bool b = 5; /* @renamed-from a */", ["bool a = 1;", "bool a = 5;"])
    == ["A.a = 16: new field", "A reserves 1: was a"]
}

test "a rename doesn't excuse a change of type, or leave the number to the old name" {
  expect field_changes("bool a; string b = 1; /* @renamed-from a */", ["bool a = 1;"]) == [
    "A.a = 16: new field",
    "A.b = 17: a car that knows it as 1 would misread its new type",
    "A reserves 1: was a",
  ]
}

test "two fields can swap names, but the same marks can't swap them back" {
  swapped = "bool a = 2; /* @renamed-from b */ bool b = 1; /* @renamed-from a */"
  back = "bool a = 1; /* @renamed-from b */ bool b = 2; /* @renamed-from a */"
  expect field_changes(back, ["bool a = 1; bool b = 2;"])
    == ["A.a = 2: restored its shipped number", "A.b = 1: restored its shipped number"]
  expect field_changes("bool a = 2; bool b = 1;", ["bool a = 1; bool b = 2;", swapped]) == []
  expect refusal_in_a(back, ["bool a = 1; bool b = 2;", swapped])
    .starts_with("a has a mark that has already shipped, which can't give it 1.")
}

test "a field that was renamed back has to keep its mark" {
  back = "bool a = 1; /* @renamed-from b */"
  shipped: List<Str> = ["bool a = 1;", "bool b = 1; /* @renamed-from a */", back]
  expect field_changes("bool b; {back}", shipped) == ["A.b = 16: new field"]
  expect refusal_in_a("bool b;", shipped).starts_with("b and a have each been renamed as 1.")
}

// Field 1 was renamed from a to b and back. Then field 2 was renamed from x to b.
const there_and_back: [Str; 3] = [
  "bool a = 1; string x = 2;",
  "bool b = 1; /* @renamed-from a */ string x = 2;",
  "bool a = 1; /* @renamed-from b */ string b = 2; /* @renamed-from x */",
]

test "a field whose type changes doesn't go to another number that its name once had" {
  edited = each("bool b = 2;", "bool b;") + " /* @renamed-from x */"
  expect refusal_in_a(edited, there_and_back)
    .starts_with("b could be the field that shipped as 1 or as 2.")
  expect field_changes("{edited} reserved 1;", there_and_back)[0]
    == "A.b = 16: a car that knows it as 2 would misread its new type"
}

test "types can change after a field was renamed back and its other name was used again" {
  (a, b) = ("a = 1; /* @renamed-from b */", "b = 2; /* @renamed-from x */")
  expect field_changes("bool {a} bool {b}", there_and_back)
    == ["A.b = 16: a car that knows it as 2 would misread its new type", "A reserves 2: was x, b"]
  expect field_changes("int32 {a} string {b}", there_and_back)
    == ["A.a = 16: a car that knows it as 1 would misread its new type", "A reserves 1: was a, b"]
}

test "a rename that shipped without a mark has to be declared" {
  shipped: List<Str> = ["bool a = 1;", "bool b = 1; bool a = 2;"]
  expect refusal_in_a("bool b = 1; bool a = 2;", shipped)
    .starts_with("b and a have both shipped as 1.")
  expect field_changes("bool b = 1; /* @renamed-from a */ bool a = 2;", shipped) == []
}

test "a rename that can't be right is refused" {
  shipped: List<Str> = ["bool a = 1; bool old = 2;", "reserved 2;"]
  former = each("typo", "old")
  expect refusal_in_a("bool b; /* @renamed-from {former} */", shipped)
    == "b can't be renamed from {former}, which hasn't shipped or has been retired"
  expect refusal_in_a("bool b; /* @renamed-from a */ bool c; /* @renamed-from a */", shipped)
    .starts_with("c and b can't both be the field that shipped as 1.")
  expect refusal_in_a("bool b = 16; /* @renamed-from a */ reserved 1;", shipped)
    == "b is renamed, but its number 1 is reserved. Remove the reservation or the mark"
}

test "a renamed message keeps its history, as does what's nested in it or has its type" {
  shipped = `message A { bool a = 1; message X { bool x = 2; } message Y { bool y = 3; } } `
    + `enum E {} message Top { A.X x = 4; E e = 5; }`
  edited = `message B { /* @renamed-from A */ bool a; message X { bool x; } `
    + `message Z { /* @renamed-from Y */ bool y; } } `
    + `enum F { /* @renamed-from E */ } message Top { B.X x; F e; }`
  (text, lines) = updated([edited], [shipped])
  expect lines.map(line => line.split(' ').list()[1..4].join(" "))
    == ["B.a = 1:", "B.X.x = 2:", "B.Z.y = 3:", "Top.x = 4:", "Top.e = 5:"]

  // Once the marks have shipped, they can go.
  expect updated([`message B { message Z { bool y; } }`], [text, shipped]).0.contains("y = 3;")
}

test "a message can move to another scope, and a package can be renamed" {
  (shipped, edited) = each(
    (
      `package p; message A { bool a = 1; }`,
      `package q; /* @renamed-from p */ message A { bool a; }`,
    ),
    (`message A { bool a = 1; }`, `package q; /* @renamed-from "" */ message A { bool a; }`),
    (`message A { bool a = 1; }`, `message O { message B { /* @renamed-from .A */ bool a; } }`),
    (`message O { message A { bool a = 1; } }`, `message A { /* @renamed-from O.A */ bool a; }`),
    (
      `package p; message A { bool a = 1; }`,
      `package p.v2; /* @renamed-from p */ message B { /* @renamed-from A */ bool a; }`,
    ),
  )
  expect updated([edited], [shipped]).0.contains("a = 1;")
}

test "a type's former name has to have shipped, and can't be used again" {
  shipped: List<Str> = [`package p; message A {}`]
  expect refusal_of([`package p; message B { /* @renamed-from C */ }`], shipped)
    == "0.proto:1: p.B can't be renamed from C, which hasn't shipped"
  expect refusal_of([`package q; /* @renamed-from r */`], shipped)
    == "0.proto:1: q can't be renamed from r, which hasn't shipped"
  expect refusal_of([`package p; message B { /* @renamed-from A */ } message A {}`], shipped)
    == "0.proto:1: p.A and p.B are two names of one type, so only one can be defined"
}

test "a new message that looks like a vanished one is refused, or gets a warning if it's nested" {
  shipped: List<Str> = [`message A { bool a = 1; bool b = 2; }`]
  alike = `message B { bool a = 1; bool b = 2; bool c = 3; }`
  expect refusal_of([alike], shipped).starts_with("0.proto:1: B is new, but looks like A.")
  expect updated(["message O \{ {alike} }"], shipped).1 == [
    "0.proto:1: warning: O.B is new, but looks like A. If it was renamed, mark it @renamed-from .A",
  ]
  expect updated([`message B { bool a = 1; bool c = 2; }`], shipped).1 == []
  expect updated([`message B { bool a = 1; }`, shipped[0]], shipped).1 == []
}

test "the refusal names each message that a new one may be, and either mark lifts it" {
  shipped: List<Str> = [
    `package q; message A {}`,
    `message A {}`,
    `package p; message B { bool b = 1; }`,
  ]
  edited = `package p; message A { /* # */ bool b = 1; }`
  expect refusal_of([edited], shipped)
    == "0.proto:1: p.A is new, but looks like A or q.A or p.B. If it was renamed, mark it "
      + "@renamed-from .A or @renamed-from .q.A or @renamed-from .p.B. If not, mark it @not-renamed"
  mark = each("@renamed-from .A", "@renamed-from .q.A", "@renamed-from .p.B", "@not-renamed")
  expect updated([edited.replace("#", mark)], shipped).1 == []
}

test "a message is missed by any name that it has had, even if an enum has taken its place" {
  shipped: List<Str> = [`package p; message A {}`, `package p; message B { /* @renamed-from A */ }`]
  name = each("A", "B")
  expect refusal_of(["package q; message {name} \{}", each("", `package p; enum B {}`)], shipped)
    .starts_with("0.proto:1: q.{name} is new, but looks like p.{name}.")
}

test "@not-renamed ends the doubt, and may stay or go once it has shipped" {
  old_one = `message A { message B { bool a = 1; } }`
  marked = each(
    `message A { message C { /* @not-renamed */ bool a = 1; } }`,
    `package p; message A { /* @not-renamed */ bool a = 1; }`,
  )
  unmarked = marked.replace("/* @not-renamed */", "")
  expect updated([marked], [old_one]).1 == []
  expect updated([each(marked, unmarked[..])], [old_one, marked]).1 == []
}

const renamed_package: List<Text> = [
  `package p; message A { bool a = 1; } message Gone { bool gone = 16; }`,
  `package q; /* @renamed-from p */ message B { /* @renamed-from A */ bool a = 1; }`,
]

test "a deleted message that comes back in a renamed package has its history" {
  expect updated([`package q; message Gone { bool b; }`], renamed_package.map(text => text[..])).0
    == `package q; message Gone { bool b = 17; reserved 16; /* was gone */ }`
}

test "a message's mark can stay after its package's has gone" {
  edited = `package q; message B { /* @renamed-from A */ bool a; }`
  expect updated([edited], renamed_package.map(text => text[..])).0.contains("a = 1;")
}

test "a package's mark covers its other files, unless the old package is still there" {
  marked = `package q; /* @renamed-from p */`
  shipped: List<Str> = [`package p; message A { bool a = 1; }`]
  edited = `package q; message A { bool a; }`
  expect updated([edited, marked], shipped).0.contains("a = 1;")
  expect refusal_of([edited, marked, `package p;`], shipped).contains("q.A is new")
  another = `package q; message A { /* @not-renamed */ bool a; }`
  expect updated([another, marked, `package p;`], shipped).0.contains("a = 16;")
  expect updated([another, marked], shipped).0.contains("a = 1;")
}

test "messages that shipped side by side stay apart when their packages merge" {
  stays = `package q; message A { bool b = 1; }`
  releases = [
    definitions.parse_all(source_files([`package p; message A { bool a = 1; }`])),
    definitions.parse_all(source_files([
      `package p; message B { /* @renamed-from A */ bool a = 1; }`,
      stays,
    ])),
  ]
  edited = source_files([`package q; /* @renamed-from p */ message B { bool a = 1; }`, stays])
  expect run(edited, releases).all(outcome => outcome.report.is_empty())
}

test "the refusal of a merge points to the mark that makes it" {
  shipped: List<Str> = [`package p; message A {} enum B {} enum C {} enum D {} message E {}`]
  lines = [
    `package p; enum C2 { /* @renamed-from C */ }`,
    `message E2 { /* @renamed-from E */ } enum D2 { /* @renamed-from D */ }`,
    `message A2 { /* @renamed-from A @renamed-from B */ }`,
  ]
  expect refusal_of([lines.join("\n")], shipped)
    == "0.proto:3: p.A2 can't be renamed from B, since that would make one type of p.A and p.B, "
      + "which have shipped side by side"
}

test "a mark can't join two types by way of what's nested, even if the edited files lack them" {
  shipped: List<Str> = [
    `package p; message A { enum E {} }`,
    `package q; message A { enum E {} }`,
    `enum X { /* @renamed-from p.A.E */ } enum Y { /* @renamed-from q.A.E */ }`,
  ]
  expect refusal_of([`package q; message A {}`, `package q; /* @renamed-from p */`], shipped)
    .starts_with("1.proto:1: q can't be renamed from p, since that would make one type of X and Y,")
}

test "a merge that has shipped is accepted, with its mark or without, and can be renamed" {
  merged = `enum Gear { /* @renamed-from Mode */ } message A { Gear a = 1; }`
  shipped: List<Str> = [`enum Gear {} enum Mode {} message A { Mode a = 1; }`, merged]
  edited = each(
    merged,
    `enum Gear {} message A { Gear a = 1; }`,
    `enum Mode { /* @renamed-from Gear */ } message A { Mode a = 1; }`,
  )
  expect updated([edited], shipped).1 == []
}

test "a type can be renamed back, and its rename can be declared late" {
  second = "message B \{ /* {each("@renamed-from A", "")} */ bool a = 1; }"
  edited = each(
    `message A { /* @renamed-from B */ bool a; }`,
    `message B { /* @renamed-from A */ bool a; }`,
  )
  expect updated([edited], [`message A { bool a = 1; }`, second]).0.contains("a = 1;")
}

test "a rename in a block comment above its message is refused" {
  edited = "/**\n * Doors.\n * @renamed-from A\n */\nmessage B \{ string z; bool a; }"
  expect refusal_of([edited], [`message A { bool a = 16; }`])
    == "0.proto:3: @renamed-from has to be at the end of the line that has the new name"
}

test "a rename with a typo is refused" {
  expect refusal_in_a("bool b = 1; /* @renmaed-from a */", ["bool a = 1;"])
    == "expected @renamed-from and a name"
}

test "the mark of a field that's commented out doesn't pass to the field before it" {
  edited = "bool a = 1; /* Not yet:\nbool b = 2; // @renamed-from c\n*/"
  expect field_changes(edited, ["bool a = 1; bool c = 2;"]) == ["A reserves 2: was c"]
}

// Field 1 was renamed from a to b, and field 2 took its old name.
const reused_name: [Str; 2] = ["bool a = 1;", "bool b = 1; /* @renamed-from a */ string a = 2;"]

test "a field that keeps its earlier mark doesn't take the number of its old name's new field" {
  marks = "/* @renamed-from a @renamed-from b */"
  expect field_changes("string c = 1; {marks} string a = 2;", reused_name)
    == ["A.c = 16: a car that knows it as 1 would misread its new type", "A reserves 1: was a, b"]
  expect field_changes("bool c; {marks} string a;", reused_name)
    == ["A.c = 1: restored its shipped number", "A.a = 2: restored its shipped number"]
}

test "a mark that wasn't brought up to date is refused" {
  expect refusal_in_a("string c = 1; /* @renamed-from a */ string a = 2;", reused_name)
    .starts_with("c could be the field that shipped as any of [1, 2].")
  expect refusal_in_a("bool c; /* @renamed-from a */", [
    "bool a = 1;",
    "bool b = 1; /* @renamed-from a */",
  ]).starts_with("c is renamed, but 1 has also shipped as b.")
}

// Field 1 was renamed from a to b, and got 16 for its new type. Field 17 took its old name.
const retyped_and_reused: [Str; 2] = [
  "int32 a = 1;",
  "string b = 16; /* @renamed-from a */ string a = 17; reserved 1;",
]

test "a leftover mark is refused even if the number that it was written for has been retired" {
  edited = each(
    "string c = 16; /* @renamed-from a */ string a = 17;",
    "string c = 16; /* @renamed-from a */",
    "string b = 16; string c; /* @renamed-from a */ string a = 17;",
  )
  expect refusal_in_a("{edited} reserved 1;", retyped_and_reused)
    .starts_with("c could be the field that shipped as any of [16, 17].")
}

test "a deleted line that's brought back with its mark doesn't take another field's number" {
  shipped: List<Str> = [
    "bool a = 1;",
    "bool b = 1; /* @renamed-from a */",
    "bool a = 2; reserved 1;",
  ]
  expect refusal_in_a("bool b = 1; /* @renamed-from a */ bool a = 2;", shipped)
    .starts_with("b could be the field that shipped as any of [1, 2].")
}

test "a rename that's undone without a mark is refused" {
  reused = each("", "bool a = 2;")
  expect refusal_in_a("bool a = 1;", ["bool a = 1;", "bool b = 1; /* @renamed-from a */ {reused}"])
    == "a had 1 until it was renamed to b. "
      + "If this is that field, mark it @renamed-from b. If not, remove its number"
  expect field_changes("bool a = 1; /* @renamed-from b */", reused_name) == ["A reserves 2: was a"]
}

test "the second field of a name can be renamed, even if it has lost its number" {
  expect field_changes("bool b = 1; string c; /* @renamed-from a */", reused_name)
    == ["A.c = 2: restored its shipped number"]
}

test "a renamed field has to have its number if another field has had both its names" {
  shipped: List<Str> = [
    "bool a = 1; bool d = 2;",
    "bool a = 1; bool b = 2; /* @renamed-from d */",
    "bool d = 1; /* @renamed-from a */ bool c = 2; /* @renamed-from b */",
  ]
  rest = "/* @renamed-from d */ bool a = 2; /* @renamed-from c */"
  expect field_changes("bool c = 1; {rest}", shipped) == []
  expect refusal_in_a("bool c; {rest}", shipped).starts_with("c has shipped as each of [1, 2].")
}

test "a renamed group keeps its number and its history" {
  edited = `group Journey = 1 { /* @renamed-from Trip */ string b; }`
  expect field_changes(edited, [`group Trip = 1 { bool a = 16; }`])
    == ["A.Journey.b = 17: new field", "A.Journey reserves 16: was a"]
}

test "whatever has a name can be renamed, and no number changes" {
  // The # is the name, and the ~ is where its mark goes.
  template = each(
    `package #; ~ message A { A a = 1; }`,
    `message # { ~ # a = 1; message B { bool b = 1; } }`,
    `message A { # a = 1; message # { ~ bool b = 1; } }`,
    `message A { # a = 1; enum # { ~ } }`,
    `message A { repeated bool # = 1; ~ }`,
    `message A { map<bool, A> # = 1; ~ }`,
    `message A { oneof o { bool # = 1; ~ } }`,
    `message A { repeated group # = 1 { ~ group B = 1 { bool b = 1; } } }`,
    `message A { oneof o { group # = 1 { ~ bool b = 1; } } } message C { A.# c = 1; }`,
  )
  shipped = template.replace("#", "OldName").replace("~", "")
  renamed = template.replace("#", "NewName").replace("~", "/* @renamed-from OldName */")
  expect updated([renamed.replace(" = 1", "")], [shipped]).0 == renamed
}

fn extending_a(body: Str) -> Text { "message A \{ extensions 100 to max; } extend A \{ {body} }" }

test "an extension can't take a number that has shipped as another field or type" {
  shipped = extending_a("int32 speed = 100;")
  expect refusal_of([extending_a("int32 brake = 100;")], [shipped])
    == "0.proto:1: the extension brake has 100, which has shipped as speed. "
      + "If they're one field, mark it @renamed-from speed. If not, give it an unused number"
  expect refusal_of([extending_a("sint32 speed = 100;")], [shipped])
    == "0.proto:1: a car that knows the extension speed as 100 would misread its new type. "
      + "Give it an unused number"
}

test "two extensions of a message can't have one number" {
  expect refusal_of([extending_a("bool a = 100;"), `extend A { bool b = 100; }`])
    == "1.proto:1: the extensions a and b of A both have 100"
}

test "an extension can be renamed, and its mark can go once it has shipped" {
  renamed = extending_a("group B = 100 \{ /* @renamed-from Old */ bool x = 1; }")
  shipped = extending_a("group Old = 100 \{ bool x = 1; }")
  expect updated([renamed], [shipped]).0 == renamed
  unmarked = extending_a("group B = 100 \{ bool x = 1; }")
  expect updated([unmarked], [shipped, renamed]).0 == unmarked
}

test "an extension can't take a number that has shipped as an ordinary field" {
  shipped: List<Str> = [`message A { bool a = 100; }`, `message A { extensions 100 to max; }`]
  expect refusal_of([extending_a("bool b = 100;")], shipped)
    .starts_with("0.proto:1: the extension b has 100, which has shipped as a.")
}

test "an enum keeps its history through its own, its message's and its package's renames" {
  (shipped, edited) = each(
    (`enum E { A = 7; }`, `enum F { /* @renamed-from E */ A; }`),
    (`enum E { A = 7; }`, `message M { enum E { /* @renamed-from .E */ A; } }`),
    (`message M { enum E { A = 7; } }`, `message N { /* @renamed-from M */ enum E { A; } }`),
    (`package p; enum E { A = 7; }`, `package q; /* @renamed-from p */ enum E { A; }`),
  )
  expect updated([edited], [shipped]).0 == edited.replace("A;", "A = 7;")
}

test "an enum has no history from a message, or from an enum that it was renamed from unmarked" {
  shipped = each(`message E { int32 A = 1; reserved 2; }`, `enum D { A = 1; reserved 2; }`)
  expect updated([`enum E { A; }`], [shipped]).0 == `enum E { A = 0; }`
  expect updated([`message E { int32 A; }`], [`enum E { A = 1; reserved 16; }`]).0
    == `message E { int32 A = 16; }`
}

test "a file's enums are reported after its messages, in the order written" {
  expect updated([`enum E { A; } message M { enum F { B; } bool c; } enum G { D; }`]).1
      .map(line => line.split(' ').list()[1])
    == ["M.c", "E.A", "M.F.B", "G.D"]
}

test "a whole enum may be deleted, and has its history if it comes back" {
  shipped: List<Str> = [`message M { enum E { Z = 0; A = 1; } }`, `message M {}`]
  expect updated([each("", `message M {}`)], shipped).1 == []
  expect updated([`message M { enum E { Z; B; } }`], shipped).0
    == `message M { enum E { Z = 0; B = 2; reserved 1; /* was A */ } }`
}

test "fields that shipped with one number aren't aliases" {
  expect refusal_in_a("bool a = 1;", ["bool a = 1; bool b = 1;"])
    .starts_with("a and b have both shipped as 1.")
}
