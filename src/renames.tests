// Whole runs in which messages, enums and packages are renamed or moved.
import server/scenarios { CommandResult, read_file, run_command, write_file }
import ./commands { main_line, proto3, with_releases }
import ./runs { field_changes, refusal_of, updated }

test "a renamed message keeps its history, as does what's nested in it or has its type" {
  shipped = `message A { bool a = 1; message X { bool x = 2; } message Y { bool y = 3; } } `
    + `enum E {} message Top { A.X x = 4; E e = 5; }`
  edited = `message B { /* @renamed-from A */ bool a; message X { bool x; } `
    + `message Z { /* @renamed-from Y */ bool y; } } `
    + `enum F { /* @renamed-from E */ } message Top { B.X x; F e; }`
  (text, lines) = updated([edited], [shipped])
  expect lines.map(line => line.split(' ').list()[1..4].join(" "))
    == ["B.a = 1:", "B.X.x = 2:", "B.Z.y = 3:", "Top.x = 4:", "Top.e = 5:"]

  // Once the marks have shipped, they can go.
  expect updated([`message B { message Z { bool y; } }`], [text, shipped]).0.contains("y = 3;")
}

test "a message can move to another scope, and a package can be renamed" {
  (shipped, edited) = each(
    (
      `package p; message A { bool a = 1; }`,
      `package q; /* @renamed-from p */ message A { bool a; }`,
    ),
    (`message A { bool a = 1; }`, `package q; /* @renamed-from "" */ message A { bool a; }`),
    (`message A { bool a = 1; }`, `message O { message B { /* @renamed-from .A */ bool a; } }`),
    (`message O { message A { bool a = 1; } }`, `message A { /* @renamed-from O.A */ bool a; }`),
    (
      `package p; message A { bool a = 1; }`,
      `package p.v2; /* @renamed-from p */ message B { /* @renamed-from A */ bool a; }`,
    ),
  )
  expect updated([edited], [shipped]).0.contains("a = 1;")
}

test "a type's former name has to have shipped, and can't be used again" {
  shipped: List<Str> = [`package p; message A {}`]
  expect refusal_of([`package p; message B { /* @renamed-from C */ }`], shipped)
    == "0.proto:1: p.B can't be renamed from C, which hasn't shipped"
  expect refusal_of([`package q; /* @renamed-from r */`], shipped)
    == "0.proto:1: q can't be renamed from r, which hasn't shipped"
  expect refusal_of([`package p; message B { /* @renamed-from A */ } message A {}`], shipped)
    == "0.proto:1: p.A and p.B are two names of one type, so only one can be defined"
}

test "a type can be renamed back, and its rename can be declared late" {
  second = "message B \{ /* {each("@renamed-from A", "")} */ bool a = 1; }"
  edited = each(
    `message A { /* @renamed-from B */ bool a; }`,
    `message B { /* @renamed-from A */ bool a; }`,
  )
  expect updated([edited], [`message A { bool a = 1; }`, second]).0.contains("a = 1;")
}

test "a renamed group keeps its number and its history" {
  edited = `group Journey = 1 { /* @renamed-from Trip */ string b; }`
  expect field_changes(edited, [`group Trip = 1 { bool a = 16; }`])
    == ["A.Journey.b = 17: new field", "A.Journey reserves 16: was a"]
}

test "whatever has a name can be renamed, and no number changes" {
  // The # is the name, and the ~ is where its mark goes.
  template = each(
    `package #; ~ message A { A a = 1; }`,
    `message # { ~ # a = 1; message B { bool b = 1; } }`,
    `message A { # a = 1; message # { ~ bool b = 1; } }`,
    `message A { # a = 1; enum # { ~ } }`,
    `message A { repeated bool # = 1; ~ }`,
    `message A { map<bool, A> # = 1; ~ }`,
    `message A { oneof o { bool # = 1; ~ } }`,
    `message A { repeated group # = 1 { ~ group B = 1 { bool b = 1; } } }`,
    `message A { oneof o { group # = 1 { ~ bool b = 1; } } } message C { A.# c = 1; }`,
  )
  shipped = template.replace("#", "OldName").replace("~", "")
  renamed = template.replace("#", "NewName").replace("~", "/* @renamed-from OldName */")
  expect updated([renamed.replace(" = 1", "")], [shipped]).0 == renamed
}

test "an enum keeps its history through its own, its message's and its package's renames" {
  (shipped, edited) = each(
    (`enum E { A = 7; }`, `enum F { /* @renamed-from E */ A; }`),
    (`enum E { A = 7; }`, `message M { enum E { /* @renamed-from .E */ A; } }`),
    (`message M { enum E { A = 7; } }`, `message N { /* @renamed-from M */ enum E { A; } }`),
    (`package p; enum E { A = 7; }`, `package q; /* @renamed-from p */ enum E { A; }`),
  )
  expect updated([edited], [shipped]).0 == edited.replace("A;", "A = 7;")
}

test "an enum has no history from a message, or from an enum that it was renamed from unmarked" {
  shipped = each(`message E { int32 A = 1; reserved 2; }`, `enum D { A = 1; reserved 2; }`)
  expect updated([`enum E { A; }`], [shipped]).0 == `enum E { A = 0; }`
  expect updated([`message E { int32 A; }`], [`enum E { A = 1; reserved 16; }`]).0
    == `message E { int32 A = 16; }`
}

const renamed_package: List<Text> = [
  `package p; message A { bool a = 1; } message Gone { bool gone = 16; }`,
  `package q; /* @renamed-from p */ message B { /* @renamed-from A */ bool a = 1; }`,
]

test "a deleted message that comes back in a renamed package has its history" {
  expect updated([`package q; message Gone { bool b; }`], renamed_package.map(text => text[..])).0
    == `package q; message Gone { bool b = 17; reserved 16; /* was gone */ }`
}

test "a message's mark can stay after its package's has gone" {
  edited = `package q; message B { /* @renamed-from A */ bool a; }`
  expect updated([edited], renamed_package.map(text => text[..])).0.contains("a = 1;")
}

test "a package's mark covers its other files, unless the old package is still there" {
  marked = `package q; /* @renamed-from p */`
  shipped: List<Str> = [`package p; message A { bool a = 1; }`]
  edited = `package q; message A { bool a; }`
  expect updated([edited, marked], shipped).0.contains("a = 1;")
  expect refusal_of([edited, marked, `package p;`], shipped).contains("q.A is new")
  another = `package q; message A { /* @not-renamed */ bool a; }`
  expect updated([another, marked, `package p;`], shipped).0.contains("a = 16;")
  expect updated([another, marked], shipped).0.contains("a = 1;")
}

test "a package's mark keeps the history of a message in another of its files" with scenarios {
  door = proto3(`package car;||message Door {|  bool open = 1;|  bool ajar = 2;|}`)
  status = proto3(`package car;|import "door.proto";||message Status {|  Door door = 1;|}`)
  new_door = door.replace("car;", "vehicle;  // @renamed-from car").replace("ajar", "locked")
  new_status = status.replace("car;", "vehicle;").replace("Door door = 1", ".vehicle.Door door = 5")
  with_releases([status], new_status, () => {
    write_file("shipped/2024.1/door.proto", door)
    write_file("messages/door.proto", new_door)
    stdout =
      "messages/door.proto:6: vehicle.Door.locked = 16: new field, and 2 has shipped as ajar\n"
        + "messages/door.proto:4: vehicle.Door reserves 2: was ajar\n"
        + "messages/status.proto:6: vehicle.Status.door = 1: restored its shipped number\n"
    expect run_command(main_line) == CommandResult { stdout }
    expect read_file("messages/door.proto")
      == new_door.replace("= 2;", "= 16;\n  reserved 2;  // was ajar")
    expect read_file("messages/status.proto") == new_status.replace("= 5;", "= 1;")
  })
}
