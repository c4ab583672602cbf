fn rewritten(source: Str, numberings: [Numbering]) -> Text {
  apply(source, syntax.parse(source), numberings).utf8_lossy()
}

const retire_3 = Numbering {
  numbers: [1],
  reservations: [Reservation { range: Range { first: 3, last: 3 }, note: "was b" }],
}

test "numbers are inserted and replaced, and right ones keep their spelling" {
  source = `message A { bool a [x = 1]; message B { bool b=9; } bool c = 0x10 ; group D {} }`
  expect rewritten(source, [
    Numbering { numbers: [1, 16, 2] },
    Numbering { numbers: [10] },
    Numbering { numbers: [] },
  ]) == `message A { bool a = 1 [x = 1]; message B { bool b=10; } bool c = 0x10 ; group D = 2 {} }`
}

test "a reservation follows the file's indentation and line ends" {
  expect rewritten("message A \{\r\n\tbool a = 1; // A.\r\n}\r\n", [retire_3])
    == "message A \{\r\n\tbool a = 1; // A.\r\n\treserved 3;  // was b\r\n}\r\n"
  expect rewritten(" message A \{\n }", [Numbering { ..retire_3, numbers: [] }])
    == " message A \{\n   reserved 3;  // was b\n }"
}

test "a message on one line stays on one line" {
  expect rewritten(each(`message A { bool a;}`, `message A { bool a; }`), [retire_3])
    == `message A { bool a = 1; reserved 3; /* was b */ }`
}

test "a value's sign goes with its number, and a comment between them stays" {
  source = `enum E { A = -1; B=-/* b */2; C = 3; D [x = -1]; F = -0x5; }`
  expect rewritten(source, [Numbering { ..retire_3, numbers: [1, -7, -8, 0, -5] }])
    == `enum E { A = 1; B=/* b */-7; C = -8; D = 0 [x = -1]; F = -0x5; reserved 3; /* was b */ }`
}

test "the read-back notices any change but the chosen numbers and reservations" {
  source = `enum E { V = 1; } message A { int32 a [d = "x"]; /* km/h */ reserved "r"; }`
  numberings = [retire_3, Numbering { numbers: [1] }]
  right = rewritten(source, numberings)
  expect reads_back(right, source, syntax.parse(source), numberings)
  (from, to) = each(
    ("int32", "int64"),
    ("int32", "repeated int32"),
    ("a = 1", "b = 1"),
    (`"x"`, `"y"`),
    ("km/h", "mph"),
    ("/* km/h */", ""),
    ("V = 1", "V = 2"),
    ("V = 1", "V = -1"),
    ("V = 1", "W = 1"),
    ("V = 1;", "V = 1; reserved 2;"),
    ("message A", "message B"),
    (`reserved "r";`, ""),
    ("a = 1", "a = 2"),
    ("a = 1", "a"),
    ("reserved 3", "reserved 4"),
    ("reserved 3;", ""),
    ("reserved 3;", "reserved 3"),
    ("reserved 3;", "reserved 3; message C \{}"),
  )
  expect not reads_back(right.replace(from, to), source, syntax.parse(source), numberings)
}
