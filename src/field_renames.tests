// Whole runs in which fields are renamed, and the refusals of marks that leave a doubt.
import ./runs { field_changes, refusal_in_a }

test "a declared rename keeps its number, and an undeclared one doesn't" {
  shipped: List<Str> = ["bool a = 1;"]
  expect field_changes("bool b = 1; /* @renamed-from a */", shipped) == []
  expect field_changes("bool b; /* @renamed-from a */", shipped)
    == ["A.b = 1: restored its shipped number"]
  expect field_changes("bool b = 1;", shipped)
    == ["A.b = 16: new field, and 1 has shipped as a", "A reserves 1: was a"]
}

test "a mark can be removed once it has shipped" {
  shipped: List<Str> = ["bool a = 1;", "bool b = 1; /* @renamed-from a */"]
  expect field_changes("bool b = 1;", shipped) == []
  expect field_changes(
    each("bool c = 1; /* @renamed-from b */", "bool a = 1; /* @renamed-from b */"),
    shipped,
  ) == []
}

test "a new field with a renamed one's old name doesn't get its number" {
  expect field_changes("bool a = 1; bool b; /* @renamed-from a */", ["bool a = 1;"])
    == ["A.a = 16: new field, and 1 has shipped as a", "A.b = 1: restored its shipped number"]
  renamed: List<Str> = ["bool a = 1;", "bool b = 1; /* @renamed-from a */"]
  expect field_changes(each("bool a;", "string a = 1;"), renamed)
    == ["A.a = 16: 1 has shipped as b", "A reserves 1: was a, b"]
  expect field_changes("bool a = 1; bool b = 1;", renamed) == ["A.a = 16: 1 has shipped as b"]
  expect field_changes("bool a; bool b = 5; /* @renamed-from a */", ["bool a = 1;", "bool a = 5;"])
    == ["A.a = 16: new field", "A reserves 1: was a"]
}

test "a rename doesn't excuse a change of type, or leave the number to the old name" {
  expect field_changes("bool a; string b = 1; /* @renamed-from a */", ["bool a = 1;"]) == [
    "A.a = 16: new field",
    "A.b = 17: a car that knows it as 1 would misread its new type",
    "A reserves 1: was a",
  ]
}

test "two fields can swap names, but the same marks can't swap them back" {
  swapped = "bool a = 2; /* @renamed-from b */ bool b = 1; /* @renamed-from a */"
  back = "bool a = 1; /* @renamed-from b */ bool b = 2; /* @renamed-from a */"
  expect field_changes(back, ["bool a = 1; bool b = 2;"])
    == ["A.a = 2: restored its shipped number", "A.b = 1: restored its shipped number"]
  expect field_changes("bool a = 2; bool b = 1;", ["bool a = 1; bool b = 2;", swapped]) == []
  expect refusal_in_a(back, ["bool a = 1; bool b = 2;", swapped])
    .starts_with("a has a mark that has already shipped, which can't give it 1.")
}

test "a field that was renamed back has to keep its mark" {
  back = "bool a = 1; /* @renamed-from b */"
  shipped: List<Str> = ["bool a = 1;", "bool b = 1; /* @renamed-from a */", back]
  expect field_changes("bool b; {back}", shipped) == ["A.b = 16: new field"]
  expect refusal_in_a("bool b;", shipped).starts_with("b and a have each been renamed as 1.")
}

// Field 1 was renamed from a to b and back. Then field 2 was renamed from x to b.
const there_and_back: [Str; 3] = [
  "bool a = 1; string x = 2;",
  "bool b = 1; /* @renamed-from a */ string x = 2;",
  "bool a = 1; /* @renamed-from b */ string b = 2; /* @renamed-from x */",
]

test "a field whose type changes doesn't go to another number that its name once had" {
  edited = each("bool b = 2;", "bool b;") + " /* @renamed-from x */"
  expect refusal_in_a(edited, there_and_back)
    .starts_with("b could be the field that shipped as 1 or as 2.")
  expect field_changes("{edited} reserved 1;", there_and_back)[0]
    == "A.b = 16: a car that knows it as 2 would misread its new type"
}

test "types can change after a field was renamed back and its other name was used again" {
  (a, b) = ("a = 1; /* @renamed-from b */", "b = 2; /* @renamed-from x */")
  expect field_changes("bool {a} bool {b}", there_and_back)
    == ["A.b = 16: a car that knows it as 2 would misread its new type", "A reserves 2: was x, b"]
  expect field_changes("int32 {a} string {b}", there_and_back)
    == ["A.a = 16: a car that knows it as 1 would misread its new type", "A reserves 1: was a, b"]
}

test "a rename that shipped without a mark has to be declared" {
  shipped: List<Str> = ["bool a = 1;", "bool b = 1; bool a = 2;"]
  expect refusal_in_a("bool b = 1; bool a = 2;", shipped)
    .starts_with("b and a have both shipped as 1.")
  expect field_changes("bool b = 1; /* @renamed-from a */ bool a = 2;", shipped) == []
}

test "a rename that can't be right is refused" {
  shipped: List<Str> = ["bool a = 1; bool old = 2;", "reserved 2;"]
  former = each("typo", "old")
  expect refusal_in_a("bool b; /* @renamed-from {former} */", shipped)
    == "b can't be renamed from {former}, which hasn't shipped or has been retired"
  expect refusal_in_a("bool b; /* @renamed-from a */ bool c; /* @renamed-from a */", shipped)
    .starts_with("c and b can't both be the field that shipped as 1.")
  expect refusal_in_a("bool b = 16; /* @renamed-from a */ reserved 1;", shipped)
    == "b is renamed, but its number 1 is reserved. Remove the reservation or the mark"
}

// Field 1 was renamed from a to b, and field 2 took its old name.
const reused_name: [Str; 2] = ["bool a = 1;", "bool b = 1; /* @renamed-from a */ string a = 2;"]

test "a field that keeps its earlier mark doesn't take the number of its old name's new field" {
  marks = "/* @renamed-from a @renamed-from b */"
  expect field_changes("string c = 1; {marks} string a = 2;", reused_name)
    == ["A.c = 16: a car that knows it as 1 would misread its new type", "A reserves 1: was a, b"]
  expect field_changes("bool c; {marks} string a;", reused_name)
    == ["A.c = 1: restored its shipped number", "A.a = 2: restored its shipped number"]
}

test "a mark that wasn't brought up to date is refused" {
  expect refusal_in_a("string c = 1; /* @renamed-from a */ string a = 2;", reused_name)
    .starts_with("c could be the field that shipped as any of [1, 2].")
  expect refusal_in_a("bool c; /* @renamed-from a */", [
    "bool a = 1;",
    "bool b = 1; /* @renamed-from a */",
  ]).starts_with("c is renamed, but 1 has also shipped as b.")
}

// Field 1 was renamed from a to b, and got 16 for its new type. Field 17 took its old name.
const retyped_and_reused: [Str; 2] = [
  "int32 a = 1;",
  "string b = 16; /* @renamed-from a */ string a = 17; reserved 1;",
]

test "a leftover mark is refused even if the number that it was written for has been retired" {
  edited = each(
    "string c = 16; /* @renamed-from a */ string a = 17;",
    "string c = 16; /* @renamed-from a */",
    "string b = 16; string c; /* @renamed-from a */ string a = 17;",
  )
  expect refusal_in_a("{edited} reserved 1;", retyped_and_reused)
    .starts_with("c could be the field that shipped as any of [16, 17].")
}

test "a deleted line that's brought back with its mark doesn't take another field's number" {
  shipped: List<Str> = [
    "bool a = 1;",
    "bool b = 1; /* @renamed-from a */",
    "bool a = 2; reserved 1;",
  ]
  expect refusal_in_a("bool b = 1; /* @renamed-from a */ bool a = 2;", shipped)
    .starts_with("b could be the field that shipped as any of [1, 2].")
}

test "a rename that's undone without a mark is refused" {
  reused = each("", "bool a = 2;")
  expect refusal_in_a("bool a = 1;", ["bool a = 1;", "bool b = 1; /* @renamed-from a */ {reused}"])
    == "a had 1 until it was renamed to b. "
      + "If this is that field, mark it @renamed-from b. If not, remove its number"
  expect field_changes("bool a = 1; /* @renamed-from b */", reused_name) == ["A reserves 2: was a"]
}

test "the second field of a name can be renamed, even if it has lost its number" {
  expect field_changes("bool b = 1; string c; /* @renamed-from a */", reused_name)
    == ["A.c = 2: restored its shipped number"]
}

test "a renamed field has to have its number if another field has had both its names" {
  shipped: List<Str> = [
    "bool a = 1; bool d = 2;",
    "bool a = 1; bool b = 2; /* @renamed-from d */",
    "bool d = 1; /* @renamed-from a */ bool c = 2; /* @renamed-from b */",
  ]
  rest = "/* @renamed-from d */ bool a = 2; /* @renamed-from c */"
  expect field_changes("bool c = 1; {rest}", shipped) == []
  expect refusal_in_a("bool c; {rest}", shipped).starts_with("c has shipped as each of [1, 2].")
}
