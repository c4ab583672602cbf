// Whole runs on one enum, E. A ~ in its body stands for `@renamed-from`, as in `B; ~A`.
import ./runs { value_changes }

test "a shipped value gets its number back, whatever is written on it" {
  number = each("0", "-2147483648", "19000", "2147483647")
  expect value_changes("A{each("", " = 5", " = -5")};", ["A = {number};"])
    == ["E.A = {number}: restored its shipped number"]
}

test "a new value can't have a number from any release" {
  expect value_changes("Z = 0; C = 1; D = 2; F = 5;", ["Z = 0; A = 1;", "Z = 0; reserved 2 to 3;"])
    == [
      "E.C = 4: new value, and 1 has shipped as A",
      "E.D = 6: new value",
      "E reserves 1: was A",
      "E reserves 2 to 3: reserved in a release",
    ]
}

test "a value doesn't get a number back that's reserved" {
  expect value_changes("Z = 0; A = 1; reserved 1;", ["Z = 0; A = 1;"])
    == ["E.A = 2: its shipped number 1 is reserved here"]
  expect value_changes("Z = 0; A;", ["Z = 0; A = 1;", "reserved 1;"])
    == ["E.A = 2: a release has reserved 1", "E reserves 1: reserved in a release"]
}

test "in an enum, max is the greatest int32" {
  expect value_changes("", ["reserved -9 to -1, 5 to 536870911, 600000000 to max;"]) == [
    "E reserves -9 to -1: reserved in a release",
    "E reserves 5 to 536870911: reserved in a release",
    "E reserves 600000000 to max: reserved in a release",
  ]
  expect value_changes("A; reserved 0 to max;") == ["refused: there's no number left for A"]
}

test "a declared rename keeps a value's number, and leaves its old name to a new value" {
  expect value_changes("B; ~A A = 1;", ["A = 1;"])
    == ["E.B = 1: restored its shipped number", "E.A = 2: new value, and 1 has shipped as A"]
  expect value_changes("B = 1;", ["A = 1;", "B = 1; ~A"]) == []
  expect value_changes("Z = 0; B = 1;", ["A = 1;"])
    == ["E.B = 2: new value, and 1 has shipped as A", "E reserves 1: was A"]
}

test "a shipped 0 is only retired by hand" {
  edited = each("", "A = 1;", "Y = 0; A = 1;")
  expect value_changes(edited, ["Z = 0; A = 1;"])[0].starts_with("refused: E would retire 0 (Z),")
  expect value_changes("Y; ~Z", ["Z = 0;"]) == ["E.Y = 0: restored its shipped number"]
  expect value_changes("Y = 0; reserved 0;", ["Z = 0;"])
    == ["E.Y = 1: new value, and 0 has shipped as Z"]
  expect value_changes("", ["Z = 0;", "reserved 0;"]) == ["E reserves 0: reserved in a release"]
}

test "a release's values have to be numbered" {
  expect value_changes("A = 0;", ["A = 0; B;"])
    == ["refused: B has no valid number, so this file can't have shipped"]
}

test "what's refused for a field is refused for a value" {
  expect value_changes("B; ~X", ["A = 1;"])
    == ["refused: B can't be renamed from X, which hasn't shipped or has been retired"]
  expect value_changes("B; ~A C; ~A", ["A = 1;"])[0]
    .starts_with("refused: C and B can't both be the value that shipped as 1.")
  expect value_changes("B = 0;", ["A = 0;", "B = 0;"]) == [
    "refused: B and A have both shipped as 0. "
      + "If they're one value, mark it @renamed-from A. If not, remove its number",
  ]
  expect value_changes("B = 0; ~A", ["A = 0;", "B = 0;"]) == []
}

const alias = "option allow_alias = true;"

test "each alias keeps the number, which is reserved once they've all gone" {
  shipped: List<Str> = ["A = 1; B = 1;", "B = 1; C = 1;", "C = 1; D = 1;"]
  name = each("A", "B", "C", "D")
  expect value_changes("{name} = 2;", shipped) == ["E.{name} = 1: restored its shipped number"]
  expect value_changes("{alias} A = 1; D;", shipped) == ["E.D = 1: restored its shipped number"]
  expect value_changes("", shipped) == ["E reserves 1: was A, B, C, D"]
}

test "two aliases can't keep one number without the option" {
  edited = each("A = 1; B = 1;", "A = 1; B = 2;", "option allow_alias = false; A; B;")
  expect value_changes(edited, ["A = 1; B = 1;"]) == [
    "refused: B and A are aliases, so both would keep 1. "
      + "Add `option allow_alias = true;` to E, or delete one of them",
  ]
}

test "names that only shipped apart aren't aliases, until a mark connects them" {
  shipped: List<Str> = ["A = 1; B = 1;", "C = 1; D = 1;"]
  expect value_changes("{alias} A = 1; C = 1;", shipped)[0]
    .starts_with("refused: A and C have both shipped as 1.")
  expect value_changes("{alias} B = 1; C = 1; ~A D = 1;", shipped) == []
}

test "an alias is renamed by itself" {
  shipped: List<Str> = ["A = 1; B = 1;"]
  expect value_changes("{alias} C; ~A B = 1;", shipped) == ["E.C = 1: restored its shipped number"]
  expect value_changes("{alias} C = 1; ~A D = 1; ~B", shipped) == []
  expect value_changes("{alias} B = 1; ~A A = 1; ~B", shipped) == []
  expect value_changes("{alias} C = 1; ~A D = 1; ~A", shipped)[0]
    .starts_with("refused: D and C can't both be the value that shipped as 1.")
  expect value_changes("{alias} C = 1; B;", shipped + ["C = 1; ~A"])
    == ["E.B = 1: restored its shipped number"]
}

test "a new value with a renamed alias's old name doesn't get its number" {
  shipped: List<Str> = ["Z = 0; A = 1; B = 1;"]
  expect value_changes("{alias} Z = 0; A; B = 1; C = 1; ~A", shipped) == ["E.A = 2: new value"]
  expect value_changes("{alias} Z = 0; A; B = 1; C = 1;", shipped + ["B = 1; C = 1; ~A"])
    == ["E.A = 2: 1 has shipped as C"]
}

test "an old name that has shipped beside a later one is its alias" {
  beside = each("B = 1; ~A A = 1;", "C = 1; ~B A = 1;")
  shipped: List<Str> = ["A = 1;", "B = 1; ~A", beside]
  expect value_changes("A;", shipped) == ["E.A = 1: restored its shipped number"]
  expect value_changes("{alias} {beside.replace(" = 1", "")}", shipped).map(line => line.cut(' ').1)
    == ["= 1: restored its shipped number", "= 1: restored its shipped number"]
}

test "so is one that came back as an alias once the renamed value had gone" {
  shipped: List<Str> = ["A = 1;", "B = 1; ~A D = 1;", "A = 1; D = 1;"]
  expect value_changes("{alias} A = 7; D = 1;", shipped) == ["E.A = 1: restored its shipped number"]
}

test "an old name that has a number of its own doesn't return to its aliases" {
  expect value_changes("{alias} A = 1; D = 1;", ["A = 1; D = 1;", "B = 1; ~A D = 1; A = 2;"])
    == ["E.A = 2: restored its shipped number"]
}

test "an alias isn't renumbered just because a release has reserved its number" {
  expect value_changes("A = 1;", ["A = 1; B = 1;", "reserved 1;"])[0]
    .starts_with("refused: A has shipped as 1, but a release has reserved 1.")
}

test "one alias is enough to keep 0" {
  expect value_changes("B = 0;", ["A = 0; B = 0;"]) == []
  expect value_changes("", ["A = 0; B = 0;"])[0].starts_with("refused: E would retire 0 (A, B),")
}

test "a new value shares a number that another is written with and keeps" {
  edited = each("A = 1; B = 1;", "B = 1; A = 1;", "A = 1; B = 7; C = 7;", "B = 1; ~A A = 1;")
  expect value_changes("{alias} {edited}", ["A = 1;"]) == []
  expect value_changes(edited, ["A = 1;"])[0].contains(": new value")
}

test "a new value doesn't share a number that's only restored, or that nobody keeps" {
  expect value_changes("{alias} A{each("", " = 2")}; B = 1;", ["A = 1;"])
    == ["E.A = 1: restored its shipped number", "E.B = 2: new value, and 1 has shipped as A"]
  expect value_changes("{alias} B = 1; C = 1;", ["A = 1;"]) == [
    "E.B = 0: new value, and 1 has shipped as A",
    "E.C = 2: new value, and 1 has shipped as A",
    "E reserves 1: was A",
  ]
  expect value_changes("{alias} B = 1; C = 1; reserved 1;")
    == ["E.B = 0: new value", "E.C = 2: new value"]
}

test "a shipped value doesn't become another's alias" {
  expect value_changes("{alias} A = 1; B = 1;", ["A = 1; B = 2;"])
    == ["E.B = 2: restored its shipped number"]
}
