// Whole runs on an enum whose values share numbers.
import server/scenarios
import ./commands { expect_run, proto3, reported }
import ./runs { value_changes }

const alias = "option allow_alias = true;"

test "each alias keeps the number, which is reserved once they've all gone" {
  shipped: List<Str> = ["A = 1; B = 1;", "B = 1; C = 1;", "C = 1; D = 1;"]
  name = each("A", "B", "C", "D")
  expect value_changes("{name} = 2;", shipped) == ["E.{name} = 1: restored its shipped number"]
  expect value_changes("{alias} A = 1; D;", shipped) == ["E.D = 1: restored its shipped number"]
  expect value_changes("", shipped) == ["E reserves 1: was A, B, C, D"]
}

test "two aliases can't keep one number without the option" {
  edited = each("A = 1; B = 1;", "A = 1; B = 2;", "option allow_alias = false; A; B;")
  expect value_changes(edited, ["A = 1; B = 1;"]) == [
    "refused: B and A are aliases, so both would keep 1. "
      + "Add `option allow_alias = true;` to E, or delete one of them",
  ]
}

test "names that only shipped apart aren't aliases, until a mark connects them" {
  shipped: List<Str> = ["A = 1; B = 1;", "C = 1; D = 1;"]
  expect value_changes("{alias} A = 1; C = 1;", shipped)[0]
    .starts_with("refused: A and C have both shipped as 1.")
  expect value_changes("{alias} B = 1; C = 1; ~A D = 1;", shipped) == []
}

test "an alias is renamed by itself" {
  shipped: List<Str> = ["A = 1; B = 1;"]
  expect value_changes("{alias} C; ~A B = 1;", shipped) == ["E.C = 1: restored its shipped number"]
  expect value_changes("{alias} C = 1; ~A D = 1; ~B", shipped) == []
  expect value_changes("{alias} B = 1; ~A A = 1; ~B", shipped) == []
  expect value_changes("{alias} C = 1; ~A D = 1; ~A", shipped)[0]
    .starts_with("refused: D and C can't both be the value that shipped as 1.")
  expect value_changes("{alias} C = 1; B;", shipped + ["C = 1; ~A"])
    == ["E.B = 1: restored its shipped number"]
}

test "a new value with a renamed alias's old name doesn't get its number" {
  shipped: List<Str> = ["Z = 0; A = 1; B = 1;"]
  expect value_changes("{alias} Z = 0; A; B = 1; C = 1; ~A", shipped) == ["E.A = 2: new value"]
  expect value_changes("{alias} Z = 0; A; B = 1; C = 1;", shipped + ["B = 1; C = 1; ~A"])
    == ["E.A = 2: 1 has shipped as C"]
}

test "an old name that has shipped beside a later one is its alias" {
  beside = each("B = 1; ~A A = 1;", "C = 1; ~B A = 1;")
  shipped: List<Str> = ["A = 1;", "B = 1; ~A", beside]
  expect value_changes("A;", shipped) == ["E.A = 1: restored its shipped number"]
  expect value_changes("{alias} {beside.replace(" = 1", "")}", shipped).map(line => line.cut(' ').1)
    == ["= 1: restored its shipped number", "= 1: restored its shipped number"]
}

test "an old name that came back as an alias once the renamed value had gone keeps the number" {
  shipped: List<Str> = ["A = 1;", "B = 1; ~A D = 1;", "A = 1; D = 1;"]
  expect value_changes("{alias} A = 7; D = 1;", shipped) == ["E.A = 1: restored its shipped number"]
}

test "an old name that has a number of its own doesn't return to its aliases" {
  expect value_changes("{alias} A = 1; D = 1;", ["A = 1; D = 1;", "B = 1; ~A D = 1; A = 2;"])
    == ["E.A = 2: restored its shipped number"]
}

test "an alias isn't renumbered just because a release has reserved its number" {
  expect value_changes("A = 1;", ["A = 1; B = 1;", "reserved 1;"])[0]
    .starts_with("refused: A has shipped as 1, but a release has reserved 1.")
}

test "one alias is enough to keep 0" {
  expect value_changes("B = 0;", ["A = 0; B = 0;"]) == []
  expect value_changes("", ["A = 0; B = 0;"])[0].starts_with("refused: E would retire 0 (A, B),")
}

test "a new value shares a number that another is written with and keeps" {
  edited = each("A = 1; B = 1;", "B = 1; A = 1;", "A = 1; B = 7; C = 7;", "B = 1; ~A A = 1;")
  expect value_changes("{alias} {edited}", ["A = 1;"]) == []
  expect value_changes(edited, ["A = 1;"])[0].contains(": new value")
}

test "a new value doesn't share a number that's only restored, or that nobody keeps" {
  expect value_changes("{alias} A{each("", " = 2")}; B = 1;", ["A = 1;"])
    == ["E.A = 1: restored its shipped number", "E.B = 2: new value, and 1 has shipped as A"]
  expect value_changes("{alias} B = 1; C = 1;", ["A = 1;"]) == [
    "E.B = 0: new value, and 1 has shipped as A",
    "E.C = 2: new value, and 1 has shipped as A",
    "E reserves 1: was A",
  ]
  expect value_changes("{alias} B = 1; C = 1; reserved 1;")
    == ["E.B = 0: new value", "E.C = 2: new value"]
}

test "a shipped value doesn't become another's alias" {
  expect value_changes("{alias} A = 1; B = 1;", ["A = 1; B = 2;"])
    == ["E.B = 2: restored its shipped number"]
}

test "aliases are kept, added and retired" with scenarios {
  start = `enum Gear {|  option allow_alias = true;|  PARK = 0;|`
  expect_run(
    [proto3(start + `  REVERSE = 1;|  DRIVE = 2;|  FORWARD = 2;|  CRAWL = 3;|  LOW = 3;|}`)],
    proto3(start + `  STOP = 0;|  NEUTRAL = 1;|  REVERSE = 5;|  FORWARD = 2;|}`),
    reported([
      "6: Gear.NEUTRAL = 4: new value, and 1 has shipped as REVERSE",
      "7: Gear.REVERSE = 1: restored its shipped number",
      "2: Gear reserves 3: was CRAWL, LOW",
    ]),
    proto3(
      start
        + `  STOP = 0;|  NEUTRAL = 4;|  REVERSE = 1;|  FORWARD = 2;|`
        + `  reserved 3;  // was CRAWL, LOW|}`
    ),
  )
}
