// Whole runs of a fix with *backported* fields or values, which it takes from a later release. In
// the model that comes first, each has its position plus one as its number in every release, so the
// test knows whose it is.
import ./definitions { Source }
import ./runs { fixed_fields, fixed_values, source_file }
import ./update

type Release = Int where 0 <= it <= 4

// `last` is the last release that has it, unless that comes before its `first`. `named_as_in` is
// the release whose name for it the fix writes.
data Life {
  first: Release,
  last: Release,
  is_renamed: [Bool; 5],
  named_as_in: Release,
  is_written: Bool,
}

fn Life.end(self) -> Int {
  if @last < @first { 4 } else { @last }
}

fn Life.is_in(self, release: Int) -> Bool { @first <= release <= @end() }

fn Life.name(self, number: Int, release: Int) -> Text {
  "n{number}_{@is_renamed[@first + 1..release + 1].count(is_renamed => is_renamed)}"
}

fn source_of(lines: [Text], is_enum: Bool) -> List<Source> {
  start = if is_enum { "enum T \{ zero = 0;" } else { "message T \{" }
  body = lines.map(line => if is_enum or line.starts_with("res") { line } else { "bool {line}" })
  [source_file("{start}\n{body.join("\n")}\n}")]
}

fn Life.line(self, number: Int, release: Int) -> Text? {
  if release < @first { return none }
  if release > @end() { return "reserved {number};" }
  line = "{@name(number, release)} = {number};"
  if release == @first or not @is_renamed[release] { return line }
  "{line} // @renamed-from {@name(number, release - 1)}"
}

test "a fix's field has its number under any name that it has there or later" (
  lives: [Life; 3],
  base: Release,
  is_enum: Bool,
) {
  releases = List.filled_by(5, release => {
    lines = [1, 2, 3].filter_map(number => lives[number - 1].line(number, release))
    definitions.parse_all(source_of(lines, is_enum))
  })

  var edited = List<Text>(), expected = List<Text>(), is_refused = false
  var fresh = if is_enum { 4 } else { 16 }
  for at, life in lives {
    number = at + 1
    if life.end() < base {
      edited.push("reserved {number};")
      expected.push("reserved {number};")
      continue
    }

    name = life.name(number, life.named_as_in.clamp(max(life.first, base), life.end()))
    is_reserved = life.end() < 4
    if is_reserved and not life.is_in(base) {
      edited.push("{name};")
      expected.push("{name} = {fresh};")
      fresh += 1
      continue
    }

    edited.push(if life.is_written { "{name} = {number};" } else { "{name};" })
    expected.push("{name} = {number};")

    // A name between the base's and the last one needs a mark while the number is in use
    // (NOTES.md).
    if life.is_in(base)
        and not is_reserved
        and name != life.name(number, base)
        and name != life.name(number, 4) {
      is_refused = true
    }
  }

  outcomes = update.run(source_of(edited, is_enum), releases, base) catch _ {
    expect is_refused
    return
  }

  expect not is_refused
  expect outcomes[0].bytes.utf8_lossy() == source_of(expected, is_enum)[0].bytes.utf8_lossy()
}

test "a fix's field that's taken from a later release has its number, if it can" {
  expect fixed_fields("bool a;", ["", "bool a = 5;"]) == ["A.a = 5: restored its shipped number"]
  expect fixed_fields("string a;", ["", "required bool a = 5;"])
    == ["A.a = 16: a car that knows it as 5 would misread its new type"]
  expect fixed_fields("bool a;", ["", "bool a = 5;", "reserved 5;"])
    == ["A.a = 16: a release has reserved 5"]
}

const renamed_later: [Str; 3] = ["", "bool a = 5;", "bool b = 5; /* @renamed-from a */"]

test "a field from a later release has its number though a still later one renamed it" {
  expect fixed_fields("bool a;", renamed_later) == ["A.a = 5: restored its shipped number"]
  expect fixed_fields("bool a = 5;", renamed_later) == []
}

test "a backported field gets a fresh number if the fix or its base has it under another name" {
  expect fixed_fields(each("bool a; bool b = 5;", "bool b = 5; bool a;"), renamed_later)
    == ["A.a = 16: 5 has shipped as b"]
  expect fixed_fields("bool a; bool c = 5; /* @renamed-from b */", renamed_later)
    == ["A.a = 16: new field"]
  expect fixed_fields("bool a; reserved 5;", renamed_later.reversed())
    == ["A.a = 16: 5 has shipped as b"]
  expect fixed_fields("bool a; {each("string z = 1;", "reserved 1;")}", [
    "string z = 1;",
    "bool a = 5; /* @renamed-from z */ reserved 1;",
    renamed_later[2],
  ]) == ["A.a = 16: 5 has shipped as b"]
}

test "a backported field that was renamed later gets a fresh number if its own is in any doubt" {
  for (last, why) in [
    ("bool b = 5; string a = 6;", "a car that knows it as 6 would misread its new type"),
    ("reserved 5;", "a release has reserved 5"),
    ("bool c = 5;", "5 has shipped as b"),
  ] {
    var shipped = copy renamed_later[..]
    shipped.push(last)
    expect fixed_fields("bool a;", shipped) == ["A.a = 16: {why}"]
  }

  expect fixed_fields(each("bool a; reserved 5;", "string a;"), renamed_later)
    == ["A.a = 16: 5 has shipped as b"]
}

test "a field of the base may have the name that another field was later renamed to" {
  expect fixed_fields("bool b = 1; bool a;", [
    "bool b = 1;",
    "bool z = 1; /* @renamed-from b */ bool a = 5;",
    "bool z = 1; bool b = 5; /* @renamed-from a */",
  ]) == ["A.a = 5: restored its shipped number"]
}

test "a backported value has its number beside its aliases, though it was renamed later" {
  shipped = ["", "V = 5;", "W = 5; /* @renamed-from V */ X = 5;"]
  expect fixed_values("V;{each("", " X = 5;")}", shipped)
    == ["E.V = 5: restored its shipped number"]
  expect fixed_values("V; W = 5;", shipped) == ["E.V = 1: 5 has shipped as W"]
}
