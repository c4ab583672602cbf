// A fix writes each field or value under a name from any release. Its number is its position plus
// one in every release, so the test knows whose it is.
import ./definitions { Source }
import ./runs { source_file }
import ./update

type Release = Int where 0 <= it <= 4

// `last` is the last release that has it, unless that comes before its `first`. `named_as_in` is
// the release whose name for it the fix writes.
data Life {
  first: Release,
  last: Release,
  is_renamed: [Bool; 5],
  named_as_in: Release,
  is_written: Bool,
}

fn Life.end(self) -> Int {
  if @last < @first { 4 } else { @last }
}

fn Life.is_in(self, release: Int) -> Bool { @first <= release <= @end() }

fn Life.name(self, number: Int, release: Int) -> Text {
  "n{number}_{@is_renamed[@first + 1..release + 1].count(is_renamed => is_renamed)}"
}

fn source_of(lines: [Text], is_enum: Bool) -> List<Source> {
  start = if is_enum { "enum T \{ zero = 0;" } else { "message T \{" }
  body = lines.map(line => if is_enum or line.starts_with("res") { line } else { "bool {line}" })
  [source_file("{start}\n{body.join("\n")}\n}")]
}

fn Life.line(self, number: Int, release: Int) -> Text? {
  if release < @first { return none }
  if release > @end() { return "reserved {number};" }
  line = "{@name(number, release)} = {number};"
  if release == @first or not @is_renamed[release] { return line }
  "{line} // @renamed-from {@name(number, release - 1)}"
}

test "a fix's field has its number under any name that it has there or later" (
  lives: [Life; 3],
  base: Release,
  is_enum: Bool,
) {
  releases = List.filled_by(5, release => {
    lines = [1, 2, 3].filter_map(number => lives[number - 1].line(number, release))
    definitions.parse_all(source_of(lines, is_enum))
  })

  var edited = List<Text>(), expected = List<Text>(), is_refused = false
  var fresh = if is_enum { 4 } else { 16 }
  for at, life in lives {
    number = at + 1
    if life.end() < base {
      edited.push("reserved {number};")
      expected.push("reserved {number};")
      continue
    }

    name = life.name(number, life.named_as_in.clamp(max(life.first, base), life.end()))
    is_reserved = life.end() < 4
    if is_reserved and not life.is_in(base) {
      edited.push("{name};")
      expected.push("{name} = {fresh};")
      fresh += 1
      continue
    }

    edited.push(if life.is_written { "{name} = {number};" } else { "{name};" })
    expected.push("{name} = {number};")

    // A name between the base's and the last one needs a mark while the number is in use
    // (NOTES.md).
    if life.is_in(base)
        and not is_reserved
        and name != life.name(number, base)
        and name != life.name(number, 4) {
      is_refused = true
    }
  }

  outcomes = update.run(source_of(edited, is_enum), releases, base) catch _ {
    expect is_refused
    return
  }

  expect not is_refused
  expect outcomes[0].bytes.utf8_lossy() == source_of(expected, is_enum)[0].bytes.utf8_lossy()
}
