// Without aliases, a value is treated just as a frequent field of one type is, however tangled its
// history. This writes the same lines as an enum and as a message, and compares the two runs.
import ./definitions { Source }
import ./runs { source_file }
import ./update

type Name = a | b | c | d
type Number = Int where 1 <= it <= 4
type Marks = List<Name> where it.size <= 2
data Line { name: Name, number: Number?, marks: Marks }

data Version { lines: List<Line>, reserved: Number? }
type Versions = List<Version> where it.size <= 4

// Leaves out a line whose name is taken. In a release, it also has to have a number of its own.
fn Version.source(self, is_enum: Bool, is_release: Bool) -> Source {
  var text = if is_enum { "enum T \{ zero = 0;\n" } else { "message T \{\n" }
  var written = List<Line>()
  for line in @lines {
    has_own_number = line.number is not none and written.all(other => other.number != line.number)
    if written.any(other => other.name == line.name) or (is_release and not has_own_number) {
      continue
    }

    written.push(line)
    number = if line.number is some(each) { " = {each}" } else { "" }
    marks = line.marks.map(name => " @renamed-from {name.name}").join("")
    declaration = "{line.name.name}{number}; //{marks}"
    text.add(if is_enum { "{declaration}\n" } else { "int32 {declaration} @frequent\n" })
  }

  if @reserved is some(number) { text.add("reserved {number};\n") }
  source_file(text + "}")
}

// Returns the report or the refusal.
fn answer(edited: Version, shipped: [Version], is_enum: Bool, fix_of: Size? = none) -> Text {
  releases = shipped.map(each => definitions.parse_all([each.source(is_enum, is_release: true)]))
  outcomes = update.run([edited.source(is_enum, is_release: false)], releases, fix_of) catch e {
    return "{e}"
  }

  outcomes[0].report.join("\n")
}

test "values get the reports and refusals that fields do" (
  shipped: Versions,
  edits: List<Version>,
) {
  for edited in shipped + edits {
    expect answer(edited, shipped, is_enum: true)
      == answer(edited, shipped, is_enum: false).replace("field", "value")
  }
}

test "a fix treats values as it does fields, and gets only reservations that its base has" (
  shipped: Versions,
  edits: List<Version>,
) {
  for at, base in shipped {
    for edited in shipped + edits {
      as_fields = answer(edited, shipped, is_enum: false, fix_of: at)
      expect answer(edited, shipped, is_enum: true, fix_of: at)
        == as_fields.replace("the field and its type", "the value").replace("field", "value")
      for line in as_fields.lines() {
        if line.cut_text("T reserves ").1 is some(rest) {
          expect base.reserved is some(number) and rest == "{number}: reserved in a release"
        }
      }
    }
  }
}

test "a release's own file passes as a fix, however tangled the others are" (
  shipped: Versions,
  is_enum: Bool,
) {
  sources = shipped.map(each => each.source(is_enum, is_release: true))
  releases = sources.map(source => definitions.parse_all([source]))
  for at, base in shipped {
    // A release that reserves a number that it uses isn't valid by itself.
    if base.reserved is not none and base.lines.any(line => line.number == base.reserved) {
      continue
    }

    expect update.run([sources[at]], releases, at)
      == [update.Outcome { bytes: sources[at].bytes, report: [] }]
  }
}
