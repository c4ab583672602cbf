// Tries lines from earlier releases, in a message whose few names are used again and again. The
// past is written without the program, and a field is known by its number.
import ./definitions { Source, Tree }
import ./runs { source_file }
import ./update

type Name = a | b | c

// A step that doesn't fit the present fields is left out.
type Step = add(Name) | delete(Name) | rename(Name, to: Name, is_retyped: Bool) | retype(Name)

data Field { name: Text, number: Int, kind: Text = "bool", mark: Text? = none }
data Version { fields: List<Field>, reserved: List<Int> = [] }

// The oldest version comes first.
type Past { versions: List<Version>, releases: List<Tree> }

fn Version.source(self) -> List<Source> {
  lines = @fields.map(field => {
    mark = if field.mark is some(former) { " // @renamed-from {former}" } else { "" }
    "{field.kind} {field.name} = {field.number};{mark}\n"
  }) + @reserved.map(number => "reserved {number};\n")

  [source_file("message A \{\n{lines.join("")}}")]
}

fn Version.position_of(self, name: Str) -> Size? { @fields.find_where(field => field.name == name) }
fn Version.next_number(self) -> Int { @fields.size + @reserved.size + 1 }

fn Field.retype(edit self) {
  @kind = if @kind == "bool" { "string" } else { "bool" }
}

fn Version.retype(edit self, at: Size) {
  number = @next_number()
  @reserved.push(@fields[at].number)
  @fields[at].number = number
  @fields[at].retype()
}

fn Version.apply(edit self, step: Step) {
  match step {
    :add(name) => if @position_of(name.name) is none {
      @fields.push(Field { name: name.name, number: @next_number() })
    }
    :delete(name) => @reserved.push(@fields.remove(@position_of(name.name) else return).number)
    :rename(name, to, is_retyped) => {
      at = @position_of(name.name) else return
      if @position_of(to.name) is not none { return }
      @fields[at] = Field { ..@fields[at], name: to.name, mark: name.name }
      if is_retyped { @retype(at) }
    }
    :retype(name) => @retype(@position_of(name.name) else return)
  }
}

// Each step ships by itself.
fn Past.new(steps: [Step]) -> Past {
  var version = Version { fields: [Field { name: "a", number: 1 }] }
  var versions: List<Version> = [version]
  for step in steps {
    version.apply(step)
    versions.push_unique(version)
  }

  Past { versions, releases: versions.map(each => definitions.parse_all(each.source())) }
}

fn Past.latest(self) -> Version { @versions[@versions.size - 1] }

// Returns the number that each field gets, or none if the edit is refused. It also checks that a
// second run changes nothing.
fn Past.numbers_for(self, edited: Version, fix_of: Size? = none) -> List<Int>? {
  outcomes = update.run(edited.source(), @releases, fix_of) catch _ { return none }
  saved = source_file(outcomes[0].bytes)
  expect update.run([saved], @releases, fix_of)[0].bytes == saved.bytes
  text = saved.bytes.utf8_lossy()
  text.lines().filter_map(line => (try line.cut(';').0.cut_text(" = ").1).to_int())
}

type Steps = List<Step> where it.size <= 16

test "a marked line that's renamed, copied or brought back takes no other field's number" (
  steps: Steps,
  replaces_its_field: Bool,
) {
  past = Past(steps)
  for line in Set.of(past.versions.flat_map(version => version.fields)) {
    if line.mark is none { continue }
    for name in [line.name[..], "z"] {
      var edited = past.latest()
      if replaces_its_field { edited.fields.retain(field => field.number != line.number) }
      if edited.position_of(name) is not none { continue }
      others = edited.fields.map(field => field.number)
      edited.fields.push(Field { ..line, name })

      numbers = past.numbers_for(edited) else continue
      expect numbers[..others.size] == others
      given = numbers[others.size]
      expect given == line.number or given >= past.latest().next_number()
    }
  }
}

test "going back to any release's file is refused, or moves only the numbers that were retired" (
  steps: Steps,
  removes_retired_numbers: Bool,
) {
  past = Past(steps)
  for version in past.versions {
    var edited = copy version
    for edit field in edited.fields {
      if removes_retired_numbers and past.latest().reserved.has(field.number) { field.number = 0 }
    }

    numbers = past.numbers_for(edited) else {
      expect version != past.latest()
      continue
    }

    for at, field in version.fields {
      expect numbers[at] == field.number or past.latest().reserved.has(field.number)
    }
  }
}

type Change = nothing | retyped | deleted

test "whatever names the fields have had, just those whose types change get fresh numbers" (
  steps: Steps,
) {
  check_changes_of_type(Past(steps))
}

test "just the retyped fields get fresh numbers if two have had one name with one mark" {
  check_changes_of_type(Past([
    :rename(:a, :b, true),
    :rename(:b, :c, false),
    :add(:b),
    :rename(:c, :a, false),
    :rename(:b, :c, false),
  ]))
}

fn check_changes_of_type(past: Past) {
  latest = past.latest()
  for code in 0..Change.all.size.pow(latest.fields.size) {
    var edited = Version { ..latest, fields: [] }
    var expected = List<Int>()
    var fresh = max(16, latest.next_number())
    for at, field in latest.fields {
      change = Change.all[code / Change.all.size.pow(at) % Change.all.size]
      if change == :deleted { continue }
      edited.fields.push(field)
      expected.push(if change == :retyped { fresh } else { field.number })
      if change == :retyped {
        edited.fields[edited.fields.size - 1].retype()
        fresh += 1
      }
    }

    numbers = past.numbers_for(edited) else {
      // A field that takes a deleted one's type may read just like it.
      expect edited.fields.size < latest.fields.size
      continue
    }

    expect numbers == expected
  }
}

type FixChange = nothing | unnumbered | mistyped | renamed | retyped | deleted

test "a fix of any release keeps that release's numbers, or is refused if it would retire one" (
  steps: Steps,
  changes: [FixChange; 3],
  reserves_by_hand: Bool,
) {
  past = Past(steps)
  for at, base in past.versions {
    var edited = Version { ..base, fields: [Field { name: "added", number: 1 }] }
    var expected: List<Int?> = [max(16, past.latest().next_number())]
    for index, field in base.fields {
      var line = copy field
      match changes[index] {
        :nothing | :deleted => {}
        :unnumbered => line.number = 0
        :mistyped => line.number = 99
        :renamed => line = Field { ..field, name: "new_{field.name}", mark: field.name }
        :retyped => line.kind = "float"
      }

      is_retired = changes[index] is :retyped | :deleted
      if is_retired and reserves_by_hand { edited.reserved.push(field.number) }
      if changes[index] is :deleted { continue }
      edited.fields.push(line)
      expected.push(if is_retired { none } else { field.number })
    }

    retires = changes[..base.fields.size].any(change => change is :retyped | :deleted)
    numbers = past.numbers_for(edited, fix_of: at)
    expect (numbers is none) == (retires and not reserves_by_hand)
    for index, number in numbers else [] {
      expect number == expected[index]
        or (expected[index] is none and number >= past.latest().next_number())
    }
  }
}
