// A model of a project whose messages, enums and package are renamed, moved, deleted and brought
// back over several releases. It knows each type by an id, and shares no code with the program.
// No edit may be refused, unless it writes a field's retired number on it again.
import ./definitions { Source, Tree }
import ./runs { source_file }
import ./update

// The first four are messages, and the rest are enums.
type Id = Int where 0 <= it <= 5
type MessageId = Int where 0 <= it <= 3
type Suffix = x | y | z
type Package = p | q | r
type Name = a | b | c
type Shape = single | repeated | map_by_int32 | map_by_int64
type Value = int32 | int64 | named(Id)
type Written = Int where 14 <= it <= 20

type Step =
  | rename(Id, Suffix)
  | move(Id, parent: MessageId?)
  | change_file(Id)
  | delete(Id)
  | bring_back
  | rename_package(Package, is_marked_in_both_files: Bool)
  | remove_type_marks
  | remove_package_marks
  | put_field(MessageId, Field)
  | delete_field(MessageId, Name)
  | mistype(MessageId, Written)
  | lose_numbers
  | run

data Field { name: Name, shape: Shape = :single, value: Value = :int64 }
data Numbered { field: Field, number: Int? = none }

data Declared {
  suffix: Suffix = :x,
  parent: Id? = none,
  is_in_first_file: Bool = true,
  is_deleted: Bool = false,
  shipped_marks: List<Text> = [],
  fields: List<Numbered> = [],
  reserved: List<Int> = [],
}

data Shipped { id: Id, full_name: Text, declared: Declared }

type Project {
  types: List<Declared>,
  package: Text,
  shipped_package: Text,
  shipped_package_marks: List<Text> = [],
  is_marked_in_both_files: Bool = true,
  releases: List<Tree> = [],
  shipped: List<Shipped> = [],
}

// Another package has the same names with other numbers, and has to be left alone.
const bystander = `package other; message T0x { bool a = 17; message T1x { bool b = 16; } }`

fn Project.new(package: Package?) -> Project {
  name = package?.name else ""
  var types = List.filled(6, Declared {})
  types[1].parent = 0
  types[4].parent = 1
  types[3].is_in_first_file = false
  for id in 0..4 {
    types[id].fields = [
      Numbered { field: Field { name: :a, shape: Shape.all[id] } },
      Numbered { field: Field { name: :b, shape: Shape.all[id], value: :named(id + 1) } },
    ]
  }

  // An enum's values are held as fields, and are written without their types.
  for id in 4..6 {
    types[id].fields = [
      Numbered { field: Field { name: :a }, number: id },
      Numbered { field: Field { name: :b }, number: -id },
    ]
  }

  Project { types, package: name, shipped_package: name }
}

// Returns the type and those that it's nested in, outermost first.
fn Project.path_to(self, id: Id) -> List<Id> {
  var path = if @types[id].parent is some(parent) { @path_to(parent) } else { List<Id>() }
  path.push(id)
  path
}

fn Project.has(self, id: Id) -> Bool { @path_to(id).all(each => not @types[each].is_deleted) }
fn Project.name(self, id: Id) -> Text { "T{id}{@types[id].suffix.name}" }
fn Project.dotted_name(self, id: Id) -> Text { @path_to(id).map(each => @name(each)).join(".") }

fn Project.full_name(self, id: Id) -> Text {
  if @package.is_empty() { ".{@dotted_name(id)}" } else { ".{@package}.{@dotted_name(id)}" }
}

fn Project.marks(self, id: Id) -> List<Text> {
  var marks = copy @types[id].shipped_marks
  last = @shipped.last_where(each => each.id == id) else return marks
  if last.declared.parent != @types[id].parent {
    marks.push(last.full_name)
  } else if last.declared.suffix != @types[id].suffix {
    marks.push("T{id}{last.declared.suffix.name}")
  }

  marks
}

fn Project.package_marks(self) -> List<Text> {
  var marks = copy @shipped_package_marks
  if @package != @shipped_package { marks.push("\"{@shipped_package}\"") }
  marks
}

fn comment(marks: [Text]) -> Text { "//{marks.map(name => " @renamed-from {name}").join("")}" }

// Each of the three fields spells a type's name in another way.
fn Project.type_text(self, owner: Id, field: Field) -> Text {
  value: Text = match field.value {
    :int32 => "int32"
    :int64 => "int64"
    :named(id) if field.name == :a => @full_name(id)
    :named(id) if field.name == :b and @path_to(owner).any(scope => scope == @types[id].parent) =>
      @name(id)
    :named(id) => @dotted_name(id)
  }

  match field.shape {
    :single => value
    :repeated => "repeated {value}"
    :map_by_int32 => "map<int32, {value}>"
    :map_by_int64 => "map<int64, {value}>"
  }
}

fn Project.declaration(self, id: Id) -> Text {
  declared = @types[id]
  if declared.is_deleted { return "" }
  var text = "{if id < 4 { "message" } else { "enum" }} {@name(id)} \{ {comment(@marks(id))}\n"
  for each in declared.fields {
    number = if each.number is some(written) { " = {written}" } else { "" }
    type_text = if id < 4 { @type_text(id, each.field) } else { "" }
    text.add("{type_text} {each.field.name.name}{number};\n")
  }

  for inner in 0..6 {
    if @types[inner].parent == id { text.add(@declaration(inner)) }
  }

  for number in declared.reserved { text.add("reserved {number};\n") }
  text + "}\n"
}

fn Project.file(self, is_first: Bool) -> Text {
  marks = if is_first or @is_marked_in_both_files { comment(@package_marks()) } else { "" }
  var text = if @package.is_empty() { "" } else { "package {@package}; {marks}\n" }
  for id, declared in @types {
    if declared.parent is none and declared.is_in_first_file == is_first {
      text.add(@declaration(id))
    }
  }

  text
}

fn Project.sources(self) -> List<Source> {
  [
    source_file(@file(true), "first.proto"),
    source_file(@file(false), "second.proto"),
    source_file(bystander, "other.proto"),
  ]
}

fn Project.read_back(edit self, text: Str) {
  var open = List<Int>()
  for line in text.lines() {
    words = line.cut(';').0.words().list()
    if words is ["message" | "enum", name, ..] {
      open.push(Int(name[1] - '0'))
      @types[Int(name[1] - '0')].reserved.clear()
    }

    edit declared = @types[open.last() else continue]
    match words.last_items(3) {
      ["}"] => _ = open.pop()
      ["reserved", number] => declared.reserved.push(number.to_int() else panic("not a number"))
      [name, "=", number] => for edit each in declared.fields {
        if each.field.name.name == name { each.number = number.to_int() }
      }
      else => {}
    }
  }
}

fn Project.apply(edit self, step: Step) {
  match step {
    :rename(id, suffix) => @types[id].suffix = suffix
    :move(id, parent) => {
      if parent is some(outer) and @path_to(outer).has(id) { return }
      @types[id].parent = parent

      // A former name without a dot would now be looked for in the new scope.
      @types[id].shipped_marks.retain(name => name.has('.'))
    }
    :change_file(id) => @types[id].is_in_first_file = not @types[id].is_in_first_file
    :delete(id) => @types[id] = Declared {
      ..@types[id],
      is_deleted: true,
      fields: [],
      reserved: [],
    }
    :bring_back => for edit declared in @types { declared.is_deleted = false }
    :rename_package(package, is_marked_in_both_files) => {
      @package = package.name
      @is_marked_in_both_files = is_marked_in_both_files
    }
    :remove_type_marks => for edit declared in @types { declared.shipped_marks.clear() }
    :remove_package_marks => @shipped_package_marks.clear()
    :put_field(id, field) => {
      edit fields = @types[id].fields
      number = fields.first_where(each => each.field.name == field.name)?.number
      fields.retain(each => each.field.name != field.name)
      fields.insert(0, Numbered { field, number })
    }
    :delete_field(id, name) => @types[id].fields.retain(each => each.field.name != name)
    :mistype(id, number) => for edit each in @types[id].fields { each.number = number }
    :lose_numbers => for edit declared in @types {
      declared.reserved.clear()
      declared.fields = declared.fields.reversed().map(each => Numbered { field: each.field })
    }
    :run => @run()
  }
}

fn Project.run(edit self) {
  present = List.filled_by(6, id => @has(id))
  for edit declared in @types {
    declared.fields.retain(each => not (each.field.value is :named(id) and not present[id]))
  }

  @unnumber_stranded_fields()
  before = copy @types
  outcomes = update.run(@sources(), @releases)
  expect outcomes[2].bytes == bystander.bytes
  expect outcomes.all(outcome => outcome.report.all(line => not line.contains("warning")))

  // A second run changes nothing, in whichever order it's given the releases.
  saved = outcomes.map(outcome => source_file(outcome.bytes, "saved.proto"))
  expect update.run(saved, @releases.reversed()).map(each => each.bytes)
    == saved.map(each => each.bytes)

  for outcome in outcomes[..2] { @read_back(outcome.bytes.utf8_lossy()) }
  for id in 0..6 {
    if present[id] { @check(id, before[id].reserved) }
  }
}

// Whether only a release's reservation keeps a field from the shipped number that's written on it,
// and it has no other to return to.
fn Project.is_stranded(self, id: Id, now: Numbered) -> Bool {
  written = now.number else return false
  versions = @shipped.filter(each => each.id == id).map(each => each.declared)
  known = versions.flat_map(version => version.fields)
  usable = known
    .filter(each => each.field.name == now.field.name)
    .filter_map(each => each.number)
    .filter(number => not @types[id].reserved.has(number))
    .filter(
      number => known.all(other => other.number != number or can_read(other.field, now.field))
    )
  usable.has(written)
    and usable.all(number => versions.any(version => version.reserved.has(number)))
}

// Each such field is refused, until its number is removed.
fn Project.unnumber_stranded_fields(edit self) {
  for id in 0..4 {
    for at in 0..@types[id].fields.size {
      if not @has(id) or not @is_stranded(id, @types[id].fields[at]) { continue }
      expect update.run(@sources(), @releases) fails definitions.Refusal { .. }
      @types[id].fields[at].number = none
    }
  }
}

fn can_read(known: Field, sent: Field) -> Bool {
  (known.shape == sent.shape or (known.shape == :map_by_int64 and sent.shape == :map_by_int32))
    and (known.value == sent.value or (known.value == :int64 and sent.value == :int32))
}

// Checks rules 1 to 5 of NOTES.md for one message or enum.
fn Project.check(self, id: Id, reserved_before: [Int]) {
  now = @types[id]
  versions = @shipped.filter(each => each.id == id).map(each => each.declared)
  known = versions.flat_map(version => version.fields)
  retired = versions.flat_map(version => version.reserved)
  latest = versions.last()?.fields else []
  for each in now.fields {
    number = each.number else panic("a field has no number")
    expect not now.reserved.has(number) and not retired.has(number)
    expect now.fields.count(other => other.number == number) == 1

    if latest.first_where(other => other.field.name == each.field.name)?.number is some(last)
        and known.all(other => other.number != last or can_read(other.field, each.field))
        and not reserved_before.has(last) {
      expect number == last
    } else {
      expect known.all(other => other.number != number)
    }
  }

  unused = known
    .filter_map(each => each.number)
    .filter(number => now.fields.all(each => each.number != number))
  expect Set.of(now.reserved) == Set.of(unused + retired + reserved_before)
}

fn Project.ship(edit self) {
  @run()
  @releases.push(definitions.parse_all(@sources()))
  for id in 0..6 {
    if not @has(id) { continue }
    @types[id].shipped_marks = @marks(id)
    @shipped.push(Shipped { id, full_name: @full_name(id), declared: @types[id] })
  }

  @shipped_package_marks = @package_marks()
  @shipped_package = @package
}

// Ships before and after each round. Then the releases alone have to give every number back.
fn play(package: Package?, rounds: [List<Step>]) {
  var project = Project(package)
  project.ship()
  var shipped_files: List<List<Source>> = [project.sources()]
  for steps in rounds {
    for step in steps { project.apply(step) }
    project.ship()
    shipped_files.push(project.sources())
  }

  // Each release's own files pass as a fix of it.
  for at, sources in shipped_files {
    expect update.run(sources, project.releases, at)
      == sources.map(source => update.Outcome { bytes: source.bytes, report: [] })
  }

  for step in [
    Step.remove_package_marks,
    :run,
    :remove_type_marks,
    :bring_back,
    :lose_numbers,
    :run,
  ] {
    project.apply(step)
  }
}

type Rounds = List<List<Step>> where it.size <= 6

test "every message and enum keeps its history through renames and moves" (
  package: Package?,
  rounds: Rounds,
) {
  play(package, rounds)
}

test "a retired number stays retired through a rename of its message" {
  play(:p, [
    [:delete_field(0, :a)],
    [:rename(0, :y), :put_field(0, Field { name: :a }), :lose_numbers, :mistype(0, 16)],
  ])
}
