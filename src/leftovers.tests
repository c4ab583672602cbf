// Tries marks that are left over from earlier renames, in a message whose fields pass a few names
// around. A field's number is its position plus one in every release, so the test knows whose it
// is.
import ./definitions { Source, Tree }
import ./runs { source_file }
import ./update

type Position = Int where 0 <= it <= 2
type Name = a | b | c | d

// Which marks a field has after it's renamed: the new one, those that it had, or both.
type Marking = latest | leftover | both

data Field { name: Text, marks: List<Text> = [], kind: Text = "bool", number: Int }

// `past_names` has each position's names.
type Past { fields: List<Field>, past_names: List<List<Text>>, releases: List<Tree> = [] }

fn source_of(fields: [Field]) -> List<Source> {
  lines = fields.map(field => {
    marks = field.marks.map(name => " @renamed-from {name}").join("")
    "{field.kind} {field.name} = {field.number}; //{marks}\n"
  })

  [source_file("message A \{\n{lines.join("")}}")]
}

fn Field.rename(edit self, name: Str, marking: Marking) {
  if marking == :latest { @marks.clear() }
  if marking != :leftover { @marks.push(@name) }
  @name = name
}

// Each rename ships by itself, or as a swap if the name is taken. No field gets a name back.
fn Past.new(renames: [(Position, Name)], marking: Marking) -> Past {
  fields = List.filled_by(3, at => Field { name: Name.all[at].name, number: at + 1 })
  var past = Past { fields, past_names: fields.map(field => List.filled(1, field.name)) }
  past.releases.push(definitions.parse_all(source_of(fields)))
  for (at, name) in renames {
    var changes: List<(Int, Text)> = [(at, name.name)]
    if past.fields.find_where(field => field.name == name.name) is some(other) {
      changes.push((other, past.fields[at].name))
    }

    if changes.any(((position, to)) => past.past_names[position].has(to)) { continue }
    for (position, to) in changes {
      past.fields[position].rename(to, marking)
      past.past_names[position].push(to)
    }

    past.releases.push(definitions.parse_all(source_of(past.fields)))
  }

  past
}

test "whatever marks are left on a renamed field, every number stays with its own field" (
  renames: List<(Position, Name)>,
  keeps_marks: Bool,
  at: Position,
  marking: Marking,
  is_retyped: Bool,
  loses_number: Bool,
  others_lose_numbers: Bool,
) {
  past = Past(renames, if keeps_marks { :both } else { :latest })
  var fields = past.fields.map(field => Field { ..field, marks: [] })
  fields[at] = past.fields[at]
  fields[at].rename("z", marking)
  if is_retyped { fields[at].kind = "string" }

  var expected = copy fields
  if is_retyped or fields[at].marks.is_empty() { expected[at].number = 16 }
  for index in 0..3 {
    is_lost = if index == at { loses_number } else { others_lose_numbers }
    if is_lost { fields[index].number = 0 }
  }

  outcomes = update.run(source_of(fields), past.releases) catch _ {
    is_name_reused =
      fields[at].marks.any(name => past.past_names.count(names => names.has(name)) > 1)
    expect marking == :leftover
      or (is_name_reused and (loses_number or (is_retyped and fields[at].marks.size > 1)))
    return
  }

  saved = outcomes[0].bytes
  expect saved.utf8_lossy().lines()[..4] == source_of(expected)[0].bytes.utf8_lossy().lines()[..4]
  expect update.run([source_file(saved)], past.releases)[0].bytes == saved
}
