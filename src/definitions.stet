// A set of definition files that belong together.
import ./imports { Reach, file_name }
import ./syntax { File, Message }
import ./tokens { Problem }
import ./types { Kind }

// `path` is for messages. `locations` tell which file an import means: the file's own, and those of
// its exact copies. If there are none, `path` is its location. `is_in_base` says that a fix's file
// is just as it shipped, so its marks are no longer checked.
pub data Source {
  path: Text,
  bytes: List<u8>,
  locations: List<Text> = [],
  is_in_base: Bool = false,
}

pub data Definition { path: Text, locations: List<Text>, is_in_base: Bool, file: File }

pub fn Definition.file_names(self) -> List<Text> { @locations.map(each => "{file_name(each)}") }

// The edited files, or those of one release.
pub data Tree {
  definitions: List<Definition> = [],
  // There's one for each definition.
  reaches: List<Reach> = [],
  // Each message and enum by its full name, and the position of the definition that has it.
  kinds: Map<Text, Kind> = Map(),
  homes: Map<Text, Size> = Map(),
}

// Every shipped release. For a fix, `fix_of` is the position of its *base*: the release that the
// edited files are an edit of. Wherever the program has a base, the run is a fix.
pub data Releases { all: [Tree], fix_of: Size? = none }

// The base comes as a list of one, so that it can be read just as all the releases are.
pub fn Releases.base(self) -> [Tree]? {
  at = try @fix_of
  @all[at..at + 1]
}

// Returns the releases that the edited files may be an edit of.
pub fn Releases.predecessors(self) -> [Tree] { @base() else @all }

// Where a type's name is written: in which message or package, and the position of its definition.
pub data Scope { name: Str, home: Size }

// Whether `name` is declared in the scope's own file, or in one that it imports.
pub fn Tree.is_visible(self, name: Str, scope: Scope) -> Bool {
  @homes.get(name) is some(home) and @reaches[scope.home].files.has(home)
}

// Why nothing can be written.
pub data Refusal { path: Text, problem: Problem }

pub Refusal is Shown {
  fn text(self) -> Text { "{@path}:{@problem.line}: {@problem.message}" }
}

pub fn refusal(path: Str, line: Int, message: Str) -> Refusal {
  Refusal { path, problem: Problem { line, message } }
}

pub fn parse_all(sources: [Source]) -> Tree {
  var tree = Tree {}
  for source in sources {
    path = source.path
    file = syntax.parse(source.bytes) catch problem { fail Refusal { path, problem } }
    check_field_names(path, file.messages)
    check_field_names(path, file.enums)
    for message in file.messages { tree.declare(message.name, :message, path, message.line) }
    for each in file.enums { tree.declare(each.name, :enum, path, each.line) }
    tree.definitions.push(Definition {
      path,
      locations: if source.locations.is_empty() { [path] } else { source.locations },
      is_in_base: source.is_in_base,
      file,
    })
  }

  tree.reaches = imports.reaches(tree.definitions)
  tree
}

// The name belongs to the definition that's added next.
fn Tree.declare(edit self, name: Str, kind: Kind, path: Str, line: Int) {
  if @kinds.has(name) { fail refusal(path, line, "{name} is defined twice") }
  @kinds[name] = kind
  @homes[name] = @definitions.size
}

// A field or a value is known by its name, so two with one name couldn't be told apart.
fn check_field_names(path: Str, messages: [Message]) {
  for message in messages {
    var seen = Set<Text>()
    for field in message.fields {
      if seen.has(field.name) {
        fail refusal(
          path,
          field.line,
          "{message.name} has two {message.kind.member}s named {field.name}",
        )
      }

      seen.add(field.name)
    }
  }
}
