// A set of definition files that belong together.
import ./syntax { File }
import ./tokens { Problem }
import ./types { Kind }

// `path` is only for messages.
pub data Source { path: Text, bytes: List<u8> }

pub data Definition { path: Text, file: File }

// The edited files, or those of one release. `kinds` has their messages and enums, by full name.
pub data Tree { definitions: List<Definition> = [], kinds: Map<Text, Kind> = Map() }

// Why nothing can be written.
pub data Refusal { path: Text, problem: Problem }

pub Refusal is Shown {
  fn text(self) -> Text { "{@path}:{@problem.line}: {@problem.message}" }
}

pub fn refusal(path: Str, line: Int, message: Str) -> Refusal {
  Refusal { path, problem: Problem { line, message } }
}

pub fn parse_all(sources: [Source]) -> Tree {
  var tree = Tree {}
  for source in sources {
    path = source.path
    file = syntax.parse(source.bytes) catch problem { fail Refusal { path, problem } }
    check_field_names(path, file)
    for message in file.messages { tree.declare(message.name, :message, path, message.line) }
    for each in file.enums { tree.declare(each.name, :enum, path, each.line) }
    tree.definitions.push(Definition { path, file })
  }

  tree
}

fn Tree.declare(edit self, name: Str, kind: Kind, path: Str, line: Int) {
  if @kinds.has(name) { fail refusal(path, line, "{name} is defined twice") }
  @kinds[name] = kind
}

// A field is known by its name, so two with one name couldn't be told apart.
fn check_field_names(path: Str, file: File) {
  for message in file.messages {
    var seen = Set<Text>()
    for field in message.fields {
      if seen.has(field.name) {
        fail refusal(path, field.line, "{message.name} has two fields named {field.name}")
      }

      seen.add(field.name)
    }
  }
}
