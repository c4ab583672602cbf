// A set of definition files that belong together.
import ./syntax { File }
import ./tokens { Problem }

// `path` is only for messages.
pub data Source { path: Text, bytes: List<u8> }

pub data Definition { path: Text, file: File }

// Why nothing can be written.
pub data Refusal { path: Text, problem: Problem }

pub Refusal is Shown {
  fn text(self) -> Text { "{@path}:{@problem.line}: {@problem.message}" }
}

pub fn refusal(path: Str, line: Int, message: Str) -> Refusal {
  Refusal { path, problem: Problem { line, message } }
}

pub fn parse_all(sources: [Source]) -> List<Definition> {
  sources.map(source => {
    file = syntax.parse(source.bytes) catch problem { fail Refusal { path: source.path, problem } }
    check_field_names(source.path, file)
    Definition { path: source.path, file }
  })
}

// A field is known by its name, so two with one name couldn't be told apart.
fn check_field_names(path: Str, file: File) {
  for message in file.messages {
    var seen = Set<Text>()
    for field in message.fields {
      if seen.has(field.name) {
        fail refusal(path, field.line, "{message.name} has two fields named {field.name}")
      }

      seen.add(field.name)
    }
  }
}
