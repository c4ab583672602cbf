// Refuses a type's name whose meaning depends on an imported file that was left out.
import ./catalog { Catalog }
import ./definitions { Releases, Scope, Tree, refusal }
import ./imports { file_name }
import ./left_out
import ./syntax { File }

pub fn check(catalog: Catalog, edited: Tree, releases: Releases) {
  absent = left_out.missing_names(catalog, edited, releases.predecessors())
  for index, definition in edited.definitions {
    imported = edited.reaches[index].imports.keys()
    missing = imported.first_where(path => absent.has(file_name(path))) else continue
    for mention in mentions_in(definition.file) {
      scope = Scope { name: mention.scope, home: index }
      var names = catalog.meanings(edited, scope, mention.written)

      // An import may only seem to lead to a file, if one of the same name was left out.
      certain = names.find_where(
        name => edited.is_visible(name, scope)
          and not absent.has_any(Set.of(edited.definitions[edited.homes[name]].file_names()))
      )
      if certain is some(at) { names.truncate(at + 1) }
      other = names.first_where(name => catalog.identity_of(name) != catalog.identity_of(names[0]))
        else continue
      fail refusal(
        definition.path,
        mention.line,
        "{mention.written} could be .{names[0]} or .{other}. "
          + "Write the one that you mean, or give the imported {file_name(missing)} too",
      )
    }
  }
}

// A type's name as it's written, and the message or package that it's written in.
data Mention { scope: Str, written: Str, line: Int }

fn mentions_in(file: File) -> List<Mention> {
  var mentions = List<Mention>()
  for message in file.messages {
    for field in message.fields {
      mentions.push(Mention { scope: message.name, written: field.type_name, line: field.line })
    }
  }

  for each in file.extensions {
    for written in [each.extended[..], each.field.type_name[..]] {
      mentions.push(Mention { scope: each.scope, written, line: each.field.line })
    }
  }

  mentions
}
