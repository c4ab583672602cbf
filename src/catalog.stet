// Works out which message or enum a name stands for, so that types can be compared across releases
// however they're spelled.
import ./definitions { Releases, Scope, Tree, refusal }
import ./imports { file_name }
import ./renames
import ./syntax { Field, File, parent_of, qualified }
import ./types { FieldType, Scalar, Value }

// Has the full name of each message and enum in the edited files or a release.
pub type Catalog { identities: Map<Text, Text>, releases: Releases }

pub fn Catalog.new(edited: Tree, releases: Releases) -> Catalog {
  catalog = Catalog { identities: renames.identities(edited, releases.all), releases }
  catalog.check_certain(edited, left_out_files(catalog, edited, releases.predecessors()))
  catalog
}

// Returns the same name for all the names that a message or an enum has had.
pub fn Catalog.identity_of(self, name: Str) -> Text { @identities.get(name) else name }

// `message` is the full name of the field's message, which is in `tree`.
pub fn Catalog.type_of(self, tree: Tree, message: Str, field: Field) -> FieldType {
  @type_in(tree, Scope { name: message, home: tree.homes[message] }, field)
}

pub fn Catalog.type_in(self, tree: Tree, scope: Scope, field: Field) -> FieldType {
  value = if field.is_group {
    Value.group(@identity_of(qualified(scope.name, field.type_name)))
  } else {
    @value_of(tree, scope, field.type_name)
  }

  match field.shape {
    :single => :single(value)
    :repeated => :repeated(value)
    :map(key) => :map(@value_of(tree, scope, key), value)
  }
}

fn Catalog.value_of(self, tree: Tree, scope: Scope, written: Str) -> Value {
  if Scalar.from_name(written) is some(scalar) { return :scalar(scalar) }
  name = @resolve(tree, scope, written)
  :named(@identity_of(name), tree.kinds.get(name))
}

// Takes the innermost type that's imported, as the Protocol Buffers compiler does. If there's none,
// the import goes through a file that wasn't given.
pub fn Catalog.resolve(self, tree: Tree, scope: Scope, written: Str) -> Text {
  names = @meanings(tree, scope, written)
  names.first_where(name => tree.is_visible(name, scope))
    else names.first_where(name => tree.kinds.has(name))
    else names.first()
    else "{written}"
}

// Returns the full names that a type's name could stand for, from the innermost scope outward.
fn Catalog.meanings(self, tree: Tree, scope: Scope, written: Str) -> List<Text> {
  if written.strip_prefix(".") is some(full_name) { return [full_name] }
  var names = List<Text>()
  for outer in enclosing_scopes(scope.name) {
    name = qualified(outer, written)

    // A file that only another tree has can't declare anything inside one of this tree's messages.
    if tree.kinds.has(name) or (not tree.kinds.has(outer) and @identities.has(name)) {
      names.push(name)
    }

    if tree.homes.get(name) == scope.home { break }
  }

  // A file that's left out of a fix is as the base has it, without what other releases added.
  some([base]) = @releases.base() else return names
  known = names.filter(name => tree.kinds.has(name) or base.kinds.has(name))
  if known.is_empty() { names } else { known }
}

// Returns the names of the shipped files of which the edited ones have no version.
fn left_out_files(catalog: Catalog, edited: Tree, releases: [Tree]) -> Set<Text> {
  types = Set.of(edited.kinds.keys().map(name => catalog.identity_of(name)))
  given = Set.of(
    edited.definitions.flat_map(each => each.file_names().map(name => (each.file.package, name)))
  )
  given_names = Set.of(given.map(((_, name)) => name))
  var left_out = Set<Text>()
  for release in releases {
    for each in release.definitions {
      has_given_type = each.file.messages.any(
        message => types.has(catalog.identity_of(message.name))
      ) or each.file.enums.any(declared => types.has(catalog.identity_of(declared.name)))
      if has_given_type { continue }

      // Even if the file is given, an import of a copy with another name may lead nowhere.
      names = each.file_names()
      is_given = names.any(name => given.has((each.file.package, name)))
      left_out.extend(names.filter(name => not (is_given and given_names.has(name))))
    }
  }

  left_out
}

// Refuses a type's name whose meaning depends on an imported file that was left out.
fn Catalog.check_certain(self, edited: Tree, left_out: Set<Text>) {
  for index, definition in edited.definitions {
    imported = edited.reaches[index].imports.keys()
    missing = imported.first_where(path => left_out.has(file_name(path))) else continue
    for mention in mentions_in(definition.file) {
      scope = Scope { name: mention.scope, home: index }
      var names = @meanings(edited, scope, mention.written)

      // An import may only seem to lead to a file, if one of the same name was left out.
      certain = names.find_where(
        name => edited.is_visible(name, scope)
          and not left_out.has_any(Set.of(edited.definitions[edited.homes[name]].file_names()))
      )
      if certain is some(at) { names.truncate(at + 1) }
      other = names.first_where(name => @identity_of(name) != @identity_of(names[0])) else continue
      fail refusal(
        definition.path,
        mention.line,
        "{mention.written} could be .{names[0]} or .{other}. "
          + "Write the one that you mean, or give the imported {file_name(missing)} too",
      )
    }
  }
}

// A type's name as it's written, and the message or package that it's written in.
data Mention { scope: Str, written: Str, line: Int }

fn mentions_in(file: File) -> List<Mention> {
  var mentions = List<Mention>()
  for message in file.messages {
    for field in message.fields {
      mentions.push(Mention { scope: message.name, written: field.type_name, line: field.line })
    }
  }

  for each in file.extensions {
    for written in [each.extended[..], each.field.type_name[..]] {
      mentions.push(Mention { scope: each.scope, written, line: each.field.line })
    }
  }

  mentions
}

// For a.B, these are a.B, a and the empty root.
fn enclosing_scopes(name: Str) -> List<Str> {
  var scopes: List<Str> = [name], scope = name
  while not scope.is_empty() {
    scope = parent_of(scope)
    scopes.push(scope)
  }

  scopes
}
