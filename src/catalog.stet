// Works out which message or enum a name stands for, so that types can be compared across releases
// however they're spelled.
import ./definitions { Tree }
import ./renames
import ./syntax { Field, parent_of, qualified }
import ./types { FieldType, Scalar, Value }

// Has the full name of each message and enum in the edited files or a release.
pub type Catalog { identities: Map<Text, Text> }

pub fn Catalog.new(edited: Tree, releases: [Tree]) -> Catalog {
  Catalog { identities: renames.identities(edited, releases) }
}

// Returns the same name for all the names that a message or an enum has had.
pub fn Catalog.identity_of(self, name: Str) -> Text { @identities.get(name) else name }

// `message` is the full name of the field's message, which is in `tree`.
pub fn Catalog.type_of(self, tree: Tree, message: Str, field: Field) -> FieldType {
  value = if field.is_group {
    Value.group(@identity_of(qualified(message, field.type_name)))
  } else {
    @value_of(tree, message, field.type_name)
  }

  match field.shape {
    :single => :single(value)
    :repeated => :repeated(value)
    :map(key) => :map(@value_of(tree, message, key), value)
  }
}

fn Catalog.value_of(self, tree: Tree, message: Str, written: Str) -> Value {
  if Scalar.from_name(written) is some(scalar) { return :scalar(scalar) }
  name = @resolve(tree, message, written)
  :named(@identity_of(name), tree.kinds.get(name))
}

// Looks from the innermost scope outward, as the Protocol Buffers compiler does.
fn Catalog.resolve(self, tree: Tree, message: Str, written: Str) -> Text {
  if written.strip_prefix(".") is some(full_name) { return full_name }
  scopes = enclosing_scopes(message)
  for scope in scopes {
    name = qualified(scope, written)
    if tree.kinds.has(name) { return name }
  }

  // It's imported from a file that wasn't given, which another tree may have. That file can't
  // declare anything inside one of this tree's messages.
  for scope in scopes {
    name = qualified(scope, written)
    if not tree.kinds.has(scope) and @identities.has(name) { return name }
  }

  written
}

// For a.B, these are a.B, a and the empty root.
fn enclosing_scopes(name: Str) -> List<Str> {
  var scopes: List<Str> = [name], scope = name
  while not scope.is_empty() {
    scope = parent_of(scope)
    scopes.push(scope)
  }

  scopes
}
