// Works out which message or enum a name stands for, so that types can be compared across releases
// however they're spelled.
import ./definitions { Releases, Scope, Tree }
import ./renames
import ./syntax { Field, parent_of, qualified }
import ./types { FieldType, Scalar, Value }

// Has the full name of each message and enum in the edited files or a release.
pub type Catalog { identities: Map<Text, Text>, releases: Releases }

pub fn Catalog.new(edited: Tree, releases: Releases) -> Catalog {
  Catalog { identities: renames.identities(edited, releases.all), releases }
}

// Returns the same name for all the names that a message or an enum has had.
pub fn Catalog.identity_of(self, name: Str) -> Text { @identities.get(name) else name }

// `message` is the full name of the field's message, which is in `tree`.
pub fn Catalog.type_of(self, tree: Tree, message: Str, field: Field) -> FieldType {
  @type_in(tree, Scope { name: message, home: tree.homes[message] }, field)
}

pub fn Catalog.type_in(self, tree: Tree, scope: Scope, field: Field) -> FieldType {
  value = if field.is_group {
    Value.group(@identity_of(qualified(scope.name, field.type_name)))
  } else {
    @value_of(tree, scope, field.type_name)
  }

  match field.shape {
    :single => :single(value)
    :repeated => :repeated(value)
    :map(key) => :map(@value_of(tree, scope, key), value)
  }
}

fn Catalog.value_of(self, tree: Tree, scope: Scope, written: Str) -> Value {
  if Scalar.from_name(written) is some(scalar) { return :scalar(scalar) }
  name = @resolve(tree, scope, written)
  :named(@identity_of(name), tree.kinds.get(name))
}

// Takes the innermost type that's imported, as the Protocol Buffers compiler does. If there's none,
// the import goes through a file that wasn't given.
pub fn Catalog.resolve(self, tree: Tree, scope: Scope, written: Str) -> Text {
  names = @meanings(tree, scope, written)
  names.first_where(name => tree.is_visible(name, scope))
    else names.first_where(name => tree.kinds.has(name))
    else names.first()
    else "{written}"
}

// Returns the full names that a type's name could stand for, from the innermost scope outward.
pub fn Catalog.meanings(self, tree: Tree, scope: Scope, written: Str) -> List<Text> {
  if written.strip_prefix(".") is some(full_name) { return [full_name] }
  var names = List<Text>()
  for outer in enclosing_scopes(scope.name) {
    name = qualified(outer, written)

    // A file that only another tree has can't declare anything inside one of this tree's messages.
    if tree.kinds.has(name) or (not tree.kinds.has(outer) and @identities.has(name)) {
      names.push(name)
    }

    if tree.homes.get(name) == scope.home { break }
  }

  // A file that's left out of a fix is as the base has it, without what other releases added.
  some([base]) = @releases.base() else return names
  known = names.filter(name => tree.kinds.has(name) or base.kinds.has(name))
  if known.is_empty() { names } else { known }
}

// For a.B, these are a.B, a and the empty root.
fn enclosing_scopes(name: Str) -> List<Str> {
  var scopes: List<Str> = [name], scope = name
  while not scope.is_empty() {
    scope = parent_of(scope)
    scopes.push(scope)
  }

  scopes
}
