// Refuses a run whose files would change the type of a field in a shipped file that's left out.
// That field would need a fresh number, and the run can't give it one.
import ./catalog { Catalog }
import ./definitions { Definition, Releases, Scope, Tree, refusal }
import ./extensions
import ./history { Histories, Signature }
import ./imports
import ./left_out
import ./syntax { Field, File, qualified }
import ./types { FieldType, Kind, Scalar, Value, is_same }

// `given_names` has the name of each type in the given files, by its identity.
type Run {
  catalog: read Catalog,
  edited: read Tree,
  releases: [Tree],
  given_names: Map<Text, Text>,
}

// A shipped field of a message or an enum type. `owner` is the identity of its message.
data Use { owner: Text, scope: Scope, field: read Field }

fn Use.number(self) -> Int {
  @field.number else panic("a release without a number is refused")
}

// `histories` are those of the messages.
pub fn check(catalog: Catalog, edited: Tree, releases: Releases, histories: Histories) {
  given_names = Map.of(edited.kinds.keys(), name => (catalog.identity_of(name), name))
  run = Run { catalog, edited, releases: releases.all, given_names }
  shipped = Shipped(histories, extensions.shipped_extensions(catalog, releases.all))

  // A file that's left out may be as any release has it, but a fix's is as its base has it.
  for release in releases.predecessors() { run.check_release(release, shipped) }
}

fn Run.check_release(self, release: Tree, shipped: Shipped) {
  versions = left_out.versions_in(@catalog, @edited, release)
  replaced = Set.of(versions.flat_map(positions => positions))
  if replaced.size == release.definitions.size or @has_same_types(release, versions) { return }

  whole = with_given_files(release, @edited, versions, replaced)
  for home, definition in release.definitions {
    if replaced.has(home) { continue }
    for use in @uses_in(release, home) {
      name = @new_type_of(use, release, whole) else continue
      kind = whole.kinds[name]
      if shipped.has_with_type(use, :named(@catalog.identity_of(name), kind)) { continue }

      // The given files only lead to a type that's left out too, and a release has dealt with that.
      if not @edited.kinds.has(name) and shipped.is_retired(use.owner, use.number()) { continue }
      fail refusal(
        definition.path,
        use.field.line,
        "the given files would change the type of {qualified(use.scope.name, use.field.name)} to "
          + "the {kind.name} {name}, but this file is left out. Give the whole folder",
      )
    }
  }
}

// Whether each given file declares and imports just what its version does, as after most edits.
fn Run.has_same_types(self, release: Tree, versions: [List<Int>]) -> Bool {
  for index, given in @edited.definitions {
    [at] = versions[index] else return false
    shipped = release.definitions[at].file
    if given.file.imports != shipped.imports or types_in(given.file) != types_in(shipped) {
      return false
    }
  }

  true
}

fn types_in(file: File) -> List<(Text, Kind)> {
  (file.messages + file.enums).map(each => (each.name, each.kind))
}

// Returns the release with the given files in place of their versions. It has only what it takes to
// resolve a type's name, and the release's files keep their positions.
fn with_given_files(
  release: Tree,
  edited: Tree,
  versions: [List<Int>],
  replaced: Set<Int>,
) -> Tree {
  var whole = Tree {}
  for at, each in release.definitions {
    whole.definitions.push(outline(each, if replaced.has(at) { [] } else { each.locations }))
  }

  for at, given in edited.definitions {
    shipped = versions[at].flat_map(version => release.definitions[version].locations)
    whole.definitions.push(
      outline(given, if shipped.is_empty() { given.locations } else { shipped })
    )
  }

  for name, home in release.homes {
    if replaced.has(home) { continue }
    whole.kinds[name] = release.kinds[name]
    whole.homes[name] = home
  }

  for name, home in edited.homes {
    whole.kinds[name] = edited.kinds[name]
    whole.homes[name] = release.definitions.size + home
  }

  whole.reaches = imports.reaches(whole.definitions)
  whole
}

fn outline(definition: Definition, locations: [Text]) -> Definition {
  Definition {
    path: definition.path,
    locations,
    is_in_base: definition.is_in_base,
    file: File { package: definition.file.package, imports: definition.file.imports },
  }
}

// Leaves out the messages that have moved to a given file.
fn Run.uses_in(self, release: Tree, home: Size) -> List<Use> {
  file = release.definitions[home].file
  var uses = List<Use>()
  for message in file.messages {
    owner = @catalog.identity_of(message.name)
    if @given_names.has(owner) { continue }
    for field in message.fields {
      if has_named_type(field) {
        uses.push(Use { owner, scope: Scope { name: message.name, home }, field })
      }
    }
  }

  for each in file.extensions {
    if not has_named_type(each.field) { continue }
    scope = Scope { name: each.scope, home }
    owner = @catalog.identity_of(@catalog.resolve(release, scope, each.extended))
    uses.push(Use { owner, scope, field: each.field })
  }

  uses
}

fn has_named_type(field: Field) -> Bool {
  not field.is_group and Scalar.from_name(field.type_name) is none
}

// Returns the full name of the type that a field would have in `whole`, if that's another type.
fn Run.new_type_of(self, use: Use, release: Tree, whole: Tree) -> Text? {
  before = @catalog.resolve(release, use.scope, use.field.type_name)

  // If the field's spelling leads nowhere now, its file can only follow its type to a new name.
  after = try (@shipped_rename_of(before)
    else @meaning_in(whole, use, was_imported: release.is_visible(before, use.scope))
    else @given_name_of(before))

  if is_same(@type_named(before, release), @type_named(after, whole)) { none } else { after }
}

// Returns what the given files call a shipped type, if they have it.
fn Run.given_name_of(self, name: Str) -> read Text? { @given_names.get(@catalog.identity_of(name)) }

// Returns a type's new name, once that has shipped. The file that's left out has then followed the
// rename already, so the old spelling no longer says what its field's type is.
fn Run.shipped_rename_of(self, name: Str) -> Text? {
  given = try @given_name_of(name)
  if given != name and @releases.any(each => each.kinds.has(given)) { given } else { none }
}

// Returns the type that the field's spelling stands for in `whole`. One that its file doesn't
// import counts only if the shipped one wasn't imported either, as when an import can't be
// followed.
fn Run.meaning_in(self, whole: Tree, use: Use, was_imported: Bool) -> Text? {
  name = @catalog.resolve(whole, use.scope, use.field.type_name)
  is_found = whole.is_visible(name, use.scope) or (whole.kinds.has(name) and not was_imported)
  if is_found { name } else { none }
}

fn Run.type_named(self, name: Str, tree: Tree) -> FieldType {
  :single(:named(@catalog.identity_of(name), tree.kinds.get(name)))
}

// The fields and extensions of every release, by their messages' identities. `types` has the number
// and the type of each, by its name and by those in its marks.
type Shipped {
  histories: read Histories,
  names: Map<(Text, Int), List<Text>> = Map(),
  types: Map<(Text, Text), List<(Int, Value)>> = Map(),
}

fn Shipped.new(histories: Histories, extended: Map<(Text, Int), List<Signature>>) -> Shipped {
  var shipped = Shipped { histories }
  for owner, history in histories.all {
    for number, holders in history.holders { shipped.add(owner, number, holders) }
  }

  for (owner, number), holders in extended { shipped.add(owner, number, holders) }
  shipped
}

fn Shipped.add(edit self, owner: Text, number: Int, holders: [Signature]) {
  for holder in holders {
    value = match holder.field_type {
      :single(each) | :repeated(each) | :map(_, each) => each
    }

    if value is not :named(_, _) { continue }
    @names.get_or_insert((owner, number), []).push(holder.name)
    for name in [holder.name] + holder.former_names {
      @types.get_or_insert((owner, name), []).push((number, value))
    }
  }
}

fn Shipped.is_retired(self, owner: Str, number: Int) -> Bool {
  @histories.of(owner).reserved.any(range => range.has(number))
}

// Whether a release already has the field with this type. It doesn't count on another number if
// this one is the field's still, as in a fix, or if that one has been retired and this one hasn't.
fn Shipped.has_with_type(self, use: Use, value: Value) -> Bool {
  @names[(use.owner, use.number())]
    .flat_map(name => @types[(use.owner, name)])
    .any(
      ((number, other)) => other == value
        and if @histories.base is not none {
          number == use.number()
        } else {
          @is_retired(use.owner, use.number()) or not @is_retired(use.owner, number)
        }
    )
}
