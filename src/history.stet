// What every release says about the numbers of each message and enum. The order of the releases
// doesn't matter: any of them may still be on the road.
import ./catalog { Catalog }
import ./definitions { Releases, Tree, refusal }
import ./numbers { Range }
import ./syntax { Field, Message }
import ./types { FieldType, Kind }

// What tells one field from another.
pub data Signature { name: Text, former_names: List<Text>, field_type: FieldType }

pub data History {
  // Each number that has shipped, and every field that it has shipped as.
  holders: Map<Int, List<Signature>> = Map(),
  // The numbers that any release has as required.
  required: Set<Int> = Set(),
  reserved: Set<Range> = Set(),
  extensions: Set<Range> = Set(),
  // For a number that a release gives to several values of an enum, their names in each release.
  aliases: Map<Int, List<List<Text>>> = Map(),
}

pub fn signature_of(catalog: Catalog, tree: Tree, message: Message, field: Field) -> Signature {
  Signature {
    name: field.name,
    former_names: field.marks.former_names,
    field_type: catalog.type_of(tree, message.name, field),
  }
}

// One thing that a release can say about a message.
pub type Fact =
  | held(Int, Signature)
  | required(Int)
  | reserved(Range)
  | extensions(Range)
  | aliased(Int)

pub spec fn History.records(self, fact: Fact) -> Bool {
  match fact {
    :held(number, signature) => @holders.has(number) and @holders[number].has(signature)
    :required(number) => @required.has(number)
    :reserved(range) => @reserved.has(range)
    :extensions(range) => @extensions.has(range)
    :aliased(number) => @aliases.has(number)
  }
}

pub spec fn History.includes(self, part: History) -> Bool {
  every fact: Fact {
    if part.records(fact) { @records(fact) }
  }
}

spec fn is_recorded(histories: Map<Text, History>, identity: Text, fact: Fact) -> Bool {
  histories.has(identity) and histories[identity].records(fact)
}

spec fn field_states(
  catalog: Catalog,
  tree: Tree,
  message: Message,
  field: Field,
  fact: Fact,
) -> Bool {
  match fact {
    :held(number, signature) =>
      field.number == number and is_signature_of(catalog, tree, message, field, signature)
    :required(number) => field.number == number and field.is_required
    else => false
  }
}

pub spec fn is_signature_of(
  catalog: Catalog,
  tree: Tree,
  message: Message,
  field: Field,
  signature: Signature,
) -> Bool {
  signature.name == field.name
    and signature.former_names == field.marks.former_names
    and catalog.type_of(tree, message.name, field) returns _
    and signature.field_type == catalog.type_of(tree, message.name, field)
}

spec fn message_states(catalog: Catalog, tree: Tree, message: Message, fact: Fact) -> Bool {
  match fact {
    :held(_, _) | :required(_) => any field in message.fields {
      field_states(catalog, tree, message, field, fact)
    }
    :reserved(range) => message.reserved.has(range)
    :extensions(range) => message.extensions.has(range)
    :aliased(number) => message.kind is :enum and is_repeated(message.fields, number)
  }
}

spec fn is_repeated(values: [Field], number: Int) -> Bool {
  values.count(value => value.number == number) > 1
}

spec fn messages_state(
  catalog: Catalog,
  tree: Tree,
  messages: [Message],
  identity: Text,
  fact: Fact,
) -> Bool {
  any message in messages {
    catalog.identity_of(message.name) == identity and message_states(catalog, tree, message, fact)
  }
}

spec fn release_states(
  catalog: Catalog,
  tree: Tree,
  kind: Kind,
  identity: Text,
  fact: Fact,
) -> Bool {
  any each in tree.definitions {
    messages_state(catalog, tree, each.file.declared(kind), identity, fact)
  }
}

// Whether any release says this of a message, or an enum, with this identity.
pub spec fn has_shipped(
  catalog: Catalog,
  releases: [Tree],
  kind: Kind,
  identity: Text,
  fact: Fact,
) -> Bool {
  any release in releases { release_states(catalog, release, kind, identity, fact) }
}

spec fn is_numbered(message: Message) -> Bool {
  every field in message.fields { field.number is some(number) and message.kind.allows(number) }
}

spec fn is_all_numbered(tree: Tree, kind: Kind) -> Bool {
  every each in tree.definitions {
    every message in each.file.declared(kind) { is_numbered(message) }
  }
}

// The history of each message, or each enum, by its identity in the catalog: in all the releases,
// and in a fix's base alone.
pub data Histories { all: Map<Text, History>, base: Map<Text, History>? }

const never_shipped = History {}

pub fn Histories.new(catalog: Catalog, releases: Releases, kind: Kind) -> Histories {
  Histories {
    all: collect(catalog, releases.all, kind),
    base: releases.base().map(base => collect(catalog, base, kind)),
  }
}

pub fn Histories.of(self, identity: Str) -> read History { @all.get(identity) else never_shipped }

// Returns what a fix's base says of a message or an enum, which may be nothing.
pub fn Histories.base_of(self, identity: Str) -> History? {
  (try @base).get(identity) else never_shipped
}

// Returns the history of each message, or each enum, that has shipped, by its identity in the
// catalog.
fn collect(catalog: Catalog, releases: [Tree], kind: Kind) -> Map<Text, History> {
  // A history has every fact of every release, and no others.
  claim if succeeds {
    every identity: Text, fact: Fact {
      is_recorded(result, identity, fact) == has_shipped(catalog, releases, kind, identity, fact)
    }
  }

  claim succeeds == every release in releases { is_all_numbered(release, kind) }

  var histories = Map<Text, History>()
  for release in releases { add_release(edit histories, catalog, release, kind) }

  histories
}

fn add_release(edit histories: Map<Text, History>, catalog: Catalog, tree: Tree, kind: Kind) {
  claim succeeds == is_all_numbered(tree, kind)
  claim if succeeds {
    every identity: Text, fact: Fact {
      is_recorded(histories, identity, fact)
        == (is_recorded(old histories, identity, fact)
          or release_states(catalog, tree, kind, identity, fact))
    }
  }

  for index, definition in tree.definitions {
    invariant every identity: Text, fact: Fact {
      is_recorded(histories, identity, fact)
        == (is_recorded(old histories, identity, fact) or any done in tree.definitions[..index] {
          messages_state(catalog, tree, done.file.declared(kind), identity, fact)
        })
    }

    add_messages(edit histories, catalog, tree, definition.path, definition.file.declared(kind))
  }
}

fn add_messages(
  edit histories: Map<Text, History>,
  catalog: Catalog,
  tree: Tree,
  path: Str,
  messages: [Message],
) {
  claim succeeds == every message in messages { is_numbered(message) }
  claim if succeeds {
    every identity: Text, fact: Fact {
      is_recorded(histories, identity, fact)
        == (is_recorded(old histories, identity, fact)
          or messages_state(catalog, tree, messages, identity, fact))
    }
  }

  for index, message in messages {
    invariant every identity: Text, fact: Fact {
      is_recorded(histories, identity, fact)
        == (is_recorded(old histories, identity, fact)
          or messages_state(catalog, tree, messages[..index], identity, fact))
    }

    edit history = histories.get_or_insert(catalog.identity_of(message.name), History {})
    history.add(catalog, tree, path, message)
  }
}

fn History.add(edit self, catalog: Catalog, tree: Tree, path: Str, message: Message) {
  claim succeeds == is_numbered(message)
  claim if succeeds {
    every fact: Fact {
      @records(fact) == ((old self).records(fact) or message_states(catalog, tree, message, fact))
    }
  }

  for index, field in message.fields {
    invariant every fact: Fact {
      @records(fact)
        == ((old self).records(fact) or any done in message.fields[..index] {
          field_states(catalog, tree, message, done, fact)
        })
    }

    number = shipped_number(path, message.kind, field)
    @holders.get_or_insert(number, []).push_unique(signature_of(catalog, tree, message, field))
    if field.is_required { @required.add(number) }
  }

  @reserved.extend(message.reserved)
  @extensions.extend(message.extensions)
  if message.kind is :enum { add_aliases(edit @aliases, message.fields) }
}

fn add_aliases(edit aliases: Map<Int, List<List<Text>>>, values: [Field]) {
  claim every number: Int {
    aliases.has(number) == ((old aliases).has(number) or is_repeated(values, number))
  }

  var names = Map<Int, List<Text>>()
  for at, value in values {
    invariant every number: Int {
      values[..at].count(done => done.number == number)
        == if names.has(number) { names[number].size } else { 0 }
    }

    if value.number is some(number) { names.get_or_insert(number, []).push(value.name) }
  }

  for number, group in names {
    invariant every other: Int {
      aliases.has(other)
        == ((old aliases).has(other) or (not _rest.has(other) and is_repeated(values, other)))
    }

    if group.size > 1 { aliases.get_or_insert(number, []).push_unique(group) }
  }
}

fn shipped_number(path: Str, kind: Kind, field: Field) -> Int {
  if field.number is some(number) and kind.allows(number) { return number }
  fail refusal(
    path,
    field.line,
    "{field.name} has no valid number, so this file can't have shipped",
  )
}
