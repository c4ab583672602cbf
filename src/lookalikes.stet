// Spots a message that may have been renamed without a mark, and so has lost its history.
import ./catalog { Catalog }
import ./definitions { Tree }
import ./history { Histories }
import ./syntax { File, Message, last_part, parent_of }
import ./tokens { Problem }

// The shipped messages that the edited files don't have, by their fields' names and numbers. The
// top-level ones are also kept by each name that they've had, without its package.
pub type Vanished { by_field: Map<(Text, Int), Set<Text>> = Map(), by_name: Map<Text, Set<Text>> }

// `histories` are those of the messages.
pub fn Vanished.new(
  catalog: Catalog,
  edited: Tree,
  releases: [Tree],
  histories: Histories,
) -> Vanished {
  present = Set.of(edited.kinds.keys().map(name => catalog.identity_of(name)))
  var vanished = Vanished { by_name: top_level_names(catalog, edited, releases, histories) }
  for name, past in histories.all {
    if not is_missing(name, present, histories) { continue }
    for number, holders in past.holders {
      for holder in holders {
        vanished.by_field.get_or_insert((holder.name, number), Set()).add(name)
      }
    }
  }

  vanished
}

// In a fix, only the messages of its base can be missing.
fn is_missing(identity: Str, present: Set<Text>, histories: Histories) -> Bool {
  not present.has(identity) and (histories.base?.has(identity) else true)
}

fn top_level_names(
  catalog: Catalog,
  edited: Tree,
  releases: [Tree],
  histories: Histories,
) -> Map<Text, Set<Text>> {
  present = Set.of(edited.kinds.filter_map((name, kind) => if kind == :message {
    catalog.identity_of(name)
  } else {
    none
  }))

  var names = Map<Text, Set<Text>>()
  for release in releases {
    for definition in release.definitions {
      for message in definition.file.messages {
        if is_top_level(definition.file, message)
            and is_missing(catalog.identity_of(message.name), present, histories) {
          names.get_or_insert(last_part(message.name), Set()).add(message.name)
        }
      }
    }
  }

  names
}

fn is_top_level(file: File, message: Message) -> Bool { parent_of(message.name) == file.package }

// Takes a message of `file` that has no history. If it seems renamed, it's refused, unless it's
// nested: then this returns the message to warn of.
pub fn Vanished.check_new(self, file: File, message: Message) -> Text? {
  if message.is_not_renamed { return none }
  lookalike = @lookalike_of(message)
  if not is_top_level(file, message) { return lookalike }

  // All are named, since @not-renamed would rule them all out.
  var others = @by_name.get(last_part(message.name))?.keys().sorted() else []
  if lookalike is some(other) { others.push_unique(other) }
  if others.is_empty() { return none }
  marks = others.map(other => "@renamed-from .{other}")
  fail Problem {
    line: message.line,
    message: "{message.name} is new, but looks like {others.join(" or ")}. "
      + "If it was renamed, mark it {marks.join(" or ")}. If not, mark it @not-renamed",
  }
}

// Returns the closest vanished message that had most of this one's fields, with the same numbers.
fn Vanished.lookalike_of(self, message: Message) -> Text? {
  keys = message.fields
    .filter_map(field => (field.name, try field.number))
    .filter(key => @by_field.has(key))
    .sorted_by(key => @by_field[key].size)

  // The rarest fields come first, so the search is usually over before one that every message has.
  var best: Text? = none, most_shared = message.fields.size / 2
  for index, key in keys {
    for name in @by_field[key] {
      // A message that hasn't come up yet lacks all the earlier fields.
      if most_shared >= keys.size - index { return best }
      shared = keys.count(each => @by_field[each].has(name))
      if shared > most_shared {
        best = name
        most_shared = shared
      }
    }
  }

  best
}
