// Spots a message that may have been renamed without a mark, and so has lost its history.
import ./catalog { Catalog }
import ./definitions { Tree }
import ./history { History }
import ./syntax { Message }

// The shipped messages that the edited files don't have, by their fields' names and numbers.
pub type Vanished { by_field: Map<(Text, Int), Set<Text>> = Map() }

pub fn Vanished.new(catalog: Catalog, edited: Tree, histories: Map<Text, History>) -> Vanished {
  present = Set.of(edited.kinds.keys().map(name => catalog.identity_of(name)))
  var vanished = Vanished {}
  for name, past in histories {
    if present.has(name) { continue }
    for number, holders in past.holders {
      for holder in holders {
        vanished.by_field.get_or_insert((holder.name, number), Set()).add(name)
      }
    }
  }

  vanished
}

// Returns the closest vanished message that had most of this one's fields, with the same numbers.
pub fn Vanished.lookalike_of(self, message: Message) -> Text? {
  keys = message.fields
    .filter_map(field => (field.name, try field.number))
    .filter(key => @by_field.has(key))
    .sorted_by(key => @by_field[key].size)

  // The rarest fields come first, so the search is usually over before one that every message has.
  var best: Text? = none, most_shared = message.fields.size / 2
  for index, key in keys {
    for name in @by_field[key] {
      // A message that hasn't come up yet lacks all the earlier fields.
      if most_shared >= keys.size - index { return best }
      shared = keys.count(each => @by_field[each].has(name))
      if shared > most_shared {
        best = name
        most_shared = shared
      }
    }
  }

  best
}
