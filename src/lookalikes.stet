// Spots a message that may have been renamed without a mark, and so has lost its history.
import ./catalog { Catalog }
import ./definitions { Tree }
import ./history { History }
import ./syntax { Message }

// The shipped messages that the edited files don't have, by their fields' names and numbers.
pub type Vanished { by_field: Map<(Text, Int), List<Text>> = Map() }

pub fn Vanished.new(catalog: Catalog, edited: Tree, histories: Map<Text, History>) -> Vanished {
  present = Set.of(edited.kinds.keys().map(name => catalog.identity_of(name)))
  var vanished = Vanished {}
  for name, past in histories {
    if present.has(name) { continue }
    for number, holders in past.holders {
      for holder in holders {
        vanished.by_field.get_or_insert((holder.name, number), []).push(name)
      }
    }
  }

  vanished
}

// Returns a vanished message that had most of this one's fields, with the same numbers.
pub fn Vanished.lookalike_of(self, message: Message) -> Text? {
  var shared = Map<Text, Set<Int>>()
  for field in message.fields {
    number = field.number else continue
    names = @by_field.get((field.name, number)) else continue
    for name in names { shared.get_or_insert(name, Set()).add(number) }
  }

  best = try shared.entry_list().max_by(entry => entry.value.size)
  if best.value.size * 2 > message.fields.size { best.key } else { none }
}
