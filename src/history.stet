// What every release says about each message's numbers. The order of the releases doesn't matter:
// any of them may still be on the road.
import ./catalog { Catalog }
import ./definitions { Tree, refusal }
import ./numbers { Range, is_valid }
import ./syntax { Field, Message }
import ./types { FieldType }

// What tells one field from another.
pub data Signature { name: Text, former_names: List<Text>, field_type: FieldType }

pub data History {
  // Each number that has shipped, and every field that it has shipped as.
  holders: Map<Int, List<Signature>> = Map(),
  reserved: Set<Range> = Set(),
  extensions: Set<Range> = Set(),
}

pub fn signature_of(catalog: Catalog, tree: Tree, message: Message, field: Field) -> Signature {
  Signature {
    name: field.name,
    former_names: field.marks.former_names,
    field_type: catalog.type_of(tree, message.name, field),
  }
}

// Returns the history of each message that has shipped, by its identity in the catalog.
pub fn collect(catalog: Catalog, releases: [Tree]) -> Map<Text, History> {
  var histories = Map<Text, History>()
  for release in releases {
    for definition in release.definitions {
      for message in definition.file.messages {
        edit history = histories.get_or_insert(catalog.identity_of(message.name), History {})
        history.reserved.extend(message.reserved)
        history.extensions.extend(message.extensions)
        for field in message.fields {
          number = shipped_number(definition.path, field)
          signature = signature_of(catalog, release, message, field)
          history.holders.get_or_insert(number, []).push_unique(signature)
        }
      }
    }
  }

  histories
}

fn shipped_number(path: Str, field: Field) -> Int {
  if field.number is some(number) and is_valid(number) { return number }
  fail refusal(
    path,
    field.line,
    "{field.name} has no valid number, so this file can't have shipped",
  )
}
